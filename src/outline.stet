// All that the limits need to know about a motif, in a few numbers however many notes it has.
part outline_proofs

import ./interval { Interval }
import ./meaning { Music, Sound, one_note }
import ./motif { Overflow, Ticks }
import ./pitch { Pitch }
import ./place { Place }
import ./trail { Step }

// The least and the greatest of some numbers.
pub data Span { low: Int, high: Int }

fn Span.of(only: Int) -> Span { Span { low: only, high: only } }

fn Span.joined(self, other: Span) -> Span {
  Span { low: min(@low, other.low), high: max(@high, other.high) }
}

fn Span.shifted(self, by: Int) -> Span { Span { low: @low + by, high: @high + by } }

fn Span.mirrored(self, axis: Int) -> Span { Span { low: 2 * axis - @high, high: 2 * axis - @low } }

// How far some pitches reach. A pitch's step decides its octave, and its place on the line of
// fifths decides its accidentals. A transformation shifts or mirrors both, so only the ends matter.
pub data Reach { steps: Span, fifths: Span }

// Returns how many fifths make up an interval, apart from whole octaves.
fn fifths_in(letters: Int, semitones: Int) -> Int { 7 * semitones - 12 * letters }

// Counts from C0, whose key is 12. The white keys F to B are -1 to 5, and each sharp adds 7.
fn fifths_above_c(pitch: Pitch) -> Int { fifths_in(pitch.step(), pitch.key() - 12) }

fn Reach.joined(self, other: Reach) -> Reach {
  Reach { steps: @steps.joined(other.steps), fifths: @fifths.joined(other.fifths) }
}

fn Reach.transposed(self, by: Interval) -> Reach {
  Reach {
    steps: @steps.shifted(by.letters),
    fifths: @fifths.shifted(fifths_in(by.letters, by.semitones)),
  }
}

fn Reach.inverted(self, axis: Pitch) -> Reach {
  Reach { steps: @steps.mirrored(axis.step()), fifths: @fifths.mirrored(fifths_above_c(axis)) }
}

// Says that a Pitch can hold the octave and the accidentals of everything within reach.
fn Reach.can_be_spelled(self) -> Bool {
  claim result == @is_within_limits()

  [@steps.low, @steps.high, @fifths.low + 1, @fifths.high + 1].all(
    end => i32.of(end.floor_div(7)) is not none
  )
}

// The most notes that may be built for one piece. It keeps the memory to a few gigabytes.
pub const most_notes = 50_000_000

// A number of notes. Doubling a motif soon passes any integer, so the count stops at one too many.
pub type Tally = Int where 0 <= it <= most_notes + 1

fn tally(count: Size) -> Tally { min(count, most_notes + 1) }

// `reach` is none if there are only rests. `carried` counts a note again for each call that it goes
// through, since each adds a step to its trail.
pub data Outline { length: Ticks, reach: Reach?, notes: Tally, carried: Tally = 0 }

pub fn Outline.rest(length: Ticks) -> Outline { Outline { length, reach: none, notes: 0 } }

pub fn Outline.note(pitch: Pitch, length: Ticks) -> Outline {
  Outline {
    length,
    reach: Reach { steps: Span.of(pitch.step()), fifths: Span.of(fifths_above_c(pitch)) },
    notes: 1,
  }
}

pub fn Outline.then(self, next: Outline) -> Outline {
  @joined(next, @length.checked_add(next.length) else fail Overflow.time)
}

pub fn Outline.beside(self, part: Outline) -> Outline { @joined(part, max(@length, part.length)) }

fn Outline.joined(self, other: Outline, length: Ticks) -> Outline {
  reach = if @reach is some(ours) and other.reach is some(theirs) {
    some(ours.joined(theirs))
  } else {
    @reach else other.reach
  }

  Outline {
    length,
    reach,
    notes: tally(@notes + other.notes),
    carried: tally(@carried + other.carried),
  }
}

pub fn Outline.through_call(self) -> Outline {
  Outline { ..self, carried: tally(@carried + @notes) }
}

// A motif that is used again shares its trails, so the steps in them aren't built again.
pub fn Outline.reused(self) -> Outline { Outline { ..self, carried: 0 } }

pub fn Outline.transposed(self, by: Interval) -> Outline {
  if @reach is some(reach) { @moved_to(reach.transposed(by)) } else { self }
}

pub fn Outline.inverted(self, axis: Pitch) -> Outline {
  if @reach is some(reach) { @moved_to(reach.inverted(axis)) } else { self }
}

fn Outline.moved_to(self, reach: Reach) -> Outline {
  if not reach.can_be_spelled() { fail Overflow.pitch }
  Outline { ..self, reach }
}
