// Motifs, and the ways to build one from others. Time is counted in whole ticks, so it's exact.
import ./interval { Interval }
import ./pitch { Pitch }
import ./place { Place }
import ./trail { Change, Numbering, Step, Trail }

pub type Ticks = Int where it >= 0

pub data Note { start: Ticks, length: Ticks, trail: Frozen<Trail> }

pub fn Note.pitch(self) -> Pitch { @trail.pitch }

pub fn Note.instrument(self) -> Size? { @trail.instrument }

pub fn Note.end(self) -> Ticks { @start + @length }

// A rest is only time in which no note sounds, so `length` may go on past the last note.
//
// The notes are in the order that they stand in the script, with each name written out. That isn't
// the order of their starts, and every transformation has to keep it, even reversal. The list
// breaks its ties by it, and `trail.Numbering` finds repeats by it.
pub type Motif { pub readonly notes: List<Note>, pub readonly length: Ticks }
  claim every note in @notes { note.start + note.length <= @length }

// The result has a number that is too large to hold.
pub type Overflow = time | pitch

pub fn Motif.rest(length: Ticks) -> Motif {
  claim result.notes.is_empty() and result.length == length

  Motif { notes: [], length }
}

pub fn Motif.note(pitch: Pitch, length: Ticks, place: Place) -> Motif {
  claim result.length == length
  claim result.notes is [only] and only.start == 0 and only.length == length
  claim result.notes is [only] and only.pitch() == pitch and only.trail.origin == :written(place)

  Motif { notes: [Note { start: 0, length, trail: trail.start(pitch, place) }], length }
}

// Plays `next` when this motif has ended.
pub fn Motif.append(edit self, next: Motif) {
  claim fails == (old @length + next.length > Int.max_value())
  claim if succeeds {
    @length == old @length + next.length
      and @notes.size == old @notes.size + next.notes.size
      and identical(@notes[..old @notes.size], old @notes)
      and every at, note in next.notes {
        is_delayed(@notes[old @notes.size + at], note, old @length)
      }
  }

  delay = @length
  @length = delay.checked_add(next.length) else fail Overflow.time
  @notes.append(next.notes.map(note => Note { ..note, start: note.start + delay }))
}

spec fn is_delayed(later: Note, note: Note, delay: Int) -> Bool {
  later.start == note.start + delay
    and later.length == note.length
    and identical(later.trail, note.trail)
}

// Says that `later` is the same note after one step, and begins at `start`.
spec fn is_carried(later: Note, note: Note, step: Step, start: Int) -> Bool {
  later.start == start
    and later.length == note.length
    and trail.follows(later.trail.value, note.trail.value, step)
}

// Says that each note has taken the step, with no change to the rhythm.
spec fn all_carried(later: [Note], notes: [Note], step: Step) -> Bool {
  later.size == notes.size
    and every at, note in notes { is_carried(later[at], note, step, note.start) }
}

// Says that the change takes one of the notes beyond what a Pitch can hold.
spec fn overflows(notes: [Note], change: Change) -> Bool {
  any note in notes {
    every to: Pitch { not trail.explains(change, note.pitch(), to) }
  }
}

// Takes the notes through a call, in order, and hands `carry` the number for each one's new trail.
// `first` is how many notes have already gone through that call.
fn numbered<E>(notes: [Note], first: Size, carry: fn(Note, u32) -> Note fails E) -> List<Note> {
  var numbering = Numbering.from(first)
  notes.map(note => carry(note, numbering.next(note.trail.value)))
}

fn carry_all(notes: [Note], step: Step) -> List<Note> {
  claim if succeeds { all_carried(result, notes, step) }
  claim if fails { overflows(notes, step.change) }

  numbered(notes, 0, (note, number) => {
    Note { ..note, trail: trail.extend(note.trail, step, number) else fail Overflow.pitch }
  })
}

pub fn Motif.transposed(self, by: Interval, place: Place) -> Motif {
  claim if fails { overflows(@notes, :transposed(by)) }
  claim if succeeds {
    result.length == @length
      and all_carried(result.notes, @notes, Step { change: :transposed(by), place })
  }

  Motif { notes: carry_all(@notes, Step { change: :transposed(by), place }), length: @length }
}

pub fn Motif.inverted(self, axis: Pitch, place: Place) -> Motif {
  claim if fails { overflows(@notes, :inverted(axis)) }
  claim if succeeds {
    result.length == @length
      and all_carried(result.notes, @notes, Step { change: :inverted(axis), place })
  }

  Motif { notes: carry_all(@notes, Step { change: :inverted(axis), place }), length: @length }
}

// Mirrors the whole motif in time, with its rests. Parts aren't reversed one by one, since a short
// one would then slide against the others.
pub fn Motif.reversed(self, place: Place) -> Motif {
  claim result.length == @length and result.notes.size == @notes.size
  claim every at, note in @notes {
    is_carried(result.notes[at], note, Step { change: :reversed, place }, @length - end_of(note))
  }

  // No two notes drift against each other, whichever parts they are in. Notes that began together
  // end together, the gap between any two is kept, and so is their harmony.
  claim every first, a in @notes {
    every second, b in @notes {
      end_of(result.notes[first]) - end_of(result.notes[second]) == b.start - a.start
        and result.notes[first].start - end_of(result.notes[second]) == b.start - end_of(a)
        and overlap(result.notes[first], result.notes[second]) == overlap(a, b)
    }
  }

  step = Step { change: :reversed, place }
  notes =
    numbered(@notes, 0, (note, number) => note.at_same_pitch(@length - note.end(), step, number))
  Motif { notes, length: @length }
}

// The claims don't use `Note.end`, so that a slip in it can't change them too.
spec fn end_of(note: Note) -> Int { note.start + note.length }

// Returns how long two notes sound together.
spec fn overlap(a: Note, b: Note) -> Int {
  max(0, min(end_of(a), end_of(b)) - max(a.start, b.start))
}

// Sounds `part` together with this motif, which has the layer's earlier parts, from its start.
pub fn Motif.layer(edit self, part: Motif, part_number: Int, place: Place) {
  claim @length == max(old @length, part.length)
  claim @notes.size == old @notes.size + part.notes.size
  claim identical(@notes[..old @notes.size], old @notes)
  claim all_carried(@notes[old @notes.size..], part.notes, Step {
    change: :layered(part_number),
    place,
  })

  step = Step { change: :layered(part_number), place }
  @length = max(@length, part.length)

  // All the parts go through one call, so this one's numbers go on from the earlier parts'. If each
  // began at 0, the two notes of `layer(B3, B3)` would share a route, and pass for repeats.
  first = @notes.size
  @notes.append(
    numbered(part.notes, first, (note, number) => note.at_same_pitch(note.start, step, number))
  )
}

// Gives every note to the instrument, whichever one had it before.
pub fn Motif.given_to(self, instrument: Size, place: Place) -> Motif {
  claim all_carried(result.notes, @notes, Step { change: :given(instrument), place })
  claim every note in result.notes { note.instrument() == instrument }

  // It never changes which pitches sound, or when.
  claim result.length == @length
  claim result.notes.map(note => (note.start, note.length, note.pitch()))
    == @notes.map(note => (note.start, note.length, note.pitch()))

  step = Step { change: :given(instrument), place }
  notes = numbered(@notes, 0, (note, number) => note.at_same_pitch(note.start, step, number))
  Motif { notes, length: @length }
}

// Records a step that leaves the pitch alone, and after which the note begins at `start`.
fn Note.at_same_pitch(self, start: Ticks, step: Step, number: u32) -> Note {
  proved require step.change is :reversed | :layered(_) | :given(_)
  claim never panics

  later = trail.extend(@trail, step, number) else panic("the pitch is unchanged, so it can be held")
  Note { start, length: @length, trail: later }
}
