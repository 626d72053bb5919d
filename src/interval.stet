// Intervals, and the two ways to move a pitch: transposition and inversion.
import ./pitch { Count, Letter, Pitch }

// Both counts are negative for an interval that goes down.
pub data Interval { letters: Count, semitones: Count }

pub fn Interval.opposite(self) -> Interval {
  Interval { letters: -@letters, semitones: -@semitones }
}

// Says that going from `from` to `to` covers both of the interval's counts.
pub spec fn spans(interval: Interval, from: Pitch, to: Pitch) -> Bool {
  to.step() - from.step() == interval.letters and to.key() - from.key() == interval.semitones
}

// Says that `to` is as far to one side of `axis` as `from` is to the other, by both counts.
pub spec fn mirrors(axis: Pitch, from: Pitch, to: Pitch) -> Bool {
  to.step() - axis.step() == axis.step() - from.step()
    and to.key() - axis.key() == axis.key() - from.key()
}

// Returns none only if no Pitch can hold the answer.
pub fn transpose(from: Pitch, interval: Interval) -> Pitch? {
  claim if result is some(to) { spans(interval, from, to) }
  claim if result is none {
    every to: Pitch { not spans(interval, from, to) }
  }

  step = try Count.of(from.step() + interval.letters)
  key = try Count.of(from.key() + interval.semitones)
  pitch.spell(step, key)
}

// Returns none only if no Pitch can hold the answer.
pub fn invert(from: Pitch, axis: Pitch) -> Pitch? {
  claim if result is some(to) { mirrors(axis, from, to) }
  claim if result is none {
    every to: Pitch { not mirrors(axis, from, to) }
  }

  pitch.spell(2 * axis.step() - from.step(), 2 * axis.key() - from.key())
}

// The spec's own example, in every octave.
pub proof fn d_goes_up_to_f_sharp(octave: i32) {
  claim transpose(Pitch { letter: :d, sharps: 0, octave }, Interval { letters: 2, semitones: 4 })
    == Pitch { letter: :f, sharps: 1, octave }
}

// A pitch that is moved and moved back is never respelled on the way.
pub proof fn moving_back_restores_spelling(from: Pitch, interval: Interval, axis: Pitch) {
  claim if transpose(from, interval) is some(to) { transpose(to, interval.opposite()) == from }
  claim if invert(from, axis) is some(to) { invert(to, axis) == from }
}

// Reads the name of an interval that goes up, such as P5, m3, A4 or dd7.
pub fn Interval.parse_name(name: Str) -> Interval? {
  claim if result is some(size) {
    size.letters.abs() <= 1 << 31 and size.semitones.abs() <= 1 << 31
  }

  digits_at = try name.find_in(digits)
  number = try pitch.parse_whole(name[digits_at..])
  if number == 0 { return none }

  // A major or perfect interval goes from C to a white key.
  letters = number - 1
  letter = Letter.all[letters % 7]
  alteration = try parse_quality(name[..digits_at], is_perfect: letter is :c | :f | :g)
  semitones = letters / 7 * 12 + letter.above_c + alteration
  Interval { letters: try i32.of(letters), semitones: try i32.of(semitones) }
}

const digits = ascii_set("0123456789")

// Returns how many semitones wider an interval of this quality is than the major or perfect one.
fn parse_quality(quality: Str, is_perfect: Bool) -> Int? {
  match quality {
    "" => none
    "P" if is_perfect => 0
    "M" if not is_perfect => 0
    "m" if not is_perfect => -1
    _ if quality.bytes.all(sign => sign == 'A') => quality.size
    _ if quality.bytes.all(sign => sign == 'd') => if is_perfect {
      -quality.size
    } else {
      -quality.size - 1
    }
    else => none
  }
}

// Describes the interval by its name if it has a common one, or else by its counts.
pub fn Interval.text(self) -> Text {
  is_down = (@letters, @semitones) < (0, 0)
  direction = if is_down { "down" } else { "up" }
  size = if is_down { @opposite() } else { self }
  for quality in ["P", "M", "m", "A", "d"] {
    name = "{quality}{size.letters + 1}"
    if Interval.parse_name(name) == size { return "{direction} {name}" }
  }

  letters = size.letters.with_noun("letter", "letters")
  "{direction} {letters} {size.semitones.with_noun("semitone", "semitones")}"
}
