// Spelled pitches, and the two counts that locate one: letter steps and piano keys.

// `above_c` is how many semitones the letter's white key is above the C of its octave.
pub table Letter | above_c: Int | capital: Str {
  c              | 0            | "C"
  d              | 2            | "D"
  e              | 4            | "E"
  f              | 5            | "F"
  g              | 7            | "G"
  a              | 9            | "A"
  b              | 11           | "B"
}

// Flats are negative sharps. The octave belongs to the letter, so B#3 and C4 share a key.
pub data Pitch { letter: Letter, sharps: i32, octave: i32 }

// Returns how many letters the pitch is above C0, which is its height on a staff.
pub fn Pitch.step(self) -> Int { Int(@octave) * 7 + Int(@letter) }

// Returns the piano key that sounds the pitch, numbered as in MIDI, where middle C is 60.
pub fn Pitch.key(self) -> Int { (Int(@octave) + 1) * 12 + @letter.above_c + Int(@sharps) }

// Every other claim on spelling rests on `step` and `key`. These fix both for every pitch, from the
// staff and the keyboard, and don't use the table above.
pub proof fn counts_follow_staff_and_keyboard(pitch: Pitch, other: Pitch) {
  // Middle C is four octaves of seven letters above C0.
  claim if pitch == Pitch { letter: :c, sharps: 0, octave: 4 } {
    pitch.step() == 28 and pitch.key() == 60
  }

  // A sharp is the next key up, at the same height on the staff.
  claim if other.letter == pitch.letter and other.octave == pitch.octave {
    other.step() == pitch.step() and other.key() - pitch.key() == other.sharps - pitch.sharps
  }

  // The next letter is two keys up, except after E and B. The octave changes after B.
  claim if other.letter == letter_after(pitch.letter)
      and other.sharps == pitch.sharps
      and other.octave - pitch.octave == Int(pitch.letter is :b) {
    other.step() == pitch.step() + 1
      and other.key() - pitch.key() == if pitch.letter is :e | :b { 1 } else { 2 }
  }
}

spec fn letter_after(letter: Letter) -> Letter {
  match letter {
    :a => :b
    :b => :c
    :c => :d
    :d => :e
    :e => :f
    :f => :g
    :g => :a
  }
}

// Far more than any pitch or interval reaches, and small enough that sums of them can't overflow.
pub type Count = Int where -(1 << 40) <= it <= 1 << 40

// Returns the pitch that has both counts, or none if its octave or its sharps are too many to hold.
pub fn spell(step: Count, key: Count) -> Pitch? {
  claim if result is some(pitch) { pitch.step() == step and pitch.key() == key }
  claim if result is none {
    every pitch: Pitch { pitch.step() != step or pitch.key() != key }
  }

  octave = try i32.of(step.floor_div(7))
  natural = Pitch { letter: Letter.all[step.floor_mod(7)], sharps: 0, octave }
  Pitch { ..natural, sharps: try i32.of(key - natural.key()) }
}

// The two counts leave no choice of spelling.
pub proof fn counts_decide_spelling(first: Pitch, second: Pitch) {
  require first.step() == second.step() and first.key() == second.key()

  claim first == second
}

// A longer run of sharps or flats is written with its count, as in C[12#]4.
const longest_run = 6

// The name that README.md gives a pitch: its letter, its sharps or flats, and its octave.
pub spec fn name_of(pitch: Pitch) -> [u8] {
  [capital_of(pitch.letter)] + accidentals_of(pitch.sharps) + signed_decimal(pitch.octave)
}

spec fn capital_of(letter: Letter) -> u8 {
  match letter {
    :a => 'A'
    :b => 'B'
    :c => 'C'
    :d => 'D'
    :e => 'E'
    :f => 'F'
    :g => 'G'
  }
}

spec fn accidentals_of(sharps: Int) -> [u8] {
  if sharps > 6 { return ['['] + signed_decimal(sharps) + ['#', ']'] }
  if sharps < -6 { return ['['] + signed_decimal(-sharps) + ['b', ']'] }
  if sharps >= 0 { repeated_byte('#', sharps) } else { repeated_byte('b', -sharps) }
}

// It's inline because every row of the list calls it.
pub inline fn Pitch.text(self) -> Text {
  claim result == name_of(self)

  sign = if @sharps < 0 { "b" } else { "#" }
  count = Int(@sharps).abs()
  accidentals = if count <= longest_run { sign.repeat(count) } else { "[{count}{sign}]" }
  "{@letter.capital}{accidentals}{@octave}"
}

// Reads a pitch such as C4, F#3, Bbb-1 or C[12#]4.
pub fn Pitch.parse(text: Str) -> Pitch? {
  // A name is read as the pitch that has it, so no two pitches share one.
  claim every pitch: Pitch {
    if text == name_of(pitch) { result == pitch }
  }

  letter = try Letter.all.first_where(each => text.starts_with(each.capital))
  (sharps, octave) = try split_accidentals(text[1..])
  Pitch { letter, sharps: try i32.of(sharps), octave: try parse_signed(octave) }
}

// Returns the number of sharps at the start of `text`, and the text that follows them.
fn split_accidentals(text: Str) -> (Int, Str)? {
  if text.strip_prefix("[") is some(bracketed) {
    (inside, some(rest)) = bracketed.cut(']') else return none
    if inside.strip_suffix("#") is some(count) { return (try parse_whole(count), rest) }
    return (-(try parse_whole(try inside.strip_suffix("b"))), rest)
  }

  flats = text.skip(0, "b")
  if flats > 0 { return (-flats, text[flats..]) }
  sharps = text.skip(0, "#")
  (sharps, text[sharps..])
}

// Reads digits, with no sign.
pub fn parse_whole(text: Str) -> Count? { Count.of(try text.parse_digits(10)) }

// Reads digits, which may follow a minus sign.
pub fn parse_signed(text: Str) -> i32? {
  if text.strip_prefix("-") is some(digits) { return i32.of(-(try parse_whole(digits))) }
  i32.of(try parse_whole(text))
}
