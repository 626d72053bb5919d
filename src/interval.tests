import ./helpers { named }

fn up(name: Str) -> Interval {
  Interval.parse_name(name) else panic("a test misnamed an interval")
}

test "two intervals with the same semitones give different spellings" {
  expect transpose(named("D4"), Interval { letters: 2, semitones: 4 }) == named("F#4")
  expect transpose(named("D4"), Interval { letters: 3, semitones: 4 }) == named("Gb4")
}

test "transposition crosses octaves by the letter, and takes all the accidentals that it needs" {
  expect transpose(named("B3"), up("m2")) == named("C4")
  expect transpose(named("B3"), up("A1")) == named("B#3")
  expect transpose(named("C4"), up("A1").opposite()) == named("Cb4")
  expect transpose(named("D#4"), up("M3")) == named("F##4")
  expect transpose(named("Fb4"), up("A4").opposite()) == named("Cbb4")
  expect transpose(named("C0"), up("m9").opposite()) == named("B-2")
}

test "inversion mirrors both counts" {
  expect invert(named("E4"), named("C4")) == named("Ab3")
  expect invert(named("F#4"), named("C4")) == named("Gb3")
  expect invert(named("Gb4"), named("C4")) == named("F#3")
  expect invert(named("C4"), named("F#4")) == named("B#4")
  expect invert(named("Eb4"), named("Eb4")) == named("Eb4")
}

test "a pitch that is too far to hold is refused" {
  expect transpose(named("B2147483647"), up("m2")) is none
  expect invert(named("C[2147483647#]4"), named("Cb4")) is none
}

test "intervals have their textbook sizes" {
  (name, letters, semitones) = each(
    ("d1", 0, -1),
    ("P1", 0, 0),
    ("A1", 0, 1),
    ("d2", 1, 0),
    ("m2", 1, 1),
    ("M2", 1, 2),
    ("m3", 2, 3),
    ("M3", 2, 4),
    ("d4", 3, 4),
    ("P4", 3, 5),
    ("A4", 3, 6),
    ("AA4", 3, 7),
    ("d5", 4, 6),
    ("P5", 4, 7),
    ("m6", 5, 8),
    ("M6", 5, 9),
    ("A6", 5, 10),
    ("dd7", 6, 8),
    ("d7", 6, 9),
    ("m7", 6, 10),
    ("M7", 6, 11),
    ("P8", 7, 12),
    ("m10", 9, 15),
    ("P15", 14, 24),
  )
  expect up(name).letters == letters and up(name).semitones == semitones
}

test "a quality has to suit its number" {
  name = each("", "5", "P", "P3", "M5", "m4", "m8", "P0", "MM3", "Ad4", "M-3", "M3x", "p5", "é3")
  expect Interval.parse_name(name) is none
}

test "an interval is written by its name, or else by its counts" {
  expect Interval { letters: 2, semitones: 4 }.text() == "up M3"
  expect Interval { letters: -4, semitones: -7 }.text() == "down P5"
  expect Interval { letters: 0, semitones: -1 }.text() == "down A1"
  expect Interval { letters: 1, semitones: 5 }.text() == "up 1 letter 5 semitones"
  expect Interval { letters: -1, semitones: 2 }.text() == "down 1 letter -2 semitones"
}
