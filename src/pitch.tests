import ./helpers { named }

test "keys are numbered as in MIDI, and steps count letters" {
  scale = ["C4", "D4", "E4", "F4", "G4", "A4", "B4", "C5"].map(name => named(name))
  expect scale.map(pitch => pitch.key()) == [60, 62, 64, 65, 67, 69, 71, 72]
  expect scale.map(pitch => pitch.step()) == [28, 29, 30, 31, 32, 33, 34, 35]
  expect named("A0").key() == 21 and named("C-1").key() == 0
}

test "the octave belongs to the letter, and not to the key" {
  expect named("B#3").key() == 60 and named("Cb4").key() == 59
  expect named("B#3").step() == 27 and named("Cb4").step() == 28
}

test "a pitch is read as a letter, sharps or flats, and an octave" {
  expect Pitch.parse("F##3") == Pitch { letter: :f, sharps: 2, octave: 3 }
  expect Pitch.parse("Bbb-1") == Pitch { letter: :b, sharps: -2, octave: -1 }
  expect Pitch.parse("C[12b]10") == Pitch { letter: :c, sharps: -12, octave: 10 }
}

test "other text isn't a pitch" {
  text = each("", "C", "c4", "H4", "C#b4", "Cb#4", "C+4", "C4#", "C[#]4", "C[2#4", "C♯4", "C--1")
  expect Pitch.parse(text) is none
  expect Pitch.parse("C2147483648") is none and Pitch.parse("C[2147483648#]4") is none
}

test "a long run of sharps is written with its count" {
  expect named("C[6#]4").text() == "C######4"
  expect named("Cbbbbbbb4").text() == "C[7b]4"
}

test "every pitch reads back as it was written" (pitch: Pitch) {
  expect Pitch.parse(pitch.text()) == pitch
}

test "every pitch is spelled from its counts" (pitch: Pitch) {
  expect spell(pitch.step(), pitch.key()) == pitch
}
