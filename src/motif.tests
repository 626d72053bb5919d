import ./helpers { line, named }

// Builds a motif from names and lengths, where "r" is a rest.
fn tune(items: [(Str, Int)]) -> Motif {
  var motif = Motif.rest(0)
  for (name, length) in items {
    motif.append(
      if name == "r" { Motif.rest(length) } else { Motif.note(named(name), length, line(1)) }
    )
  }

  motif
}

// Lists each note with the ticks at which it starts and ends.
fn timeline(motif: Motif) -> Text {
  motif.notes.map(note => "{note.pitch().text()} {note.start}-{note.end()}").join(", ")
}

test "notes follow one another, and rests only take time" {
  motif = tune([("r", 1), ("C4", 2), ("r", 3), ("D4", 1), ("r", 2)])
  expect timeline(motif) == "C4 1-3, D4 6-7" and motif.length == 9
}

test "transposition and inversion keep the rhythm" {
  motif = tune([("C4", 2), ("r", 1), ("D4", 1), ("r", 1)])
  higher = motif.transposed(Interval { letters: 2, semitones: 4 }, line(2))
  mirrored = motif.inverted(named("E4"), line(2))
  expect timeline(higher) == "E4 0-2, F#4 3-4" and higher.length == 5
  expect timeline(mirrored) == "G#4 0-2, F#4 3-4" and mirrored.length == 5
}

test "numbers that are too large to hold are refused" {
  expect tune([("r", Int.max_value()), ("C4", 1)]) fails Overflow.time
  expect tune([("C4", 1)]).inverted(named("C2147483647"), line(2)) fails Overflow.pitch
}

fn layered(parts: [Motif]) -> Motif {
  var motif = Motif.rest(0)
  for at, part in parts { motif.layer(part, at + 1, line(2)) }
  motif
}

test "reversal moves rests too" {
  motif = tune([("C4", 2), ("D4", 1), ("r", 3)]).reversed(line(2))
  expect timeline(motif) == "C4 4-6, D4 3-4" and motif.length == 6
}

test "parts start together, and a layer lasts as long as the longest" {
  var motif = layered([tune([("C4", 1)]), tune([("E4", 2), ("r", 1)]), tune([("G4", 2)])])
  motif.append(tune([("C5", 1)]))
  expect timeline(motif) == "C4 0-1, E4 0-2, G4 0-2, C5 3-4"
}

test "in reverse, a part that ended early enters late, under the same note" {
  motif = layered([tune([("E4", 1), ("F4", 1), ("G4", 2)]), tune([("C3", 1)])])
  expect timeline(motif.reversed(line(3))) == "E4 3-4, F4 2-3, G4 0-2, C3 3-4"
  expect timeline(motif.reversed(line(3)).reversed(line(4))) == timeline(motif)
}
