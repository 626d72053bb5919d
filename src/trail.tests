import ./helpers { line, named }

fn after(earlier: Frozen<Trail>, change: Change, place: Place) -> Frozen<Trail> {
  extend(earlier, Step { change, place }, number: 0) else panic("the pitch is near middle C")
}

test "a history begins with the written note, and has each step with the pitch that it left" {
  fifth = Change.transposed(Interval { letters: 4, semitones: 7 })
  mirror = Change.inverted(named("C4"))
  written = start(named("B3"), line(1))
  trail = after(after(after(written, fifth, line(2)), :reversed, line(3)), mirror, line(4))
  expect history(trail) == [
    Entry { place: line(1), change: none, pitch: named("B3") },
    Entry { place: line(2), change: fifth, pitch: named("F#4") },
    Entry { place: line(3), change: :reversed, pitch: named("F#4") },
    Entry { place: line(4), change: mirror, pitch: named("Gb3") },
  ]
  expect history(written) == [Entry { place: line(1), change: none, pitch: named("B3") }]
}

test "a very long trail can be listed and dropped" {
  var trail = start(named("C4"), line(1))
  for _ in 0..200_000 { trail = after(trail, :reversed, line(2)) }
  expect history(trail).size == 200_001
}
