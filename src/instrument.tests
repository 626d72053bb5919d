import ./helpers { named }

test "a range has both of its ends, however they are spelled" {
  flute = Range { lowest: named("C4"), highest: named("C7") }
  (name, overshoot) = each(("C4", 0), ("B#3", 0), ("Dbb7", 0), ("Cb4", -1), ("C#7", 1), ("C8", 12))
  expect flute.overshoot(named(name)) == overshoot
}

test "a range may have one key, but can't be upside down" {
  expect Range.between(named("C4"), named("B#3")) is not none
  expect Range.between(named("B#3"), named("Cb4")) is none
}
