fn verdict(text: Str) -> Text {
  check(syntax.parse(text)) catch mistake { return "{mistake.place.text()}: {mistake.message}" }
  "fits"
}

const too_long = "this makes the music too long to time exactly"
const too_far = "this gives a note too many octaves, sharps or flats to count"

test "a `play` is checked before the definitions that follow it" {
  expect verdict("play r:9223372036854775807 r\nx = r:9223372036854775807 r") == "1:28: {too_long}"
  expect verdict("x = r:9223372036854775807 r\nplay r:9223372036854775807 r") == "1:27: {too_long}"
}

test "a layer is as long as its longest part" {
  expect verdict("play layer(r:9223372036854775806, r:9223372036854775806, r) r") == "fits"
  expect verdict("play layer(r, r:9223372036854775807, r) r") == "1:41: {too_long}"
}

test "each of the four ends of a motif may reach its limit, but not pass it" {
  (note, last_that_fits, first_that_fails) = each(
    ("A2147483647", "up M2", "up m3"),
    ("D-2147483648", "down M2", "down m3"),
    ("E[2147483647#]4", "up P5", "up M2"),
    ("C[2147483648b]4", "down P5", "down M2"),
  )
  expect verdict("play transpose(C4 layer(r, {note}) G4, {last_that_fits})") == "fits"
  expect verdict("play transpose(C4 layer(r, {note}) G4, {first_that_fails})") == "1:6: {too_far}"
}

test "inversion swaps a motif's ends, and rests have none" {
  expect verdict("play transpose(invert(C0 C2147483647, around C0), up P15)") == "fits"
  expect verdict("play transpose(invert(C0 C2147483647, around C0), down P15)") == "1:6: {too_far}"
  expect verdict("play invert(invert(r, around C2147483647), around C-2147483648)") == "fits"
}
