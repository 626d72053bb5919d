fn worded(mistake: Mistake) -> Text { "{mistake.place.text()}: {mistake.message}" }

fn verdict(text: Str) -> Text {
  script = syntax.parse(text) catch stopped { return worded(first_mistake(stopped)) }
  check(script) catch mistake { return worded(mistake) }
  "fits"
}

const too_long = "this makes the music too long to time exactly"
const too_far = "this gives a note too many octaves, sharps or flats to count"

test "a `play` is checked before the definitions that follow it" {
  expect verdict("play r:9223372036854775807 r\nx = r:9223372036854775807 r") == "1:28: {too_long}"
  expect verdict("x = r:9223372036854775807 r\nplay r:9223372036854775807 r") == "1:27: {too_long}"
}

test "a layer is as long as its longest part" {
  expect verdict("play layer(r:9223372036854775806, r:9223372036854775806, r) r") == "fits"
  expect verdict("play layer(r, r:9223372036854775807, r) r") == "1:41: {too_long}"
}

test "each of the four ends of a motif may reach its limit, but not pass it" {
  (note, last_that_fits, first_that_fails) = each(
    ("A2147483647", "up M2", "up m3"),
    ("D-2147483648", "down M2", "down m3"),
    ("E[2147483647#]4", "up P5", "up M2"),
    ("C[2147483648b]4", "down P5", "down M2"),
  )
  expect verdict("play transpose(C4 layer(r, {note}) G4, {last_that_fits})") == "fits"
  expect verdict("play transpose(C4 layer(r, {note}) G4, {first_that_fails})") == "1:6: {too_far}"
}

test "inversion swaps a motif's ends, and rests have none" {
  expect verdict("play transpose(invert(C0 C2147483647, around C0), up P15)") == "fits"
  expect verdict("play transpose(invert(C0 C2147483647, around C0), down P15)") == "1:6: {too_far}"
  expect verdict("play invert(invert(r, around C2147483647), around C-2147483648)") == "fits"
}

test "going past a limit is reported before any later mistake, even in an unfinished call" {
  opening = each("play ", "x = ", "play reverse(", "x = layer(C4, transpose(", "play r invert(")
  (excess, message) =
    each(("r:9223372036854775807\nr", too_long), ("\ntranspose(B2147483647, up m2)", too_far))
  later = each(
    "",
    " y",
    " H4",
    " r:0",
    " reverse(",
    ",",
    ", up",
    ", around x",
    ") )",
    "\nx = y",
    " range C5 to C4",
  )
  expect verdict("{opening}{excess}{later}") == "2:1: {message}"
}

test "a mistake in reading is reported before any later one" {
  mistake =
    each("x = y", "x = H4", "x = layer(C4,)", "x = transpose(B2147483647, up x)", "x = invert(C4)")
  later = each("play r:9223372036854775807 r", "play transpose(B2147483647, up m2)", "play y")
  expect verdict("{mistake}\n{later}") == verdict("{mistake}\nplay C4")
  expect verdict("{mistake}\n{later}").starts_with("1:")
}

test "a length that comes after a mistake doesn't make earlier music too long" {
  expect verdict("play r:9223372036854775807\nx = y r:1/2").starts_with("2:5: no motif named `y`")
}

test "a sound script that is cut short isn't blamed for going past a limit" {
  script = "a = B2147483647 play layer(transpose(a, down P8), invert(a, around B2147483647) r)"
  expect verdict(script) == "fits"
  for end in 0..script.size {
    if script[end] is ' ' | '(' | ')' | ',' {
      expect not verdict(script[..end]).contains(": this ")
    }
  }
}
