import ./helpers { doubled, worded }

fn verdict(text: Str) -> Text {
  script = parser.parse(text) catch stopped { return worded(first_mistake(stopped)) }
  check(script) catch mistake { return worded(mistake) }
  "fits"
}

const too_long = "this makes the music too long to time exactly"
const too_far = "this gives a note too many octaves, sharps or flats to count"

test "a `play` is checked before the definitions that follow it" {
  expect verdict("play r:9223372036854775807 r\nx = r:9223372036854775807 r") == "1:28: {too_long}"
  expect verdict("x = r:9223372036854775807 r\nplay r:9223372036854775807 r") == "1:27: {too_long}"
}

type Small = Int where 1 <= it <= 12

// Tries each division of the beat in turn, until every length is a whole number of its parts.
fn fewest_parts(lengths: [(Small, Small)]) -> Int {
  var parts = 1
  while lengths.any(((top, bottom)) => top * parts % bottom != 0) { parts += 1 }
  parts
}

test "music that is too long gives any division of the beat, and the length that completed it" (
  lengths: List<(Small, Small)>,
) {
  parts = fewest_parts(lengths)
  var needed = 0
  while fewest_parts(lengths[..needed]) < parts { needed += 1 }
  reason = ", as the lengths up to {needed + 1}:1 divide the beat into {parts} parts"

  // The lengths have a line each from the second, and are played or not. A mistake may follow.
  head = each("C4", "r")
  written = lengths.map(((top, bottom)) => "\n{head}:{top}/{bottom}").join("")
  excess = "r:9223372036854775807 r"
  script = each(
    "play r {written} reverse({excess})",
    "play {excess} unused = layer(r, r {written})",
    "play {excess} {written} y r:1/13",
    "play {excess} {written} r:1//2 r:1/13",
    "play r {written} {doubled(63)}",
  )
  expect verdict(script).ends_with(if parts == 1 { too_long } else { too_long + reason })
}

test "a length that is refused as too fine isn't the one that divided the beat" {
  expect verdict("play r:1/4611686018427387904 r:2 r:1/3")
    == "1:30: {too_long}, as the lengths up to 1:6 divide the beat into 4611686018427387904 parts"
}

test "a divided beat isn't blamed for a pitch" {
  expect verdict("play transpose(B2147483647:1/2, up m2)") == "1:6: {too_far}"
}

test "a layer is as long as its longest part" {
  expect verdict("play layer(r:9223372036854775806, r:9223372036854775806, r) r") == "fits"
  expect verdict("play layer(r, r:9223372036854775807, r) r") == "1:41: {too_long}"
}

test "each of the four ends of a motif may reach its limit, but not pass it" {
  (note, last_that_fits, first_that_fails) = each(
    ("A2147483647", "up M2", "up m3"),
    ("D-2147483648", "down M2", "down m3"),
    ("E[2147483647#]4", "up P5", "up M2"),
    ("C[2147483648b]4", "down P5", "down M2"),
  )
  expect verdict("play transpose(C4 layer(r, {note}) G4, {last_that_fits})") == "fits"
  expect verdict("play transpose(C4 layer(r, {note}) G4, {first_that_fails})") == "1:6: {too_far}"
}

test "inversion swaps a motif's ends, and rests have none" {
  expect verdict("play transpose(invert(C0 C2147483647, around C0), up P15)") == "fits"
  expect verdict("play transpose(invert(C0 C2147483647, around C0), down P15)") == "1:6: {too_far}"
  expect verdict("play invert(invert(r, around C2147483647), around C-2147483648)") == "fits"
}

test "going past a limit is reported before any later mistake, even in an unfinished call" {
  opening =
    each("play ", "x = ", "play reverse(", "x = layer(C4, transpose(", "play r invert(", "play on(")
  (excess, message) =
    each(("r:9223372036854775807\nr", too_long), ("\ntranspose(B2147483647, up m2)", too_far))
  later = each(
    "",
    " y",
    " H4",
    " r:0",
    " reverse(",
    ",",
    ", up",
    ", around x",
    ") )",
    "\nx = y",
    " range C5 to C4",
  )
  expect verdict("{opening}{excess}{later}") == "2:1: {message}"
}

test "a mistake in reading is reported before any later one" {
  mistake =
    each("x = y", "x = H4", "x = layer(C4,)", "x = transpose(B2147483647, up x)", "x = invert(C4)")
  later = each("play r:9223372036854775807 r", "play transpose(B2147483647, up m2)", "play y")
  expect verdict("{mistake}\n{later}") == verdict("{mistake}\nplay C4")
  expect verdict("{mistake}\n{later}").starts_with("1:")
}

test "a call or a `play` that a mistake cuts short is judged on what came before the mistake" {
  expect verdict("play transpose(B2147483647, up m2 x)") == "1:6: {too_far}"
  expect verdict("play r:9223372036854775807 reverse(r y)") == "1:28: {too_long}"
  expect verdict("play r:9223372036854775807 reverse(y r)").starts_with("1:36: no motif named `y`")
  expect verdict("{doubled(40)}play m40 y") == "42:1: {too_many}"
  expect verdict("{doubled(40)}play y m40").starts_with("42:6: no motif named `y`")
}

test "a length that comes after a mistake doesn't make earlier music too long" {
  expect verdict("play r:9223372036854775807\nx = y r:1/2").starts_with("2:5: no motif named `y`")
}

test "a sound script that is cut short isn't blamed for going past a limit" {
  script = "a = B2147483647 play layer(transpose(a, down P8), invert(a, around B2147483647) r)"
  expect verdict(script) == "fits"
  for end in 0..script.size {
    if script[end] is ' ' | '(' | ')' | ',' {
      expect not verdict(script[..end]).contains(": this ")
    }
  }
}

const too_many = "this takes more than 50,000,000 notes to build, which is too many to hold"

// Returns a phrase of this many notes, made from the motifs of `doubled(23)`.
fn notes(count: Int) -> Text {
  List
    .filled_by(
      24,
      bit => "m{bit} ".repeat(if bit == 23 { count >> 23 } else { (count >> bit) & 1 }),
    )
    .join("")
}

test "a note counts once in each definition that is played, and once for each call around it" {
  (start, copies) = each(
    ("play m23", 1),
    ("x = m23 play x", 2),
    ("play reverse(m23)", 2),
    ("instrument flute C4 to C7 play on(m23, flute)", 2),
    ("play transpose(invert(m23, around C4), up P5)", 3),
    ("play layer(m22, r, m22)", 2),
    ("x = reverse(m23) play x", 3),
    ("unused = reverse(m23) play m23", 1),
  )

  // The definitions m0 to m23 have 2^24 - 1 notes between them.
  room = 50_000_000 - ((1 << 24) - 1) - copies * (1 << 23)
  expect verdict("{doubled(23)}{start} {notes(room)}") == "fits"
  expect verdict("{doubled(23)}{start} {notes(room + 1)}").ends_with(too_many)
}

test "too many notes are reported before a later mistake, and only if they are played" {
  expect verdict("{doubled(40)}play m40\nx = y") == "42:1: {too_many}"
  expect verdict("{doubled(40)}play m40\nx = r:9223372036854775807 r") == "42:1: {too_many}"
  expect verdict("{doubled(40)}x = y\nplay m40").starts_with("42:5: no motif named `y`")

  // Layers double the notes and not the length, so here the count is far past 64 bits.
  layers = "m0 = C4\n" + List.filled_by(200, at => "m{at + 1} = layer(m{at}, m{at})\n").join("")
  expect verdict("{layers}play m200") == "202:1: {too_many}"
  expect verdict("{layers}play m3") == "fits"
}
