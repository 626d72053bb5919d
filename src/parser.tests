import ./helpers { flute, named, worded }

fn mistake_in(text: Str) -> Text {
  _ = parse(text) catch stopped { return worded(stopped.mistake) }
  "no mistake"
}

test "a phrase runs over lines until the next statement" {
  script = parse("a = C4\n  r:1/2\nb = a Eb4:2/3 play b a")
  expect script.definitions.map(each => each.name) == ["a", "b", "play"] and script.play == 2
  expect script.definitions[0].phrase.items.size == 2
  expect script.definitions[1].phrase.items.map(item => item.form)
    == [Form.named(0), Form.note(named("Eb4"), Beats { numerator: 2, denominator: 3 })]
  expect script.definitions[2].phrase.items.map(item => item.form) == [Form.named(1), Form.named(0)]
  expect script.grid.ticks_per_beat == 6
}

test "a name has to be defined before it's used, so no motif contains itself" {
  expect mistake_in("play C4 tune") == "1:9: no motif named `tune` is defined before this point"
  expect mistake_in("play a\na = C4") == "1:6: no motif named `a` is defined before this point"
  expect mistake_in("a = C4 a\nplay a") == "1:8: no motif named `a` is defined before this point"
  expect mistake_in("play bb4")
    == "1:6: no motif named `bb4` is defined before this point; the note is written `Bb4`"
}

test "a name is defined once, and can't be a note or a word of the language" {
  expect mistake_in("a = C4\na = D4") == "2:1: `a` is already defined on line 1"
  expect mistake_in("a = C4\nB4 = D4")
    == "2:1: expected a name such as `theme` or `bass_2`, but found `B4`"
  expect mistake_in("r = C4") == "1:1: `r` is a word of the language, so it can't name a motif"
}

test "a script plays one phrase" {
  expect mistake_in("") == "1:1: the script needs a `play`, as in `play C4 D4 E4`"
  expect mistake_in("play C4\nplay D4") == "2:1: a script has only one `play`"
  expect mistake_in("play")
    == "1:5: expected a note, a rest or a motif, but found the end of the script"
  expect mistake_in("a =\nplay C4") == "2:1: expected a note, a rest or a motif, but found `play`"
  expect mistake_in("C4 D4")
    == "1:1: expected `NAME =`, `play`, `range` or `instrument`, but found `C4`"
}

test "a bad note or length is a mistake" {
  expect mistake_in("play F#:2") == "1:6: expected a pitch such as C4, F#3 or Bb5, but found `F#`"
  expect mistake_in("play r:0") == "1:6: expected a length such as `:2` or `:3/2`, but found `:0`"
  expect mistake_in("play thème") == "1:6: expected a note, a rest or a motif, but found `thème`"
  expect mistake_in("play r:1/4294967297 r:1/4294967296")
    == "1:21: with this length, the beat is divided too finely to count exactly"
}

fn interval_in(text: Str) -> (Int, Int) {
  :transpose(_, by) = parse("play transpose(C4, {text})").definitions[0].phrase.items[0].form
    else panic("it's a call")
  (by.letters, by.semitones)
}

test "an interval has a direction, and a name or both counts" {
  expect interval_in("up m3") == (2, 3) and interval_in("down A4") == (-3, -6)
  expect interval_in("down 1 letter 1 semitone") == (-1, -1)
  expect interval_in("up 1 letters -2 semitones") == (1, -2)
}

test "an interval has the same limit by its name as by its counts" {
  expect interval_in("up P1252698795") == (1252698794, 2147483647)
  expect interval_in("up 1252698794 letters 2147483647 semitones") == (1252698794, 2147483647)
  expect mistake_in("play transpose(C4, up 1252698794 letters 2147483648 semitones)")
    == "1:42: expected a number of semitones, but found `2147483648`"
  name = each("A1252698795", "P7000000001")
  expect mistake_in("play transpose(C4, up {name})")
    == "1:23: expected an interval such as M3, P5 or `2 letters 4 semitones`, but found `{name}`"
}

test "a transformation needs all of its parts" {
  expect mistake_in("play transpose(C4, M3)") == "1:20: expected `up` or `down`, but found `M3`"
  expect mistake_in("play transpose(C4, up 4 semitones)")
    == "1:23: expected an interval such as M3, P5 or `2 letters 4 semitones`, but found `4`"
  expect mistake_in("play transpose(C4, up 2 letters)")
    == "1:32: expected a number of semitones, but found `)`"
  expect mistake_in("play invert(C4, D4)") == "1:17: expected `around`, but found `D4`"
  expect mistake_in("play reverse C4") == "1:14: expected `(`, but found `C4`"
  expect mistake_in("a = reverse(C4\nplay a") == "2:1: expected `)`, but found `play`"
  expect mistake_in("play layer(C4,)") == "1:15: expected a note, a rest or a motif, but found `)`"
  expect mistake_in("play repeat(C4)")
    == "1:6: expected `transpose`, `invert`, `reverse`, `layer` or `on` before `(`, but found `repeat`"
  expect mistake_in("layer = C4")
    == "1:1: `layer` is a word of the language, so it can't name a motif"
}

test "nesting has a limit, which calls side by side don't use up" {
  expect mistake_in("play {"reverse(".repeat(1000)}C4{")".repeat(1000)}") == "no mistake"
  expect mistake_in("play {"reverse(C4) ".repeat(1001)}") == "no mistake"
  expect mistake_in("play {"reverse(".repeat(1001)}C4")
    == "1:8006: this is nested more than 1000 deep; name an inner motif"
}

test "a script may give one range, anywhere" {
  expect parse("play C4").range is none
  expect parse("play C4 range G3 to A7").range
    == Range { lowest: named("G3"), highest: named("A7") }
  expect mistake_in("range C4 to C5\nrange C4 to C6") == "2:1: a script has only one `range`"
  expect mistake_in("range C5 to C4") == "1:1: a range goes from its lowest note to its highest"
  expect mistake_in("range C4 C5") == "1:10: expected `to`, but found `C5`"
}

test "instruments may be declared anywhere, and end the phrase before them" {
  script = parse("flute = C4 {flute}play flute\ninstrument cello C2 to A5")
  expect script.instruments.map(each => each.name) == ["flute", "cello"] and script.range is none
  expect script.instruments[1].range == Range { lowest: named("C2"), highest: named("A5") }
  expect script.definitions.map(each => each.phrase.items.size) == [1, 1]
}

fn sounds_in(text: Str) -> (Int, Int) {
  sounds = parse("{flute.trim_end()}{text} play C4").instruments[0].sounds
  (sounds.letters, sounds.semitones)
}

test "`sounds` takes any interval that `transpose` does, and may be left out" {
  interval = each("down M2", "up P8", "down 4 letters 7 semitones", "up 1 letter -1 semitones")
  expect sounds_in(", sounds {interval}") == interval_in(interval)
  expect sounds_in("") == (0, 0)
}

test "a motif that follows a declaration may be named by one of its words" {
  name = each("sounds", "letter", "letters", "semitones", "to", "down")
  expect sounds_in("\n{name} = C4") == (0, 0)
  expect sounds_in(", sounds down M2\n{name} = C4") == (-1, -2)
  expect sounds_in(", sounds down 1 letter 2 semitones\n{name} = C4") == (-1, -2)
}

test "`letters =` begins a definition after `sounds`, but not inside a call" {
  expect mistake_in("{flute}, sounds up 2 letters = C4")
    == "2:13: expected an interval such as M3, P5 or `2 letters 4 semitones`, but found `2`"
  expect mistake_in("play transpose(C4, up 2 letters = C4")
    == "1:33: expected a number of semitones, but found `=`"
}

test "an instrument is named as a motif is, and only once" {
  expect mistake_in("{flute}{flute}") == "2:12: `flute` is already declared on line 1"
  expect mistake_in("instrument C4 to C7")
    == "1:12: expected a name such as `theme` or `bass_2`, but found `C4`"
  word = each("instrument", "on", "play", "range", "r", "layer")
  expect mistake_in("instrument {word} C4 to C7")
    == "1:12: `{word}` is a word of the language, so it can't name an instrument"
  expect mistake_in("{word} = C4")
    == "1:1: `{word}` is a word of the language, so it can't name a motif"
}

test "a declaration needs all of its parts, and a backward range is blamed on `instrument`" {
  expect mistake_in("play C4 instrument flute C7 to C4")
    == "1:9: a range goes from its lowest note to its highest"
  expect mistake_in("instrument flute C4 C7") == "1:21: expected `to`, but found `C7`"
  expect mistake_in("{flute.trim_end()}, down M2") == "1:28: expected `sounds`, but found `down`"
  expect mistake_in("{flute.trim_end()}, sounds M2")
    == "1:35: expected `up` or `down`, but found `M2`"
  expect mistake_in("{flute.trim_end()} sounds down M2")
    == "1:27: expected `NAME =`, `play`, `range` or `instrument`, but found `sounds`"
}

test "`on` needs an instrument that has been declared" {
  expect mistake_in("play on(C4, flute) {flute}")
    == "1:13: no instrument named `flute` is declared before this point"
  expect mistake_in("a = C4 play on(a, a)")
    == "1:19: no instrument named `a` is declared before this point"
  expect mistake_in("{flute}play flute")
    == "2:6: no motif named `flute` is defined before this point"
  expect mistake_in("play on(C4)") == "1:11: expected `,`, but found `)`"
  expect mistake_in("play on(C4,)") == "1:12: expected an instrument's name, but found `)`"
}

test "`on` counts toward the limit on nesting" {
  expect mistake_in("{flute}play {"on(".repeat(1000)}C4{", flute)".repeat(1000)}") == "no mistake"
  expect mistake_in("play {"reverse(".repeat(1000)}on(C4")
    == "1:8006: this is nested more than 1000 deep; name an inner motif"
}

// Returns how many items the script plays, or else the place of its mistake.
fn items_or_place(text: Str) -> Text {
  script = parse(text) catch Stopped { mistake, .. } { return mistake.place.text() }
  script.definitions[script.play].phrase.items.size.with_noun("item")
}

// Unicode's rules for breaking lines (UAX #14) have seven characters that force a break, and the
// last of them is U+2029.
test "a comment never runs on past a line break, and may hold any other character" {
  (before, column) = each(("play C4 //", 11), ("\u{feff}play C4 // ♯ é ", 16))
  for code in 0..0x3000 {
    character = Char.of(u32(code)) else panic("the surrogates start higher")
    expected: Text = match code {
      0x0a | 0x0d => "3 items"
      0x0b | 0x0c | 0x85 | 0x2028 | 0x2029 => "1:{column}"
      else => "2 items"
    }

    expect items_or_place("{before}{character}D4\nE4") == expected
  }
}

test "a `//` is a bad length between a length's digit and another, and else begins a comment" {
  (opening, closing) =
    each(("play ", ""), ("play layer(r:1,", ")"), ("play r:1/2 unused=r:3\t", ""))
  (head, length) = each(
    ("C4", ":1"),
    ("r", ":12"),
    ("C[7#]-1", ":3/2"),
    ("C4", ""),
    ("r", ""),
    ("m1", ""),
    ("C4:1 ", ""),
    ("reverse(C4:1)", ""),
  )
  touching = each("2", "0", "3rd", "2/3", "2//3", "", "/2", "x", "é", ":1//2", "C4:1//2")
  later = each("", " 2 B3", "//held", ", B3", " = half")
  start = "m1 = C4\n{opening}{head}{length}"
  script = "{start}//{touching}{later}\nD4{closing}"
  if length != "" and touching.get(0) is some('0'..='9') {
    expect mistake_in(script)
      == "2:{opening.size + 1}: expected a length such as `:2` or `:3/2`, but found `{length}//{touching}`"
  } else {
    expect parse(script) == parse("{start}\nD4{closing}")
  }
}

test "a doubled slash before `=` is a bad length in a phrase, and a bad name outside one" {
  expect mistake_in("play C4:2//2 = half")
    == "1:6: expected a length such as `:2` or `:3/2`, but found `:2//2`"
  expect mistake_in("C4:2//2 = half")
    == "1:1: expected a name such as `theme` or `bass_2`, but found `C4:2//2`"
}
