import ./helpers { named }

fn mistake_in(text: Str) -> Text {
  _ = parse(text) catch mistake { return "{mistake.place.text()}: {mistake.message}" }
  "no mistake"
}

test "a phrase runs over lines until the next statement" {
  script = parse("a = C4\n  r:1/2\nb = a Eb4:2/3 play b a")
  expect script.definitions.map(each => each.name) == ["a", "b"]
  expect script.definitions[0].phrase.items.size == 2
  expect script.definitions[1].phrase.items.map(item => item.form)
    == [Form.named(0), Form.note(named("Eb4"), Beats { numerator: 2, denominator: 3 })]
  expect script.play.items.map(item => item.form) == [Form.named(1), Form.named(0)]
  expect script.grid.ticks_per_beat == 6
}

test "a name has to be defined before it's used, so no motif contains itself" {
  expect mistake_in("play C4 tune") == "1:9: no motif named `tune` is defined before this point"
  expect mistake_in("play a\na = C4") == "1:6: no motif named `a` is defined before this point"
  expect mistake_in("a = C4 a\nplay a") == "1:8: no motif named `a` is defined before this point"
  expect mistake_in("play bb4")
    == "1:6: no motif named `bb4` is defined before this point; the note is written `Bb4`"
}

test "a name is defined once, and can't be a note or a word of the language" {
  expect mistake_in("a = C4\na = D4") == "2:1: `a` is already defined on line 1"
  expect mistake_in("a = C4\nB4 = D4")
    == "2:1: expected a name such as `theme` or `bass_2`, but found `B4`"
  expect mistake_in("r = C4") == "1:1: `r` is a word of the language, so it can't name a motif"
}

test "a script plays one phrase" {
  expect mistake_in("") == "1:1: the script needs a `play`, as in `play C4 D4 E4`"
  expect mistake_in("play C4\nplay D4") == "2:1: a script has only one `play`"
  expect mistake_in("play")
    == "1:5: expected a note, a rest or a motif, but found the end of the script"
  expect mistake_in("a =\nplay C4") == "2:1: expected a note, a rest or a motif, but found `play`"
  expect mistake_in("C4 D4") == "1:1: expected `NAME =` or `play`, but found `C4`"
}

test "a bad note or length is a mistake" {
  expect mistake_in("play F#:2") == "1:6: expected a pitch such as C4, F#3 or Bb5, but found `F#`"
  expect mistake_in("play r:0") == "1:6: expected a length such as `:2` or `:3/2`, but found `:0`"
  expect mistake_in("play thème") == "1:6: expected a note, a rest or a motif, but found `thème`"
  expect mistake_in("play r:1/4294967297 r:1/4294967296")
    == "1:21: with this length, the beat is divided too finely to count exactly"
}
