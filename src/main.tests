// These tests run the real main on a simulated machine.
import server/scenarios { CommandResult, run_command, start_command, write_file }
import ./helpers { cello, clarinet, doubled, flute, viola }
import ./model { Definitions, Prediction }

fn with_tool(scene: fn()) { scenarios.run(main, autostart: false, scene) }

// Runs a script from the file s.motif.
fn run_script(script: Str, options: Str = "") -> CommandResult {
  write_file("s.motif", script)
  run_command("{options} s.motif")
}

// Returns the output that has these rows, which are written with spaces for tabs.
fn listed(rows: [Str]) -> Text {
  "start\tlength\tnote\tkey\n" + rows.map(row => row.replace(" ", "\t") + "\n").join("")
}

// Returns the output of a script that declares an instrument.
fn scored(rows: [Str]) -> Text { listed(rows).replace("key\n", "key\tinstrument\n") }

fn plays(rows: [Str]) -> CommandResult { CommandResult { stdout: listed(rows) } }

fn refuses(message: Str) -> CommandResult { CommandResult { exit_code: 2, stderr: "{message}\n" } }

// Leaves out the rows of each trace, and the blank lines.
fn abridged(outcome: CommandResult) -> CommandResult {
  kept = outcome.stderr.lines().filter(line => line != "" and not line.starts_with("  s.motif:"))
  CommandResult { ..outcome, stderr: kept.join("\n") }
}

const one_unchecked = "warning: 1 note is on no instrument and was not checked\n"

const unused_range =
  "warning: --range checked no notes, as it applies only to notes on no instrument\n"

test "named motifs are played one after another" with scenarios {
  with_tool(() => {
    expect run_script("a = C4:1/2 r:1/3\nplay a a B#3:2")
      == plays(["0 1/2 C4 60", "5/6 1/2 C4 60", "5/3 2 B#3 60"])
    expect run_script("play r") == plays([])
  })
}

test "the spec's example: D up two letters and four semitones is F sharp" with scenarios {
  with_tool(() => {
    expect run_script("play transpose(D4, up 2 letters 4 semitones)") == plays(["0 1 F#4 66"])
    expect run_script("play transpose(D4, up M3) transpose(D4, up d4)")
      == plays(["0 1 F#4 66", "1 1 Gb4 66"])
  })
}

test "a motif is mirrored around a note, and is itself unchanged" with scenarios {
  with_tool(() => {
    expect run_script("a = E4 G4\nplay invert(a, around C4) a")
      == plays(["0 1 Ab3 56", "1 1 F3 53", "2 1 E4 64", "3 1 G4 67"])
  })
}

test "layered notes are listed by time, then from low to high, and unisons stay" with scenarios {
  with_tool(() => {
    expect run_script("play layer(G4 E4, C4:2, B#3) D4")
      == plays(["0 2 C4 60", "0 1 B#3 60", "0 1 G4 67", "1 1 E4 64", "2 1 D4 62"])
  })
}

test "reversal keeps uneven parts aligned, with triplets against fifths of a beat" with scenarios {
  with_tool(() => {
    expect run_script("play reverse(layer(C5:1/3 D5:2/3 E5, C3:1/5 G3:4/5))")
      == plays(["0 1 E5 76", "1 4/5 G3 55", "1 2/3 D5 74", "5/3 1/3 C5 72", "9/5 1/5 C3 48"])
  })
}

test "a pitch that is too far to hold is blamed on the step that makes it" with scenarios {
  with_tool(() => {
    expect run_script("play reverse(transpose(C2147483647, up P8))")
      == refuses("s.motif:1:14: this gives a note too many octaves, sharps or flats to count")
  })
}

test "an unplayable note is traced through every transformation" with scenarios {
  script = """
    range C4 to E6
    theme = C5 E5
    answer = reverse(transpose(theme, down P5))
    play layer(theme, r invert(answer, around F5))
    """
  stderr = """
    F6 at beat 2 is 1 semitone above the range C4 to E6
      s.motif:2:9   in theme   C5  written
      s.motif:3:18  in answer  F4  transposed down P5
      s.motif:3:10  in answer  F4  reversed
      s.motif:4:21  in play    F6  inverted around F5
      s.motif:4:6   in play    F6  layered as part 2

    1 of 4 notes is outside the range C4 to E6

    """
  with_tool(() => {
    stdout = listed(["0 1 C5 72", "1 1 E5 76", "1 1 Db6 85", "2 1 F6 89"])
    expect run_script(script) == CommandResult { exit_code: 1, stdout, stderr }
  })
}

test "a note that was written out of range is traced once, with each beat that it's on"
    with scenarios {
  stderr = """
    Cb4 at beat 0 is 1 semitone below the range C4 to C5
      s.motif:1:7  in low  Cb4  written
      again at beat 1/2

    D5 at beat 1 is 2 semitones above the range C4 to C5
      s.motif:1:28  in play  D5  written

    3 of 3 notes are outside the range C4 to C5

    """
  with_tool(() => {
    expect run_script("low = Cb4:1/2 play low low D5 spare = C9 range C4 to C5").stderr == stderr
  })
}

test "a note may leave the range and come back" with scenarios {
  with_tool(() => {
    expect run_script("range C4 to C5 play transpose(transpose(C5, up P15), down d23)")
      == plays(["0 1 B#3 60"])
  })
}

test "--range takes the place of the script's range" with scenarios {
  with_tool(() => {
    expect run_script("range C4 to C5 play G3", "--range G3..A7") == plays(["0 1 G3 55"])
    narrower = run_script("range C2 to C5 play G3", "--range C4..C5")
    expect narrower.exit_code == 1
    expect narrower.stderr.ends_with("1 of 1 note is outside the range C4 to C5\n")
    expect run_script("play C0", "--range C-1..B-1").exit_code == 1
    for bad in ["C5..C4", "C4", "C4..", "low..high"] {
      refused = run_script("play C4", "--range {bad}")
      expect refused.exit_code == 2 and refused.stdout == ""
      expect refused.stderr.contains("must be a low note and a high one, as in C4..C6")
    }
  })
}

test "a lone carriage return ends a comment" with scenarios {
  with_tool(() => {
    expect run_script("play C4 // c\rD4") == plays(["0 1 C4 60", "1 1 D4 62"])
  })
}

test "a line separator in a comment doesn't hide the notes after it" with scenarios {
  with_tool(() => {
    expect run_script("play C4 // thème\u{2028}D4") == refuses(
      "s.motif:1:17: expected a note, a rest or a motif, but found an unusual line break (U+2028)"
    )
  })
}

test "a doubled slash in a length is a mistake, and hides no notes" with scenarios {
  with_tool(() => {
    expect run_command("", input: "range C4 to C6 play C4:1//2 B3 E4\n")
      == refuses("<stdin>:1:21: expected a length such as `:2` or `:3/2`, but found `:1//2`")
  })
}

test "a comment may touch a length, or begin with a digit" with scenarios {
  script = "play C4:2// held, not C4:1//2\nD4:1 //2nd time\nE4//3rd\nr:1/2 F4:3/2//\n"
  with_tool(() => {
    expect run_script(script) == plays(["0 2 C4 60", "2 1 D4 62", "3 1 E4 64", "9/2 3/2 F4 65"])
  })
}

test "a script can come from standard input" with scenarios {
  with_tool(() => {
    expect run_command("", input: "play A4") == plays(["0 1 A4 69"])
    expect run_command("", input: "play C4 x")
      == refuses("<stdin>:1:9: no motif named `x` is defined before this point")
  })
}

test "a mistake gives its place and no notes, even in a motif that isn't played" with scenarios {
  with_tool(() => {
    expect run_script("play C4\nspare = tune")
      == refuses("s.motif:2:9: no motif named `tune` is defined before this point")
    expect run_script("play C4:9223372036854775807 D4")
      == refuses("s.motif:1:29: this makes the music too long to time exactly")
    expect run_script("play C4:9223372036854775807 D4:1/2") == refuses(
      "s.motif:1:6: this makes the music too long to time exactly, as the lengths up to 1:29 divide the beat into 2 parts"
    )
  })
}

test "music that is too long for a divided beat points to the lengths, played or not"
    with scenarios {
  accelerando = List.filled_by(16, at => "C4:60/{60 + at}").join(" ")
  sketch = "sketch = C4:1/1000000000000000000 r:1/3 C4:1/6"
  with_tool(() => {
    expect run_command("", input: "play {accelerando}\n") == refuses(
      "<stdin>:1:42: this makes the music too long to time exactly, as the lengths up to 1:141 divide the beat into 2282292699402796080 parts"
    )
    expect run_command("", input: "play C4 D4 E4 F4\n{sketch}\n") == refuses(
      "<stdin>:1:15: this makes the music too long to time exactly, as the lengths up to 2:35 divide the beat into 3000000000000000000 parts"
    )
  })
}

test "music that is too long is reported before an undefined name on a later line" with scenarios {
  with_tool(() => {
    expect run_script("play C4:9223372036854775807 D4\nx = y")
      == refuses("s.motif:1:29: this makes the music too long to time exactly")
  })
}

test "a motif that isn't played isn't built, but is still checked" with scenarios {
  with_tool(() => {
    expect run_script("{doubled(40)}play m1") == plays(["0 1 C4 60", "1 1 C4 60"])
    expect run_script("{doubled(63)}play m1")
      == refuses("s.motif:64:11: this makes the music too long to time exactly")
    expect run_script("{doubled(40)}play m1\nx = invert(m40, around C2147483647)")
      == refuses("s.motif:43:5: this gives a note too many octaves, sharps or flats to count")
  })
}

test "a piece that is too large to hold is blamed on the `play`" with scenarios {
  with_tool(() => {
    expect run_script("{doubled(40)}play m40") == refuses(
      "s.motif:42:1: this takes more than 50,000,000 notes to build, which is too many to hold"
    )
  })
}

test "a file that can't be read is refused" with scenarios {
  with_tool(() => {
    expect run_command("x") == refuses("motif: \"x\": no such file or folder")
    expect run_command("--help").stdout.contains("usage")
  })
}

const not_utf8 = "this isn't UTF-8 text; save the script as UTF-8"

test "a script in another encoding is refused at its first bad byte" with scenarios {
  with_tool(() => {
    write_file("latin1", concat(["play C4\n  D4 // th", [u8(0xe8)], "me"]))
    expect run_command("latin1") == refuses("latin1:2:11: {not_utf8}")
    write_file("binary", [0xff, 0xfe])
    expect run_command("binary") == refuses("binary:1:1: {not_utf8}")
  })
}

test "a byte that isn't UTF-8 is placed by lines and characters, whatever comes before it" (
  earlier: List<Text>,
  last: Text,
) with scenarios {
  (mark, line_end) = each(("", "\n"), ("\u{feff}", "\r\n"), ("", "\r"))
  lines = (earlier + [last]).map(text => "//" + text.replace("\r", "").replace("\n", ""))
  place = "{lines.size}:{lines[lines.size - 1].char_count() + 1}"

  // The last is a character that is cut short by the end of the file.
  endings: List<List<u8>> = [[0xff, '\n', 0xff], [0xe8, 'm', 'e'], [0xe2, 0x99]]
  with_tool(
    () => for ending in endings {
      write_file("s", concat([mark, lines.join(line_end), ending]))
      expect run_command("s") == refuses("s:{place}: {not_utf8}")
    }
  )
}

test "a reader that goes away ends the tool with 141" with scenarios {
  with_tool(() => {
    write_file("s.motif", "play C4")
    process = start_command("s.motif")
    process.close_output()
    expect process.wait_for_exit(1m) == 141
  })
}

fn expect_as_predicted(predicted: Prediction) {
  for expected in predicted.runs {
    outcome = run_script(predicted.script, expected.options)
    expect outcome.stdout == expected.stdout
    expect outcome.stderr == expected.stderr
    expect outcome.exit_code == expected.exit_code
  }
}

test "every run of a generated script prints what the model predicts" (
  seed: u32,
  definitions: Definitions,
) with scenarios {
  with_tool(() => expect_as_predicted(model.predict(seed, definitions)))
}

test "every run of the samples, which use the whole language, prints what the model predicts"
    with scenarios {
  with_tool(() => for predicted in model.samples() { expect_as_predicted(predicted) })
}

test "of the mistakes in a generated script, the first is reported" (
  seed: u32,
  definitions: Definitions,
) with scenarios {
  with_tool(() => expect_as_predicted(model.predict(seed, definitions, mistake_odds: 0.1)))
}

test "a script can't send escape codes to the terminal" with scenarios {
  with_tool(() => {
    expect run_script("play \u{1b}[8mx")
      == refuses("s.motif:1:6: expected a note, a rest or a motif, but found `\u{fffd}[8mx`")
  })
}

test "a file's name can't send escape codes to the terminal, in a mistake or in a trace"
    with scenarios {
  (name, shown) = each(("a\u{1b}[8m", "a\u{fffd}[8m"), ("a\nb", "a\u{fffd}b"))
  with_tool(() => {
    write_file(name, "range C5 to C6 play C4")
    expect run_command("'{name}'").stderr.contains("\n  {shown}:1:21  in play  C4  written\n")
    write_file(name, "play x")
    expect run_command("'{name}'")
      == refuses("{shown}:1:6: no motif named `x` is defined before this point")
  })
}

const every_feature = """
  range C4 to C6 // flute
  a = C[7#]4:3/2 r:1/3 Bb-1
  b = transpose(invert(a, around F#4), down 2 letters 4 semitones)
  play reverse(layer(a, transpose(b, up m10)))
  """

test "a damaged script is played, or refused with one place and no notes" (
  position: u16,
  removed: u8,
  inserted: Text,
) with scenarios {
  start = Int(position) % every_feature.size
  end = min(start + Int(removed) % 8, every_feature.size)
  with_tool(() => {
    outcome = run_script("{every_feature[..start]}{inserted}{every_feature[end..]}")
    if outcome.exit_code == 2 {
      expect outcome.stdout == "" and outcome.stderr.lines().size == 1
      expect outcome.stderr.starts_with("s.motif:")
    } else {
      expect outcome.stdout.starts_with(listed([]))
      expect outcome.exit_code == if outcome.stderr == "" { 0 } else { 1 }
    }
  })
}

const canon: [u8] = embed "../examples/canon.motif"

test "the README's example has one note that is too low" with scenarios {
  stderr = """
    Bb3 at beat 5 is 2 semitones below the range C4 to C7
      canon:4:28  in theme   A5   written
      canon:5:10  in answer  E5   transposed down P4
      canon:6:10  in mirror  Bb3  inverted around G4
      canon:9:6   in play    Bb3  reversed

    1 of 12 notes is outside the range C4 to C7

    """
  with_tool(() => {
    write_file("canon", canon)
    expect run_command("canon").stderr == stderr
    expect run_command("--range G3..A7 canon").exit_code == 0
  })
}

test "the list names each note's instrument, and goes by time and then from low to high"
    with scenarios {
  script = """
    {flute}{cello}theme = D5 E5:1/2 F#5:1/2
    play layer(on(theme, flute), on(r transpose(theme, down P15), cello), D5)
    """
  stdout = scored([
    "0 1 D5 74 flute",
    "0 1 D5 74 -",
    "1 1 D3 50 cello",
    "1 1/2 E5 76 flute",
    "3/2 1/2 F#5 78 flute",
    "2 1/2 E3 52 cello",
    "5/2 1/2 F#3 54 cello",
  ])
  with_tool(() => {
    expect run_script(script) == CommandResult { stdout, stderr: one_unchecked }
    expect run_script("play C4 {flute}")
      == CommandResult { stdout: scored(["0 1 C4 60 -"]), stderr: one_unchecked }
  })
}

test "the outermost `on` wins, and other uses of the motif keep their instrument" with scenarios {
  line = "{flute}{viola}flute = on(G3 B4:1/2, flute)\n"
  with_tool(() => {
    expect run_script("{line}play reverse(on(layer(flute, E4:2), viola))") == CommandResult {
      stdout: scored(["0 2 E4 64 viola", "1/2 1/2 B4 71 viola", "1 1 G3 55 viola"]),
    }

    expect run_script("{flute}{viola}a = C4 b = on(a, flute) play on(b, viola) b a").stdout
      == scored(["0 1 C4 60 viola", "1 1 C4 60 flute", "2 1 C4 60 -"])
  })
}

test "an unknown instrument is a mistake at its name" with scenarios {
  with_tool(() => {
    expect run_script("{flute}play on(C4, oboe)")
      == refuses("s.motif:2:13: no instrument named `oboe` is declared before this point")
  })
}

test "a note is checked against its own instrument's range" with scenarios {
  script = """
    {flute}{cello}tune = on(D4 A4:2, flute)
    play layer(transpose(tune, down M3), on(C2:3, cello))
    """
  stdout = scored(["0 3 C2 36 cello", "0 1 Bb3 58 flute", "1 2 F4 65 flute"])
  stderr = """
    Bb3 at beat 0 is 2 semitones below the flute range C4 to C7
      s.motif:3:11  in tune  D4   written
      s.motif:3:8   in tune  D4   given to flute
      s.motif:4:12  in play  Bb3  transposed down M3
      s.motif:4:6   in play  Bb3  layered as part 1

    1 of 2 notes is outside the flute range C4 to C7

    """
  with_tool(() => expect run_script(script) == CommandResult { exit_code: 1, stdout, stderr })
}

test "`range` and --range cover only the notes on no instrument" with scenarios {
  stdout = scored(["0 1 C2 36 cello", "1 1 C4 60 -", "2 1 D5 74 -"])
  stderr = """
    D5 at beat 2 is 2 semitones above the range C4 to C5
      s.motif:3:23  in play  D5  written

    1 of 2 notes is outside the range C4 to C5

    """
  with_tool(() => {
    expect run_script("range C2 to C3\n{cello}play on(C2, cello) C4 D5", "--range C4..C5")
      == CommandResult { exit_code: 1, stdout, stderr }
    expect run_script("range C4 to D5\n{cello}play on(C2, cello) C4 D5") == CommandResult { stdout }
    expect run_script("{cello}play C0 C9").exit_code == 0
  })
}

test "traces go in the list's order, and the summary in the order of declaration" with scenarios {
  script = """
    {flute}{viola}{cello}range C0 to C1
    play D1 on(on(C7, flute) B1, cello) on(C3, viola) on(C3 C4, flute)
    """
  stderr = """
    D1 at beat 0 is 2 semitones above the range C0 to C1
      s.motif:5:6  in play  D1  written

    C7 at beat 1 is 15 semitones above the cello range C2 to A5
      s.motif:5:15  in play  C7  written
      s.motif:5:12  in play  C7  given to flute
      s.motif:5:9   in play  C7  given to cello

    B1 at beat 2 is 1 semitone below the cello range C2 to A5
      s.motif:5:26  in play  B1  written
      s.motif:5:9   in play  B1  given to cello

    C3 at beat 4 is 12 semitones below the flute range C4 to C7
      s.motif:5:54  in play  C3  written
      s.motif:5:51  in play  C3  given to flute

    1 of 2 notes is outside the flute range C4 to C7
    2 of 2 notes are outside the cello range C2 to A5
    1 of 1 note is outside the range C0 to C1

    """
  with_tool(() => expect run_script(script).stderr == stderr)
}

test "a part has what its player reads, at its time in the whole piece" with scenarios {
  script =
    "{clarinet}{flute}{cello}play layer(on(A3:4, flute), on(r:1/2 E4 B4:1/2 D#4 Ab4, clarinet))"
  with_tool(() => {
    expect run_script(script, "--part clarinet")
      == plays(["1/2 1 F#4 66", "3/2 1/2 C#5 73", "2 1 E#4 65", "3 1 Bb4 70"])
    expect run_script(script, "--part flute").stdout == listed(["0 4 A3 57"])
    expect run_script(script, "--part cello") == plays([])
  })
}

test "only a part's own notes are checked, and at sounding pitch" with scenarios {
  script = "instrument horn B1 to F5, sounds down 4 letters 7 semitones\nplay C4 on(F5 G5 B1, horn)"
  stdout = listed(["1 1 C6 84", "2 1 D6 86", "3 1 F#2 42"])
  stderr = """
    G5 at beat 2 is 2 semitones above the horn range B1 to F5
      s.motif:2:15  in play  G5  written
      s.motif:2:9   in play  G5  given to horn

    1 of 3 notes is outside the horn range B1 to F5

    """
  (options, warning) = each(("--part horn", ""), ("--part horn --range C0..C1", unused_range))
  with_tool(() => {
    expect run_script(script, options)
      == CommandResult { exit_code: 1, stdout, stderr: stderr + warning }
  })
}

test "a part that isn't declared is refused, unless the script has a mistake" with scenarios {
  with_tool(() => {
    expect run_script("{flute}{cello}oboe = C4 play on(oboe, flute)", "--part oboe")
      == refuses("motif: no instrument is named `oboe`; the script declares `flute`, `cello`")
    expect run_script("play C4", "--part 'a\u{1b}[8m\nb'")
      == refuses("motif: no instrument is named `a\u{fffd}[8m\u{fffd}b`; the script declares none")
    expect run_script("play x", "--part oboe")
      == refuses("s.motif:1:6: no motif named `x` is defined before this point")
    expect run_script("play C4\nx = r:9223372036854775807 r", "--part oboe")
      == refuses("s.motif:2:27: this makes the music too long to time exactly")
  })
}

test "a pitch that is too far to read is blamed on the `play`, in that part alone" with scenarios {
  far = each("B2147483647", "E[2147483647#]4")
  script = "{clarinet}{flute}a = on(C4 {far}, clarinet)\nplay a on(C4, flute)"
  with_tool(() => {
    expect run_script(script, "--part clarinet") == refuses(
      "s.motif:4:1: the clarinet part would have a note with too many octaves, sharps or flats to count"
    )
    expect run_script(script, "--part flute") == plays(["2 1 C4 60"])
    expect run_script(script).exit_code == 1
    expect run_script("{script} x = y", "--part clarinet")
      == refuses("s.motif:4:26: no motif named `y` is defined before this point")
  })
}

test "a script that is cut short anywhere in its scoring is refused at one place" with scenarios {
  script = "{clarinet}instrument horn B1 to F5, sounds up 0 letters 1 semitone play on(on(C4, horn) D4, clarinet)"
  with_tool(() => {
    expect run_script(script, "--part clarinet") == plays(["0 1 D4 62", "1 1 E4 64"])
    for end in 0..script.size {
      outcome = run_script(script[..end], "--part clarinet")
      expect outcome.exit_code == 2 and outcome.stdout == "" and outcome.stderr.lines().size == 1
      expect outcome.stderr.starts_with("s.motif:")
    }
  })
}

const duo: [u8] = embed "../examples/duo.motif"

test "the README's duo has a clarinet part, and one note that is too low for the flute"
    with scenarios {
  stdout = scored([
    "0 1 C4 60 flute",
    "0 1 E4 64 clarinet",
    "1 1 B3 59 flute",
    "1 1 D#4 63 clarinet",
    "2 1 E3 52 -",
  ])
  stderr = """
    B3 at beat 1 is 1 semitone below the flute range C4 to C7
      duo:5:12  in theme  D#4  written
      duo:7:36  in play   B3   transposed down M3
      duo:7:33  in play   B3   given to flute
      duo:7:6   in play   B3   layered as part 2

    1 of 2 notes is outside the flute range C4 to C7
    warning: 1 note is on no instrument and was not checked

    """
  with_tool(() => {
    write_file("duo", duo)
    expect run_command("duo") == CommandResult { exit_code: 1, stdout, stderr }
    expect run_command("--part clarinet duo") == plays(["0 1 F#4 66", "1 1 E#4 65"])
  })
}

test "repeats share the first one's trace, and the summary counts them all" with scenarios {
  script = "range C4 to C7\nbar = G4 D4\nlow = transpose(bar, down M3)\nplay low low low low\n"
  stdout = listed([
    "0 1 Eb4 63", "1 1 Bb3 58", "2 1 Eb4 63", "3 1 Bb3 58", "4 1 Eb4 63", "5 1 Bb3 58",
    "6 1 Eb4 63", "7 1 Bb3 58",
  ])
  stderr = """
    Bb3 at beat 1 is 2 semitones below the range C4 to C7
      <stdin>:2:10  in bar  D4   written
      <stdin>:3:7   in low  Bb3  transposed down M3
      again at beats 3, 5, 7

    4 of 8 notes are outside the range C4 to C7

    """
  with_tool(() => {
    expect run_command("", input: script) == CommandResult { exit_code: 1, stdout, stderr }
  })
}

test "a repeat's beat is written as the list writes it" with scenarios {
  stdout = listed(["0 1/2 C5 72", "1/2 1/3 D5 74", "11/6 1/2 C5 72", "7/3 1/3 D5 74"])
  stderr = """
    D5 at beat 1/2 is 2 semitones above the range C4 to C5
      s.motif:1:14  in bar  D5  written
      again at beat 7/3

    2 of 4 notes are outside the range C4 to C5

    """
  with_tool(() => {
    expect run_script("bar = C5:1/2 D5:1/3\nplay bar r bar\n", "--range C4..C5")
      == CommandResult { exit_code: 1, stdout, stderr }
  })
}

test "repeats that go through a call together are gathered, in the list's order" with scenarios {
  stdout = scored([
    "0 2 E2 40 cello", "2 1 B1 35 cello", "4 2 E2 40 cello", "6 1 B1 35 cello", "7 2 E2 40 cello",
    "9 1 B1 35 cello",
  ])
  stderr = """
    B1 at beat 2 is 1 semitone below the cello range C2 to A5
      s.motif:2:7  in bar   B1  written
      s.motif:3:9  in play  B1  reversed
      s.motif:3:6  in play  B1  given to cello
      again at beats 6, 9

    3 of 6 notes are outside the cello range C2 to A5

    """
  with_tool(() => {
    expect run_script("{cello}bar = B1 E2:2\nplay on(reverse(bar bar r bar), cello)\n")
      == CommandResult { exit_code: 1, stdout, stderr }
  })
}

test "notes that are written at different places aren't repeats" with scenarios {
  stdout = listed(["0 1 B3 59", "1 1 C4 60", "2 1 B3 59", "3 1 B3 59", "4 1 C4 60", "5 1 B3 59"])
  stderr = """
    B3 at beat 0 is 1 semitone below the range C4 to C7
      again at beat 3
    B3 at beat 2 is 1 semitone below the range C4 to C7
      again at beat 5
    4 of 6 notes are outside the range C4 to C7
    """
  with_tool(() => {
    expect abridged(run_script("range C4 to C7\nbar = B3 C4 B3\nplay bar bar\n"))
      == CommandResult { exit_code: 1, stdout, stderr }
  })
}

test "a written note that is carried to another pitch isn't a repeat" with scenarios {
  script = "range C4 to C7\ntap = B3\ntwo = tap tap\nplay two transpose(two, down M2)\n"
  stdout = listed(["0 1 B3 59", "1 1 B3 59", "2 1 A3 57", "3 1 A3 57"])
  stderr = """
    B3 at beat 0 is 1 semitone below the range C4 to C7
      again at beat 1
    A3 at beat 2 is 3 semitones below the range C4 to C7
      again at beat 3
    4 of 4 notes are outside the range C4 to C7
    """
  with_tool(() => {
    expect abridged(run_script(script)) == CommandResult { exit_code: 1, stdout, stderr }
  })
}

test "a part gathers its own repeats" with scenarios {
  script =
    "{clarinet}{flute}bar = C3:1/2 G3\nplay layer(on(A3:4, flute), on(bar bar bar, clarinet))\n"
  stdout = listed([
    "0 1/2 D3 50", "1/2 1 A3 57", "3/2 1/2 D3 50", "2 1 A3 57", "3 1/2 D3 50", "7/2 1 A3 57",
  ])
  stderr = """
    C3 at beat 0 is 2 semitones below the clarinet range D3 to Bb6
      again at beats 3/2, 3
    3 of 6 notes are outside the clarinet range D3 to Bb6
    """
  with_tool(() => {
    expect abridged(run_script(script, "--part clarinet"))
      == CommandResult { exit_code: 1, stdout, stderr }
  })
}

test "an instrument's summary counts its repeats" with scenarios {
  stdout = scored([
    "0 1 A3 57 flute", "1 1 E4 64 flute", "2 1 A3 57 flute", "3 1 E4 64 flute", "4 1 A3 57 flute",
    "5 1 E4 64 flute",
  ])
  stderr = """
    A3 at beat 0 is 3 semitones below the flute range C4 to C7
      again at beats 2, 4
    3 of 6 notes are outside the flute range C4 to C7
    """
  with_tool(() => {
    expect abridged(run_script("{flute}bar = on(A3 E4, flute)\nplay bar bar bar\n"))
      == CommandResult { exit_code: 1, stdout, stderr }
  })
}

test "gathering repeats hides no transformation, even one that ends at the same pitch"
    with scenarios {
  script = """
    {flute}{viola}tap = B2
    high = on(tap, flute)
    play high on(tap tap, viola) reverse(high) high
    """
  stderr = """
    B2 at beat 0 is 13 semitones below the flute range C4 to C7
      s.motif:3:7  in tap   B2  written
      s.motif:4:8  in high  B2  given to flute
      again at beat 4

    B2 at beat 1 is 1 semitone below the viola range C3 to E6
      s.motif:3:7   in tap   B2  written
      s.motif:5:11  in play  B2  given to viola
      again at beat 2

    B2 at beat 3 is 13 semitones below the flute range C4 to C7
      s.motif:3:7   in tap   B2  written
      s.motif:4:8   in high  B2  given to flute
      s.motif:5:30  in play  B2  reversed

    3 of 3 notes are outside the flute range C4 to C7
    2 of 2 notes are outside the viola range C3 to E6

    """
  with_tool(() => expect run_script(script).stderr == stderr)
}

test "a forgotten `on` gets a warning, which counts repeats and follows the summary"
    with scenarios {
  stdout = scored(["0 1 B3 59 flute", "1 1 C1 24 -", "2 1 C1 24 -", "3 1 D1 26 -"])
  stderr = """
    B3 at beat 0 is 1 semitone below the flute range C4 to C7
      s.motif:3:9  in play  B3  written
      s.motif:3:6  in play  B3  given to flute

    1 of 1 note is outside the flute range C4 to C7
    warning: 3 notes are on no instrument and were not checked

    """
  with_tool(() => {
    expect run_script("{flute}play C1")
      == CommandResult { stdout: scored(["0 1 C1 24 -"]), stderr: one_unchecked }
    expect run_script("{flute}low = C1\nplay on(B3, flute) low low D1\n")
      == CommandResult { exit_code: 1, stdout, stderr }
    expect run_script("{flute}{doubled(10)}play m10").stderr
      == "warning: 1,024 notes are on no instrument and were not checked\n"
  })
}

test "a second --part is refused, so it can't hide the first one's notes" with scenarios {
  script = "{flute}instrument oboe Bb3 to A6 play on(B3, flute) on(C4, oboe)\n"
  with_tool(() => {
    expect run_script(script, "--part flute --part oboe")
      == refuses("motif: --part was given more than once")
  })
}

test "a second --part or --range is refused, in any form and with any value" with scenarios {
  (name, value, different, other_option) = each(
    ("--part", "flute", "viola", "--range C4..C5"),
    ("--range", "C4..C5", "C3..C6", "--part flute"),
  )
  first = "{name}{each(" ", "=")}{value}"
  second = "{name}{each(" ", "=")}{each(value, different, "nonsense")}"
  with_tool(() => {
    write_file("s", "{flute}{viola}play C4")
    for command in ["{first} {second} s", "{first} {other_option} s {second} {second}"] {
      expect run_command(command) == refuses("motif: {name} was given more than once")
    }
  })
}

test "a --range that applies to no listed note gets a warning" with scenarios {
  with_tool(() => {
    expect run_script("{flute}play on(C6, flute)", "--range C4..C5")
      == CommandResult { stdout: scored(["0 1 C6 84 flute"]), stderr: unused_range }
    expect run_script("{flute}play on(C6, flute) D4", "--range C4..C5 --part flute")
      == CommandResult { stdout: listed(["0 1 C6 84"]), stderr: unused_range }
    expect run_script("unplayed = C4 play r", "--range C4..C5")
      == CommandResult { stdout: listed([]), stderr: unused_range }
  })
}
