// Scripts that are refused, for a mistake in reading or for going past a limit.
import server/scenarios { run_command }
import /src/helpers { clarinet, doubled, flute }
import /src/main { listed, plays, refuses, run_script, with_tool }

test "a mistake gives its place and no notes, even in a motif that isn't played" with scenarios {
  with_tool(() => {
    expect run_script("play C4\nspare = tune")
      == refuses("s.motif:2:9: no motif named `tune` is defined before this point")
    expect run_script("play C4:9223372036854775807 D4")
      == refuses("s.motif:1:29: this makes the music too long to time exactly")
    expect run_script("play C4:9223372036854775807 D4:1/2") == refuses(
      "s.motif:1:6: this makes the music too long to time exactly, as the lengths up to 1:29 divide the beat into 2 parts"
    )
  })
}

test "a note in small letters is refused with a hint, even if it isn't played" with scenarios {
  with_tool(() => {
    expect run_command("", input: "play C4\nsketch = D4 bb4\n") == refuses(
      "<stdin>:2:13: no motif named `bb4` is defined before this point; the note is written `Bb4`"
    )
  })
}

test "an unknown instrument is a mistake at its name" with scenarios {
  with_tool(() => {
    expect run_script("{flute}play on(C4, oboe)")
      == refuses("s.motif:2:13: no instrument named `oboe` is declared before this point")
  })
}

const every_feature = """
  range C4 to C6 // flute
  a = C[7#]4:3/2 r:1/3 Bb-1
  b = transpose(invert(a, around F#4), down 2 letters 4 semitones)
  play reverse(layer(a, transpose(b, up m10)))
  """

test "a damaged script is played, or refused with one place and no notes" (
  position: u16,
  removed: u8,
  inserted: Text,
) with scenarios {
  start = Int(position) % every_feature.size
  end = min(start + Int(removed) % 8, every_feature.size)
  with_tool(() => {
    outcome = run_script("{every_feature[..start]}{inserted}{every_feature[end..]}")
    if outcome.exit_code == 2 {
      expect outcome.stdout == "" and outcome.stderr.lines().size == 1
      expect outcome.stderr.starts_with("s.motif:")
    } else {
      expect outcome.stdout.starts_with(listed([]))
      expect outcome.exit_code == if outcome.stderr == "" { 0 } else { 1 }
    }
  })
}

test "a script that is cut short anywhere in its scoring is refused at one place" with scenarios {
  script = "{clarinet}instrument horn B1 to F5, sounds up 0 letters 1 semitone play on(on(C4, horn) D4, clarinet)"
  with_tool(() => {
    expect run_script(script, "--part clarinet") == plays(["0 1 D4 62", "1 1 E4 64"])
    for end in 0..script.size {
      outcome = run_script(script[..end], "--part clarinet")
      expect outcome.exit_code == 2 and outcome.stdout == "" and outcome.stderr.lines().size == 1
      expect outcome.stderr.starts_with("s.motif:")
    }
  })
}

test "a pitch that is too far to hold is blamed on the step that makes it" with scenarios {
  with_tool(() => {
    expect run_script("play reverse(transpose(C2147483647, up P8))")
      == refuses("s.motif:1:14: this gives a note too many octaves, sharps or flats to count")
  })
}

test "music that is too long for a divided beat points to the lengths, played or not"
    with scenarios {
  accelerando = List.filled_by(16, at => "C4:60/{60 + at}").join(" ")
  sketch = "sketch = C4:1/1000000000000000000 r:1/3 C4:1/6"
  with_tool(() => {
    expect run_command("", input: "play {accelerando}\n") == refuses(
      "<stdin>:1:42: this makes the music too long to time exactly, as the lengths up to 1:141 divide the beat into 2282292699402796080 parts"
    )
    expect run_command("", input: "play C4 D4 E4 F4\n{sketch}\n") == refuses(
      "<stdin>:1:15: this makes the music too long to time exactly, as the lengths up to 2:35 divide the beat into 3000000000000000000 parts"
    )
  })
}

test "music that is too long is reported before an undefined name on a later line" with scenarios {
  with_tool(() => {
    expect run_script("play C4:9223372036854775807 D4\nx = y")
      == refuses("s.motif:1:29: this makes the music too long to time exactly")
  })
}

test "a motif that isn't played isn't built, but is still checked" with scenarios {
  with_tool(() => {
    expect run_script("{doubled(40)}play m1") == plays(["0 1 C4 60", "1 1 C4 60"])
    expect run_script("{doubled(63)}play m1")
      == refuses("s.motif:64:11: this makes the music too long to time exactly")
    expect run_script("{doubled(40)}play m1\nx = invert(m40, around C2147483647)")
      == refuses("s.motif:43:5: this gives a note too many octaves, sharps or flats to count")
  })
}

test "a piece that is too large to hold is blamed on the `play`" with scenarios {
  with_tool(() => {
    expect run_script("{doubled(40)}play m40") == refuses(
      "s.motif:42:1: this takes more than 50,000,000 notes to build, which is too many to hold"
    )
  })
}
