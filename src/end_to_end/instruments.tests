// Giving notes to instruments, and listing one player's part.
import server/scenarios { CommandResult }
import /src/helpers { cello, clarinet, flute, viola }
import /src/main {
  listed, one_unchecked, plays, refuses, run_script, scored, unused_range, with_tool,
}

test "the list names each note's instrument, and goes by time and then from low to high"
    with scenarios {
  script = """
    {flute}{cello}theme = D5 E5:1/2 F#5:1/2
    play layer(on(theme, flute), on(r transpose(theme, down P15), cello), D5)
    """
  stdout = scored([
    "0 1 D5 74 flute",
    "0 1 D5 74 -",
    "1 1 D3 50 cello",
    "1 1/2 E5 76 flute",
    "3/2 1/2 F#5 78 flute",
    "2 1/2 E3 52 cello",
    "5/2 1/2 F#3 54 cello",
  ])
  with_tool(() => {
    expect run_script(script) == CommandResult { stdout, stderr: one_unchecked }
    expect run_script("play C4 {flute}")
      == CommandResult { stdout: scored(["0 1 C4 60 -"]), stderr: one_unchecked }
  })
}

test "the outermost `on` wins, and other uses of the motif keep their instrument" with scenarios {
  line = "{flute}{viola}flute = on(G3 B4:1/2, flute)\n"
  with_tool(() => {
    expect run_script("{line}play reverse(on(layer(flute, E4:2), viola))") == CommandResult {
      stdout: scored(["0 2 E4 64 viola", "1/2 1/2 B4 71 viola", "1 1 G3 55 viola"]),
    }

    expect run_script("{flute}{viola}a = C4 b = on(a, flute) play on(b, viola) b a").stdout
      == scored(["0 1 C4 60 viola", "1 1 C4 60 flute", "2 1 C4 60 -"])
  })
}

test "a part has what its player reads, at its time in the whole piece" with scenarios {
  script =
    "{clarinet}{flute}{cello}play layer(on(A3:4, flute), on(r:1/2 E4 B4:1/2 D#4 Ab4, clarinet))"
  with_tool(() => {
    expect run_script(script, "--part clarinet")
      == plays(["1/2 1 F#4 66", "3/2 1/2 C#5 73", "2 1 E#4 65", "3 1 Bb4 70"])
    expect run_script(script, "--part flute").stdout == listed(["0 4 A3 57"])
    expect run_script(script, "--part cello") == plays([])
  })
}

test "only a part's own notes are checked, and at sounding pitch" with scenarios {
  script = "instrument horn B1 to F5, sounds down 4 letters 7 semitones\nplay C4 on(F5 G5 B1, horn)"
  stdout = listed(["1 1 C6 84", "2 1 D6 86", "3 1 F#2 42"])
  stderr = """
    G5 at beat 2 is 2 semitones above the horn range B1 to F5
      s.motif:2:15  in play  G5  written
      s.motif:2:9   in play  G5  given to horn

    1 of 3 notes is outside the horn range B1 to F5

    """
  (options, warning) = each(("--part horn", ""), ("--part horn --range C0..C1", unused_range))
  with_tool(() => {
    expect run_script(script, options)
      == CommandResult { exit_code: 1, stdout, stderr: stderr + warning }
  })
}

test "a part that isn't declared is refused, unless the script has a mistake" with scenarios {
  with_tool(() => {
    expect run_script("{flute}{cello}oboe = C4 play on(oboe, flute)", "--part oboe")
      == refuses("motif: no instrument is named `oboe`; the script declares `flute`, `cello`")
    expect run_script("play C4", "--part 'a\u{1b}[8m\nb'")
      == refuses("motif: no instrument is named `a\u{fffd}[8m\u{fffd}b`; the script declares none")
    expect run_script("play x", "--part oboe")
      == refuses("s.motif:1:6: no motif named `x` is defined before this point")
    expect run_script("play C4\nx = r:9223372036854775807 r", "--part oboe")
      == refuses("s.motif:2:27: this makes the music too long to time exactly")
  })
}

test "a pitch that is too far to read is blamed on the `play`, in that part alone" with scenarios {
  far = each("B2147483647", "E[2147483647#]4")
  script = "{clarinet}{flute}a = on(C4 {far}, clarinet)\nplay a on(C4, flute)"
  with_tool(() => {
    expect run_script(script, "--part clarinet") == refuses(
      "s.motif:4:1: the clarinet part would have a note with too many octaves, sharps or flats to count"
    )
    expect run_script(script, "--part flute") == plays(["2 1 C4 60"])
    expect run_script(script).exit_code == 1
    expect run_script("{script} x = y", "--part clarinet")
      == refuses("s.motif:4:26: no motif named `y` is defined before this point")
  })
}
