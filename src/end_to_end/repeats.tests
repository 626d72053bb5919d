// Unplayable notes that share a trace.
import server/scenarios { CommandResult, run_command }
import /src/helpers { cello, clarinet, flute, viola }
import /src/main { abridged, listed, run_script, scored, with_tool }

test "repeats share the first one's trace, and the summary counts them all" with scenarios {
  script = "range C4 to C7\nbar = G4 D4\nlow = transpose(bar, down M3)\nplay low low low low\n"
  stdout = listed([
    "0 1 Eb4 63", "1 1 Bb3 58", "2 1 Eb4 63", "3 1 Bb3 58", "4 1 Eb4 63", "5 1 Bb3 58",
    "6 1 Eb4 63", "7 1 Bb3 58",
  ])
  stderr = """
    Bb3 at beat 1 is 2 semitones below the range C4 to C7
      <stdin>:2:10  in bar  D4   written
      <stdin>:3:7   in low  Bb3  transposed down M3
      again at beats 3, 5, 7

    4 of 8 notes are outside the range C4 to C7

    """
  with_tool(() => {
    expect run_command("", input: script) == CommandResult { exit_code: 1, stdout, stderr }
  })
}

test "a note that was written out of range is traced once, with each beat that it's on"
    with scenarios {
  stderr = """
    Cb4 at beat 0 is 1 semitone below the range C4 to C5
      s.motif:1:7  in low  Cb4  written
      again at beat 1/2

    D5 at beat 1 is 2 semitones above the range C4 to C5
      s.motif:1:28  in play  D5  written

    3 of 3 notes are outside the range C4 to C5

    """
  with_tool(() => {
    expect run_script("low = Cb4:1/2 play low low D5 spare = C9 range C4 to C5").stderr == stderr
  })
}

test "a repeat's beat is written as the list writes it" with scenarios {
  stdout = listed(["0 1/2 C5 72", "1/2 1/3 D5 74", "11/6 1/2 C5 72", "7/3 1/3 D5 74"])
  stderr = """
    D5 at beat 1/2 is 2 semitones above the range C4 to C5
      s.motif:1:14  in bar  D5  written
      again at beat 7/3

    2 of 4 notes are outside the range C4 to C5

    """
  with_tool(() => {
    expect run_script("bar = C5:1/2 D5:1/3\nplay bar r bar\n", "--range C4..C5")
      == CommandResult { exit_code: 1, stdout, stderr }
  })
}

test "repeats that go through a call together are gathered, in the list's order" with scenarios {
  stdout = scored([
    "0 2 E2 40 cello", "2 1 B1 35 cello", "4 2 E2 40 cello", "6 1 B1 35 cello", "7 2 E2 40 cello",
    "9 1 B1 35 cello",
  ])
  stderr = """
    B1 at beat 2 is 1 semitone below the cello range C2 to A5
      s.motif:2:7  in bar   B1  written
      s.motif:3:9  in play  B1  reversed
      s.motif:3:6  in play  B1  given to cello
      again at beats 6, 9

    3 of 6 notes are outside the cello range C2 to A5

    """
  with_tool(() => {
    expect run_script("{cello}bar = B1 E2:2\nplay on(reverse(bar bar r bar), cello)\n")
      == CommandResult { exit_code: 1, stdout, stderr }
  })
}

test "notes that are written at different places aren't repeats" with scenarios {
  stdout = listed(["0 1 B3 59", "1 1 C4 60", "2 1 B3 59", "3 1 B3 59", "4 1 C4 60", "5 1 B3 59"])
  stderr = """
    B3 at beat 0 is 1 semitone below the range C4 to C7
      again at beat 3
    B3 at beat 2 is 1 semitone below the range C4 to C7
      again at beat 5
    4 of 6 notes are outside the range C4 to C7
    """
  with_tool(() => {
    expect abridged(run_script("range C4 to C7\nbar = B3 C4 B3\nplay bar bar\n"))
      == CommandResult { exit_code: 1, stdout, stderr }
  })
}

test "a written note that is carried to another pitch isn't a repeat" with scenarios {
  script = "range C4 to C7\ntap = B3\ntwo = tap tap\nplay two transpose(two, down M2)\n"
  stdout = listed(["0 1 B3 59", "1 1 B3 59", "2 1 A3 57", "3 1 A3 57"])
  stderr = """
    B3 at beat 0 is 1 semitone below the range C4 to C7
      again at beat 1
    A3 at beat 2 is 3 semitones below the range C4 to C7
      again at beat 3
    4 of 4 notes are outside the range C4 to C7
    """
  with_tool(() => {
    expect abridged(run_script(script)) == CommandResult { exit_code: 1, stdout, stderr }
  })
}

test "a note that also went through a reversal isn't a repeat" with scenarios {
  stdout = listed(["0 1 B3 59", "1 1 E4 64", "2 1 E4 64", "3 1 B3 59"])
  stderr = """
    B3 at beat 0 is 1 semitone below the range C4 to C7
      <stdin>:2:7  in bar  B3  written

    B3 at beat 3 is 1 semitone below the range C4 to C7
      <stdin>:2:7   in bar   B3  written
      <stdin>:3:10  in play  B3  reversed

    2 of 4 notes are outside the range C4 to C7

    """
  with_tool(() => {
    expect run_command("", input: "range C4 to C7\nbar = B3 E4\nplay bar reverse(bar)\n")
      == CommandResult { exit_code: 1, stdout, stderr }
  })
}

test "gathering repeats hides no transformation, even one that ends at the same pitch"
    with scenarios {
  script = """
    {flute}{viola}tap = B2
    high = on(tap, flute)
    play high on(tap tap, viola) reverse(high) high
    """
  stderr = """
    B2 at beat 0 is 13 semitones below the flute range C4 to C7
      s.motif:3:7  in tap   B2  written
      s.motif:4:8  in high  B2  given to flute
      again at beat 4

    B2 at beat 1 is 1 semitone below the viola range C3 to E6
      s.motif:3:7   in tap   B2  written
      s.motif:5:11  in play  B2  given to viola
      again at beat 2

    B2 at beat 3 is 13 semitones below the flute range C4 to C7
      s.motif:3:7   in tap   B2  written
      s.motif:4:8   in high  B2  given to flute
      s.motif:5:30  in play  B2  reversed

    3 of 3 notes are outside the flute range C4 to C7
    2 of 2 notes are outside the viola range C3 to E6

    """
  with_tool(() => expect run_script(script).stderr == stderr)
}

test "a part gathers its own repeats" with scenarios {
  script =
    "{clarinet}{flute}bar = C3:1/2 G3\nplay layer(on(A3:4, flute), on(bar bar bar, clarinet))\n"
  stdout = listed([
    "0 1/2 D3 50", "1/2 1 A3 57", "3/2 1/2 D3 50", "2 1 A3 57", "3 1/2 D3 50", "7/2 1 A3 57",
  ])
  stderr = """
    C3 at beat 0 is 2 semitones below the clarinet range D3 to Bb6
      again at beats 3/2, 3
    3 of 6 notes are outside the clarinet range D3 to Bb6
    """
  with_tool(() => {
    expect abridged(run_script(script, "--part clarinet"))
      == CommandResult { exit_code: 1, stdout, stderr }
  })
}

test "an instrument's summary counts its repeats" with scenarios {
  stdout = scored([
    "0 1 A3 57 flute", "1 1 E4 64 flute", "2 1 A3 57 flute", "3 1 E4 64 flute", "4 1 A3 57 flute",
    "5 1 E4 64 flute",
  ])
  stderr = """
    A3 at beat 0 is 3 semitones below the flute range C4 to C7
      again at beats 2, 4
    3 of 6 notes are outside the flute range C4 to C7
    """
  with_tool(() => {
    expect abridged(run_script("{flute}bar = on(A3 E4, flute)\nplay bar bar bar\n"))
      == CommandResult { exit_code: 1, stdout, stderr }
  })
}
