// The range check, its traces and its summary.
import server/scenarios { CommandResult, run_command }
import /src/helpers { cello, flute, viola }
import /src/main { listed, plays, run_script, scored, with_tool }

test "an unplayable note is traced through every transformation" with scenarios {
  script = """
    range C4 to E6
    theme = C5 E5
    answer = reverse(transpose(theme, down P5))
    play layer(theme, r invert(answer, around F5))
    """
  stderr = """
    F6 at beat 2 is 1 semitone above the range C4 to E6
      s.motif:2:9   in theme   C5  written
      s.motif:3:18  in answer  F4  transposed down P5
      s.motif:3:10  in answer  F4  reversed
      s.motif:4:21  in play    F6  inverted around F5
      s.motif:4:6   in play    F6  layered as part 2

    1 of 4 notes is outside the range C4 to E6

    """
  with_tool(() => {
    stdout = listed(["0 1 C5 72", "1 1 E5 76", "1 1 Db6 85", "2 1 F6 89"])
    expect run_script(script) == CommandResult { exit_code: 1, stdout, stderr }
  })
}

test "a note is in range or out of it by its key, however it's spelled" with scenarios {
  stdout = listed(["0 1 B#3 60", "1 1 Dbb5 72", "2 1 Cb4 59"])
  stderr = """
    Cb4 at beat 2 is 1 semitone below the range C4 to C5
      <stdin>:2:15  in play  Cb4  written

    1 of 3 notes is outside the range C4 to C5

    """
  with_tool(() => {
    expect run_command("", input: "range C4 to C5\nplay B#3 Dbb5 Cb4\n")
      == CommandResult { exit_code: 1, stdout, stderr }
  })
}

test "a note may leave the range and come back" with scenarios {
  with_tool(() => {
    expect run_script("range C4 to C5 play transpose(transpose(C5, up P15), down d23)")
      == plays(["0 1 B#3 60"])
  })
}

test "a note is checked against its own instrument's range" with scenarios {
  script = """
    {flute}{cello}tune = on(D4 A4:2, flute)
    play layer(transpose(tune, down M3), on(C2:3, cello))
    """
  stdout = scored(["0 3 C2 36 cello", "0 1 Bb3 58 flute", "1 2 F4 65 flute"])
  stderr = """
    Bb3 at beat 0 is 2 semitones below the flute range C4 to C7
      s.motif:3:11  in tune  D4   written
      s.motif:3:8   in tune  D4   given to flute
      s.motif:4:12  in play  Bb3  transposed down M3
      s.motif:4:6   in play  Bb3  layered as part 1

    1 of 2 notes is outside the flute range C4 to C7

    """
  with_tool(() => expect run_script(script) == CommandResult { exit_code: 1, stdout, stderr })
}

test "`range` and --range cover only the notes on no instrument" with scenarios {
  stdout = scored(["0 1 C2 36 cello", "1 1 C4 60 -", "2 1 D5 74 -"])
  stderr = """
    D5 at beat 2 is 2 semitones above the range C4 to C5
      s.motif:3:23  in play  D5  written

    1 of 2 notes is outside the range C4 to C5

    """
  with_tool(() => {
    expect run_script("range C2 to C3\n{cello}play on(C2, cello) C4 D5", "--range C4..C5")
      == CommandResult { exit_code: 1, stdout, stderr }
    expect run_script("range C4 to D5\n{cello}play on(C2, cello) C4 D5") == CommandResult { stdout }
    expect run_script("{cello}play C0 C9").exit_code == 0
  })
}

test "traces go in the list's order, and the summary in the order of declaration" with scenarios {
  script = """
    {flute}{viola}{cello}range C0 to C1
    play D1 on(on(C7, flute) B1, cello) on(C3, viola) on(C3 C4, flute)
    """
  stderr = """
    D1 at beat 0 is 2 semitones above the range C0 to C1
      s.motif:5:6  in play  D1  written

    C7 at beat 1 is 15 semitones above the cello range C2 to A5
      s.motif:5:15  in play  C7  written
      s.motif:5:12  in play  C7  given to flute
      s.motif:5:9   in play  C7  given to cello

    B1 at beat 2 is 1 semitone below the cello range C2 to A5
      s.motif:5:26  in play  B1  written
      s.motif:5:9   in play  B1  given to cello

    C3 at beat 4 is 12 semitones below the flute range C4 to C7
      s.motif:5:54  in play  C3  written
      s.motif:5:51  in play  C3  given to flute

    1 of 2 notes is outside the flute range C4 to C7
    2 of 2 notes are outside the cello range C2 to A5
    1 of 1 note is outside the range C0 to C1

    """
  with_tool(() => expect run_script(script).stderr == stderr)
}
