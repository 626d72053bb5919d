// Notes that went unchecked, and a --range that checked none.
import server/scenarios { CommandResult }
import /src/helpers { doubled, flute }
import /src/main { listed, one_unchecked, run_script, scored, unused_range, with_tool }

test "a forgotten `on` gets a warning, which counts repeats and follows the summary"
    with scenarios {
  stdout = scored(["0 1 B3 59 flute", "1 1 C1 24 -", "2 1 C1 24 -", "3 1 D1 26 -"])
  stderr = """
    B3 at beat 0 is 1 semitone below the flute range C4 to C7
      s.motif:3:9  in play  B3  written
      s.motif:3:6  in play  B3  given to flute

    1 of 1 note is outside the flute range C4 to C7
    warning: 3 notes are on no instrument and were not checked

    """
  with_tool(() => {
    expect run_script("{flute}play C1")
      == CommandResult { stdout: scored(["0 1 C1 24 -"]), stderr: one_unchecked }
    expect run_script("{flute}low = C1\nplay on(B3, flute) low low D1\n")
      == CommandResult { exit_code: 1, stdout, stderr }
    expect run_script("{flute}{doubled(10)}play m10").stderr
      == "warning: 1,024 notes are on no instrument and were not checked\n"
  })
}

test "a --range that applies to no listed note gets a warning" with scenarios {
  with_tool(() => {
    expect run_script("{flute}play on(C6, flute)", "--range C4..C5")
      == CommandResult { stdout: scored(["0 1 C6 84 flute"]), stderr: unused_range }
    expect run_script("{flute}play on(C6, flute) D4", "--range C4..C5 --part flute")
      == CommandResult { stdout: listed(["0 1 C6 84"]), stderr: unused_range }
    expect run_script("sketch = C1\nplay r r:1/2", "--range C4..C5")
      == CommandResult { stdout: listed([]), stderr: unused_range }
    expect run_script("unplayed = C4 play r", "--range C4..C5")
      == CommandResult { stdout: listed([]), stderr: unused_range }
  })
}
