// The command's input, output and options.
import server/scenarios { run_command, start_command, write_file }
import /src/helpers { flute, viola }
import /src/main { plays, refuses, run_script, with_tool }

test "a script can come from standard input" with scenarios {
  with_tool(() => {
    expect run_command("", input: "play A4") == plays(["0 1 A4 69"])
    expect run_command("", input: "play C4 x")
      == refuses("<stdin>:1:9: no motif named `x` is defined before this point")
  })
}

test "a file that can't be read is refused" with scenarios {
  with_tool(() => {
    expect run_command("x") == refuses("motif: \"x\": no such file or folder")
    expect run_command("--help").stdout.contains("usage")
  })
}

test "a reader that goes away ends the tool with 141" with scenarios {
  with_tool(() => {
    write_file("s.motif", "play C4")
    process = start_command("s.motif")
    process.close_output()
    expect process.wait_for_exit(1m) == 141
  })
}

test "--range takes the place of the script's range" with scenarios {
  with_tool(() => {
    expect run_script("range C4 to C5 play G3", "--range G3..A7") == plays(["0 1 G3 55"])
    narrower = run_script("range C2 to C5 play G3", "--range C4..C5")
    expect narrower.exit_code == 1
    expect narrower.stderr.ends_with("1 of 1 note is outside the range C4 to C5\n")
    expect run_script("play C0", "--range C-1..B-1").exit_code == 1
    for bad in ["C5..C4", "C4", "C4..", "low..high"] {
      refused = run_script("play C4", "--range {bad}")
      expect refused.exit_code == 2 and refused.stdout == ""
      expect refused.stderr.contains("must be a low note and a high one, as in C4..C6")
    }
  })
}

test "a second --part is refused, so it can't hide the first one's notes" with scenarios {
  script = "{flute}instrument oboe Bb3 to A6 play on(B3, flute) on(C4, oboe)\n"
  with_tool(() => {
    expect run_script(script, "--part flute --part oboe")
      == refuses("motif: --part was given more than once")
  })
}

test "a second --part or --range is refused, in any form and with any value" with scenarios {
  (name, value, different, other_option) = each(
    ("--part", "flute", "viola", "--range C4..C5"),
    ("--range", "C4..C5", "C3..C6", "--part flute"),
  )
  first = "{name}{each(" ", "=")}{value}"
  second = "{name}{each(" ", "=")}{each(value, different, "nonsense")}"
  with_tool(() => {
    write_file("s", "{flute}{viola}play C4")
    for command in ["{first} {second} s", "{first} {other_option} s {second} {second}"] {
      expect run_command(command) == refuses("motif: {name} was given more than once")
    }
  })
}
