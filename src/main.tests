// These tests run the real main on a simulated machine. So do those in end_to_end/, which has a
// file for each subject.
import server/scenarios { CommandResult, run_command, write_file }
import ./composer { Definitions, Prediction }

// ---- Running the tool, and writing down what it should print ----

pub fn with_tool(scene: fn()) { scenarios.run(main, autostart: false, scene) }

// Runs a script from the file s.motif.
pub fn run_script(script: Str, options: Str = "") -> CommandResult {
  write_file("s.motif", script)
  run_command("{options} s.motif")
}

// Returns the output that has these rows, which are written with spaces for tabs.
pub fn listed(rows: [Str]) -> Text {
  "start\tlength\tnote\tkey\n" + rows.map(row => row.replace(" ", "\t") + "\n").join("")
}

// Returns the output of a script that declares an instrument.
pub fn scored(rows: [Str]) -> Text { listed(rows).replace("key\n", "key\tinstrument\n") }

pub fn plays(rows: [Str]) -> CommandResult { CommandResult { stdout: listed(rows) } }

pub fn refuses(message: Str) -> CommandResult {
  CommandResult { exit_code: 2, stderr: "{message}\n" }
}

// Leaves out the rows of each trace, and the blank lines.
pub fn abridged(outcome: CommandResult) -> CommandResult {
  kept = outcome.stderr.lines().filter(line => line != "" and not line.starts_with("  s.motif:"))
  CommandResult { ..outcome, stderr: kept.join("\n") }
}

pub const one_unchecked = "warning: 1 note is on no instrument and was not checked\n"

pub const unused_range =
  "warning: --range checked no notes, as it applies only to notes on no instrument\n"

// ---- The README's examples ----

const canon: [u8] = embed "../examples/canon.motif"

test "the README's example has one note that is too low" with scenarios {
  stdout = listed([
    "0 1 D5 74", "1 1 A4 69", "1 1/2 E5 76", "3/2 1/2 F#5 78", "2 1/2 B4 71", "2 2 A5 81",
    "5/2 1/2 C#5 73", "3 2 E5 76", "5 2 Bb3 58", "7 1/2 Db4 61", "15/2 1/2 Eb4 63", "8 1 F4 65",
  ])
  stderr = """
    Bb3 at beat 5 is 2 semitones below the range C4 to C7
      canon:4:28  in theme   A5   written
      canon:5:10  in answer  E5   transposed down P4
      canon:6:10  in mirror  Bb3  inverted around G4
      canon:9:6   in play    Bb3  reversed

    1 of 12 notes is outside the range C4 to C7

    """
  with_tool(() => {
    write_file("canon", canon)
    expect run_command("canon") == CommandResult { exit_code: 1, stdout, stderr }
    expect run_command("--range G3..A7 canon").exit_code == 0
  })
}

const duo: [u8] = embed "../examples/duo.motif"

test "the README's duo has a clarinet part, and one note that is too low for the flute"
    with scenarios {
  stdout = scored([
    "0 1 C4 60 flute",
    "0 1 E4 64 clarinet",
    "1 1 B3 59 flute",
    "1 1 D#4 63 clarinet",
    "2 1 E3 52 -",
  ])
  stderr = """
    B3 at beat 1 is 1 semitone below the flute range C4 to C7
      duo:5:12  in theme  D#4  written
      duo:7:36  in play   B3   transposed down M3
      duo:7:33  in play   B3   given to flute
      duo:7:6   in play   B3   layered as part 2

    1 of 2 notes is outside the flute range C4 to C7
    warning: 1 note is on no instrument and was not checked

    """
  with_tool(() => {
    write_file("duo", duo)
    expect run_command("duo") == CommandResult { exit_code: 1, stdout, stderr }
    expect run_command("--part clarinet duo") == plays(["0 1 F#4 66", "1 1 E#4 65"])
  })
}

// ---- Generated scripts, against the model ----

fn expect_as_predicted(predicted: Prediction) {
  for expected in predicted.runs {
    outcome = run_script(predicted.script, expected.options)
    expect outcome.stdout == expected.stdout
    expect outcome.stderr == expected.stderr
    expect outcome.exit_code == expected.exit_code
  }
}

test "every run of a generated script prints what the model predicts" (
  seed: u32,
  definitions: Definitions,
) with scenarios {
  with_tool(() => expect_as_predicted(composer.compose(seed, definitions)))
}

test "every run of the samples, which use the whole language, prints what the model predicts"
    with scenarios {
  with_tool(() => for predicted in composer.samples() { expect_as_predicted(predicted) })
}

test "of the mistakes in a generated script, the first is reported" (
  seed: u32,
  definitions: Definitions,
) with scenarios {
  with_tool(() => expect_as_predicted(composer.compose(seed, definitions, mistake_odds: 0.1)))
}
