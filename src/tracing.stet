// Explains how a note came to be outside the instrument's range.
import unicode
import ./instrument { Range }
import ./motif { Note }
import ./syntax { Script }
import ./trail { Change }

// Returns a headline, then a line for the written note and one for each transformation since.
pub fn explain(note: Note, range: Range, script: Script, file_name: Str) -> Text {
  overshoot = range.overshoot(note.pitch())
  distance = overshoot.abs().with_noun("semitone")
  side = if overshoot > 0 { "above" } else { "below" }
  headline = "{note.pitch().text()} at beat {script.grid.text(note.start)} is {distance} {side} {describe_range(range)}"
  rows: List<List<Text>> = trail.history(note.trail).map(entry => [
    "  {file_name}:{entry.place.text()}",
    "in {script.name_at(entry.place)}",
    entry.pitch.text(),
    if entry.change is some(change) { describe_change(change, script) } else { "written" },
  ])
  "{headline}\n{unicode.format_table(rows, [])}"
}

pub fn summary(unplayable: Int, played: Int, range: Range) -> Text {
  verb = if unplayable == 1 { "is" } else { "are" }
  "{unplayable.with_commas()} of {played.with_noun("note")} {verb} outside {describe_range(range)}"
}

fn describe_range(range: Range) -> Text {
  "the range {range.lowest.text()} to {range.highest.text()}"
}

fn describe_change(change: Change, script: Script) -> Text {
  match change {
    :transposed(by) => "transposed {by.text()}"
    :inverted(axis) => "inverted around {axis.text()}"
    :reversed => "reversed"
    :layered(part) => "layered as part {part}"
    :given(instrument) => "given to {script.instruments[instrument].name}"
  }
}
