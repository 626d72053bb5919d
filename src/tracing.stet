// Explains how a note came to be outside the range that applies to it.
import unicode
import ./beats { Grid }
import ./definitions
import ./instrument { Range }
import ./motif { Note }
import ./range_check { Ranges }
import ./syntax { Script }
import ./trail { Change }

// Returns a headline, then a line for the written note and one for each transformation since. Those
// are of the group's first note. The rest are its repeats, which share a last line.
pub fn explain(group: [Note], range: Range, script: Script, file_name: Str) -> Text {
  require not group.is_empty()

  note = group[0]
  overshoot = range.overshoot(note.pitch())
  distance = overshoot.abs().with_noun("semitone")
  side = if overshoot > 0 { "above" } else { "below" }
  instrument: Str? = if note.instrument() is some(index) {
    script.instruments[index].name
  } else {
    none
  }

  headline = "{note.pitch().text()} at beat {script.grid.text(note.start)} is {distance} {side} {describe_range(range, instrument)}"
  rows: List<List<Text>> = trail.history(note.trail).map(entry => [
    "  {file_name}:{entry.place.text()}",
    "in {definitions.name_at(script, entry.place)}",
    entry.pitch.text(),
    if entry.change is some(change) { describe_change(change, script) } else { "written" },
  ])
  "{headline}\n{unicode.format_table(rows, [])}{again_line(group[1..], script.grid)}"
}

fn again_line(repeats: [Note], grid: Grid) -> Text {
  if repeats.is_empty() { return "" }
  noun = if repeats.size == 1 { "beat" } else { "beats" }
  "  again at {noun} {repeats.map(note => grid.text(note.start)).join(", ")}\n"
}

// Returns a line for each instrument that has unplayable notes, and then one for those on none.
pub fn summary(unplayable: [Note], played: [Note], ranges: Ranges) -> Text {
  (outside, all) = (ranges.shares(unplayable), ranges.shares(played))
  var lines = List<Text>()
  for at, instrument in ranges.instruments {
    if outside.by_instrument[at] == 0 { continue }
    range = describe_range(instrument.range, instrument.name)
    lines.push(summary_line(outside.by_instrument[at], all.by_instrument[at], range))
  }

  if outside.on_none > 0 and ranges.general() is some(range) {
    lines.push(summary_line(outside.on_none, all.on_none, describe_range(range, none)))
  }

  lines.join("\n")
}

fn summary_line(unplayable: Int, played: Int, range: Str) -> Text {
  verb = if unplayable == 1 { "is" } else { "are" }
  "{unplayable.with_commas()} of {played.with_noun("note")} {verb} outside {range}"
}

fn describe_range(range: Range, instrument: Str?) -> Text {
  ends = "{range.lowest.text()} to {range.highest.text()}"
  if instrument is some(name) { "the {name} range {ends}" } else { "the range {ends}" }
}

fn describe_change(change: Change, script: Script) -> Text {
  match change {
    :transposed(by) => "transposed {by.text()}"
    :inverted(axis) => "inverted around {axis.text()}"
    :reversed => "reversed"
    :layered(part) => "layered as part {part}"
    :given(instrument) => "given to {script.instruments[instrument].name}"
  }
}
