// Says when the range check covered less than the composer would take it to.
import ./instrument { Range }
import ./motif { Note }
import ./range_check { Ranges }

pub type Warning = unchecked(notes: Int) | unused_range

pub fn find(listed: [Note], ranges: Ranges) -> Warning? {
  spec on_none = listed.count(note => note.instrument() is none)
  spec has_no_general = ranges.range_option is none and ranges.script_range is none
  claim (result is some(:unused_range)) == (ranges.range_option is not none and on_none == 0)
  claim (result is some(:unchecked(_)))
    == (ranges.instruments.size > 0 and has_no_general and on_none > 0)
  claim if result is some(:unchecked(notes)) { notes == on_none }

  // Once there are instruments, no note goes unchecked in silence.
  claim if result is none and ranges.instruments.size > 0 {
    every note in listed {
      any range: Range { ranges.applies(range, note) }
    }
  }

  if ranges.range_option is none and ranges.instruments.is_empty() { return none }
  unassigned = ranges.shares(listed).on_none
  if ranges.range_option is not none and unassigned == 0 { return :unused_range }
  if ranges.general() is none and unassigned > 0 { :unchecked(unassigned) } else { none }
}

pub fn Warning.line(self) -> Text {
  match self {
    :unchecked(1) => "warning: 1 note is on no instrument and was not checked"
    :unchecked(notes) =>
      "warning: {notes.with_commas()} notes are on no instrument and were not checked"
    :unused_range =>
      "warning: --range checked no notes, as it applies only to notes on no instrument"
  }
}
