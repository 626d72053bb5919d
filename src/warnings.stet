// Says when the range check covered less than the composer would take it to.
import ./instrument { Range, Ranges }
import ./motif { Note }

pub type Warning = unchecked(notes: Int) | unused_range

pub fn find(listed: [Note], ranges: Ranges, has_range_option: Bool) -> Warning? {
  spec on_none = listed.count(note => note.instrument() is none)
  claim (result is some(:unused_range)) == (has_range_option and on_none == 0)
  claim (result is some(:unchecked(_)))
    == (ranges.instruments.size > 0 and ranges.general is none and on_none > 0)
  claim if result is some(:unchecked(notes)) { notes == on_none }

  // Once there are instruments, no note goes unchecked in silence.
  claim if result is none and ranges.instruments.size > 0 {
    every note in listed {
      any range: Range { ranges.applies(range, note) }
    }
  }

  if has_range_option and listed.all(note => note.instrument() is not none) { return :unused_range }
  if ranges.instruments.is_empty() { return none }
  unchecked = listed.count(note => ranges.for_note(note) is none)
  if unchecked > 0 { :unchecked(unchecked) } else { none }
}

pub fn Warning.line(self) -> Text {
  match self {
    :unchecked(1) => "warning: 1 note is on no instrument and was not checked"
    :unchecked(notes) =>
      "warning: {notes.with_commas()} notes are on no instrument and were not checked"
    :unused_range =>
      "warning: --range checked no notes, as it applies only to notes on no instrument"
  }
}
