// Finds the range that applies to each note, and the notes that are outside theirs. It also counts
// the notes by instrument, for the summary and the warnings.
import ./instrument { Instrument, Range }
import ./motif { Note }

// The ranges that a piece is checked against. `range_option` is the command's --range.
pub data Ranges { instruments: List<Instrument>, script_range: Range?, range_option: Range? }

// Returns the range for the notes that are on no instrument.
pub fn Ranges.general(self) -> Range? { @range_option else @script_range }

// The claims don't use `general`, so that a slip in it can't change them too.
spec fn general_of(ranges: Ranges) -> Range? { ranges.range_option else ranges.script_range }

// Says that the note has to be inside this range.
pub spec fn Ranges.applies(self, range: Range, note: Note) -> Bool {
  some(index) = note.instrument() else return general_of(self) == range
  @instruments.get(index) is some(its) and its.range == range
}

// Says that the note is outside the range that applies to it.
pub spec fn Ranges.is_unplayable(self, note: Note) -> Bool {
  if note.instrument() is some(index) {
    @instruments.get(index) is some(its) and is_outside(note, its.range)
  } else {
    general_of(self) is some(range) and is_outside(note, range)
  }
}

spec fn is_outside(note: Note, range: Range) -> Bool {
  note.pitch().key() < range.lowest.key() or note.pitch().key() > range.highest.key()
}

// Returns none if the note isn't checked.
pub fn Ranges.for_note(self, note: Note) -> Range? {
  if note.instrument() is some(index) { @instruments[index].range } else { @general() }
}

pub fn Ranges.unplayable(self, notes: [Note]) -> List<Note> {
  claim identical(result, notes.filter(note => @is_unplayable(note)))

  // A piece that gets no report can be played from end to end.
  claim if result.is_empty() {
    every note in notes {
      every range: Range {
        if @applies(range, note) {
          range.lowest.key() <= note.pitch().key() <= range.highest.key()
        }
      }
    }
  }

  notes.filter(note => @for_note(note) is some(range) and range.overshoot(note.pitch()) != 0)
}

// How many notes each instrument has, and how many are on none.
pub data Shares { by_instrument: List<Int>, on_none: Int }

pub fn Ranges.shares(self, notes: [Note]) -> Shares {
  claim result.on_none == notes.count(note => note.instrument() is none)
  claim result.by_instrument.size == @instruments.size
  claim every index, share in result.by_instrument {
    share == notes.count(note => note.instrument() == index)
  }

  // Every note is in one of the shares.
  claim every note in notes {
    if note.instrument() is some(index) { index < @instruments.size }
  }

  var by_instrument = List.filled(@instruments.size, 0), on_none = 0
  for note in notes {
    if note.instrument() is some(index) { by_instrument[index] += 1 } else { on_none += 1 }
  }

  Shares { by_instrument, on_none }
}
