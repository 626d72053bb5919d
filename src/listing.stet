// The timed list of notes that the program prints.
import ./beats { Grid }
import ./instrument { Instrument }
import ./motif { Motif, Note, Ticks }
import ./pitch { Pitch, name_of }
import ./player { Reading }

spec fn sounds_before(a: Note, b: Note) -> Bool {
  a.start < b.start or (a.start == b.start and a.pitch().key() < b.pitch().key())
}

// Notes that start together are listed from low to high.
pub fn in_playing_order(piece: Motif) -> List<Note> {
  claim is_permutation(result, piece.notes)
  claim every later in 0..result.size {
    every earlier in 0..later { not sounds_before(result[later], result[earlier]) }
  }

  // Notes on the same key at the same time stay in the piece's order, which is that of its parts.
  claim keeps_ties(result, piece.notes, (a, b) => sounds_before(a, b))

  piece.notes.sorted_by(note => (note.start, note.pitch().key()))
}

pub const short_header = "start\tlength\tnote\tkey\n"

// The fifth column is only there if the script declares an instrument.
pub fn header(instruments: [Instrument]) -> Str {
  if instruments.is_empty() { return short_header }
  "start\tlength\tnote\tkey\tinstrument\n"
}

pub fn row(note: Note, grid: Grid, instruments: [Instrument]) -> Text {
  spec first_four = columns_of(note.start, note.length, note.pitch(), grid)
  claim if instruments.is_empty() {
    result == first_four + "\n"
  } else if note.instrument() is some(index) {
    instruments.get(index) is some(its) and result == first_four + "\t" + its.name + "\n"
  } else {
    result == first_four + "\t-\n"
  }

  columns = four_columns(note.start, note.length, note.pitch(), grid)
  if instruments.is_empty() { return columns + "\n" }
  index = note.instrument() else return columns + "\t-\n"
  columns + "\t" + instruments[index].name + "\n"
}

pub fn part_row(reading: Reading, grid: Grid) -> Text {
  claim result == columns_of(reading.start, reading.length, reading.pitch, grid) + "\n"

  four_columns(reading.start, reading.length, reading.pitch, grid) + "\n"
}

spec fn columns_of(start: Ticks, length: Ticks, pitch: Pitch, grid: Grid) -> [u8] {
  grid.text(start)
    + "\t"
    + grid.text(length)
    + "\t"
    + name_of(pitch)
    + "\t"
    + signed_decimal(pitch.key())
}

fn four_columns(start: Ticks, length: Ticks, pitch: Pitch, grid: Grid) -> Text {
  claim result == columns_of(start, length, pitch, grid)

  "{grid.text(start)}\t{grid.text(length)}\t{pitch.text()}\t{pitch.key()}"
}
