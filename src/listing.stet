// The timed list of notes that the program prints.
import ./beats { Grid }
import ./evaluate
import ./instrument { Instrument }
import ./motif { Motif, Note, Ticks }
import ./pitch { Pitch, name_of }
import ./player { Reading }
import ./syntax { Script }

// What one run lists, which is the whole piece or one player's part. `notes` are at sounding pitch.
// Only a part has `readings`, which are what its player reads for each note.
pub type Listing { pub readonly notes: List<Note>, pub readonly readings: List<Reading>? }
  claim if @readings is some(readings) { readings.size == @notes.size }

// None of the script's instruments has this name.
pub data UnknownPart { name: Text }

// Lists the script's piece, or just the part of the instrument that is named.
pub fn Listing.of(script: Script, part_name: Str?) -> Listing {
  // There is one full list, and a part is taken from it.
  claim before in_playing_order(unsorted) {
    last evaluate.piece(evaluated) returned piece
      and identical(evaluated, script)
      and identical(unsorted, piece)
  }

  claim before player.extract(from, instrument, of) {
    last in_playing_order(_) returned full
      and identical(from, full)
      and identical(of, script)
      and script.instruments.get(instrument) is some(its)
      and part_name == its.name
  }

  claim if succeeds and part_name is none {
    last in_playing_order(_) returned full
      and identical(result.notes, full)
      and result.readings is none
  }

  claim if succeeds and part_name is not none {
    last player.extract(_, _, _) returned part
      and identical(result.notes, part.notes)
      and result.readings == part.readings
  }

  // A part is unknown just when no instrument has its name, and the script has no mistake.
  claim (fails UnknownPart(_))
    == (evaluate.piece returned _
      and part_name is some(name)
      and script.instruments.all(each => each.name != name))

  full = in_playing_order(evaluate.piece(script))
  name = part_name else return Listing { notes: full, readings: none }
  instrument = script.instruments.find_where(each => each.name == name)
    else fail UnknownPart { name }
  part = player.extract(full, instrument, script)
  Listing { notes: part.notes, readings: part.readings }
}

spec fn sounds_before(a: Note, b: Note) -> Bool {
  a.start < b.start or (a.start == b.start and a.pitch().key() < b.pitch().key())
}

// Notes that start together are listed from low to high.
fn in_playing_order(piece: Motif) -> List<Note> {
  claim is_permutation(result, piece.notes)
  claim every later in 0..result.size {
    every earlier in 0..later { not sounds_before(result[later], result[earlier]) }
  }

  // Notes on the same key at the same time stay in the piece's order, which is that of its parts.
  claim keeps_ties(result, piece.notes, (a, b) => sounds_before(a, b))

  piece.notes.sorted_by(note => (note.start, note.pitch().key()))
}

const short_header = "start\tlength\tnote\tkey\n"

// The fifth column is only in a full list, and only if the script declares an instrument.
pub fn Listing.header(self, script: Script) -> Str {
  claim (result == short_header) == (@readings is not none or script.instruments.is_empty())

  if @readings is not none or script.instruments.is_empty() { return short_header }
  "start\tlength\tnote\tkey\tinstrument\n"
}

// Returns the row for the note at this position in the list.
pub fn Listing.row(self, at: Size, script: Script) -> Text {
  claim if @readings is some(readings) {
    result == part_row(readings[at], script.grid)
  } else {
    result == full_row(@notes[at], script.grid, script.instruments)
  }

  if @readings is some(readings) { return part_row(readings[at], script.grid) }
  full_row(@notes[at], script.grid, script.instruments)
}

fn full_row(note: Note, grid: Grid, instruments: [Instrument]) -> Text {
  spec first_four = columns_of(note.start, note.length, note.pitch(), grid)
  claim if instruments.is_empty() {
    result == first_four + "\n"
  } else if note.instrument() is some(index) {
    instruments.get(index) is some(its) and result == first_four + "\t" + its.name + "\n"
  } else {
    result == first_four + "\t-\n"
  }

  columns = four_columns(note.start, note.length, note.pitch(), grid)
  if instruments.is_empty() { return columns + "\n" }
  index = note.instrument() else return columns + "\t-\n"
  columns + "\t" + instruments[index].name + "\n"
}

fn part_row(reading: Reading, grid: Grid) -> Text {
  claim result == columns_of(reading.start, reading.length, reading.pitch, grid) + "\n"

  four_columns(reading.start, reading.length, reading.pitch, grid) + "\n"
}

spec fn columns_of(start: Ticks, length: Ticks, pitch: Pitch, grid: Grid) -> [u8] {
  grid.text(start)
    + "\t"
    + grid.text(length)
    + "\t"
    + name_of(pitch)
    + "\t"
    + signed_decimal(pitch.key())
}

fn four_columns(start: Ticks, length: Ticks, pitch: Pitch, grid: Grid) -> Text {
  claim result == columns_of(start, length, pitch, grid)

  "{grid.text(start)}\t{grid.text(length)}\t{pitch.text()}\t{pitch.key()}"
}
