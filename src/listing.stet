// The timed list of notes that the program prints.
import ./beats { Grid }
import ./motif { Motif, Note }
import ./pitch { name_of }

spec fn sounds_before(a: Note, b: Note) -> Bool {
  a.start < b.start or (a.start == b.start and a.pitch().key() < b.pitch().key())
}

// Notes that start together are listed from low to high.
pub fn in_playing_order(piece: Motif) -> List<Note> {
  claim is_permutation(result, piece.notes)
  claim every at in 1..result.size { result[at - 1].start <= result[at].start }
  claim every later in 0..result.size {
    every earlier in 0..later { not sounds_before(result[later], result[earlier]) }
  }

  // Notes on the same key at the same time stay in the piece's order, which is that of its parts.
  claim keeps_ties(result, piece.notes, (a, b) => sounds_before(a, b))

  piece.notes.sorted_by(note => (note.start, note.pitch().key()))
}

pub const header = "start\tlength\tnote\tkey\n"

pub fn row(note: Note, grid: Grid) -> Text {
  claim result
    == grid.text(note.start)
      + "\t"
      + grid.text(note.length)
      + "\t"
      + name_of(note.pitch())
      + "\t"
      + signed_decimal(note.pitch().key())
      + "\n"

  pitch = note.pitch()
  "{grid.text(note.start)}\t{grid.text(note.length)}\t{pitch.text()}\t{pitch.key()}\n"
}
