// The timed list of notes that the program prints.
import ./beats { Grid }
import ./motif { Motif, Note }

// Notes that start together are listed from low to high.
pub fn in_playing_order(piece: Motif) -> List<Note> {
  claim is_permutation(result, piece.notes)
  claim every at in 1..result.size { result[at - 1].start <= result[at].start }

  piece.notes.sorted_by(note => (note.start, note.pitch().key()))
}

pub const header = "start\tlength\tnote\tkey\n"

pub fn row(note: Note, grid: Grid) -> Text {
  pitch = note.pitch()
  "{grid.text(note.start)}\t{grid.text(note.length)}\t{pitch.text()}\t{pitch.key()}\n"
}
