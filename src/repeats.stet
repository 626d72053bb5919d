// Gathers the notes that one trace can speak for.
import ./motif { Note }
import ./pitch { Pitch }
import ./trail { Route }

// The route settles the other two, but that isn't proved, so they are compared as well.
data Likeness { route: Route, pitch: Pitch, instrument: Size? }

fn likeness(note: Note) -> Likeness {
  Likeness { route: note.trail.route(), pitch: note.pitch(), instrument: note.instrument() }
}

// Each group is a note and then its repeats.
pub fn gather(notes: [Note]) -> List<List<Note>> { notes.group_by(likeness).values() }
