// Gathers the notes that one trace can speak for.
import ./motif { Note }
import ./pitch { Pitch }
import ./trail { Route }

spec fn is_alike(a: Note, b: Note) -> Bool {
  a.trail.route() == b.trail.route() and a.pitch() == b.pitch() and a.instrument() == b.instrument()
}

spec fn first_like(note: Note, notes: [Note]) -> Int {
  notes.find_where(each => is_alike(each, note)) else notes.size
}

// The route settles the other two, but that isn't proved, so they are compared as well.
data Likeness { route: Route, pitch: Pitch, instrument: Size? }

fn likeness(note: Note) -> Likeness {
  Likeness { route: note.trail.route(), pitch: note.pitch(), instrument: note.instrument() }
}

// Each group is a note and then its repeats.
pub fn gather(notes: [Note]) -> List<List<Note>> {
  claim every group in result {
    group.size > 0 and identical(group, notes.filter(note => is_alike(note, group[0])))
  }

  // No note is lost, and none is counted twice.
  claim every note in notes {
    any group in result { group.size > 0 and is_alike(note, group[0]) }
  }

  claim result.sum(group => group.size) == notes.size

  // The groups go in the order of their first notes.
  claim every at in 1..result.size {
    first_like(result[at - 1][0], notes) < first_like(result[at][0], notes)
  }

  var groups = Map<Likeness, List<Note>>()
  spec var firsts = List<Int>()
  for at, note in notes {
    invariant every each in notes[..at] { groups.has(likeness(each)) }
    invariant every key, group in groups {
      group.size > 0 and identical(group, notes[..at].filter(each => likeness(each) == key))
    }

    invariant firsts.size == groups.size
    invariant every index, first in firsts {
      0 <= first < at
        and likeness(notes[first]) == groups.key_at(index)
        and every earlier in 0..first { likeness(notes[earlier]) != groups.key_at(index) }
    }

    invariant every index in 1..firsts.size { firsts[index - 1] < firsts[index] }

    spec firsts = if groups.has(likeness(note)) { firsts } else { firsts + [at] }
    groups.get_or_insert(likeness(note), []).push(note)
  }

  prove every index in 0..groups.size {
    likeness(groups.value_at(index)[0]) == groups.key_at(index)
  }

  prove every index, first in firsts { first_like(groups.value_at(index)[0], notes) == first }
  proof sum_by_groups(notes, likeness, groups, _ => 1)
  groups.values()
}
