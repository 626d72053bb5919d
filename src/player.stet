// A player's part: one instrument's notes, as its player reads them.
import ./interval { Interval, spans }
import ./motif { Note, Ticks }
import ./pitch { Pitch }
import ./syntax { Script }

pub data Reading { start: Ticks, length: Ticks, pitch: Pitch }

// `notes` are at sounding pitch, and `readings` has what the player reads for each of them.
pub data Part { notes: List<Note>, readings: List<Reading> }

// Says that a player who follows the reading sounds the note.
spec fn is_heard_as(reading: Reading, note: Note, sounds: Interval) -> Bool {
  reading.start == note.start
    and reading.length == note.length
    and spans(sounds, reading.pitch, note.pitch())
}

// Takes an instrument's notes out of the full list.
pub fn extract(listed: [Note], instrument: Size, script: Script) -> Part {
  require instrument < script.instruments.size

  spec own = listed.filter(note => note.instrument() == instrument)
  spec sounds = script.instruments[instrument].sounds
  claim if succeeds {
    identical(result.notes, own)
      and result.readings.size == own.size
      and every at, note in own { is_heard_as(result.readings[at], note, sounds) }
  }

  // It's refused only if there is no pitch to read for one of its own notes.
  claim if fails mistake {
    mistake.place == script.definitions[script.play].place and any note in own {
      every pitch: Pitch { not spans(sounds, pitch, note.pitch()) }
    }
  }

  player = script.instruments[instrument]
  notes = listed.filter(note => note.instrument() == instrument)
  readings = notes.map(note => {
    pitch = interval.transpose(note.pitch(), player.sounds.opposite())
      else fail script.definitions[script.play].place.mistake(
        "the {player.name} part would have a note with too many octaves, sharps or flats to count"
      )
    Reading { start: note.start, length: note.length, pitch }
  })

  Part { notes, readings }
}
