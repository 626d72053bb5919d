// What an instrument can play.
import ./interval { Interval }
import ./motif { Note }
import ./pitch { Pitch }
import ./place { Place }

// The range is at sounding pitch. `sounds` leads from what the player reads to what is heard.
pub data Instrument { name: Text, place: Place, range: Range, sounds: Interval }

// Both ends can be played. Only the key counts, so B#3 is inside a range that starts at C4.
pub data Range { lowest: Pitch, highest: Pitch } where lowest.key() <= highest.key()

// Returns none if the ends are the wrong way around.
pub fn Range.between(lowest: Pitch, highest: Pitch) -> Range? {
  if lowest.key() > highest.key() { return none }
  Range { lowest, highest }
}

// On the command line, a range is one word, such as C4..C6.
pub Range is Shown {
  fn text(self) -> Text { "{@lowest.text()}..{@highest.text()}" }
}

pub Range is FromText {
  misfit = "must be a low note and a high one, as in C4..C6"

  fn read(text: Str) -> Range? {
    (lowest, highest) = text.cut_text("..")
    Range.between(try Pitch.parse(lowest), try Pitch.parse(try highest))
  }
}

// Returns how many semitones the pitch is above the range, or a negative number if it's below, or
// 0 if it's inside.
pub fn Range.overshoot(self, pitch: Pitch) -> Int {
  claim (result == 0) == (@lowest.key() <= pitch.key() <= @highest.key())
  claim if result > 0 { pitch.key() - result == @highest.key() }
  claim if result < 0 { pitch.key() - result == @lowest.key() }

  pitch.key() - pitch.key().clamp(@lowest.key(), @highest.key())
}

// The ranges that a piece is checked against. `general` covers only the notes on no instrument.
pub data Ranges { instruments: List<Instrument>, general: Range? }

// Says that the note has to be inside this range.
pub spec fn Ranges.applies(self, range: Range, note: Note) -> Bool {
  some(index) = note.instrument() else return @general == range
  @instruments.get(index) is some(its) and its.range == range
}

pub spec fn Ranges.rule_out(self, note: Note) -> Bool {
  some(index) = note.instrument() else return @general is some(range) and is_outside(note, range)
  @instruments.get(index) is some(its) and is_outside(note, its.range)
}

spec fn is_outside(note: Note, range: Range) -> Bool {
  note.pitch().key() < range.lowest.key() or note.pitch().key() > range.highest.key()
}

// Returns none if the note isn't checked.
pub fn Ranges.for_note(self, note: Note) -> Range? {
  if note.instrument() is some(index) { @instruments[index].range } else { @general }
}

pub fn Ranges.unplayable(self, notes: [Note]) -> List<Note> {
  claim identical(result, notes.filter(note => @rule_out(note)))

  // A piece that gets no report can be played from end to end.
  claim if result.is_empty() {
    every note in notes {
      every range: Range {
        if @applies(range, note) {
          range.lowest.key() <= note.pitch().key() <= range.highest.key()
        }
      }
    }
  }

  notes.filter(note => @for_note(note) is some(range) and range.overshoot(note.pitch()) != 0)
}

// How many notes each instrument has, and how many are on none.
pub data Shares { by_instrument: List<Int>, on_none: Int }

pub fn Ranges.shares(self, notes: [Note]) -> Shares {
  claim result.on_none == notes.count(note => note.instrument() is none)
  claim result.by_instrument.size == @instruments.size
  claim every index, share in result.by_instrument {
    share == notes.count(note => note.instrument() == index)
  }

  var by_instrument = List.filled(@instruments.size, 0), on_none = 0
  for note in notes {
    if note.instrument() is some(index) { by_instrument[index] += 1 } else { on_none += 1 }
  }

  Shares { by_instrument, on_none }
}
