// What an instrument can play.
import ./interval { Interval }
import ./pitch { Pitch }
import ./place { Place }

// The range is at sounding pitch. `sounds` leads from what the player reads to what is heard.
pub data Instrument { name: Text, place: Place, range: Range, sounds: Interval }

// Both ends can be played. Only the key counts, so B#3 is inside a range that starts at C4.
pub data Range { lowest: Pitch, highest: Pitch } where lowest.key() <= highest.key()

// Returns none if the ends are the wrong way around.
pub fn Range.between(lowest: Pitch, highest: Pitch) -> Range? {
  if lowest.key() > highest.key() { return none }
  Range { lowest, highest }
}

// On the command line, a range is one word, such as C4..C6.
pub Range is Shown {
  fn text(self) -> Text { "{@lowest.text()}..{@highest.text()}" }
}

pub Range is FromText {
  misfit = "must be a low note and a high one, as in C4..C6"

  fn read(text: Str) -> Range? {
    (lowest, highest) = text.cut_text("..")
    Range.between(try Pitch.parse(lowest), try Pitch.parse(try highest))
  }
}

// Returns how many semitones the pitch is above the range, or a negative number if it's below, or
// 0 if it's inside.
pub fn Range.overshoot(self, pitch: Pitch) -> Int {
  claim (result == 0) == (@lowest.key() <= pitch.key() <= @highest.key())
  claim if result > 0 { pitch.key() - result == @highest.key() }
  claim if result < 0 { pitch.key() - result == @lowest.key() }

  pitch.key() - pitch.key().clamp(@lowest.key(), @highest.key())
}
