// What the tests of several modules share.
import ./pitch { Pitch }
import ./place { Mistake, Place }

// Each declaration is a whole line of a script.
pub const flute = "instrument flute C4 to C7\n"
pub const viola = "instrument viola C3 to E6\n"
pub const cello = "instrument cello C2 to A5\n"
pub const clarinet = "instrument clarinet D3 to Bb6, sounds down M2\n"

pub fn named(text: Str) -> Pitch { Pitch.parse(text) else panic("a test misspelled a pitch") }

pub fn line(number: Int) -> Place { Place { line: number, column: 1 } }

pub fn worded(mistake: Mistake) -> Text { "{mistake.place.text()}: {mistake.message}" }

// Returns a script in which m0 is one note, and each motif is twice as long as the one before.
pub fn doubled(times: Int) -> Text {
  "m0 = C4\n" + List.filled_by(times, at => "m{at + 1} = m{at} m{at}\n").join("")
}
