import ./pitch { Pitch }
import ./place { Place }

pub fn named(text: Str) -> Pitch { Pitch.parse(text) else panic("a test misspelled a pitch") }

pub fn line(number: Int) -> Place { Place { line: number, column: 1 } }

// Returns a script in which m0 is one note, and each motif is twice as long as the one before.
pub fn doubled(times: Int) -> Text {
  "m0 = C4\n" + List.filled_by(times, at => "m{at + 1} = m{at} m{at}\n").join("")
}
