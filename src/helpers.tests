import ./pitch { Pitch }
import ./place { Place }

pub fn named(text: Str) -> Pitch { Pitch.parse(text) else panic("a test misspelled a pitch") }

pub fn line(number: Int) -> Place { Place { line: number, column: 1 } }
