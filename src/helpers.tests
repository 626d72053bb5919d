import ./pitch { Pitch }

pub fn named(text: Str) -> Pitch { Pitch.parse(text) else panic("a test misspelled a pitch") }
