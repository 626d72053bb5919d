// A position in a script. Both numbers start at 1.
pub data Place { line: Int, column: Int }

pub Place is Ordered

pub fn Place.text(self) -> Text { "{@line}:{@column}" }

// Something wrong with a script, which stops it from being played.
pub data Mistake { place: Place, message: Text }

pub fn Place.mistake(self, take message: Text) -> Mistake { Mistake { place: self, message } }
