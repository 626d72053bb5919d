// A position in a script. Both numbers start at 1.
pub data Place { line: Int, column: Int }

pub fn Place.text(self) -> Text { "{@line}:{@column}" }
