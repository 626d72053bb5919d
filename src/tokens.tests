fn listed(script: Str) -> Text {
  Tokens(script).all.map(token => "{token.text}@{token.place.text()}").join(" ")
}

test "punctuation ends a word, and sharps, colons and slashes don't" {
  expect listed("a=f(F#4:1/2,r)")
    == "a@1:1 =@1:2 f@1:3 (@1:4 F#4:1/2@1:5 ,@1:12 r@1:13 )@1:14 @1:15"
}

test "comments, blank lines, CR LF and a byte-order mark are skipped" {
  expect listed("\u{feff}C4 // thème\r\n\r\n\tD4// E4\r\n// done") == "C4@1:1 D4@3:2 @3:4"
  expect listed("") == "@1:1"
}

test "every kind of line break ends a comment, and counts as one line" {
  (first, second) = (each("\n", "\r\n", "\r"), each("\n", "\r\n", "\r"))
  expect listed("C4 // c{first}D4{second} E4") == "C4@1:1 D4@2:1 E4@3:2 @3:4"
  expect listed("C4{first}{first}D4 //{second}") == "C4@1:1 D4@3:1 @3:3"
}

test "reading stops at the end" {
  var tokens = Tokens("play C4")
  expect tokens.peek(5).is_end() and tokens.accept("play") and not tokens.accept("play")
  expect tokens.read().text == "C4" and tokens.read().is_end() and tokens.read().is_end()
  expect tokens.need(")") fails Mistake {
    message: "expected `)`, but found the end of the script",
    ..,
  }
}
