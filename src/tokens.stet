// Splits a script into words and punctuation. Line breaks mean no more than spaces do.
import unicode
import ./place { Mistake, Place }

// The text is empty for the token that marks the end of the script.
pub data Token { text: Str, place: Place }

pub fn Token.is_end(self) -> Bool { @text.is_empty() }

// Only a mistyped length has one, since `cut_comment` takes any other `//` for a comment.
pub fn Token.has_doubled_slash(self) -> Bool { @text.contains("//") }

// Returns the mistake of finding this token in place of what was `wanted`.
pub fn Token.unexpected(self, wanted: Str) -> Mistake {
  @place.mistake("expected {wanted}, but found {@describe()}")
}

fn Token.describe(self) -> Text {
  if @is_end() { return "the end of the script" }
  if @text.char_list() is [only] and is_unusual_break(only) {
    return "an unusual line break (U+{Int(only).hex(4).upper_ascii()})"
  }

  "`{@text}`"
}

// Some editors break the line at these and some don't, so there's no telling whether what follows
// one in a comment is music. They are a mistake wherever they stand.
fn is_unusual_break(character: Char) -> Bool {
  character is '\u{b}' | '\u{c}' | '\u{85}' | '\u{2028}' | '\u{2029}'
}

// Returns a token for the first unusual break in a line. Nothing in the grammar accepts one.
fn find_unusual_break(line: Str, number: Int) -> Token? {
  (at, character) =
    try unicode.char_indices(line).first_where(((_, each)) => is_unusual_break(each))
  Token {
    text: line[at..at + character.utf8_size()],
    place: Place { line: number, column: line[..at].char_count() + 1 },
  }
}

const line_ends = ascii_set("\r\n")
const spaces = ascii_set(" \t")
const punctuation = ascii_set("(),=")
const word_ends = ascii_set(" \t(),=")

// Splits at LF, CR LF or a lone CR, and drops a byte-order mark. `Str.lines` leaves a lone CR in
// its line, where a comment would run on past it and swallow the notes that follow.
fn split_lines(script: Str) -> List<Str> {
  var lines = List<Str>(), rest = script.trim_prefix("\u{feff}")
  while rest.find_in(line_ends) is some(end) {
    lines.push(rest[..end])
    rest = rest[end..].strip_prefix("\r\n") else rest[end + 1..]
  }

  lines.push(rest)
  lines
}

// Splits a line at the `//` that begins its comment. One between the digits of a length, as in
// `C4:1//2`, is a slip for `/`. It stays in its word, for the parser to refuse.
fn cut_comment(line: Str) -> (Str, Str?) {
  if not line.contains("//") { return (line, none) }

  var is_in_length = false
  for at, byte in line.bytes {
    if byte == ':' {
      is_in_length = true
    } else if word_ends.has(byte) {
      is_in_length = false
    } else if byte == '/' and line.get(at + 1) == '/' {
      is_slip = is_in_length and line[at - 1].is_digit() and line.get(at + 2) is some('0'..='9')
      if not is_slip { return (line[..at], line[at + 2..]) }
    }
  }

  (line, none)
}

// Returns the text of a script's file, or fails at the first byte that isn't UTF-8.
pub fn decode(bytes: [u8]) -> Str {
  claim if succeeds { result.bytes == bytes }
  claim fails == (bytes.utf8() is none)

  sound = bytes[..bytes.find_invalid_utf8() else bytes.size]
  text = sound.utf8() else panic("all that comes before the first bad byte is UTF-8")
  if sound.size == bytes.size { return text }

  lines = split_lines(text)
  place = Place { line: lines.size, column: lines[lines.size - 1].char_count() + 1 }
  fail place.mistake("this isn't UTF-8 text; save the script as UTF-8")
}

// A script's tokens, and how many have been read.
pub type Tokens { all: List<Token>, next: Size }

pub fn Tokens.new(script: Str) -> Tokens {
  var all = List<Token>(), end = Place { line: 1, column: 1 }
  for index, line in split_lines(script) {
    (code, comment) = cut_comment(line)

    // Columns can count bytes, because the first word that isn't ASCII is already a mistake.
    var at = code.skip(0, spaces)
    while at < code.size {
      rest = code[at..]
      size = if punctuation.has(rest[0]) { 1 } else { rest.find_in(word_ends) else rest.size }
      all.push(Token { text: rest[..size], place: Place { line: index + 1, column: at + 1 } })
      end = Place { line: index + 1, column: at + size + 1 }
      at = code.skip(at + size, spaces)
    }

    if comment is not none and find_unusual_break(line, index + 1) is some(token) {
      all.push(token)
    }
  }

  all.push(Token { text: "", place: end })
  Tokens { all, next: 0 }
}

// Returns a token without reading it. Past the last one, there is always the end.
pub fn Tokens.peek(self, ahead: Size = 0) -> Token { @all[min(@next + ahead, @all.size - 1)] }

pub fn Tokens.read(edit self) -> Token {
  token = @peek()
  if not token.is_end() { @next += 1 }
  token
}

pub fn Tokens.skip_to_end(edit self) { @next = @all.size - 1 }

// Reads the next token if it has this text.
pub fn Tokens.accept(edit self, text: Str) -> Bool {
  if @peek().text != text { return false }
  @next += 1
  true
}

pub fn Tokens.need(edit self, text: Str) {
  if not @accept(text) { fail @peek().unexpected("`{text}`") }
}
