// Reads a script, and finds what each name stands for. It stops at the first mistake.
import ./beats { Beats, Grid }
import ./instrument { Instrument, Range }
import ./interval { Interval }
import ./pitch { Pitch }
import ./place { Mistake, Place }
import ./syntax { Definition, Form, Item, Phrase, Script }
import ./tokens { Token, Tokens }

// The words that begin a statement. Any other statement is a definition.
type Keyword = play | range | instrument

type Transformation = transpose | invert | reverse | layer | on

const rest_word = "r"

// A script that couldn't be read to its end. `so_far` has all the music that came before the
// mistake, since going past a limit there is an earlier mistake. It isn't for playing.
pub data Stopped { mistake: Mistake, so_far: Script }

type Parser {
  tokens: Tokens,
  first_mistake: Mistake? = none,
  play: Size? = none,
  range: Range? = none,
  definitions: List<Definition> = [],
  index_by_name: Map<Text, Size> = Map(),
  instruments: List<Instrument> = [],
  instrument_by_name: Map<Text, Size> = Map(),
  grid: Grid = Grid {},
  depth: Size = 0,
}

pub fn parse(text: Str) -> Script {
  var parser = Parser { tokens: Tokens(text) }
  while not parser.tokens.peek().is_end() {
    parser.statement() catch mistake { parser.stop(mistake) }
  }

  play = parser.play else parser.stop_without_play()
  script = Script {
    definitions: take parser.definitions,
    play,
    instruments: take parser.instruments,
    range: parser.range,
    grid: parser.grid,
  }

  if parser.first_mistake is some(mistake) { fail Stopped { mistake, so_far: script } }
  script
}

// Skips the rest of the script, so that each phrase and call that is open ends with what it has.
// The mistakes that they find in ending early don't count.
fn Parser.stop(edit self, mistake: Mistake) {
  if @first_mistake is none { @first_mistake = mistake }
  @tokens.skip_to_end()
}

// Returns the index of an empty `play`, which stands in for the missing one.
fn Parser.stop_without_play(edit self) -> Size {
  end = @tokens.peek().place
  @stop(end.mistake("the script needs a `play`, as in `play C4 D4 E4`"))
  @add_definition(Token { text: "play", place: end })
}

fn Parser.statement(edit self) {
  first = @tokens.read()
  if @tokens.accept("=") { return @define(first) }

  keyword = Keyword.from_name(first.text)
    else fail first.unexpected("`NAME =`, `play`, `range` or `instrument`")
  match keyword {
    :play => {
      if @play is not none { fail first.place.mistake("a script has only one `play`") }
      @play = @add_definition(first)
    }
    :range => {
      if @range is not none { fail first.place.mistake("a script has only one `range`") }
      @range = read_range(edit @tokens, first.place)
    }
    :instrument => @declare_instrument(first.place)
  }
}

// Nothing marks the end of a statement, so one that could go on asks this of its next word. No
// definition begins in `C4:2//2 = half note`, whose mistake is its length.
fn begins_definition(tokens: Tokens, ahead: Size = 0) -> Bool {
  tokens.peek(ahead + 1).text == "=" and not tokens.peek(ahead).has_doubled_slash()
}

const name_characters = ascii_set_where(c => c is 'a'..='z' | 'A'..='Z' | '0'..='9' | '_')

// Notes begin with a capital, so a name can't be taken for one.
fn is_name(word: Str) -> Bool {
  word.get(0) is some('a'..='z') and word.skip(0, name_characters) == word.size
}

fn is_reserved(word: Str) -> Bool {
  word == rest_word
    or Keyword.from_name(word) is not none
    or Transformation.from_name(word) is not none
}

// `named` says what the name is for.
fn check_name(name: Token, named: Str) {
  if not is_name(name.text) { fail name.unexpected("a name such as `theme` or `bass_2`") }
  if is_reserved(name.text) {
    fail name.place.mistake("`{name.text}` is a word of the language, so it can't name {named}")
  }
}

fn Parser.declare_instrument(edit self, place: Place) {
  name = @tokens.read()
  check_name(name, "an instrument")
  if @instrument_by_name.get(name.text) is some(earlier) {
    fail name.place.mistake(
      "`{name.text}` is already declared on line {@instruments[earlier].place.line}"
    )
  }

  range = read_range(edit @tokens, place)
  sounds = read_sounds(edit @tokens)
  @instrument_by_name[name.text] = @instruments.size
  @instruments.push(Instrument { name: name.text, place, range, sounds })
}

fn Parser.define(edit self, name: Token) {
  check_name(name, "a motif")
  if @index_by_name.get(name.text) is some(earlier) {
    fail name.place.mistake(
      "`{name.text}` is already defined on line {@definitions[earlier].place.line}"
    )
  }

  index = @add_definition(name)
  @index_by_name[name.text] = index
}

// Reads the phrase of a statement, and returns the new definition's index.
fn Parser.add_definition(edit self, name: Token) -> Size {
  phrase = @phrase()
  @definitions.push(Definition { name: name.text, place: name.place, phrase })
  @definitions.size - 1
}

const an_item = "a note, a rest or a motif"

fn Parser.phrase(edit self) -> Phrase {
  var items = List<Item>()
  while not @is_at_phrase_end() {
    token = @tokens.read()
    items.push(Item { place: token.place, form: @form(token) }) catch mistake { @stop(mistake) }
  }

  if items.is_empty() { @stop(@tokens.peek().unexpected(an_item)) }
  Phrase { items }
}

// A phrase may take many lines, and runs until the next statement begins.
fn Parser.is_at_phrase_end(self) -> Bool {
  next = @tokens.peek().text
  next is "" | "," | ")" or Keyword.from_name(next) is not none or begins_definition(@tokens)
}

fn Parser.form(edit self, token: Token) -> Form {
  (head, length) = token.text.cut(':')
  if head == rest_word { return :rest(@length(length, token.place)) }
  if head.get(0) is some('A'..='Z') {
    return :note(read_pitch(Token { ..token, text: head }), @length(length, token.place))
  }

  if Transformation.from_name(token.text) is some(which) { return @call(which, token.place) }
  if not is_name(token.text) { fail token.unexpected(an_item) }
  if @tokens.peek().text == "(" {
    fail token.unexpected("`transpose`, `invert`, `reverse`, `layer` or `on` before `(`")
  }

  :named(@look_up(token))
}

// Keeps the parser and the evaluator well inside the stack.
const deepest_nesting = 1000

fn Parser.call(edit self, which: Transformation, place: Place) -> Form {
  if @depth == deepest_nesting {
    fail place.mistake("this is nested more than {deepest_nesting} deep; name an inner motif")
  }

  @tokens.need("(")
  @depth += 1
  subject = @phrase()
  form: Form = match which {
    :transpose => {
      by = read_transposition(edit @tokens) catch mistake { return @stop_in_call(mistake, subject) }

      :transpose(subject, by)
    }
    :invert => {
      axis = read_axis(edit @tokens) catch mistake { return @stop_in_call(mistake, subject) }
      :invert(subject, axis)
    }
    :reverse => :reverse(subject)
    :layer => {
      var parts: List<Phrase> = [subject]
      while @tokens.accept(",") { parts.push(@phrase()) }
      :layer(parts)
    }
    :on => {
      instrument = @read_instrument() catch mistake { return @stop_in_call(mistake, subject) }
      :on(subject, instrument)
    }
  }

  @tokens.need(")") catch mistake { @stop(mistake) }
  @depth -= 1
  form
}

// Returns a stand-in for a call that lacks its interval, axis or instrument. It's as long as the
// call would have been, and moves no pitch.
fn Parser.stop_in_call(edit self, mistake: Mistake, take subject: Phrase) -> Form {
  @stop(mistake)
  :layer([subject])
}

// Reads a comma and a name, and returns the index of the instrument that has it.
fn Parser.read_instrument(edit self) -> Size {
  @tokens.need(",")
  name = @tokens.read()
  if not is_name(name.text) { fail name.unexpected("an instrument's name") }
  @instrument_by_name.get(name.text)
    else fail name.place.mistake("no instrument named `{name.text}` is declared before this point")
}

fn read_axis(edit tokens: Tokens) -> Pitch {
  tokens.need(",")
  tokens.need("around")
  read_pitch(tokens.read())
}

// However an interval is written, each of its counts is within README.md's limit.
spec fn is_within_limit(interval: Interval) -> Bool {
  interval.letters.abs() <= 1 << 31 and interval.semitones.abs() <= 1 << 31
}

// Reads a comma, and an interval such as `down P5` or `up 2 letters 4 semitones`.
fn read_transposition(edit tokens: Tokens) -> Interval {
  claim if succeeds { is_within_limit(result) }

  tokens.need(",")
  direction = read_direction(edit tokens)
  direction.by(read_size(edit tokens))
}

// An instrument with no `sounds` is heard as it's written.
fn read_sounds(edit tokens: Tokens) -> Interval {
  claim if succeeds { is_within_limit(result) }

  if not tokens.accept(",") { return Interval { letters: 0, semitones: 0 } }
  tokens.need("sounds")
  direction = read_direction(edit tokens)

  // In `sounds down M2 letters = C4`, the statement has only one word left.
  is_one_word = begins_definition(tokens, ahead: 1)
  direction.by(if is_one_word { read_named_size(edit tokens) } else { read_size(edit tokens) })
}

type Direction = up | down

fn Direction.by(self, size: Interval) -> Interval {
  if self == :up { size } else { size.opposite() }
}

fn read_direction(edit tokens: Tokens) -> Direction {
  word = tokens.read()
  Direction.from_name(word.text) else fail word.unexpected("`up` or `down`")
}

// Reads an interval's name, or its two counts.
fn read_size(edit tokens: Tokens) -> Interval {
  if tokens.peek(1).text is not "letter" | "letters" { return read_named_size(edit tokens) }
  letters = read_count(edit tokens, "letter")
  Interval { letters, semitones: read_count(edit tokens, "semitone") }
}

fn read_named_size(edit tokens: Tokens) -> Interval {
  name = tokens.read()
  Interval.parse_name(name.text)
    else fail name.unexpected("an interval such as M3, P5 or `2 letters 4 semitones`")
}

fn read_count(edit tokens: Tokens, unit: Str) -> i32 {
  number = tokens.read()
  count = pitch.parse_signed(number.text) else fail number.unexpected("a number of {unit}s")
  if not tokens.accept(unit) { tokens.need("{unit}s") }
  count
}

fn Parser.look_up(self, name: Token) -> Size {
  @index_by_name.get(name.text) else {
    capitalized = name.text[..1].upper_ascii() + name.text[1..]
    hint = if Pitch.parse(capitalized) is none {
      ""
    } else {
      "; the note is written `{capitalized}`"
    }

    fail name.place.mistake("no motif named `{name.text}` is defined before this point{hint}")
  }
}

fn read_range(edit tokens: Tokens, place: Place) -> Range {
  lowest = read_pitch(tokens.read())
  tokens.need("to")
  highest = read_pitch(tokens.read())
  Range.between(lowest, highest)
    else fail place.mistake("a range goes from its lowest note to its highest")
}

fn read_pitch(token: Token) -> Pitch {
  Pitch.parse(token.text) else fail token.unexpected("a pitch such as C4, F#3 or Bb5")
}

// Reads what follows the colon of a note or a rest, and makes room for it on the grid.
fn Parser.length(edit self, written: Str?, place: Place) -> Beats {
  text = written else return beats.one_beat
  length = Beats.parse(text)
    else fail place.mistake("expected a length such as `:2` or `:3/2`, but found `:{text}`")
  @grid = @grid.refined(length, place)
    else fail place.mistake("with this length, the beat is divided too finely to count exactly")
  length
}
