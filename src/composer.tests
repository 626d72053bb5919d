// Draws random scripts. It only chooses what to write and how to lay it out. What each item means,
// and what the tool should print, it asks of model.tests.
import random
import ./model { Instrument, Mistake, Music, Options, Range, Run, Score, Source, Tone, counted }

// Writes a script a word at a time. `owner` names the statement that it's in the middle of.
type Composer {
  rng: random.Rng,
  script: Text = "",
  line: Int = 1,
  column: Int = 1,
  owner: Text = "",
  motifs: List<Music> = [],
  instruments: List<Instrument> = [],
  mistake_odds: F64,
  first_mistake: Mistake? = none,
}

// Writes a word, after any kind of gap, and returns where it is.
fn Composer.write(edit self, word: Str) -> Source {
  is_punctuation = word is "(" | ")" | "," | "="
  gap = match @rng.below(16) {
    0 => ["\n", "\r\n", "\r", " // C9 thème\n", "// r\r"][@rng.below(5)]
    1 => "\t "
    else => if is_punctuation or @script.ends_with("(") { "" } else { " " }
  }

  if gap.has('\n') or gap.has('\r') {
    (@line, @column) = (@line + 1, 1)
  } else {
    @column += gap.size
  }

  source = Source { place: "{@line}:{@column}", owner: @owner }
  @script.add("{gap}{word}")
  @column += word.size
  source
}

fn Composer.write_all(edit self, words: Str) {
  for word in words.words() { _ = @write(word) }
}

// Returns a tone that is near middle C. Half of them have few accidentals, so that unisons occur.
fn Composer.tone(edit self) -> Tone {
  reach = if @rng.chance(0.5) { 2 } else { 15 }
  fifths = @rng.between(-reach, reach)
  Tone { fifths, octaves: @rng.between(-1, 1) - fifths * 7 / 12 }
}

// Returns what follows a note or a rest, and how long that is.
fn Composer.length(edit self) -> (Text, Int) {
  (top, bottom) = (@rng.between(1, 6), @rng.between(1, 6))
  match @rng.below(4) {
    0 => ("", 60)
    1 => (":{top}", 60 * top)
    else => (":{top}/{bottom}", 60 * top / bottom)
  }
}

// `depth` is how many more calls may nest.
fn Composer.phrase(edit self, depth: Int) -> Music {
  var music = Music {}
  for _ in 0..@rng.between(1, 3) {
    music =
      music.then(if depth > 0 and @rng.chance(0.4) { @call(depth - 1) } else { @plain_item() })
  }

  music
}

// Longer motifs aren't used again, or a script could grow without bound.
const longest_reused = 40

// Items that are mistakes wherever they stand. Some are found in reading, and some by the limits.
table Blunder | word: Str   | rest: Str                 | message: Str {
  undefined   | "tune"      | ""                        | "no motif named `tune` is defined before this point"
  bad_pitch   | "H4"        | ""                        | "expected a pitch such as C4, F#3 or Bb5, but found `H4`"
  too_high    | "transpose" | "( B2147483647 , up m2 )" | "this gives a note too many octaves, sharps or flats to count"
}

fn Composer.blunder(edit self) {
  blunder = Blunder.all[@rng.below(Blunder.all.size)]
  source = @write(blunder.word)
  @write_all(blunder.rest)
  if @first_mistake is none {
    @first_mistake = Mistake { source, message: blunder.message }
  }
}

fn Composer.plain_item(edit self) -> Music {
  if @mistake_odds > 0 and @rng.chance(@mistake_odds) { @blunder() }
  if @motifs.size > 0 and @rng.chance(0.5) {
    chosen = if @rng.chance(0.5) { @motifs.size - 1 } else { @rng.below(@motifs.size) }
    if @motifs[chosen].sounds.size <= longest_reused {
      @write_all("m{chosen}")
      return @motifs[chosen]
    }
  }

  (suffix, length) = @length()
  if @rng.chance(0.25) {
    @write_all("r{suffix}")
    return Music.rest(length)
  }

  tone = @tone()
  Music.note(tone, length, @write("{tone.name()}{suffix}"))
}

type Call = transpose | invert | reverse | layer | on

fn Composer.call(edit self, depth: Int) -> Music {
  calls = Call.all.filter(call => call != :on or @instruments.size > 0)
  which = calls[@rng.below(calls.size)]
  source = @write(which.name)
  @write_all("(")
  subject = @phrase(depth)
  music = match which {
    :transpose => {
      by = @tone()
      @write_all(",")
      @write_interval(by)
      subject.transposed(by, source)
    }
    :invert => {
      axis = @tone()
      @write_all(", around {axis.name()}")
      subject.inverted(axis, source)
    }
    :reverse => subject.reversed(source)
    :layer => {
      var parts: List<Music> = [subject]
      for _ in 1..@rng.between(1, 4) {
        @write_all(",")
        parts.push(@phrase(depth))
      }

      Music.layered(parts, source)
    }
    :on => {
      name = @instruments[@rng.below(@instruments.size)].name
      @write_all(", {name}")
      subject.given_to(name, source)
    }
  }

  @write_all(")")
  music
}

// Writes the interval in either direction, by its name or by its counts.
fn Composer.write_interval(edit self, by: Tone) {
  (direction, size) = if @rng.chance(0.5) { ("up", by) } else { ("down", by.negated()) }
  if size.letters() >= 0 and @rng.chance(0.7) {
    @write_all("{direction} {size.interval_name()}")
  } else {
    @write_all("{direction} {size.letters()} letters {counted(size.semitones(), "semitone")}")
  }
}

fn Composer.range(edit self) -> Range {
  ends = [@tone(), @tone()].sorted_by(tone => tone.semitones())
  Range { lowest: ends[0], highest: ends[1] }
}

// These aren't in the order of the alphabet, and one is also a motif's name.
const instrument_names: List<Text> = ["viola", "m0", "horn", "alto_2"]

fn Composer.declare(edit self) {
  name = instrument_names[@instruments.size]
  range = @range()
  @write_all("instrument {name} {range.ends()}")
  var sounds = Tone { fifths: 0, octaves: 0 }
  if @rng.chance(0.7) {
    sounds = @tone()
    @write_all(", sounds")
    @write_interval(sounds)
  }

  @instruments.push(Instrument { name, range, sounds })
}

fn Composer.statement(edit self, name: Str) -> Music {
  @owner = name
  @write_all(if name == "play" { "play" } else { "{name} =" })
  @phrase(@rng.between(0, 3))
}

pub type Definitions = Int where 0 <= it <= 12

// Writes a whole script. The `play`, the `range` and the instruments may stand anywhere among the
// definitions. A third of the scripts have no instruments, and a third have no `range`.
fn Composer.score(edit self, definitions: Definitions) -> Score {
  range: Range? = if @rng.below(3) == 0 { none } else { @range() }
  most_instruments = if @rng.below(3) == 0 { 0 } else { instrument_names.size }
  range_at = @rng.between(0, definitions)
  play_at = if @rng.chance(0.7) { definitions } else { @rng.between(0, definitions) }

  var played = Music {}
  for at in 0..=definitions {
    while @instruments.size < most_instruments and @rng.chance(0.5) { @declare() }
    if at == range_at and range is some(drawn) { @write_all("range {drawn.ends()}") }
    if at == play_at { played = @statement("play") }
    if at < definitions { @motifs.push(@statement("m{at}")) }
  }

  Score { played, instruments: @instruments, range }
}

// The whole piece and each of its parts, first without --range and then with it.
fn all_options(instruments: [Instrument], range: Range) -> List<Options> {
  without_range = [Options {}] + instruments.map(each => Options { part: each.name })
  without_range + without_range.map(each => Options { ..each, range })
}

// A mistake is reported whether or not the script declares a viola.
const options_for_mistakes: List<Options> = [
  Options {},
  Options { part: "viola" },
  Options {
    range: Range {
      lowest: Tone { fifths: 0, octaves: 0 },
      highest: Tone { fifths: 0, octaves: 1 },
    },
  },
]

// The runs are of the script as s.motif. The first has no options.
pub data Prediction { script: Text, runs: List<Run> }

// Draws a script, and pairs it with the model's answers.
pub fn compose(seed: u32, definitions: Definitions, mistake_odds: F64 = 0) -> Prediction {
  var composer = Composer { rng: random.new(seed), mistake_odds }
  score = composer.score(definitions)
  runs = if composer.first_mistake is some(mistake) {
    options_for_mistakes.map(options => mistake.run(options))
  } else {
    all_options(score.instruments, composer.range()).map(options => score.run(options))
  }

  Prediction { script: composer.script, runs }
}

// Every run of the tests tries these, besides generated ones.
pub fn samples() -> List<Prediction> { List.filled_by(375, seed => compose(u32(seed), seed % 13)) }

test "the samples and their traces use the whole language" {
  predictions = samples()
  runs = predictions.flat_map(each => each.runs)
  wanted = [
    "reverse(layer(", "transpose(invert(", ", down m", ", up AA", ", down -", "// r\r", "on(on(",
    "reverse(on(", ", sounds down",
  ]
  for words in wanted { expect predictions.any(each => each.script.contains(words)) }
  traced = [
    "as part 4",
    "transposed down P",
    "transposed up d",
    "letters",
    "inverted around",
    "in m9",
    "in play",
    "above",
    "below",
    "is 1 semitone ",
    "[",
    "given to m0",
    "outside the alto_2 range",
    "outside the range",
    "again at beat ",
    "again at beats ",
    "was not checked",
    "were not checked",
    "\nwarning: 1 ",
    "\nwarning: --range",
  ]
  for words in traced { expect runs.any(run => run.stderr.contains(words)) }
  expect predictions.any(each => each.runs[0].stderr == "")
  expect predictions.count(each => not each.script.contains("instrument")) >= 60
}
