// A slow model of the language, which shares no code with the interpreter. It writes a random
// script, and works out as it goes all that the tool should print. It finds a pitch on the line of
// fifths, as musicians do, and not by letters and semitones. Its ticks are sixtieths.
import random

// A pitch, as its distance from C4, or an interval.
data Tone { fifths: Int, octaves: Int }

fn Tone.letters(self) -> Int { 4 * @fifths + 7 * @octaves }

fn Tone.semitones(self) -> Int { 7 * @fifths + 12 * @octaves }

fn Tone.plus(self, other: Tone) -> Tone {
  Tone { fifths: @fifths + other.fifths, octaves: @octaves + other.octaves }
}

fn Tone.negated(self) -> Tone { Tone { fifths: -@fifths, octaves: -@octaves } }

fn Tone.name(self) -> Text {
  letter = ["F", "C", "G", "D", "A", "E", "B"][(@fifths + 1).floor_mod(7)]
  sharps = (@fifths + 1).floor_div(7)
  sign = if sharps > 0 { "#" } else { "b" }
  signs = if sharps.abs() > 6 { "[{sharps.abs()}{sign}]" } else { sign.repeat(sharps.abs()) }
  "{letter}{signs}{4 + @letters().floor_div(7)}"
}

fn Tone.interval_name(self) -> Text {
  signs = (@fifths.abs() + 1) / 7
  quality: Text = match @fifths {
    -1..=1 => "P"
    2..=5 => "M"
    -5..=-2 => "m"
    else => (if @fifths > 0 { "A" } else { "d" }).repeat(signs)
  }

  "{quality}{@letters() + 1}"
}

fn counted(count: Int, unit: Str) -> Text { "{count} {unit}{if count == 1 { "" } else { "s" }}" }

// Returns the words that a trace has for the interval, however the script wrote it.
fn Tone.as_traced(self) -> Text {
  is_down = @letters() < 0 or (@letters() == 0 and @semitones() < 0)
  (direction, size) = if is_down { ("down", @negated()) } else { ("up", self) }
  if size.fifths.abs() <= 12 { return "{direction} {size.interval_name()}" }
  "{direction} {counted(size.letters(), "letter")} {counted(size.semitones(), "semitone")}"
}

// Where something is written: its line and column, and the name of its statement.
data Source { place: Text, owner: Text }

// One line of a trace.
data Event { source: Source, note: Text, words: Text }

// `instrument` is a name, or none if the sound is on no instrument.
data Sound { from: Int, to: Int, tone: Tone, past: List<Event>, instrument: Text? = none }

data Range { lowest: Tone, highest: Tone }

fn Range.ends(self) -> Text { "{@lowest.name()} to {@highest.name()}" }

data Instrument { name: Text, range: Range, sounds: Tone }

data Music { sounds: List<Sound> = [], length: Int = 0 }

fn Music.then(self, next: Music) -> Music {
  later =
    next.sounds.map(sound => Sound { ..sound, from: sound.from + @length, to: sound.to + @length })
  Music { sounds: @sounds + later, length: @length + next.length }
}

fn Music.changed(self, source: Source, words: Str, change: fn(Sound) -> Sound) -> Music {
  var sounds = @sounds.map(sound => change(sound))
  for edit sound in sounds {
    sound.past.push(Event { source, note: sound.tone.name(), words })
  }

  Music { sounds, length: @length }
}

// Writes a script a word at a time. `owner` names the statement that it's in the middle of.
type Composer {
  rng: random.Rng,
  script: Text = "",
  line: Int = 1,
  column: Int = 1,
  owner: Text = "",
  motifs: List<Music> = [],
  instruments: List<Instrument> = [],
  mistake_odds: F64,
  first_mistake: Text? = none,
}

// Writes a word, after any kind of gap, and returns where it is.
fn Composer.write(edit self, word: Str) -> Source {
  is_punctuation = word is "(" | ")" | "," | "="
  gap = match @rng.below(16) {
    0 => ["\n", "\r\n", "\r", " // C9 thème\n", "// r\r"][@rng.below(5)]
    1 => "\t "
    else => if is_punctuation or @script.ends_with("(") { "" } else { " " }
  }

  if gap.has('\n') or gap.has('\r') {
    (@line, @column) = (@line + 1, 1)
  } else {
    @column += gap.size
  }

  source = Source { place: "{@line}:{@column}", owner: @owner }
  @script.add("{gap}{word}")
  @column += word.size
  source
}

fn Composer.write_all(edit self, words: Str) {
  for word in words.words() { _ = @write(word) }
}

// Returns a tone that is near middle C. Half of them have few accidentals, so that unisons occur.
fn Composer.tone(edit self) -> Tone {
  reach = if @rng.chance(0.5) { 2 } else { 15 }
  fifths = @rng.between(-reach, reach)
  Tone { fifths, octaves: @rng.between(-1, 1) - fifths * 7 / 12 }
}

// Returns what follows a note or a rest, and how long that is.
fn Composer.length(edit self) -> (Text, Int) {
  (top, bottom) = (@rng.between(1, 6), @rng.between(1, 6))
  match @rng.below(4) {
    0 => ("", 60)
    1 => (":{top}", 60 * top)
    else => (":{top}/{bottom}", 60 * top / bottom)
  }
}

// `depth` is how many more calls may nest.
fn Composer.phrase(edit self, depth: Int) -> Music {
  var music = Music {}
  for _ in 0..@rng.between(1, 3) {
    music =
      music.then(if depth > 0 and @rng.chance(0.4) { @call(depth - 1) } else { @plain_item() })
  }

  music
}

// Longer motifs aren't used again, or a script could grow without bound.
const longest_reused = 40

// Items that are mistakes wherever they stand. Some are found in reading, and some by the limits.
table Blunder | word: Str   | rest: Str                 | message: Str {
  undefined   | "tune"      | ""                        | "no motif named `tune` is defined before this point"
  bad_pitch   | "H4"        | ""                        | "expected a pitch such as C4, F#3 or Bb5, but found `H4`"
  too_high    | "transpose" | "( B2147483647 , up m2 )" | "this gives a note too many octaves, sharps or flats to count"
}

fn Composer.blunder(edit self) {
  blunder = Blunder.all[@rng.below(Blunder.all.size)]
  source = @write(blunder.word)
  @write_all(blunder.rest)
  if @first_mistake is none {
    @first_mistake = "s.motif:{source.place}: {blunder.message}\n"
  }
}

fn Composer.plain_item(edit self) -> Music {
  if @mistake_odds > 0 and @rng.chance(@mistake_odds) { @blunder() }
  if @motifs.size > 0 and @rng.chance(0.5) {
    chosen = if @rng.chance(0.5) { @motifs.size - 1 } else { @rng.below(@motifs.size) }
    if @motifs[chosen].sounds.size <= longest_reused {
      @write_all("m{chosen}")
      return @motifs[chosen]
    }
  }

  (suffix, length) = @length()
  if @rng.chance(0.25) {
    @write_all("r{suffix}")
    return Music { length }
  }

  tone = @tone()
  written = Event { source: @write("{tone.name()}{suffix}"), note: tone.name(), words: "written" }
  Music { sounds: [Sound { from: 0, to: length, tone, past: [written] }], length }
}

type Call = transpose | invert | reverse | layer | on

fn Composer.call(edit self, depth: Int) -> Music {
  calls = Call.all.filter(call => call != :on or @instruments.size > 0)
  which = calls[@rng.below(calls.size)]
  source = @write(which.name)
  @write_all("(")
  subject = @phrase(depth)
  music = match which {
    :transpose => {
      by = @tone()
      @write_all(",")
      @write_interval(by)
      subject.changed(source, "transposed {by.as_traced()}", sound => Sound {
        ..sound,
        tone: sound.tone.plus(by),
      })
    }
    :invert => {
      axis = @tone()
      @write_all(", around {axis.name()}")
      subject.changed(source, "inverted around {axis.name()}", sound => Sound {
        ..sound,
        tone: axis.plus(axis).plus(sound.tone.negated()),
      })
    }
    :reverse => subject.changed(source, "reversed", sound => Sound {
      ..sound,
      from: subject.length - sound.to,
      to: subject.length - sound.from,
    })
    :layer => {
      var together = subject.changed(source, "layered as part 1", sound => sound)
      for number in 2..=@rng.between(1, 4) {
        @write_all(",")
        part = @phrase(depth).changed(source, "layered as part {number}", sound => sound)
        together = Music {
          sounds: together.sounds + part.sounds,
          length: max(together.length, part.length),
        }
      }

      together
    }
    :on => {
      name = @instruments[@rng.below(@instruments.size)].name
      @write_all(", {name}")
      subject.changed(source, "given to {name}", sound => Sound { ..sound, instrument: name })
    }
  }

  @write_all(")")
  music
}

// Writes the interval in either direction, by its name or by its counts.
fn Composer.write_interval(edit self, by: Tone) {
  (direction, size) = if @rng.chance(0.5) { ("up", by) } else { ("down", by.negated()) }
  if size.letters() >= 0 and @rng.chance(0.7) {
    @write_all("{direction} {size.interval_name()}")
  } else {
    @write_all("{direction} {size.letters()} letters {counted(size.semitones(), "semitone")}")
  }
}

fn Composer.range(edit self) -> Range {
  ends = [@tone(), @tone()].sorted_by(tone => tone.semitones())
  Range { lowest: ends[0], highest: ends[1] }
}

// These aren't in the order of the alphabet, and one is also a motif's name.
const instrument_names: List<Text> = ["viola", "m0", "horn", "alto_2"]

fn Composer.declare(edit self) {
  name = instrument_names[@instruments.size]
  range = @range()
  @write_all("instrument {name} {range.ends()}")
  var sounds = Tone { fifths: 0, octaves: 0 }
  if @rng.chance(0.7) {
    sounds = @tone()
    @write_all(", sounds")
    @write_interval(sounds)
  }

  @instruments.push(Instrument { name, range, sounds })
}

fn Composer.statement(edit self, name: Str) -> Music {
  @owner = name
  @write_all(if name == "play" { "play" } else { "{name} =" })
  @phrase(@rng.between(0, 3))
}

fn in_beats(sixtieths: Int) -> Text {
  var denominator = 1
  while sixtieths * denominator % 60 != 0 { denominator += 1 }
  numerator = sixtieths * denominator / 60
  if denominator == 1 { "{numerator}" } else { "{numerator}/{denominator}" }
}

// Returns the lines of a trace, with each column as wide as its widest cell.
fn trace_lines(past: [Event]) -> Text {
  place_width = past.map(event => event.source.place.size).max() else 0
  owner_width = past.map(event => event.source.owner.size).max() else 0
  note_width = past.map(event => event.note.size).max() else 0
  var lines = ""
  for event in past {
    lines.add(
      "  s.motif:{event.source.place.pad_end(place_width)}  in {event.source.owner.pad_end(owner_width)}"
    )
    lines.add("  {event.note.pad_end(note_width)}  {event.words}\n")
  }

  lines
}

// A range, and whose sounds have to be inside it: an instrument's, or those that are on none.
data Check { instrument: Text?, range: Range }

fn Check.covers(self, sound: Sound) -> Bool { sound.instrument == @instrument }

fn Check.title(self) -> Text {
  name = @instrument else return "the range {@range.ends()}"
  "the {name} range {@range.ends()}"
}

// Returns none unless the check covers the sound, and finds it out of reach.
fn Check.complaint(self, sound: Sound) -> Text? {
  below = @range.lowest.semitones() - sound.tone.semitones()
  above = sound.tone.semitones() - @range.highest.semitones()
  if not @covers(sound) or (below <= 0 and above <= 0) { return none }
  distance = "{counted(max(below, above), "semitone")} {if below > 0 { "below" } else { "above" }}"
  "{sound.tone.name()} at beat {in_beats(sound.from)} is {distance} {@title()}"
}

// A repeat has the same written note and the same spelled pitch. By rule 6 in NOTES.md, the
// earlier trace also has to show every transformation that this sound went through.
fn Sound.repeats(self, earlier: Sound) -> Bool {
  @past[0].source == earlier.past[0].source
    and @tone == earlier.tone
    and @past[1..] == earlier.past[1..]
}

fn again(repeats: [Sound]) -> Text {
  var line = ""
  for at, sound in repeats {
    if at == 0 {
      line.add(if repeats.size > 1 { "  again at beats" } else { "  again at beat" })
    }

    line.add(" {in_beats(sound.from)}{if at + 1 < repeats.size { "," } else { "\n" }}")
  }

  line
}

// Returns the traces and the summary.
fn report(sounds: [Sound], checks: [Check]) -> Text {
  var text = ""
  for at, sound in sounds {
    if sounds[..at].any(earlier => sound.repeats(earlier)) { continue }
    for check in checks {
      if check.complaint(sound) is some(headline) {
        repeats = sounds[at + 1..].filter(later => later.repeats(sound))
        text.add("{headline}\n{trace_lines(sound.past)}{again(repeats)}\n")
      }
    }
  }

  for check in checks {
    outside = sounds.count(sound => check.complaint(sound) is not none)
    if outside == 0 { continue }
    own = sounds.count(sound => check.covers(sound))
    verb = if outside == 1 { "is" } else { "are" }
    text.add("{outside.with_commas()} of {own.with_noun("note")} {verb} outside {check.title()}\n")
  }

  text
}

// Returns the line that should follow the report, if any.
fn warning(sounds: [Sound], checks: [Check], options: Options) -> Text {
  if options.range is not none and sounds.all(sound => sound.instrument is not none) {
    return "warning: --range checked no notes, as it applies only to notes on no instrument\n"
  }

  has_instruments = checks.any(check => check.instrument is not none)
  unchecked = sounds.count(sound => not checks.any(check => check.covers(sound)))
  if unchecked == 0 or not has_instruments { return "" }
  if unchecked == 1 {
    return "warning: 1 note is on no instrument and was not checked\n"
  }

  "warning: {unchecked.with_commas()} notes are on no instrument and were not checked\n"
}

fn listing(sounds: [Sound], names_instruments: Bool) -> Text {
  var text = "start\tlength\tnote\tkey{if names_instruments { "\tinstrument" } else { "" }}\n"
  for sound in sounds {
    text.add("{in_beats(sound.from)}\t{in_beats(sound.to - sound.from)}\t")
    text.add("{sound.tone.name()}\t{60 + sound.tone.semitones()}")
    text.add(if names_instruments { "\t{sound.instrument else "-"}\n" } else { "\n" })
  }

  text
}

data Options { part: Text? = none, range: Range? = none }

fn Options.command_line(self) -> Text {
  var words = List<Text>()
  if @part is some(name) { words.push("--part {name}") }
  if @range is some(range) {
    words.push("--range '{range.lowest.name()}..{range.highest.name()}'")
  }

  words.join(" ")
}

// What the tool prints when it's run with these options.
pub data Run { options: Text, exit_code: Int, stdout: Text, stderr: Text }

// What a script with no mistake plays and declares.
data Score { played: Music, instruments: List<Instrument>, range: Range? }

// Returns the sounds that are listed, and their list.
fn Score.list(self, part: Text?) -> (List<Sound>, Text) {
  sounds = @played.sounds.sorted_by(sound => (sound.from, sound.tone.semitones()))
  name = part else return (sounds, listing(sounds, names_instruments: @instruments.size > 0))
  instrument = @instruments.first_where(each => each.name == name)
    else panic("the model is only asked for parts that are declared")
  own = sounds.filter(sound => sound.instrument == name)
  as_read = own.map(sound => Sound { ..sound, tone: sound.tone.plus(instrument.sounds.negated()) })
  (own, listing(as_read, names_instruments: false))
}

// The checks are in the order of the summary's lines.
fn Score.checks(self, options: Options) -> List<Check> {
  var checks = @instruments.map(each => Check { instrument: each.name, range: each.range })
  if (options.range else @range) is some(range) { checks.push(Check { instrument: none, range }) }
  checks
}

fn Score.run(self, options: Options) -> Run {
  (sounds, stdout) = @list(options.part)
  checks = @checks(options)
  reported = report(sounds, checks)
  stderr = reported + warning(sounds, checks, options)
  Run {
    options: options.command_line(),
    exit_code: if reported == "" { 0 } else { 1 },
    stdout,
    stderr,
  }
}

// The runs are of the script as s.motif. The first is of the whole piece, and the next of its
// parts. Then they all come again with --range.
pub data Prediction { script: Text, runs: List<Run> }

pub type Definitions = Int where 0 <= it <= 12

// The `play`, the `range` and the instruments may stand anywhere among the definitions. A third of
// the scripts have no instruments, and a third have no `range`.
pub fn predict(seed: u32, definitions: Definitions, mistake_odds: F64 = 0) -> Prediction {
  var composer = Composer { rng: random.new(seed), mistake_odds }, played = Music {}
  general: Range? = if composer.rng.below(3) == 0 { none } else { composer.range() }
  most_instruments = if composer.rng.below(3) == 0 { 0 } else { instrument_names.size }
  range_at = composer.rng.between(0, definitions)
  play_at = if composer.rng.chance(0.7) {
    definitions
  } else {
    composer.rng.between(0, definitions)
  }

  for at in 0..=definitions {
    while composer.instruments.size < most_instruments and composer.rng.chance(0.5) {
      composer.declare()
    }

    if at == range_at and general is some(range) { composer.write_all("range {range.ends()}") }
    if at == play_at { played = composer.statement("play") }
    if at < definitions { composer.motifs.push(composer.statement("m{at}")) }
  }

  (script, instruments) = (composer.script, composer.instruments)
  if composer.first_mistake is some(stderr) {
    options: List<Text> = ["", "--part viola", "--range C4..C5"]
    runs = options.map(each => Run { options: each, exit_code: 2, stdout: "", stderr })
    return Prediction { script, runs }
  }

  score = Score { played, instruments, range: general }
  lists = [Options {}] + instruments.map(each => Options { part: each.name })
  range = composer.range()
  runs = (lists + lists.map(each => Options { ..each, range })).map(each => score.run(each))
  Prediction { script, runs }
}

// Every run of the tests tries these, besides generated ones.
pub fn samples() -> List<Prediction> { List.filled_by(375, seed => predict(u32(seed), seed % 13)) }

test "the samples and their traces use the whole language" {
  predictions = samples()
  runs = predictions.flat_map(each => each.runs)
  wanted = [
    "reverse(layer(", "transpose(invert(", ", down m", ", up AA", ", down -", "// r\r", "on(on(",
    "reverse(on(", ", sounds down",
  ]
  for words in wanted { expect predictions.any(each => each.script.contains(words)) }
  traced = [
    "as part 4",
    "transposed down P",
    "transposed up d",
    "letters",
    "inverted around",
    "in m9",
    "in play",
    "above",
    "below",
    "is 1 semitone ",
    "[",
    "given to m0",
    "outside the alto_2 range",
    "outside the range",
    "again at beat ",
    "again at beats ",
    "was not checked",
    "were not checked",
    "\nwarning: 1 ",
    "\nwarning: --range",
  ]
  for words in traced { expect runs.any(run => run.stderr.contains(words)) }
  expect predictions.any(each => each.runs[0].stderr == "")
  expect predictions.count(each => not each.script.contains("instrument")) >= 60
}
