// A slow model of the language, which shares no code with the interpreter. It says what each item
// means and what the tool should print, as README.md does, and composer.tests draws the scripts to
// try it on. It finds a pitch on the line of fifths, as musicians do, and not by letters and
// semitones. Its ticks are sixtieths of a beat.

// ---- Pitches and intervals ----

// A pitch, as its distance from C4, or an interval.
pub data Tone { fifths: Int, octaves: Int }

pub fn Tone.letters(self) -> Int { 4 * @fifths + 7 * @octaves }

pub fn Tone.semitones(self) -> Int { 7 * @fifths + 12 * @octaves }

fn Tone.plus(self, other: Tone) -> Tone {
  Tone { fifths: @fifths + other.fifths, octaves: @octaves + other.octaves }
}

pub fn Tone.negated(self) -> Tone { Tone { fifths: -@fifths, octaves: -@octaves } }

pub fn Tone.name(self) -> Text {
  letter = ["F", "C", "G", "D", "A", "E", "B"][(@fifths + 1).floor_mod(7)]
  sharps = (@fifths + 1).floor_div(7)
  sign = if sharps > 0 { "#" } else { "b" }
  signs = if sharps.abs() > 6 { "[{sharps.abs()}{sign}]" } else { sign.repeat(sharps.abs()) }
  "{letter}{signs}{4 + @letters().floor_div(7)}"
}

pub fn Tone.interval_name(self) -> Text {
  signs = (@fifths.abs() + 1) / 7
  quality: Text = match @fifths {
    -1..=1 => "P"
    2..=5 => "M"
    -5..=-2 => "m"
    else => (if @fifths > 0 { "A" } else { "d" }).repeat(signs)
  }

  "{quality}{@letters() + 1}"
}

pub fn counted(count: Int, unit: Str) -> Text {
  "{count} {unit}{if count == 1 { "" } else { "s" }}"
}

// Returns the words that a trace has for the interval, however the script wrote it.
fn Tone.as_traced(self) -> Text {
  is_down = @letters() < 0 or (@letters() == 0 and @semitones() < 0)
  (direction, size) = if is_down { ("down", @negated()) } else { ("up", self) }
  if size.fifths.abs() <= 12 { return "{direction} {size.interval_name()}" }
  "{direction} {counted(size.letters(), "letter")} {counted(size.semitones(), "semitone")}"
}

// ---- What each item of a phrase means ----

// Where something is written: its line and column, and the name of its statement.
pub data Source { place: Text, owner: Text }

// One line of a trace.
pub data Event { source: Source, note: Text, words: Text }

// `instrument` is a name, or none if the sound is on no instrument.
pub data Sound { from: Int, to: Int, tone: Tone, past: List<Event>, instrument: Text? = none }

pub data Music { sounds: List<Sound> = [], length: Int = 0 }

pub fn Music.note(tone: Tone, length: Int, source: Source) -> Music {
  written = Event { source, note: tone.name(), words: "written" }
  Music { sounds: [Sound { from: 0, to: length, tone, past: [written] }], length }
}

pub fn Music.rest(length: Int) -> Music { Music { length } }

pub fn Music.then(self, next: Music) -> Music {
  later =
    next.sounds.map(sound => Sound { ..sound, from: sound.from + @length, to: sound.to + @length })
  Music { sounds: @sounds + later, length: @length + next.length }
}

fn Music.changed(self, source: Source, words: Str, change: fn(Sound) -> Sound) -> Music {
  var sounds = @sounds.map(sound => change(sound))
  for edit sound in sounds {
    sound.past.push(Event { source, note: sound.tone.name(), words })
  }

  Music { sounds, length: @length }
}

pub fn Music.transposed(self, by: Tone, source: Source) -> Music {
  words = "transposed {by.as_traced()}"
  @changed(source, words, sound => Sound { ..sound, tone: sound.tone.plus(by) })
}

pub fn Music.inverted(self, axis: Tone, source: Source) -> Music {
  @changed(source, "inverted around {axis.name()}", sound => Sound {
    ..sound,
    tone: axis.plus(axis).plus(sound.tone.negated()),
  })
}

pub fn Music.reversed(self, source: Source) -> Music {
  @changed(source, "reversed", sound => Sound {
    ..sound,
    from: @length - sound.to,
    to: @length - sound.from,
  })
}

pub fn Music.layered(parts: [Music], source: Source) -> Music {
  var together = Music {}
  for at, part in parts {
    together.sounds += part.changed(source, "layered as part {at + 1}", sound => sound).sounds
    together.length = max(together.length, part.length)
  }

  together
}

pub fn Music.given_to(self, instrument: Str, source: Source) -> Music {
  @changed(source, "given to {instrument}", sound => Sound { ..sound, instrument })
}

// ---- A script, and the options that it's run with ----

pub data Range { lowest: Tone, highest: Tone }

pub fn Range.ends(self) -> Text { "{@lowest.name()} to {@highest.name()}" }

pub data Instrument { name: Text, range: Range, sounds: Tone }

// What a script with no mistake plays and declares.
pub data Score { played: Music, instruments: List<Instrument>, range: Range? }

pub data Mistake { source: Source, message: Text }

pub data Options { part: Text? = none, range: Range? = none }

fn Options.command_line(self) -> Text {
  var words = List<Text>()
  if @part is some(name) { words.push("--part {name}") }
  if @range is some(range) {
    words.push("--range '{range.lowest.name()}..{range.highest.name()}'")
  }

  words.join(" ")
}

// ---- What the tool prints ----

fn in_beats(sixtieths: Int) -> Text {
  var denominator = 1
  while sixtieths * denominator % 60 != 0 { denominator += 1 }
  numerator = sixtieths * denominator / 60
  if denominator == 1 { "{numerator}" } else { "{numerator}/{denominator}" }
}

// Returns the lines of a trace, with each column as wide as its widest cell.
fn trace_lines(past: [Event]) -> Text {
  place_width = past.map(event => event.source.place.size).max() else 0
  owner_width = past.map(event => event.source.owner.size).max() else 0
  note_width = past.map(event => event.note.size).max() else 0
  var lines = ""
  for event in past {
    lines.add(
      "  s.motif:{event.source.place.pad_end(place_width)}  in {event.source.owner.pad_end(owner_width)}"
    )
    lines.add("  {event.note.pad_end(note_width)}  {event.words}\n")
  }

  lines
}

// A range, and whose sounds have to be inside it: an instrument's, or those that are on none.
data Check { instrument: Text?, range: Range }

fn Check.covers(self, sound: Sound) -> Bool { sound.instrument == @instrument }

fn Check.title(self) -> Text {
  name = @instrument else return "the range {@range.ends()}"
  "the {name} range {@range.ends()}"
}

// Returns none unless the check covers the sound, and finds it out of reach.
fn Check.complaint(self, sound: Sound) -> Text? {
  below = @range.lowest.semitones() - sound.tone.semitones()
  above = sound.tone.semitones() - @range.highest.semitones()
  if not @covers(sound) or (below <= 0 and above <= 0) { return none }
  distance = "{counted(max(below, above), "semitone")} {if below > 0 { "below" } else { "above" }}"
  "{sound.tone.name()} at beat {in_beats(sound.from)} is {distance} {@title()}"
}

// A repeat has the same written note and the same spelled pitch. By rule 6 in NOTES.md, the
// earlier trace also has to show every transformation that this sound went through.
fn Sound.repeats(self, earlier: Sound) -> Bool {
  @past[0].source == earlier.past[0].source
    and @tone == earlier.tone
    and @past[1..] == earlier.past[1..]
}

fn again(repeats: [Sound]) -> Text {
  var line = ""
  for at, sound in repeats {
    if at == 0 {
      line.add(if repeats.size > 1 { "  again at beats" } else { "  again at beat" })
    }

    line.add(" {in_beats(sound.from)}{if at + 1 < repeats.size { "," } else { "\n" }}")
  }

  line
}

// Returns the traces and the summary.
fn report(sounds: [Sound], checks: [Check]) -> Text {
  var text = ""
  for at, sound in sounds {
    if sounds[..at].any(earlier => sound.repeats(earlier)) { continue }
    for check in checks {
      if check.complaint(sound) is some(headline) {
        repeats = sounds[at + 1..].filter(later => later.repeats(sound))
        text.add("{headline}\n{trace_lines(sound.past)}{again(repeats)}\n")
      }
    }
  }

  for check in checks {
    outside = sounds.count(sound => check.complaint(sound) is not none)
    if outside == 0 { continue }
    own = sounds.count(sound => check.covers(sound))
    verb = if outside == 1 { "is" } else { "are" }
    text.add("{outside.with_commas()} of {own.with_noun("note")} {verb} outside {check.title()}\n")
  }

  text
}

// Returns the line that should follow the report, if any.
fn warning(sounds: [Sound], checks: [Check], options: Options) -> Text {
  if options.range is not none and sounds.all(sound => sound.instrument is not none) {
    return "warning: --range checked no notes, as it applies only to notes on no instrument\n"
  }

  has_instruments = checks.any(check => check.instrument is not none)
  unchecked = sounds.count(sound => not checks.any(check => check.covers(sound)))
  if unchecked == 0 or not has_instruments { return "" }
  if unchecked == 1 {
    return "warning: 1 note is on no instrument and was not checked\n"
  }

  "warning: {unchecked.with_commas()} notes are on no instrument and were not checked\n"
}

fn listing(sounds: [Sound], names_instruments: Bool) -> Text {
  var text = "start\tlength\tnote\tkey{if names_instruments { "\tinstrument" } else { "" }}\n"
  for sound in sounds {
    text.add("{in_beats(sound.from)}\t{in_beats(sound.to - sound.from)}\t")
    text.add("{sound.tone.name()}\t{60 + sound.tone.semitones()}")
    text.add(if names_instruments { "\t{sound.instrument else "-"}\n" } else { "\n" })
  }

  text
}

// What the tool prints when it's run with these options.
pub data Run { options: Text, exit_code: Int, stdout: Text, stderr: Text }

// Returns the sounds that are listed, and their list.
fn Score.list(self, part: Text?) -> (List<Sound>, Text) {
  sounds = @played.sounds.sorted_by(sound => (sound.from, sound.tone.semitones()))
  name = part else return (sounds, listing(sounds, names_instruments: @instruments.size > 0))
  instrument = @instruments.first_where(each => each.name == name)
    else panic("the model is only asked for parts that are declared")
  own = sounds.filter(sound => sound.instrument == name)
  as_read = own.map(sound => Sound { ..sound, tone: sound.tone.plus(instrument.sounds.negated()) })
  (own, listing(as_read, names_instruments: false))
}

// The checks are in the order of the summary's lines.
fn Score.checks(self, options: Options) -> List<Check> {
  var checks = @instruments.map(each => Check { instrument: each.name, range: each.range })
  if (options.range else @range) is some(range) { checks.push(Check { instrument: none, range }) }
  checks
}

pub fn Score.run(self, options: Options) -> Run {
  (sounds, stdout) = @list(options.part)
  checks = @checks(options)
  reported = report(sounds, checks)
  stderr = reported + warning(sounds, checks, options)
  Run {
    options: options.command_line(),
    exit_code: if reported == "" { 0 } else { 1 },
    stdout,
    stderr,
  }
}

// A script with a mistake gets no list, whatever the options.
pub fn Mistake.run(self, options: Options) -> Run {
  stderr = "s.motif:{@source.place}: {@message}\n"
  Run { options: options.command_line(), exit_code: 2, stdout: "", stderr }
}
