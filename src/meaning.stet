// What a script means, as README.md describes it. Only claims use this. It shares none of the code
// that builds motifs, and its numbers have no limits.
import ./beats { Beats, Grid }
import ./interval { Interval }
import ./motif { Motif, Note }
import ./pitch { Pitch }
import ./place { Place }
import ./syntax { Definition, Item, Phrase, Script }
import ./trail { Step, Trail }

// The note that was written, and each transformation since, in order.
pub spec data Past { written: Pitch, place: Place, steps: List<Step> }

pub spec data Sound { start: Int, length: Int, step: Int, key: Int, instrument: Size?, past: Past }

// The sounds are in the order that they stand in the script, and so in the order of their parts.
pub spec data Music { sounds: List<Sound>, length: Int }

pub spec fn silence(length: Int) -> Music { Music { sounds: [], length } }

pub spec fn one_note(pitch: Pitch, length: Int, place: Place) -> Music {
  past = Past { written: pitch, place, steps: [] }
  sound = Sound { start: 0, length, step: pitch.step(), key: pitch.key(), instrument: none, past }
  Music { sounds: [sound], length }
}

pub spec fn Music.then(self, next: Music) -> Music {
  Music {
    sounds: @sounds + next.sounds.map(sound => Sound { ..sound, start: @length + sound.start }),
    length: @length + next.length,
  }
}

pub spec fn Music.beside(self, part: Music) -> Music {
  Music { sounds: @sounds + part.sounds, length: max(@length, part.length) }
}

pub spec fn Music.after(self, step: Step) -> Music {
  Music { sounds: @sounds.map(sound => sound.after(step, @length)), length: @length }
}

// `whole` is the length of the music that the sound is in.
pub spec fn Sound.after(self, step: Step, whole: Int) -> Sound {
  traced = Sound { ..self, past: Past { ..@past, steps: @past.steps + [step] } }
  match step.change {
    :transposed(by) => Sound { ..traced, step: @step + by.letters, key: @key + by.semitones }
    :inverted(axis) => Sound { ..traced, step: 2 * axis.step() - @step, key: 2 * axis.key() - @key }
    :reversed => Sound { ..traced, start: whole - @start - @length }
    :layered(_) => traced
    :given(instrument) => Sound { ..traced, instrument }
  }
}

pub spec fn in_ticks(length: Beats, grid: Grid) -> Int {
  length.numerator * grid.ticks_per_beat / length.denominator
}

// `named` has the music of each definition so far.
pub spec data Context { grid: Grid, named: List<Music> }

pub spec fn Context.phrase(self, phrase: Phrase) -> Music { @items(phrase, phrase.items.size) }

// The first `count` items of a phrase, one after another.
pub spec fn Context.items(self, phrase: Phrase, count: Int) -> Music {
  if count <= 0 or count > phrase.items.size { return silence(0) }
  @items(phrase, count - 1).then(@item(phrase.items[count - 1]))
}

pub spec fn Context.item(self, item: Item) -> Music {
  place = item.place
  match item.form {
    :note(pitch, length) => one_note(pitch, in_ticks(length, @grid), place)
    :rest(length) => silence(in_ticks(length, @grid))
    :named(definition) => @named.get(definition) else silence(0)
    :transpose(subject, by) => @phrase(subject).after(Step { change: :transposed(by), place })
    :invert(subject, axis) => @phrase(subject).after(Step { change: :inverted(axis), place })
    :reverse(subject) => @phrase(subject).after(Step { change: :reversed, place })
    :layer(parts) => @parts(parts, parts.size, place)
    :on(subject, instrument) => @phrase(subject).after(Step { change: :given(instrument), place })
  }
}

// The first `count` parts of a layer, which are numbered from 1.
pub spec fn Context.parts(self, parts: [Phrase], count: Int, place: Place) -> Music {
  if count <= 0 or count > parts.size { return silence(0) }
  last = @phrase(parts[count - 1]).after(Step { change: :layered(count), place })
  @parts(parts, count - 1, place).beside(last)
}

// The context in which the script's definition at `count` is read.
pub spec fn context_at(script: Script, count: Int) -> Context {
  claim result.grid == script.grid
  claim if 0 <= count <= script.definitions.size { result.named.size == count }

  if count <= 0 or count > script.definitions.size {
    return Context { grid: script.grid, named: [] }
  }

  earlier = context_at(script, count - 1)
  Context {
    ..earlier,
    named: earlier.named + [earlier.phrase(script.definitions[count - 1].phrase)],
  }
}

// What the script plays.
pub spec fn piece(script: Script) -> Music {
  context_at(script, script.play).phrase(script.definitions[script.play].phrase)
}

// Says that the interpreter's numbers can hold the music.
pub spec fn Music.fits(self) -> Bool {
  @length <= Int.max_value() and every sound in @sounds { sound.has_pitch() }
}

pub spec fn Sound.has_pitch(self) -> Bool {
  any pitch: Pitch { pitch.step() == @step and pitch.key() == @key }
}

// The place of the first item that doesn't fit, or after which the phrase so far doesn't.
pub spec fn Context.excess_in_phrase(self, phrase: Phrase) -> Place? {
  @excess_in_items(phrase, phrase.items.size)
}

pub spec fn Context.excess_in_items(self, phrase: Phrase, count: Int) -> Place? {
  if count <= 0 or count > phrase.items.size { return none }
  last = phrase.items[count - 1]
  if @excess_in_items(phrase, count - 1) is some(earlier) { return earlier }
  if @excess_in_item(last) is some(place) { return place }
  if @items(phrase, count).length > Int.max_value() { last.place } else { none }
}

// What's inside a call comes before the call itself.
pub spec fn Context.excess_in_item(self, item: Item) -> Place? {
  inside: Place? = match item.form {
    :note(_, _) | :rest(_) | :named(_) => none
    :transpose(subject, _) | :invert(subject, _) | :reverse(subject) | :on(subject, _) =>
      @excess_in_phrase(subject)
    :layer(parts) => @excess_in_parts(parts, parts.size)
  }

  if inside is some(place) { return place }
  if @item(item).fits() { none } else { item.place }
}

pub spec fn Context.excess_in_parts(self, parts: [Phrase], count: Int) -> Place? {
  if count <= 0 or count > parts.size { return none }
  @excess_in_parts(parts, count - 1) else @excess_in_phrase(parts[count - 1])
}

// The first excess in the first `count` definitions, whether or not they're played.
pub spec fn first_excess(script: Script, count: Int) -> Place? {
  if count <= 0 or count > script.definitions.size { return none }
  first_excess(script, count - 1)
    else context_at(script, count - 1).excess_in_phrase(script.definitions[count - 1].phrase)
}

// Reading further never changes which excess is the first.
pub proof fn Context.excess_in_items_stays(self, phrase: Phrase, fewer: Int, more: Int) {
  require 0 <= fewer <= more <= phrase.items.size

  claim if @excess_in_items(phrase, fewer) is some(place) {
    @excess_in_items(phrase, more) == place
  }
}

pub proof fn Context.excess_in_parts_stays(self, parts: [Phrase], fewer: Int, more: Int) {
  require 0 <= fewer <= more <= parts.size

  claim if @excess_in_parts(parts, fewer) is some(place) { @excess_in_parts(parts, more) == place }
}

pub proof fn first_excess_stays(script: Script, fewer: Int, more: Int) {
  require 0 <= fewer <= more <= script.definitions.size

  claim if first_excess(script, fewer) is some(place) { first_excess(script, more) == place }
}

// What a motif that was built sounds like.
pub spec fn heard(motif: Motif) -> Music {
  Music { sounds: motif.notes.map(note => sound_of(note)), length: motif.length }
}

pub spec fn sound_of(note: Note) -> Sound {
  pitch = note.trail.pitch
  Sound {
    start: note.start,
    length: note.length,
    step: pitch.step(),
    key: pitch.key(),
    instrument: note.trail.instrument,
    past: past_of(note.trail.value),
  }
}

pub spec fn past_of(trail: Trail) -> Past {
  match trail.origin {
    :written(place) => Past { written: trail.pitch, place, steps: [] }
    :carried(step, earlier) => {
      before = past_of(earlier.value)
      Past { ..before, steps: before.steps + [step] }
    }
  }
}
