// Proofs that an outline keeps up with the music that it stands for.
part of outline

// Says that the music fits, and that this is its outline. It leaves out `carried`.
pub spec fn Outline.describes(self, music: Music) -> Bool {
  @length == music.length
    and @notes == min(music.sounds.size, most_notes + 1)
    and if @reach is some(reach) {
      reach.is_of(music.sounds) and reach.is_within_limits()
    } else {
      music.sounds.is_empty()
    }
}

spec fn Reach.is_of(self, sounds: [Sound]) -> Bool {
  @steps.is_of(sounds.map(sound => sound.step))
    and @fifths.is_of(sounds.map(sound => fifths_of(sound)))
}

spec fn Span.is_of(self, numbers: [Int]) -> Bool {
  numbers.has(@low) and numbers.has(@high) and every number in numbers { @low <= number <= @high }
}

spec fn fifths_of(sound: Sound) -> Int { 7 * (sound.key - 12) - 12 * sound.step }

// The two ends of each span decide whether every pitch between them can be held.
proof fn ends_decide(reach: Reach, sounds: [Sound]) {
  require reach.is_of(sounds)

  claim reach.is_within_limits() == every sound in sounds { sound.has_pitch() }

  prove every sound in sounds {
    sound.has_pitch() == (is_held(sound.step) and is_held(fifths_of(sound) + 1))
  } by {
    two_numbers_decide(sound)
  }
}

// Says that a seventh of the number, which is an octave or a count of sharps, fits in an i32.
spec fn is_held(sevens: Int) -> Bool { -7 * (1 << 31) <= sevens < 7 * (1 << 31) }

spec fn Reach.is_within_limits(self) -> Bool {
  is_held(@steps.low)
    and is_held(@steps.high)
    and is_held(@fifths.low + 1)
    and is_held(@fifths.high + 1)
}

proof fn two_numbers_decide(sound: Sound) {
  claim sound.has_pitch() == (is_held(sound.step) and is_held(fifths_of(sound) + 1))

  if is_held(sound.step) and is_held(fifths_of(sound) + 1) {
    prove pitch.spell(sound.step, sound.key) is some(found)
      and found.step() == sound.step
      and found.key() == sound.key
  }
}

pub proof fn Outline.shows_fit(self, music: Music) {
  require @describes(music)

  about @describes(music)

  claim music.fits()

  if @reach is some(reach) { ends_decide(reach, music.sounds) }
}

pub proof fn follows_note(pitch: Pitch, length: Ticks, place: Place) {
  claim Outline.note(pitch, length).describes(one_note(pitch, length, place))
}

pub proof fn follows_then(first: Outline, next: Outline, a: Music, b: Music) {
  require first.describes(a), next.describes(b)

  about first.describes(a), next.describes(b), a.then(b)

  claim if first.then(next) returns both { both.describes(a.then(b)) }
}

pub proof fn follows_beside(first: Outline, part: Outline, a: Music, b: Music) {
  require first.describes(a), part.describes(b)

  about first.describes(a), part.describes(b), a.beside(b)

  claim first.beside(part).describes(a.beside(b))
}

pub proof fn follows_step_at_same_pitch(outline: Outline, music: Music, step: Step) {
  require outline.describes(music), step.change is :reversed | :layered(_) | :given(_)

  about outline.describes(music), music.after(step)

  claim outline.describes(music.after(step))
}

pub proof fn follows_transposition(outline: Outline, music: Music, by: Interval, place: Place) {
  require outline.describes(music)

  about outline.describes(music), music.after(Step { change: :transposed(by), place })

  spec later = music.after(Step { change: :transposed(by), place })
  claim if outline.transposed(by) returns moved { moved.describes(later) }
  claim (outline.transposed(by) succeeds) == later.fits()

  if outline.reach is some(reach) { ends_decide(reach.transposed(by), later.sounds) }
}

pub proof fn follows_inversion(outline: Outline, music: Music, axis: Pitch, place: Place) {
  require outline.describes(music)

  about outline.describes(music), music.after(Step { change: :inverted(axis), place })

  spec later = music.after(Step { change: :inverted(axis), place })
  claim if outline.inverted(axis) returns moved { moved.describes(later) }
  claim (outline.inverted(axis) succeeds) == later.fits()

  if outline.reach is some(reach) { ends_decide(reach.inverted(axis), later.sounds) }
}
