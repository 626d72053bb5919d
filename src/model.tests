// A slow model of the language, which shares no code with the interpreter. It finds a pitch on the
// line of fifths, as musicians do, and not by letters and semitones. Its ticks are sixtieths.

// A pitch, as its distance from C4, or an interval.
data Tone { fifths: Int, octaves: Int }

fn Tone.letters(self) -> Int { 4 * @fifths + 7 * @octaves }

fn Tone.semitones(self) -> Int { 7 * @fifths + 12 * @octaves }

fn Tone.name(self) -> Text {
  letter = ["F", "C", "G", "D", "A", "E", "B"][(@fifths + 1).floor_mod(7)]
  sharps = (@fifths + 1).floor_div(7)
  sign = if sharps > 0 { "#" } else { "b" }
  signs = if sharps.abs() > 6 { "[{sharps.abs()}{sign}]" } else { sign.repeat(sharps.abs()) }
  "{letter}{signs}{4 + @letters().floor_div(7)}"
}

type Fifths = Int where -12 <= it <= 12
type Octaves = Int where -1 <= it <= 1
type Small = Int where 1 <= it <= 6

// A tone that is near middle C, whatever its accidentals.
pub data Near { fifths: Fifths, octaves: Octaves }

fn Near.tone(self) -> Tone {
  Tone { fifths: @fifths, octaves: @octaves - @fifths * 7 / 12 }
}

// Each move defines a motif from the latest one. A Small that names another counts back from there.
pub type Move =
  | add_note(Near, Small, Small)
  | add_rest(Small, Small)
  | add_motif(Small)
  | layer_with(Small)
  | transpose(Near)
  | invert(Near)
  | reverse

// `past` has the script's line, and the note's name after it, for each thing that happened to it.
data Sound { from: Int, to: Int, tone: Tone, past: List<(Int, Text)> }

data Music { sounds: List<Sound>, length: Int }

fn Music.then(self, next: Music) -> Music {
  later =
    next.sounds.map(sound => Sound { ..sound, from: sound.from + @length, to: sound.to + @length })
  Music { sounds: @sounds + later, length: @length + next.length }
}

fn Music.changed(self, line: Int, change: fn(Sound) -> Sound) -> Music {
  var sounds = @sounds.map(sound => change(sound))
  for edit sound in sounds { sound.past.push((line, sound.tone.name())) }
  Music { sounds, length: @length }
}

// Returns the phrase for a move on this line of the script, and what it should sound like.
fn apply(move: Move, earlier: [Music]) -> (Text, Music) {
  line = earlier.size + 1
  latest = earlier[earlier.size - 1]
  name = "m{earlier.size - 1}"
  match move {
    :add_note(near, top, bottom) => {
      (tone, length) = (near.tone(), 60 * top / bottom)
      sound = Sound { from: 0, to: length, tone, past: [(line, tone.name())] }
      ("{name} {tone.name()}:{top}/{bottom}", latest.then(Music { sounds: [sound], length }))
    }
    :add_rest(top, bottom) =>
      ("{name} r:{top}/{bottom}", latest.then(Music { sounds: [], length: 60 * top / bottom }))
    :add_motif(back) => {
      other = (earlier.size - back).floor_mod(earlier.size)
      ("{name} m{other}", latest.then(earlier[other]))
    }
    :layer_with(back) => {
      other = (earlier.size - back).floor_mod(earlier.size)
      both = Music {
        sounds: earlier[other].sounds + latest.sounds,
        length: max(earlier[other].length, latest.length),
      }

      ("layer(m{other}, {name})", both.changed(line, sound => sound))
    }
    :transpose(near) => {
      by = near.tone()
      moved = latest.changed(line, sound => Sound {
        ..sound,
        tone: Tone {
          fifths: sound.tone.fifths + by.fifths,
          octaves: sound.tone.octaves + by.octaves,
        },
      })

      ("transpose({name}, up {by.letters()} letters {by.semitones()} semitones)", moved)
    }
    :invert(near) => {
      axis = near.tone()
      moved = latest.changed(line, sound => Sound {
        ..sound,
        tone: Tone {
          fifths: 2 * axis.fifths - sound.tone.fifths,
          octaves: 2 * axis.octaves - sound.tone.octaves,
        },
      })

      ("invert({name}, around {axis.name()})", moved)
    }
    :reverse => {
      end = latest.length
      (
        "reverse({name})",
        latest.changed(line, sound => Sound {
          ..sound,
          from: end - sound.to,
          to: end - sound.from,
        }),
      )
    }
  }
}

fn in_beats(sixtieths: Int) -> Text {
  var denominator = 1
  while sixtieths * denominator % 60 != 0 { denominator += 1 }
  numerator = sixtieths * denominator / 60
  if denominator == 1 { "{numerator}" } else { "{numerator}/{denominator}" }
}

// `traces` has the line and the note of each line of each trace, one after another.
pub data Prediction { script: Text, stdout: Text, traces: List<(Int, Text)> }

pub fn predict(moves: [Move]) -> Prediction {
  first = Sound { from: 0, to: 60, tone: Tone { fifths: 0, octaves: 0 }, past: [(1, "C4")] }
  var script = "m0 = C4\n", motifs: List<Music> = [Music { sounds: [first], length: 60 }]
  for move in moves {
    (phrase, music) = apply(move, motifs)
    script.add("m{motifs.size} = {phrase}\n")
    motifs.push(music)
  }

  script.add("play m{moves.size}\nrange G3 to G4\n")
  var stdout = "start\tlength\tnote\tkey\n", traces = List<(Int, Text)>()
  for sound in motifs[moves.size].sounds.sorted_by(each => (each.from, each.tone.semitones())) {
    key = 60 + sound.tone.semitones()
    stdout.add(
      "{in_beats(sound.from)}\t{in_beats(sound.to - sound.from)}\t{sound.tone.name()}\t{key}\n"
    )
    if key < 55 or key > 67 { traces.extend(sound.past) }
  }

  Prediction { script, stdout, traces }
}
