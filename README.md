# motif

A small language for transforming and layering musical motifs. Its interpreter prints a timed list
of notes, spells each one correctly, and traces any that the instrument can't play back to its source.

    stet build
    tmp/main examples/canon.motif
    echo 'play transpose(D4, up 2 letters 4 semitones)' | tmp/main
    tmp/main --range G3..A7 examples/canon.motif

## An example
This is examples/canon.motif:

    // A short canon for two flutes, with one note that is too low for them.
    range C4 to C7

    theme  = D5 E5:1/2 F#5:1/2 A5:2
    answer = transpose(theme, down P4)
    mirror = invert(answer, around G4)

    play layer(theme r, r answer)
         reverse(mirror)

The list goes to standard output, with tabs between its columns. Times are exact fractions of a
beat, counted from 0, and `key` is the MIDI number. Notes that start together go from low to high.

    start   length  note    key
    0       1       D5      74
    1       1       A4      69
    1       1/2     E5      76
    3/2     1/2     F#5     78
    2       1/2     B4      71
    2       2       A5      81
    5/2     1/2     C#5     73
    3       2       E5      76
    5       2       Bb3     58
    7       1/2     Db4     61
    15/2    1/2     Eb4     63
    8       1       F4      65

Each note outside the range is traced on standard error, with the line and column of every step:

    Bb3 at beat 5 is 2 semitones below the range C4 to C7
      examples/canon.motif:4:28  in theme   A5   written
      examples/canon.motif:5:10  in answer  E5   transposed down P4
      examples/canon.motif:6:10  in mirror  Bb3  inverted around G4
      examples/canon.motif:9:6   in play    Bb3  reversed

    1 of 12 notes is outside the range C4 to C7

The exit code is 0 if all is well, 1 if some notes are out of range (the list still has them), 2 for
a mistake in the script or the command, and 3 if the list couldn't be written.

## The language
Line breaks count as spaces, and `//` begins a comment. There are three statements:

| Statement | Meaning |
|-|-|
| `NAME = PHRASE` | Names a motif. A name is a small letter, then any ASCII letters, digits or `_`. Define it once, before it's used. An undefined name is a mistake. |
| `play PHRASE` | Says what to list. A script has exactly one. |
| `range C4 to C7` | Gives the instrument's lowest and highest notes. `--range C4..C7` takes its place. With neither, nothing is checked. |

A phrase is one or more of these, played one after another:

| Item | Meaning |
|-|-|
| `C4`, `F#3:2`, `Bbb5:3/2` | A note, of one beat unless it gives a length. C4 is middle C. More than six sharps or flats are printed as in `C[7#]4`, which you can write too. |
| `r`, `r:1/3` | A rest. |
| `theme` | A named motif. |
| `transpose(PHRASE, up M3)` | Shifts every pitch `up` or `down` by an interval. |
| `invert(PHRASE, around G4)` | Mirrors every pitch around a note, by both letters and semitones. |
| `reverse(PHRASE)` | Plays it backward, rests and all. A layered part that ended early enters late. |
| `layer(PHRASE, PHRASE, …)` | Starts the parts together, and lasts as long as the longest. |

An interval is either its two counts, as in `2 letters 4 semitones`, or its usual name. That's `P`
(perfect), `M` (major), `m` (minor), `A` (augmented) or `d` (diminished) and a number, as in `P5`,
`m10` or `dd7`.

Octaves, accidentals and an interval's two counts can reach about two billion, time is counted in 64 bits
on the smallest division of the beat that the script needs, and calls nest 1,000 deep. A piece may take
50 million notes to build, where a note counts once in the `play`, once in each motif that the `play`
uses, and once for each call around it there. Going past one of those limits is reported as a mistake.

A motif that isn't played is checked but never built. Those that are played are each held whole in
memory. A piece of a million notes that is made by doubling takes about a second and 300 MB. One that
grows a bar at a time, as in `m2 = m1 bar`, costs far more: 5,000 bars of four notes reach the limit,
and 3 GB. List the bars in one phrase instead.

## What's proved, and what's tested
Most of the proofs begin once a script has been read. These hold for every input:
- **The piece is what the script means,** as src/meaning.stet defines it. Each item applies its own
  operation, with its own interval, axis, part number and place. A phrase plays its items in order,
  and a name stands for its definition's music.
- **Spelling.** Transposition moves every note by exactly the interval's letters and semitones, and
  inversion mirrors both counts. The counts allow only one spelling. A pitch's step and key follow
  the staff and the keyboard from middle C, and its printed name is its letter, accidentals and
  octave, and reads back as the same pitch.
- **Alignment.** Reversal mirrors every note within the whole motif. Any two notes keep the gap
  between them, and sound together for as long as they did. Layered parts keep their own timing. No
  transformation loses or adds a note, or changes its length.
- **Time.** A length has the value of the fraction that was written. Refining the grid for it keeps
  every earlier length on the grid, and is refused only if the finer grid can't be held. Turning a
  length into ticks rounds nothing, and a printed time is exactly the time that was counted, in
  lowest terms.
- **The list** is the heading and one row for each note of the piece. It goes by start, then from
  low to high, and then in the order of the parts. A script gets either a list or a mistake with a
  place, and never both.
- **The range check** is run on the notes that were listed, against `--range` or else the script's
  range. Each note outside it gets its own trace on standard error, in the list's order, and no other
  note does. The exit code is then 1 if there are any, and 0 if there are none.
- **Trails.** A note's trail has the written note and then each transformation, in order. Each step
  explains the pitch that follows it, and a note's history lists its whole trail.
- **Limits.** Music that is too long to time, or a note with too many octaves or accidentals, is
  always refused, played or not. The place given is the first such in the script, unless the `play`
  has already been refused for its size. A script that was read is refused for no other reason. A piece
  that is accepted has at most 50 million notes, but that a smaller one is accepted is only tested.

These are only tested:
- Reading a script: its tokens and places, names, intervals and grammar, and which texts are refused.
  That includes what the parser keeps when it stops, and so which comes first of a mistake in reading
  and going past a limit.
- Counting the notes that a piece takes to build, and so just when it's refused for its size.
- What a trace prints from a note's history: its places, motif names, pitches and intervals.
- The words of the heading and the mistakes, and that a mistake reaches standard error.

Besides examples and damaged scripts, whole runs on generated scripts are compared, byte for byte, with
a separate model that spells by the line of fifths (src/model.tests). Those scripts nest every kind
of call, and some have mistakes planted in them. test/large.sh runs the largest ones.

Three things are checked at run time, and would stop the tool with a panic and no list: that the
parser put every length on the grid, that each name refers to an earlier definition, and that each
motif which the piece uses was built.
