# motif

motif is a small language for composers. You write a few motifs in a script, and build a piece from
them by transposing, inverting, reversing and layering. The program prints the piece as a timed list
of notes, with each one spelled correctly. If a note is outside its instrument's range, the program
shows the note that you wrote and every transformation that carried it there.

## A first run
Run `stet build` once in this folder, to build the program as tmp/main. Then give it a script. This
one is examples/canon.motif:

    // A short canon for two flutes, with one note that is too low for them.
    range C4 to C7

    theme  = D5 E5:1/2 F#5:1/2 A5:2
    answer = transpose(theme, down P4)
    mirror = invert(answer, around G4)

    play layer(theme r, r answer)
         reverse(mirror)

Here is the command that runs it, and all that it prints:

    $ tmp/main examples/canon.motif
    start   length  note    key
    0       1       D5      74
    1       1       A4      69
    1       1/2     E5      76
    3/2     1/2     F#5     78
    2       1/2     B4      71
    2       2       A5      81
    5/2     1/2     C#5     73
    3       2       E5      76
    5       2       Bb3     58
    7       1/2     Db4     61
    15/2    1/2     Eb4     63
    8       1       F4      65
    Bb3 at beat 5 is 2 semitones below the range C4 to C7
      examples/canon.motif:4:28  in theme   A5   written
      examples/canon.motif:5:10  in answer  E5   transposed down P4
      examples/canon.motif:6:10  in mirror  Bb3  inverted around G4
      examples/canon.motif:9:6   in play    Bb3  reversed

    1 of 12 notes is outside the range C4 to C7

The list of notes goes to standard output, with tabs between its columns. Times are exact fractions of
a beat, counted from 0, and `key` is the MIDI number. Notes that start together go from low to high,
and those on the same key are all listed, in the order of their parts.

The rest goes to standard error. It traces the one note that is too low, with the line and column of
every step. That note was written as A5 in `theme`, and the inversion took it out of range.

## The command
The command is `tmp/main [--range LOW..HIGH] [--part NAME] [SCRIPT]`. If you name no script, it reads
one from standard input:

    $ echo 'play transpose(D4, up 2 letters 4 semitones)' | tmp/main
    start   length  note    key
    0       1       F#4     66

Each option may be given only once.

| Option | Meaning |
|-|-|
| `--range G3..A7` | Checks the notes that are on no instrument against this range, in place of the script's `range`. |
| `--part clarinet` | Lists only that instrument's notes, as its player reads them. See [Instruments and parts](#instruments-and-parts). |

The exit code says how the run went.

| Code | Meaning |
|-|-|
| 0 | All is well. |
| 1 | Some notes are out of range. The list still has them. |
| 2 | There is a mistake in the script or the command. |
| 3 | The list couldn't be written. |

A script with a mistake gets no list. You get the mistake's line and column instead:

    $ echo 'play C4 tune' | tmp/main
    <stdin>:1:9: no motif named `tune` is defined before this point

## The language
A script is made of four kinds of statement:

| Statement | Meaning |
|-|-|
| `NAME = PHRASE` | Names a motif. A name is a small letter, then any ASCII letters, digits or `_`. Define it once, before it's used. An undefined name is a mistake. |
| `play PHRASE` | Says what to list. A script has exactly one. |
| `instrument flute C4 to C7` | Declares an instrument, with its lowest and highest notes. It may end with an interval, as in `, sounds down M2`. Name it as you would a motif, and declare it once, before it's used. It may share a motif's name. |
| `range C4 to C7` | Gives the lowest and highest for notes that are on no instrument. `--range C4..C7` takes its place. With neither, those notes aren't checked. |

A phrase is one or more of these, played one after another:

| Item | Meaning |
|-|-|
| `C4`, `F#3:2`, `Bbb5:3/2` | A note, of one beat unless it gives a length. C4 is middle C. More than six sharps or flats are printed as in `C[7#]4`, which you can write too. |
| `r`, `r:1/3` | A rest. |
| `theme` | A named motif. |
| `transpose(PHRASE, up M3)` | Shifts every pitch `up` or `down` by an interval. |
| `invert(PHRASE, around G4)` | Mirrors every pitch around a note, by both letters and semitones. |
| `reverse(PHRASE)` | Plays it backward, rests and all. A layered part that ended early enters late. |
| `layer(PHRASE, PHRASE, …)` | Starts the parts together, and lasts as long as the longest. |
| `on(PHRASE, flute)` | Gives the notes to an instrument, and changes no pitch or time. They keep it through names and other calls. The outermost `on` wins, so a finished line can be rescored. |

An interval is either its two counts, as in `2 letters 4 semitones`, or its usual name. That's `P`
(perfect), `M` (major), `m` (minor), `A` (augmented) or `d` (diminished) and a number, as in `P5`,
`m10` or `dd7`.

Line breaks count as spaces, and `//` begins a comment, as in `C4:2// held`, `C4:1 //2nd time` and
`C4//3rd`. The one exception is a `//` with a length's digit directly before it and a digit directly
after it, as in `C4:1//2`. That's taken for a mistyped length, and is a mistake at its note or rest.

## Instruments and parts
A script can declare instruments, and give notes to them with `on`. This is examples/duo.motif:

    // The clarinet reads a tone above what is heard, and the flute's last note is too low.
    instrument flute C4 to C7
    instrument clarinet D3 to Bb6, sounds down M2

    theme = E4 D#4

    play layer(on(theme, clarinet), on(transpose(theme, down M3), flute)) E3

If a script declares any instrument, the list has a fifth column, with `-` for a note on none:

    $ tmp/main examples/duo.motif
    start   length  note    key     instrument
    0       1       C4      60      flute
    0       1       E4      64      clarinet
    1       1       B3      59      flute
    1       1       D#4     63      clarinet
    2       1       E3      52      -
    B3 at beat 1 is 1 semitone below the flute range C4 to C7
      examples/duo.motif:5:12  in theme  D#4  written
      examples/duo.motif:7:36  in play   B3   transposed down M3
      examples/duo.motif:7:33  in play   B3   given to flute
      examples/duo.motif:7:6   in play   B3   layered as part 2

    1 of 2 notes is outside the flute range C4 to C7
    warning: 1 note is on no instrument and was not checked

A note on an instrument is checked against that range alone, and its trace has every `on` that it
went through. The last line above is one of the two [warnings](#warnings).

A script's notes and ranges are always at sounding pitch, and `sounds` leads from what the player
reads to what is heard. `--part clarinet` lists only that instrument's notes, at their times in the
whole piece, as its player reads them:

    $ tmp/main --part clarinet examples/duo.motif
    start   length  note    key
    0       1       F#4     66
    1       1       E#4     65

Only those notes are checked, and their traces stay at sounding pitch. A name that isn't declared
exits with 2 and no list. A pitch to be read that has too many octaves or accidentals is a mistake at
the `play`.

## Traces, repeats and the summary
Each note outside its range is traced on standard error, unless it's a repeat. A repeat is a note that
came from the same written note as an earlier one, through the same calls, and so has the same pitch.
The first one's trace ends with all the repeats' beats. This command hides the list:

    $ echo 'range C4 to C7 bar = B3 E4 play bar bar bar' | tmp/main > /dev/null
    B3 at beat 0 is 1 semitone below the range C4 to C7
      <stdin>:1:22  in bar  B3  written
      again at beats 2, 4

    3 of 6 notes are outside the range C4 to C7

A note that reached the pitch another way, as in `bar reverse(bar)` or `layer(bar, bar)`, has its own
trace.

A summary follows the traces. It has a line for each instrument with notes outside, in the order
declared, and then one for notes on no instrument. Each line counts only its own notes, and it counts
the repeats too.

## Warnings
A warning is the last line on standard error, directly after any summary, and doesn't change the exit
code. There's none if the script is refused or the list can't be written.

If a script declares any instrument, and some listed notes have no range that applies to them, they are
counted, repeats included. Give them to an instrument with `on`, or give the script a `range`.

    warning: 3 notes are on no instrument and were not checked

An instrument's own range always wins over `--range`. So with `--part`, or whenever else it applies to
no listed note, `--range` gets this:

    warning: --range checked no notes, as it applies only to notes on no instrument

## Limits
Octaves, accidentals and an interval's two counts can reach about two billion, time is counted in 64 bits
on the smallest division of the beat that the script needs, and calls nest 1,000 deep. A piece may take
50 million notes to build, where a note counts once in the `play`, once in each motif that the `play`
uses, and once for each call around it there. Going past one of those limits is reported as a mistake,
which for too many notes is at the `play`.

Many different lengths can divide the beat so finely that even a few beats are too long to time. So if
the beat is divided at all, that mistake gives the division, and the place of the last note or rest that
made it finer, played or not. This is for `play C4:60/60 C4:60/61`, and so on to `C4:60/75`:

    <stdin>:1:42: this makes the music too long to time exactly, as the lengths up to 1:141 divide the beat into 2282292699402796080 parts

A motif that isn't played is checked but never built. Those that are played are each held whole in
memory. A piece of a million notes that is made by doubling takes about a second and 300 MB. One that
grows a bar at a time, as in `m2 = m1 bar`, costs far more: 5,000 bars of four notes reach the limit,
and 3 GB. List the bars in one phrase instead.

## What's proved, and what's tested
The program is written in Stet, whose compiler proves that a rule holds for every input. A test only
tries some inputs. `stet prove` checks the proofs, and `stet test --scripts` runs the tests.

Most of the proofs begin once a script has been read. These are proved for every run that finishes:
- **The piece is what the script means,** as src/meaning.stet defines it. Each item applies its own
  operation, with its own interval, axis, part number, instrument and place. A phrase plays its items in order,
  and a name stands for its definition's music.
- **Spelling.** Transposition moves every note by exactly the interval's letters and semitones, and
  inversion mirrors both counts. The counts allow only one spelling. A pitch's step and key follow
  the staff and the keyboard from middle C, and its printed name is its letter, accidentals and
  octave, and reads back as the same pitch.
- **Alignment.** Reversal mirrors every note within the whole motif. Any two notes keep the gap
  between them, and sound together for as long as they did. Layered parts keep their own timing. No
  transformation loses or adds a note, or changes its length.
- **Scoring.** `on` gives every note of its phrase to its instrument, and changes no pitch, start or
  length. No other transformation changes a note's instrument.
- **Time.** A length has the value of the fraction that was written, and nothing is rounded. A printed
  time is exact, and in lowest terms. A length is refused as too fine only if no division of the beat
  within the limits fits both it and the earlier lengths.
- **The list** is the heading and one row for each note of the piece. It goes by start, then from
  low to high, and then in the order of the parts. A row names its note's instrument if the script
  declares any. A script gets either a list or a refusal, and never both. A refusal is a mistake with
  a place, unless `--part` names none of the script's instruments.
- **A part** has just the named instrument's rows of the full list, in order and at the same times.
  Each pitch in it, moved by `sounds` in both letters and semitones, is the one that is heard. It is
  refused, at the `play`, just when one of its own notes has no such pitch within the limits.
- **The range check** is run on the listed notes, at sounding pitch, once the whole list has been
  written. A note goes by its instrument's range, or if it has none, by `--range` or else the script's
  range. The exit code is then 1 if any note is outside, and 0 if none is.
- **Warnings.** Each is given just when its rule says, and for the exact number of unchecked notes. It
  comes once, after the list has been written and checked, and leaves the exit code as the check set it.
  So if a script has instruments and its list gets no warning, every listed note was checked.
- **Repeats.** Each note outside its range is assigned to exactly one trace on standard error, and no
  other note is. Notes that share a trace have the same spelled pitch and instrument. Traces go in the
  order of their first notes in the list.
- **History.** Each note keeps a record of the note that was written and every transformation since,
  in order, with the right pitch after each.
- **Limits.** Music that is too long to time, or a note with too many octaves or accidentals, is
  always refused, played or not. The place given is the first such in the script, unless the `play`
  has already been refused for its size. A piece of more than 50 million notes is always refused.

These are only tested:
- That a script within the limits gets its list. The proofs would allow any script to be refused at its
  `play` as too large, since they don't cover counting the notes that it takes to build.
- Reading the command line and the script: which notes, lengths, intervals, names, ranges and places
  the text stands for, and which texts are refused. That includes a doubled slash, a repeated option,
  and which is reported first, a mistake in reading or going past a limit.
- That two notes share a trace just when they came from the same written note through the same calls.
- All that a trace prints: that it shows the note's whole history, its places, names, pitches and
  intervals, how far outside the note is, and the beats in its headline and its `again` line.
- The summary after the traces: its lines, their order and the counts that they show.
- The words of the heading, the warnings and the mistakes, with the numbers in them and the place of
  the length that divided the beat, and that a mistake reaches standard error with its place.

Besides examples and damaged scripts, whole runs on generated scripts are compared, byte for byte, with
a separate model that spells by the line of fifths (src/model.tests). Those scripts nest every kind
of call, and some have mistakes planted in them. Each of their parts is compared too, and every run
is made with and without `--range`. test/large.sh runs the largest ones.

It isn't proved that the tool never panics or runs out of memory. Some things are checked at run time,
and would stop it with a panic. Among them are that every length fits the chosen division of the beat,
that each name refers to an earlier definition, that each `on` refers to a declared instrument, and
that each motif which the piece uses was built.
