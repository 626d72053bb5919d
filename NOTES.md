# Notes

## Open questions about the spec
None.

## Rules that must always hold
1. A transposed note is spelled by both counts of the interval. D up two letters and four
   semitones is F sharp, never G flat.
2. An inverted note is as many letters and semitones below the chosen note as it was above it.
3. Reversing layered music keeps its parts aligned exactly, whatever their lengths and rhythms.
4. No transformation loses a note, adds one, or changes how long one lasts.
5. Every listed note outside the range that applies to it is reported, and no other note is. That is
   its instrument's range, or for a note on no instrument, `--range` or else the script's `range`.
6. The report on an unplayable note shows the note that I wrote and every transformation that
   carried it there, in order. That includes every `on`, even one that was overridden. So a note
   that reached its pitch through other calls isn't a repeat.
7. A script with a mistake gives me the place of the mistake, and never a list of notes.
8. A player's part, moved by the instrument's `sounds` in both letters and semitones, is exactly that
   instrument's rows of the full list, in order.
9. Giving notes to instruments never changes which pitches sound, or when.
10. The beats in the headlines and the `again` lines account for every unplayable note exactly once,
    and for no other note.
11. Gathering repeats never changes the list, the summary or the exit code.
12. A doubled slash between a length's digits is a mistake. It never hides notes as a comment.
13. Each warning appears just when README.md says, and its count is exact.
14. A warning never changes the list, the traces, the summary or the exit code.

## Other rules
- A range is about the keys that can be sounded, so B#3 is inside one that starts at C4, and both
  ends are inside it. Only played notes are checked, so a note may leave its range and come back.
- The beat is divided into at most 2^63 - 1 equal parts, which all of a script's lengths share, even
  those that aren't played. A piece with every length from 1/1 to 1/43 is a mistake.
- A piece that takes too many notes to build is a mistake at its `play`.
- Only a script's first mistake is reported. One in a motif that is never played still counts.
- "First" means first found in reading from the top, so a call or a `play` is judged after what's
  inside it. But if its music is already past a limit when a mistake in reading cuts it short, the
  limit is reported. Time is judged on the finest division of the beat that was read, even on a
  later line.
- A file that isn't UTF-8 is refused at its first bad byte, before any other mistake is looked for.
- A line, and so a comment, ends at LF, CR LF or a lone CR. Editors disagree on the other breaks
  (VT, FF, U+0085, U+2028 and U+2029), so each is a mistake, even in a comment.
- `play`, `range`, `instrument`, `r`, `transpose`, `invert`, `reverse`, `layer` and `on` can't name a
  motif or an instrument. Any other word can, even `sounds` or `letters`.
- An instrument that has no notes, or is declared after the `play`, still gives the list its fifth
  column, and still has a part.
- With `--part`, neither `range` nor `--range` checks any note, and only that part's pitches have to
  be within the limits as they are read.
- Parts that sound the same key at the same time each keep their note, in the order of the parts.
- For repeats, two calls that read alike but stand at different places count as other calls, and so do
  the parts of one `layer`.
- A mistake after the `play` is reported ahead of a pitch that a player can't read.
- If the list can't be written, or its reader goes away as `head` does, the range isn't checked.
- A count of notes has commas, as in 1,024, in a warning as in the summary.
- Rests aren't listed, so a piece of only rests prints just the heading.
- A trace gives an interval by its name, however the script wrote it, or by its counts if it is
  more than once augmented or diminished.
- An interval's counts may be negative, as in `up 1 letter -1 semitones`, and `down` negates both.
- A control character in a script, in its file's name or in the name after `--part` is shown as U+FFFD
  in a mistake or a trace.
