# Notes

## Rules that must always hold
1. A transposed note is spelled by both counts of the interval. D up two letters and four
   semitones is F sharp, never G flat.
2. An inverted note is as many letters and semitones below the chosen note as it was above it.
3. Reversing layered music keeps its parts aligned exactly, whatever their lengths and rhythms.
4. No transformation loses a note, adds one, or changes how long one lasts. Nor does `on` change
   which pitches sound, or when.
5. Every listed note outside the range that applies to it is reported exactly once, by its beat in a
   headline or an `again` line, and no other note is. That range is its instrument's, or for a note
   on no instrument, `--range` or else the script's `range`.
6. The report on an unplayable note shows the note that I wrote and every transformation that
   carried it there, in order. That includes every `on`, even one that was overridden. So a note
   that reached its pitch through other calls isn't a repeat, even if those calls read alike.
7. A script with a mistake gives me the place of the mistake, and never a list of notes. That
   includes a doubled slash between a length's digits, which never hides notes as a comment.
8. A player's part, moved by the instrument's `sounds` in both letters and semitones, is exactly that
   instrument's rows of the full list, in order.
9. Each warning appears just when README.md says, with an exact count, and never changes the list,
   the traces, the summary or the exit code.

## Other rules
Reading a script:
- A line, and so a comment, ends at LF, CR LF or a lone CR. Editors disagree on the other breaks
  (VT, FF, U+0085, U+2028 and U+2029), so each is a mistake, even in a comment.
- `play`, `range`, `instrument`, `r`, `transpose`, `invert`, `reverse`, `layer` and `on` can't name a
  motif or an instrument. Any other word can, even `sounds` or `letters`.
- An interval's counts may be negative, as in `up 1 letter -1 semitones`, and `down` negates both.
- The beat is divided into at most 2^63 - 1 equal parts, which all of a script's lengths share, even
  those that aren't played. A piece with every length from 1/1 to 1/43 is a mistake.

Which mistake is reported:
- Only the first that is found in reading from the top is reported, even if it's in a motif that is
  never played. So a call or a `play` is judged after what's inside it. But if its music is already
  past a limit when a mistake in reading cuts it short, the limit is reported. Time is judged on the
  finest division of the beat that was read, even on a later line.
- A file that isn't UTF-8 is refused at its first bad byte, before any other mistake is looked for.
- A pitch that a player can't read is a mistake only in the part that `--part` names, and any other
  mistake is reported ahead of it, even one after the `play`.

The list and the range check:
- Rests aren't listed, so a piece of only rests prints just the heading.
- An instrument that has no notes, or is declared after the `play`, still gives the list its fifth
  column, and still has a part.
- A range is about the keys that can be sounded, so B#3 is inside one that starts at C4, and both
  ends are inside it. Only played notes are checked, so a note may leave its range and come back.
- If the list can't be written, or its reader goes away as `head` does, the range isn't checked.

Wording:
- A count of notes has commas, as in 1,024, in a warning as in the summary.
- A trace gives an interval by its name, however the script wrote it, or by its counts if it is
  more than once augmented or diminished.
- A control character in a script, in its file's name or in the name after `--part` is shown as U+FFFD
  in a mistake or a trace.
