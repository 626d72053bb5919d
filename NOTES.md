# Notes

## Open questions about the spec
- **Where does a short part go when its layer is reversed?** The spec only says that the parts stay
  aligned. A layer lasts as long as its longest part and is mirrored as a whole, so a part that
  ended early now enters late.
- **Is B#3 inside a range that starts at C4?** Yes. A range is about the keys that an instrument
  can sound, so spelling doesn't count, and both ends are inside it.
- **Is a note that leaves the range and comes back unplayable?** No. Only the notes that are
  played are checked.
- **Does each part have its own instrument?** No. The spec speaks of one range, so it covers the
  whole piece.
- **How large may a piece be?** The spec gives no limit, but 40 short lines can ask for a trillion
  notes. One that takes more than 50 million to build is a mistake at its `play`, which keeps the
  memory to about 4 GB. The number is `most_notes` in src/outline.stet. It also refuses a piece of
  only 20,000 notes, if each of its 5,000 motifs is the one before and a bar more. To allow that,
  motifs would have to share their notes, or be dropped after their last use.
- **How finely may the beat be divided?** Into at most 2^63 - 1 equal parts, which all of a script's
  lengths share, even those that aren't played. A piece with every length from 1/1 to 1/43 is a
  mistake. To allow it, time would need numbers of any size.

## Rules that must always hold
1. A transposed note is spelled by both counts of the interval. D up two letters and four
   semitones is F sharp, never G flat.
2. An inverted note is as many letters and semitones below the chosen note as it was above it.
3. Reversing layered music keeps its parts aligned exactly, whatever their lengths and rhythms.
4. No transformation loses a note, adds one, or changes how long one lasts.
5. Every played note outside my instrument's range is reported, and no other note is.
6. The report on an unplayable note shows the note that I wrote and every transformation that
   carried it there, in order.
7. A script with a mistake gives me the place of the mistake, and never a list of notes.

## Other rules
- Only a script's first mistake is reported. One in a motif that is never played still counts.
- "First" means first found in reading from the top, so a call or a `play` is judged after what's
  inside it. But if its music is already past a limit when a mistake in reading cuts it short, the
  limit is reported. Time is judged on the finest division of the beat that was read, even on a
  later line.
- A file that isn't UTF-8 is refused at its first bad byte, before any other mistake is looked for.
- A line, and so a comment, ends at LF, CR LF or a lone CR. Editors disagree on the other breaks
  (VT, FF, U+0085, U+2028 and U+2029), so each is a mistake, even in a comment.
- `play`, `range`, `r`, `transpose`, `invert`, `reverse` and `layer` can't name a motif.
- Parts that sound the same key at the same time each keep their note, in the order of the parts.
- A note that is played several times out of range is traced each time.
- If the list can't be written, or its reader goes away as `head` does, the range isn't checked.
- Rests aren't listed, so a piece of only rests prints just the heading.
- A trace gives an interval by its name, however the script wrote it, or by its counts if it is
  more than once augmented or diminished.
- An interval's counts may be negative, as in `up 1 letter -1 semitones`, and `down` negates both.
- A control character in a script or in its file's name is shown as U+FFFD in a mistake or a trace.
