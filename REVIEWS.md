# Reviews

## 2027-01-06, at e19f4b6
One bug was found, against TICKET.md. There was no wrong pitch or time, lost note or panic.

### Bug: a repeated note is traced again if it came through another call
The input is the ticket's own ground bass, with a tune over each playing:

    instrument cello C2 to A5
    ground = D3 A2 B2 F#2 G2 D2 G2 A2
    bass = on(transpose(ground, down P5), cello)
    play layer(bass, D5:8) layer(bass, D5:8)

- **The right answer** is two traces: B1 at beat 3 with `again at beat 11`, and G1 at beat 5 with
  `again at beat 13`. The ticket makes a note a repeat if it has an earlier one's written note and
  spelled pitch, and sets no other condition.
- **The program** prints four traces and no `again` line. With `layer(bass, D5:8)` written 28 times,
  it prints 56 traces in 337 lines, for two things to mend, which is the ticket's complaint. Each
  note's traces differ only in the beat and the column of the `layer`.
- `range C4 to C7 bar = B3 C4 play bar reverse(bar)` is a smaller case. It gets two traces, where the
  ticket asks for one with `again at beat 3`.

The departure is deliberate: README.md describes it, and it's the open question in NOTES.md, since
SPEC.md asks for "every transformation". The owner should say which of the two gives way.

### Known gaps, for the owner to decide
Each does as README.md or NOTES.md says, but could hurt a user.
- `--range` can do nothing, with no warning. `instrument flute C4 to C7 play on(C6, flute)` with
  `--range C4..C5` exits with 0, and so it does with `--part flute` as well. Someone who checks a
  part against a beginner's range would take it to fit.
- A small piece can be refused for its size. Growing a four-note bar to 5,000 bars, as in
  `m2 = m1 bar`, is refused at 20,000 notes. Just under that, it takes 3 GB.
- A piece within the limits can need more memory than a laptop has. 25 million unplayable notes with
  a trace each took 7.6 GB and 59 s.

### What was tried
- 4,000 generated scripts against a new, separate model of README.md, comparing the list, traces,
  `again` lines, summary and exit code. They had every kind of call, parts and each kind of line end,
  and 1,003 had repeats. All matched.
- 12,000 damaged or cut-short scripts. Each got a list, or a mistake with a place and no list.
- By hand: the extremes of pitches, intervals and lengths; enharmonic ends of a range; names that
  resemble the language's words; odd file names; a link, a folder, a named pipe and slow input; closed
  or full outputs; and the tool piped into itself.
- Size: a million repeats took 0.3 s, and nearly 50 million 11 s. A million notes with a trace each
  took 2 to 21 s, for up to 2 GB of traces. A trail of 3 million steps, a layer of a million parts
  and a line of 2 million notes each took under 3 s.
- A long list piped into `head` ends silently with 141 and no range check. README.md gives only 3 for
  a list that couldn't be written. That isn't counted as a bug.

## 2027-01-06, a second review, at 998cc9a
No new bug was found. The code hasn't changed, so the bug above still stands. At its worst, one `B3`
doubled 20 times, as in `m1 = m0 reverse(m0)`, gets 452 MB of traces where the ticket asks for one.

### More gaps, for the owner to decide
None goes against SPEC.md, README.md or NOTES.md, but each could hurt a user.
- **A written-out accelerando of 16 notes is refused.** `play C4:60/60 C4:60/61`, and so on up to
  `C4:60/75`, lasts about 14 beats. It exits with 2 and "this makes the music too long to time
  exactly", at the fifth note, though the first 15 play by themselves. That's the documented limit on
  time, but neither the words nor the place lead to the mix of lengths that is to blame.
- **An unplayed sketch can stop a plain piece in the same way.** A piece of 44 one-beat notes is
  refused as too long once an unused motif after it has every length from 1/1 to 1/41.
- **A second `--part` replaces the first, with no warning.** `--part flute --part oboe` on
  `instrument flute C4 to C7 instrument oboe Bb3 to A6 play on(B3, flute) on(C4, oboe)` lists only the
  oboe and exits with 0, though the flute's note is too low. A second `--range` also replaces the first.
- **A forgotten `on` passes the check.** `instrument flute C4 to C7 play C1` exits with 0, and says
  nothing of the flute having no notes, or of no note having been checked.
- **A doubled slash in a length drops the rest of the line,** since it begins a comment.
  `range C4 to C6 play C4:1//2 B3 E4` lists one C4 of a whole beat, and exits with 0.

### What was tried
- Gathering, under heavy reuse: 1,500 generated scripts of up to 12 motifs built from each other, with
  every note unplayable (70,811 notes, 50,628 of them repeats by README.md's rule). Each trace's places,
  part numbers and beats matched a separate model.
- 4,500 mistakes planted in those scripts, with a later mistake as well, each kind of line end, a
  byte-order mark and `--part`. Each was reported at its exact line and column.
- Every interval name up to a 22nd and doubly altered, both ways, on 315 pitches, in `transpose` and in
  `sounds`. All were spelled right, and each trace's wording of the interval gave the same notes again.
- The exact edge of 50 million notes through every kind of call, with a mistake on either side of it,
  and each kind of call nested 1,000 and 1,001 deep.
- Terminals, sockets and pipes, blocking or not, with a slow reader and the tool stopped and resumed:
  no byte was lost or out of order. Also interrupts, a limit on file size, and odd or repeated options.
- Other large shapes: a million definitions, calls or comments, a chord of a million notes, 200,000
  instruments with a trace each, and 2^60 rests. Each took under 5 s.
- UTF-16, `♯`, a no-break space, and a byte-order mark in mid-script, as from joining two files. Each is
  refused at its place, though the last two can't be seen in the message that quotes them.
