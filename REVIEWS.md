# Reviews

## 2027-01-06, at e19f4b6
One bug was found, against TICKET.md. There was no wrong pitch or time, lost note or panic.

### Bug: a repeated note is traced again if it came through another call
The input is the ticket's own ground bass, with a tune over each playing:

    instrument cello C2 to A5
    ground = D3 A2 B2 F#2 G2 D2 G2 A2
    bass = on(transpose(ground, down P5), cello)
    play layer(bass, D5:8) layer(bass, D5:8)

- **The right answer** is two traces: B1 at beat 3 with `again at beat 11`, and G1 at beat 5 with
  `again at beat 13`. The ticket makes a note a repeat if it has an earlier one's written note and
  spelled pitch, and sets no other condition.
- **The program** prints four traces and no `again` line. With `layer(bass, D5:8)` written 28 times,
  it prints 56 traces in 337 lines, for two things to mend, which is the ticket's complaint. Each
  note's traces differ only in the beat and the column of the `layer`.
- `range C4 to C7 bar = B3 C4 play bar reverse(bar)` is a smaller case. It gets two traces, where the
  ticket asks for one with `again at beat 3`.

The departure is deliberate: README.md describes it, and it's the open question in NOTES.md, since
SPEC.md asks for "every transformation". The owner should say which of the two gives way.

### Known gaps, for the owner to decide
Each does as README.md or NOTES.md says, but could hurt a user.
- `--range` can do nothing, with no warning. `instrument flute C4 to C7 play on(C6, flute)` with
  `--range C4..C5` exits with 0, and so it does with `--part flute` as well. Someone who checks a
  part against a beginner's range would take it to fit.
- A small piece can be refused for its size. Growing a four-note bar to 5,000 bars, as in
  `m2 = m1 bar`, is refused at 20,000 notes. Just under that, it takes 3 GB.
- A piece within the limits can need more memory than a laptop has. 25 million unplayable notes with
  a trace each took 7.6 GB and 59 s.

### What was tried
- 4,000 generated scripts against a new, separate model of README.md, comparing the list, traces,
  `again` lines, summary and exit code. They had every kind of call, parts and each kind of line end,
  and 1,003 had repeats. All matched.
- 12,000 damaged or cut-short scripts. Each got a list, or a mistake with a place and no list.
- By hand: the extremes of pitches, intervals and lengths; enharmonic ends of a range; names that
  resemble the language's words; odd file names; a link, a folder, a named pipe and slow input; closed
  or full outputs; and the tool piped into itself.
- Size: a million repeats took 0.3 s, and nearly 50 million 11 s. A million notes with a trace each
  took 2 to 21 s, for up to 2 GB of traces. A trail of 3 million steps, a layer of a million parts
  and a line of 2 million notes each took under 3 s.
- A long list piped into `head` ends silently with 141 and no range check. README.md gives only 3 for
  a list that couldn't be written. That isn't counted as a bug.
