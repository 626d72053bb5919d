#!/bin/sh
# Runs scripts far larger than a composer would write through the built program, $PROGRAM.
set -eu

# Each motif is twice as long as the one before, which makes 2^20 notes.
awk 'BEGIN {
  print "range C4 to C6\nm0 = C4:1/3 F#4:1/5"
  for (i = 1; i < 20; i++) printf "m%d = m%d reverse(invert(m%d, around E4))\n", i, i - 1, i - 1
  print "play m19"
}' > wide.motif
"$PROGRAM" wide.motif > out
test "$(wc -l < out)" -eq 1048577
test "$(tail -n 1 out | tr '\t' ' ')" = '4194299/15 1/3 G#4 68'

# One note goes through 100,000 transpositions, and its trace has them all.
awk 'BEGIN {
  print "range C4 to C6\nm0 = C4"
  for (i = 1; i <= 100000; i++) printf "m%d = transpose(m%d, up A1)\n", i, i - 1
  print "play m100000"
}' > long.motif
code=0
"$PROGRAM" long.motif > out 2> err || code=$?
test "$code" -eq 1
test "$(tail -n 1 out | tr '\t' ' ')" = '0 1 C[100000#]4 100060'
test "$(grep -c 'transposed up A1' err)" -eq 100000

# The deepest nesting that's allowed fits on the stack.
awk 'BEGIN {
  printf "play "
  for (i = 0; i < 1000; i++) printf "layer(D4, "
  printf "C4"
  for (i = 0; i < 1000; i++) printf ")"
}' > deep.motif
"$PROGRAM" deep.motif > out
test "$(wc -l < out)" -eq 1002

# A motif of 2^40 notes costs nothing if it isn't played, and is refused with a place if it is.
awk 'BEGIN {
  print "m0 = C4"
  for (i = 1; i <= 40; i++) printf "m%d = m%d m%d\n", i, i - 1, i - 1
}' > huge.motif
{ cat huge.motif; echo 'play m1'; } | "$PROGRAM" > out
test "$(wc -l < out)" -eq 3
code=0
{ cat huge.motif; echo 'play m40'; } | "$PROGRAM" > out 2> err || code=$?
test "$code" -eq 2
test ! -s out
grep -q '^<stdin>:42:1: this takes more than' err

# A piece may take exactly 50 million notes to build: 1,000 in each of 49,999 motifs and the `play`.
awk 'BEGIN {
  printf "m1 ="
  for (i = 0; i < 1000; i++) printf " C4"
  for (i = 2; i < 50000; i++) printf "\nm%d = m%d", i, i - 1
  print "\nplay m49999"
}' > most.motif
"$PROGRAM" most.motif > out
test "$(wc -l < out)" -eq 1001
code=0
{ cat most.motif; echo C4; } | "$PROGRAM" > out 2> err || code=$?
test "$code" -eq 2

# A note keeps its instrument through 100,000 steps, and is then played 2^20 times. Finding who plays
# it mustn't take a walk down its trail, nor may the summary take a pass for each instrument.
awk 'BEGIN {
  for (i = 0; i < 100000; i++) printf "instrument i%d C4 to C5, sounds down M2\n", i
  print "m0 = on(C4, i99999)"
  for (i = 1; i <= 100000; i++) printf "m%d = reverse(m%d)\n", i, i - 1
  for (i = 100001; i <= 100020; i++) printf "m%d = m%d m%d\n", i, i - 1, i - 1
  print "play on(B3, i0) m100020"
}' > scored.motif
code=0
"$PROGRAM" scored.motif > out 2> err || code=$?
test "$code" -eq 1
test "$(tail -n 1 out | tr '\t' ' ')" = '1048576 1 C4 60 i99999'
test "$(tail -n 1 err)" = '1 of 1 note is outside the i0 range C4 to C5'
"$PROGRAM" --part i99999 scored.motif > out
test "$(wc -l < out)" -eq 1048577
test "$(tail -n 1 out | tr '\t' ' ')" = '1048576 1 D4 62'

# One unplayable note is played 2^20 times. Its 100,000 steps were built twice over, and a last one
# for each playing, but gathering the repeats mustn't take a walk down their trails.
awk 'BEGIN {
  print "range C4 to C6\ntap = B3\nm0 = tap tap"
  for (i = 1; i <= 100000; i++) printf "m%d = reverse(m%d)\n", i, i - 1
  for (i = 100001; i <= 100019; i++) printf "m%d = m%d m%d\n", i, i - 1, i - 1
  print "play reverse(m100019)"
}' > repeated.motif
code=0
"$PROGRAM" repeated.motif > out 2> err || code=$?
test "$code" -eq 1
test "$(grep '^B3' err)" = 'B3 at beat 0 is 1 semitone below the range C4 to C6'
awk 'BEGIN {
  printf "  again at beats 1"
  for (i = 2; i < 1048576; i++) printf ", %d", i
  print "\n\n1,048,576 of 1,048,576 notes are outside the range C4 to C6"
}' > expected
tail -n 3 err | cmp - expected

# A million unplayable notes are each written out, so none is a repeat.
awk 'BEGIN {
  print "range C4 to C6\nplay"
  for (i = 0; i < 1000000; i++) print "B3"
}' > distinct.motif
code=0
"$PROGRAM" distinct.motif > out 2> err || code=$?
test "$code" -eq 1
test "$(grep -c '^B3 at beat' err)" -eq 1000000
test "$(wc -l < err)" -eq 3000001

# A warning counts each of 2^20 unchecked notes, and --range is found to miss as many.
{ cat huge.motif; echo 'instrument flute C4 to C7 play m20'; } | "$PROGRAM" > out 2> err
test "$(cat err)" = 'warning: 1,048,576 notes are on no instrument and were not checked'
{ cat huge.motif; echo 'instrument flute C4 to C7 play on(m20, flute)'; } |
  "$PROGRAM" --range C1..C2 > out 2> err
test "$(cat err)" = 'warning: --range checked no notes, as it applies only to notes on no instrument'

# One length has a million doubled slashes, and none may take a look back to its colon.
awk 'BEGIN {
  printf "play C4:1"
  for (i = 0; i < 1000000; i++) printf "//2"
}' > slashes.motif
code=0
"$PROGRAM" slashes.motif > out 2> err || code=$?
test "$code" -eq 2
grep -q '^slashes.motif:1:6: expected a length' err
