#!/bin/sh
# Tests the output and exit codes of the built program, $PROGRAM. It runs in an empty folder.
set -eu

# Runs a command, saves what it prints in the files out and err, and checks its exit code.
expect_exit() {
  expected_code=$1
  shift
  code=0
  "$@" > out 2> err || code=$?
  if [ "$code" != "$expected_code" ]; then
    echo "$*: expected exit code $expected_code, but got $code: $(cat err)"
    exit 1
  fi
}

expect_text() {
  grep -qF -- "$2" "$1" || { echo "expected '$2' in $1, but got: $(cat "$1")"; exit 1; }
}

echo 'play C4 r F#4:1/2' > in
printf 'start\tlength\tnote\tkey\n0\t1\tC4\t60\n2\t1/2\tF#4\t66\n' > expected
expect_exit 0 "$PROGRAM" in
diff expected out

expect_exit 2 "$PROGRAM" missing
expect_text err 'no such file or folder'

expect_exit 0 "$PROGRAM" --help
expect_text out usage

# A list that can't be written is never taken for a success.
if [ -w /dev/full ]; then
  expect_exit 3 sh -c '"$PROGRAM" in > /dev/full'
  expect_text err 'the list is incomplete'
  echo 'instrument flute C4 to C7' >> in
  expect_exit 3 sh -c '"$PROGRAM" --part flute in > /dev/full'
  expect_text err 'the list is incomplete'

  # Nor does it get the warning that a written one would.
  for options in '' '--part flute --range C4..C5'; do
    expect_exit 0 "$PROGRAM" $options in
    expect_text err 'warning: '
    expect_exit 3 sh -c '"$PROGRAM" "$@" in > /dev/full' sh $options
    expect_text err 'the list is incomplete'
    test "$(wc -l < err)" -eq 1
  done
fi
