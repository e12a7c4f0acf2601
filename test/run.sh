#!/bin/sh
# Tests the output and exit codes of the built program, $PROGRAM. It runs in an empty folder.
set -eu

# Runs a command, saves what it prints in the files out and err, and checks its exit code.
expect_exit() {
  expected_code=$1
  shift
  code=0
  "$@" > out 2> err || code=$?
  if [ "$code" != "$expected_code" ]; then
    echo "$*: expected exit code $expected_code, but got $code: $(cat err)"
    exit 1
  fi
}

printf 'deliver A m\ndeliver B n\nsync A\nrecv 1\n' > in
printf 'A uid 1 m\nB uid 1 n\nA sent 1\nB merged 1\nB vanish 1 n\nB uid 2 m\nB uid 3 n\n' > expected
expect_exit 0 "$PROGRAM" < in
diff expected out
diff /dev/null err

printf 'split\nshow\nheal\n' > in
expect_exit 2 "$PROGRAM" < in
echo 'net split' | diff - out
echo 'line 2: missing word' | diff - err

expect_exit 2 "$PROGRAM" --max-uid < in
echo 'missing value' | diff - err

expect_exit 2 "$PROGRAM" --help < in
echo 'malformed argument' | diff - err

# A folder can be opened as standard input, but not read.
expect_exit 2 "$PROGRAM" < .
diff /dev/null out
grep -q "^can't read the input: " err
[ "$(wc -l < err)" -eq 1 ]

# Answers that can't be written mustn't look like success.
if [ -w /dev/full ]; then
  echo 'split' > in
  expect_exit 101 sh -c '"$PROGRAM" < in > /dev/full'

  # Nor like a bad line, since that tells the user that every answer before it was printed.
  printf 'split\nshow\n' > in
  expect_exit 101 sh -c '"$PROGRAM" < in > /dev/full'
  [ "$(wc -l < err)" -eq 1 ]

  # The input may never end, so the program can't wait until then to say so.
  expect_exit 101 sh -c 'yes split 2> /dev/null | timeout 20 "$PROGRAM" > /dev/full'
fi
