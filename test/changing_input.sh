#!/bin/sh
# Changes a file while the built program, $PROGRAM, reads it. It runs in an empty folder.
set -eu

# Runs the program on the file `in`, and the given command once the first answer has come. The
# other answers are far more than a pipe holds, so the program is still near the file's start then.
run_and_meanwhile() {
  awk 'BEGIN { for (i = 1; i <= 200000; i++) print "deliver A m" i; printf "expunge A 1" }' > in
  { "$PROGRAM" < in 2> err && echo 0 > code || echo $? > code; } | {
    read -r _
    eval "$1"
    cat > out
  }
}

# The half-written last line is whole by the time that the program reaches it.
run_and_meanwhile "printf '23\ndeliver A late\n' >> in"
tail -n 2 out > last
printf 'A expunged 123 m123\nA uid 200001 late\n' | diff - last
diff /dev/null err
echo 0 | diff - code

# A file that's cut short isn't taken to have ended, so the half line at the cut is never run.
run_and_meanwhile 'truncate -s -$(printf "00\nexpunge A 1" | wc -c) in'
tail -n 1 out > last
echo 'A uid 199999 m199999' | diff - last
grep -q "^can't read the input: " err
echo 2 | diff - code
