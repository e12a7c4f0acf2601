#!/bin/sh
# Runs large inputs through the built program, $PROGRAM. It runs in an empty folder.
set -eu

# Every sync stays in flight. If each held a copy, these rounds would need terabytes.
awk 'BEGIN {
  for (i = 1; i <= 100000; i++)
    print "deliver A m" i "\nsync A\nrecv " 2 * i - 1 "\nsync B\nrecv " 2 * i
  print "recv 1\nfetch B 100000"
}' > in
"$PROGRAM" < in > out
tail -n 2 out > last
printf 'B merged 1\nB uid 100000 m100000\n' | diff - last

# Each round expunges too, and receives the first sync again. If a merge read what it had merged
# before, these rounds would take hours.
awk 'BEGIN {
  for (i = 1; i <= 100000; i++)
    print "deliver A m" i "\nexpunge A " i "\nsync A\nrecv " i "\nrecv 1"
  print "show B"
}' > in
timeout 60 "$PROGRAM" < in > out
tail -n 1 out > last
echo 'B next 100001 live 0 retired 0 gone 100000' | diff - last

# A client looks at the mailbox whenever mail comes, and then removes it.
awk 'BEGIN { for (i = 1; i <= 200000; i++) print "deliver A m" i "\nshow A\nexpunge A " i }' > in
timeout 60 "$PROGRAM" < in > out
tail -n 3 out | head -n 2 > last
printf 'A next 200001 live 1 retired 0 gone 199999\nA live 200000 m200000\n' | diff - last

# Only A's syncs arrive for a long time, so B's one message moves in each. Then syncs go both ways
# again, and it collides once more.
awk 'BEGIN {
  print "deliver B kept"
  for (i = 1; i <= 200000; i++) print "deliver A m" i "\nexpunge A " i "\nsync A\nrecv " i
  print "deliver A last\nsync B\nrecv 200001\nsync A\nrecv 200002"
}' > in
timeout 60 "$PROGRAM" < in > out
tail -n 4 out > last
printf 'B merged 200002\nB vanish 200001 kept\nB uid 200002 kept\nB uid 200003 last\n' | diff - last

# A long split, in which every UID collides. The merge needs exactly the maximum.
awk 'BEGIN {
  for (i = 1; i <= 100000; i++) print "deliver A a" i "\ndeliver B b" i
  print "sync A\nrecv 1\nsync B\nrecv 2\nshow A\nshow B"
}' > in
"$PROGRAM" --max-uid 300000 < in > out
awk 'BEGIN {
  print "next 300001 live 200000 retired 100000 gone 0"
  for (i = 1; i <= 100000; i++)
    print "live " 99999 + 2 * i " a" i "\nlive " 100000 + 2 * i " b" i
}' > expected
for node in A B; do
  grep -E "^$node (next|live) " out | cut -c 3- | cmp - expected
done

"$PROGRAM" --max-uid 299999 < in > out
grep -qx 'B overflow 1' out

# With one UID too few, the same nodes go on syncing, and each sync is refused.
awk 'BEGIN {
  for (i = 1; i <= 100000; i++) print "deliver A a" i "\ndeliver B b" i
  for (i = 1; i <= 10000; i++) print "sync A\nrecv " i
  print "expunge B 1\nrecv 1"
}' > in
timeout 60 "$PROGRAM" --max-uid 299999 < in > out
[ "$(grep -c '^B overflow ' out)" -eq 10000 ]
grep -qx 'B merged 1' out

# Each round sets a flag too, with every sync left in flight.
awk 'BEGIN {
  for (i = 1; i <= 200000; i++)
    print "deliver A m" i "\nflag A " i " \\Seen\nsync A\nrecv " 2 * i - 1 "\nsync B\nrecv " 2 * i
  print "recv 1\nwithout B \\Seen\nflags B 200000"
}' > in
timeout 60 "$PROGRAM" < in > out
tail -n 3 out > last
printf '%s\n' 'B merged 1' 'B found 0' 'B flags 200000 m200000 \seen' | diff - last

# The widest range has one live UID among many dead ones, and its flag is set again and again.
awk 'BEGIN {
  print "deliver A kept"
  for (i = 2; i <= 200000; i++) print "deliver A m" i "\nexpunge A " i "\nflag A 1:4294967295 x"
  print "sync A\nrecv 1\nunflag B 4294967295:1 x\nsync B\nrecv 2"
}' > in
timeout 60 "$PROGRAM" < in > out
tail -n 2 out > last
printf 'A merged 2\nA flags 1 kept\n' | diff - last

# A flag is cleared over a whole mailbox again and again, though only one message ever had it.
awk 'BEGIN {
  for (i = 1; i <= 100000; i++) print "deliver A m" i
  print "flag A 7 y\nsync A\nrecv 1"
  for (i = 2; i <= 101; i++) print "unflag A 1:4294967295 y\nsync A\nrecv " i
  print "with B y"
}' > in
timeout 60 "$PROGRAM" < in | grep '^B ' | tail -n 102 | grep -v merged > last
printf 'B flags 7 m7\nB found 0\n' | diff - last

# Every UID collides, and every message takes its own flag along.
awk 'BEGIN {
  for (i = 1; i <= 100000; i++) print "deliver A a" i "\ndeliver B b" i
  print "flag A 1:4294967295 from-a\nflag B 1:4294967295 from-b\nsync A\nrecv 1\nsync B\nrecv 2"
}' > in
timeout 60 "$PROGRAM" < in > out
tail -n 200000 out > last
awk 'BEGIN {
  for (i = 1; i <= 100000; i++)
    print "A flags " 99999 + 2 * i " a" i " from-a\nA flags " 100000 + 2 * i " b" i " from-b"
}' | cmp - last

# Every UID collides, and each is then followed at both nodes.
awk 'BEGIN {
  for (i = 1; i <= 100000; i++) print "deliver A a" i "\ndeliver B b" i
  print "sync A\nrecv 1\nsync B\nrecv 2"
  for (i = 1; i <= 100000; i++) print "follow A " i "\nfollow B " i
}' > in
timeout 60 "$PROGRAM" < in > out
tail -n 200000 out > last
awk 'BEGIN {
  for (i = 1; i <= 100000; i++)
    print "A moved " i " " 99999 + 2 * i " a" i "\nB moved " i " " 100000 + 2 * i " b" i
}' | cmp - last

# One message moves in every round, and is then followed from each UID that it has had.
awk 'BEGIN {
  print "deliver B kept"
  for (i = 1; i <= 200000; i++) print "deliver A m" i "\nexpunge A " i "\nsync A\nrecv " i
  for (i = 1; i <= 200000; i++) print "follow B " i
}' > in
timeout 60 "$PROGRAM" < in > out
tail -n 200000 out > last
awk 'BEGIN { for (i = 1; i <= 200000; i++) print "B moved " i " 200001 kept" }' | cmp - last

# A line may be any length.
{ printf 'show'; head -c 20000000 /dev/zero | tr '\0' ' '; printf 'A'; } > in
"$PROGRAM" < in > out
echo 'A next 1 live 0 retired 0 gone 0' | diff - out
