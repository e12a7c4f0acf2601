#!/bin/sh
# Runs large inputs through the built program, $PROGRAM. It runs in an empty folder.
set -eu

# Prints the awk expression $3 for each i from $1 to $2.
rounds() {
  awk "BEGIN { for (i = $1; i <= $2; i++) print $3 }"
}

lines() {
  printf '%s\n' "$@"
}

# Saves standard input as a file, and runs the program on it with these arguments and a time limit.
run() {
  cat > in
  timeout 60 "$PROGRAM" "$@" < in
}

# Checks that the file `out` ends with the lines on standard input.
expect_ending() {
  cat > expected
  [ -s expected ] && tail -n "$(wc -l < expected)" out | cmp expected -
}

# A long split, in which every UID collides. A merge moves a<i> to 99999 + 2i and b<i> to the next
# UID, so it needs exactly 300,000.
long_split() {
  rounds 1 100000 '"deliver A a" i "\ndeliver B b" i'
}

exchange() {
  lines 'sync A' 'recv 1' 'sync B' 'recv 2'
}

# Only A's syncs arrive for a long time, so B's one message moves in each.
one_way_syncs() {
  lines 'deliver B kept'
  rounds 1 200000 '"deliver A m" i "\nexpunge A " i "\nsync A\nrecv " i'
}

# Every sync stays in flight. If each held a copy, these rounds would need terabytes.
{
  rounds 1 100000 '"deliver A m" i "\nsync A\nrecv " 2 * i - 1 "\nsync B\nrecv " 2 * i'
  lines 'recv 1' 'fetch B 100000'
} | run > out
lines 'B merged 1' 'B uid 100000 m100000' | expect_ending

# Each round expunges too, and receives the first sync again. If a merge read what it had merged
# before, these rounds would take hours.
{
  rounds 1 100000 '"deliver A m" i "\nexpunge A " i "\nsync A\nrecv " i "\nrecv 1"'
  lines 'show B'
} | run > out
lines 'B next 100001 live 0 retired 0 gone 100000' | expect_ending

# A client looks at the mailbox whenever mail comes, and then removes it.
rounds 1 200000 '"deliver A m" i "\nshow A\nexpunge A " i' | run > out
lines 'A next 200001 live 1 retired 0 gone 199999' 'A live 200000 m200000' \
  'A expunged 200000 m200000' | expect_ending

# Syncs go both ways again after one message has moved many times, and it collides once more.
{
  one_way_syncs
  lines 'deliver A last' 'sync B' 'recv 200001' 'sync A' 'recv 200002'
} | run > out
lines 'B merged 200002' 'B vanish 200001 kept' 'B uid 200002 kept' 'B uid 200003 last' |
  expect_ending

# That message is followed from each UID that it has had.
{ one_way_syncs; rounds 1 200000 '"follow B " i'; } | run > out
rounds 1 200000 '"B moved " i " 200001 kept"' | expect_ending

# The merge after a long split needs exactly the maximum.
{ long_split; exchange; lines 'show A' 'show B'; } > merge
run --max-uid 300000 < merge > out
for node in A B; do
  {
    lines 'next 300001 live 200000 retired 100000 gone 0'
    rounds 1 100000 '"live " 99999 + 2 * i " a" i "\nlive " 100000 + 2 * i " b" i'
  } | sed "s/^/$node /"
done | expect_ending

run --max-uid 299999 < merge > out
grep -qx 'B overflow 1' out

# With one UID too few, the same nodes go on syncing, and each sync is refused.
{
  long_split
  rounds 1 10000 '"sync A\nrecv " i'
  lines 'expunge B 1' 'recv 1'
} | run --max-uid 299999 > out
[ "$(grep -c '^B overflow ' out)" -eq 10000 ]
grep -qx 'B merged 1' out

# After a long split, every message takes its own flag along.
{
  long_split
  lines 'flag A 1:4294967295 from-a' 'flag B 1:4294967295 from-b'
  exchange
} | run > out
rounds 1 100000 \
  '"A flags " 99999 + 2 * i " a" i " from-a\nA flags " 100000 + 2 * i " b" i " from-b"' |
  expect_ending

# After a long split, each UID is followed at both nodes.
{ long_split; exchange; rounds 1 100000 '"follow A " i "\nfollow B " i'; } | run > out
rounds 1 100000 '"A moved " i " " 99999 + 2 * i " a" i "\nB moved " i " " 100000 + 2 * i " b" i' |
  expect_ending

# Each round delivers mail and sets a flag, with every sync left in flight.
{
  rounds 1 200000 \
    '"deliver A m" i "\nflag A " i " \\Seen\nsync A\nrecv " 2 * i - 1 "\nsync B\nrecv " 2 * i'
  lines 'recv 1' 'without B \Seen' 'flags B 200000'
} | run > out
lines 'B merged 1' 'B found 0' 'B flags 200000 m200000 \seen' | expect_ending

# The widest range has one live UID among many dead ones, and its flag is set again and again.
{
  lines 'deliver A kept'
  rounds 2 200000 '"deliver A m" i "\nexpunge A " i "\nflag A 1:4294967295 x"'
  lines 'sync A' 'recv 1' 'unflag B 4294967295:1 x' 'sync B' 'recv 2'
} | run > out
lines 'A merged 2' 'A flags 1 kept' | expect_ending

# A flag is cleared over a whole mailbox again and again, though only one message ever had it. A's
# ten million lines aren't saved.
{
  rounds 1 100000 '"deliver A m" i'
  lines 'flag A 7 y' 'sync A' 'recv 1'
  rounds 2 101 '"unflag A 1:4294967295 y\nsync A\nrecv " i'
  lines 'with B y'
} | run | grep '^B ' > out
{
  lines 'B merged 2' 'B flags 7 m7'
  rounds 3 101 '"B merged " i'
  lines 'B found 0'
} | expect_ending

# A line may be any length.
{ printf 'show'; head -c 20000000 /dev/zero | tr '\0' ' '; printf 'A'; } | run > out
lines 'A next 1 live 0 retired 0 gone 0' | cmp - out
