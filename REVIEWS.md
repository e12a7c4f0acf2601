# Reviews

## 2027-01-06, at c0d431f: no bug found

### What I tried, on the built program
- 20,000 random runs of up to 400 events, against a model written afresh from SPEC.md. They had every
  event, maximums from 1 up, late and repeated messages, ties, and 64-character names. Half ended in a
  damaged line. Every answer, error and exit code matched.
- Odd arguments, a line of 1.2 GB, input cut short, closed and non-blocking streams, the program piped
  into itself, and a caller that waits for each answer.
- Syncs that keep crossing, or that lag by up to five rounds. The mail stops moving once deliveries stop.
- The spec's 200,000 rounds: 1.4 s as given, 1.2 s with one node's syncs received newest first, and
  3.2 s with a collision in every round.
- I didn't try a sync past number 4294967295.

### For the owner to decide
README.md names both of these gaps, and the answers are right, so I don't count them as bugs.

1. **Retrying a refused merge can be slow.** It takes a mailbox that's near its maximum. With
   `--max-uid 61999`, the input below is one UID short, and its expunges free none. The 2,000 `overflow`
   answers take 61 s in all, and both nodes wait meanwhile. Receiving 2,000 refused messages newest
   first, also with 20,000 collisions, takes 62 s, against 0.1 s oldest first. Is that acceptable?

       awk 'BEGIN {
         for (i = 1; i <= 2000; i++) print "deliver A s" i "\ndeliver B s" i
         for (i = 1; i <= 20000; i++) print "deliver A a" i "\ndeliver B b" i
         for (i = 1; i <= 2000; i++) print "expunge B " i "\nsync A\nrecv " i
       }'

2. **Marking everything again and again uses memory for good.** With 100,000 messages, 100 repeats of
   `flag A 1:4294967295 x` take 1 GB. So do 100 of `unflag A 1:4294967295 y`, where `y` was never set.
   A client that often marks all mail as read would in time exhaust memory, and the mailboxes live only
   there. Should that be bounded?

## 2027-01-06, at 3382f47: no bug found

### What I tried, on the built program
I looked where the review above didn't.
- A sync past number 4294967295, reached by 8.6 billion lines of `sync` and `drop`. That took 15 minutes,
  and memory stayed under 1 MB. Sync 4294967295 is merged and dropped, later ones answer `sent`, and
  `recv 4294967296` gives `line 8589934598: malformed`, all as SPEC.md says.
- Every sequence of four events from a set of 13, after a collision with a flag and two syncs in flight,
  at four maximums. Each ended with `follow` of UIDs 1 to 6, the exchange of P7 and every old sync again.
  All 114,244 runs matched a new model, and the nodes agreed wherever no merge was refused.
- Each of the 256 bytes put in, or swapped in, at each place of six events, and numbers around 2^32 and
  2^64. All 35,743 inputs gave the right error and exit code.
- An input file that's partly read already, deleted, replaced, cut short or added to during the run. One
  that's cut short gives `can't read the input` and exit code 2. For one that grows, see 3 below.
- A signal, a reset connection or a terminal's hang-up in the middle of `expunge A 12`. The half line is
  never run. Input or output that stalls for five and a half minutes loses nothing.
- About 25 large runs: identifiers that differ only in case or in the middle, the same mail at both nodes
  in opposite orders, a shuffled backlog after a crash, and 5,000 flags on one message. None took over
  11 s. Among a million messages with no flags, the range `1:4294967295` is as quick as `show`.

### For the owner to decide
1 and 2 above are still open.

3. **What's added to an input file during the run is ignored, without warning.** With `< file`, the input
   ends where the file ended at the start. If a line was half written then, that half is run as an
   event, even though the line is whole by the time the program reaches it.

       awk 'BEGIN { for (i = 1; i <= 200000; i++) print "deliver A m" i; printf "expunge A 1" }' > f
       tmp/main < f | { sleep 1; printf '23\ndeliver A late\n' >> f; tail -n 2; }

   This ends with `A expunged 1 m1` and exit code 0, so the wrong message is removed and `late` is never
   delivered. With `cat f | tmp/main`, it ends with `A expunged 123 m123` and `A uid 200001 late`. I don't
   count it as a bug: SPEC.md doesn't say where a growing file ends, and any reader that caught up with
   the writer would run the half line too. But neither README.md nor NOTES.md mentions it. Should the
   program read on to the file's present end, or should they say that a live feed needs a pipe?

4. **A client that changes node can remove the wrong mail.** Say it saw `A uid 1 m`, while B accepted `n`
   as 1. A crashes, and the client sends its `expunge` to B. The answer is `B expunged 1 n`, and after
   the next merge `n` is lost at A too, where a new delivery of it answers `A deleted n`. SPEC.md and
   README.md both say that a client stays with one node or drops its cache, and this program can't
   check that. Does whatever sends clients to a node make sure of it when one fails?
