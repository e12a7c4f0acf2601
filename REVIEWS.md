# Reviews

## 2027-01-06, at c0d431f: no bug found

### What I tried, on the built program
- 20,000 random runs of up to 400 events, against a model written afresh from SPEC.md. They had every
  event, maximums from 1 up, late and repeated messages, ties, and 64-character names. Half ended in a
  damaged line. Every answer, error and exit code matched.
- Odd arguments, a line of 1.2 GB, input cut short, closed and non-blocking streams, the program piped
  into itself, and a caller that waits for each answer.
- Syncs that keep crossing, or that lag by up to five rounds. The mail stops moving once deliveries stop.
- The spec's 200,000 rounds: 1.4 s as given, 1.2 s with one node's syncs received newest first, and
  3.2 s with a collision in every round.
- I didn't try a sync past number 4294967295.

### For the owner to decide
README.md names both of these gaps, and the answers are right, so I don't count them as bugs.

1. **Retrying a refused merge can be slow.** It takes a mailbox that's near its maximum. With
   `--max-uid 61999`, the input below is one UID short, and its expunges free none. The 2,000 `overflow`
   answers take 61 s in all, and both nodes wait meanwhile. Receiving 2,000 refused messages newest
   first, also with 20,000 collisions, takes 62 s, against 0.1 s oldest first. Is that acceptable?

       awk 'BEGIN {
         for (i = 1; i <= 2000; i++) print "deliver A s" i "\ndeliver B s" i
         for (i = 1; i <= 20000; i++) print "deliver A a" i "\ndeliver B b" i
         for (i = 1; i <= 2000; i++) print "expunge B " i "\nsync A\nrecv " i
       }'

2. **Marking everything again and again uses memory for good.** With 100,000 messages, 100 repeats of
   `flag A 1:4294967295 x` take 1 GB. So do 100 of `unflag A 1:4294967295 y`, where `y` was never set.
   A client that often marks all mail as read would in time exhaust memory, and the mailboxes live only
   there. Should that be bounded?
