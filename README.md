# Two-way mailbox UID reconciler

Two nodes, A and B, keep one mailbox, and both go on accepting mail while the network between them is
split. This program merges them afterwards, so that no mail is lost and no IMAP UID ever names two
messages. It reads events from standard input, one a line, and answers each. SPEC.md has the events
and the rules.

`stet build` writes the program to tmp/main. `--max-uid N` lowers the highest usable UID.

    $ printf 'deliver A m\ndeliver B n\nsync A\nrecv 1\n' | tmp/main
    A uid 1 m
    B uid 1 n
    A sent 1
    B merged 1
    B vanish 1 n
    B uid 2 m
    B uid 3 n

A state only grows, so a message is kept as the sizes of the sender's sets at the sending, and a merge
reads just the part that the receiver hasn't merged before. Half a million rounds of a delivery and a
sync each way, with every message left in flight, take about a second and 300 MB.

## What's proved
- **P1** (`State.resolve`): a UID is live with a message exactly when that message claims it, no other
  does, and it isn't expunged.
- **P2** (`Mailbox.merge`): a merge is refused exactly when it needs a UID above the maximum, and then
  changes nothing. It always ends and never panics, unless memory runs out.
- **P3** (`Mailbox.merge`, `homeless_in_order`): a merge gives exactly the union, with one more claim
  for each homeless message, on the next UIDs in the order of R6.
- **P4** (`Mailbox.merge`): after a merge, every message that either side claimed and neither expunged
  has a live UID.
- In every mailbox, each known message that isn't expunged has a live UID, and no UID is above the
  maximum. No delivery, expunge or merge makes a claimed UID name other mail, brings one back to life
  or undoes an expunge.
- Deliveries and expunges follow R4 and R5. A merge reports as vanished exactly the UIDs that stop
  being live, and reports as new only live UIDs above all that the node had.

## What's only tested
- That a merge is handed the right part of the sender's state, and the rest of the network and of
  crashes (R9 to R11).
- That a message is live at only one UID, and that a node's UIDs have no gaps (R12). So is the fact
  that a merge reports every newly live UID, which rests on that. `show` also checks for gaps as it runs.
- P5, P6 and P7, over random runs of events (src/promises.tests).
- Reading arguments and events, and the words of each answer. Random runs are compared with a slow
  model of the spec that sends whole copies (src/model.tests), and test/large.sh tries large inputs.
