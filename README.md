# Two-way mailbox UID reconciler

Two nodes, A and B, keep one mailbox, and both go on accepting mail while the network between them is
split. This program merges them afterwards, so that no mail is lost and neither node ever gives one
IMAP UID to two messages. Until they merge, the two nodes may use the same UID for different mail. Each
message keeps its flags, such as `\seen`, wherever a merge moves it, and `follow` tells a client where
that is. The program reads events from standard input, one a line, and answers each. SPEC.md has the
events and the rules.

`stet build` writes the program to tmp/main. `--max-uid N` lowers the highest usable UID.

    $ printf 'deliver A m\ndeliver B n\nflag A 1 Work\nsync A\nrecv 1\nfollow B 1\n' | tmp/main
    A uid 1 m
    B uid 1 n
    A flags 1 m work
    A sent 1
    B merged 1
    B vanish 1 n
    B uid 2 m
    B uid 3 n
    B flags 2 m work
    B moved 1 3 n

A state only grows, so a message is kept as the sizes of the sender's sets at the sending, and a merge
reads just the part that the receiver hasn't merged before. Half a million rounds of a delivery and a
sync each way, with every message left in flight, take about a second and 400 MB. `show` takes time
only for the live mail. A merge that was n UIDs short is refused again at once, until there have been n
more expunges. After that, or for an older message that hasn't been tried, it's worked out afresh,
which takes about 20 ms for 20,000 collisions.

Flags travel the same way. Each node keeps a list of its own `flag` and `unflag` actions, and a message
is a count of them. 200,000 rounds with a flag added take under a second and 260 MB. The range
`1:4294967295`, `with` and `without` take time only for the live mail, like `show`. For 100,000 messages
`show` takes about 5 ms, and they take 15 to 25 ms, since they also look up each message's flags. The
list is never pruned: each `flag` or `unflag` keeps about 90 bytes for each message that it acts on.

A node remembers which mail each retired UID named there, so `follow` is a few lookups, however large the
mailbox is and however often the mail has moved. Among a million messages it takes about 2 µs, and
`fetch` about 1.5 µs.

## Limits
- A client has to stay with one node, or else drop its cache. Until the nodes merge, `fetch A 1` and
  `fetch B 1` can name different mail, and after that `follow A 1` and `follow B 1` each lead to
  that node's own.
- `recv` and `drop` can't name a number above 4294967295. Later syncs still answer `sent`, but can
  never be received or dropped, so nothing new passes between the nodes from then on.

## What's proved
Of a state and a merge:
- **P1** (`State.resolve`): a UID is live with a message exactly when that message claims it, no other
  does, and it isn't expunged.
- **P2** (`Mailbox.merge`): a merge is refused exactly when it needs a UID above the maximum, and then
  changes nothing.
- **P3** (`Mailbox.merge`, `homeless_in_order`): a merge gives exactly the union, with one more claim
  for each homeless message, on the next UIDs in the order of R6.
- **P4** (`Mailbox.merge`): after a merge, every message that either side claimed and neither expunged
  has a live UID.
- A mailbox's deliveries and expunges follow R4 and R5, and it has no UID above the maximum.
- Two states have only one merge. If one includes the other, that merge is never refused and gives the
  larger (src/promises.stet).

Of every event, whatever came before it (`Cluster` and `Cluster.handle`, which main calls):
- **R12**: a node's UIDs have no gaps, and each message that it knows and doesn't hold as expunged is
  live there at exactly one UID.
- **R9**: a `recv` is refused or merged just as if the message were a copy of the sender's whole state
  at the sending, however late or often it comes. A message stays in flight until it's dropped.
- **R8**: the answer to a merge lists exactly the UIDs that stop being live, and then exactly those that
  become live, each in ascending order. A refused merge answers `overflow` and changes no mailbox.
- **R16**: after those, it lists exactly the live UIDs whose flags differ from before, ascending.
- **R10**: any other `recv` gets the first of `none`, `cut` and `down` that fits, and changes nothing.
- **R1 and R11**: only a node's own deliveries, expunges and merges change its mailbox, and only while
  it's up. A crash or a restart changes no mailbox and no message.
- **P5, of what a UID resolves to at one node**: it never comes to name other mail or comes back to life, and one
  that becomes live is above all that the node had.
- **P6, of what a node holds**: new mail is accepted while the node is up and has a UID left, and is
  then live at the UID in the answer. A node forgets no mail. Mail only becomes expunged by an `expunge`
  of its UID there or by a message that holds it as expunged, and then it stays so.
- **R14**: a flag is on exactly while the node knows a setting of it that no `unflag` it knows has
  cancelled. At a node that's up, `flag` and `unflag` take effect on all the mail that's live at the UIDs
  given, and touch no other flag and no other message.
- **R13 and R15**: a merge unites the receiver's settings and cancellations with those that the sender
  knew at the sending, and a refused merge takes none. Nothing but `flag`, `unflag` and a merge changes
  the flags of an identifier, so a delivery, an expunge or a crash doesn't.
- **P10**: no event about flags changes a mailbox, and what a merge does to one doesn't depend on flags.
- **P11 and R18**: if a message was ever live at a UID at a node, then while that node is up, `follow` of
  the UID there answers with that message and the UID at which it's live now. Once the node holds it as
  expunged, the answer is `retired` or `gone`, by R3.
- **P12**: `follow` changes nothing.
- Handling an event always ends and never panics. That leaves out running out of memory, and
  `Cluster.sync`, whose count of messages ends at 2^56.

Of a node's flags at any two moments, and of two merges (src/promises.stet):
- **P8**: a setting keeps its flag on at the node that made it, until that node clears it or merges an
  `unflag` that knew of it. A setting that a node knows as cancelled never counts there again. A flag only
  goes on or off by an action that's new to the node, so a late or repeated message undoes nothing.
- **P9**: if each node in turn merges the other's fresh state, each message has the same flags at both.

The proofs begin at an event that has been read, and end at the lines that `handle` returns. Of those
lines they cover the answers to `recv`, to an accepted delivery, to an expunge of a live UID and to a
`follow` of a UID that has been live, apart from the spelling of `A` and `B`, and the text of each flags
line.

## What's only tested
- The other answers, such as those to `fetch`, `show` and the five events about flags, and that new mail
  has no flags. Random runs are compared with a slow model of the spec that sends whole copies
  (src/model.tests), both directly and through main.
- That `follow` answers as `fetch` does at a node that's down, and for a UID that was never live there.
- P5 to P12 as a client sees them in the answers, over random runs (src/promises.tests). The merges of P7
  and P9 are proved, but not that they add up to the whole promise.
- Reading arguments and lines, with ranges and the case of flags, printing, and the exit codes.
- Large inputs (test/large.sh), and that the work keeps in step with the lines read and printed
  (src/growth.tests). The figures above were measured by hand.

No rule rests on a check at run time.
