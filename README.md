# Two-way mailbox UID reconciler

Two nodes, A and B, keep one mailbox, and both go on accepting mail while the network between them is
split. This program merges them afterwards, so that no mail is lost and neither node ever gives one
IMAP UID to two messages. Until they merge, the two nodes may use the same UID for different mail. It
reads events from standard input, one a line, and answers each. SPEC.md has the events and the rules.

`stet build` writes the program to tmp/main. `--max-uid N` lowers the highest usable UID.

    $ printf 'deliver A m\ndeliver B n\nsync A\nrecv 1\n' | tmp/main
    A uid 1 m
    B uid 1 n
    A sent 1
    B merged 1
    B vanish 1 n
    B uid 2 m
    B uid 3 n

A state only grows, so a message is kept as the sizes of the sender's sets at the sending, and a merge
reads just the part that the receiver hasn't merged before. Half a million rounds of a delivery and a
sync each way, with every message left in flight, take about a second and 400 MB. `show` takes time
only for the live mail. A merge that was n UIDs short is refused again at once, until there have been n
more expunges. After that, or for an older message that hasn't been tried, it's worked out afresh,
which takes about 20 ms for 20,000 collisions.

## Limits
- A client has to stay with one node, or else drop its cache. Until the nodes merge, `fetch A 1` and
  `fetch B 1` can name different mail.
- `recv` and `drop` can't name a number above 4294967295. Later syncs still answer `sent`, but can
  never be received or dropped, so nothing new passes between the nodes from then on.

## What's proved
Of a state and a merge:
- **P1** (`State.resolve`): a UID is live with a message exactly when that message claims it, no other
  does, and it isn't expunged.
- **P2** (`Mailbox.merge`): a merge is refused exactly when it needs a UID above the maximum, and then
  changes nothing.
- **P3** (`Mailbox.merge`, `homeless_in_order`): a merge gives exactly the union, with one more claim
  for each homeless message, on the next UIDs in the order of R6.
- **P4** (`Mailbox.merge`): after a merge, every message that either side claimed and neither expunged
  has a live UID.
- A mailbox's deliveries and expunges follow R4 and R5, and it has no UID above the maximum.
- Two states have only one merge. If one includes the other, that merge is never refused and gives the
  larger (src/promises.stet).

Of every event, whatever came before it (`Cluster` and `Cluster.handle`, which main calls):
- **R12**: a node's UIDs have no gaps, and each message that it knows and doesn't hold as expunged is
  live there at exactly one UID.
- **R9**: a `recv` is refused or merged just as if the message were a copy of the sender's whole state
  at the sending, however late or often it comes. A message stays in flight until it's dropped.
- **R8**: the answer to a merge lists exactly the UIDs that stop being live, and then exactly those that
  become live, each in ascending order. A refused merge answers `overflow` and changes no mailbox.
- **R10**: any other `recv` gets the first of `none`, `cut` and `down` that fits, and changes nothing.
- **R1 and R11**: only a node's own deliveries, expunges and merges change its mailbox, and only while
  it's up. A crash or a restart changes no mailbox and no message.
- **P5, of what a UID resolves to at one node**: it never comes to name other mail or comes back to life, and one
  that becomes live is above all that the node had.
- **P6, of what a node holds**: new mail is accepted while the node is up and has a UID left, and is
  then live at the UID in the answer. A node forgets no mail. Mail only becomes expunged by an `expunge`
  of its UID there or by a message that holds it as expunged, and then it stays so.
- Handling an event always ends and never panics. That leaves out running out of memory, and
  `Cluster.sync`, whose count of messages ends at 2^56.

The proofs begin at an event that has been read, and end at the lines that `handle` returns. Of those
lines they cover the answers to `recv`, to an accepted delivery and to an expunge of a live UID, apart
from the spelling of `A` and `B`.

## What's only tested
- The other answers, such as those to `fetch` and `show`. Random runs are compared with a slow model of
  the spec that sends whole copies (src/model.tests), both directly and through main.
- P5 and P6 as a client sees them in the answers, and P7, over random runs (src/promises.tests). P7's
  merges are proved, but not that they add up to the whole promise.
- Reading arguments and lines, printing, and the exit codes.
- Large inputs (test/large.sh), and that the work keeps in step with the lines read and printed
  (src/growth.tests). The figures above were measured by hand.

No rule rests on a check at run time.
