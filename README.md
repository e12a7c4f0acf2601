# Two-way mailbox UID reconciler

Two nodes, A and B, keep one mailbox, and both go on accepting mail while the network between them is
split. This program merges them afterwards, so that no mail is lost and neither node ever gives one
IMAP UID to two messages. Until they merge, the two nodes may use the same UID for different mail. Each
message keeps its flags, such as `\seen`, wherever a merge moves it, and `follow` tells a client where
that is. The program reads events from standard input, one a line, and answers each. SPEC.md has the
events and the rules.

`stet build` writes the program to tmp/main. `--max-uid N` lowers the highest usable UID.

    $ printf 'deliver A m\ndeliver B n\nflag A 1 Work\nsync A\nrecv 1\nfollow B 1\n' | tmp/main
    A uid 1 m
    B uid 1 n
    A flags 1 m work
    A sent 1
    B merged 1
    B vanish 1 n
    B uid 2 m
    B uid 3 n
    B flags 2 m work
    B moved 1 3 n

A state only grows, so a message is kept as the sizes of the sender's sets at the sending, and a merge
reads just the part that the receiver hasn't merged before. Half a million rounds of a delivery and a
sync each way, with every message left in flight, take about a second and 400 MB. `show` takes time
only for the live mail. A merge that was n UIDs short is refused again at once, until there have been n
more expunges. After that, or for an older message that hasn't been tried, it's worked out afresh,
which takes about 20 ms for 20,000 collisions.

Flags travel the same way. Each node keeps a list of its own `flag` and `unflag` actions, and a message
is a count of them. 200,000 rounds with a flag added take under a second and 260 MB. The range
`1:4294967295`, `with` and `without` take time only for the live mail, like `show`. For 100,000 messages
`show` takes about 5 ms, and they take 15 to 25 ms, since they also look up each message's flags. The
list is never pruned: a `flag` keeps about 90 bytes for each message that it acts on, and so does an
`unflag` for each that had the flag on. Clearing a flag that's already off keeps nothing.

A node remembers which mail each retired UID named there, so `follow` is a few lookups, however large the
mailbox is and however often the mail has moved. Among a million messages it takes about 2 µs, and
`fetch` about 1.5 µs.

## Limits
- A live feed needs a pipe. What's added to a file during the run is read, but the program doesn't wait
  for a file to grow: the input ends as soon as a read finds nothing more. A last line without its line
  feed is still an event, so a program that catches up with the writer can run half a line, such as
  `expunge A 1` for `expunge A 123`. So can one whose pipe's writer dies within a line.
- A client has to stay with one node, or else drop its cache, and seeing to that is the host's job. Until
  the nodes merge, `fetch A 1` and `fetch B 1` can name different mail, and after that `follow A 1` and
  `follow B 1` each lead to that node's own. So a client that changes node and keeps its cache can
  expunge other mail, for good.
- Each `flag` makes a new setting, even if the flag is on, so it still costs memory. `without` finds the
  mail that needs it.
- Near the maximum UID, retrying a refused merge may take as long as the merge itself.
- `recv` and `drop` can't name a number above 4294967295. Later syncs still answer `sent`, but can
  never be received or dropped, so nothing new passes between the nodes from then on.

## What's proved
The numbers are those of SPEC.md. The claims are on `Cluster.handle`, which main calls for each event, on
`State` and `Mailbox`, and in src/promises.stet. They hold whatever events came before.

These rules are about what a node holds. What it prints is proved only where "Answers" says so.

Mail:
- A UID is live exactly when one message claims it, no other does, and that message isn't expunged (P1).
- At one node, a UID never comes to name other mail, and never comes back to life. A UID that becomes
  live is above all that the node had (P5).
- A node's UIDs have no gaps, and none is above the maximum. Each message that it knows is live there at
  exactly one UID, until it's expunged (R12).
- New mail is accepted while the node is up and has a UID left, and gets the next one. A repeated
  delivery changes nothing (R4, P6).
- A node forgets no mail. Mail is only expunged by an `expunge` of its live UID there, or by merging a
  sync that holds it as expunged. It then stays expunged (R5, P6).
- Only a node's own deliveries, expunges and merges change its mailbox, and only while it's up (R1).
- `crash` and `restart` change no mailbox, no flag and no sync in flight (R11). They only simulate a crash:
  nothing is kept once the program itself ends.
- `follow` changes nothing (P12).

Merges:
- A sync stays in flight until it's dropped. However late or often it comes, it acts as a copy of the
  sender's whole state at the sending (R9).
- A merge is refused exactly when it needs a UID above the maximum, and then changes nothing (P2).
- Otherwise it keeps all the claims and expunges of both sides. Mail that collisions have left with no UID
  gets the next ones, in the order of R6, and nothing else is added (P3).
- After a merge, every message that either side had and neither expunged has a live UID (P4).
- A merge has only one possible outcome. If one side already has all the other's claims and expunges,
  it's never refused, and gives that side's mailbox (part of P7).

Flags:
- A flag is on exactly while the node knows of a setting of it, and of no `unflag` that cancelled that
  setting. An `unflag` cancels just the settings that its node knew of (R14).
- At a node that's up, `flag` and `unflag` act on all the mail that's live at the UIDs given. They touch
  no other flag and no other message (R14).
- An `unflag` keeps no record for a message on which the flag is already off at that node. If it's off on
  all the mail given, nothing changes at all (P14).
- A merge adds the settings and cancellations that the sender knew at the sending, and a refused merge
  adds none. Nothing but `flag`, `unflag` and a merge changes a message's flags (R13, R15).
- A setting that a node knows as cancelled never counts there again, and a sync that brings nothing new
  changes no flag (P8). But a late sync can turn a cleared flag back on, if it brings a setting that the
  `unflag` didn't know of.
- If each node in turn merges the other's fresh sync, with no change in between, each message has the
  same flags at both (part of P9).
- Flags never change which mail is live, or at which UID (P10).

Answers:
- An accepted delivery gives the mail's live UID, and an `expunge` of a live UID names the mail removed.
- A merge lists exactly the UIDs that stop being live, and then exactly those that become live, each in
  ascending order (R8). Then comes one flags line for each live UID whose flags differ from before (R16).
  What a flags line says is only tested.
- A refused merge answers `overflow`. A `recv` that can't get through answers the first of `none`, `cut`
  and `down` that fits, and changes nothing (R10).
- At a node that's up, `follow` of a UID that was ever live there names that same message, and the UID
  at which it's live now. Once it's expunged there, the answer is `retired` or `gone` (P11, R18).

Handling an event always ends and never panics, unless memory runs out or the syncs reach 2^56.

## What's only tested
- All other answers, such as those to `fetch`, `show` and the five events about flags. So is the text of
  every flags line, the `A` or `B` that begins an answer, and that new mail has no flags. Random runs are
  compared with a slow model of the spec that sends whole copies (src/model.tests), both directly and
  through main.
- That `follow` answers as `fetch` does at a node that's down, and for a UID that was never live there.
- P5 to P12 as a client sees them in the answers, over random runs (src/promises.tests). The merges of P7
  and P9 are proved, but not that they add up to the whole promise.
- Reading arguments and lines, with ranges and the case of flags, printing, and the exit codes.
- That the same bytes get the same answers from a growing file or a pipe, however they're divided (P13),
  and that a file that's cut short before it's all read is an error (src/main.tests,
  test/changing_input.sh).
- Large inputs (test/large.sh), and that the work keeps in step with the lines read and printed
  (src/growth.tests). The figures above were measured by hand.

No rule rests on a check at run time.
