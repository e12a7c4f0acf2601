# Two-way mailbox UID reconciler

An email host keeps one mailbox on two nodes, A and B, and both go on accepting mail while the network
between them is split. Each node numbers its messages. Mail clients remember a message by that number,
which IMAP calls its UID, so it's a problem when the two nodes give one UID to different mail.

This program merges the two sides afterwards, so that no mail is lost and neither node ever uses one UID
for two messages. Each message keeps its flags, such as `\seen`, wherever a merge moves it. The program
plays both nodes and the network. It handles only the names and flags of messages, and not their bodies.

## Running it
`stet build` writes the program to tmp/main. It reads events from standard input, one a line, and answers
each on standard output. `--max-uid N` lowers the highest usable UID, which is otherwise 4294967295.

In this example, each node accepts a message during a split, and then they come to agree.

    tmp/main <<'END'
    split
    deliver A invoice
    deliver B photo
    flag A 1 \Seen
    heal
    sync A
    recv 1
    sync B
    recv 2
    show A
    show B
    follow B 1
    END

It prints these answers.

    net split
    A uid 1 invoice
    B uid 1 photo
    A flags 1 invoice \seen
    net heal
    A sent 1
    B merged 1
    B vanish 1 photo
    B uid 2 invoice
    B uid 3 photo
    B flags 2 invoice \seen
    B sent 2
    A merged 2
    A vanish 1 invoice
    A uid 2 invoice
    A uid 3 photo
    A flags 2 invoice \seen
    A next 4 live 2 retired 1 gone 0
    A live 2 invoice
    A live 3 photo
    B next 4 live 2 retired 1 gone 0
    B live 2 invoice
    B live 3 photo
    B moved 1 3 photo

Each answer begins with the node that gives it, or with `net` for the network.

1. During the split, A gives UID 1 to `invoice`, and B gives it to `photo`. A client of A marks `invoice`
   as seen. Then the network heals.
2. `sync A` sends a copy of all that A knows, which is called a *sync*. `A sent 1` says that this is sync
   number 1, and `recv 1` delivers it to B.
3. B merges it, and finds that two messages have UID 1. Neither may keep it, so that UID is *retired* for
   good. `B vanish 1 photo` says that UID 1 no longer names `photo`. The `uid` lines give both messages
   new UIDs, and the `flags` line shows that `invoice` has kept its flag.
4. `sync B` and `recv 2` carry the result back, and A makes the same moves.
5. `show` now gives the same answer at both nodes. The next message will get UID 4. Two UIDs are *live*,
   which means that each names a message, and one is retired. None is *gone*, which is what a UID becomes
   when a client removes its message with `expunge`.
6. A client of B that remembers UID 1 asks where its message went, with `follow B 1`. The answer is that
   `photo` has moved from 1 to 3.

[SPEC.md](SPEC.md) has all the events, answers and rules, and [NOTES.md](NOTES.md) has a few more details.

## Limits
- The mailboxes are only in memory. `crash` and `restart` simulate a crash, and nothing is kept once the
  program itself ends.
- A live feed needs a pipe. What's added to a file during the run is read, but the program doesn't wait
  for a file to grow: the input ends as soon as a read finds nothing more. A last line without its line
  feed is still an event, so a program that catches up with the writer can run half a line, such as
  `expunge A 1` for `expunge A 123`. The same can happen if a pipe's writer dies within a line.
- A client has to stay with one node, or else forget the UIDs that it has cached, and the email host has
  to see to that. In the example, UID 1 names `invoice` at A and `photo` at B until they merge. Even
  afterwards, `follow A 1` finds `invoice` and `follow B 1` finds `photo`. So a client that changes node
  and keeps its cache can expunge the wrong mail, for good.
- Changing flags uses memory that's never freed. A `flag` keeps about 90 bytes for each message that it
  acts on, even if the flag is already on, so use `without` to find just the mail that lacks it. An
  `unflag` keeps as much for each message that had the flag on, and nothing for the others.
- A merge that needs a UID above the maximum is refused. Retrying it may take as long as the merge
  itself, which is about 20 ms for 20,000 colliding UIDs.
- `recv` and `drop` can't name a number above 4294967295. Later syncs still answer `sent`, but can
  never be received or dropped, so nothing new passes between the nodes from then on.

## What's proved
`stet prove --thorough` proves the rules below, whatever events came before. Numbers such as P1 and R12
are those of SPEC.md. The rules are stated in the code, mainly on `Cluster.handle`, which handles each
event, on `State` and `Mailbox`, and in src/promises.stet.

These rules are about what a node holds. What it prints is proved only where "Answers" says so.

### Mail
- A UID is live exactly when the node knows of just one message that was given it, and that message isn't
  expunged (P1).
- At one node, a UID never comes to name other mail, and never comes back to life. A UID that becomes
  live is above all that the node had (P5).
- A node's UIDs have no gaps, and none is above the maximum. Each message that it knows is live there at
  exactly one UID, until it's expunged (R12).
- New mail is accepted while the node is up and has a UID left, and gets the next one. A repeated
  delivery changes nothing (R4, P6).
- A node forgets no mail. Mail is only expunged by an `expunge` of its live UID there, or by merging a
  sync that holds it as expunged. It then stays expunged (R5, P6).
- Only a node's own deliveries, expunges and merges change its mail, and only while it's up (R1).
- `crash` and `restart` change no mail, no flag and no sync that's on its way (R11).
- `follow` changes nothing (P12).

### Merges
- The network keeps a sync until it's dropped. However late or often it comes, it acts as a copy of all
  that the sender knew at the sending (R9).
- A merge is refused exactly when it needs a UID above the maximum, and then changes no mail or flag (P2).
- Otherwise it keeps both sides' records of which UIDs were given out and which mail was expunged. Mail
  that collisions have left with no UID gets the next ones, in the order of R6, and no other UID is given
  out (P3).
- After a merge, every message that either side had and neither expunged has a live UID (P4).
- A merge has only one possible outcome. If one side already has all the other's records of UIDs and
  expunges, the merge is never refused, and gives that side's mailbox (part of P7).

### Flags
Each `flag` event leaves a record on each message that it acts on, even if the flag was already on. That
record is called a *setting*, and `unflag` works by cancelling settings.
- A flag is on exactly while the node knows of a setting of it, and of no `unflag` that cancelled that
  setting. An `unflag` cancels just the settings that its node knew of (R14).
- At a node that's up, `flag` and `unflag` act on all the mail that's live at the UIDs given. They touch
  no other flag and no other message (R14).
- An `unflag` keeps no record for a message on which the flag is already off at that node. If it's off on
  all the mail given, nothing changes at all (P14).
- A merge adds the settings and cancellations that the sender knew at the sending, and a refused merge
  adds none. Nothing but `flag`, `unflag` and a merge changes a message's flags (R13, R15).
- A setting that a node knows as cancelled never counts there again, and a sync that brings nothing new
  changes no flag (P8). But a late sync can turn a cleared flag back on, if it brings a setting that the
  `unflag` didn't know of.
- If each node in turn merges the other's fresh sync, with no change in between, each message has the
  same flags at both (part of P9).
- Flags never change which mail is live, or at which UID (P10).

### Answers
- An accepted delivery gives the mail's live UID, and an `expunge` of a live UID names the mail removed.
- A merge lists exactly the UIDs that stop being live, and then exactly those that become live, each in
  ascending order (R8). Then comes one `flags` line for each live UID whose flags differ from before
  (R16). What a `flags` line says is only tested.
- A refused merge answers `overflow`. A `recv` that can't get through changes nothing. It answers `none`
  if there's no such sync, or else `cut` if the network is split, or else `down` (R10).
- At a node that's up, `follow` of a UID that was ever live there names that same message, and the UID
  at which it's live now. Once it's expunged there, the answer is `retired` or `gone` (P11, R18).

It's also proved that handling an event always ends and never panics, unless memory runs out or the
syncs reach 2^56. No rule rests on a check at run time.

## What's only tested
`stet test --thorough --scripts` runs the tests.
- All other answers are only tested, such as those to `fetch`, `show` and the five events about flags. So
  are the text of every `flags` line, the `A` or `B` that begins an answer, and the rule that new mail has
  no flags. Worked cases are in src/cases, and random runs are compared with a slow, plain version of the
  spec in src/model.tests.
- The same tests check that `follow` answers as `fetch` does at a node that's down, and for a UID that was
  never live there.
- It's only tested that the two nodes agree after a sync each way, as they do in the example (P7, P9).
  The merges are proved, but not that they add up to the whole promise. src/promises.tests checks P5 to
  P12 on random runs, from the answers that a client would see.
- Reading arguments and lines, printing, and the exit codes are tested in src/events.tests,
  src/main.tests and test/run.sh. That includes how ranges are read, and that case doesn't matter in flags.
- Tests check that the same bytes get the same answers from a growing file or a pipe, however they're
  divided (P13), and that it's an error if a file is cut short before it's all read. They're in
  src/input.tests, src/main.tests and test/changing_input.sh.
- test/large.sh runs large inputs, and src/growth.tests checks that the work keeps in step with the lines
  read and printed. The figures under "Limits" were measured by hand.
