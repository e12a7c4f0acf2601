# Notes

## Open questions about the spec
None.

## Rules that must always hold
1. A UID that a node told me names one message never names another there (P1, P5).
2. Mail that a node accepted is never lost. Until someone expunges it, it's there exactly once, after
   any merge, crash or restart (P4, P6, R12).
3. New mail always appears above every UID that I've seen at that node (P3, P5).
4. Mail that I expunged never comes back, at that node or once the other has merged it (P3, R4).
5. No UID is above the maximum. A merge is refused only if it needs one, and then nothing changes (P2).
6. Once each node has merged the other's fresh state, they show the same mailbox, and late or
   repeated messages don't disturb it (P7).
7. A flag that I set stays on my message, wherever it moves, until it's cleared at a node that knew of
   my setting. A cleared setting never comes back, however late or often a sync arrives (P8).
8. After the exchange of rule 6, both nodes show the same flags (P9).
9. Flags never change which mail is live, or at which UID (P10).
10. While my message is live, one `follow` finds it from any UID at which I've seen it at that node. It
    never leads me to the other mail that claimed that UID (P11, R18).
11. `follow` changes nothing (P12).
12. The same bytes give the same answers, from a file or a pipe, however they're divided as they arrive
    (P13).
13. Clearing a flag that's already off changes nothing, and keeps nothing (P14).

## Other rules that a user would notice
- Only a line feed ends a line, and only spaces part words. So an event with a tab, a carriage return or
  a byte-order mark is refused, and a file with CR LF line ends stops at its first event.
- A comment may hold any bytes, even ones that aren't UTF-8.
- `--help` and `--max-uid=N` are malformed arguments, like any other.
- If standard input can't be read, the program prints `can't read the input: …` and exits with 2.
  So it does if a file is cut short before all that it held was read. The half line at the cut isn't run.
- If the output goes to a pipe and its reader leaves, the program ends with 141. If output is lost
  otherwise, it stops, prints `can't write the output: …` and exits with 101, even if a later line is bad.
