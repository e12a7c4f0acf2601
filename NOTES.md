# Notes

## Rules that must always hold
1. A UID that a node told me names one message never names another there, and new mail always appears
   above every UID that I've seen there (P1, P3, P5).
2. Mail that a node accepted is never lost. Until someone expunges it, it's there exactly once, after
   any merge, crash or restart (P4, P6, R12).
3. Mail that I expunged never comes back, at that node or once the other has merged it (P3, R4).
4. No UID is above the maximum. A merge is refused only if it needs one, and then nothing changes (P2).
5. Once each node has merged the other's fresh state, they show the same mail with the same flags, and
   late or repeated syncs don't disturb that (P7, P9).
6. A flag that I set stays on my message, wherever it moves, until it's cleared at a node that knew of
   my setting. A cleared setting never comes back, however late or often a sync arrives. No flag ever
   moves, removes or brings back mail (P8, P10).
7. Clearing a flag that's already off changes nothing, and keeps nothing (P14).
8. While my message is live, one `follow` finds it from any UID at which I've seen it at that node. It
   only looks, and never leads me to the other mail that claimed that UID (P11, P12, R18).
9. The same bytes give the same answers, from a file or a pipe, however they're divided as they arrive
   (P13).

## Other rules that a user would notice
- Only a line feed ends a line. An event with a tab, a carriage return or a byte-order mark is refused,
  so a file with CR LF line ends stops at its first event.
- A comment may hold any bytes, even ones that aren't UTF-8.
- If standard input can't be read, or is a file that's cut short before all that it held was read, the
  program prints `can't read the input: …` and exits with 2. The half line at the cut isn't run.
- If the output goes to a pipe and its reader leaves, the program ends with 141. If output is lost
  otherwise, it stops, prints `can't write the output: …` and exits with 101, even if a later line is bad.
