# Notes

## Open questions about the spec
None.

## Rules that must always hold
1. A UID that I was told names one message never names another (P1, P5).
2. Mail that a node accepted is never lost. Until someone expunges it, it's there exactly once, after
   any merge, crash or restart (P4, P6, R12).
3. New mail always appears above every UID that I've seen (P3, P5).
4. Mail that I expunged never comes back (P3, R4).
5. No UID is above the maximum. A merge is refused only if it needs one, and then nothing changes (P2).
6. Once each node has merged the other's fresh state, they show the same mailbox, and late or
   repeated messages don't disturb it (P7).
