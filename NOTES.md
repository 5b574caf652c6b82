# Notes

## Open questions
- **How large may a round be?** The spec gives no limit. Each stitch is worked out, so a slip such
  as `99999999999 sc` would use up the memory. A round that makes more than 9,999 stitches, which is
  a jar some 16 m across, is refused with a message.
- **What does round 1 use?** It has no previous round. It's worked into a magic ring, which takes
  any number of plain stitches, and no increases or decreases.
- **When does a stack make a corner?** An increase that's worked into an increase of the round just
  below is flagged as stacked, and a third on top is flagged as a corner. Nothing stacks on a round
  of increases alone, since that's the same all the way around. A flag never refuses a round.

## What must always hold
1. My round is accepted if, and only if, it uses exactly the stitches that the round before made.
2. A refused round changes nothing that I've already made.
3. A suggested round is always one that's accepted, and its increases or decreases are spread as
   evenly as whole stitches allow.
4. My saved pattern shows the correct count after every round.
5. I'm told whenever my increases stack, and never when they don't.
6. I don't lose an accepted round, and no file is overwritten that the program hasn't read as a
   pattern.
