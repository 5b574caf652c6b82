# Reviews

## 2027-01-08, at acfec02
I found one small bug, and no wrong count, panic or unannounced loss of a worked round.

### What I tried, on the built program
- 150 random sessions with restarts, each file compared with a separate model of the rounds.
- Tab alone on 200 random measured jars, and on 160 with a ridge or groove 1 to 2 rounds thick.
- 60 files saved by the version before `Rnds` lines, bad `Rnds` lines, and walls of 200 to 10,000
  rounds. The slowest run, with 201 rounds of 9,999 stitches, took 2 s.
- A file cut at every byte, doubled, blank, with CRLF or a byte-order mark, in UTF-16, changed during
  a run, and shared by two runs. Odd file names, pipes and a closed terminal.
- Odd shorthand, pastes, Up mixed with Ctrl-Z, the help over the form, and small screens.

### Bugs
1. **A count with a thousands comma is refused for a false reason.** In an empty folder, type
   `1,000`. The screen says "Add a stitch, or press Tab for a round that makes 1000." Add ` sc`, and
   press Enter. It should be accepted like `1000 sc`, since that's what the screen asked for, or else
   be refused for its comma. The program says "Not accepted. A count has to be from 1 to 9,999.",
   which it is. For `1,200 sc` it says "A stitch is missing: sc, inc or dec." Nothing is lost.

### For the owner to decide
Each of these follows README.md and NOTES.md, but could hurt a user.

1. **Should Ctrl-X ask first, or be undoable?** Finish the tin (`20 sts, 24 rnds per 10 cm`, and
   `24 at 0, 24 at 10`), press Ctrl-Z 26 times, and slip onto Ctrl-X beside it. All 26 rounds leave the
   screen and the file at once, for good.
2. **Should there be a way to insert a round?** Enter `6 sc`, `6 inc` and `(sc, inc) x6`. Press Ctrl-Z,
   and enter `12 sc` instead. The waiting `(sc, inc) x6` is gone, though it would still fit.
3. **Is a jar finished if its mouth is the wrong size?** With the tin's gauge, measure
   `24 at 0, 24 at 10, 12 at 10.2`. Tab and Enter make the plain tin, with no decrease, and fasten off
   at 24.0 cm around, twice the rim's 12. The screen says "32 of 32 rounds on the outline". With the
   rim at 10.6, they stop at 32 stitches, where it needs 24.
4. **Should a pattern that can't be saved go to a spare file?** Open the tin, add a blank line to its
   file from elsewhere, and enter a round. The screen says "Not saved". Close the terminal, and the
   round is lost, since there's nowhere to print it.
5. **How should a round of increases alone be flagged?** After `6 sc`, `6 inc` and `(sc, inc) x6`,
   `18 inc` warns "One more layer would make a corner", but that layer, `(2 sc, inc) x12`, has no flag.
   After `(2 sc, inc) x6` instead, `24 inc` is told "Stagger them", which can't be done.
6. **Should straight rounds with different stitches, or more than 200, share a line?** These are
   NOTES.md's two open questions. I tried both: they take several lines, where the ticket says one,
   and every round comes back.
