# Reviews

## 2027-01-08, at acfec02
I found one small bug, and no wrong count, panic or unannounced loss of a worked round.

### What I tried, on the built program
- 150 random sessions with restarts, each file compared with a separate model of the rounds.
- Tab alone on 200 random measured jars, and on 160 with a ridge or groove 1 to 2 rounds thick.
- 60 files saved by the version before `Rnds` lines, bad `Rnds` lines, and walls of 200 to 10,000
  rounds. The slowest run, with 201 rounds of 9,999 stitches, took 2 s.
- A file cut at every byte, doubled, blank, with CRLF or a byte-order mark, in UTF-16, changed during
  a run, and shared by two runs. Odd file names, pipes and a closed terminal.
- Odd shorthand, pastes, Up mixed with Ctrl-Z, the help over the form, and small screens.

### Bugs
1. **A count with a thousands comma is refused for a false reason.** In an empty folder, type
   `1,000`. The screen says "Add a stitch, or press Tab for a round that makes 1000." Add ` sc`, and
   press Enter. It should be accepted like `1000 sc`, since that's what the screen asked for, or else
   be refused for its comma. The program says "Not accepted. A count has to be from 1 to 9,999.",
   which it is. For `1,200 sc` it says "A stitch is missing: sc, inc or dec." Nothing is lost.

### For the owner to decide
Each of these follows README.md and NOTES.md, but could hurt a user.

1. **Should Ctrl-X ask first, or be undoable?** Finish the tin (`20 sts, 24 rnds per 10 cm`, and
   `24 at 0, 24 at 10`), press Ctrl-Z 26 times, and slip onto Ctrl-X beside it. All 26 rounds leave the
   screen and the file at once, for good.
2. **Should there be a way to insert a round?** Enter `6 sc`, `6 inc` and `(sc, inc) x6`. Press Ctrl-Z,
   and enter `12 sc` instead. The waiting `(sc, inc) x6` is gone, though it would still fit.
3. **Is a jar finished if its mouth is the wrong size?** With the tin's gauge, measure
   `24 at 0, 24 at 10, 12 at 10.2`. Tab and Enter make the plain tin, with no decrease, and fasten off
   at 24.0 cm around, twice the rim's 12. The screen says "32 of 32 rounds on the outline". With the
   rim at 10.6, they stop at 32 stitches, where it needs 24.
4. **Should a pattern that can't be saved go to a spare file?** Open the tin, add a blank line to its
   file from elsewhere, and enter a round. The screen says "Not saved". Close the terminal, and the
   round is lost, since there's nowhere to print it.
5. **How should a round of increases alone be flagged?** After `6 sc`, `6 inc` and `(sc, inc) x6`,
   `18 inc` warns "One more layer would make a corner", but that layer, `(2 sc, inc) x12`, has no flag.
   After `(2 sc, inc) x6` instead, `24 inc` is told "Stagger them", which can't be done.
6. **Should straight rounds with different stitches, or more than 200, share a line?** These are
   NOTES.md's two open questions. I tried both: they take several lines, where the ticket says one,
   and every round comes back.

## 2027-01-08, at f9558a5
A second look, where the review above didn't go. I found one more misleading refusal, and no wrong
count, panic or lost round. The code hasn't changed, so that review's bug and questions still stand.

### What I tried, on the built program
- 200 runs killed while saving, each then reopened with all its rounds. A real failed write, a
  missing or renamed folder, a link pointed elsewhere, redirected output, and six signals.
- Tab after hand-made stacks in 200 sessions, against a model of the fewest corners and stacks. Tab on
  200 jars that only widen or only narrow, where it never zigzagged.
- The mouse, resizing during a run, unused control keys, keys behind the help, a 1 MB paste, paging
  through long rounds at six sizes, and typing on a jar of 596 rounds, at about 12 ms a key.
- Shorthand as printed patterns write it, the form's limits and decimal commas, and more hand edits.
- In a model only, Tab reached each fixed jar's rim from every count under 70, at every height tried.
- Not tried: a file that I may not write, since I ran as root.

### Bugs
1. **A repeat in an unknown form is refused for a missing stitch.** Enter `6 sc` and `6 inc`, and then
   `2 sc x6` or `6 x (sc, inc)`. Each means a round that uses all 12, so it should be accepted, or else
   be told how a repeat is written. The program says "Not accepted. A stitch is missing: sc, inc or
   dec." None is missing, and the learner isn't told what to mend. Nothing is lost.

### For the owner to decide
Each of these fits README.md and NOTES.md, but could hurt a user.

1. **Should a closing `(18 sc)` be a count?** Printed patterns often end a round that way, but it's
   read as more stitches. `6 sc (6 sc)` is accepted as round 1, and saved as
   `6 sc, 6 sc in a magic ring (12)`. In a hand-edited file, that happens with no warning. After
   `6 sc` and `6 inc`, a correct `(sc, inc) x6 (18 sc)` is told that it uses 30, which is 18 too many.
2. **Should a ruffle count against the finished jar?** Enter `6 sc`, `6 inc` and `12 inc`, and finish
   with Tab and Enter. The ruffle is only mentioned while it's the draft. The list has no flag for it,
   and the verdict is a green "It has 22 of 22 rounds on the outline, and no corners."
3. **Should a wall with rounds above it be easier to make taller?** Finish the jam jar with Tab, and
   change `Rnds 10-17` to `10-20`. The file is refused at line 16, until all five later lines are
   renumbered by hand. The ticket's tin doesn't show this, since its wall comes last.
4. **Should Tab keep a round that's nearly right?** After `6 sc` and `6 inc`, type
   `2 sc, inc, sc, inc, 3 sc, dec, inc`, which is one stitch short. The help says that Tab "evens out
   yours", but it puts `(sc, inc) x6` in its place, and no key brings the typed round back.
5. **Should `(sc 1 inc 1) x6` need a comma?** It's refused for one, though it has just one reading,
   since `1 inc 1` isn't shorthand. NOTES.md can be read as allowing it.
