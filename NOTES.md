# Notes

## Open questions
None.

## What must always hold
1. A round joins my pattern only when Enter accepts it, even if it was suggested or waiting. It's
   accepted if, and only if, it uses exactly the stitches that the round before made, and keeps the
   rules for writing a round.
2. I never lose a round by accident. A worked round only leaves when I take it back. A refusal,
   measuring or one Ctrl-X by itself changes no round, whether worked or waiting.
3. What I saved comes back when I start again, whichever version saved it: the same stitches, worked
   and waiting, in the same order, and exactly the same measurements.
4. No file is overwritten that the program hasn't read as a pattern.
5. My saved pattern shows the correct count after every round, and its numbers run from 1 to my last
   round, with none skipped or covered twice.
6. A suggested round is always one that's accepted, and its increases or decreases are spread as
   evenly as whole stitches allow. No even round with that count makes fewer corners.
7. I'm told whenever my increases stack, and never when they don't.
8. From an empty pattern, Tab and Enter alone finish every jar, with every round on the outline, and
   with no ruffle or pucker.
9. My jar is never finished before a round fits its rim.

## Other rules

### Writing a round
- A count may come before or after its stitch, as in `2 sc`, `sc 2` or `sc x2`. Case doesn't matter,
  `[ ]` is `( )`, and `*` or `×` is `x`. Commas are optional, except where `sc 2 inc` could be read
  in two ways. A group can't hold another. Rounds are listed and saved in one tidy spelling.
- Round 1 may end with `in a magic ring`, `in ring` or `in mr`. No later round may.
- A closing count may be written as `(6)`, `(6 sts)` or `(6 sc)`. That last one is stitches instead
  if it's the whole round, follows a comma or isn't at the very end. So `6 sc (6 sc)` makes 6, but
  `6 sc, (6 sc)`, `6 sc (6 sc) (12)` and `6 sc (6 sc) in mr` make 12.
- The brackets of a group, or of a closing `(6 sc)`, needn't be of one kind. Those of `(6)` and
  `(6 sts)` have to be.
- A repeat follows its brackets. A repeat's sign that has nothing just before it to count, a doubled
  sign, or a loose number before a sign or a bracket, is refused and told how to write a repeat.
  That covers `2 sc x6`, `6 x (sc, inc)` and `6 (2 sc)`. Any other loose number, as in `sc, 12`, is
  missing its stitch.
- A thousands comma has one to three digits just before it, and three after. In a round it's
  refused, as in `1,200 sc`, unless each side is a count of its own, so `sc 1,100 sc` makes 101.
- The no-break spaces U+00A0 and U+202F are read as spaces, in the draft and anywhere in the file.
  Only plain spaces are written.

### Stacks and suggestions
- Either stitch of an increase can be stacked on, so the common `sc, inc, (2 sc, inc) x5, sc` after
  `(sc, inc) x6` is flagged. A flag never refuses a round.
- Evenness comes before staggering. Among even rounds with the fewest corners, a suggestion has the
  fewest stacks. It's flagged like any other. Decreases are staggered too, but are never flagged.
  Suggestions alone make each of the four fixed jars with nothing stacked.
- For Tab, digits alone are a count however large, with commas between all the thousands or with
  none, so `1,000` is one and `1,00` isn't. A count that's out of reach stays in the draft, and Tab
  says what the round can make.
- On My jar, Tab turns flat along a shoulder, and may pass over a ridge, a groove or a foot that's
  no more than a round thick.

### The outline, and finishing
- An outline runs straight from each measurement to the next, and straight up above the rim.
- The gauge gives the width of a stitch, and the height of a straight round. A leaning one climbs
  less.
- A ruffle or a pucker is drawn flat. Round 1 counts from nothing, so a ring of more than six
  ruffles, and is off the outline.
- Unless it ruffles or puckers, a round is on the outline if it's within 2 stitches of it, or widens
  a flat base that's still narrower than the jar's, even after a fold. A round that folds the base
  back in is judged by its distance, like any other. The distance is rounded to whole stitches
  first.
- On a fixed jar, that distance is taken at the round's own height. On My jar, it's from the nearest
  part between half a round below and half a round above. "Too wide" and "too narrow" give it.
- Where rounds share a cell of the picture, one that's off the outline gives it its color.
- A round is high enough once it's no more than half a round below the rim. That finishes a fixed
  jar, whatever its count. On My jar it also has to be within 2 stitches of the rim's own count. If
  it isn't, the coaching goes on, and Tab heads for that count, with halves rounded up.
- More rounds may be added to a finished jar, and leave it finished. A new target or new
  measurements judge the rounds afresh. The file's own "Fasten off." decides nothing, and is put
  right at the next change.

### Waiting rounds
- Ctrl-Z replaces whatever has been typed, as Tab does, and never suspends the program. A waiting
  round needn't fit the round before it until Enter is pressed.
- With no round waiting, Ctrl-X does nothing.
- A paste calls off Ctrl-X's question, as a key does. The mouse, a resize and a pause don't, and nor
  does a key that the program can't read, such as the keypad's 5 without Num Lock.

### Measuring
- The form opens with the current measurements, if there are any.
- A number in the form is digits with an optional point, as in `5`, `05`, `.5` or `5.50`. It has no
  sign, and `5.500` has too many decimals. Case and the spaces between the parts don't matter, as in
  `10CM`.
- If both fields are wrong, the form names the gauge. A jar that's too small or too large for the
  gauge is a mistake in the second field. A refusal leaves the cursor where it was.
- In the form, Ctrl-Z, Ctrl-X, Ctrl-T and Ctrl-O do nothing, and `?` shows the help.
- My jar is drawn in its real proportions, whatever the gauge. The real size is that of the top
  round, which is the draft if Enter would accept it. It has one decimal, with halves rounded up.
  Where no size is shown, a hint about Ctrl-O takes its place.

### The file's lines
- The measurements are saved even before round 1, as the form's two lines, with no needless zeros.
  They follow the legend, with a blank line on each side. Edited by hand, they may come in either
  order, anywhere between the title and the waiting rounds, and case and spaces don't matter in
  their labels. A repeated line, one without the other, or the title "My jar" with neither, is
  refused.
- How their stitches are grouped doesn't keep rounds from sharing a `Rnds` line. If just one is left
  over after a full line, it has a `Rnd` line. The screen lists each round, and Ctrl-Z takes back
  one.
- A `Rnds` line is read as if its shorthand were typed once for each round. So `Rnds 1-3: 6 sc`
  opens, though round 1 is then saved on its own line, and it's refused if it names the ring.
- A `Rnds` label has the next round's number, a plain hyphen and a greater number. As in a `Rnd`
  one, its case and spaces matter, and its numbers have no sign, comma or leading zero.
- If rounds are waiting, the file ends, after any "Fasten off.", with a blank line, the line
  `Taken back, to work again:`, and a line such as `- 6 inc` for each, next first. One that's edited
  by hand is refused if it isn't shorthand, is too large or ends with a wrong count. A right count
  or a ring is read, and isn't written back. No `Rnd` or `Rnds` line may follow that heading.

### Opening, saving and quitting
- A FILE that exists and isn't an ordinary file or a link to one, such as a pipe or a device, is
  named on standard error, and the exit code is 1. A link that leads nowhere is a missing file, and
  the first save makes its target.
- No file is made or rewritten until something changes.
- If a key causes an internal error, the program carries on. The screen says so, and that key is
  undone.
- If a save fails, or finds that another program has changed the file, the screen says so. The save
  is tried again at the next change and on quitting.
- If there are measurements, or any round is worked or waiting, quitting checks the file, and puts
  back one that's missing, even if the terminal was closed.
- If a save on quitting fails, or that check finds the file changed, the whole text is printed, and
  the exit code is 1. Otherwise it's 0 after Ctrl-Q, and 130 after Ctrl-C. After a signal, such as a
  closed terminal's, the program ends by that signal.
