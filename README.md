# Crochet a Jar by Numbers

This program teaches you to design your own crochet shapes, by showing how stitch counts become
curves. It runs in a terminal, where you type a pattern for a jar, one round at a time. It checks
your arithmetic, draws the wall as it climbs inside the jar's outline, and warns you of increases
that would stack into corners. Your pattern is saved as plain text, ready to crochet from.

## Make your first jar
Use a terminal of at least 80 columns by 24 rows, with a font that has Braille. From this project's
folder, build the program, and start it in a new, empty folder:

    stet build
    mkdir first-jar
    cd first-jar
    ../tmp/main

You'll see the outline of a honey pot, with a place to type below it. You can use three kinds of
stitch.

| Type | For | Stitches it uses | Stitches it makes |
|-|-|-|-|
| `sc` | a plain stitch, or single crochet | 1 | 1 |
| `inc` | an increase | 1 | 2 |
| `dec` | a decrease | 2 | 1 |

Round 1 is plain stitches in a loop of yarn, called a magic ring. Each later round has to use
exactly the stitches that the round before it made.

1. Type `6 sc`, and press Enter. That's round 1.
2. Type `6 inc`, and press Enter. It uses those 6 stitches, and makes 12.
3. Now make a mistake. Type `(sc, inc) x5`, which repeats the brackets five times, and press Enter.
   The program refuses it, and explains: "That uses 10 stitches, but the last round made 12".
4. Press Backspace, type `6`, and press Enter. This time the round is accepted.
5. Type `(inc, 2 sc) x6 (24)`, and press Enter. The `(24)` is your own count of the stitches that it
   makes, which the program checks.
6. Press Tab to have the next round suggested, and Enter to accept it. Do that 19 times in all. The
   program then says "It has 23 of 23 rounds on the outline, and no corners."
7. Press Ctrl-Q to quit. The folder now has your finished pattern, in `jar.txt`:

```
Crochet a Jar by Numbers: Honey pot

sc: one single crochet. inc: two in the same stitch. dec: two stitches joined into one.
The number that ends a round is how many stitches it makes.

Rnd 1: 6 sc in a magic ring (6)
Rnd 2: 6 inc (12)
Rnd 3: (sc, inc) x6 (18)
Rnd 4: (inc, 2 sc) x6 (24)
Rnd 5: (3 sc, inc) x6 (30)
Rnd 6: (5 sc, inc, 6 sc, inc, 2 sc) x2 (34)
Rnd 7: 4 sc, (inc, 6 sc) x4, inc, sc (39)
Rnd 8: (9 sc, inc, 3 sc) x3 (42)
Rnd 9: (8 sc, inc, 10 sc, inc, sc) x2 (46)
Rnd 10: (15 sc, inc, 7 sc) x2 (48)
Rnd 11: (4 sc, inc, 19 sc) x2 (50)
Rnd 12: 42 sc, inc, 7 sc (51)
Rnd 13: 51 sc (51)
Rnd 14: 24 sc, dec, 23 sc, dec (49)
Rnd 15: 12 sc, dec, 22 sc, dec, 11 sc (47)
Rnd 16: 7 sc, (dec, 14 sc) x2, dec, 6 sc (44)
Rnd 17: (9 sc, dec) x4 (40)
Rnd 18: (11 sc, dec) x3, sc (37)
Rnd 19: 6 sc, (dec, 7 sc) x3, dec, 2 sc (33)
Rnd 20: 10 sc, dec, 14 sc, dec, 5 sc (31)
Rnd 21: 17 sc, dec, 12 sc (30)
Rnd 22: 29 sc, inc (31)
Rnd 23: 4 sc, (inc, 9 sc) x2, inc, 6 sc (34)

Fasten off.
```

Run `../tmp/main` again to carry on with that pattern, or `../tmp/main vase.txt` to start another.

## The keys
The round that you're typing is called the draft, and the jar that you're aiming for is the target.

| Key | What it does |
|-|-|
| Enter | Adds the draft to the pattern, or tells you what to mend. |
| Tab | Suggests a round that follows the outline. If you've typed a number, such as `28`, it suggests a round that makes that many. If you've typed a round that Enter would accept, it evens that out. |
| Ctrl-Z | Takes back the last round, so that you can mend it or work it again. |
| Ctrl-X | Asks whether to drop the rounds that you took back. |
| Up, Down | Bring back earlier rounds to type over. |
| Page Up, Page Down | Scroll the pattern. |
| Ctrl-T | Changes the target. The four fixed jars are a honey pot, a jam jar, a ginger jar and a bud vase. My jar follows them, once you've measured it. |
| Ctrl-O | Opens the form for measuring your own jar. |
| ? | Shows the help. |
| Ctrl-Q, Ctrl-C | Quit the program. |

## Shaping a jar
A round with six more stitches than the last lies flat, which is how you make a base. With fewer
increases the wall leans out, with the same count it climbs straight up, and with decreases it leans
in. The screen tells you what count the outline needs next, and what your draft would do.

Rounds are green if they're on the outline, and yellow if they're off it. A round that changes the
count by more than six ruffles or puckers. It's accepted with a warning, but it's off the outline,
both in the picture and in the verdict that you get when the jar is finished.

An increase that's worked into an increase of the round below is stacked, unless that round is all
increases. A stack of three pulls the circle into a corner. The program flags both, so that you can
move your increases along.

## Mending an earlier round
Press Ctrl-Z until you reach the round. The rounds that you take back wait, even after you quit, and
the screen says how many there are. Each is offered in its turn, and Enter works it again.

If you don't want them, press Ctrl-X twice in a row, which also clears the draft. The first press
only asks, and any other key calls that off.

## Your own jar, in your own yarn
Ctrl-O opens a form with two fields. The first is your gauge, which is how many stitches and how
many rounds fill a length in your yarn. The second is the distance around your jar at several
heights.

    Gauge: 20 sts, 24 rnds per 10 cm
    Around at each height: 24 at 0, 26 at 2, 26 at 9, 21 at 10.5

Tab moves between the fields, and Esc closes the form with nothing changed. Enter makes "My jar" the
target, or says which field is wrong and why. These are the limits:

- The gauge's unit is `cm` or `in`, and the second field uses it too. Numbers are under 1,000, with
  two decimals at most, and the gauge's are above zero.
- Give 2 to 12 measurements. The heights start at 0 and keep rising, and the last is the rim.
- By your gauge, without rounding, each measurement has to be 6 to 300 stitches around, and the rim
  1 to 200 rounds high.

The real size of your work shows under the picture, as in "24.0 cm around, 3.3 cm high". A fixed jar
is finished when the wall reaches its rim, but My jar is only finished once its mouth fits too.

## The saved pattern
The file is saved after every change. It keeps your measurements whichever jar is the target, and it
says "Fasten off." once the jar is finished.

A round is straight if it makes the same count as the round before. Two or more straight rounds in a
row share a line, if they have the same stitches. One line covers 200 rounds at most:

    Rnd 8: (2 sc, inc, 4 sc) x6 (48)
    Rnds 9-32: 48 sc (48)

You may edit the file between runs, for instance to make that wall taller. Its rounds and
measurements are checked as if you'd typed them. If a line is wrong, or isn't part of a pattern, the
program names that line, leaves the file alone and exits with 1.

[NOTES.md](NOTES.md) has the finer rules, such as the other ways to write a round.

## What's proved
The compiler proves these rules for every input. The proofs are about what an action does once its
key has started it. Where text is read, they cover the spelling that the program saves, such as
`6 inc`, and a few that are close to it, such as `(sc,inc) x6`. They don't rule out a hang or an
internal error.

- **Accepting.** Round 1 is plain stitches, and each later round uses exactly the stitches that the
  one before made. Enter adds any such round, unless it makes more than 9,999 stitches, ends with a
  wrong count, or names the ring after round 1. A refusal changes nothing but the message.
- **Waiting.** A round that's taken back waits ahead of any others. Any round that you then add
  replaces the first that's waiting, even if it's a different one, and the next is offered. A first
  Ctrl-X only asks, and a second drops the waiting rounds and the draft, but no worked round.
- **Suggesting.** If any round could make the count that's wanted, Tab offers one that does, and
  Enter accepts it stitch for stitch. It's even: it never mixes increases with decreases, and every
  stretch of it has its fair share of them, rounded up or down. No even round with that count makes
  fewer corners. Tab never changes the pattern.
- **Flags.** A round is flagged exactly when it has a stacked increase, and flagged for corners
  exactly when a stack is three or more deep. The flag counts the corners, or else the stacked
  increases. There's a warning exactly when the top round is flagged. That's the draft if Enter
  would accept it, and otherwise the last round.
- **The outline.** The outline never asks you to change the count by more than six. A round that
  changes it by more is never judged to be on the outline.
- **Measuring.** Once its numbers are read, a jar is accepted if, and only if, it's within the
  limits above. Enter then makes it the target, and a refusal keeps what you typed. Opening the form
  or pressing Enter in it never changes a round, a waiting round or the draft. Changing the target
  keeps the measurements.
- **The pattern's text.** Its numbers run from 1 to the last round, with none skipped or covered
  twice. Each line has its first round's shorthand and the number of stitches that it makes. Rounds
  share a line only if they're straight and have the same stitches, and each line takes all that it
  can, up to 200. The waiting rounds follow, on a line each.
- **Reading it back.** The saved text gives the same target, the same measurements and the same
  stitches, worked and waiting, in the same order. So does that text with a line for every round.
- **Editing by hand.** The file is either refused, or read with just the rounds that its lines
  number, 200 at most from each. No waiting round is taken for a worked one.
- **Saving.** Only saving changes a file. The check before a save passes a file only if it's
  missing, already has the new text, or has a text that this run read as a pattern or began to
  write. If the last save failed, quitting saves again, or else exits with 1.

## What's only tested
These are tried on examples, and many on generated input too, so a rare case could still be wrong.

- **The keys and the screen.** Tests check that each key starts the right action, and what the
  screen then shows, including the picture and the wording of messages.
- **Accepting.** Tests try the other spellings, such as `inc x6` or a no-break space, and the
  reasons that are given for a refusal.
- **Waiting.** Tests check that another key calls off Ctrl-X's question.
- **Suggesting.** Tests check that Tab reads the count that you typed, avoids stacks that aren't yet
  corners, and staggers decreases.
- **The outline.** Tests check that its counts can be made, stay on it and reach the rim. They also
  cover the wall's shape, "too wide" and "too narrow", and a base that folds back in.
- **Finishing.** Tests check when a jar is finished, its verdict, and when the file says
  "Fasten off."
- **Measuring.** Tests cover other spellings such as `10cm`, the reasons for a refusal, the form's
  other keys and the real size.
- **Reading it back.** Tests check that the title, the legend and the spelling are still those that
  earlier versions wrote, and that just opening such a file doesn't change it.
- **Editing by hand.** Tests check that a good edit opens, that a wrong count or bad measurements
  are refused, and that a refusal names the right line.
- **Saving.** Tests check that every change is saved, that each save goes through the check, and
  that the next run starts from what was read. They check that quitting puts back a deleted file, or
  prints a pattern that isn't in its file. They include crashes, a failing disk, signals, another
  program's changes and two runs on one file.
- **The built program.** Scripts run it on a terminal, with the largest rounds, the largest jar, a
  terminal that's closed, and links, pipes and devices in place of the file.

To check all of this yourself, run `stet prove --thorough` and `stet test --thorough --scripts`.
