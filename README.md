# Crochet a Jar by Numbers

A pattern-writing exercise for the terminal. You type each round in crochet shorthand, and it checks
your arithmetic, draws the wall climbing inside a jar's outline, and flags increases that would
stack into corners. The pattern is saved as plain text after every change.

    stet build
    tmp/main              # starts jar.txt, or carries on with it
    tmp/main vase.txt     # another pattern

It looks best at 80 by 24 or larger, in a font that has Braille. Try these, with Enter after each:

    6 sc
    inc x6
    (sc, inc) x6
    (inc, 2 sc) x6 (24)

`sc` is a plain stitch, `inc` makes two from one, and `dec` joins two. A count in brackets at the
end is optional, and has to be right. Write it as `(24)`, `(24 sts)` or `(24 sc)`. That last one is
still 24 stitches if it's the whole round or follows a comma, so `6 sc (6 sc)` makes 6, but
`6 sc, (6 sc)` makes 12.

A repeat follows its brackets, as in `(2 sc) x6`, and a count in a round has no thousands comma, as
in `1200 sc`. So `2 sc x6`, `6 x (sc, inc)` and `1,200 sc` are refused, and you're told what to mend.

A round that changes the count by more than six ruffles or puckers. It's accepted with a warning, but
on any jar it's off the outline, in the picture's colors and in the final verdict. A flat base is on
the outline while it spreads toward the jar's, but a round that folds it back in is judged by its
distance, like any other.

Rounds that you take back wait to be worked again, and each is offered in its turn. The screen says
how many are waiting. They're saved at the end of the file, so they're still there after you quit.

| Key | What it does |
|-|-|
| Enter | Adds the round, if it uses exactly the stitches that the last one made |
| Tab | Suggests a round that follows the outline. After a number, such as `28` or `1,000`, it suggests one that makes that many. After a round of your own, it evens that out |
| Ctrl-Z | Takes back the last round, to mend it or to work it again with Enter |
| Ctrl-X | Asks first. If the very next key is Ctrl-X too, it drops all the waiting rounds, and clears the draft. Any other key calls that off. With none waiting, it does nothing |
| Up, Down | Bring back earlier rounds to type over |
| Page Up, Page Down | Scroll the pattern |
| Ctrl-T | Changes the target: a honey pot, a jam jar, a ginger jar, a bud vase, or My jar once you've measured it |
| Ctrl-O | Opens the form for measuring your own jar |
| ? | Shows the help |
| Ctrl-Q, Ctrl-C | Quit |

## Straight walls
A round is straight if it makes the same count as the round before, so round 1 never is. In the saved
pattern, two or more straight rounds in a row share a line, with the first one's shorthand:

    Rnd 8: (2 sc, inc, 4 sc) x6 (48)
    Rnds 9-32: 48 sc (48)

They only share it if their stitches are the same, so `inc, dec, 45 sc` isn't lost among plain rounds.
A wall of more than 200 rounds takes several lines. The screen still lists each round, and Ctrl-Z
takes back just one.

You may write or edit a `Rnds` line by hand, such as to make the wall taller. Its first number is the
next round's, and its last is greater, with just a plain hyphen between them. It covers 200 rounds at
most, and its shorthand and count are checked as if you'd typed them for each. Otherwise it's refused
by its line number. A file with a line for every round still opens, and stays as it is until you
change something.

## Your own jar, in your own yarn
Ctrl-O opens a form with two fields, and your current measurements if you have any:

    Gauge: 20 sts, 24 rnds per 10 cm
    Around at each height: 24 at 0, 26 at 2, 26 at 9, 21 at 10.5

Tab moves between them, and Esc closes the form with nothing changed. Enter makes "My jar" the
target, or says which field is wrong and why. Your rounds, waiting rounds and draft don't change.

- The gauge's unit is `cm` or `in`, and the second field uses it too. Case and extra spaces don't
  matter. Numbers are under 1,000, with two decimals at most, and the gauge's are above zero.
- Give 2 to 12 measurements. Heights start at 0 and strictly rise, and the last is the rim.
- By your gauge, without rounding, each measurement has to be 6 to 300 stitches around, and the rim
  1 to 200 rounds high.

**The outline** runs straight from each measurement to the next, and straight up above the rim. Your
gauge says how wide a stitch is, and how tall a round that climbs straight up is. A leaning round
climbs less, and six increases or decreases lie flat.

Real jars have sharp shoulders, so a round is on this outline if it's within 2 stitches of any part
of it from half a round below to half a round above. "Too wide" and "too narrow" count from the
nearest such part. Tab follows the outline, changing the count by six at most, and turns flat along
a shoulder.

**My jar is finished** once some round is no more than half a round below the rim, and is within 2
stitches of the rim's own count. Later rounds leave it finished. If the wall is high enough but the
mouth doesn't fit yet, the coaching goes on, and Tab heads for the rim's count, with halves rounded
up. New measurements judge your rounds afresh, so "Fasten off." may come or go.

**The real size** at the top round shows under My jar, as in "24.0 cm around, 3.3 cm high". The top
round is the draft, if Enter would accept it.

**The measurements are kept** whichever jar is the target, even before round 1. They're saved as the
two lines above, between the legend and the rounds. If you edit those by hand, they're checked as if
you'd typed them. A bad or repeated line, one without the other, or the title "My jar" with neither,
is refused by its line number.

## What's proved
These gaps apply to all the rules below:

- The proofs cover what an action does. That the right key starts it, and that the screen shows its
  result, is only tested.
- Reading is proved for the spelling that the program saves, such as `6 inc`. Any other that you type
  or put in the file, such as `inc x6`, `10cm` or a no-break space, is only tested.
- The proofs don't rule out a hang or an internal error. If a key causes such an error, the screen
  says so and that key is undone.

The rules:

- **Accepting.** Round 1 is plain stitches, and each later round uses exactly the stitches that the
  one before made. Enter adds any such round, unless it makes more than 9,999 stitches, ends with a
  wrong count, or names the ring after round 1. A refusal changes nothing but the message.
- **Waiting.** A round that's taken back waits ahead of any others. Any round that you then add
  replaces the first that's waiting, even if it's a different one, and the next is offered. A first
  Ctrl-X only asks, and a second drops the waiting rounds and the draft, but no worked round. That
  any other key in between calls it off is only tested.
- **Suggesting.** If any round could make the count that's wanted, Tab offers one that does, and
  Enter accepts it stitch for stitch. It's even: it never mixes increases with decreases, and every
  stretch of it has its fair share of them, rounded up or down. No even round with that count makes
  fewer corners. Tab never changes the pattern. Reading the count that you typed, avoiding stacks
  that aren't yet corners, and staggering decreases are only tested.
- **Measuring.** Once its numbers are read, a jar is accepted if, and only if, it's within the
  limits above. Enter then makes it the target, and a refusal keeps what you typed. Opening the form
  or pressing Enter in it never changes a round, a waiting round or the draft. Changing the target
  keeps the measurements. The reasons for a refusal and the form's other keys are only tested.
- **Following the outline.** The outline never asks you to change the count by more than six, so it
  never asks for a ruffle or a pucker. A round that does either is never judged to be on the outline.
  The rest is only tested: that the outline's counts can be made, stay on it and reach the rim, when
  a jar is finished, a folded base, "too wide" and "too narrow", the verdict, and the real size.
- **Flags.** A round is flagged exactly when it works an increase into an increase of the round
  below, unless that round is all increases. It's flagged for corners exactly when a stack is three
  or more deep. The flag counts the corners, or else the stacked increases. The warning follows the
  draft's flag if Enter would accept the draft, and otherwise the last round's. Its wording is only
  tested.
- **The pattern's text.** Its numbers run from 1 to the last round, with none skipped or covered
  twice. Each line has its first round's shorthand and the number of stitches that it makes. Rounds
  share a line only if they're straight and have the same stitches, and each line takes all that it
  can, up to 200. The waiting rounds follow, on a line each. Whether it says "Fasten off." is only
  tested.
- **Reading it back.** The saved text gives the same target, the same measurements and the same
  stitches, worked and waiting, in the same order. So does that text with a line for every round.
  That earlier versions wrote the same title, legend and spelling is only tested.
- **Editing by hand.** The file is either refused, or read with just the rounds that its lines
  number, 200 at most from each. No waiting round is taken for a worked one. It's only tested that a
  good edit opens, that a wrong count or bad measurements are refused, and that a refusal names the
  right line.
- **Saving.** Only saving changes a file. The check before a save passes a file only if it's
  missing, already has the new text, or has a text that this run read as a pattern or began to
  write. If the last save failed, quitting saves again, or else exits with 1. It's only tested that
  every change is saved, that each save goes through that check, and that the next run starts from
  what was read. So is putting back a deleted file on quitting, or printing a pattern that isn't in
  its file.

## What's only tested
- The other spellings are generated, and compared with the stitches and the count that were meant.
  A misplaced repeat or a thousands comma is put into them too, to check the reason for the refusal.
- Which key does what, what the screen shows and the wall's shape are tested by example and on
  generated input. The flags are also compared with a plain model, and Tab's round with every other
  even round.
- Tab's counts are followed to the rim of generated jars, from an empty pattern and from a wall that
  has strayed. The distance from My jar's outline, when it's finished and the real size are compared
  with plain models.
- The file is compared with plain lists of measurements and of worked and waiting rounds after each
  change, through restarts, crashes and failed saves. Saving is also tested with signals, another
  program's changes and two runs on one file.
- That opening and quitting leaves a file with a line for every round as it was is tested by example.
- Scripts run the built program on a terminal, with the largest rounds, the largest jar, a terminal
  that's closed, and links, pipes and devices in place of the file.
