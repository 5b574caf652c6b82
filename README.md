# Crochet a Jar by Numbers

A pattern-writing exercise for the terminal. You type each round in crochet shorthand, and it checks
your arithmetic, draws the wall climbing inside a jar's outline, and flags increases that would
stack into corners. The pattern is saved as plain text after every change.

    stet build
    tmp/main              # starts jar.txt, or carries on with it
    tmp/main vase.txt     # another pattern

It looks best at 80 by 24 or larger, in a font that has Braille. Try these, with Enter after each:

    6 sc
    inc x6
    (sc, inc) x6
    (inc, 2 sc) x6 (24)

`sc` is a plain stitch, `inc` makes two from one, and `dec` joins two. A count in brackets at the
end is optional, and has to be right.

| Key | What it does |
|-|-|
| Enter | Adds the round, if it uses exactly the stitches that the last one made |
| Tab | Suggests a round that follows the outline. After a number, such as `28`, it suggests one that makes that many. After a round of your own, it evens that out |
| Ctrl-Z | Takes back the last round, to mend it or to work it again with Enter |
| Up, Down | Bring back earlier rounds to type over |
| Page Up, Page Down | Scroll the pattern |
| Ctrl-T | Changes the target: a honey pot, a jam jar, a ginger jar or a bud vase |
| ? | Shows the help |
| Ctrl-Q, Ctrl-C | Quit |

## What's proved
- In every pattern, each round after the first uses exactly the stitches that the one before made.
  Such a round is always accepted, unless it ends with a wrong count or names the ring. A refused
  round changes nothing in the pattern. Reading what you typed as stitches is only tested.
- A suggested round after the first uses exactly the last round's stitches, makes the count that was
  asked for, and never mixes increases with decreases. Every stretch of it has its fair share of
  them, rounded up or down. That its groups stand for those same stitches is checked on every call.
  Turning the groups into text is only tested.
- The pattern's text has a line for each round, in order, which ends with the number of stitches
  that the round makes. Writing those lines to the file and reading them back are only tested.

## What's only tested
The flags on stacked increases are compared with a plain model. Choosing a count and staggering a
suggestion, the wall's shape, the screen and the keys are tested by example and on generated input.
Saving is tested with crashes, a failing disk and two runs on one file.
