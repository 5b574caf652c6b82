sc    a plain stitch   uses 1, makes 1
inc   an increase      uses 1, makes 2
dec   a decrease       uses 2, makes 1

Each round has to use exactly what the last one made.
(2 sc, inc) x6 uses 3 x 6 = 18, and makes 4 x 6 = 24.
To test your own count, end with it: (2 sc, inc) x6 (24)

The change in the count is the slope of the wall. Six more lies
flat, fewer than that leans out, the same climbs straight up,
and a lower count leans in. Green rounds are on the outline.

An inc on top of an inc is stacked, and three deep is a corner.
To stagger them, follow (3 sc, inc) x6 with (sc, inc, 3 sc) x6.

Tab      suggests a round, or evens out yours. Try 40 and Tab.
Up       brings back an earlier round. PgUp scrolls the pattern.
Ctrl-Z   takes a round back. Enter works it again.
Ctrl-X   drops all the rounds that you took back.
Ctrl-T   changes the target jar, and keeps your rounds.
