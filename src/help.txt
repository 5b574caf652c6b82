sc    a plain stitch   uses 1, makes 1
inc   an increase      uses 1, makes 2    (2 sc, inc) x6 uses 3 x 6 = 18,
dec   a decrease       uses 2, makes 1    and makes 4 x 6 = 24.
Each round has to use exactly what the last one made. Write 1000, not 1,000.
To test your own count, end with it: (2 sc, inc) x6 (24 sc), or just (24)

Six more stitches lie flat, fewer lean out, the same count climbs straight
up, and a lower one leans in. Green rounds are on the outline, and a ruffle
or a pucker never is. An inc on an inc is stacked, and three deep is a
corner. To stagger them, follow (3 sc, inc) x6 with (sc, inc, 3 sc) x6.

Tab      suggests a round, or evens out yours. Try 40 and Tab.
Up       brings back an earlier round. PgUp scrolls the pattern.
Ctrl-Z   takes a round back. Enter works it again.
Ctrl-X   drops all the rounds that you took back, if you press it twice.
Ctrl-T   changes the target jar, and keeps your rounds and measurements.
Ctrl-O   measures My jar. Give your gauge in cm or in, and the way around
         at 2 to 12 heights, from 0 up to the rim. They're saved for you.

My jar shows its real size at the top round. A round is on its outline
within 2 stitches of any part from half a round below to half a round above,
and Tab turns flat along a shoulder. It's finished once its mouth fits too.
