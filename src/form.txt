Give the gauge in cm or in, and measure the jar in the same unit. Take 2 to
12 measurements, from height 0 up to the rim. Each has to come to 6 to 300
stitches around, and the rim to 1 to 200 rounds high.

Tab changes field. Enter accepts. Esc closes, and changes nothing.
