# Crochet a Jar by Numbers

A pattern-writing exercise for the terminal. SPEC.md says what it's to do.
