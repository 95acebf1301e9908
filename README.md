# homerange

A library for C that spreads an animal's time between collar fixes over a grid with Brownian bridges, and outlines its ranges. SPEC.md has the brief, and NOTES.md the rules.
