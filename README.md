# las

Reads and writes LAS well logs, for a program in C. SPEC.md says what it's for.
