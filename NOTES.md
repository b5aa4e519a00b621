# Notes

## Open questions about the spec
- **Is a tie between two numbers that depend on no chosen measurement a kink?** We say no, and don't flag it. No chosen measurement can tip such a comparison, and every counted loop ends on one, so flagging them would bury the real kinks.
- **What is "influence", when measurements have different units?** We give each measurement a step, which is the change that the shaper would consider (1 unless it's given). Influence is the size of sensitivity times step.
- **Does "a program built by calls" mean calls to the package, or calls inside the program?** We offer both. There's no text form of a program.

## Rules that must always hold
1. Recording never changes a computed value, by so much as a bit.
2. A sensitivity is the true rate at which the output moves with the measurement, along the path that the run took.
3. Work that depends on no chosen measurement adds nothing to the tape, and other work adds only a few bytes.
4. A measurement that an output doesn't use has a sensitivity of exactly zero.
5. If a chosen measurement could tip a comparison that landed exactly on a tie, I'm told.
6. The ranking has every chosen measurement once, with the most influential first.
7. A change that's suggested to me adds volume, and moves the balance point no more than I allowed.
