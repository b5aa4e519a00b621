# Notes

## Open questions about the spec
- **May work that depends on no chosen measurement cost other work its discount?** It gets no entry and stores no number, in a batch or outside one. But a batch's tape is short because up to 64 passes share an entry, and in two cases such work breaks up that sharing, so `tape_bytes` still rises. It can keep a loop out of batches, as a `store` or a very long inner loop does, and the loop then has the plain tape: one such `store` takes a million-term sum from 652 bytes to 14 MB. Or it can make neighboring passes do an inner loop's live work at different turns, and an entry in the one batch that's being swept then takes up to 4 bytes for each live operation. If rule 3 forbids even that, it isn't met there. The only full cure that we found is the plain tape, which is 6 GB for the largest board.
- **Should a try's calls count against its limit?** Only loop passes do, since any try has to be allowed ten times the unchanged run's passes, plus a million. Functions can't recurse, so a try always ends. But forty functions that each call the one before twice make a trillion calls with no loop, and `suggest` waits for them if a change turns on a branch that leads there.
- **Does the whole tape have to exist at once?** We say no. Every operation is recorded and read backward in one sweep, but a long loop's tape is made again a batch at a time as the sweep reaches it, which is faster and far smaller.
- **Is a tie between two numbers that depend on no chosen measurement a kink?** We say no, and don't flag it. No chosen measurement can tip such a comparison, and every counted loop ends on one, so flagging them would bury the real kinks.
- **What is "influence", when measurements have different units?** We give each measurement a step, which is the change that the shaper would consider (1 unless it's given). Influence is the size of sensitivity times step.
- **Does "a program built by calls" mean calls to the package, or calls inside the program?** We offer both. There's no text form of a program.

## Rules that must always hold
1. Recording never changes a computed value, by so much as a bit.
2. A sensitivity is the true rate at which the output moves with the measurement, along the path that the run took.
3. Work that depends on no chosen measurement adds nothing to the tape, and other work adds only a few bytes.
4. A measurement that an output doesn't use has a sensitivity of exactly zero.
5. If a chosen measurement could tip a comparison that landed exactly on a tie, I'm told. Dependence stops at `floor` and at a branch's test. Their own ties are flagged, but a later tie that a measurement reaches only through one of them isn't.
6. The ranking has every chosen measurement once, with the most influential first.
7. A change that's suggested to me adds volume, and moves the balance point no more than I allowed.
8. Apart from the tape's size, no answer depends on whether a loop ran in batches, and none depends on the processor or the number of cores.
9. A program that finishes uses only handles that belong to its builder. A handle is a value, variable, array, function or condition.
10. `suggest` ends whenever the unchanged program does.
11. Swapping the operands of a `min` or `max` that lands on a tie never hides a later tie, or the gain from a measurement that tips it.

## Other rules
- At a tie, the slope is that of the path that the run took. `min` and `max` follow their first operand, `abs` slopes upward, and `floor` is flat.
- A kink is also flagged when `floor` is given a whole number, when a loop's index reaches its count exactly, when an array's index moves with a chosen measurement, and when an operation has no finite slope, as the square root of 0 does. Each has to involve a chosen measurement.
- Each instruction gets one kink for each cause, with a count. A kink is flagged even if no output uses that work, and it doesn't say which measurements it affects.
- The result of `min` or `max` depends on both operands at a tie, so later ties on it are flagged and later work on it is taped, even where its slope is zero. Otherwise it depends only on the operand that it followed.
- In the sweep, zero times an infinite or NaN slope is zero.
- Numbers follow IEEE 754 along the way, so an infinity or a NaN is only a failure where README.md says. A slope may be infinite or NaN, and a NaN is ranked first.
- Measurements of equal influence are ranked in the order that they were chosen. One that's chosen twice counts once. Asking for the slope of one that wasn't chosen is a failure.
- A suggestion changes one measurement by one whole step. Gains and drifts are for that change alone, and the default is ten suggestions.
- `suggest` takes it that a measurement could tip a tie if any path through the program leads from it to the tie's operands, even one that the run didn't take. An array counts as one number, and a function's calls as one call. So it may try more measurements both ways than it has to.
- Suggestions of equal gain are in order of influence, and then of choosing. The gain counts as the influence of a measurement that could tip a tie.
