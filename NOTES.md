# Notes

## Open questions about the spec
None.

## Rules that must always hold
1. Recording never changes a computed value, by so much as a bit.
2. A sensitivity is the true rate at which the output moves with the measurement, along the path that the run took.
3. Work that depends on no chosen measurement gets no entry on the tape, stores no number and leaves `taped_operations` alone, but may cost other work its sharing in a batch. Other work adds only a few bytes.
4. A measurement that an output doesn't use has a sensitivity of exactly zero.
5. If a chosen measurement could tip a comparison that landed exactly on a tie, I'm told. Dependence stops at `floor` and at a branch's test. Their own ties are flagged, but a later tie that a measurement reaches only through one of them isn't.
6. The ranking has every chosen measurement once, with the most influential first.
7. A change that's suggested to me adds volume, and moves the balance point no more than I allowed.
8. Apart from the tape's size, no answer depends on whether a loop ran in batches, and none depends on the processor or the number of cores.
9. A program that finishes uses only handles that belong to its builder. A handle is a value, variable, array, function or condition.
10. `suggest` ends whenever the unchanged program does.
11. Swapping the operands of a `min` or `max` that lands on a tie never hides a later tie, or the gain from a measurement that tips it.
12. A plan's outputs are, to the bit, what a plain run gives once I set its new values. It's called met exactly when every requested output is then in range.
13. A plan moves only the measurements that I listed, and never past their limits.
14. Planning ends whenever the unchanged program does, and no plan depends on batches, the processor or the cores.
15. A measurement with a grain either doesn't move, or ends on a whole multiple of its grain.
16. A request with no grains needn't mention them. It gets the unrounded plan, to the bit, and spends no time on rounding.
17. A request with no grains gets a met plan if it would get one without listing the measurements that, at the start, could tip a flagged tie or have a slope that isn't finite. That holds whether slopes are taken for the requested outputs or for all of them.

## Other rules
- A program is built by calls to the package, and may make calls of its own. It has no text form.
- The whole tape needn't exist at once. Every operation is recorded and read backward, but a long loop's tape is made again a batch at a time as the sweep reaches it.
- A measurement's influence is the size of its sensitivity times its step, which is 1 unless it's given.
- A tie between two numbers that depend on no chosen measurement isn't a kink, and isn't flagged.
- At a tie, the slope is that of the path that the run took. `min` and `max` follow their first operand, `abs` slopes upward, and `floor` is flat.
- A kink is also flagged when `floor` is given a whole number, when a loop's index reaches its count exactly, when an array's index moves with a chosen measurement, and when an operation has no finite slope, as the square root of 0 does. Each has to involve a chosen measurement.
- Each instruction gets one kink for each cause, with a count. A kink is flagged even if no output uses that work, and it doesn't say which measurements it affects.
- The result of `min` or `max` depends on both operands at a tie, so later ties on it are flagged and later work on it is taped, even where its slope is zero. Otherwise it depends only on the operand that it followed.
- In the sweep, zero times an infinite or NaN slope is zero.
- Numbers follow IEEE 754 along the way, so an infinity or a NaN is only a failure where README.md says. A slope may be infinite or NaN, and a NaN is ranked first.
- Measurements of equal influence are ranked in the order that they were chosen. One that's chosen twice counts once. Asking for the slope of one that wasn't chosen is a failure.
- A suggestion changes one measurement by one whole step. Gains and drifts are for that change alone, and the default is ten suggestions.
- `suggest` takes it that a measurement could tip a tie if any path through the program leads from it to the tie's operands, even one that the run didn't take. An array counts as one number, and a function's calls as one call. So it may try more measurements both ways than it has to.
- Suggestions of equal gain are in order of influence, and then of choosing. The gain counts as the influence of a measurement that could tip a tie.
- Only loop passes count against the limit on a try, whether it's a suggestion's or a plan's, and calls don't.
- When planning, a failure of the unchanged program comes before any mistake in the request. Otherwise the first bad entry is named, with the outputs before the measurements.
- An open end of a range or a limit is an infinity. An output and a measurement that share a name can both be listed.
- A plan's search never lets one output get further from its range to bring another nearer. Outputs that conflict each give up the same share of what they want, as far as their slopes tell.
- A measurement that cancels out of one requested output may still move for the sake of another.
- A plan that isn't met is the nearest that was found, and needn't be the smallest that comes as near.
- If a measurement at a tie does as well in either direction, a plan moves it upward.
- Where an output's range is a single number, or narrower than rounding, the hold wins: the search tries for it, and a plan may gain less, or stop a hair short of a limit, to keep it.
- A new value that's already on a multiple of its grain has no other side, and stays on it.
- Where a limit rules out one of the two multiples around a new value, and the old value lies between them, staying put takes its place as the other side.
- Of the rounded plans that are tried and met, I get the smallest. One that wasn't tried may be smaller.
- Where every rounding that's found breaks a held output, the hold wins.
