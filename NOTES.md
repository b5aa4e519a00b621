# Notes

## Rules that must always hold
1. Recording never changes a computed value, by so much as a bit.
2. A sensitivity is the true rate at which the output moves with the measurement, along the path that the run took. For a measurement that the output doesn't use, it's exactly zero.
3. Work that depends on no chosen measurement gets no entry on the tape, stores no number and leaves `taped_operations` alone, but may cost other work its sharing in a batch. Other work adds only a few bytes.
4. If a chosen measurement could tip a comparison that landed exactly on a tie, I'm told. Dependence stops at `floor` and at a branch's test. Their own ties are flagged, but a later tie that a measurement reaches only through one of them isn't.
5. Swapping the operands of a `min` or `max` that lands on a tie never hides a later tie, or the gain from a measurement that tips it.
6. The ranking has every chosen measurement once, with the most influential first.
7. A change that's suggested to me adds volume, and moves the balance point no more than I allowed.
8. A plan's outputs are, to the bit, what a plain run gives once I set its new values. It's called met exactly when every requested output is then in range.
9. A plan moves only the measurements that I listed, and never past their limits. One with a grain either doesn't move, or ends on a whole multiple of it.
10. A request with no grains is never rounded. It gets a met plan if it would get one without listing the measurements that, at the start, could tip a flagged tie or have a slope that isn't finite. That holds whether slopes are taken for the requested outputs or for all of them.
11. `suggest` and `plan` end whenever the unchanged program does.
12. Apart from the tape's size, no answer or plan depends on whether a loop ran in batches, and none depends on the processor or the number of cores.
13. A program that finishes uses only values, variables, arrays, functions and conditions that belong to its builder.

## Other rules
### Programs and reports
- A program has no text form. A builder, the programs that it finishes and their reports don't share later changes.
- Numbers follow IEEE 754 along the way, so an infinity or a NaN is only a failure where README.md says. In the sweep, zero times an infinite or NaN slope is zero.
- A measurement that's chosen twice counts once. Asking for the slope of one that wasn't chosen is a failure.

### Kinks
- At a tie, the slope is that of the path that the run took. `min` and `max` follow their first operand, `abs` slopes upward, and `floor` is flat. Later work on a `min` or `max` that tied is taped, even where its slope is zero.
- It's also a tie when `floor` is given a whole number, when a loop's index reaches its count exactly, and when an array's index moves with a chosen measurement. Every kink has to involve a chosen measurement.
- Each instruction gets one kink for each cause, with a count and the first value that it met. Kinks come in the order that the run met them. One is flagged even if no output uses that work, and it doesn't say which measurements it affects.

### Suggestions
- A measurement is taken to be able to tip a tie if any path through the program leads from it to the tie's operands, even one that the run didn't take. An array counts as one number, and a function's calls as one call. So more measurements may be tried both ways than have to be.
- Suggestions of equal gain are in order of influence, and then of choosing. The gain counts as the influence of a measurement that could tip a tie.

### Plans
- A failure of the unchanged program comes before any mistake in the request. Otherwise the first bad entry is named, with the outputs before the measurements.
- An open end of a range or a limit is an infinity. An output and a measurement that share a name can both be listed.
- A plan's search never lets one output get further from its range to bring another nearer. Outputs that conflict each give up the same share of what they want, as far as their slopes tell.
- A measurement that cancels out of one requested output may still move for the sake of another.
- A plan that isn't met needn't be the smallest that comes as near.
- If a measurement at a tie does as well in either direction, a plan moves it upward.
- Where a held output's range is a single number, or narrower than noise, the search tries for it. A plan may gain less, or stop a hair short of a limit, to keep it.
- A new value that's already on a multiple of its grain has no other side, and stays on it. Where a limit rules out one of the two multiples around a new value, and the old value lies between them, staying put takes its place as the other side.
- Of the rounded plans that are tried and met, I get the smallest. One that wasn't tried may be smaller.
