# Reviews

## 2027-01-07, of 27b2e2e
There are four bugs, all in `plan`. I found none in values, slopes, kinks or suggestions.

### What I tried
Everything went through built callers, which aren't committed.
- 15,000 random programs full of ties, with branches, calls, arrays and nested loops. Their values, slopes and tie counts matched a separate forward-mode model. Keeping their loops out of batches changed no report, suggestion or plan, apart from the tape's size.
- 30,000 linear requests built around a known met point. All were met, at the same size with or without an unrelated tie. With grains, the nearest multiples were the answer whenever they were met, and no plan was missed that sending one value would give.
- 10,000 linear requests that can't be met, against an exact simplex. Each gained 99.9% of what it could.
- 27,000 requests with ties, jumps and infinite slopes, where one free measurement could do the job. All were met, and an unused measurement never moved.
- About 140 requests on the demo's board, curves with up to 400 held outputs, runs of ten million passes, and README.md's example.

### Bugs, worst first
Steps are 1, and every measurement is listed with no limits, unless it says otherwise.

**1. A linear request isn't met when an output that wasn't requested can fail.**
- Input: x is 10 and y is 20. `volume` is 3x − y, and `gap` is sqrt(y − x). Ask only for a volume from 50 to 51.
- Right: a met plan, with x and y near 25 and a size of 15.81. README.md and the ticket on plans promise one whenever the *requested* outputs are linear and there's room to spare. There's plenty: x at 26 and y at 27.5 give a volume of 50.5 and a gap of 1.22.
- Got: a plan that isn't met, with x and y both at 15.6384 and a volume of 31.28.

**2. With many held outputs, a plan that can't be met takes minutes.**
- Input: 400 thicknesses, t0 to t399, are each 60, and `volume` is their sum. To keep the curve fair, each of the 398 outputs t(j−1) − 2t(j) + t(j+1) is held from −0.001 to 0.001. t1 to t398 may be from 55 to 65, and the two ends aren't listed. Ask for a volume of at least 28,000.
- Right: the nearest plan, in seconds. The program is linear and has no loop, and asking for at least 25,660 gives nearly that plan in 3 s.
- Got: the nearest plan, with a volume of 25,661.65, after 137 s. Like requests take 0.3 s with 100 thicknesses and 5 to 9 s with 200, so the time grows as the fourth power or worse. README.md bounds only the tries, and gives no warning of this.

**3. A measurement that a limit stops can end just short of it, and isn't reported as on it.**
- Input: x is 60, with a step of 0.1 and limits of 59 and 61. y is 10, with a step of 5 and limits of 10 and 110. `volume` is 3x + 2y, and `balance` is 100y. Ask for a volume of at least 232, and a balance from 999 to 1001.
- Right: it isn't met, and x ends on exactly 61, with `is_on_limit`. The ticket on plans says "A measurement that a limit stops ends exactly on it". NOTES.md excuses only a range that's narrower than rounding, and x doesn't even affect the balance.
- Got: x at 60.999999989933336, and no move on a limit, so nothing shows which limit to relax. In 69 of the 10,000 requests above that can't be met, some value ended under 1e-7 short of a limit.

**4. With a grain of 0.1, equal moves aren't in the request's order.**
- Input: a is 1 and b is 10, listed in that order, each with a grain of 0.1. `volume` is a + b. Ask for at least 11.58.
- Right: a to 1.3, and then b to 10.3. Both move three grains, and README.md says that equal changes are in the request's order.
- Got: b, and then a. The demo's plan does it too: of sixteen thicknesses that each gain 2 mm, `thickness 18` is listed before `thickness 6`. This one is slight, since as floats the changes do differ in their last digits.

### Gaps for the owner to decide
README.md or NOTES.md allows each of these, but a user could be hurt.
- **One grain can cancel a whole plan.** x and y are 10, and only x has a grain, of 1. Ask for x + y from 25 to 26, with x − y held within 0.1. Nothing moves, though 13 and 13 would do, as would 13 and 12.95. This is NOTES.md's open question. Should a measurement with no grain make up for the others' rounding?
- **On the board, rounding can cost litres.** List all 200 measurements, each with a lowest of 0, and ask for 45 to 45.05 litres with the demo's balance. That's met, but with a grain of 1 on each it gives only 42.45.
- **A limit can round a value the wrong way.** x is 10.9 and may be at most 10.97, y is 10, and both have a grain of 1. For x + 3y of at least 46, y goes to 12 and x is cut to 10, though leaving x alone is met and smaller.
- **Exact limits catch the demo's own way of making them.** `board.request` gives `thickness 13` a lowest of 65.9 − 2, which is 63.900000000000006. So a plan for at most 30 litres, cut to a tenth, stops it at 64, and not on its limit.
- **A distance that starts at zero never grows.** With x and y at 0, sqrt(x² + y²) is flagged as having no finite slope, but both slopes are given as 0. So neither is tried: there's no suggestion, and a plan for 3 to 4 moves nothing. Nor does floor(x) get a suggestion or a plan from x at 2.5, and there nothing is flagged.
- **`suggest` skips a good change whose drift has an infinite slope.** x is 0, `volume` is sqrt(x), and `balance` is a hundredth of that, held within 0.5. One step gains 1 and drifts 0.01, but isn't suggested.
- **Calls don't count against a try,** as the owner has settled. A try that enters functions nested 28 deep, each calling the next twice, took 3 s where the unchanged program took 3 µs.

Neither page says that a `Goal` with a negative tolerance panics as it's made. A bad `Request` gives a failure that can be caught.

## 2027-01-08, of 5c62401
The code is the same as above, so this looks where that review didn't. There are four more bugs: three in `plan`, and one in the tape's size.

### What I tried
Everything went through built callers, which aren't committed. One added the package by `stet add`.
- Measurements that cancel out of an output, such as a datum or a density.
- 35,000 requests that smooth measurements can meet, with and without listing others that start on a tie and affect the same outputs.
- 75,000 linear requests built around a known met point, with repeated outputs, starts on a range's end, and very unequal steps. All were met with steps up to 1e6 apart. At 1e8 apart, one in 15,000 wasn't.
- 65,000 plans with grains, half of them with numbers from 5e-324 to 1.7e308. None panicked, moved an unused measurement, or left an output further from its range.
- 3,000 targets on the demo's board, each made by changing up to ten measurements. All but four were met.
- Large loop bodies, many loops, thousands of outputs, and 200,000 measurements.

### Bugs, worst first
Steps are 1, and every measurement is listed with no limits, unless it says otherwise.

**1. A measurement that cancels out is sent to an absurd value, and the plan may be called met.**
- Input: `tail` is 40, `middle` is 10 and `nose` is 120, and each may move 5 either way. `datum` is 0. `rocker` is 0.3(tail − datum) + 0.7(nose − datum) − (middle − datum). Ask for a rocker of at least 100.
- Right: it isn't met, the rocker is 96, and the datum doesn't move, since moving a datum changes no shape. That's the answer when the datum isn't listed.
- Got: a met plan, with the datum at 7.2e16 and a rocker of 112. A plain run agrees, but only by rounding. With the weights at each hundredth in turn, 37 of 99 plans "met" an impossible 130.
- Also: `tail` is 500 and `nose` is 400, and each may move 10 either way. The density r is 0.03, and `balance` is (r × tail × 300 + r × nose × 1500) / (r × tail + r × nose). Asking for at least 900 rightly isn't met, but moves the density to −999.97, for no gain. With limits of 0.01 and 0.1, it goes to 0.01, on its limit, which looks like real advice.

**2. A loop that meets README.md's conditions for batches gets a tape of 1.2 GB.**
- Input: 200 measurements, each 1, are the coefficients of a function f(t), worked out by Horner's rule. Each pass i of a `repeat` of 100,000 increases a total by f((i + k/6) / 100,000), in six calls with k from 0 to 5. There's no inner loop, `set` or `store`. Output the total, and call `differentiate_all`.
- Right: a tape of under 1 MB. SPEC.md says that the tape must stay small, and README.md says that such a loop runs in batches. With five calls, the tape is 547,546 bytes, and it takes 0.8 s.
- Got: 1,197,599,997 bytes, about as much memory, and 4.9 s.
- Also: 80 loops in a row, each of 5,000 passes with one call of f, have a tape of 117 KB. With 120 of them, it's 390 MB. No page gives either limit.

**3. A tie keeps another measurement from doing the job.**
- Input: x is 60, with limits of 50 and 61, and s is 3. `volume` is x + 10 floor(s) − s, which is 87, with a flagged tie. Ask for a volume from 79.5 to 80.5.
- Right: a met plan. Listing only x gives one, with x at 53.5. The ticket on plans says "Neither a tie nor a slope that isn't finite may keep the other measurements from doing the job".
- Got: a plan that isn't met, with s at 2.0000002, x at 61 and a volume of 79.
- Also, with no jump and no limits: x, s and t are 0. Ask for 2x + 10 sqrt(t) from 7.75 to 8.25, and 0.5 sqrt(s + t) − x from −4.25 to −3.75. Listing only x is met, at 3.875, and listing all three isn't. This bug is rare, in 32 of the 35,000 requests above.

**4. Outputs that weren't requested make a plan take minutes.**
- Input: the demo's board at 2,000 slices of 240 strips, changed to `store` each slice's `piece` in an array, and to output those 2,000 too. Make the demo's request for 37 to 37.05 litres, with no grains. It names only `volume` and `balance`.
- Right: the plan in about a second. With the `store` but without those outputs it takes 0.9 s, and a plain run takes 10 ms either way.
- Got: a plan of the very same size, after 159 s.

### Gaps for the owner to decide
README.md or NOTES.md allows each of these, but a user could be hurt.
- **The limit on a try still lets a tiny program plan for minutes.** A spacing h is 1, and a `repeat_while` walks by h up to 9.5, adding each of 200 widths times h to a total. A plain run takes 21 µs. Listing only h, and asking for −h of at least 0.5, takes 135 s to say that it isn't met.
- **A small change to a long sum is slow to plan.** With 50,000 measurements of 60, asking their sum for 0.01 more takes 75 s, and for 100 more takes 4 s. With 20,000, it's 12 s and 0.4 s.
- **An output that's out of reach starves one that isn't.** x and y are 0, and each may move 5 either way. Ask for x + y of at least 1,000, and x − y from 1 to 2. Neither is met, though meeting the second would only take the first from 9.09 to 9.
- **A hold that's written with `abs` can stall a plan.** x and y are 10. Ask for x + y of at least 200, and abs(x − y) of at most 0.1. It stops at 30 and 30, though 100 and 100 would do.
- **A plan can't cross a dip, even on the board.** List only `rocker 3`, and ask for 35.312 to 35.322 litres with a balance from 826.1 to 826.3. Nothing moves, though taking it from 24.1 to 15.2 is met.
- **`suggest` counts rounding as a gain.** With bug 1's density at 0.036, it suggests taking 1 off the density to raise the balance, for a gain of 1e-13.
- **A slope that overflows only in the sweep isn't flagged.** Start v at a measurement of 0.3, and set it to 3.9v(1 − v) 2,000 times. The slope is NaN, and `kinks` is empty. NOTES.md only flags an operation's own slope, but README.md says "A slope that isn't finite is flagged".
