# Reviews

## 2027-01-07, of 27b2e2e
There are four bugs, all in `plan`. I found none in values, slopes, kinks or suggestions.

### What I tried
Everything went through built callers, which aren't committed.
- 15,000 random programs full of ties, with branches, calls, arrays and nested loops. Their values, slopes and tie counts matched a separate forward-mode model. Keeping their loops out of batches changed no report, suggestion or plan, apart from the tape's size.
- 30,000 linear requests built around a known met point. All were met, at the same size with or without an unrelated tie. With grains, the nearest multiples were the answer whenever they were met, and no plan was missed that sending one value would give.
- 10,000 linear requests that can't be met, against an exact simplex. Each gained 99.9% of what it could.
- 27,000 requests with ties, jumps and infinite slopes, where one free measurement could do the job. All were met, and an unused measurement never moved.
- About 140 requests on the demo's board, curves with up to 400 held outputs, runs of ten million passes, and README.md's example.

### Bugs, worst first
Steps are 1, and every measurement is listed with no limits, unless it says otherwise.

**1. A linear request isn't met when an output that wasn't requested can fail.**
- Input: x is 10 and y is 20. `volume` is 3x − y, and `gap` is sqrt(y − x). Ask only for a volume from 50 to 51.
- Right: a met plan, with x and y near 25 and a size of 15.81. README.md and the ticket on plans promise one whenever the *requested* outputs are linear and there's room to spare. There's plenty: x at 26 and y at 27.5 give a volume of 50.5 and a gap of 1.22.
- Got: a plan that isn't met, with x and y both at 15.6384 and a volume of 31.28.

**2. With many held outputs, a plan that can't be met takes minutes.**
- Input: 400 thicknesses, t0 to t399, are each 60, and `volume` is their sum. To keep the curve fair, each of the 398 outputs t(j−1) − 2t(j) + t(j+1) is held from −0.001 to 0.001. t1 to t398 may be from 55 to 65, and the two ends aren't listed. Ask for a volume of at least 28,000.
- Right: the nearest plan, in seconds. The program is linear and has no loop, and asking for at least 25,660 gives nearly that plan in 3 s.
- Got: the nearest plan, with a volume of 25,661.65, after 137 s. Like requests take 0.3 s with 100 thicknesses and 5 to 9 s with 200, so the time grows as the fourth power or worse. README.md bounds only the tries, and gives no warning of this.

**3. A measurement that a limit stops can end just short of it, and isn't reported as on it.**
- Input: x is 60, with a step of 0.1 and limits of 59 and 61. y is 10, with a step of 5 and limits of 10 and 110. `volume` is 3x + 2y, and `balance` is 100y. Ask for a volume of at least 232, and a balance from 999 to 1001.
- Right: it isn't met, and x ends on exactly 61, with `is_on_limit`. The ticket on plans says "A measurement that a limit stops ends exactly on it". NOTES.md excuses only a range that's narrower than rounding, and x doesn't even affect the balance.
- Got: x at 60.999999989933336, and no move on a limit, so nothing shows which limit to relax. In 69 of the 10,000 requests above that can't be met, some value ended under 1e-7 short of a limit.

**4. With a grain of 0.1, equal moves aren't in the request's order.**
- Input: a is 1 and b is 10, listed in that order, each with a grain of 0.1. `volume` is a + b. Ask for at least 11.58.
- Right: a to 1.3, and then b to 10.3. Both move three grains, and README.md says that equal changes are in the request's order.
- Got: b, and then a. The demo's plan does it too: of sixteen thicknesses that each gain 2 mm, `thickness 18` is listed before `thickness 6`. This one is slight, since as floats the changes do differ in their last digits.

### Gaps for the owner to decide
README.md or NOTES.md allows each of these, but a user could be hurt.
- **One grain can cancel a whole plan.** x and y are 10, and only x has a grain, of 1. Ask for x + y from 25 to 26, with x − y held within 0.1. Nothing moves, though 13 and 13 would do, as would 13 and 12.95. This is NOTES.md's open question. Should a measurement with no grain make up for the others' rounding?
- **On the board, rounding can cost litres.** List all 200 measurements, each with a lowest of 0, and ask for 45 to 45.05 litres with the demo's balance. That's met, but with a grain of 1 on each it gives only 42.45.
- **A limit can round a value the wrong way.** x is 10.9 and may be at most 10.97, y is 10, and both have a grain of 1. For x + 3y of at least 46, y goes to 12 and x is cut to 10, though leaving x alone is met and smaller.
- **Exact limits catch the demo's own way of making them.** `board.request` gives `thickness 13` a lowest of 65.9 − 2, which is 63.900000000000006. So a plan for at most 30 litres, cut to a tenth, stops it at 64, and not on its limit.
- **A distance that starts at zero never grows.** With x and y at 0, sqrt(x² + y²) is flagged as having no finite slope, but both slopes are given as 0. So neither is tried: there's no suggestion, and a plan for 3 to 4 moves nothing. Nor does floor(x) get a suggestion or a plan from x at 2.5, and there nothing is flagged.
- **`suggest` skips a good change whose drift has an infinite slope.** x is 0, `volume` is sqrt(x), and `balance` is a hundredth of that, held within 0.5. One step gains 1 and drifts 0.01, but isn't suggested.
- **Calls don't count against a try,** as the owner has settled. A try that enters functions nested 28 deep, each calling the next twice, took 3 s where the unchanged program took 3 µs.

Neither page says that a `Goal` with a negative tolerance panics as it's made. A bad `Request` gives a failure that can be caught.
