# adjoint

This Stet package tells a surfboard shaper which measurements to change. You describe how a board's results, such as its volume and its balance point, are worked out from its measurements. The package then answers three questions:

- How much does each measurement affect each result? A **report** ranks them all.
- Which single change adds volume while barely moving the balance point? Those are **suggestions**.
- What's the smallest set of changes that gets to 37 litres? That's a **plan**.

It works for any calculation on numbers, with curves, loops, branches and functions. For the demo's surfboard, a report on all 200 measurements costs about as much as working out the volume and balance four times.

## A first example
Make a project, and add this folder to it:

```sh
stet new plank tool empty
cd plank
stet add PATH/TO/THIS/FOLDER shapers/adjoint
```

Put this in src/main.stet, and run it with `stet run`. It prints the lines below it.

```stet
import shapers/adjoint { Builder, Goal, Range, Request }

fn main() {
  // A plank in three sections, in mm. A step is a change that you'd consider making.
  var b = Builder()
  length = b.measurement("section length", 600.0, step: 10.0)
  widths = b.array(["tail", "middle", "nose"].map(name => b.measurement(name, 500.0, step: 5.0)))
  b.label("the blank's thickness")
  thickness = b.min(b.measurement("thickness", 60.0), 60.0)

  (volume, moment) = (b.variable(0.0), b.variable(0.0))
  b.repeat(3.0, (edit pass, i) => {
    piece = pass.multiply(pass.load(widths, i), pass.multiply(length, thickness))
    pass.increase(volume, piece)
    pass.increase(moment, pass.multiply(piece, pass.multiply(pass.add(i, 0.5), length)))
  })

  b.output("litres", b.divide(b.get(volume), 1e6))
  b.output("balance", b.divide(b.get(moment), b.get(volume)))
  plank = b.finish()

  report = plank.differentiate_all()
  for it in report.ranked("litres") { Console.print("{it.measurement}: {it.effect().to_fixed(2)}") }
  for kink in report.kinks { Console.print("Careful: {kink}") }

  goal = Goal { increase: "litres", hold: "balance", tolerance: 0.5 }
  for it in plank.suggest(report, goal) { Console.print("Add {it.change} to {it.measurement}") }

  plan = plank.plan(Request {
    outputs: [Range { name: "litres", lowest: 55.0 }],
    measurements: [Range { name: "tail" }, Range { name: "middle", highest: 510.0 }],
  })

  for it in plan.moves { Console.print("Make {it.measurement} {it.new_value.to_fixed(1)}") }
}
```
```text
section length: 0.90
thickness: 0.90
tail: 0.18
middle: 0.18
nose: 0.18
Careful: the blank's thickness (instruction 3): a tie at 60, 1 time
Add 5 to middle
Make tail 517.8
Make middle 510.0
```

The first five lines say how many litres one step of each measurement adds. More thickness looks good, but the blank has none to give, since `min` is choosing between 60 and 60. The report warns of that tie, and the change isn't suggested. Widening the middle is the one change that adds volume and keeps the balance. The last two lines are the plan for 55 litres.

demo/ is a whole surfboard, with 200 measurements. It ends with a plan for 37 litres, cut to a tenth and drawn along the curves that move, and its 32 new thicknesses. In this folder, build it with `stet build demo/main.stet -o tmp/demo`, and run `tmp/demo`.

## The words used here
- A **program** is your calculation. It takes named measurements, and gives named **outputs**.
- A measurement's **step** is a change that you'd consider making. It's 1 unless you give it.
- A **slope** is how fast an output moves with a measurement. A measurement's **influence** is the size of its slope times its step.
- The **chosen** measurements are those that you ask for the slopes of.
- A **tie** is a comparison whose two sides are exactly equal. The smallest change may tip it, so a slope there may hold in only one direction.
- A **kink** is a report's warning of a tie, or of an operation that has no finite slope, such as the square root of 0.
- A **try** is a run of the program with some measurements changed, to see what really happens.
- **Noise** is the tiny error of floating-point arithmetic. **Rounding** means cutting a new value to a number that you can use.
- To find slopes, the package records a run's operations on a **tape**. It then reads the tape backward, which is called a **sweep**, and gives every measurement's slope at once.

## Building a program
You build a program by calls on a `Builder`. Each call's operand is a `Value` from an earlier call, or a plain F64. The body of a branch, a loop or a function is built by a closure. What it makes can't be used after it, so pass results out through a variable.

| To build | Call on a `Builder` |
|-|-|
| Inputs and results | `measurement(name, value, step)`, `output(name, value)`, `number(constant)` |
| Arithmetic | `add`, `subtract`, `multiply`, `divide`, `power`, `negate`, `sqrt`, `exp`, `ln`, `sin`, `cos`, `atan`, `min`, `max`, `abs`, `floor` |
| Variables | `variable(start)`, `get`, `set`, `increase` |
| Arrays | `array(items)`, `load`, `store` |
| Branches | `when`, `either` and `choose`, on a condition from `less`, `at_most` or `equal` |
| Loops | `repeat(count, body)`, `repeat_while(test, body)` |
| Functions, which can't recurse | `function(parameter_count, body)`, `call` |
| Names for kinks and failures | `label(text)` |
| The `Program` | `finish()`, which fails with the first mistake that it sees in any of the calls |

## Running it, and reading a report
| To | Call |
|-|-|
| Read or change a measurement | `program.get(name)`, `program.set(name, value)`, `program.measurement_names()` |
| Work out the outputs, in a plain run with no tape | `program.evaluate()` |
| Get a `Report` | `program.differentiate(names)` for those measurements, or `program.differentiate_all()` |
| Read the report | `value(output)`, `slope(output, measurement)`, `ranked(output)`, `kinks`, `tape_bytes`, `taped_operations` |

A run fails if an output isn't finite, a branch or a loop compares a NaN, or an index isn't a whole number within its array.

A report flags an operation whose own slope isn't finite. **A slope that overflows only in the sweep isn't flagged,** so a long chain of ordinary operations can give an infinite or NaN slope with no kink.

## Suggestions
`program.suggest(report, goal)` looks for changes that raise one output and hold another. Each changes one measurement by one step, up or down, and has been tried on the program. Its `gain` is what that change alone adds to the first output, and its `drift` is how far it moves the second. The largest gain is first.

A `Goal` names the two outputs, the `tolerance` for the drift, and the `count` of suggestions that you want, which is ten unless you give it. Making a `Goal` with a negative tolerance panics.

`suggest` takes the chosen measurements in order of influence, and tries the step whose slopes meet the goal, until it has enough. But a slope at a tie holds on only one side. So every chosen measurement that could tip a flagged tie is tried one step up and one step down, whatever its slopes say, and competes with the others on its real gain. It's listed once at most, in the direction with more gain, and upward if those are equal.

It has three weaknesses:
- It can miss the largest real gain, since it goes by slopes and stops once it has enough.
- Away from a tie, it skips a change whose drift has an infinite slope, even if the real drift would be small.
- It can count noise as a gain, and suggest a change that gains only 1e-13.

## Plans
`program.plan(request)` brings outputs into ranges, by changing many measurements at once. It returns a `Plan`, and never changes the program.

A `Request` lists `outputs`, each with the `Range` that it must end in, and the `measurements` that may move, each with a `Range` for its limits. A range includes its ends, and an end that's left out is open. To hold an output, give a range around its present value, and leave some room for noise. A plan is **met** if every requested output ends in its range.

| A `Plan` has | |
|-|-|
| `moves` | Each `measurement` that moves, with its `old_value`, `new_value` and `is_on_limit`. The largest change in steps is first, and exactly equal ones are in the request's order. |
| `values` | Every output, with all the changes made. |
| `unmet` | The requested outputs that are still out of range, in the request's order. With none, `is_met()`. |
| `size` | The square root of the sum of the squared changes, each counted in steps. |

`plan` fails as `evaluate` does if the program can't run, and with `unknown_name` for a name that the program doesn't have. It fails with `bad_request(name)` for a name that's listed twice, a NaN, a lowest above its highest, a measurement that's already outside its limits, or a bad grain (see below).

### How good a plan is
This section is about a request with no grains, for which `plan` looks for the smallest plan that's met.

Where the requested outputs are linear in the measurements, it finds a met plan whenever one exists with room to spare for noise, within 0.1% of the least size. **But a linear request may not be met if an output that you didn't request can fail.** Requesting that output too can help. For example, if the program also outputs the square root of y − x, asking for that to be at least 0.5 steers the plan away from where it fails.

**Elsewhere the search may miss,** and give a plan that isn't met though one could be, or one that's larger than it need be. It follows curves, and works around kinks and places where the program can't run, but it only goes to better and better values from where it starts.

A measurement is **rough** if it could tip a tie, or has a slope that isn't finite. Such a measurement is tried in both directions. If the plan then isn't met, the search is made again without those that were rough at the start, so **listing them never costs you a met plan.** A measurement that changes the requested outputs only by noise, as a datum or a density may, stays put.

If `plan` finds no met plan, you get the nearest that it found. Outputs that began in range stay in range, and no other ends further from its range than it began. With linear outputs, of which just one began out of range, that one gains at least 99.9% of what it can, if the others' ranges have room for noise and no output that you didn't request can fail. In a plan that isn't met, a measurement may stop about 1e-8 short of its limit, without `is_on_limit`.

### Grains
To get numbers that you can cut, give a measurement a **grain**, as in `Range { name: "tail", grain: 0.1 }`. It then either doesn't move, or ends on a whole multiple of its grain, counted from zero. For a grain of up to six decimal places, and values under a million in size, that's exactly the number that you'd type. A grain has to be finite and above zero, and an output can't have one.

`plan` starts from the plan that you'd get with no grains, and rounds each new value that has a grain to the nearest multiple within its limits. If there's none, that measurement doesn't move. Limits are exact, so one that's worked out as `0.7 + 0.1` rules out 0.8. A measurement with no grain keeps that plan's value, and one that it didn't move stays as it is. The moves, their order and the size are those of the rounded plan. Moves of the same number of grains may differ in their last digits, and are then ordered by those.

If that plan is met, it's the answer. If not, `plan` sends some values to the multiple on their other side. That gives a met plan whenever sending just one would. **Otherwise it may miss,** though other multiples would do, and you get the nearest that it found. Even then, outputs that began in range stay in range, and no other ends further from its range than it began. If no rounding that it finds gains anything on those terms, it leaves some measurements with grains at their old values, or failing that, one with no grain. **The plan is never empty if the nearest multiples gain something on those terms, with just one measurement left at its old value.** Otherwise it may move nothing at all.

### How long a plan takes
The demo's plan takes about 2 ms, but some take far longer:
- **A plan can take a minute or more** when its tries run to their limit on loop passes (see the fine print), or for a tiny change to a sum of 50,000 measurements.
- A plan that isn't met is slowed by outputs that weren't requested. With 2,000 of them, on a board of 2,000 slices, one took 24 s.
- Many requested outputs slow a plan, whether or not they can be met. With each bend of 400 thicknesses held, it takes from 0.2 s to a few seconds.
- Rounding usually takes one or two tries. When the slopes lead to no met plan, it takes one for each new value, which is about 6 s for a sum of 20,000 measurements.

## What's proved, and what's only tested
Stet proves some of these promises for every program and request. The rest are only tested, on examples and on random programs.

The proofs are about calls that return, and none says that a call ends or can't panic. They start from the instructions that the builder has made, and core/meaning.stet says what it means to run those. They assume that using vector instructions and several cores gives the same results as a plain loop.

Some of them depend on **batches**. To save time, a loop whose passes don't affect each other runs up to 64 of them at once, as the demo's surfboard does. The fine print says which loops can.

### Proved of every program
- **Rankings.** A ranking has each chosen measurement once, with its step and the slope that `slope` gives. The most influential is first. A NaN is before them all, and equal ones are in the order of choosing. That the slopes themselves are right is only tested.
- **Suggestions.** If you make a suggested change, the program runs, and the two outputs move by exactly the gain and the drift that you were told. The gain is above zero and the drift is within the tolerance, which holds because it's checked on every call. Which changes are suggested is only tested.
- **A plan's results.** If you set a plan's new values, the program runs, and gives exactly the plan's outputs. `unmet` has just the requested outputs that are then out of range, in order, so the plan is met exactly when there's none.
- **A plan's moves.** Only listed measurements move. They end within their limits and on a multiple of any grain, and outputs that began in range stay in it. Those three hold because they're checked on every call, and `plan` would panic rather than break one. Working out a grain's multiples is only tested, and any number that's over 2^53 grains from zero counts as one.
- **Bad requests.** A request with an unknown name, or any of the mistakes under Plans, gets no plan. That a sound request gets one, and how good that is, are only tested.
- **The tape's size.** `tape_bytes` is at most 21 for each operation on the tape. For a loop in batches, that holds because it's checked on every call. A run keeps at most 512 KB of its batches' tapes. Here and below, a batch counts its own tape's bytes, and it isn't proved that the count matches what it stores. Nothing is proved of the memory that a call takes.

### Proved of a program with no loop that could run in batches
- **Asking for slopes changes no value.** `differentiate` gives a report whenever `evaluate` succeeds and the chosen names exist, and the two give exactly the same outputs.
- **Only work on the chosen measurements is recorded.** `taped_operations` counts just the operations whose results depend on a chosen measurement. With none, the tape is empty.
- **Ties are counted exactly.** Each tie on a number that depends on a chosen measurement is in `kinks`, with the right count, and no other tie is counted.

Here, dependence stops at `floor` and at a branch's test. The result of `min` or `max` depends on both operands at a tie, and otherwise on the one that it followed. core/dependence.stet has the exact rules.

### Proved in part, if a program has such a loop
The three promises above are then only tested, and just these pieces of them are proved:
- Each operation, in a batch or not, follows the same rules for whether it depends on a chosen measurement, is recorded and is flagged. That assumes that the package has it right which of its operands depend on one.
- An operation that depends on no chosen measurement adds nothing to the tape. In a batch, any other adds at most 20 bytes for each pass in which it does depend on one. If nothing that a loop can read depends on one, its batches' tapes are empty.
- A loop in batches adds up to the same totals whether or not it's being recorded.
- Arithmetic and comparisons give the same results in a batch as outside one. Each of a loop's passes is in exactly one batch, and its totals are added up in the order of the passes.

### Only tested
- The builder turns your calls into the right instructions, and refuses mistakes, such as a value from another builder.
- The slopes are right, and an unused measurement's is exactly zero. All that's proved there is that one step of a sweep, outside a batch, keeps a zero as it is when it has nothing to add, even at an infinite slope.
- An operation whose own slope isn't finite is flagged, and doesn't lengthen the tape.
- Suggestions are found, and the best step at a tie isn't missed. Each is one step, no measurement is listed twice, and the largest gain is first.
- Swapping the operands of a `min` or `max` that ties hides no later tie, and no suggestion.
- A plan is met, and is the smallest or the nearest, where that's promised above. No output ends further from its range than it began, and a measurement that no requested output uses, or that cancels out of them, doesn't move. The order of the moves, their old values, `is_on_limit` and the size are right, and a failure names the right entry.
- A plan with no grains is met if it would be without listing the measurements that start out rough.
- A request with no grains isn't rounded. With grains, the nearest multiples are the answer if they're met, a met plan is found if sending one value would do, the plan isn't empty if leaving one would gain, and a multiple is the number that you'd type.
- `suggest` and `plan` end whenever the unchanged program does, and the limit on a try holds to the pass, in batches or not.
- A loop does the same in batches as it does one instruction at a time, and no plan depends on batches.
- A batch is rightly told which numbers depend on a chosen measurement as it starts. It rightly passes on which totals do, its count of operations and its ties.
- A loop that meets the conditions for batches runs in them, and so has a small tape.
- Passes that depend on no chosen measurement don't lengthen a loop's tape. When a sweep runs the program again, it finds the numbers that the loop started with.
- No answer depends on the processor or the number of cores.

The tests compare 4,240 random programs with a plain model that has no instructions or tape, on every bit of their values, and on their slopes, their ties and how much is recorded. They compare batches with running one instruction at a time, on every bit of every answer, for the surfboard and for random programs with up to 40 measurements and 2,400 passes. They also compare the surfboard's 400 slopes with what nudging each measurement does.

Plans are checked against thousands of random linear programs whose best answers are known, and against plain runs of 800 random programs. Rounded plans are checked against a plain model of rounding, on over 3,000 random programs.

test/vectors.stet checks the built vector code, suggestions included, and test/machines.sh compares a design session's answers, and some plans, on 1 to 8 cores, with and without AVX-512. Where the package looks up a number, jumps within a batch or reads the tape, it checks the position at run time. To run the proofs and all the tests, use `stet prove --thorough` and `stet test --thorough --scripts`.

## The fine print
### Using more than one builder
A value, variable, array, function or condition belongs to the builder that made it, and `finish` fails with `out_of_scope` if its builder was given another's. A copy of a builder accepts those that were made before the copy, and two builders count as one for as long as they've had exactly the same calls. Builders are told apart by a 64-bit digest of their calls, so the mistake can still get through by remote chance, if two digests happen to be equal. The digest is no defense against someone who sets out to fool it.

### The limit on a try
`suggest` and `plan` pass over a try that fails or takes too much work. **A try may make ten times as many loop passes as the unchanged program, plus a million.** That limit always comes from the unchanged program, however far a plan has got. Every pass of every `repeat` and `repeat_while` counts, inner ones too, in batches or not. Only loop passes count, and calls don't. `evaluate` and `differentiate` have no limit, so they never return if the program loops forever.

### How many tries are made
Suggestions are tried together in one run, where each repeats only the work in a batch that its change reaches. Each measurement that could tip a tie adds two tries.

**Before any grains, a plan takes at most 250,800 tries, plus 24,000 for each listed measurement that's rough** at some point in a search. Most plans take far fewer. The bound is for three searches of 400 rounds, where a round has 209 tries, and 20 for each rough measurement. There's a second search only if the first isn't met and some measurement starts out rough. There's a third only if another starts with a slope that isn't finite for an output that you didn't request. A round also differentiates up to nine times, at values that have already run within the limit, and a plan may once more if its first search isn't met.

**Rounding takes at most 66 more tries, plus two for each new value,** and differentiates up to 64 times. It only needs the first of those two when the slopes lead to no met plan, and the second when the plan would be empty.

### What a plan takes for noise
**An effect is taken for noise if it's under about one part in 10^10 of the terms that cancel to leave it,** whatever the units. So 1e-18x counts as real, and so does x − 0.999999x, but x − 0.999999999999x doesn't. Only terms that move with the measurement are seen, so in x × (0.1 + 0.2 − 0.3) the factor counts, as any tiny number would.

A slope is judged by a second sweep that has different noise. It's real if the two agree to six digits, which noise can do by remote chance. A try at a tie is judged against the output's size, plus what each listed measurement puts into it. So noise can pass for an effect there, if the output is left from far larger numbers that aren't listed. Reports and suggestions use the slopes as they are.

### Which loops run in batches
Batches use vector instructions and all the cores. The values, slopes and kinks are the same to the last bit as when one instruction runs at a time. To get that speed, a `repeat` has to meet all of these conditions:
- It makes at least 16 passes, and in all a few hundred more operations than the measurements, constants and array elements that it can read.
- It changes nothing around it except by `increase`, and doesn't read a variable that it increases.
- It has no `store`, no `repeat_while` and no `load` from an array of its own, even in the functions that it calls.
- Its body has at most 60,000 operations, nested under 100 deep. A function's operations count again for each call, each number from outside the loop counts as one more, and a branch or an inner loop as four.
- Its inner loops repeat at most 65,000 operations in one pass, counted the same way. Both sides of a branch may count, and an operation counts 32 times when no more than three of a batch's passes are still repeating it.
- It has no inner loop of over 1,024 passes that could run in batches by itself. That loop may then get the batches instead.

It may have branches, inner loops, calls and variables of its own. Other code runs one instruction at a time, and so does a loop in which a pass fails. core/batch_limits.stet lists every reason that a loop can lose its batches.

A program may have any number of such loops, but **each keeps its own copy of the functions that it calls.** A program of 1,000 loops, each with 12,000 operations, took 420 MB.

### The size of the tape
The tape holds only what the sweep can't tell from the program's instructions. An addition or a multiplication by a constant usually takes a byte or less, and each slope that has to be kept takes eight more. Work that depends on no chosen measurement gets no entry, and the numbers that it reads aren't stored. One sweep serves four outputs, or two in a batch, and more outputs take more sweeps. core/tape.stet, core/batch_tape.stet and core/entries.stet have the formats.

**Work that depends on no chosen measurement can still make the tape far longer,** by costing other work its sharing. A batch's tape is short because up to 64 passes share an entry. So one `set` or `store` that keeps a loop out of batches can take a million-term sum's tape from 652 bytes to 14 MB. Passing one of the limits above can do the same, and neighboring passes share less if they do an inner loop's taped work at different turns.

A run keeps up to 512 KB of its batches' tapes. A loop whose tape doesn't fit, or that has passes which depend on no chosen measurement, leaves only about 100 bytes. The sweep then runs the program again as far as that loop, and records each batch just before it reads it. `tape_bytes` counts what's kept, and the longest of those passing tapes, though each core holds one at a time. It doesn't count the sweep's working memory, which includes a few copies of the registers for that second run, and 5 to 20 KB for each time that one pass reads a number which is outside its loop and depends on a chosen measurement.

### Speed
| The surfboard, cut into | Taped operations | Tape | Plain run | Record and sweep | Ten suggestions | The demo's plan |
|-|-:|-:|-:|-:|-:|-:|
| 200 slices of 24 strips | 72 thousand | 313 KB | 0.03 ms | 0.12 ms | 0.08 ms | 2 ms |
| 2,000 slices of 240 strips | 5 million | 1.1 MB | 1.1 ms | 5.7 ms | 2.0 ms | 50 ms |
| 40,000 slices of 2,400 strips | 971 million | 12 MB | 0.3 s | 1.0 s | | 8 s |

Those are on four cores with AVX-512, and one core takes two or three times as long. bench/session.stet times a whole design session on your machine, and bench/main.stet times single calls.
