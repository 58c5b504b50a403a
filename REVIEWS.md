# Reviews
## 2027-01-08, at 73c602b
**No bug found.**

### What I tried
Everything went through a separate program that had added the package with `stet add`.

- **Against a model in exact fractions,** written in Python from README.md's rules: about 3 million verdicts and 5,400 replays. `screen`, the batch and the replay all matched it, with and without AVX-512, on one core and four, and in a development build.
  - The readings had missing values, Int's extremes, values that would wrap in 8, 16 or 32 bits, 0 to 256 axles, tied worst runs, and spacings around 96 in and 36 ft.
  - The stations had limits that a truck just meets or is a pound over, factors from 0.5 to 2, empty plausible ranges, and entered temperatures of -60, 0, 194 and others.
  - The traffic was empty, ended on a page's edge, grew between screenings, and was put back from a copy. Replays had 0 to 8,193 proposals, with repeats.
- **Settings at and past the ends of their ranges.** Each is accepted at its ends, and panics past them.
- **Eight callers at once** on one year's traffic, as tasks and inside a parallel loop. They counted the same stops as they did one at a time.
- **Large input.** A year with 100,000 proposals took 5 s on four cores. A batch of 70,000 trucks of 10 to 255 axles took 0.3 s with every verdict, and a year's replay with curves of 65,536 points took 14 ms.
- **README.md's three examples** print what it shows.

### For the owner to decide
README.md or NOTES.md names each of these gaps, so none counts as a bug. The station is demo/highway.stet's. Truck A is the one in README.md's example of an entered temperature, and C is its dump truck, both at 55 mph.

1. **Should an entered temperature excuse a dead probe?** With 112 entered, A is called in as `incomplete` if the probe gives nothing, and as `implausible_temperature` if it gives 171. It gets no weights. So while the probe is broken, every truck is stopped, whatever the officer enters. This is NOTES.md's open question.
2. **Should an entered temperature have to be plausible?** The station doesn't believe a probe above 170, but takes an entered 194, which could be a slip for 94. A, which weighs 81,600 at the probe's 70, then passes at 77,520 with no warning.
3. **Should a setting that's out of range be able to mean "off"?** `bridge: Percentage.of(49)` compiles and switches the formula off, so C passes, though 49 was meant to be stricter. `entered_temperature: Temperature.of(212)` goes back to the probe in the same way. Only README.md warns of this.

### Also noticed
- README.md said that `must only panic explicitly` accepts the calls. With that line, a release of its first example is rejected, at both `add`s, `signal(1)` and `proposed[0]`. It's proved once the caller tests those sizes. The next commit corrects the sentence.
- A small `Traffic` takes more than README.md's 14 bytes a truck: about 0.4 MB for 100 trucks, and 1.1 MB for a day's 20,000. At a million trucks the figure is right.
- A `Screening` borrows its `Station` as well as its `Traffic`. So a program that sets `station.entered_temperature`, and then reads an earlier screening, doesn't compile. README.md mentions neither borrow.

## 2027-01-08, at 5bd5906
**No bug found.** This review looked where the one above didn't.

### What I tried
Everything went through separate programs that had added the package with `stet add`.

- **Other ways to build a caller.** 400 generated batches, of up to 140,000 trucks, were each compared with `screen` and replayed with five proposals. The answers were the same in a plain build, a release, `--min`, JavaScript, Wasm and a Python library. Python called it from eight threads with 256 KB stacks, and from forked processes. This machine can't build for ARM, so that's untried.
- **Calls that are cut short.** A batch and a replay that ran past their task's deadline still gave whole answers. Those stopped by a limit on CPU or memory gave none, and the next call on the same traffic was right.
- **More than 2^32 trucks** in one `Traffic`. The replay's counts and the last trucks' verdicts were exact.
- **Whole pages of one truck,** with one other truck at the page's edge, in 192 mixes of legal, overweight, incomplete, implausible and 255-axle trucks.
- **A batch after every `add`,** at each size up to 140,000. The newest truck always got `screen`'s verdict.
- **The order of proposals.** 9,000 got the same tallies when they were shuffled, and so did 500 of them when each was replayed alone.
- **Misuse and extremes.** A truck number that's negative or past the end panics. Building a `Curve` around its checks, editing its points, and replacing a `Traffic` under its `Screening` don't compile. The widest curve is right out to Int's extremes, and a curve's errors name the right point.

### For the owner to decide
The three questions above are still open. README.md gives the rule behind each of these too, so none counts as a bug. The station is demo/highway.stet's with bridge 100, and each truck is at 55 mph and 70 °F, where its loads need no correction. `screen`, the batch and the replay agree on each.

1. **Should a `group_spacing` below 96 leave some axles under neither the group limits nor the formula?** With it at 72, take loads of 12,000, 20,000 and 20,000, and a first spacing of 300. With the last two axles 72 in apart, the truck gets `over_tandem`, and at 97 in it gets `over_bridge`, for 40,000 against 38,000. But at 73, 84 and 96 in, it passes. README.md says that such a run "is left to the other limits", though here none of them applies to the pair.
2. **Should three or four axles within 96 in get their group's whole limit?** Loads of 12,000 and four of 12,500, with spacings of 360, 32, 32 and 33, get `over_bridge`, for 50,000 against 47,500. With the last spacing at 32, the same weight on less road passes. So do three axles of 14,000 that span only 48 in, where two axles could carry only 34,000.
3. **Should groups of five or more have a limit of their own?** README.md suggests raising `quad` for them, but that raises it for groups of four too. Loads of 12,000 and four of 12,800, with spacings of 300, 54, 54 and 54, get `over_quad` at 50,000. At 58,000 they pass, and the formula doesn't catch them.
4. **Should the steering axle have a limit of its own?** Loads of 20,000, 15,000 and 15,000, with spacings of 200 and 52, pass. A station can't stop that front axle without lowering `single` for every axle.

### Also noticed
- On several cores, a long replay's resident memory is somewhat above README.md's figure, which comes to about 46 MB on four. Beyond the traffic, the proposals and their tallies, a year took about 53 MB with 100,000 different proposals, and 65 MB with a million. On one core, which is all that test/memory.sh caps, it stayed near 35 MB.
- `screen` takes about 370 µs for 255 axles that are all in one group, against README.md's 125 µs. With the axles apart, it takes 145 µs.
