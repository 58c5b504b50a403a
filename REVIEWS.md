# Reviews
## 2027-01-08, at 73c602b
**No bug found.**

### What I tried
Everything went through a separate program that had added the package with `stet add`.

- **Against a model in exact fractions,** written in Python from README.md's rules: about 3 million verdicts and 5,400 replays. `screen`, the batch and the replay all matched it, with and without AVX-512, on one core and four, and in a development build.
  - The readings had missing values, Int's extremes, values that would wrap in 8, 16 or 32 bits, 0 to 256 axles, tied worst runs, and spacings around 96 in and 36 ft.
  - The stations had limits that a truck just meets or is a pound over, factors from 0.5 to 2, empty plausible ranges, and entered temperatures of -60, 0, 194 and others.
  - The traffic was empty, ended on a page's edge, grew between screenings, and was put back from a copy. Replays had 0 to 8,193 proposals, with repeats.
- **Settings at and past the ends of their ranges.** Each is accepted at its ends, and panics past them.
- **Eight callers at once** on one year's traffic, as tasks and inside a parallel loop. They counted the same stops as they did one at a time.
- **Large input.** A year with 100,000 proposals took 5 s on four cores. A batch of 70,000 trucks of 10 to 255 axles took 0.3 s with every verdict, and a year's replay with curves of 65,536 points took 14 ms.
- **README.md's three examples** print what it shows.

### For the owner to decide
README.md or NOTES.md names each of these gaps, so none counts as a bug. The station is demo/highway.stet's. Truck A is the one in README.md's example of an entered temperature, and C is its dump truck, both at 55 mph.

1. **Should an entered temperature excuse a dead probe?** With 112 entered, A is called in as `incomplete` if the probe gives nothing, and as `implausible_temperature` if it gives 171. It gets no weights. So while the probe is broken, every truck is stopped, whatever the officer enters. This is NOTES.md's open question.
2. **Should an entered temperature have to be plausible?** The station doesn't believe a probe above 170, but takes an entered 194, which could be a slip for 94. A, which weighs 81,600 at the probe's 70, then passes at 77,520 with no warning.
3. **Should a setting that's out of range be able to mean "off"?** `bridge: Percentage.of(49)` compiles and switches the formula off, so C passes, though 49 was meant to be stricter. `entered_temperature: Temperature.of(212)` goes back to the probe in the same way. Only README.md warns of this.

### Also noticed
- README.md said that `must only panic explicitly` accepts the calls. With that line, a release of its first example is rejected, at both `add`s, `signal(1)` and `proposed[0]`. It's proved once the caller tests those sizes. The next commit corrects the sentence.
- A small `Traffic` takes more than README.md's 14 bytes a truck: about 0.4 MB for 100 trucks, and 1.1 MB for a day's 20,000. At a million trucks the figure is right.
- A `Screening` borrows its `Station` as well as its `Traffic`. So a program that sets `station.entered_temperature`, and then reads an earlier screening, doesn't compile. README.md mentions neither borrow.
