# weighscreen
Sensors in the road weigh passing trucks roughly, and a weigh station has to choose which ones to stop. This package corrects each axle's load for speed and pavement temperature, finds the axle groups, tests the single, group and total weights and, if you ask for it, the federal bridge formula, and returns a signal with its reasons. It also replays stored traffic, to show how many stops other limits would have caused.

Weights are whole pounds, spacings are inches, speeds are miles per hour and temperatures are °F.

## Using it
Add it to your project with `stet add PATH/TO/THIS/FOLDER road/weighscreen`.

```stet
import road/weighscreen { Calibration, Curve, Limits, Point, Reading, Station, Traffic }

fn main() {
  station = Station {
    limits: Limits { single: 20_000, tandem: 34_000, tridem: 42_000, quad: 50_000, total: 80_000 },
    calibration: Calibration {
      // Factors are in ten-thousandths, so this adds 1% at 40 mph and takes off 3% at 80.
      by_speed: Curve([Point { at: 40, factor: 10_100 }, Point { at: 80, factor: 9_700 }]),
      by_temperature: Curve.flat(10_000),
    },
  }

  truck = Reading {
    loads: [11_800, 17_400, 17_300, 15_900, 16_200],
    spacings: [204, 52, 396, 49],
    speed: 60,
    temperature: 85,
  }

  // One truck, as it arrives.
  verdict = weighscreen.screen(station, truck)
  Console.print("{verdict.signal()} {verdict.reasons} {verdict.weights}")

  // A batch. The second truck's speed wasn't measured.
  var traffic = Traffic()
  traffic.add(truck)
  traffic.add(Reading { ..truck, speed: none })
  screening = weighscreen.screen_batch(station, traffic)
  Console.print("{screening.signal(1)} {screening.reasons(1)}")

  // What if tandems could weigh 35,000 lb?
  outcome = weighscreen.replay(station, traffic, [Limits { ..station.limits, tandem: 35_000 }])
  Console.print("{outcome.current.stops} stops now, and {outcome.proposed[0].stops} then")
}
```
```text
pull_in [over_tandem] [11682, 17226, 17127, 15741, 16038]
pull_in [incomplete]
2 stops now, and 1 then
```

| Call | What it returns |
|-|-|
| `screen(station, reading)` | A `Verdict`, with `signal()`, `reasons`, each axle's corrected `weights`, `total()` and any `worst_run`. This is the plain version, and the one to use for a single truck. |
| `screen_batch(station, traffic)` | A `Screening`, with `signal(i)`, `reasons(i)` and `verdict(i)` for the trucks in the order that they were added. |
| `replay(station, traffic, proposals)` | A `Tally` for the station's own limits and for each proposal, with `stops`, `newly_stopped`, `newly_passed` and `count(reason)`. |

A `Traffic` keeps readings uncorrected. To try another calibration, entered temperature, group spacing or plausible range, replay the same traffic with another `Station`.

demo/main.stet screens and replays a made-up year. Run it with `stet build demo/main.stet -o tmp/demo && tmp/demo`.

## How a truck is judged
1. **Is the reading complete?** If a value is `none`, or there isn't one spacing between each two axles, the only reason is `incomplete`.
2. **Is it plausible?** The station's `plausible` ranges say what to believe. By default that's 2 to 13 axles, loads of 500 to 50,000 lb, spacings of 24 to 720 in, 10 to 100 mph and -40 to 170 °F. A wrong number of axles gives only `implausible_axle_count`. Otherwise each part that's out of range is named: `implausible_load`, `implausible_spacing`, `implausible_speed` or `implausible_temperature`. The last covers both the probe's temperature and an entered one. A truck that fails either step is called in, and gets no weights.
3. **Correct the loads.** Each curve gives a factor from 0.5 to 2, along straight lines between its points, and level beyond its ends. The temperature is the station's `entered_temperature` if that's set, and otherwise the probe's. Each factor, and then their product, is rounded to a ten-thousandth. A load times that product is rounded to a pound. Halves go up.
4. **Test the weights.** Neighboring axles are in one group if they're at most `group_spacing` apart, which is 96 in by default. A weight that equals its limit passes.

| Reason | What's over its limit |
|-|-|
| `over_single` | Any one axle, in a group or not |
| `over_tandem` | Any two neighboring axles of a group |
| `over_tridem` | Any three |
| `over_quad` | A whole group of four or more |
| `over_total` | All the axles together |
| `over_bridge` | Any run of axles, by the bridge formula, if that's on |

`group_spacing` is a `GroupSpacing`, from 96 to 65,000. The bridge formula leaves two axles within 96 in to the tandem limit, so with a narrower spacing, neither would test them.

A group of five or more gets the limit for four. A station that finds that too strict can raise it and rely on the formula, though that raises it for groups of four too. There's no separate limit for the steering axle.

A station can widen its plausible ranges as far as 255 axles, 65,000 lb, 65,000 in, 254 mph and -60 to 194 °F. A reading may hold any numbers at all.

## Entering the pavement temperature
A probe can drift, or lie in the shade while the lane is in the sun. When an officer has measured the pavement by hand, set the station's `entered_temperature` to `:on(degrees)`, with a whole `Temperature` from -60 to 194. The temperature curve is then read there for every truck, in `screen`, in a batch, and in a replay for the station's own limits and every proposal alike. It's `:off` unless you give it, and setting it to `:off` goes back to the probe.

```stet
by_probe = Station {
  limits: Limits { single: 20_000, tandem: 34_000, tridem: 42_000, quad: 50_000, total: 80_000 },
  calibration: Calibration {
    by_temperature: Curve([Point { at: 70, factor: 10_000 }, Point { at: 140, factor: 9_500 }]),
  },
}

by_hand = Station { ..by_probe, entered_temperature: :on(112) }
truck = Reading {
  loads: [12_000, 17_400, 17_400, 17_400, 17_400],
  spacings: [204, 52, 396, 49],
  speed: 60,
  temperature: 70,  // This is what the probe said.
}

for station in [by_probe, by_hand] {
  verdict = weighscreen.screen(station, truck)
  Console.print("{verdict.signal()} {verdict.weights}")
}
```
```text
pull_in [12000, 17400, 17400, 17400, 17400]
pass [11640, 16878, 16878, 16878, 16878]
```

**An entered temperature has to be plausible.** While it's outside the station's plausible range, as 194 typed for 94 would be, every truck is called in and gets no weights. Each gets `implausible_temperature`, once, unless it's `incomplete` or has `implausible_axle_count`, which stand alone.

**The probe still has to give a plausible temperature.** If it gives none, or one outside the plausible range, the truck is called in as `incomplete` or `implausible_temperature`, whatever is entered.

A `Traffic` keeps what the probe said, so you can screen it again with another entered temperature, or with none.

## The bridge formula
A short, heavy truck can be within all the other limits, and still put too much weight on too little road. To call such trucks in, set the limits' `bridge` to `:on(percentage)`, with a whole `Percentage` from 50 to 200. At 100 it's the formula itself, and 95 calls trucks in sooner. It's `:off` unless you give it. Each proposal in a replay has its own, whatever the station's is.

```stet
limits = Limits { single: 20_000, tandem: 34_000, tridem: 42_000, quad: 50_000, total: 80_000 }
without = Station { limits, calibration: Calibration {} }
with_formula = Station { ..without, limits: Limits { ..limits, bridge: :on(100) } }
dump_truck = Reading {
  loads: [19_500, 14_000, 14_000, 14_000],
  spacings: [130, 52, 52],
  speed: 60,
  temperature: 70,
}

if weighscreen.screen(with_formula, dump_truck).worst_run is some(run) {
  Console.print("axles {run.first} to {run.last}: {run.weight} lb against {run.allowance}")
}

// What would switching it on cost?
outcome = weighscreen.replay(without, Traffic.of([dump_truck]), [with_formula.limits])
Console.print("{outcome.proposed[0].newly_stopped} newly stopped")
```
```text
axles 0 to 3: 61500 lb against 55500
1 newly stopped
```

1. **Runs.** A run is any two or more consecutive axles, up to the whole truck, in a group or not. Its span is the sum of its spacings, and its weight is the sum of its corrected weights. Two axles within 96 in are left to the tandem limit, and are never named, however low the percentage is.
2. **The allowance.** Three or more axles that span 96 in or less are allowed 34,000 lb, whatever the tandem limit is. A longer run of N axles is allowed 500 × (L × N / (N − 1) + 12 × N + 36) lb. L is its span to the nearest foot, and six inches go up. That's worked exactly and then rounded to the nearest 500 lb, and an exact half goes down. There's no cap.
3. **Two tandems.** A run of exactly four axles, whose first and last spacings are each at most 96 in and whose L is at least 36, is allowed 68,000 lb if the formula gives less. All these uses of 96 in are fixed, whatever the `group_spacing` is.
4. **The reason.** A run is over when 100 × its weight is more than the percentage × its allowance. A truck with such a run gets `over_bridge`, once. An incomplete or implausible reading isn't tested.
5. **The worst run.** Exactly when it has `over_bridge`, a verdict's `worst_run` is the `Run` for the officer to weigh. That has its `first` and `last` axles, counted from 0, its `weight`, and its `allowance` before the percentage. It's the run where 100 × weight − percentage × allowance is largest. A tie goes to the run that starts nearest the front, and then to the shorter.

## Settings from typed numbers
`bridge` and `entered_temperature` are each a `Setting`, which is `:off` or `:on(number)`. Only `:off` switches one off. Test a number that someone typed with its type's `of`, and say what happens if it's out of range.

```stet
import road/weighscreen { Percentage, Station, Temperature }

type OutOfRange { typed: Int }

fn set_bridge(edit station: Station, typed: Int) {
  station.limits.bridge = :on(Percentage.of(typed) else fail OutOfRange { typed })
}

fn enter_temperature(edit station: Station, typed: Int) {
  station.entered_temperature = :on(Temperature.of(typed) else fail OutOfRange { typed })
}

fn describe_bridge(station: Station) -> Text {
  if station.limits.bridge is :on(percentage) { "{percentage}%" } else { "off" }
}
```

`bridge: Percentage.of(typed)` doesn't build, and `:on(typed)` panics if the number is out of range.

## Speed
bench/stations.stet takes ten busy stations' years, of 7.3 million made-up trucks each. For each it adds the readings, screens them, reads every signal and the verdict on each truck that's called in, and replays the year under five calibrations with 100 proposals each. These times are for all ten, with the bridge formula off, on a four-core AMD EPYC with AVX-512, and leave out making up the readings. To take your own, run `stet build bench/stations.stet -o tmp/bench && tmp/bench`.

| | One core | Four cores |
|-|-:|-:|
| `Traffic.add` | 900 ms | 900 ms |
| `screen_batch` | 190 ms | 60 ms |
| Reading signals and verdicts | 130 ms | 130 ms |
| `replay`, 50 times | 760 ms | 200 ms |
| In all | 2.0 s | 1.3 s |
| Peak memory | 118 MB | 124 MB |

By comparison, `screen` takes 370 ms to go through one year once. bench/main.stet times the calls one by one, and bench/unusual.stet times tiny and unusual traffic.

A `Traffic` sorts trucks by their axles and rough weight into segments of 512, and packs each value into the bits that it needs. A segment isn't weighed if even its worst values are within the limits. A `Screening` keeps weights only for the trucks that are called in. So the `verdict` on a truck that passed is worked out when you ask for it, in about 70 ns, and screening is several times slower if most trucks are called in.

### With the bridge formula
These are bench/main.stet's best times for one year, on a four-core Intel Xeon with AVX-512, which is slower than the machine above. Each is for one core, and then for four. About 2% of the trucks are called in with the formula off or at 100, and 69% at 50.

| | Off | Bridge 100 | Bridge 50 |
|-|-:|-:|-:|
| `screen`, truck by truck, on one core | 455 ms | 715 ms | 765 ms |
| `screen_batch` | 20 ms, 6 ms | 34 ms, 11 ms | 146 ms, 49 ms |
| The same, and reading every signal and each stop's verdict | 29 ms, 18 ms | 47 ms, 27 ms | 712 ms, 635 ms |
| `replay` with 1 proposal | 12 ms, 4 ms | 27 ms, 9 ms | 83 ms, 29 ms |
| `replay` with 100 proposals | 14 ms, 6 ms | 31 ms, 9 ms | 90 ms, 31 ms |

A batch or a replay finds the lowest percentage that each truck would pass at, so proposals with different percentages share one weighing. It skips the formula for a segment whose worst values are within it. A worst run is worked out when you ask for that truck's `verdict`, in about 110 ns, which `signal` and `reasons` don't cost.

The number of runs grows as the square of the axles. A truck with 255 takes about 125 µs in `screen` or to name its worst run, and about 30 µs of one core in a batch or a replay.

## Memory
| | What it takes |
|-|-|
| A `Traffic` | About 14 bytes a truck for the made-up traffic. Readings that vary more take more, up to about 25 bytes for five axles. |
| A `Screening` | Up to about 20 bytes a truck, if they have five axles and are all called in. |
| `replay` | 120 bytes for each proposal's `Tally`. While it runs, it needs up to about 40 MB more, and 2 MB for each further core, however many trucks and proposals there are. |

## What's proved
These hold for every reading, station and traffic. A reading is *sound* if it's complete and plausible, and any entered temperature is plausible too. The claims are in proved.stet and calibration.stet, and rules.stet says which verdict a truck has to get.

**Who is called in:**
- A truck whose reading isn't sound is always called in, and gets no weights. Entering a temperature takes none of its reasons away, and a plausible one doesn't change its verdict.
- No truck is weighed or passed at a temperature outside its station's plausible range.
- A truck with a sound reading passes exactly when its corrected axles, groups and total are all within their limits and, if the bridge formula is on, no run is over.
- With the formula on, every run of a truck that passes is within a limit: the tandem limit for two axles within 96 in, and the percentage of its allowance for any other.
- Tightening never lets a stopped truck pass. Tightening is any mix of lower limits, switching the bridge formula on or lowering its percentage, narrower plausible ranges and a wider group spacing. Changing the calibration can let one pass, and so can entering, changing or clearing a temperature.

**Its reasons:**
- A truck gets exactly the reasons that "How a truck is judged" gives it, each once and in that order.
- It gets `over_bridge` exactly when the formula is on and a run is over. Then, and only then, its verdict names the worst run, with the right weight and allowance. "The bridge formula" says which runs are over, and which is the worst.
- The formula changes no weight and no other reason.

**Its weights, if the reading is sound:**
- Each corrected weight is the load times the calibration's factor, to the nearest pound. That's the factor at the truck's own speed and at the entered temperature, or at the probe's if none is entered.
- While a temperature is entered, the verdict is the same whichever plausible temperature the probe gives.
- `total()` is the sum of the weights, and is above the limit exactly when the truck has `over_total`. Any other reading has no total.

**The calibration:**
- At one of its points, a curve gives that point's factor. Between two points it follows the straight line, to the nearest ten-thousandth, and beyond an end it gives that end's factor.
- The calibration's factor is the two curves' product, to the nearest ten-thousandth.
- A curve is refused exactly when it has no points, or when a point's speed or temperature isn't above the one before it. The error says which, and `out_of_order` has the index of such a point.
- `Curve.flat` gives its factor everywhere, and `Calibration {}` leaves every load as it was measured.

**Batches and replays:**
- A batch gives each truck exactly the signal, reasons, weights and worst run that `screen` gives it. So the rules above hold for a batch too.
- Each of a replay's counts is exactly what `screen` would give, truck by truck, with those limits. So its stops include every reading that isn't sound, and a proposal that only tightens the station's limits has no `newly_passed`.
- Both hold with all the shortcuts that make them fast, such as packing the readings, not weighing trucks that are surely within the limits, and doing the sums in vectors.

**No reading makes `screen`, adding, batching, reading a batch's results or replaying panic.**

The proofs are about the source code. They take the compiler and Stet's standard library on trust, including that a loop on several cores gives what it would on one, and they assume that memory doesn't run out. They say nothing of speed, or of whether a calibration suits its sensors.

## What's only tested
- That the optimized machine code does what the source says. With and without AVX-512, the batch and the replay are compared with `screen` on a whole year with the formula off and on and with a temperature entered (test/year.sh), and on about 3,800 generated batches, most of them both with an entered temperature and without (test/edges.sh). Those have missing and wild values, up to 255 axles, sizes around the ends of vectors, segments and pages, and limits and percentages that a truck only just meets or is just over. On a machine without AVX-512, both builds run the narrower code.
- The memory that adding, batching and replaying take on one core, for up to a year of trucks and 100,000 proposals (test/memory.sh).
- That a program is refused, when it's built or as it runs, if it gives a percentage, an entered temperature or a group spacing that's out of range (test/settings.sh).
- That the shortcuts are taken at all, since the answers would be the same without them.
- That the default plausible ranges and group spacing are the numbers above. The proofs hold whatever they are.

## What's checked at run time
These panic: a setting that's outside its type's range, a truck number that's past the end of a batch, and more than 2^48 trucks in one `Traffic`. So test a setting that comes from outside with its type's `of`, as in `Limit.of(pounds)`, which is none if it's out of range.

Stet doesn't carry this package's proofs that nothing else panics over to a caller's `must not panic`, and so rejects the calls there. `must only panic explicitly` accepts them, if your code first tests the sizes: that `traffic.size()` is below 2^48 before an `add`, that a truck's number is below `screening.size()`, and that a proposal's is below `proposed.size`.

## Changing the code
Change rules.stet and plain.stet first, and `stet prove` then shows where the batch and the replay no longer agree. Each function's claims are at its top, and most lemmas are in proofs/. A `ProofOnly` field or parameter names the trucks that some data stands for, and isn't in the built program. `stet doc FILE --code` prints a file without its proofs.
