# weighscreen
Sensors in the road weigh passing trucks roughly, and a weigh station has to choose which ones to stop. This package corrects each axle's load for speed and pavement temperature, tests the truck against the station's limits, and says whether it should pull in, and why. It also replays stored traffic, to show how many stops other limits would have caused.

Weights are in whole pounds, spacings in inches, speeds in miles per hour and temperatures in °F.

Add it to your project with `stet add PATH/TO/THIS/FOLDER road/weighscreen`.

## Screening a truck
A `Station` holds the limits and the calibration, and a `Reading` holds what the sensors measured. Give both to `screen`.

```stet
import road/weighscreen { Calibration, Curve, Limits, Point, Reading, Station }

fn main() {
  var station = Station {
    limits: Limits { single: 20_000, tandem: 34_000, tridem: 42_000, quad: 50_000, total: 80_000 },
    calibration: Calibration {
      // Factors are in ten-thousandths, so this takes 5% off each load at 140 °F.
      by_temperature: Curve([Point { at: 70, factor: 10_000 }, Point { at: 140, factor: 9_500 }]),
    },
  }

  truck = Reading {
    loads: [12_000, 17_400, 17_400, 17_400, 17_400],
    spacings: [204, 52, 396, 49],
    speed: 60,
    temperature: 70,  // This is what the probe in the pavement said.
  }

  verdict = weighscreen.screen(station, truck)
  Console.print("{verdict.signal()} {verdict.reasons} {verdict.weights}")

  // The probe is in the shade, so an officer measures the lane by hand.
  station.entered_temperature = :on(112)
  by_hand = weighscreen.screen(station, truck)
  Console.print("{by_hand.signal()} {by_hand.reasons} {by_hand.weights}")
}
```
```text
pull_in [over_tandem, over_total] [12000, 17400, 17400, 17400, 17400]
pass [] [11640, 16878, 16878, 16878, 16878]
```

A `Verdict` has the `signal()`, the `reasons`, each axle's corrected `weights`, their `total()` and any `worst_run`.

## Replaying traffic
A `Traffic` stores readings. `replay` counts the stops that they cause with the station's own limits, and with each set of limits that you propose. `screen_batch` gives every truck's verdict.

```stet
import road/weighscreen { Calibration, Limits, Reading, Station, Traffic }

fn main() {
  limits = Limits { single: 20_000, tandem: 34_000, tridem: 42_000, quad: 50_000, total: 80_000 }
  station = Station { limits, calibration: Calibration {} }
  dump_truck = Reading {
    loads: [19_500, 14_000, 14_000, 14_000],
    spacings: [130, 52, 52],
    speed: 60,
    temperature: 70,
  }

  var traffic = Traffic()
  traffic.add(dump_truck)
  traffic.add(Reading { ..dump_truck, speed: none })  // The sensors missed this one's speed.

  // What would it cost to switch the bridge formula on?
  proposal = Limits { ..limits, bridge: :on(100) }
  outcome = weighscreen.replay(station, traffic, [proposal])
  Console.print("stops: {outcome.current.stops} now, and {outcome.proposed[0].stops} then")

  // Which trucks would those be?
  stricter = Station { ..station, limits: proposal }
  screening = weighscreen.screen_batch(stricter, traffic)
  for truck in 0..screening.size() {
    Console.print("truck {truck}: {screening.signal(truck)} {screening.reasons(truck)}")
    if screening.verdict(truck).worst_run is some(run) {
      Console.print("  axles {run.first} to {run.last}: {run.weight} lb against {run.allowance}")
    }
  }
}
```
```text
stops: 1 now, and 2 then
truck 0: pull_in [over_bridge]
  axles 0 to 3: 61500 lb against 55500
truck 1: pull_in [incomplete]
```

A replay gives a `Tally` for each set of limits, with its `stops`, `newly_stopped`, `newly_passed` and `count(reason)`. Each proposal has its own `bridge`, whatever the station's is. To try any other setting, such as a calibration, replay the same traffic with another `Station`.

A `Screening` numbers the trucks from 0, in the order that they were added. **It borrows its `Station` and its `Traffic`.** So until you've finished reading it, you can't change the station or add a truck, and you can't return it from a function that made either one. The compiler refuses those. Verdicts and tallies borrow nothing, so read out the ones that you need first.

demo/main.stet screens and replays a made-up year. Run it with `stet build demo/main.stet -o tmp/demo && tmp/demo`.

## How a truck is judged
A truck is called in if it gets any reason below. Each reason is listed once, in the order given here. A truck that fails step 1 or 2 goes no further, and gets no weights and no total.

**1. The reading has to be complete.** If a value is `none`, or there isn't one spacing between each two axles, the only reason is `incomplete`.

**2. It has to be plausible.** The station's `plausible` ranges say what to believe, and include their ends. Having one axle, or too many, gives only `implausible_axle_count`. Otherwise each part that's out of range is named: `implausible_load`, `implausible_spacing`, `implausible_speed` or `implausible_temperature`. An entered temperature has to be in range too, so a mistyped one calls every truck in. It never excuses a probe whose own is missing or implausible.

**3. The loads are corrected.** The calibration has two curves, `by_speed` and `by_temperature`. The second is read at the entered temperature if there is one, and otherwise at the probe's. A curve follows straight lines between its points, and is level beyond its ends. Each factor, and then their product, is rounded to a ten-thousandth. A load times that product is rounded to a pound. Halves go up.

**4. The weights are tested.** Neighboring axles are in one group if they're at most `group_spacing` apart. A weight that equals its limit passes.

| Reason | What's over its limit |
|-|-|
| `over_single` | Any one axle, in a group or not |
| `over_tandem` | Any two neighboring axles of a group |
| `over_tridem` | Any three neighboring axles of a group |
| `over_quad` | A whole group of four or more |
| `over_total` | All the axles together |

There's no separate limit for the steering axle, or for a group of five or more.

**5. The federal bridge formula is applied, if it's on.** It catches a truck that puts too much weight on too little road. A *run* is any two or more consecutive axles, in a group or not, and its span is the sum of its spacings. A run is over when its corrected weight is more than the `bridge` percentage of its allowance, and the truck then gets `over_bridge`. So 100 is the formula itself, and 95 calls trucks in sooner. These allowances are the same whatever the other limits and the group spacing are:

- Two axles within 96 in have none, and are left to the tandem limit.
- Three or more axles within 96 in are allowed 34,000 lb.
- A longer run of N axles is allowed 500 × (L × N / (N − 1) + 12 × N + 36) lb, with no cap. L is its span to the nearest foot, and six inches go up. The exact result is rounded to the nearest 500 lb, and a half goes down.
- Two tandems are allowed 68,000 lb if that formula gives less. They're a run of exactly four axles, whose first and last spacings are each at most 96 in and whose L is at least 36.

A verdict with `over_bridge`, and no other, names a `worst_run` for the officer to weigh. That's the run that's the most pounds over its percentage of the allowance. A tie goes to the one that starts nearest the front, and then to the shorter. It has its `first` and `last` axles, counted from 0, its `weight`, and its `allowance` before the percentage.

## Settings
A reading may hold any numbers at all, but each setting has a range.

| Setting | Its type and range | Its default |
|-|-|-|
| Each weight limit | `Limit`, 0 to 1,000,000,000 | You have to give it |
| `bridge` | `Percentage`, 50 to 200 | `:off` |
| `entered_temperature` | `Temperature`, -60 to 194 | `:off` |
| `group_spacing` | `GroupSpacing`, 96 to 65,000 | 96 |
| A curve's factors | `Factor`, 5,000 to 20,000 | 10,000 everywhere |
| The most axles that are plausible | `AxleCount`, 2 to 255 | 13 |
| Plausible loads | `Load`, 0 to 65,000 | 500 to 50,000 |
| Plausible spacings | `Spacing`, 0 to 65,000 | 24 to 720 |
| Plausible speeds | `Speed`, 0 to 254 | 10 to 100 |
| Plausible temperatures | `Temperature`, -60 to 194 | -40 to 170 |

`Curve(points)` fails if it has no points, or if their speeds or temperatures don't strictly rise.

`bridge` and `entered_temperature` are each a `Setting`, which is `:off` or `:on(number)`. A number that's out of range panics, for these as for any setting. So test one that someone typed with its type's `of`, and say what happens if it's refused.

```stet
import road/weighscreen { Percentage, Setting }

type OutOfRange { typed: Int }

fn bridge_at(typed: Int) -> Setting<Percentage> {
  :on(Percentage.of(typed) else fail OutOfRange { typed })
}

fn main() {
  for typed in [95, 49] {
    bridge = bridge_at(typed) catch e {
      Console.print("{e.typed} is out of range")
      continue
    }

    if bridge is :on(percentage) { Console.print("the formula is on at {percentage}%") }
  }
}
```
```text
the formula is on at 95%
49 is out of range
```

## What's proved
These hold for every reading, station and traffic. The claims are in proved.stet and calibration.stet, and rules.stet and flaws.stet say which verdict a truck has to get.

- `screen` gives exactly the signal, reasons, weights, total and worst run that "How a truck is judged" describes.
- So a truck with an incomplete or implausible reading is always called in, and none is weighed at a temperature that its station doesn't believe. Any other truck passes exactly when it's within every limit.
- With the formula on, every run of a truck that passes is within the tandem limit or its percentage of an allowance. The formula changes no weight and no other reason.
- Tightening never lets a stopped truck pass. Tightening is any mix of lower limits, switching the formula on or lowering its percentage, narrower plausible ranges and a wider group spacing. Changing the calibration or the entered temperature can let one pass.
- A batch gives each truck exactly what `screen` gives it, and each of a replay's counts is exactly what `screen` would give, truck by truck, with those limits.
- A curve is refused only for the two reasons above, and its error says which.
- No reading makes `screen`, adding, batching, reading a batch's results or replaying panic.

The proofs are about the source code. They take the compiler and Stet's standard library on trust, including that a loop on several cores gives what it would on one, and they assume that memory doesn't run out. They say nothing of speed, or of whether a calibration suits its sensors.

## What's only tested
- The optimized machine code does what the source says. Batches and replays are compared with `screen` on a whole year (test/year.sh) and on thousands of generated edge cases (test/edges.sh), with AVX-512 if the machine has it, and without.
- Adding, batching and replaying stay within caps on their memory, on one core (test/memory.sh).
- A percentage, an entered temperature or a group spacing that's out of range is refused, and never switches a setting off (test/settings.sh).
- The defaults are the ones above. The proofs hold whatever they are.
- The shortcuts that make a batch fast are taken. The answers would be the same without them.
- This page's examples print what it shows (test/readme.sh).

## What can panic
Besides a setting that's out of range, a truck number that's past the end of a batch panics, and so do more than 2^48 trucks in one `Traffic`.

Stet rejects these calls under a caller's `must not panic`. `must only panic explicitly` accepts them if your code first tests that `traffic.size()` is below 2^48, that a truck's number is below `screening.size()`, and that a proposal's is below `proposed.size`.

## Speed and memory
A busy station's year is 7.3 million trucks. It takes about 100 MB to store, and milliseconds to screen as a batch or to replay with a hundred proposals. [bench/README.md](bench/README.md) has the measurements.

## Changing the code
Read the files in this order. Each one opens by saying what it's for.

| Files | What they hold |
|-|-|
| weighscreen | Everything that a caller can use |
| reading, calibration, station, verdict | What goes in, and what comes out |
| flaws, rules, bridge, plain | How a truck is judged, as claims and as plain code |
| segment, page, bins, traffic | How readings are stored |
| blocks, reason_bits, runs, measures | What vector code works out for each truck |
| scale, jobs, kernel | Which segments are weighed, and how |
| stops, batch | `screen_batch` |
| thresholds, tallies | `replay` |

To change a rule, start with rules.stet and plain.stet, and `stet prove` then shows where the batch and the replay no longer agree. Never merge a spec function or a plain version with the code that it checks, since one slip would then change both.

Most lemmas are in proofs/, and the tests' shared helpers are in tests/. A `ProofOnly` value names the trucks that some data stands for, and isn't in the built program. `stet doc FILE --code` prints a file without its proofs.
