// Makes up a station and its traffic, for the demo, the benchmark and the test of a whole year.

import random { Rng }
import weighscreen { Calibration, Curve, Limits, Point, Reading, Station }

// A busy station sees 20,000 trucks a day.
pub const trucks_per_year = 365 * 20_000

pub fn station() -> Station {
  Station {
    limits: Limits { single: 20_000, tandem: 34_000, tridem: 42_000, quad: 50_000, total: 80_000 },
    calibration: Calibration {
      by_speed: Curve([
        Point { at: 30, factor: 10_100 },
        Point { at: 55, factor: 10_000 },
        Point { at: 80, factor: 9_700 },
      ]),
      by_temperature: Curve([
        Point { at: 0, factor: 10_600 },
        Point { at: 70, factor: 10_000 },
        Point { at: 140, factor: 9_500 },
      ]),
    },
  }
}

// A kind of truck, with its axles' loads when it's full.
data Kind { loads: List<Int>, spacings: List<Int> }

const kinds: List<Kind> = [
  Kind { loads: [11_500, 16_500, 16_500, 16_500, 16_500], spacings: [204, 52, 396, 49] },
  Kind { loads: [11_500, 16_000, 16_000, 17_500, 17_500], spacings: [204, 52, 350, 122] },
  Kind { loads: [9_000, 17_000], spacings: [220] },
  Kind { loads: [13_000, 16_000, 16_000], spacings: [200, 54] },
  Kind {
    loads: [11_000, 14_000, 14_000, 13_000, 13_000, 13_000],
    spacings: [204, 52, 340, 54, 54],
  },
  Kind {
    loads: [11_000, 10_000, 10_000, 11_500, 11_500, 11_500, 11_500],
    spacings: [190, 52, 300, 54, 54, 54],
  },
  Kind { loads: [11_000, 17_500, 15_500, 15_500], spacings: [160, 340, 49] },
  Kind {
    loads: [10_500, 9_500, 9_500, 9_500, 9_500, 9_500, 9_500, 9_500],
    spacings: [190, 54, 260, 60, 60, 240, 54],
  },
  Kind {
    loads: [10_500, 9_000, 9_000, 8_500, 8_500, 8_000, 8_000, 8_000, 8_000],
    spacings: [200, 52, 380, 49, 130, 49, 370, 49],
  },
]

// The percentage of trucks that are of each kind.
const shares = [62.0, 8.0, 10.0, 6.0, 4.0, 2.0, 4.0, 2.0, 2.0]

// Trucks carry from 40% of their full loads up to `fullest` percent.
pub fn next_truck(edit rng: Rng, fullest: Int = 102) -> Reading {
  kind = kinds[rng.weighted(shares) else panic("the shares are positive")]
  percent_full = rng.between(40, fullest)

  var loads = List<Int?>(), spacings = List<Int?>()
  for load in kind.loads { loads.push(sensed(edit rng, load * percent_full / 100, 600)) }
  for spacing in kind.spacings { spacings.push(sensed(edit rng, spacing, 2)) }
  Reading {
    loads,
    spacings,
    speed: sensed(edit rng, 60, 15),
    temperature: sensed(edit rng, 70, 55),
  }
}

// Now and then, a sensor misses a value or gives a wild one.
fn sensed(edit rng: Rng, value: Int, spread: Int) -> Int? {
  match rng.below(4_000) {
    0 | 1 => none
    2 => value * 20
    else => value + rng.between(-spread, spread)
  }
}
