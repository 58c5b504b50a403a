// The limits, trucks and checks that the tests share.

import weighscreen { Calibration, Curve, Limits, Point, Reading, Station, Verdict }
import ./agreement { compare }

pub const legal = Limits {
  single: 20_000,
  tandem: 34_000,
  tridem: 42_000,
  quad: 50_000,
  total: 80_000,
}

// It changes no load at 70 °F, which is what the probe says for each truck below.
pub const for_temperature = Calibration {
  by_temperature: Curve([
    Point { at: 0, factor: 10_600 },
    Point { at: 70, factor: 10_000 },
    Point { at: 140, factor: 9_500 },
  ]),
}

pub fn truck(loads: [Int], spacings: [Int]) -> Reading {
  Reading {
    loads: loads.map(load => some(load)),
    spacings: spacings.map(spacing => some(spacing)),
    speed: 60,
    temperature: 70,
  }
}

// These are the owner's trucks A and C. The first is over the legal tandem and total, and the
// second is over only the bridge formula.
pub const heavy_semi = truck([12_000, 17_400, 17_400, 17_400, 17_400], [204, 52, 396, 49])
pub const dump_truck = truck([19_500, 14_000, 14_000, 14_000], [130, 52, 52])

// Each of its loads and spacings is plausible, and differs from the others.
pub fn with_axles(count: Size) -> Reading {
  require count > 0

  truck(List.filled_by(count, axle => 9_000 + axle), List.filled_by(count - 1, gap => 100 + gap))
}

pub fn expect_agreement(station: Station, readings: [Reading], proposals: [Limits] = []) {
  expect compare(station, readings, proposals) succeeds
}

// Screens the truck alone, and fails unless a batch and a replay agree.
pub fn agreed_verdict(station: Station, reading: Reading) -> Verdict {
  compare(station, [reading], [])[0]
}
