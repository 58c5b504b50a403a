// Runs generated edge cases through the built package, and compares every verdict and count with
// the plain version's. test/edges.sh builds it for each width of vector.

import random { Rng }
import weighscreen { Calibration, Limits, Reading, Reason, Station, screen }
import ./agreement { compare }
import ./counts { Counts }
import ./generate {
  draw_convoy, draw_limits, draw_readings, draw_station, enter_temperature, no_limit, unlimited,
  widest,
}

// These are on both sides of the end of a block, a row, a word and a segment.
const sizes = [1, 15, 16, 17, 31, 32, 33, 63, 64, 65, 511, 512, 513, 1_100]

// These are on both sides of each change in how trucks are binned.
const axle_counts = [2, 3, 4, 5, 6, 9, 10, 13]
const long_axle_counts = [135, 136, 255]

fn main() {
  var seen = Counts {}
  for seed in 0..1_400 { try_mixed(seed, sizes[seed % sizes.size], edit seen) }
  for seed, size in [4_096, 4_097, 65_535, 65_536, 140_000] { try_mixed(seed, size, edit seen) }
  for seed in 0..1_120 {
    axles = axle_counts[seed / sizes.size % axle_counts.size]
    try_convoy(seed, axles, sizes[seed % sizes.size], edit seen)
  }

  for seed in 0..24 { try_convoy(seed, long_axle_counts[seed % 3], 65, edit seen) }
  for axles in 2..=255 {
    for spacing in [97, 102, 301] { try_full_length(axles, spacing, edit seen) }
  }

  // Two axles this close have no allowance to try.
  for axles in 3..=255 {
    for spacing in [0, 1] { try_full_length(axles, spacing, edit seen) }
  }

  for reason in Reason.all {
    if not seen.reasons.has(reason) { panic("no truck was called in for {reason}") }
  }

  Console.print("the edge cases agree, with {seen.stops} stops")
}

fn try_mixed(seed: Int, size: Size, edit seen: Counts) {
  var rng = random.new(u64(seed))
  station = draw_station(edit rng)
  readings = draw_readings(edit rng, station.plausible, size)
  proposals = [draw_limits(edit rng), draw_limits(edit rng)]
  name = "mixed traffic {seed} of {size}"
  try_case(name, station, readings, proposals, edit seen)

  entered = enter_temperature(edit rng, station)
  try_case("{name} at an entered temperature", entered, readings, proposals, edit seen)
}

fn try_convoy(seed: Int, axles: Size, size: Size, edit seen: Counts) {
  var rng = random.new(u64(seed))
  station = Station { ..draw_station(edit rng), plausible: widest }
  readings = draw_convoy(edit rng, axles, size)
  name = "convoy {seed} of {axles} axles"
  try_closest_limits(name, station, readings, edit seen)

  entered = enter_temperature(edit rng, station)
  try_closest_limits("{name} at an entered temperature", entered, readings, edit seen)
}

// Tries the limits that the trucks only just meet, and then each of them a pound lower. Then it
// does the same for the bridge percentage.
fn try_closest_limits(name: Str, station: Station, readings: [Reading], edit seen: Counts) {
  met = Limits {
    single: lowest_met(station, readings, :over_single),
    tandem: lowest_met(station, readings, :over_tandem),
    tridem: lowest_met(station, readings, :over_tridem),
    quad: lowest_met(station, readings, :over_quad),
    total: lowest_met(station, readings, :over_total),
  }

  needed = lowest_percentage(station, readings)
  trials = [
    met,
    Limits { ..met, single: max(0, met.single - 1) },
    Limits { ..met, tandem: max(0, met.tandem - 1) },
    Limits { ..met, tridem: max(0, met.tridem - 1) },
    Limits { ..met, quad: max(0, met.quad - 1) },
    Limits { ..met, total: max(0, met.total - 1) },
    Limits { ..met, bridge: :on(needed) },
    Limits { ..met, bridge: :on(max(50, needed - 1)) },
  ]

  for limits in trials {
    try_case(name, Station { ..station, limits }, readings, [met], edit seen)
  }
}

// The lowest limit at which no truck has this reason.
fn lowest_met(station: Station, readings: [Reading], reason: Reason) -> Int {
  var low = 0, high = no_limit
  while low < high {
    limit = (low + high) / 2
    limits = Limits { single: limit, tandem: limit, tridem: limit, quad: limit, total: limit }
    trial = Station { ..station, limits }
    if readings.any(reading => screen(trial, reading).reasons.has(reason)) {
      low = limit + 1
    } else {
      high = limit
    }
  }

  low
}

// The lowest percentage at which no truck is over the bridge formula, or else the highest there is.
fn lowest_percentage(station: Station, readings: [Reading]) -> Int {
  50 + List.filled_by(150, i => 50 + i).partition_point(bridge => {
    trial = Station { ..station, limits: Limits { ..station.limits, bridge: :on(bridge) } }
    readings.any(reading => screen(trial, reading).reasons.has(:over_bridge))
  })
}

// Tries a truck that weighs just what the formula allows it, and those with a pound less and more.
fn try_full_length(axles: Size, spacing: Int, edit seen: Counts) {
  station = Station {
    limits: Limits { ..unlimited, bridge: :on(100) },
    calibration: Calibration {},
    plausible: widest,
  }

  heaviest = evenly_loaded(axles, spacing, axles * widest.max_load)
  whole = screen(station, heaviest).worst_run else panic("the heaviest truck is over")
  readings = List.filled_by(3, i => evenly_loaded(axles, spacing, whole.allowance - 1 + i))
  proposals = [
    unlimited,
    Limits { ..unlimited, bridge: :on(99) },
    Limits { ..unlimited, bridge: :on(101) },
  ]
  try_case("{axles} axles, {spacing} in apart", station, readings, proposals, edit seen)
}

fn evenly_loaded(axles: Size, spacing: Int, total: Int) -> Reading {
  Reading {
    loads: List<Int?>.filled_by(axles, axle => (total + axle) / axles),
    spacings: List<Int?>.filled(axles - 1, spacing),
    speed: 60,
    temperature: 70,
  }
}

fn try_case(
  name: Str,
  station: Station,
  readings: [Reading],
  proposals: [Limits],
  edit seen: Counts,
) {
  verdicts = compare(station, readings, proposals) catch e { panic("{name} disagreed at {e}") }
  for verdict in verdicts { seen.add(verdict, verdict) }
}
