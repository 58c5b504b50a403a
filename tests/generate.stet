// Draws stations and readings that sit on the edges where two versions could disagree.

import random { Rng }
import weighscreen { Calibration, Curve, Limits, Plausible, Point, Reading, Station }

pub const no_limit = 1_000_000_000

// No truck is over these.
pub const unlimited = Limits {
  single: no_limit,
  tandem: no_limit,
  tridem: no_limit,
  quad: no_limit,
  total: no_limit,
}

// The trucks that are drawn here are often just within these, or just over.
pub const usual_limits = Limits {
  single: 14_000,
  tandem: 24_000,
  tridem: 34_000,
  quad: 46_000,
  total: 60_000,
}

fn one_of(edit rng: Rng, choices: [Int]) -> Int { choices[rng.below(choices.size)] }

fn draw_curve(edit rng: Rng) -> Curve {
  // With no correction, round loads often add up to exactly a limit.
  if rng.chance(0.5) {
    return Curve.flat(one_of(edit rng, [10_000, 10_000, 10_000, 5_000, 20_000]))
  }

  var points = List<Point>(), at = rng.between(-80, 40)
  for _ in 0..rng.between(1, 6) {
    points.push(Point { at: i16(at), factor: rng.between(7_000, 13_000) })
    at += rng.between(1, 70)
  }

  Curve(points) catch e { panic("{e}") }
}

fn draw_limit(edit rng: Rng, usual: Int) -> Int {
  one_of(edit rng, [usual, usual, usual - 1, usual + 1_000, rng.below(2 * usual), no_limit, 0])
}

pub fn draw_limits(edit rng: Rng) -> Limits {
  any_percentage = rng.between(50, 200)
  Limits {
    single: draw_limit(edit rng, usual_limits.single),
    tandem: draw_limit(edit rng, usual_limits.tandem),
    tridem: draw_limit(edit rng, usual_limits.tridem),
    quad: draw_limit(edit rng, usual_limits.quad),
    total: draw_limit(edit rng, usual_limits.total),
    bridge: if rng.chance(0.4) {
      :off
    } else {
      :on(one_of(edit rng, [50, 100, 200, any_percentage]))
    },
  }
}

pub const widest = Plausible {
  max_axles: 255,
  min_load: 0,
  max_load: 65_000,
  min_spacing: 0,
  max_spacing: 65_000,
  min_speed: 0,
  max_speed: 254,
  min_temperature: -60,
  max_temperature: 194,
}

pub fn draw_station(edit rng: Rng) -> Station {
  Station {
    limits: draw_limits(edit rng),
    calibration: Calibration {
      by_speed: draw_curve(edit rng),
      by_temperature: draw_curve(edit rng),
    },
    group_spacing: one_of(edit rng, [96, 96, 96, 97, 200, 65_000]),
    plausible: match rng.below(8) {
      0 | 1 => widest
      2 => Plausible { max_axles: 5, max_load: 15_000, max_spacing: 200, min_temperature: 32 }
      3 => Plausible { min_speed: 70, max_speed: 50 }
      else => Plausible {}
    },
  }
}

pub fn enter_temperature(edit rng: Rng, station: Station) -> Station {
  any_degrees = rng.between(-60, 194)
  (low, high) = (station.plausible.min_temperature, station.plausible.max_temperature)
  edges = [-60, 0, 194, max(low - 1, -60), low, high, min(high + 1, 194)]
  degrees = if rng.chance(0.3) { one_of(edit rng, edges) } else { any_degrees }
  Station { ..station, entered_temperature: :on(degrees) }
}

// Mostly `usual`, and otherwise missing, wild, or at an end of the range from `low` to `high`.
fn draw_value(edit rng: Rng, usual: Int, low: Int, high: Int) -> Int? {
  match rng.below(120) {
    0 => none
    1 => one_of(edit rng, [Int.min_value(), Int.max_value(), usual + 256, usual + 65_536, -usual])
    2..=7 => one_of(edit rng, [low - 1, low, high, high + 1])
    else => usual
  }
}

pub fn draw_reading(edit rng: Rng, plausible: Plausible) -> Reading {
  axles = if rng.chance(0.6) { 5 } else { rng.below(15) }
  gaps = if rng.chance(0.02) { rng.below(15) } else { axles - 1 }

  var loads = List<Int?>(), spacings = List<Int?>()
  for _ in 0..axles {
    usual = if rng.chance(0.8) { 1_000 * rng.between(9, 14) } else { rng.between(2_000, 20_000) }
    loads.push(draw_value(edit rng, usual, plausible.min_load, plausible.max_load))
  }

  for _ in 0..gaps {
    usual = one_of(edit rng, [24, 44, 52, 52, 53, 96, 97, 200])
    spacings.push(draw_value(edit rng, usual, plausible.min_spacing, plausible.max_spacing))
  }

  speed = rng.between(10, 100)
  degrees = rng.between(-40, 170)
  Reading {
    loads,
    spacings,
    speed: draw_value(edit rng, speed, plausible.min_speed, plausible.max_speed),
    temperature: draw_value(
      edit rng,
      degrees,
      plausible.min_temperature,
      plausible.max_temperature,
    ),
  }
}

pub fn draw_readings(edit rng: Rng, plausible: Plausible, count: Size) -> List<Reading> {
  var readings = List<Reading>()
  for _ in 0..count { readings.push(draw_reading(edit rng, plausible)) }
  readings
}

// The values from `low` that fit in `bits` more bits.
data Spread { low: Int, bits: Int }

fn draw_spread(edit rng: Rng, top: Int, most_bits: Int) -> Spread {
  bits = rng.between(0, min(most_bits, top.bit_width()))
  room = max(0, top + 1 - (1 << bits))
  Spread { low: one_of(edit rng, [rng.between(0, room), min(95, room), room]), bits }
}

fn Spread.draw(self, edit rng: Rng) -> Int { @low + rng.below(1 << @bits) }

// Trucks that are alike, so that they fill segments whose worst values are near their real ones.
// Their columns take every width, and reach the ends of the widest plausible ranges.
pub fn draw_convoy(edit rng: Rng, axles: Size, count: Size) -> List<Reading> {
  most_bits = one_of(edit rng, [0, 1, 2, 8, 16])
  speed = draw_spread(edit rng, widest.max_speed, most_bits)
  warmth = draw_spread(edit rng, widest.max_temperature - widest.min_temperature, most_bits)
  top_load = one_of(edit rng, [20_000, 32_767, widest.max_load])
  top_spacing = one_of(edit rng, [97, 720, widest.max_spacing])

  var load_spreads = List<Spread>(), spacing_spreads = List<Spread>()
  for _ in 0..axles {
    load_spreads.push(draw_spread(edit rng, top_load, most_bits))
  }

  for _ in 1..axles {
    spacing_spreads.push(draw_spread(edit rng, top_spacing, most_bits))
  }

  var readings = List<Reading>()
  for _ in 0..count {
    var loads = List<Int?>(), spacings = List<Int?>()
    for spread in load_spreads { loads.push(spread.draw(edit rng)) }
    for spread in spacing_spreads { spacings.push(spread.draw(edit rng)) }
    temperature = widest.min_temperature + warmth.draw(edit rng)
    readings.push(Reading { loads, spacings, speed: speed.draw(edit rng), temperature })
  }

  readings
}
