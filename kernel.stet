// Corrects and weighs a block of trucks at once, one in each lane. Each `for k in 0..lanes` is a
// few vector instructions. The sums use `+%` to spare them a guard, and can't wrap: a load is under
// 2^16 and a factor is at most 40_000, and a truck's 255 axles weigh under 2^26 together.

import ./calibration { unity }
import ./station { Limits, Station }
import ./traffic { Conditions, Row, lanes, lowest_speed, lowest_temperature }
import ./verdict { Reason }

// One corrected weight for each truck in a block.
internal type Weights = [i32; lanes]

// A set of reasons, with a bit for each.
internal type ReasonBits = u16

internal inline fn bit_of(reason: Reason) -> ReasonBits { u16(1) << Int(reason) }

internal inline fn bit_if(applies: Bool, reason: Reason) -> ReasonBits {
  if applies { bit_of(reason) } else { 0 }
}

// The settings that weighing depends on, in the widths that the lanes have. The limits aren't among
// them, so a replay can weigh a truck once and then try it against many.
internal type Scale {
  // The factor for each stored speed and temperature, or 0 for one that's implausible.
  by_speed: [u16; 256],
  by_temperature: [u16; 256],
  max_axles: Int,
  min_load: u16,
  max_load: u16,
  min_spacing: u16,
  max_spacing: u16,
  group_spacing: u16,
}

internal fn Scale.new(station: Station) -> Scale {
  plausible = station.plausible

  var by_speed = [u16(0); 256], by_temperature = [u16(0); 256]
  for speed in plausible.min_speed..=plausible.max_speed {
    by_speed[speed - lowest_speed] = u16(station.calibration.by_speed.factor_at(speed))
  }

  for degrees in plausible.min_temperature..=plausible.max_temperature {
    by_temperature[degrees - lowest_temperature] =
      u16(station.calibration.by_temperature.factor_at(degrees))
  }

  Scale {
    by_speed,
    by_temperature,
    max_axles: plausible.max_axles,
    min_load: u16(plausible.min_load),
    max_load: u16(plausible.max_load),
    min_spacing: u16(plausible.min_spacing),
    max_spacing: u16(plausible.max_spacing),
    group_spacing: u16(station.group_spacing),
  }
}

// Whether trucks with this many axles are weighed at all.
internal fn Scale.accepts(self, axles: Int) -> Bool { axles <= @max_axles }

// For each truck, the flaws in its reading and the heaviest weight that each limit applies to. A
// weight is 0, which is over no limit, if the truck has no such group or its reading has a flaw.
internal data Weighed {
  flaws: [ReasonBits; lanes],
  single: Weights,
  tandem: Weights,
  tridem: Weights,
  quad: Weights,
  total: Weights,
}

internal inline fn Weighed.is_over(self, k: Size, limits: Limits) -> Bool {
  (@single[k] > i32(limits.single))
    | (@tandem[k] > i32(limits.tandem))
    | (@tridem[k] > i32(limits.tridem))
    | (@quad[k] > i32(limits.quad))
    | (@total[k] > i32(limits.total))
}

// The weight of a run of axles that doesn't exist. It stays negative whatever axles are added to
// it.
const no_run = i32(-1_000_000_000)

inline fn scaled(value: u32, factor: u32) -> u32 { (value *% factor +% unity / 2) / unity }

// Weighs one block, and passes each axle's corrected weights to `keep`, from front to back.
internal inline fn Scale.weigh(
  self,
  conditions: Conditions,
  rows: [Row],
  keep: fn(Weights),
) -> Weighed {
  var by_speed = [u16(0); lanes], by_temperature = [u16(0); lanes], factor = [u32(0); lanes]
  for k in 0..lanes { by_speed[k] = @by_speed[conditions.speeds[k]] }
  for k in 0..lanes {
    by_temperature[k] = @by_temperature[conditions.temperatures[k]]
  }

  for k in 0..lanes { factor[k] = scaled(by_speed[k], by_temperature[k]) }

  // These are the runs of 1, 2, 3 and 4 or more close axles that end at the latest axle.
  var run1 = [i32(0); lanes], run2 = [no_run; lanes], run3 = [no_run; lanes], run4 = [no_run; lanes]
  for k in 0..lanes { run1[k] = i32.wrap(scaled(rows[0][k], factor[k])) }
  keep(run1)

  var single = run1, total = run1
  var tandem = [i32(0); lanes], tridem = [i32(0); lanes], quad = [i32(0); lanes]
  var lightest = rows[0], heaviest = rows[0]
  var shortest = [u16.max_value(); lanes], longest = [u16(0); lanes]
  for at in 2..rows.size by 2 {
    spacings = rows[at - 1]
    loads = rows[at]
    for k in 0..lanes {
      lightest[k] = min(lightest[k], loads[k])
      heaviest[k] = max(heaviest[k], loads[k])
      shortest[k] = min(shortest[k], spacings[k])
      longest[k] = max(longest[k], spacings[k])
    }

    for k in 0..lanes {
      weight = i32.wrap(scaled(loads[k], factor[k]))
      is_close = spacings[k] <= @group_spacing
      run4[k] = if is_close { max(run3[k], run4[k]) +% weight } else { no_run }
      run3[k] = if is_close { run2[k] +% weight } else { no_run }
      run2[k] = if is_close { run1[k] +% weight } else { no_run }
      run1[k] = weight
      single[k] = max(single[k], weight)
      tandem[k] = max(tandem[k], run2[k])
      tridem[k] = max(tridem[k], run3[k])
      quad[k] = max(quad[k], run4[k])
      total[k] = total[k] +% weight
    }

    keep(run1)
  }

  var flaws = [u16(0); lanes]
  for k in 0..lanes {
    flaws[k] = bit_if((lightest[k] < @min_load) | (heaviest[k] > @max_load), :implausible_load)
      | bit_if((shortest[k] < @min_spacing) | (longest[k] > @max_spacing), :implausible_spacing)
      | bit_if(by_speed[k] == 0, :implausible_speed)
      | bit_if(by_temperature[k] == 0, :implausible_temperature)
  }

  for k in 0..lanes {
    is_sound = flaws[k] == 0
    single[k] = if is_sound { single[k] } else { 0 }
    tandem[k] = if is_sound { tandem[k] } else { 0 }
    tridem[k] = if is_sound { tridem[k] } else { 0 }
    quad[k] = if is_sound { quad[k] } else { 0 }
    total[k] = if is_sound { total[k] } else { 0 }
  }

  Weighed { flaws, single, tandem, tridem, quad, total }
}
