// Says which verdict a truck has to get. The plain version, the batch and the replay are each
// proved against this, and none of it is ever run.

import ./flaws { has_flaw, is_sound }
import ./reading { Reading }
import ./station { Limits, Station }
import ./verdict { Reason, Run, Verdict, are_in_order }

internal spec fn is_verdict_on(station: Station, reading: Reading, verdict: Verdict) -> Bool {
  verdict.weights == weights_of(station, reading)
    and are_in_order(verdict.reasons)
    and every reason: Reason {
      verdict.reasons.has(reason) == has_reason(station, reading, reason)
    }
    and is_run_to_weigh(station, reading, verdict.worst_run)
}

internal spec fn is_stopped(station: Station, reading: Reading) -> Bool {
  any reason: Reason { has_reason(station, reading, reason) }
}

internal spec fn has_reason(station: Station, reading: Reading, reason: Reason) -> Bool {
  if not is_sound(reading, station) { return has_flaw(reading, station, reason) }

  if reason == :over_bridge {
    return station.limits.bridge is :on(percentage)
      and breaks_formula(percentage, weights_of(station, reading), spacings_of(reading))
  }

  is_over(station.limits, weights_of(station, reading), closeness(station, reading), reason)
}

// A reading that isn't sound gets no weights.
internal spec fn weights_of(station: Station, reading: Reading) -> [Int] {
  if not is_sound(reading, station) { return [] }
  factor = station.calibration.factor(reading.speed else 0, temperature_of(station, reading))
  reading.loads.map(load => ((load else 0) * factor + 5_000) / 10_000)
}

// While a temperature is entered, it's used in place of the probe's.
internal spec fn temperature_of(station: Station, reading: Reading) -> Int {
  if station.entered_temperature is :on(entered) { entered } else { reading.temperature else 0 }
}

// Whether each axle is in one group with the next.
internal spec fn closeness(station: Station, reading: Reading) -> [Bool] {
  reading.spacings.map(spacing => (spacing else 0) <= station.group_spacing)
}

internal spec fn spacings_of(reading: Reading) -> [Int] {
  reading.spacings.map(spacing => spacing else 0)
}

internal spec fn is_over(limits: Limits, weights: [Int], is_close: [Bool], reason: Reason) -> Bool {
  match reason {
    :over_single => any weight in weights { weight > limits.single }
    :over_tandem => has_subgroup_over(weights, is_close, 2, 2, limits.tandem)
    :over_tridem => has_subgroup_over(weights, is_close, 3, 3, limits.tridem)
    :over_quad => has_subgroup_over(weights, is_close, 4, weights.size, limits.quad)
    :over_total => weights.sum() > limits.total
    else => false
  }
}

// Whether some subgroup of `fewest` to `most` axles weighs more than `limit`. A subgroup is part or
// all of a group: consecutive axles, each close to the next. A run needn't be in a group.
internal spec fn has_subgroup_over(
  weights: [Int],
  is_close: [Bool],
  fewest: Int,
  most: Int,
  limit: Int,
) -> Bool {
  is_close.size + 1 == weights.size and any first in 0..weights.size {
    any last in first + 1..weights.size {
      (every i in first..last { is_close[i] })
        and fewest <= last + 1 - first <= most
        and weights[first..last + 1].sum() > limit
    }
  }
}

// A truck has a run to weigh just when it has `over_bridge`, and that's its worst.
internal spec fn is_run_to_weigh(station: Station, reading: Reading, named: Run?) -> Bool {
  run = named else return not has_reason(station, reading, :over_bridge)
  has_reason(station, reading, :over_bridge)
    and station.limits.bridge is :on(percentage)
    and is_worst_run(percentage, weights_of(station, reading), spacings_of(reading), run)
}

internal spec fn breaks_formula(percentage: Int, weights: [Int], spacings: [Int]) -> Bool {
  opaque

  any first in 0..weights.size {
    any last in first + 1..weights.size {
      excess_of(percentage, weights, spacings, first, last) > 0
    }
  }
}

internal spec fn is_worst_run(percentage: Int, weights: [Int], spacings: [Int], run: Run) -> Bool {
  opaque

  worst = excess_of(percentage, weights, spacings, run.first, run.last)
  is_run_of(weights, spacings, run) and worst > 0 and every first in 0..weights.size {
    every last in first + 1..weights.size {
      excess = excess_of(percentage, weights, spacings, first, last)
      if first < run.first or (first == run.first and last < run.last) {
        excess < worst
      } else {
        excess <= worst
      }
    }
  }
}

internal spec fn is_run_of(weights: [Int], spacings: [Int], run: Run) -> Bool {
  is_judged_run(weights, spacings, run.first, run.last)
    and run.weight == weights[run.first..run.last + 1].sum()
    and run.allowance == allowance_of(spacings, run.first, run.last)
}

// How far a run is over, in hundredths of a pound, or 0 if it's left to the tandem limit.
internal spec fn excess_of(
  percentage: Int,
  weights: [Int],
  spacings: [Int],
  first: Int,
  last: Int,
) -> Int {
  opaque

  if not is_judged_run(weights, spacings, first, last) { return 0 }
  100 * weights[first..last + 1].sum() - percentage * allowance_of(spacings, first, last)
}

// Whether these axles are a run that the bridge formula applies to: any but a pair within 96 in.
internal spec fn is_judged_run(weights: [Int], spacings: [Int], first: Int, last: Int) -> Bool {
  0 <= first < last < weights.size
    and last <= spacings.size
    and (last > first + 1 or spacings[first..last].sum() > 96)
}

internal spec fn allowance_of(spacings: [Int], first: Int, last: Int) -> Int {
  require 0 <= first < last <= spacings.size

  if spacings[first..last].sum() <= 96 { return 34_000 }

  axles = last + 1 - first
  feet = (spacings[first..last].sum() + 6) / 12
  is_two_tandems = axles == 4 and spacings[first] <= 96 and spacings[last - 1] <= 96 and feet >= 36
  if is_two_tandems { max(formula(axles, feet), 68_000) } else { formula(axles, feet) }
}

// 500 × (L × N / (N − 1) + 12 × N + 36), to the nearest 500. An exact half goes down.
internal spec fn formula(axles: Int, feet: Int) -> Int {
  opaque

  require axles >= 2

  whole = feet * axles / (axles - 1) + 12 * axles + 36
  is_past_half = 2 * (feet * axles % (axles - 1)) > axles - 1
  500 * if is_past_half { whole + 1 } else { whole }
}
