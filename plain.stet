// Screens one truck in the plainest way. This defines what a batch and a replay have to answer.
must only panic explicitly

import ./bridge
import ./calibration { corrected }
import ./flaws { find_flaws }
import ./reading { Reading, Spacing, measured, most_axles }
import ./rules { has_subgroup_over, is_over, is_verdict_on }
import ./station { Limits, Station }
import ./verdict { Reason, Verdict, Weight, are_in_order }

internal fn screen(station: Station, reading: Reading) -> Verdict {
  claim is_verdict_on(station, reading, result)
  claim never panics

  flaws = find_flaws(reading, station)
  if not flaws.is_empty() { return Verdict { reasons: flaws, weights: [] } }

  temperature = station.pavement_temperature(measured(reading.temperature))
  factor = station.calibration.factor(measured(reading.speed), temperature)
  weights: List<Weight> = reading.loads.map(load => corrected(measured(load), factor))
  is_close = reading.spacings.map(spacing => measured(spacing) <= station.group_spacing)

  var reasons = overloads(station.limits, weights, is_close)
  :on(percentage) = station.limits.bridge else return Verdict { reasons, weights }

  spacings: List<Spacing> = reading.spacings.map(spacing => measured(spacing))
  worst_run = bridge.worst_run(percentage, weights, spacings)
  if worst_run is not none { reasons.push(:over_bridge) }
  Verdict { reasons, weights, worst_run }
}

// `is_close[i]` says whether axles i and i + 1 are in one group.
fn overloads(limits: Limits, weights: [Weight], is_close: [Bool]) -> List<Reason> {
  require is_close.size + 1 == weights.size <= most_axles
  claim result.is_empty() == is_legal(limits, weights, is_close)
  claim every reason: Reason {
    result.has(reason) == is_over(limits, weights, is_close, reason)
  }

  claim are_in_order(result)

  prove every i in 0..weights.size { weights[i..i + 1].sum() == weights[i] }

  var reasons = List<Reason>()
  if weights.any(weight => weight > limits.single) { reasons.push(:over_single) }
  if has_heavy_subgroup(weights, is_close, 2, 2, limits.tandem) { reasons.push(:over_tandem) }
  if has_heavy_subgroup(weights, is_close, 3, 3, limits.tridem) { reasons.push(:over_tridem) }
  if has_heavy_subgroup(weights, is_close, 4, weights.size, limits.quad) {
    reasons.push(:over_quad)
  }

  if weights.sum() > limits.total { reasons.push(:over_total) }
  reasons
}

// Whether some subgroup of `fewest` to `most` axles weighs more than `limit`.
fn has_heavy_subgroup(
  weights: [Weight],
  is_close: [Bool],
  fewest: Size,
  most: Size,
  limit: Int,
) -> Bool {
  require is_close.size + 1 == weights.size <= most_axles
  claim result == has_subgroup_over(weights, is_close, fewest, most, limit)

  for first in 0..weights.size {
    for last in first + 1..weights.size {
      if not is_close[last - 1] { break }
      if fewest <= last + 1 - first <= most and weights[first..last + 1].sum() > limit {
        return true
      }
    }
  }

  false
}

// Whether the total, and every subgroup of one or more axles, is within its limit.
internal spec fn is_legal(limits: Limits, weights: [Weight], is_close: [Bool]) -> Bool {
  is_close.size + 1 == weights.size
    and weights.sum() <= limits.total
    and every first in 0..weights.size {
      every last in first..weights.size {
        if every i in first..last { is_close[i] } {
          weights[first..last + 1].sum() <= limit_on(limits, last + 1 - first)
        }
      }
    }
}

spec fn limit_on(limits: Limits, axles: Int) -> Int {
  match axles {
    1 => limits.single
    2 => limits.tandem
    3 => limits.tridem
    else => limits.quad
  }
}
