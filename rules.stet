// Says which verdict a truck has to get. The plain version, the batch and the replay are each
// proved against this, and none of it is ever run.

import ./reading { Reading, has_flaw, is_sound }
import ./station { Limits, Station }
import ./verdict { Reason, Verdict, are_in_order }

internal spec fn is_verdict_on(station: Station, reading: Reading, verdict: Verdict) -> Bool {
  verdict.weights == weights_of(station, reading)
    and are_in_order(verdict.reasons)
    and every reason: Reason {
      verdict.reasons.has(reason) == has_reason(station, reading, reason)
    }
}

internal spec fn is_stopped(station: Station, reading: Reading) -> Bool {
  any reason: Reason { has_reason(station, reading, reason) }
}

internal spec fn has_reason(station: Station, reading: Reading, reason: Reason) -> Bool {
  if not is_sound(reading, station.plausible) {
    return has_flaw(reading, station.plausible, reason)
  }

  is_over(station.limits, weights_of(station, reading), closeness(station, reading), reason)
}

// A reading that isn't sound gets no weights.
internal spec fn weights_of(station: Station, reading: Reading) -> [Int] {
  if not is_sound(reading, station.plausible) { return [] }
  factor = station.calibration.factor(reading.speed else 0, reading.temperature else 0)
  reading.loads.map(load => ((load else 0) * factor + 5_000) / 10_000)
}

// Whether each axle is in one group with the next.
internal spec fn closeness(station: Station, reading: Reading) -> [Bool] {
  reading.spacings.map(spacing => (spacing else 0) <= station.group_spacing)
}

internal spec fn is_over(limits: Limits, weights: [Int], is_close: [Bool], reason: Reason) -> Bool {
  match reason {
    :over_single => any weight in weights { weight > limits.single }
    :over_tandem => has_run_over(weights, is_close, 2, 2, limits.tandem)
    :over_tridem => has_run_over(weights, is_close, 3, 3, limits.tridem)
    :over_quad => has_run_over(weights, is_close, 4, weights.size, limits.quad)
    :over_total => weights.sum() > limits.total
    else => false
  }
}

// Whether some run of `fewest` to `most` axles, each close to the next, weighs more than `limit`.
internal spec fn has_run_over(
  weights: [Int],
  is_close: [Bool],
  fewest: Int,
  most: Int,
  limit: Int,
) -> Bool {
  is_close.size + 1 == weights.size and any first in 0..weights.size {
    any last in first + 1..weights.size {
      (every i in first..last { is_close[i] })
        and fewest <= last + 1 - first <= most
        and weights[first..last + 1].sum() > limit
    }
  }
}
