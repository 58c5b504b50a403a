// Screens one truck in the plainest way. This defines what a batch and a replay have to answer.
must only panic explicitly

import ./calibration { corrected }
import ./reading { Reading, most_axles }
import ./station { Limits, Station }
import ./verdict { Reason, Verdict, Weight }

internal fn screen(station: Station, reading: Reading) -> Verdict {
  flaws = reading.flaws(station.plausible)
  if not flaws.is_empty() { return Verdict { reasons: flaws, weights: [] } }

  factor = station.calibration.factor(measured(reading.speed), measured(reading.temperature))
  weights: List<Weight> = reading.loads.map(load => corrected(measured(load), factor))
  is_close = reading.spacings.map(spacing => measured(spacing) <= station.group_spacing)
  Verdict { reasons: overloads(station.limits, weights, is_close), weights }
}

fn measured(value: Int?) -> Int { value else panic("a reading with no flaws is complete") }

// `is_close[i]` says whether axles i and i + 1 are in one group.
fn overloads(limits: Limits, weights: [Weight], is_close: [Bool]) -> List<Reason> {
  require is_close.size + 1 == weights.size <= most_axles

  var reasons = List<Reason>()
  if weights.any(weight => weight > limits.single) { reasons.push(:over_single) }
  if has_heavy_run(weights, is_close, 2, 2, limits.tandem) { reasons.push(:over_tandem) }
  if has_heavy_run(weights, is_close, 3, 3, limits.tridem) { reasons.push(:over_tridem) }
  if has_heavy_run(weights, is_close, 4, weights.size, limits.quad) { reasons.push(:over_quad) }
  if weights.sum() > limits.total { reasons.push(:over_total) }
  reasons
}

// Whether some run of `fewest` to `most` axles, each close to the next, weighs more than `limit`.
fn has_heavy_run(
  weights: [Weight],
  is_close: [Bool],
  fewest: Size,
  most: Size,
  limit: Int,
) -> Bool {
  require is_close.size + 1 == weights.size <= most_axles

  for first in 0..weights.size {
    for last in first + 1..weights.size {
      if not is_close[last - 1] { break }
      if fewest <= last + 1 - first <= most and weights[first..last + 1].sum() > limit {
        return true
      }
    }
  }

  false
}
