// The federal bridge formula, which limits the weight of each run of axles by how long it is.
must only panic explicitly

part proofs/bridge

import ./reading { AxleCount, Spacing, most_axles }
import ./rules { breaks_formula, excess_of, formula, is_run_of, is_worst_run }
import ./station { Percentage, short_span }
import ./verdict { Run, Weight }

// A run within `short_span` is allowed this many pounds, whatever the station's settings are. If it
// has only two axles, it's left to the tandem limit instead.
internal const short_run_allowance = 34_000

// Two tandems that span at least this many feet are allowed at least this many pounds.
internal const two_tandems_feet = 36
internal const two_tandems_allowance = 68_000

// An allowance is a whole number of these, in pounds.
internal const allowance_step = 500

// The inches from a run's first axle to its last.
internal type RunSpan = Int where 0 <= it <= most_axles * 65_535

// Returns the run that's furthest over its share of the formula, or none if no run is over.
internal fn worst_run(percentage: Percentage, weights: [Weight], spacings: [Spacing]) -> Run? {
  require spacings.size + 1 == weights.size <= most_axles
  claim (result is not none) == breaks_formula(percentage, weights, spacings)
  claim if result is some(run) { is_worst_run(percentage, weights, spacings, run) }
  claim never panics

  var worst: Run? = none, worst_excess = 0
  for first in 0..weights.size {
    // So far, this is the worst of the runs that start further forward.
    invariant is_worst_before(percentage, weights, spacings, first, 0, worst, worst_excess)

    var weight: Int = weights[first], span = 0
    for last in first + 1..weights.size {
      invariant weight == weights[first..last].sum() and span == spacings[first..last - 1].sum()
      invariant is_worst_before(percentage, weights, spacings, first, last, worst, worst_excess)

      proof unfold excess_of(percentage, weights, spacings, first, last)
      weight += weights[last]
      span += spacings[last - 1]
      if last == first + 1 and span <= short_span { continue }

      ends_are_tandems = spacings[first] <= short_span and spacings[last - 1] <= short_span
      allowance = allowance_for(last + 1 - first, span, ends_are_tandems)
      excess = 100 * weight - percentage * allowance

      // A tie stays with the run that was found first.
      if excess > worst_excess {
        (worst, worst_excess) = (Run { first, last, weight, allowance }, excess)
      }
    }
  }

  worst
}

// What a run may weigh. `ends_are_tandems` says that its first and last spacings are both short.
internal fn allowance_for(axles: AxleCount, span: RunSpan, ends_are_tandems: Bool) -> Int {
  spec least = if span <= 96 { 34_000 } else { formula(axles, (span + 6) / 12) }

  claim result
    == if axles == 4 and ends_are_tandems and span >= 426 { max(least, 68_000) } else { least }
  claim 0 < result <= 2_000_000_000

  if span <= short_span { return short_run_allowance }

  feet = (span + 6) / 12

  // Adding just under half of the divisor rounds to the nearest step, and takes a half down.
  steps = (feet * axles + (axles - 2) / 2) / (axles - 1) + 12 * axles + 36
  by_formula = allowance_step * steps

  is_two_tandems = axles == 4 and ends_are_tandems and feet >= two_tandems_feet
  if is_two_tandems { max(by_formula, two_tandems_allowance) } else { by_formula }
}
