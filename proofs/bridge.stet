// Why the plain search finds the rules' worst run, and what follows from the formula.

part of bridge

// Whether `worst` is the worst of the runs that come before this one, and is `excess` over.
spec fn is_worst_before(
  percentage: Int,
  weights: [Int],
  spacings: [Int],
  first: Int,
  last: Int,
  worst: Run?,
  excess: Int,
) -> Bool {
  is_greatest = every a in 0..weights.size {
    every b in a + 1..weights.size {
      if a < first or (a == first and b < last) {
        excess_of(percentage, weights, spacings, a, b) <= excess
      }
    }
  }

  run = worst else return is_greatest and excess == 0
  is_greatest
    and is_run_of(weights, spacings, run)
    and 0 < excess == excess_of(percentage, weights, spacings, run.first, run.last)
    and every a in 0..weights.size {
      every b in a + 1..weights.size {
        if a < run.first or (a == run.first and b < run.last) {
          excess_of(percentage, weights, spacings, a, b) < excess
        }
      }
    }
}

internal proof fn one_run_is_worst(
  percentage: Int,
  weights: [Int],
  spacings: [Int],
  a: Run,
  b: Run,
) {
  require is_worst_run(percentage, weights, spacings, a),
    is_worst_run(percentage, weights, spacings, b)
  claim a == b
}

// No run that's judged is allowed less, if it has this many axles and at least this span.
internal spec fn least_allowance(axles: Int, span: Int) -> Int {
  require axles >= 2

  if axles > 2 and span <= 96 { 34_000 } else { formula(axles, (max(span, 97) + 6) / 12) }
}

// A run isn't over if that allowance covers one that's at least as heavy, and no longer.
internal proof fn lighter_and_longer_runs_fit(
  percentage: Percentage,
  weights: [Int],
  spacings: [Int],
  first: Int,
  last: Int,
  top_weight: Int,
  low_span: Int,
) {
  require 0 <= first < last < weights.size, last <= spacings.size
  require weights[first..last + 1].sum() <= top_weight, spacings[first..last].sum() >= low_span
  require 100 * top_weight <= percentage * least_allowance(last + 1 - first, low_span)

  claim excess_of(percentage, weights, spacings, first, last) <= 0
}
