// Why one number for each truck settles the bridge formula at every percentage, and why the lanes
// arrive at that number.

part of runs

// No run of stored spacings is allowed more steps.
const top_steps = 1_500_000

// What the formula looks at in a truck.
internal spec data Profile { weights: List<Int>, spacings: List<Int> }

spec fn rounded_up(weight: Int, allowance: Int) -> Int {
  opaque

  claim 0 <= result <= top_percentage and (weight != 0 or result == 0)

  if weight <= 0 or allowance <= 0 { return 0 }
  min((100 * weight - 1) / allowance + 1, top_percentage)
}

spec fn Profile.run_needs(self, first: Int, last: Int) -> Int {
  opaque

  claim 0 <= result <= top_percentage

  if not is_judged_run(@weights, @spacings, first, last) { return 0 }
  rounded_up(@weights[first..last + 1].sum(), allowance_of(@spacings, first, last))
}

// The most that's needed by a run from `first` to an axle before `end`.
spec fn Profile.needs_from(self, first: Int, end: Int) -> Int {
  decreases end - first
  claim 0 <= result <= top_percentage

  if end <= first + 1 { 0 } else { max(@needs_from(first, end - 1), @run_needs(first, end - 1)) }
}

// The most that's needed by a run that starts before `end`.
spec fn Profile.needs_before(self, end: Int) -> Int {
  decreases end
  claim 0 <= result <= top_percentage

  if end <= 0 {
    0
  } else {
    max(@needs_before(end - 1), @needs_from(end - 1, @weights.size))
  }
}

internal spec fn Profile.needs(self) -> Int { @needs_before(@weights.size - 1) }

proof fn run_needs_more_if_over(truck: Profile, percentage: Int, first: Int, last: Int) {
  require 0 <= percentage < top_percentage
  claim (truck.run_needs(first, last) > percentage)
    == (excess_of(percentage, truck.weights, truck.spacings, first, last) > 0)
}

proof fn runs_from_one_axle_are_covered(truck: Profile, percentage: Int, first: Int, end: Int) {
  require 0 <= percentage < top_percentage
  decreases end - first
  claim (truck.needs_from(first, end) > percentage) == any last in first + 1..end {
    excess_of(percentage, truck.weights, truck.spacings, first, last) > 0
  }

  if end > first + 1 {
    runs_from_one_axle_are_covered(truck, percentage, first, end - 1)
    run_needs_more_if_over(truck, percentage, first, end - 1)
  }
}

proof fn all_runs_are_covered(truck: Profile, percentage: Int, end: Int) {
  require 0 <= percentage < top_percentage
  decreases end
  claim (truck.needs_before(end) > percentage) == any first in 0..end {
    any last in first + 1..truck.weights.size {
      excess_of(percentage, truck.weights, truck.spacings, first, last) > 0
    }
  }

  if end > 0 {
    all_runs_are_covered(truck, percentage, end - 1)
    runs_from_one_axle_are_covered(truck, percentage, end - 1, truck.weights.size)
  }
}

internal proof fn need_decides_the_formula(truck: Profile, percentage: Int) {
  require 0 <= percentage < top_percentage
  claim (truck.needs() > percentage) == breaks_formula(percentage, truck.weights, truck.spacings)

  all_runs_are_covered(truck, percentage, truck.weights.size - 1)
}

internal proof fn lower_percentages_are_stricter(
  low: Int,
  high: Int,
  weights: [Int],
  spacings: [Int],
) {
  require 0 <= low <= high < top_percentage
  claim if breaks_formula(high, weights, spacings) { breaks_formula(low, weights, spacings) }
}

internal proof fn empty_truck_needs_nothing(truck: Profile) {
  require every weight in truck.weights { weight == 0 }
  claim truck.needs() == 0
}

// What's in one lane, whether or not that's a truck.
internal spec fn lane_of(rows: [Weights], columns: [Column], block: Block, lane: Int) -> Profile {
  opaque

  k = lane.floor_mod(lanes)
  Profile {
    weights: rows.map(row => Int(row[k])),
    spacings: range_list(1, rows.size).map(axle => spacing_at(columns, axle, block * lanes + k)),
  }
}

spec fn spacing_at(columns: [Column], axle: Int, slot: Slot) -> Int {
  if 0 <= 2 * axle + 1 < columns.size { columns[2 * axle + 1][slot] } else { 0 }
}

spec fn Profile.fits_a_lane(self) -> Bool {
  opaque

  @spacings.size + 1 == @weights.size <= most_axles
    and every weight in @weights { 0 <= weight <= top_weight }
    and every spacing in @spacings { 0 <= spacing <= 65_535 }
}

proof fn lane_is_in_its_rows(
  rows: [Weights],
  columns: [Column],
  block: Block,
  k: Int,
  first: Int,
  last: Int,
) {
  require 0 <= k < lanes, 0 <= first < last < rows.size <= most_axles, columns.size > 2 * rows.size
  require every row in rows {
    every weight in row { 0 <= weight <= top_weight }
  }

  spec truck = lane_of(rows, columns, block, k)

  claim truck.fits_a_lane() and truck.weights.size == rows.size == truck.spacings.size + 1
  claim truck.weights[first] == rows[first][k] and truck.weights[last] == rows[last][k]
  claim truck.spacings[first] == columns[2 * first + 3][block * lanes + k]
  claim truck.spacings[last - 1] == columns[2 * last + 1][block * lanes + k]
}

// What one lane holds after the run from `first` to `last`.
spec fn Profile.is_summed_to(
  self,
  first: Int,
  last: Int,
  weight: Int,
  span: Int,
  needed: Int,
) -> Bool {
  opaque

  claim if result {
    needed == max(@needs_before(first), @needs_from(first, last + 1))
  }

  0 <= first <= last < @weights.size
    and last <= @spacings.size
    and weight == @weights[first..last + 1].sum()
    and span == @spacings[first..last].sum()
    and needed == max(@needs_before(first), @needs_from(first, last + 1))
}

// One lane's step, none of whose sums wraps.
proof fn run_grows(truck: Profile, first: Int, last: Int, weight: Int, span: Int, needed: Int) {
  require truck.fits_a_lane(), 0 <= first < last < truck.weights.size, last <= truck.spacings.size
  require truck.is_summed_to(first, last - 1, weight, span, needed)

  spec heavier = weight + truck.weights[last]
  spec longer = span + truck.spacings[last - 1]

  claim heavier == truck.weights[first..last + 1].sum()
    and longer == truck.spacings[first..last].sum()
  claim 0 <= heavier <= most_axles * top_weight and 0 <= longer <= (last - first) * 65_535
  claim truck.is_summed_to(first, last, heavier, longer, max(needed, truck.run_needs(first, last)))
}

proof fn reciprocal_is_exact(number: Int, divisor: Int) {
  require 0 <= number < 1 << 21, 0 < divisor <= 256

  spec one = 1 << reciprocal_bits
  spec reciprocal = one / divisor + 1

  claim number * reciprocal / one == number / divisor

  // The reciprocal is too large by at most 2^-29, which adds under 1/divisor to a quotient. That
  // can't take it to the next whole number.
  prove one < reciprocal * divisor <= one + 256
  prove number * one <= number * reciprocal * divisor <= number * (one + 256)
}
