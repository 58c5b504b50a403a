// Applies the bridge formula to a block of trucks at once, one in each lane. It boils each truck
// down to the percentage that it needs, which is the lowest at which none of its runs is over. A
// station's percentage is then a limit on that number, so one weighing serves for any percentage.
// Vectors divide slowly by anything but a constant, so both such divisions are done another way.

part proofs/runs

import ./blocks { Block, Values, Weights, lanes, top_weight }
import ./bridge { allowance_step, short_run_allowance, two_tandems_allowance, two_tandems_feet }
import ./reading { most_axles }
import ./rules { allowance_of, breaks_formula, excess_of, formula, is_judged_run }
import ./segment { Column, Slot, column_count, spacing_column }
import ./station { short_span }

// A truck that needs more is counted as needing this, which is still above any station's.
internal const top_percentage = 255

// `weights` has a row for each axle. The spacings are in this block of `columns`.
internal simd fn percentages_needed(weights: [Weights], columns: [Column], block: Block) -> Values {
  require weights.size <= most_axles, column_count(weights.size) <= columns.size
  proved require weights.size > 0,
    every row in weights {
      every weight in row { 0 <= weight <= top_weight }
    }

  spec trucks = range_list(0, lanes).map(k => lane_of(weights, columns, block, k))

  claim every k in 0..lanes { result[k] == lane_of(weights, columns, block, k).needs() }
  claim never panics

  at = block * lanes

  var needed = [i32(0); lanes]
  for first in 0..weights.size - 1 {
    invariant every k in 0..lanes { needed[k] == trucks[k].needs_before(first) }

    front = columns[spacing_column(first + 1)]

    var weight = weights[first], span = [u32(0); lanes]
    prove every k in 0..lanes {
      trucks[k].is_summed_to(first, first, weight[k], span[k], needed[k])
    } by {
      lane_is_in_its_rows(weights, columns, block, k, first, first + 1)
    }

    for last in first + 1..weights.size {
      invariant every k in 0..lanes {
        trucks[k].is_summed_to(first, last - 1, weight[k], span[k], needed[k])
      }

      rear = columns[spacing_column(last)]
      gaps = Divisor(u32(last - first))
      for k in 0..lanes {
        proof {
          lane_is_in_its_rows(weights, columns, block, k, first, last)
          run_grows(trucks[k], first, last, weight[k], span[k], needed[k])
        }

        weight[k] = weight[k] +% weights[last][k]
        span[k] = span[k] +% u32(rear[at + k])
        steps = allowed_steps(gaps, span[k], max(front[at + k], rear[at + k]))
        percentage = percentage_of(weight[k], i32.wrap(steps))
        is_judged = (last > first + 1) | (span[k] > short_span)
        needed[k] = max(needed[k], if is_judged { percentage } else { 0 })
      }
    }
  }

  needed
}

// Divides by multiplying by a reciprocal, which has this many bits after its point.
const reciprocal_bits = 29

type Divisor { value: u32, reciprocal: u32 }
  claim 0 < @value < most_axles and @reciprocal == (1 << reciprocal_bits) / @value + 1

inline fn Divisor.new(value: u32) -> Divisor {
  proved require 0 < value < most_axles
  claim result.value == value

  Divisor { value, reciprocal: (1 << reciprocal_bits) / value + 1 }
}

inline fn Divisor.divide(self, number: u32) -> u32 {
  proved require number < 1 << 21
  claim result == number / @value

  proof reciprocal_is_exact(number, @value)
  u32.wrap((u64(number) * u64(@reciprocal)) >> reciprocal_bits)
}

// A run's allowance, in steps of 500 lb. `wider_end` is the larger of its first and last spacings.
inline fn allowed_steps(gaps: Divisor, span: u32, wider_end: u16) -> u32 {
  proved require span <= gaps.value * 65_535

  spec least = if span <= 96 { 34_000 } else { formula(gaps.value + 1, (span + 6) / 12) }

  claim 500 * result
    == if gaps.value == 3 and wider_end <= 96 and span >= 426 { max(least, 68_000) } else { least }
  claim 0 < result <= top_steps

  axles = gaps.value +% 1
  feet = (span +% 6) / 12

  // L × N / (N − 1) is L + L / (N − 1).
  steps = feet +% gaps.divide(feet +% (axles -% 2) / 2) +% (12 *% axles +% 36)
  is_two_tandems = (axles == 4) & (wider_end <= short_span) & (feet >= two_tandems_feet)
  if_long = max(steps, if is_two_tandems { two_tandems_allowance / allowance_step } else { 0 })
  if span <= short_span { short_run_allowance / allowance_step } else { if_long }
}

// A weight as a percentage of an allowance, rounded up. It starts from the top, and takes off each
// power of two that there's room for.
inline fn percentage_of(weight: i32, steps: i32) -> i32 {
  proved require weight >= 0, 0 < steps <= top_steps
  claim result == rounded_up(weight, 500 * steps)

  one_percent = steps *% (allowance_step / 100)

  var percentage = i32(top_percentage), room = top_percentage *% one_percent -% weight
  for bit in reverse 0..8 {
    invariant room == percentage * one_percent - weight
      and (1 << bit) - 1 <= percentage <= top_percentage
    invariant room < one_percent * (1 << bit) and (room >= 0 or percentage == top_percentage)

    pounds = one_percent <<% bit
    has_room = room >= pounds
    percentage = if has_room { percentage -% (i32(1) << bit) } else { percentage }
    room = if has_room { room -% pounds } else { room }
  }

  percentage
}
