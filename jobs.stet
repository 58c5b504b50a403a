// Chooses how much work each segment needs. Most are surely within the limits, and aren't weighed.

part proofs/jobs

import ./bridge { allowance_for, least_allowance, lighter_and_longer_runs_fit, tandem_span }
import ./calibration { unity }
import ./measures {
  Axles, MeasureCount, axles_of, bridge_measure, is_within, is_within_formula, is_within_weights,
  measure_count, measure_of, profile_of, weight_measure_count, worse_axles_measure_more,
}
import ./reading { is_sound }
import ./rules { excess_of, spacings_of, weights_of }
import ./runs { need_decides_the_formula }
import ./scale { Scale, cells_give_axles, cells_give_spacings, more_scales_to_more, scaled, times }
import ./segment {
  Segment, Span, cell_of, load_column, spacing_column, span_has_cell, speed_column,
  temperature_column,
}
import ./station { Limits, Percentage, Station }
import ./traffic { Binned }

// What a segment needs. Every one is inspected for flaws, and each case adds to the one before it.
internal type Work = inspect | weigh | weigh_with_formula

internal data Job {
  bin: Size,
  segment: read Segment,
  work: Work,
  upcoming: read Segment,  // The next that needs weighing, which is worth loading ahead of time.
}

// How many of the measures its weighing has to find.
internal inline fn Job.measures(self) -> MeasureCount {
  if @work is :weigh_with_formula { measure_count } else { weight_measure_count }
}

// Whether the job is for this segment, and only skips what no truck in it is over.
internal spec fn Job.is_for(self, binned: Binned, station: Station, limits: Limits) -> Bool {
  @bin == binned.bin and @segment.trucks == binned.segment.trucks and @is_safe(station, limits)
}

internal spec fn Job.is_safe(self, station: Station, limits: Limits) -> Bool {
  match @work {
    :inspect => every truck in @segment.trucks { is_within(station, truck, limits) }
    :weigh => every truck in @segment.trucks { is_within_formula(station, truck, limits) }
    :weigh_with_formula => true
  }
}

// A job for each segment, in order. Those that are surely within `limits` don't need weighing.
internal fn jobs_for(scale: Scale, segments: [Binned], limits: Limits) -> List<Job> {
  claim result.size == segments.size
  claim every at, job in result { job.is_for(segments[at], scale.station, limits) }
  claim never panics

  var jobs = List<Job>(), last_heavy: Size = 0
  jobs.reserve_exact(segments.size)
  for at, binned in segments {
    segment = binned.segment
    work: Work = if limits.bridge is :on(percentage)
        and may_break_formula(scale, segment, percentage) {
      :weigh_with_formula
    } else if may_be_over(scale, segment, limits) {
      :weigh
    } else {
      :inspect
    }

    jobs.push(Job { bin: binned.bin, segment, work, upcoming: segment })
    if work is not :inspect {
      jobs[last_heavy].upcoming = segment
      last_heavy = at
    }
  }

  jobs
}

// Whether a truck in the segment could be over a weight limit. It weighs an imaginary truck that's
// as bad as any that's believed: each axle has the greatest load and factor, and the shortest
// spacing.
simd fn may_be_over(scale: Scale, segment: Segment, limits: Limits) -> Bool {
  claim result or every truck in segment.trucks { is_within_weights(scale.station, truck, limits) }
  claim never panics

  if segment.axles > scale.max_axles { return false }

  by_speed = greatest_in(scale.by_speed, segment.spans[speed_column])
  by_temperature = greatest_in(scale.by_temperature, segment.spans[temperature_column])
  factor = scaled(by_speed, by_temperature)
  spec worst = worst_in(scale, segment, factor)

  // These are the size and weight of the group so far, and the weights of the last two axles.
  var group_size = 0, group = 0, last = 0, second_last = 0, total = 0
  for axle in 0..segment.axles {
    invariant group_size == if axle == 0 { 0 } else { worst.group_size(axle - 1) }
    invariant group == worst.group_weight(axle - 1) and total == worst.measure(4, axle)
    invariant last == worst.weight(axle - 1) and second_last == worst.weight(axle - 2)
    invariant worst.measure(0, axle) <= limits.single and worst.measure(1, axle) <= limits.tandem
    invariant worst.measure(2, axle) <= limits.tridem and worst.measure(3, axle) <= limits.quad

    weight = greatest_weight(scale, segment, axle, factor)
    prove weight == worst.weight(axle)
    prove worst.is_joined(axle)
      == (axle > 0 and segment.spans[2 * axle + 1].low <= scale.group_spacing)
    if axle > 0 and segment.spans[spacing_column(axle)].low > scale.group_spacing {
      (group_size, group) = (0, 0)
    }

    group_size += 1
    group += weight
    total += weight
    if weight > limits.single
        or (group_size >= 2 and last + weight > limits.tandem)
        or (group_size >= 3 and second_last + last + weight > limits.tridem)
        or (group_size >= 4 and group > limits.quad) {
      return true
    }

    (second_last, last) = (last, weight)
  }

  prove every slot, truck in segment.trucks {
    total > limits.total or is_within_weights(scale.station, truck, limits)
  } by {
    no_truck_is_worse(scale, segment, by_speed, by_temperature, slot)
  }

  total > limits.total
}

// Whether a truck in the segment could be over the bridge formula, going by the same imaginary one.
// A real truck's longer spacings could take a pair past 96 in, or part its tandems. So every run is
// judged here, and none gets the exception for two tandems.
simd fn may_break_formula(scale: Scale, segment: Segment, percentage: Percentage) -> Bool {
  claim result or every truck in segment.trucks {
    measure_of(scale.station, truck, bridge_measure) <= percentage
  }

  claim never panics

  if segment.axles > scale.max_axles { return false }

  by_speed = greatest_in(scale.by_speed, segment.spans[speed_column])
  by_temperature = greatest_in(scale.by_temperature, segment.spans[temperature_column])
  factor = scaled(by_speed, by_temperature)

  for first in 0..segment.axles {
    // The runs that start further forward all fit.
    invariant every done in 0..first {
      every last in done + 1..segment.axles {
        worst_run_fits(scale, segment, factor, percentage, done, last)
      }
    }

    var weight = greatest_weight(scale, segment, first, factor), span = 0
    for last in first + 1..segment.axles {
      invariant weight == top_weight_of(scale, segment, factor, first, last - 1)
        and span == low_span_of(segment, first, last - 1)
      invariant every done in first + 1..last {
        worst_run_fits(scale, segment, factor, percentage, first, done)
      }

      weight += greatest_weight(scale, segment, last, factor)
      span += segment.spans[spacing_column(last)].low
      shortest_judged = if last == first + 1 { max(span, tandem_span + 1) } else { span }
      allowance = allowance_for(last + 1 - first, shortest_judged, false)
      if 100 * weight > percentage * allowance { return true }
    }
  }

  prove every slot, truck in segment.trucks {
    measure_of(scale.station, truck, bridge_measure) <= percentage
  } by {
    no_truck_needs_more(scale, segment, by_speed, by_temperature, percentage, slot)
  }

  false
}

inline fn greatest_weight(scale: Scale, segment: Segment, axle: Size, factor: u32) -> Int {
  proved require axle < segment.axles, factor <= 4 * unity

  Int(scaled(min(segment.spans[load_column(axle)].high, scale.loads.high), factor))
}

inline fn greatest_in(factors: [u16; 256], span: Span) -> u16 {
  proved require every factor in factors { factor <= 2 * unity }
  claim is_top_of(factors, span, result) and result <= 2 * unity

  var greatest = u16(0)
  for at in 0..256 {
    is_inside = (span.low <= u16(at)) & (u16(at) <= span.high)
    greatest = max(greatest, if is_inside { factors[at] } else { 0 })
  }

  greatest
}
