// Chooses how much work each segment needs. Most are surely within the limits, and aren't weighed.

part proofs/jobs

import ./bridge { allowance_for, least_allowance, lighter_and_longer_runs_fit }
import ./calibration { unity }
import ./flaws { is_sound }
import ./measures {
  Axles, MeasureCount, axles_of, bridge_measure, is_within, is_within_formula, is_within_weights,
  measure_count, measure_of, profile_of, weight_measure_count, worse_axles_measure_more,
}
import ./reading { Reading }
import ./rules { excess_of }
import ./runs { Profile, need_decides_the_formula }
import ./scale { Scale, cells_give_axles, more_scales_to_more, scaled, times }
import ./segment {
  Segment, Span, cell_of, load_column, spacing_column, span_has_cell, speed_column,
  temperature_column,
}
import ./station { Limits, Percentage, Station, short_span }
import ./traffic { Binned }

// What a segment needs. Every one is inspected for flaws, and each case adds to the one before it.
internal type Work = inspect | weigh | weigh_with_formula

internal data Job {
  bin: Size,
  segment: read Segment,
  work: Work,
  upcoming: read Segment,  // The next that needs weighing, which is worth loading ahead of time.
}

// How many of the measures its weighing has to find.
internal inline fn Job.measures(self) -> MeasureCount {
  if @work is :weigh_with_formula { measure_count } else { weight_measure_count }
}

// Whether the job is for this segment, and only skips what no truck in it is over.
internal spec fn Job.is_for(self, binned: Binned, station: Station, limits: Limits) -> Bool {
  @bin == binned.bin and @segment.trucks == binned.segment.trucks and @is_safe(station, limits)
}

internal spec fn Job.is_safe(self, station: Station, limits: Limits) -> Bool {
  @work.is_enough(station, @segment.trucks, limits)
}

spec fn Work.is_enough(self, station: Station, trucks: [Reading], limits: Limits) -> Bool {
  match self {
    :inspect => every truck in trucks { is_within(station, truck, limits) }
    :weigh => every truck in trucks { is_within_formula(station, truck, limits) }
    :weigh_with_formula => true
  }
}

// A job for each segment, in order. Those that are surely within `limits` don't need weighing.
internal fn jobs_for(scale: Scale, segments: [Binned], limits: Limits) -> List<Job> {
  claim result.size == segments.size
  claim every at, job in result { job.is_for(segments[at], scale.station, limits) }
  claim never panics

  var jobs = List<Job>(), last_heavy: Size = 0
  jobs.reserve_exact(segments.size)
  for at, binned in segments {
    segment = binned.segment
    work = work_for(scale, segment, limits)
    jobs.push(Job { bin: binned.bin, segment, work, upcoming: segment })
    if work is not :inspect {
      jobs[last_heavy].upcoming = segment
      last_heavy = at
    }
  }

  jobs
}

simd fn work_for(scale: Scale, segment: Segment, limits: Limits) -> Work {
  claim result.is_enough(scale.station, segment.trucks, limits)
  claim never panics

  if segment.axles > scale.max_axles { return :inspect }

  worst = WorstTruck(scale, segment)
  if limits.bridge is :on(percentage) and worst.may_break_formula(percentage) {
    return :weigh_with_formula
  }

  if worst.may_be_over(limits) { :weigh } else { :inspect }
}

// An imaginary truck that's as bad as any in a segment that's believed. Each of its axles has the
// greatest load and factor, and the shortest spacing.
type WorstTruck { scale: read Scale, segment: read Segment, factor: u32 }
  claim @factor <= 4 * unity and is_top_factor(@scale, @segment, @factor)

inline fn WorstTruck.new(scale: Scale, segment: Segment) -> WorstTruck {
  by_speed = greatest_in(scale.by_speed, segment.spans[speed_column])
  by_temperature = greatest_in(scale.by_temperature, segment.spans[temperature_column])
  proof greatest_factors_make_the_top(scale, segment, by_speed, by_temperature)
  WorstTruck { scale, segment, factor: scaled(by_speed, by_temperature) }
}

inline fn WorstTruck.weight(self, axle: Size) -> Int {
  proved require axle < @segment.axles
  claim result == @profile().weights[axle]

  Int(scaled(min(@segment.spans[load_column(axle)].high, @scale.loads.high), @factor))
}

// The spacing between this axle and the one in front of it.
inline fn WorstTruck.spacing(self, axle: Size) -> Int {
  proved require 0 < axle < @segment.axles
  claim result == @profile().spacings[axle - 1]

  @segment.spans[spacing_column(axle)].low
}

// Whether a truck in the segment could be over a weight limit.
inline fn WorstTruck.may_be_over(self, limits: Limits) -> Bool {
  claim result
    or every truck in @segment.trucks { is_within_weights(@scale.station, truck, limits) }
  claim never panics

  spec worst = grouped(@profile(), @scale.group_spacing)

  // These are the size and weight of the group so far, and the weights of the last two axles.
  var group_size = 0, group = 0, last = 0, second_last = 0, total = 0
  for axle in 0..@segment.axles {
    invariant group_size == if axle == 0 { 0 } else { worst.group_size(axle - 1) }
    invariant group == worst.group_weight(axle - 1) and total == worst.measure(4, axle)
    invariant last == worst.weight(axle - 1) and second_last == worst.weight(axle - 2)
    invariant worst.measure(0, axle) <= limits.single and worst.measure(1, axle) <= limits.tandem
    invariant worst.measure(2, axle) <= limits.tridem and worst.measure(3, axle) <= limits.quad

    weight = @weight(axle)
    if axle > 0 and @spacing(axle) > @scale.group_spacing { (group_size, group) = (0, 0) }

    group_size += 1
    group += weight
    total += weight
    if weight > limits.single
        or (group_size >= 2 and last + weight > limits.tandem)
        or (group_size >= 3 and second_last + last + weight > limits.tridem)
        or (group_size >= 4 and group > limits.quad) {
      return true
    }

    (second_last, last) = (last, weight)
  }

  prove every slot, truck in @segment.trucks {
    total > limits.total or is_within_weights(@scale.station, truck, limits)
  } by {
    no_truck_measures_more(self, slot)
  }

  total > limits.total
}

// Whether a truck in the segment could be over the bridge formula. A real truck's longer spacings
// could take a pair past 96 in, or part its tandems. So every run is judged here, and none gets the
// exception for two tandems.
inline fn WorstTruck.may_break_formula(self, percentage: Percentage) -> Bool {
  claim result or every truck in @segment.trucks {
    measure_of(@scale.station, truck, bridge_measure) <= percentage
  }

  claim never panics

  spec worst = @profile()
  for first in 0..@segment.axles {
    // The runs that start further forward all fit.
    invariant every done in 0..first {
      every last in done + 1..@segment.axles { run_fits(worst, percentage, done, last) }
    }

    var weight = @weight(first), span = 0
    for last in first + 1..@segment.axles {
      invariant weight == worst.weights[first..last].sum()
        and span == worst.spacings[first..last - 1].sum()
      invariant every done in first + 1..last { run_fits(worst, percentage, first, done) }

      weight += @weight(last)
      span += @spacing(last)
      shortest_judged = if last == first + 1 { max(span, short_span + 1) } else { span }
      allowance = allowance_for(last + 1 - first, shortest_judged, false)
      if 100 * weight > percentage * allowance { return true }
    }
  }

  prove every slot, truck in @segment.trucks {
    measure_of(@scale.station, truck, bridge_measure) <= percentage
  } by {
    no_truck_needs_more(self, percentage, slot)
  }

  false
}

inline fn greatest_in(factors: [u16; 256], span: Span) -> u16 {
  proved require every factor in factors { factor <= 2 * unity }
  claim is_top_of(factors, span, result) and result <= 2 * unity

  var greatest = u16(0)
  for at in 0..256 {
    is_inside = (span.low <= u16(at)) & (u16(at) <= span.high)
    greatest = max(greatest, if is_inside { factors[at] } else { 0 })
  }

  greatest
}
