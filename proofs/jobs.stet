// Why no truck in a segment is over a limit that its imaginary worst truck is within.

part of jobs

// The imaginary truck that `may_be_over` weighs.
spec fn worst_in(scale: Scale, segment: Segment, factor: Int) -> Axles {
  Axles {
    weights: range_list(0, segment.axles)
      .map(axle => times(min(span_at(segment, 2 * axle + 2).high, scale.loads.high), factor)),
    is_close: range_list(1, segment.axles)
      .map(axle => span_at(segment, 2 * axle + 1).low <= scale.group_spacing),
  }
}

spec fn span_at(segment: Segment, column: Int) -> Span {
  segment.spans.get(column) else segment.spans[0]
}

spec fn is_top_of(factors: [u16; 256], span: Span, top: Int) -> Bool {
  every at in 0..256 { at < span.low or at > span.high or factors[at] <= top }
}

proof fn no_truck_is_worse(
  scale: Scale,
  segment: Segment,
  by_speed: u16,
  by_temperature: u16,
  slot: Int,
) {
  require 0 <= slot < segment.size, by_speed <= 2 * unity, by_temperature <= 2 * unity
  require is_top_of(scale.by_speed, segment.spans[speed_column], by_speed)
  require is_top_of(scale.by_temperature, segment.spans[temperature_column], by_temperature)

  spec truck = segment.trucks[slot]
  spec factor = times(by_speed, by_temperature)
  spec worst = worst_in(scale, segment, factor)

  claim every measure in 0..weight_measure_count {
    measure_of(scale.station, truck, measure) <= max(0, worst.measure(measure, segment.axles))
  }

  claim if is_sound(truck, scale.station) { axles_of(scale.station, truck).is_no_worse(worst) }

  if is_sound(truck, scale.station) {
    axles = axles_of(scale.station, truck)
    cells_give_axles(scale, truck)
    span_has_cell(segment, speed_column, slot)
    prove every axle, weight in axles.weights { weight <= worst.weights[axle] } by {
      column = 2 * axle + 2
      more_scales_to_more(
        cell_of(truck, column),
        scale.factor_of(truck),
        min(segment.spans[column].high, scale.loads.high),
        factor,
      )
    }

    worse_axles_measure_more(axles, worst, segment.axles)
  }
}

// The weight and the span of one of the imaginary truck's runs.
spec fn top_weight_of(scale: Scale, segment: Segment, factor: Int, first: Int, last: Int) -> Int {
  decreases last + 1 - first

  if last < first { return 0 }
  top_weight_of(scale, segment, factor, first, last - 1)
    + times(min(span_at(segment, 2 * last + 2).high, scale.loads.high), factor)
}

spec fn low_span_of(segment: Segment, first: Int, last: Int) -> Int {
  decreases last - first

  if last <= first { return 0 }
  low_span_of(segment, first, last - 1) + span_at(segment, 2 * last + 1).low
}

spec fn worst_run_fits(
  scale: Scale,
  segment: Segment,
  factor: Int,
  percentage: Int,
  first: Int,
  last: Int,
) -> Bool {
  opaque

  first < last
    and 100 * top_weight_of(scale, segment, factor, first, last)
      <= percentage * least_allowance(last + 1 - first, low_span_of(segment, first, last))
}

proof fn no_run_is_worse(
  scale: Scale,
  segment: Segment,
  factor: Int,
  slot: Int,
  first: Int,
  last: Int,
) {
  require 0 <= slot < segment.size, 0 <= first <= last < segment.axles

  spec truck = segment.trucks[slot]
  spec (weights, spacings) = (weights_of(scale.station, truck), spacings_of(truck))

  require is_sound(truck, scale.station), weights.size == segment.axles == spacings.size + 1
  require axles_of(scale.station, truck).is_no_worse(worst_in(scale, segment, factor))
  decreases last

  claim weights[first..last + 1].sum() <= top_weight_of(scale, segment, factor, first, last)
  claim spacings[first..last].sum() >= low_span_of(segment, first, last)

  prove weights[last] <= worst_in(scale, segment, factor).weights[last]
  if first < last {
    no_run_is_worse(scale, segment, factor, slot, first, last - 1)
    cells_give_spacings(scale, truck)
    span_has_cell(segment, 2 * last + 1, slot)
  }
}

proof fn no_truck_needs_more(
  scale: Scale,
  segment: Segment,
  by_speed: u16,
  by_temperature: u16,
  percentage: Percentage,
  slot: Int,
) {
  require 0 <= slot < segment.size, by_speed <= 2 * unity, by_temperature <= 2 * unity
  require is_top_of(scale.by_speed, segment.spans[speed_column], by_speed)
  require is_top_of(scale.by_temperature, segment.spans[temperature_column], by_temperature)

  spec truck = segment.trucks[slot]
  spec factor = times(by_speed, by_temperature)

  require every first in 0..segment.axles {
    every last in first + 1..segment.axles {
      worst_run_fits(scale, segment, factor, percentage, first, last)
    }
  }

  claim measure_of(scale.station, truck, bridge_measure) <= percentage

  if is_sound(truck, scale.station) {
    (weights, spacings) = (weights_of(scale.station, truck), spacings_of(truck))
    no_truck_is_worse(scale, segment, by_speed, by_temperature, slot)
    prove every first in 0..weights.size {
      every last in first + 1..weights.size {
        excess_of(percentage, weights, spacings, first, last) <= 0
      }
    } by {
      no_run_is_worse(scale, segment, factor, slot, first, last)
      lighter_and_longer_runs_fit(
        percentage,
        weights,
        spacings,
        first,
        last,
        top_weight_of(scale, segment, factor, first, last),
        low_span_of(segment, first, last),
      )
    }

    need_decides_the_formula(profile_of(scale.station, truck), percentage)
  }
}
