// Why no truck in a segment is over a limit that its imaginary worst truck is within.

part of jobs

spec fn WorstTruck.profile(self) -> Profile {
  Profile {
    weights: range_list(0, @segment.axles)
      .map(axle => times(min(span_at(@segment, 2 * axle + 2).high, @scale.loads.high), @factor)),
    spacings: range_list(1, @segment.axles).map(axle => Int(span_at(@segment, 2 * axle + 1).low)),
  }
}

spec fn span_at(segment: Segment, column: Int) -> Span {
  segment.spans.get(column) else segment.spans[0]
}

spec fn grouped(truck: Profile, group_spacing: Int) -> Axles {
  Axles { weights: truck.weights, is_close: truck.spacings.map(gap => gap <= group_spacing) }
}

spec fn is_top_of(factors: [u16; 256], span: Span, top: Int) -> Bool {
  every at in 0..256 { at < span.low or at > span.high or factors[at] <= top }
}

// Whether no truck in the segment that's believed has a greater factor.
spec fn is_top_factor(scale: Scale, segment: Segment, top: Int) -> Bool {
  opaque

  every truck in segment.trucks {
    not is_sound(truck, scale.station) or scale.factor_of(truck) <= top
  }
}

proof fn greatest_factors_make_the_top(
  scale: Scale,
  segment: Segment,
  by_speed: u16,
  by_temperature: u16,
) {
  require is_top_of(scale.by_speed, segment.spans[speed_column], by_speed)
  require is_top_of(scale.by_temperature, segment.spans[temperature_column], by_temperature)

  spec top = times(by_speed, by_temperature)

  claim is_top_factor(scale, segment, top)

  prove every slot, truck in segment.trucks {
    if is_sound(truck, scale.station) { scale.factor_of(truck) <= top }
  } by {
    span_has_cell(segment, speed_column, slot)
    more_scales_to_more(
      scale.by_speed[cell_of(truck, speed_column) % 256],
      scale.by_temperature[cell_of(truck, temperature_column) % 256],
      by_speed,
      by_temperature,
    )
  }
}

// Whether none of the truck's axles is heavier than the worst's, or closer to the next.
spec fn is_no_worse(truck: Profile, worst: Profile) -> Bool {
  truck.spacings.size + 1 == truck.weights.size == worst.weights.size == worst.spacings.size + 1
    and every axle, weight in truck.weights { weight <= worst.weights[axle] }
    and every gap, spacing in truck.spacings { spacing >= worst.spacings[gap] }
}

proof fn no_truck_is_worse(worst: WorstTruck, slot: Int) {
  spec (scale, segment) = (worst.scale, worst.segment)

  require 0 <= slot < segment.size, is_sound(segment.trucks[slot], scale.station)

  spec truck = segment.trucks[slot]
  spec profile = profile_of(scale.station, truck)

  claim is_no_worse(profile, worst.profile())

  cells_give_axles(scale, truck)
  prove every axle, weight in profile.weights { weight <= worst.profile().weights[axle] } by {
    column = 2 * axle + 2
    span_has_cell(segment, column, slot)
    more_scales_to_more(
      cell_of(truck, column),
      scale.factor_of(truck),
      min(segment.spans[column].high, scale.loads.high),
      worst.factor,
    )
  }
}

proof fn no_truck_measures_more(worst: WorstTruck, slot: Int) {
  require 0 <= slot < worst.segment.size

  spec (station, truck) = (worst.scale.station, worst.segment.trucks[slot])
  spec axles = grouped(worst.profile(), worst.scale.group_spacing)

  claim every measure in 0..weight_measure_count {
    measure_of(station, truck, measure) <= max(0, axles.measure(measure, worst.segment.axles))
  }

  if is_sound(truck, station) {
    no_truck_is_worse(worst, slot)
    worse_axles_measure_more(axles_of(station, truck), axles, worst.segment.axles)
  }
}

// Whether a run is within the least allowance that a real truck's could have.
spec fn run_fits(worst: Profile, percentage: Int, first: Int, last: Int) -> Bool {
  opaque

  0 <= first < last < worst.weights.size
    and last <= worst.spacings.size
    and 100 * worst.weights[first..last + 1].sum()
      <= percentage * least_allowance(last + 1 - first, worst.spacings[first..last].sum())
}

proof fn no_run_is_worse(truck: Profile, worst: Profile, first: Int, last: Int) {
  require is_no_worse(truck, worst), 0 <= first <= last < truck.weights.size
  decreases last
  claim truck.weights[first..last + 1].sum() <= worst.weights[first..last + 1].sum()
  claim truck.spacings[first..last].sum() >= worst.spacings[first..last].sum()

  if first < last { no_run_is_worse(truck, worst, first, last - 1) }
}

proof fn no_truck_needs_more(worst: WorstTruck, percentage: Percentage, slot: Int) {
  require 0 <= slot < worst.segment.size
  require every first in 0..worst.segment.axles {
    every last in first + 1..worst.segment.axles {
      run_fits(worst.profile(), percentage, first, last)
    }
  }

  spec (station, truck) = (worst.scale.station, worst.segment.trucks[slot])

  claim measure_of(station, truck, bridge_measure) <= percentage

  if is_sound(truck, station) {
    profile = profile_of(station, truck)
    no_truck_is_worse(worst, slot)
    prove every first in 0..profile.weights.size {
      every last in first + 1..profile.weights.size {
        excess_of(percentage, profile.weights, profile.spacings, first, last) <= 0
      }
    } by {
      no_run_is_worse(profile, worst.profile(), first, last)
      lighter_and_longer_runs_fit(
        percentage,
        profile.weights,
        profile.spacings,
        first,
        last,
        worst.profile().weights[first..last + 1].sum(),
        worst.profile().spacings[first..last].sum(),
      )
    }

    need_decides_the_formula(profile, percentage)
  }
}
