// Ties a segment's stored values, and what the kernel makes of them, to the rules.

part of kernel

// What `scaled` gives, in arithmetic that can't wrap.
spec fn times(value: Int, factor: Int) -> Int {
  opaque

  claim if 0 <= value <= 65_535 and 0 <= factor <= 4 * unity { 0 <= result <= top_weight }
  claim if 0 <= value <= 2 * unity and 0 <= factor <= 2 * unity { result <= 4 * unity }
  claim factor != 0 or result == 0

  (value * factor + unity / 2) / unity
}

proof fn more_scales_to_more(value: Int, factor: Int, top_value: Int, top_factor: Int) {
  require 0 <= value <= top_value, 0 <= factor <= top_factor
  claim times(value, factor) <= times(top_value, top_factor)

  unfold times(value, factor)
  unfold times(top_value, top_factor)
  prove value * factor <= top_value * top_factor
}

spec fn Scale.believes(self, truck: Reading) -> Bool {
  opaque

  is_sound(truck, @station.plausible)
}

spec fn Scale.factor_of(self, truck: Reading) -> Int {
  times(
    @by_speed[cell_of(truck, speed_column) % 256],
    @by_temperature[cell_of(truck, temperature_column) % 256],
  )
}

// A sound reading is stored exactly, so its cells give the rules' weights and groups.
proof fn cells_give_axles(scale: Scale, truck: Reading) {
  require is_sound(truck, scale.station.plausible)

  spec axles = axles_of(scale.station, truck)

  claim cell_of(truck, speed_column) == (truck.speed else 0) by {
    unfold cell_of(truck, speed_column)
  }

  claim cell_of(truck, temperature_column) == (truck.temperature else 0) - lowest_temperature by {
    unfold cell_of(truck, temperature_column)
  }

  claim scale.factor_of(truck)
    == scale.station.calibration.factor(truck.speed else 0, truck.temperature else 0)
  claim axles.is_valid() and axles.weights.size == truck.loads.size
  claim every axle, weight in axles.weights {
    weight == times(cell_of(truck, 2 * axle + 2), scale.factor_of(truck))
  } by {
    prove cell_of(truck, 2 * axle + 2) == (truck.loads[axle] else 0) by {
      unfold cell_of(truck, 2 * axle + 2)
    }

    unfold times(cell_of(truck, 2 * axle + 2), scale.factor_of(truck))
  }

  claim every gap, is_close in axles.is_close {
    is_close == (cell_of(truck, 2 * gap + 3) <= scale.group_spacing)
  } by {
    unfold cell_of(truck, 2 * gap + 3)
  }

  sound_axles_are_valid(scale.station, truck)
}

// The imaginary truck that `may_be_over` weighs.
spec fn Scale.worst_in(self, segment: Segment, factor: Int) -> Axles {
  Axles {
    weights: range_list(0, segment.axles)
      .map(axle => times(min(span_at(segment, 2 * axle + 2).high, @loads.high), factor)),
    is_close: range_list(1, segment.axles)
      .map(axle => span_at(segment, 2 * axle + 1).low <= @group_spacing),
  }
}

spec fn span_at(segment: Segment, column: Int) -> Span {
  segment.spans.get(column) else segment.spans[0]
}

spec fn is_top_of(factors: [u16; 256], span: Span, top: Int) -> Bool {
  every at in 0..256 { at < span.low or at > span.high or factors[at] <= top }
}

proof fn no_truck_is_worse(
  scale: Scale,
  segment: Segment,
  by_speed: u16,
  by_temperature: u16,
  slot: Int,
) {
  require 0 <= slot < segment.size, by_speed <= 2 * unity, by_temperature <= 2 * unity
  require is_top_of(scale.by_speed, segment.spans[speed_column], by_speed)
  require is_top_of(scale.by_temperature, segment.spans[temperature_column], by_temperature)

  spec truck = segment.trucks[slot]
  spec factor = times(by_speed, by_temperature)
  spec worst = scale.worst_in(segment, factor)

  claim every measure in 0..measure_count {
    measure_of(scale.station, truck, measure) <= max(0, worst.measure(measure, segment.axles))
  } by {
    unfold measure_of(scale.station, truck, measure)
  }

  if is_sound(truck, scale.station.plausible) {
    axles = axles_of(scale.station, truck)
    unfold has_axles(truck, segment.axles)
    cells_give_axles(scale, truck)
    span_has_cell(segment, speed_column, slot)
    span_has_cell(segment, temperature_column, slot)
    more_scales_to_more(
      scale.by_speed[cell_of(truck, speed_column)],
      scale.by_temperature[cell_of(truck, temperature_column)],
      by_speed,
      by_temperature,
    )
    prove every axle, weight in axles.weights { weight <= worst.weights[axle] } by {
      column = 2 * axle + 2
      span_has_cell(segment, column, slot)
      unfold cell_of(truck, column)
      more_scales_to_more(
        cell_of(truck, column),
        scale.factor_of(truck),
        min(segment.spans[column].high, scale.loads.high),
        factor,
      )
    }

    prove every gap, is_close in axles.is_close { not is_close or worst.is_close[gap] } by {
      span_has_cell(segment, 2 * gap + 3, slot)
    }

    worse_axles_measure_more(axles, worst, segment.axles)
  }
}

proof fn too_many_axles_weigh_nothing(scale: Scale, segment: Segment, limits: Limits) {
  require segment.axles > scale.max_axles
  claim every truck in segment.trucks { is_within(scale.station, truck, limits) } by {
    unfold has_axles(truck, segment.axles)
    prove every measure in 0..measure_count { measure_of(scale.station, truck, measure) == 0 } by {
      unfold measure_of(scale.station, truck, measure)
    }
  }
}
