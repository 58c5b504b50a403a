// Why a truck's stored values give the weights and the flaws that the rules do.

part of scale

// What `scaled` gives, in arithmetic that can't wrap.
internal spec fn times(value: Int, factor: Int) -> Int {
  opaque

  claim if 0 <= value <= 65_535 and 0 <= factor <= 4 * unity { 0 <= result <= top_weight }
  claim if 0 <= value <= 2 * unity and 0 <= factor <= 2 * unity { result <= 4 * unity }
  claim factor != 0 or result == 0

  (value * factor + unity / 2) / unity
}

internal proof fn more_scales_to_more(value: Int, factor: Int, top_value: Int, top_factor: Int) {
  require 0 <= value <= top_value, 0 <= factor <= top_factor
  claim times(value, factor) <= times(top_value, top_factor)
}

internal spec fn Scale.factor_of(self, truck: Reading) -> Int {
  times(
    @by_speed[cell_of(truck, speed_column) % 256],
    @by_temperature[cell_of(truck, temperature_column) % 256],
  )
}

// A sound reading is stored exactly, so its cells give the rules' weights and groups.
internal proof fn cells_give_axles(scale: Scale, truck: Reading) {
  require is_sound(truck, scale.station)

  spec axles = axles_of(scale.station, truck)

  claim cell_of(truck, speed_column) == (truck.speed else 0)

  claim cell_of(truck, temperature_column) == (truck.temperature else 0) - lowest_temperature

  claim scale.factor_of(truck)
    == scale.station.calibration.factor(truck.speed else 0, temperature_of(scale.station, truck))
  claim axles.is_valid() and axles.weights.size == truck.loads.size
  claim every axle, weight in axles.weights {
    weight == times(cell_of(truck, 2 * axle + 2), scale.factor_of(truck))
  }

  claim every gap, is_close in axles.is_close {
    is_close == (cell_of(truck, 2 * gap + 3) <= scale.group_spacing)
  }
}

internal proof fn cells_give_spacings(scale: Scale, truck: Reading) {
  require is_sound(truck, scale.station)
  claim every gap, spacing in spacings_of(truck) { spacing == cell_of(truck, 2 * gap + 3) }
}

// The flaws in a truck's columns before `end`.
internal spec fn Scale.flaws_before(self, truck: Reading, end: Int) -> ReasonBits {
  if not (0 < end < segment_capacity) { return 0 }
  @flaws_before(truck, end - 1) | @range_of(end - 1).flaw_in(cell_of(truck, end - 1))
}

spec fn Scale.is_flaw_at(self, truck: Reading, column: Size, reason: Reason) -> Bool {
  range = @range_of(column)
  range.flaw == reason and not (range.low <= cell_of(truck, column) <= range.high)
}

proof fn flaws_are_gathered(scale: Scale, truck: Reading, end: Int, reason: Reason) {
  require 0 <= end < segment_capacity
  decreases end
  claim has_bit(scale.flaws_before(truck, end), Int(reason))
    == any column in 0..end { scale.is_flaw_at(truck, column, reason) }
  claim scale.flaws_before(truck, end) < 1 << Reason.all.size

  if end > 0 {
    flaws_are_gathered(scale, truck, end - 1, reason)
    range = scale.range_of(end - 1)
    reason_can_be_added(
      scale.flaws_before(truck, end - 1),
      not (range.low <= cell_of(truck, end - 1) <= range.high),
      range.flaw,
    )
  }
}

// A stored value is outside its range just when the true one is.
proof fn cells_show_flaws(scale: Scale, truck: Reading, axles: AxleCount, reason: Reason) {
  require has_axles(truck, axles), axles <= scale.max_axles

  spec plausible = scale.station.plausible

  claim has_flaw(truck, scale.station, reason)
    == any column in 0..2 * axles + 1 { scale.is_flaw_at(truck, column, reason) }

  prove scale.is_flaw_at(truck, 1, reason)
    == (reason == :implausible_temperature and has_flaw(truck, scale.station, reason))

  prove every axle, load in truck.loads {
    scale.is_flaw_at(truck, 2 * axle + 2, reason)
      == (reason == :implausible_load
        and not (plausible.min_load <= (load else 0) <= plausible.max_load))
  }

  prove every gap, spacing in truck.spacings {
    scale.is_flaw_at(truck, 2 * gap + 3, reason)
      == (reason == :implausible_spacing
        and not (plausible.min_spacing <= (spacing else 0) <= plausible.max_spacing))
  }
}

internal proof fn flaws_follow_the_rules(scale: Scale, segment: Segment, slot: Int) {
  require 0 <= slot < segment.size

  spec truck = segment.trucks[slot]
  spec flaws = scale.flaws_of(truck)

  claim every reason: Reason {
    has_bit(flaws, Int(reason)) == has_flaw(truck, scale.station, reason)
  }

  claim flaws < 1 << Reason.all.size and (flaws == 0) == is_sound(truck, scale.station)

  if segment.axles > scale.max_axles {} else {
    prove every reason: Reason {
      has_bit(flaws, Int(reason)) == has_flaw(truck, scale.station, reason)
    } by {
      flaws_are_gathered(scale, truck, 2 * segment.axles + 1, reason)
      cells_show_flaws(scale, truck, segment.axles, reason)
    }

    flaws_are_gathered(scale, truck, 2 * segment.axles + 1, :incomplete)
  }
}
