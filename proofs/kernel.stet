// Ties a segment's stored values, and what the kernel makes of them, to the rules.

part of kernel

// What `scaled` gives, in arithmetic that can't wrap.
spec fn times(value: Int, factor: Int) -> Int {
  opaque

  claim if 0 <= value <= 65_535 and 0 <= factor <= 4 * unity { 0 <= result <= top_weight }
  claim if 0 <= value <= 2 * unity and 0 <= factor <= 2 * unity { result <= 4 * unity }
  claim factor != 0 or result == 0

  (value * factor + unity / 2) / unity
}

proof fn more_scales_to_more(value: Int, factor: Int, top_value: Int, top_factor: Int) {
  require 0 <= value <= top_value, 0 <= factor <= top_factor
  claim times(value, factor) <= times(top_value, top_factor)
}

spec fn Scale.factor_of(self, truck: Reading) -> Int {
  times(
    @by_speed[cell_of(truck, speed_column) % 256],
    @by_temperature[cell_of(truck, temperature_column) % 256],
  )
}

// A sound reading is stored exactly, so its cells give the rules' weights and groups.
proof fn cells_give_axles(scale: Scale, truck: Reading) {
  require is_sound(truck, scale.station)

  spec axles = axles_of(scale.station, truck)

  claim cell_of(truck, speed_column) == (truck.speed else 0)

  claim cell_of(truck, temperature_column) == (truck.temperature else 0) - lowest_temperature

  claim scale.factor_of(truck)
    == scale.station.calibration.factor(truck.speed else 0, temperature_of(scale.station, truck))
  claim axles.is_valid() and axles.weights.size == truck.loads.size
  claim every axle, weight in axles.weights {
    weight == times(cell_of(truck, 2 * axle + 2), scale.factor_of(truck))
  }

  claim every gap, is_close in axles.is_close {
    is_close == (cell_of(truck, 2 * gap + 3) <= scale.group_spacing)
  }
}

proof fn cells_give_spacings(scale: Scale, truck: Reading) {
  require is_sound(truck, scale.station)
  claim every gap, spacing in spacings_of(truck) { spacing == cell_of(truck, 2 * gap + 3) }
}

// The imaginary truck that `may_be_over` weighs.
spec fn Scale.worst_in(self, segment: Segment, factor: Int) -> Axles {
  Axles {
    weights: range_list(0, segment.axles)
      .map(axle => times(min(span_at(segment, 2 * axle + 2).high, @loads.high), factor)),
    is_close: range_list(1, segment.axles)
      .map(axle => span_at(segment, 2 * axle + 1).low <= @group_spacing),
  }
}

spec fn span_at(segment: Segment, column: Int) -> Span {
  segment.spans.get(column) else segment.spans[0]
}

spec fn is_top_of(factors: [u16; 256], span: Span, top: Int) -> Bool {
  every at in 0..256 { at < span.low or at > span.high or factors[at] <= top }
}

proof fn no_truck_is_worse(
  scale: Scale,
  segment: Segment,
  by_speed: u16,
  by_temperature: u16,
  slot: Int,
) {
  require 0 <= slot < segment.size, by_speed <= 2 * unity, by_temperature <= 2 * unity
  require is_top_of(scale.by_speed, segment.spans[speed_column], by_speed)
  require is_top_of(scale.by_temperature, segment.spans[temperature_column], by_temperature)

  spec truck = segment.trucks[slot]
  spec factor = times(by_speed, by_temperature)
  spec worst = scale.worst_in(segment, factor)

  claim every measure in 0..weight_measure_count {
    measure_of(scale.station, truck, measure) <= max(0, worst.measure(measure, segment.axles))
  }

  claim if is_sound(truck, scale.station) { axles_of(scale.station, truck).is_no_worse(worst) }

  if is_sound(truck, scale.station) {
    axles = axles_of(scale.station, truck)
    cells_give_axles(scale, truck)
    span_has_cell(segment, speed_column, slot)
    prove every axle, weight in axles.weights { weight <= worst.weights[axle] } by {
      column = 2 * axle + 2
      more_scales_to_more(
        cell_of(truck, column),
        scale.factor_of(truck),
        min(segment.spans[column].high, scale.loads.high),
        factor,
      )
    }

    worse_axles_measure_more(axles, worst, segment.axles)
  }
}

// The weight and the span of one of the imaginary truck's runs.
spec fn Scale.top_weight_of(self, segment: Segment, factor: Int, first: Int, last: Int) -> Int {
  decreases last + 1 - first

  if last < first { return 0 }
  @top_weight_of(segment, factor, first, last - 1)
    + times(min(span_at(segment, 2 * last + 2).high, @loads.high), factor)
}

spec fn low_span_of(segment: Segment, first: Int, last: Int) -> Int {
  decreases last - first

  if last <= first { return 0 }
  low_span_of(segment, first, last - 1) + span_at(segment, 2 * last + 1).low
}

spec fn Scale.worst_run_fits(
  self,
  segment: Segment,
  factor: Int,
  percentage: Int,
  first: Int,
  last: Int,
) -> Bool {
  opaque

  first < last
    and 100 * @top_weight_of(segment, factor, first, last)
      <= percentage * least_allowance(last + 1 - first, low_span_of(segment, first, last))
}

proof fn no_run_is_worse(
  scale: Scale,
  segment: Segment,
  factor: Int,
  slot: Int,
  first: Int,
  last: Int,
) {
  require 0 <= slot < segment.size, 0 <= first <= last < segment.axles

  spec truck = segment.trucks[slot]
  spec (weights, spacings) = (weights_of(scale.station, truck), spacings_of(truck))

  require is_sound(truck, scale.station), weights.size == segment.axles == spacings.size + 1
  require axles_of(scale.station, truck).is_no_worse(scale.worst_in(segment, factor))
  decreases last

  claim weights[first..last + 1].sum() <= scale.top_weight_of(segment, factor, first, last)
  claim spacings[first..last].sum() >= low_span_of(segment, first, last)

  prove weights[last] <= scale.worst_in(segment, factor).weights[last]
  if first < last {
    no_run_is_worse(scale, segment, factor, slot, first, last - 1)
    cells_give_spacings(scale, truck)
    span_has_cell(segment, 2 * last + 1, slot)
  }
}

proof fn no_truck_needs_more(
  scale: Scale,
  segment: Segment,
  by_speed: u16,
  by_temperature: u16,
  percentage: Percentage,
  slot: Int,
) {
  require 0 <= slot < segment.size, by_speed <= 2 * unity, by_temperature <= 2 * unity
  require is_top_of(scale.by_speed, segment.spans[speed_column], by_speed)
  require is_top_of(scale.by_temperature, segment.spans[temperature_column], by_temperature)

  spec truck = segment.trucks[slot]
  spec factor = times(by_speed, by_temperature)

  require every first in 0..segment.axles {
    every last in first + 1..segment.axles {
      scale.worst_run_fits(segment, factor, percentage, first, last)
    }
  }

  claim measure_of(scale.station, truck, bridge_measure) <= percentage

  if is_sound(truck, scale.station) {
    (weights, spacings) = (weights_of(scale.station, truck), spacings_of(truck))
    no_truck_is_worse(scale, segment, by_speed, by_temperature, slot)
    prove every first in 0..weights.size {
      every last in first + 1..weights.size {
        excess_of(percentage, weights, spacings, first, last) <= 0
      }
    } by {
      no_run_is_worse(scale, segment, factor, slot, first, last)
      lighter_and_longer_runs_fit(
        percentage,
        weights,
        spacings,
        first,
        last,
        scale.top_weight_of(segment, factor, first, last),
        low_span_of(segment, first, last),
      )
    }

    need_decides_the_formula(profile_of(scale.station, truck), percentage)
  }
}

// The flaws in a truck's columns before `end`.
spec fn Scale.flaws_before(self, truck: Reading, end: Int) -> ReasonBits {
  if not (0 < end < segment_capacity) { return 0 }
  @flaws_before(truck, end - 1) | @range_of(end - 1).flaw_in(cell_of(truck, end - 1))
}

spec fn Scale.is_flaw_at(self, truck: Reading, column: Size, reason: Reason) -> Bool {
  range = @range_of(column)
  range.flaw == reason and not (range.low <= cell_of(truck, column) <= range.high)
}

proof fn flaws_are_gathered(scale: Scale, truck: Reading, end: Int, reason: Reason) {
  require 0 <= end < segment_capacity
  decreases end
  claim has_bit(scale.flaws_before(truck, end), Int(reason))
    == any column in 0..end { scale.is_flaw_at(truck, column, reason) }
  claim scale.flaws_before(truck, end) < 1 << Reason.all.size

  if end > 0 {
    flaws_are_gathered(scale, truck, end - 1, reason)
    range = scale.range_of(end - 1)
    reason_can_be_added(
      scale.flaws_before(truck, end - 1),
      not (range.low <= cell_of(truck, end - 1) <= range.high),
      range.flaw,
    )
  }
}

// A stored value is outside its range just when the true one is.
proof fn cells_show_flaws(scale: Scale, truck: Reading, axles: AxleCount, reason: Reason) {
  require has_axles(truck, axles), axles <= scale.max_axles

  spec plausible = scale.station.plausible

  claim has_flaw(truck, scale.station, reason)
    == any column in 0..2 * axles + 1 { scale.is_flaw_at(truck, column, reason) }

  prove scale.is_flaw_at(truck, 1, reason)
    == (reason == :implausible_temperature and has_flaw(truck, scale.station, reason))

  prove every axle, load in truck.loads {
    scale.is_flaw_at(truck, 2 * axle + 2, reason)
      == (reason == :implausible_load
        and not (plausible.min_load <= (load else 0) <= plausible.max_load))
  }

  prove every gap, spacing in truck.spacings {
    scale.is_flaw_at(truck, 2 * gap + 3, reason)
      == (reason == :implausible_spacing
        and not (plausible.min_spacing <= (spacing else 0) <= plausible.max_spacing))
  }
}

internal proof fn flaws_follow_the_rules(scale: Scale, segment: Segment, slot: Int) {
  require 0 <= slot < segment.size

  spec truck = segment.trucks[slot]
  spec flaws = scale.flaws_of(truck)

  claim every reason: Reason {
    has_bit(flaws, Int(reason)) == has_flaw(truck, scale.station, reason)
  }

  claim flaws < 1 << Reason.all.size and (flaws == 0) == is_sound(truck, scale.station)

  if segment.axles > scale.max_axles {} else {
    prove every reason: Reason {
      has_bit(flaws, Int(reason)) == has_flaw(truck, scale.station, reason)
    } by {
      flaws_are_gathered(scale, truck, 2 * segment.axles + 1, reason)
      cells_show_flaws(scale, truck, segment.axles, reason)
    }

    flaws_are_gathered(scale, truck, 2 * segment.axles + 1, :incomplete)
  }
}

// Whether `values` can stand for a column. Of a spacing, it only matters whether it's close.
spec fn Scale.will_do(self, values: Column, trucks: [Reading], column: Size) -> Bool {
  opaque

  trucks.size <= segment_capacity and every slot, truck in trucks {
    if is_spacing(column) {
      (values[slot] <= @group_spacing) == (cell_of(truck, column) <= @group_spacing)
    } else {
      values[slot] == cell_of(truck, column)
    }
  }
}

spec fn is_exact(values: Column, trucks: [Reading], column: Int) -> Bool {
  opaque

  trucks.size <= segment_capacity
    and every slot, truck in trucks { values[slot] == cell_of(truck, column) }
}

spec fn Platform.has_spacings(self, segment: Segment) -> Bool {
  @columns.size >= segment.spans.size
    and every column in 2..segment.spans.size { is_exact(@columns[column], segment.trucks, column) }
}

spec fn is_looked_up(factors: [u16; 256], before: Column, after: Column, end: Int) -> Bool {
  every slot in 0..segment_capacity {
    after[slot] == if slot < end { factors[before[slot] % 256] } else { before[slot] }
  }
}

spec fn Platform.cell(self, column: Int, slot: Slot) -> Int {
  if 0 <= column < @columns.size { @columns[column][slot] } else { 0 }
}

// What's in one slot of the platform, whether or not that's a truck.
spec fn Platform.axles_at(self, scale: Scale, axles: AxleCount, slot: Int) -> Axles {
  opaque

  at = slot.floor_mod(segment_capacity)
  Axles {
    weights: range_list(0, axles).map(axle => times(@cell(2 * axle + 2, at), @factors[at])),
    is_close: range_list(1, axles).map(axle => @cell(2 * axle + 1, at) <= scale.group_spacing),
  }
}

proof fn axle_is_in_its_columns(
  platform: Platform,
  scale: Scale,
  count: AxleCount,
  slot: Slot,
  axle: Int,
) {
  require 0 <= axle < count, platform.columns.size > 2 * count, platform.factors[slot] <= 4 * unity

  spec axles = platform.axles_at(scale, count, slot)

  claim axles.is_valid()
  claim axles.weight(axle) == times(platform.columns[2 * axle + 2][slot], platform.factors[slot])
  claim axles.is_joined(axle)
    == (axle > 0 and platform.columns[2 * axle + 1][slot] <= scale.group_spacing)
}

spec fn Platform.has_truck(self, scale: Scale, segment: Segment, slot: Slot) -> Bool {
  opaque

  @weighs_right(scale, segment, slot)
}

spec fn Platform.weighs_right(self, scale: Scale, segment: Segment, slot: Slot) -> Bool {
  axles = @axles_at(scale, segment.axles, slot)
  @factors[slot] <= 4 * unity
    and axles.weights.size == segment.axles
    and every measure in 0..weight_measure_count {
      axles.measure(measure, segment.axles)
        == measure_at(scale.station, segment.trucks, slot, measure)
    }
    and if slot < segment.size and is_sound(segment.trucks[slot], scale.station) {
      axles.weights == weights_of(scale.station, segment.trucks[slot])
    } else {
      every weight in axles.weights { weight == 0 }
    }
}

proof fn lane_has_its_truck(
  platform: Platform,
  scale: Scale,
  segment: Segment,
  rows: [Weights],
  block: Block,
  k: masks.Lane16,
) {
  spec slot = block * lanes + k
  spec axles = platform.axles_at(scale, segment.axles, slot)
  spec lane = lane_of(rows, platform.columns, block, k)

  require platform.weighs_right(scale, segment, slot), platform.has_spacings(segment)
  require rows.size == segment.axles, every axle, row in rows { row[k] == axles.weight(axle) }

  claim lane.needs() == measure_at(scale.station, segment.trucks, slot, bridge_measure)
  claim every row in rows { 0 <= row[k] <= top_weight }

  if slot < segment.size and is_sound(segment.trucks[slot], scale.station) {
    truck = segment.trucks[slot]
    cells_give_spacings(scale, truck)
    prove every gap, spacing in lane.spacings { spacing == spacings_of(truck)[gap] }

    prove lane == profile_of(scale.station, truck)
  } else {
    empty_truck_needs_nothing(lane)
  }
}

proof fn empty_axles_measure_nothing(axles: Axles, end: Int) {
  require every weight in axles.weights { weight == 0 }, 0 <= end
  decreases end
  claim axles.group_weight(end - 1) == 0
    and every measure in 0..measure_count { axles.measure(measure, end) == 0 }

  if end > 0 { empty_axles_measure_nothing(axles, end - 1) }
}

proof fn slot_is_loaded(platform: Platform, scale: Scale, segment: Segment, slot: Slot) {
  require platform.has_inspected(scale, segment)
  require every column in 2..segment.spans.size {
    scale.will_do(platform.columns[column], segment.trucks, column)
  }

  require platform.factors[slot]
    == if slot < segment.size and platform.flaws[slot] == 0 {
      scale.factor_of(segment.trucks[slot])
    } else {
      0
    }

  claim platform.has_truck(scale, segment, slot)

  axles = platform.axles_at(scale, segment.axles, slot)
  if slot < segment.size { flaws_follow_the_rules(scale, segment, slot) }
  if slot < segment.size and platform.flaws[slot] == 0 {
    truck = segment.trucks[slot]
    cells_give_axles(scale, truck)
    prove every axle, weight in axles.weights {
      weight == axles_of(scale.station, truck).weights[axle]
    } by {
      unfold scale.will_do(platform.columns[2 * axle + 2], segment.trucks, 2 * axle + 2)
    }

    prove every gap, is_close in axles.is_close {
      is_close == axles_of(scale.station, truck).is_close[gap]
    }

    prove axles == axles_of(scale.station, truck)
  } else {
    empty_axles_measure_nothing(axles, segment.axles)
  }
}

// Whether a lane holds the run of this measure that ends at `axle`, or is still near `no_run`.
spec fn is_run(axles: Axles, measure: Int, axle: Int, weight: Int) -> Bool {
  if axles.group_size(axle) > measure {
    weight == axles.run(measure, axle)
  } else {
    no_run <= weight <= no_run + axle * top_weight
  }
}

// What one lane holds after an axle.
spec fn is_weighed_to(
  axles: Axles,
  axle: Int,
  run1: Int,
  run2: Int,
  run3: Int,
  run4: Int,
  single: Int,
  tandem: Int,
  tridem: Int,
  quad: Int,
  total: Int,
) -> Bool {
  opaque

  claim if result {
    run1 == axles.weight(axle)
      and are_measures(axles, axle + 1, single, tandem, tridem, quad, total)
  }

  run1 == axles.weight(axle)
    and is_run(axles, 1, axle, run2)
    and is_run(axles, 2, axle, run3)
    and is_run(axles, 3, axle, run4)
    and are_measures(axles, axle + 1, single, tandem, tridem, quad, total)
}

spec fn are_measures(
  axles: Axles,
  end: Int,
  single: Int,
  tandem: Int,
  tridem: Int,
  quad: Int,
  total: Int,
) -> Bool {
  single == axles.measure(0, end)
    and tandem == axles.measure(1, end)
    and tridem == axles.measure(2, end)
    and quad == axles.measure(3, end)
    and total == axles.measure(4, end)
}

// One lane's step, none of whose sums wraps.
proof fn next_axle_is_weighed(
  axles: Axles,
  axle: Int,
  weight: i32,
  is_close: Bool,
  run1: i32,
  run2: i32,
  run3: i32,
  run4: i32,
  single: i32,
  tandem: i32,
  tridem: i32,
  quad: i32,
  total: i32,
) {
  require axles.is_valid(),
    0 < axle < 255,
    weight == axles.weight(axle),
    is_close == axles.is_joined(axle)
  require is_weighed_to(
    axles,
    axle - 1,
    run1,
    run2,
    run3,
    run4,
    single,
    tandem,
    tridem,
    quad,
    total,
  )

  spec next2 = if is_close { run1 +% weight } else { no_run }
  spec next3 = if is_close { run2 +% weight } else { no_run }
  spec next4 = if is_close { max(run3, run4) +% weight } else { no_run }

  claim is_weighed_to(
    axles,
    axle,
    weight,
    next2,
    next3,
    next4,
    max(single, weight),
    max(tandem, next2),
    max(tridem, next3),
    max(quad, next4),
    total +% weight,
  )

  sums_are_bounded(axles, axle)
  prove axles.group_size(axle - 1) < 3 or max(run3, run4) == axles.group_weight(axle - 1) by {
    if axles.group_size(axle - 1) >= 3 { group_is_the_longest_run(axles, axle - 3, axle - 1) }
  }
}
