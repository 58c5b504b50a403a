// Why each lane of a loaded platform has its truck, and arrives at that truck's measures.

part of kernel

// Whether `values` can stand for a column. Of a spacing, it only matters whether it's close.
spec fn will_do(scale: Scale, values: Column, trucks: [Reading], column: Size) -> Bool {
  opaque

  trucks.size <= segment_capacity and every slot, truck in trucks {
    if is_spacing(column) {
      (values[slot] <= scale.group_spacing) == (cell_of(truck, column) <= scale.group_spacing)
    } else {
      values[slot] == cell_of(truck, column)
    }
  }
}

spec fn is_exact(values: Column, trucks: [Reading], column: Int) -> Bool {
  opaque

  trucks.size <= segment_capacity
    and every slot, truck in trucks { values[slot] == cell_of(truck, column) }
}

spec fn Platform.has_spacings(self, segment: Segment) -> Bool {
  @columns.size >= segment.spans.size
    and every column in 2..segment.spans.size { is_exact(@columns[column], segment.trucks, column) }
}

spec fn is_looked_up(factors: [u16; 256], before: Column, after: Column, end: Int) -> Bool {
  every slot in 0..segment_capacity {
    after[slot] == if slot < end { factors[before[slot] % 256] } else { before[slot] }
  }
}

spec fn Platform.cell(self, column: Int, slot: Slot) -> Int {
  if 0 <= column < @columns.size { @columns[column][slot] } else { 0 }
}

// What's in one slot of the platform, whether or not that's a truck.
spec fn Platform.axles_at(self, scale: Scale, axles: AxleCount, slot: Int) -> Axles {
  opaque

  at = slot.floor_mod(segment_capacity)
  Axles {
    weights: range_list(0, axles).map(axle => times(@cell(2 * axle + 2, at), @factors[at])),
    is_close: range_list(1, axles).map(axle => @cell(2 * axle + 1, at) <= scale.group_spacing),
  }
}

proof fn axle_is_in_its_columns(
  platform: Platform,
  scale: Scale,
  count: AxleCount,
  slot: Slot,
  axle: Int,
) {
  require 0 <= axle < count, platform.columns.size > 2 * count, platform.factors[slot] <= 4 * unity

  spec axles = platform.axles_at(scale, count, slot)

  claim axles.is_valid()
  claim axles.weight(axle) == times(platform.columns[2 * axle + 2][slot], platform.factors[slot])
  claim axles.is_joined(axle)
    == (axle > 0 and platform.columns[2 * axle + 1][slot] <= scale.group_spacing)
}

spec fn Platform.has_truck(self, scale: Scale, segment: Segment, slot: Slot) -> Bool {
  opaque

  @weighs_right(scale, segment, slot)
}

spec fn Platform.weighs_right(self, scale: Scale, segment: Segment, slot: Slot) -> Bool {
  axles = @axles_at(scale, segment.axles, slot)
  @factors[slot] <= 4 * unity
    and axles.weights.size == segment.axles
    and every measure in 0..weight_measure_count {
      axles.measure(measure, segment.axles)
        == measure_at(scale.station, segment.trucks, slot, measure)
    }
    and if slot < segment.size and is_sound(segment.trucks[slot], scale.station) {
      axles.weights == weights_of(scale.station, segment.trucks[slot])
    } else {
      every weight in axles.weights { weight == 0 }
    }
}

proof fn lane_has_its_truck(
  platform: Platform,
  scale: Scale,
  segment: Segment,
  rows: [Weights],
  block: Block,
  k: masks.Lane16,
) {
  spec slot = block * lanes + k
  spec axles = platform.axles_at(scale, segment.axles, slot)
  spec lane = lane_of(rows, platform.columns, block, k)

  require platform.weighs_right(scale, segment, slot), platform.has_spacings(segment)
  require rows.size == segment.axles, every axle, row in rows { row[k] == axles.weight(axle) }

  claim lane.needs() == measure_at(scale.station, segment.trucks, slot, bridge_measure)
  claim every row in rows { 0 <= row[k] <= top_weight }

  if slot < segment.size and is_sound(segment.trucks[slot], scale.station) {
    truck = segment.trucks[slot]
    cells_give_spacings(scale, truck)
    prove every gap, spacing in lane.spacings { spacing == spacings_of(truck)[gap] }

    prove lane == profile_of(scale.station, truck)
  } else {
    empty_truck_needs_nothing(lane)
  }
}

proof fn empty_axles_measure_nothing(axles: Axles, end: Int) {
  require every weight in axles.weights { weight == 0 }, 0 <= end
  decreases end
  claim axles.group_weight(end - 1) == 0
    and every measure in 0..measure_count { axles.measure(measure, end) == 0 }

  if end > 0 { empty_axles_measure_nothing(axles, end - 1) }
}

proof fn slot_is_loaded(platform: Platform, scale: Scale, segment: Segment, slot: Slot) {
  require platform.has_inspected(scale, segment)
  require every column in 2..segment.spans.size {
    will_do(scale, platform.columns[column], segment.trucks, column)
  }

  require platform.factors[slot]
    == if slot < segment.size and platform.flaws[slot] == 0 {
      scale.factor_of(segment.trucks[slot])
    } else {
      0
    }

  claim platform.has_truck(scale, segment, slot)

  axles = platform.axles_at(scale, segment.axles, slot)
  if slot < segment.size { flaws_follow_the_rules(scale, segment, slot) }
  if slot < segment.size and platform.flaws[slot] == 0 {
    truck = segment.trucks[slot]
    cells_give_axles(scale, truck)
    prove every axle, weight in axles.weights {
      weight == axles_of(scale.station, truck).weights[axle]
    } by {
      unfold will_do(scale, platform.columns[2 * axle + 2], segment.trucks, 2 * axle + 2)
    }

    prove every gap, is_close in axles.is_close {
      is_close == axles_of(scale.station, truck).is_close[gap]
    }

    prove axles == axles_of(scale.station, truck)
  } else {
    empty_axles_measure_nothing(axles, segment.axles)
  }
}

// Whether a lane holds the subgroup of this measure that ends at `axle`, or is still near
// `no_subgroup`.
spec fn is_subgroup(axles: Axles, measure: Int, axle: Int, weight: Int) -> Bool {
  if axles.group_size(axle) > measure {
    weight == axles.subgroup(measure, axle)
  } else {
    no_subgroup <= weight <= no_subgroup + axle * top_weight
  }
}

// What one lane holds after an axle.
spec fn is_weighed_to(
  axles: Axles,
  axle: Int,
  last1: Int,
  last2: Int,
  last3: Int,
  last4: Int,
  single: Int,
  tandem: Int,
  tridem: Int,
  quad: Int,
  total: Int,
) -> Bool {
  opaque

  claim if result {
    last1 == axles.weight(axle)
      and are_measures(axles, axle + 1, single, tandem, tridem, quad, total)
  }

  last1 == axles.weight(axle)
    and is_subgroup(axles, 1, axle, last2)
    and is_subgroup(axles, 2, axle, last3)
    and is_subgroup(axles, 3, axle, last4)
    and are_measures(axles, axle + 1, single, tandem, tridem, quad, total)
}

spec fn are_measures(
  axles: Axles,
  end: Int,
  single: Int,
  tandem: Int,
  tridem: Int,
  quad: Int,
  total: Int,
) -> Bool {
  single == axles.measure(0, end)
    and tandem == axles.measure(1, end)
    and tridem == axles.measure(2, end)
    and quad == axles.measure(3, end)
    and total == axles.measure(4, end)
}

// One lane's step, none of whose sums wraps.
proof fn next_axle_is_weighed(
  axles: Axles,
  axle: Int,
  weight: i32,
  is_close: Bool,
  last1: i32,
  last2: i32,
  last3: i32,
  last4: i32,
  single: i32,
  tandem: i32,
  tridem: i32,
  quad: i32,
  total: i32,
) {
  require axles.is_valid(),
    0 < axle < 255,
    weight == axles.weight(axle),
    is_close == axles.is_joined(axle)
  require is_weighed_to(
    axles,
    axle - 1,
    last1,
    last2,
    last3,
    last4,
    single,
    tandem,
    tridem,
    quad,
    total,
  )

  spec next2 = if is_close { last1 +% weight } else { no_subgroup }
  spec next3 = if is_close { last2 +% weight } else { no_subgroup }
  spec next4 = if is_close { max(last3, last4) +% weight } else { no_subgroup }

  claim is_weighed_to(
    axles,
    axle,
    weight,
    next2,
    next3,
    next4,
    max(single, weight),
    max(tandem, next2),
    max(tridem, next3),
    max(quad, next4),
    total +% weight,
  )

  sums_are_bounded(axles, axle)
  prove axles.group_size(axle - 1) < 3 or max(last3, last4) == axles.group_weight(axle - 1) by {
    if axles.group_size(axle - 1) >= 3 { group_is_the_longest_subgroup(axles, axle - 3, axle - 1) }
  }
}
