// The rules speak of every subgroup, but the kernel goes along a truck once and keeps its
// heaviest of each size. This shows that the two agree.

part of measures

internal const top_measure = 255 * top_weight

internal spec data Axles { weights: List<Int>, is_close: List<Bool> }

internal spec fn axles_of(station: Station, truck: Reading) -> Axles {
  Axles { weights: weights_of(station, truck), is_close: closeness(station, truck) }
}

internal spec fn profile_of(station: Station, truck: Reading) -> Profile {
  Profile { weights: weights_of(station, truck), spacings: spacings_of(truck) }
}

internal spec fn Axles.is_valid(self) -> Bool {
  @is_close.size + 1 == @weights.size <= 255
    and every weight in @weights { 0 <= weight <= top_weight }
}

internal spec fn Axles.weight(self, axle: Int) -> Int {
  if 0 <= axle < @weights.size { @weights[axle] } else { 0 }
}

// Whether an axle is in one group with the axle in front of it.
internal spec fn Axles.is_joined(self, axle: Int) -> Bool {
  0 < axle <= @is_close.size and @is_close[axle - 1]
}

// The number of axles in this one's group, up to and including it.
internal spec fn Axles.group_size(self, axle: Int) -> Int {
  claim 1 <= result <= max(1, axle + 1)

  if @is_joined(axle) { @group_size(axle - 1) + 1 } else { 1 }
}

internal spec fn Axles.group_weight(self, axle: Int) -> Int {
  if @is_joined(axle) { @group_weight(axle - 1) + @weight(axle) } else { @weight(axle) }
}

// The weight of the single, tandem, tridem or larger group that ends at this axle, or 0 if none
// does.
internal spec fn Axles.subgroup(self, measure: Int, axle: Int) -> Int {
  if @group_size(axle) <= measure { return 0 }
  match measure {
    0 => @weight(axle)
    1 => @weight(axle - 1) + @weight(axle)
    2 => @weight(axle - 2) + @weight(axle - 1) + @weight(axle)
    else => @group_weight(axle)
  }
}

// A measure of the axles before `end`.
internal spec fn Axles.measure(self, measure: Int, end: Int) -> Int {
  decreases end

  if end <= 0 { return 0 }
  earlier = @measure(measure, end - 1)
  if measure == 4 { earlier + @weight(end - 1) } else { max(earlier, @subgroup(measure, end - 1)) }
}

// A truck that isn't believed weighs nothing.
internal spec fn measure_of(station: Station, truck: Reading, measure: Int) -> Int {
  opaque

  claim if 0 <= measure < measure_count { 0 <= result <= top_measure } by {
    if is_sound(truck, station) {
      sound_axles_are_valid(station, truck)
      sums_are_bounded(axles_of(station, truck), truck.loads.size)
    }
  }

  claim measure != bridge_measure or result <= top_percentage

  if not is_sound(truck, station) { return 0 }
  if measure == bridge_measure { return profile_of(station, truck).needs() }
  axles_of(station, truck).measure(measure, truck.loads.size)
}

// A measure of the truck in a slot, or 0 if the slot is empty.
internal spec fn measure_at(station: Station, trucks: [Reading], slot: Int, measure: Int) -> Int {
  if 0 <= slot < trucks.size { measure_of(station, trucks[slot], measure) } else { 0 }
}

internal spec fn is_within(station: Station, truck: Reading, limits: Limits) -> Bool {
  every measure in 0..measure_count {
    measure_of(station, truck, measure) <= by_measure(limits)[measure]
  }
}

internal spec fn is_within_weights(station: Station, truck: Reading, limits: Limits) -> Bool {
  every measure in 0..weight_measure_count {
    measure_of(station, truck, measure) <= by_measure(limits)[measure]
  }
}

internal spec fn is_within_formula(station: Station, truck: Reading, limits: Limits) -> Bool {
  measure_of(station, truck, bridge_measure) <= by_measure(limits)[bridge_measure]
}

internal proof fn sound_axles_are_valid(station: Station, truck: Reading) {
  require is_sound(truck, station)
  claim axles_of(station, truck).is_valid() and weights_of(station, truck).size == truck.loads.size
}

internal proof fn sums_are_bounded(axles: Axles, end: Int) {
  require axles.is_valid(), 0 <= end
  decreases end
  claim 0 <= axles.group_weight(end - 1) <= end * top_weight
  claim every measure in 0..measure_count { 0 <= axles.measure(measure, end) <= end * top_weight }

  if end > 0 { sums_are_bounded(axles, end - 1) }
}

internal spec fn Axles.is_no_worse(self, worst: Axles) -> Bool {
  @is_valid()
    and worst.is_valid()
    and @weights.size == worst.weights.size
    and every axle, weight in @weights { weight <= worst.weights[axle] }
    and every gap, is_close in @is_close { not is_close or worst.is_close[gap] }
}

internal proof fn worse_axles_measure_more(axles: Axles, worst: Axles, end: Int) {
  require axles.is_no_worse(worst), 0 <= end
  decreases end
  claim axles.group_size(end - 1) <= worst.group_size(end - 1)
  claim 0 <= axles.group_weight(end - 1) <= worst.group_weight(end - 1)
  claim every measure in 0..measure_count {
    axles.measure(measure, end) <= worst.measure(measure, end)
  }

  if end > 0 { worse_axles_measure_more(axles, worst, end - 1) }
}

internal proof fn group_is_the_longest_subgroup(axles: Axles, first: Int, last: Int) {
  require axles.is_valid(), 0 <= first <= last < axles.weights.size
  decreases last

  spec size = last + 1 - first
  spec weight = axles.weights[first..last + 1].sum()

  claim (every i in first..last { axles.is_close[i] }) == (size <= axles.group_size(last))
  claim size > axles.group_size(last) or weight <= axles.group_weight(last)
  claim size != axles.group_size(last) or weight == axles.group_weight(last)
  claim size != 1 or weight == axles.weight(last)
  claim size != 2 or weight == axles.weight(last - 1) + axles.weight(last)
  claim size != 3 or weight == axles.weight(last - 2) + axles.weight(last - 1) + axles.weight(last)

  sums_are_bounded(axles, last)
  if first < last { group_is_the_longest_subgroup(axles, first, last - 1) }
}

proof fn measure_is_the_heaviest_subgroup(axles: Axles, measure: Int, end: Int, limit: Int) {
  require 0 <= measure < 4, 0 <= end, 0 <= limit
  decreases end
  claim (axles.measure(measure, end) > limit)
    == any axle in 0..end { axles.subgroup(measure, axle) > limit }

  if end > 0 {
    measure_is_the_heaviest_subgroup(axles, measure, end - 1, limit)
  }
}

proof fn measure_finds_a_heavy_subgroup(axles: Axles, measure: Int, most: Int, limit: Int) {
  spec count = axles.weights.size
  spec is_heavy = has_subgroup_over(axles.weights, axles.is_close, measure + 1, most, limit)

  require axles.is_valid(),
    1 <= measure <= 3,
    0 <= limit,
    most == if measure == 3 { count } else { measure + 1 }

  claim (axles.measure(measure, count) > limit) == is_heavy

  measure_is_the_heaviest_subgroup(axles, measure, count, limit)
  prove every last in 0..count {
    if axles.subgroup(measure, last) > limit { is_heavy }
  } by {
    first = if measure == 3 { last + 1 - axles.group_size(last) } else { last - measure }
    group_is_the_longest_subgroup(axles, first, last)
  }

  prove every first in 0..count {
    every last in first + 1..count {
      if (every i in first..last { axles.is_close[i] })
          and measure + 1 <= last + 1 - first <= most {
        axles.weights[first..last + 1].sum() <= axles.subgroup(measure, last)
      }
    }
  } by {
    group_is_the_longest_subgroup(axles, first, last)
  }
}

proof fn measure_decides_overload(axles: Axles, limits: Limits, measure: Measure) {
  require axles.is_valid(), measure < weight_measure_count
  claim is_over(limits, axles.weights, axles.is_close, overloads[measure])
    == (axles.measure(measure, axles.weights.size) > by_measure(limits)[measure])

  count = axles.weights.size
  if measure == 0 {} else if measure == 1 {
    measure_finds_a_heavy_subgroup(axles, 1, 2, limits.tandem)
  } else if measure == 2 {
    measure_finds_a_heavy_subgroup(axles, 2, 3, limits.tridem)
  } else if measure == 3 {
    measure_finds_a_heavy_subgroup(axles, 3, count, limits.quad)
  } else {
    prove every end in 0..count + 1 { axles.measure(4, end) == axles.weights[..end].sum() }
  }
}

// With any limits, a truck has a measure's reason just when that measure is over its limit.
internal proof fn measure_decides_reason(
  station: Station,
  limits: Limits,
  truck: Reading,
  measure: Measure,
) {
  spec changed = Station { ..station, limits }

  claim has_reason(changed, truck, overloads[measure])
    == (measure_of(station, truck, measure) > by_measure(limits)[measure])

  if is_sound(truck, station) {
    if measure < weight_measure_count {
      measure_decides_overload(axles_of(station, truck), limits, measure)
    } else if limits.bridge is :on(percentage) {
      need_decides_the_formula(profile_of(station, truck), percentage)
    }
  }
}

internal proof fn measures_decide_the_stop(station: Station, limits: Limits, truck: Reading) {
  spec changed = Station { ..station, limits }
  spec is_believed = is_sound(truck, station)

  claim is_stopped(changed, truck) == not (is_believed and is_within(station, truck, limits))
  claim is_believed or is_within(station, truck, limits)

  measure_decides_reason(station, limits, truck, 0)
  measure_decides_reason(station, limits, truck, 1)
  measure_decides_reason(station, limits, truck, 2)
  measure_decides_reason(station, limits, truck, 3)
  measure_decides_reason(station, limits, truck, 4)
  measure_decides_reason(station, limits, truck, 5)
}
