// Why the counts of each segment, page and part add up to what the rules give for all the trucks.

part of tallies

const first_overload = Int(overloads[0])

spec fn are_tallies(
  tallies: [Tally],
  station: Station,
  trials: [Limits],
  trucks: [Reading],
) -> Bool {
  tallies.size == trials.size
    and every at, tally in tallies { tally.is_for(station, trials[at], trucks) }
}

spec fn in_pages(traffic: Traffic, first: Size, end: Size) -> [Reading] {
  last = min(end * page_size, traffic.readings.size)
  traffic.readings[min(first * page_size, last)..last]
}

spec fn is_count(count: Int) -> Bool { 0 <= count <= 2 * most_trucks }

spec fn Tally.is_in_range(self) -> Bool {
  is_count(@stops)
    and is_count(@newly_stopped)
    and is_count(@newly_passed)
    and every count in @by_reason { is_count(count) }
}

spec fn Tally.is_sum_of(self, a: Tally, b: Tally) -> Bool {
  @stops == a.stops + b.stops
    and @newly_stopped == a.newly_stopped + b.newly_stopped
    and @newly_passed == a.newly_passed + b.newly_passed
    and every at in 0..reason_count { @by_reason[at] == a.by_reason[at] + b.by_reason[at] }
}

proof fn tallies_are_in_range(
  tallies: [Tally],
  station: Station,
  trials: [Limits],
  trucks: [Reading],
) {
  require are_tallies(tallies, station, trials, trucks), trucks.size <= most_trucks
  claim every at, tally in tallies { tally.is_in_range() } by {
    unfold tally.is_for(station, trials[at], trucks)
  }
}

proof fn tallies_add_up(
  a: [Tally],
  b: [Tally],
  sums: [Tally],
  station: Station,
  trials: [Limits],
  first: [Reading],
  rest: [Reading],
) {
  require are_tallies(a, station, trials, first),
    are_tallies(b, station, trials, rest),
    sums.size == trials.size
  require every at, sum in sums { sum.is_sum_of(a[at], b[at]) }
  claim every at, sum in sums { sum.is_for(station, trials[at], first + rest) }
}

proof fn order_does_not_count(
  tallies: [Tally],
  station: Station,
  trials: [Limits],
  seen: [Reading],
  trucks: [Reading],
) {
  require are_tallies(tallies, station, trials, seen), is_permutation(seen, trucks)
  claim every at, tally in tallies { tally.is_for(station, trials[at], trucks) } by {
    unfold tally.is_for(station, trials[at], seen)
  }
}

spec fn Counter.is_ready_for(self, scale: Scale) -> Bool {
  @station == scale.station and @flawed.counts_flaws(@station, @seen)
}

spec fn Tally.counts_flaws(self, station: Station, trucks: [Reading]) -> Bool {
  opaque

  @stops == trucks.count(truck => not is_sound(truck, station))
    and @newly_stopped == 0
    and @newly_passed == 0
    and every reason: Reason {
      @count(reason) == trucks.count(truck => has_flaw(truck, station, reason))
    }
}

spec fn Tally.has_more_flawed(self, before: Tally, flaws: ReasonBits, count: Int) -> Bool {
  @stops == before.stops + count
    and @newly_stopped == before.newly_stopped
    and @newly_passed == before.newly_passed
    and every at in 0..reason_count {
      @by_reason[at] == before.by_reason[at] + if has_bit(flaws, at) { count } else { 0 }
    }
}

proof fn flaws_are_in_range(tally: Tally, station: Station, trucks: [Reading]) {
  require tally.counts_flaws(station, trucks), is_count(trucks.size)
  claim tally.is_in_range()
}

proof fn flawed_trucks_are_counted(
  before: Tally,
  after: Tally,
  station: Station,
  seen: [Reading],
  trucks: [Reading],
  flaws: ReasonBits,
) {
  require before.counts_flaws(station, seen), after.has_more_flawed(before, flaws, trucks.size)
  require every truck in trucks {
    not is_sound(truck, station) and every reason: Reason {
      has_flaw(truck, station, reason) == has_bit(flaws, Int(reason))
    }
  }

  claim after.counts_flaws(station, seen + trucks)
}

proof fn flawed_slot_is_counted(
  before: Tally,
  after: Tally,
  scale: Scale,
  segment: Segment,
  seen: [Reading],
  slot: Int,
) {
  require 0 <= slot < segment.size

  spec truck = segment.trucks[slot]
  spec earlier = seen + segment.trucks_before(slot)

  require before.counts_flaws(scale.station, earlier),
    scale.flaws_of(truck) != 0,
    after.has_more_flawed(before, scale.flaws_of(truck), 1)

  claim after.counts_flaws(scale.station, seen + segment.trucks_before(slot + 1))

  flaws_follow_the_rules(scale, segment, slot)
  flawed_trucks_are_counted(before, after, scale.station, earlier, [truck], scale.flaws_of(truck))
}

proof fn sound_trucks_change_no_flaw(
  tally: Tally,
  platform: Platform,
  scale: Scale,
  segment: Segment,
  seen: [Reading],
  from: Int,
  to: Int,
) {
  require platform.has_inspected(scale, segment), 0 <= from <= to <= segment_capacity
  require every slot in from..to { platform.flaws[slot] == 0 }
  require tally.counts_flaws(scale.station, seen + segment.trucks_before(from))
  decreases to
  claim tally.counts_flaws(scale.station, seen + segment.trucks_before(to))

  if from < to {
    sound_trucks_change_no_flaw(tally, platform, scale, segment, seen, from, to - 1)
    if to <= segment.size {
      earlier = seen + segment.trucks_before(to - 1)
      flaws_follow_the_rules(scale, segment, to - 1)
      prove seen + segment.trucks_before(to) == earlier + [segment.trucks[to - 1]]
    }
  }
}

spec fn number_over(station: Station, trucks: [Reading], measure: Int, limit: Int) -> Int {
  trucks.count(truck => measure_of(station, truck, measure) > limit)
}

spec fn has_counted(
  thresholds: Thresholds,
  station: Station,
  seen: [Reading],
  measure: Int,
) -> Bool {
  opaque

  every rank, limit in thresholds.limits {
    thresholds.counts[rank] == number_over(station, seen, measure, limit)
  }
}

// Whether `tested` are the trucks of the latest test, and `seen` those of the earlier ones.
spec fn has_tested(
  thresholds: Thresholds,
  station: Station,
  seen: [Reading],
  tested: [Reading],
  measure: Int,
) -> Bool {
  has_counted(thresholds, station, seen + tested, measure)
    and has_found(thresholds, station, tested, measure)
}

spec fn has_found(
  thresholds: Thresholds,
  station: Station,
  tested: [Reading],
  measure: Int,
) -> Bool {
  opaque

  every rank, limit in thresholds.limits {
    every slot in 0..segment_capacity {
      has_truck(thresholds.trucks_over(rank), slot)
        == (measure_at(station, tested, slot, measure) > limit)
    }
  }
}

// Whether the slots before `end` have their measure, and none is above its lane's greatest.
spec fn is_measured(
  values: [i32; segment_capacity],
  greatest: Values,
  station: Station,
  trucks: [Reading],
  measure: Int,
  end: Int,
) -> Bool {
  every value in greatest { value <= top_measure } and every slot in 0..min(end, segment_capacity) {
    values[slot] == measure_at(station, trucks, slot, measure)
      and values[slot] <= greatest[slot % lanes]
  }
}

proof fn counts_are_in_range(
  thresholds: Thresholds,
  station: Station,
  seen: [Reading],
  measure: Int,
) {
  require has_counted(thresholds, station, seen, measure)
  claim every count in thresholds.counts { 0 <= count <= seen.size }
}

proof fn values_stand_for_trucks(
  values: [i32],
  station: Station,
  trucks: [Reading],
  measure: Int,
  limit: Int,
) {
  require limit >= 0,
    every slot, value in values { value == measure_at(station, trucks, slot, measure) }
  decreases values.size
  claim values.count(value => value > limit)
    == number_over(station, trucks[..min(values.size, trucks.size)], measure, limit)

  if values.size > 0 {
    values_stand_for_trucks(values[..values.size - 1], station, trucks, measure, limit)
  }
}

proof fn measure_is_tested(
  before: Thresholds,
  after: Thresholds,
  station: Station,
  seen: [Reading],
  tested: [Reading],
  measure: Int,
  values: [i32],
) {
  require has_counted(before, station, seen, measure),
    after.limits == before.limits,
    tested.size <= values.size
  require every slot, value in values { value == measure_at(station, tested, slot, measure) }
  require every rank, limit in after.limits { are_over(after.trucks_over(rank), values, limit) }
  require every rank, limit in after.limits {
    after.counts[rank] == before.counts[rank] + count_above(values, limit)
  }

  claim has_tested(after, station, seen, tested, measure)

  prove every limit in after.limits {
    count_above(values, limit) == number_over(station, tested, measure, limit)
  } by {
    values_stand_for_trucks(values, station, tested, measure, limit)
  }
}

spec fn is_lowest_bridge(bridge: Setting<Percentage>, trials: [Limits]) -> Bool {
  :on(lowest) = bridge else return every limits in trials { limits.bridge is :off }
  any limits in trials { limits.bridge == bridge } and every limits in trials {
    if limits.bridge is :on(percentage) { lowest <= percentage }
  }
}

spec fn are_ranks(thresholds: [Thresholds; measure_count], ranks: Ranks, limits: Limits) -> Bool {
  every measure in 0..measure_count {
    thresholds[measure].limits.get(ranks[measure]) == by_measure(limits)[measure]
  }
}

// Whether these are the trucks that are over the limit of some measure before `end`.
spec fn are_over_any(
  trucks: TruckSet,
  thresholds: [Thresholds; measure_count],
  ranks: Ranks,
  end: Int,
) -> Bool {
  every slot in 0..segment_capacity {
    has_truck(trucks, slot) == any measure in 0..min(end, measure_count) {
      ranks[measure] < thresholds[measure].limits.size
        and has_truck(thresholds[measure].trucks_over(ranks[measure]), slot)
    }
  }
}

spec fn is_heavy(station: Station, truck: Reading, limits: Limits) -> Bool {
  opaque

  not is_within(station, truck, limits)
}

spec fn are_heavy(trucks: TruckSet, station: Station, limits: Limits, tested: [Reading]) -> Bool {
  every slot in 0..segment_capacity {
    has_truck(trucks, slot) == (slot < tested.size and is_heavy(station, tested[slot], limits))
  }
}

// The number of trucks that are too heavy for both sets of limits.
spec fn number_heavy(station: Station, a: Limits, b: Limits, trucks: [Reading]) -> Int {
  opaque

  claim 0 <= result <= trucks.size

  trucks.count(truck => is_heavy(station, truck, a) and is_heavy(station, truck, b))
}

spec fn Trial.has_counted(self, station: Station, limits: Limits, seen: [Reading]) -> Bool {
  @overweight == number_heavy(station, limits, limits, seen)
    and @still_overweight == number_heavy(station, limits, station.limits, seen)
}

proof fn heavy_counts_add_up(
  station: Station,
  a: Limits,
  b: Limits,
  seen: [Reading],
  more: [Reading],
) {
  claim number_heavy(station, a, b, seen + more)
    == number_heavy(station, a, b, seen) + number_heavy(station, a, b, more)
}

// Whether no truck is over the limit of a measure that's left out.
spec fn are_enough(
  measures: MeasureCount,
  station: Station,
  limits: Limits,
  trucks: [Reading],
) -> Bool {
  includes_formula(measures) or every truck in trucks { is_within_formula(station, truck, limits) }
}

proof fn heavy_trucks_are_found(
  measures: MeasureCount,
  thresholds: [Thresholds; measure_count],
  ranks: Ranks,
  trucks: TruckSet,
  station: Station,
  limits: Limits,
  seen: [Reading],
  tested: [Reading],
) {
  require are_ranks(thresholds, ranks, limits),
    are_over_any(trucks, thresholds, ranks, measures),
    are_enough(measures, station, limits, tested)
  require every measure in 0..measures {
    has_tested(thresholds[measure], station, seen, tested, measure)
  }

  claim every slot in 0..segment_capacity {
    has_truck(trucks, slot) == (slot < tested.size and is_heavy(station, tested[slot], limits))
  } by {
    prove every measure in 0..measures {
      has_truck(thresholds[measure].trucks_over(ranks[measure]), slot)
        == (measure_at(station, tested, slot, measure) > by_measure(limits)[measure])
    }
  }
}

proof fn heavy_trucks_are_counted(
  trucks: TruckSet,
  before: TruckSet,
  station: Station,
  limits: Limits,
  tested: [Reading],
) {
  require are_heavy(trucks, station, limits, tested),
    are_heavy(before, station, station.limits, tested),
    tested.size <= segment_capacity
  claim size_of(trucks) == number_heavy(station, limits, limits, tested)
  claim size_of(in_both(trucks, before))
    == number_heavy(station, limits, station.limits, tested)
    <= size_of(before)

  set_counts_items(trucks, tested, truck => is_heavy(station, truck, limits))
  set_counts_items(before, tested, truck => is_heavy(station, truck, station.limits))
  set_counts_items(
    in_both(trucks, before),
    tested,
    truck => is_heavy(station, truck, limits) and is_heavy(station, truck, station.limits),
  )
}

// This is why a segment that's within the lowest limits needn't be weighed.
proof fn light_trucks_change_no_count(counter: Counter, trucks: [Reading]) {
  spec station = counter.station

  require every truck in trucks { is_within(station, truck, counter.lowest) }

  claim every measure in 0..measure_count {
    has_counted(counter.thresholds[measure], station, counter.seen + trucks, measure)
  } by {
    prove every limit in counter.thresholds[measure].limits {
      number_over(station, trucks, measure, limit) == 0
    }
  }

  claim every at, trial in counter.trials {
    trial.has_counted(station, counter.limits[at], counter.seen + trucks)
  } by {
    limits = counter.limits[at]

    prove every truck in trucks { not is_heavy(station, truck, limits) }

    heavy_counts_add_up(station, limits, limits, counter.seen, trucks)
    heavy_counts_add_up(station, limits, station.limits, counter.seen, trucks)
  }
}

// And this is why one that's within the lowest percentage needn't be tested against the others.
proof fn formula_can_be_skipped(counter: Counter, trucks: [Reading]) {
  spec station = counter.station
  spec thresholds = counter.thresholds[bridge_measure]

  require every truck in trucks { is_within_formula(station, truck, counter.lowest) }

  claim has_counted(thresholds, station, counter.seen + trucks, bridge_measure)
  claim every limits in counter.limits { are_enough(weight_measure_count, station, limits, trucks) }
}

spec fn Counter.has_filled_in(
  self,
  by_reason: [Int; reason_count],
  ranks: Ranks,
  end: Int,
) -> Bool {
  every at in 0..first_overload { by_reason[at] == @flawed.by_reason[at] }
    and every measure in 0..min(end, measure_count) {
      @thresholds[measure].counts.get(ranks[measure]) == by_reason[first_overload + measure]
    }
}

proof fn stops_are_flawed_or_heavy(station: Station, limits: Limits, trucks: [Reading]) {
  decreases trucks.size

  spec changed = Station { ..station, limits }
  spec heavy = number_heavy(station, limits, limits, trucks)
  spec still = number_heavy(station, limits, station.limits, trucks)

  claim trucks.count(truck => is_stopped(changed, truck))
    == trucks.count(truck => not is_sound(truck, station)) + heavy
  claim trucks.count(truck => is_stopped(changed, truck) and not is_stopped(station, truck))
    == heavy - still
  claim trucks.count(truck => is_stopped(station, truck) and not is_stopped(changed, truck))
    == number_heavy(station, station.limits, station.limits, trucks) - still

  unfold number_heavy
  if trucks.last() is some(last) {
    stops_are_flawed_or_heavy(station, limits, trucks[..trucks.size - 1])
    measures_decide_the_stop(station, limits, last)
    measures_decide_the_stop(station, station.limits, last)
  }
}

proof fn counts_make_the_tally(counter: Counter, number: Size, tally: Tally) {
  require number < counter.trials.size, counter.flawed.counts_flaws(counter.station, counter.seen)

  spec trial = counter.trials[number]
  spec (station, limits, seen) = (counter.station, counter.limits[number], counter.seen)

  require tally.stops == counter.flawed.stops + trial.overweight
  require tally.newly_stopped == trial.overweight - trial.still_overweight
  require tally.newly_passed == counter.trials[0].overweight - trial.still_overweight
  require counter.has_filled_in(tally.by_reason, trial.ranks, measure_count)

  claim tally.is_for(station, limits, seen)

  changed = Station { ..station, limits }
  unfold tally.is_for(station, limits, seen)
  stops_are_flawed_or_heavy(station, limits, seen)
  prove every reason: Reason {
    tally.count(reason) == seen.count(truck => has_reason(changed, truck, reason))
  } by {
    if Int(reason) < first_overload {
      count_same(
        seen,
        truck => has_reason(changed, truck, reason),
        truck => has_flaw(truck, station, reason),
      )
    } else {
      measure = Int(reason) - first_overload
      limit = by_measure(limits)[measure]
      prove every truck in seen {
        has_reason(changed, truck, reason) == (measure_of(station, truck, measure) > limit)
      } by {
        measure_decides_reason(station, limits, truck, measure)
      }

      unfold has_counted(counter.thresholds[measure], station, seen, measure)
    }
  }
}
