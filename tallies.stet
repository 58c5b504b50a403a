// Counts the stops that other limits would have caused. A trial is one set of limits: the station's
// own, or a proposal. Each truck is weighed once for a whole round of trials.

part proofs/tallies

import masks
import ./blocks { Block, Values, Weights, lanes }
import ./flaws { has_flaw, has_only_flaw, is_sound }
import ./jobs { Job, jobs_for }
import ./kernel { Platform }
import ./measures {
  MeasureCount, Weighed, bridge_measure, by_measure, for_each_measure, includes_formula, is_within,
  is_within_formula, measure_at, measure_count, measure_decides_reason, measure_of,
  measures_decide_the_stop, overloads, top_measure, weight_measure_count,
}
import ./page { Page, impossible_bin, incomplete_bin, page_size }
import ./proofs/arrivals { bin_limit, by_bin, in_bin, listing_is_a_permutation, trucks_of }
import ./proofs/bits { are_left }
import ./reading { Reading }
import ./reason_bits { ReasonBits, bit_of }
import ./rules { has_reason, is_stopped }
import ./scale { Scale, flaws_follow_the_rules }
import ./segment { Segment, TruckCount, row_size, segment_capacity }
import ./station { Limits, Percentage, Setting, Station }
import ./thresholds {
  Digits, Thresholds, TruckSet, are_over, count_above, has_truck, in_both, in_either,
  set_counts_items, set_words, size_of,
}
import ./traffic {
  Binned, Traffic, is_listing, listed, listing_grows, most_trucks, page_has_its_readings,
  sets_apart_the_unweighable,
}
import ./verdict { Reason }

const reason_count = Reason.all.size

// What one set of limits does to the traffic.
pub type Tally {
  pub readonly stops: Int = 0,
  pub readonly newly_stopped: Int = 0,  // Trucks that the station's own limits let pass.
  pub readonly newly_passed: Int = 0,   // Trucks that the station's own limits stop.
  by_reason: [Int; reason_count] = [0; reason_count],
}

pub Tally is Equal

// The number of trucks that have this reason. A truck counts once for each reason that it has.
pub fn Tally.count(self, reason: Reason) -> Int { @by_reason[Int(reason)] }

// Whether this is what the rules give for these trucks, if the station had these limits.
internal spec fn Tally.is_for(self, station: Station, limits: Limits, trucks: [Reading]) -> Bool {
  opaque

  changed = Station { ..station, limits }
  @stops == trucks.count(truck => is_stopped(changed, truck))
    and @newly_stopped
      == trucks.count(truck => is_stopped(changed, truck) and not is_stopped(station, truck))
    and @newly_passed
      == trucks.count(truck => is_stopped(station, truck) and not is_stopped(changed, truck))
    and every reason: Reason {
      @count(reason) == trucks.count(truck => has_reason(changed, truck, reason))
    }
}

fn Tally.add(edit self, other: Tally) {
  proved require @is_in_range(), other.is_in_range()
  claim @is_sum_of(old self, other)
  claim never panics

  @stops += other.stops
  @newly_stopped += other.newly_stopped
  @newly_passed += other.newly_passed
  for i, count in other.by_reason { @by_reason[i] += count }
}

// Counts trucks that have the same flaws, and so are stopped under any limits.
inline fn Tally.add_flawed(edit self, flaws: ReasonBits, trucks: Size) {
  proved require @is_in_range()
  claim @has_more_flawed(old self, flaws, trucks)
  claim never panics

  @stops += trucks
  for bit in 0..reason_count {
    // A guard would keep this loop from being vectorized, and the claim shows that it never wraps.
    @by_reason[bit] = @by_reason[bit] +% if (flaws & (u16(1) << bit)) != 0 { trucks } else { 0 }
  }
}

pub data Replay {
  trucks: Int,
  current: Tally,         // With the station's own limits.
  proposed: List<Tally>,  // One for each proposal, in order.
}

// The work is split into at most this many parts, each with a Counter of its own.
const most_parts = 64

// Every part keeps a tally for each trial, so proposals are tried in rounds of at most this many.
// That bounds the memory, and is enough that weighing the trucks again takes little of the time.
const round_size = 4_096

internal fn replay(station: Station, traffic: Traffic, proposals: [Limits]) -> Replay {
  claim result.trucks == traffic.readings.size and result.proposed.size == proposals.size
  claim result.current.is_for(station, station.limits, traffic.readings)
  claim every at, tally in result.proposed {
    tally.is_for(station, proposals[at], traffic.readings)
  }

  claim never panics

  scale = Scale(station)

  var current = Tally {}, proposed = List<Tally>()
  proposed.reserve_exact(proposals.size)

  // With no proposals there's still a round, for the station's own limits.
  for first in 0..max(1, proposals.size) by round_size {
    invariant are_tallies(proposed, station, proposals.first_items(first), traffic.readings)

    round = proposals[first..].first_items(round_size)
    tallies = tally_trials(scale, traffic, [station.limits] + round, most_parts)
    current = tallies[0]
    proposed.extend(tallies[1..])
  }

  Replay { trucks: traffic.size(), current, proposed }
}

// The first of `trials` is the station's own limits.
fn tally_trials(scale: Scale, traffic: Traffic, trials: [Limits], parts: Size) -> List<Tally> {
  proved require parts > 0, trials.first() == scale.station.limits, trials.size <= round_size + 1
  claim are_tallies(result, scale.station, trials, traffic.readings)
  claim never panics

  plan = Plan { scale, blank: Counter(trials, scale.station) }
  bounds = split_evenly(traffic.page_count(), parts)
  by_part = tally_parts(plan, traffic, bounds)

  var tallies = List.filled(trials.size, Tally {})
  for number, part in by_part {
    invariant are_tallies(tallies, scale.station, trials, in_pages(traffic, 0, bounds[number]))

    spec before = tallies
    spec earlier = in_pages(traffic, 0, bounds[number])
    spec trucks = in_pages(traffic, bounds[number], bounds[number + 1])
    proof {
      tallies_are_in_range(tallies, scale.station, trials, earlier)
      tallies_are_in_range(part, scale.station, trials, trucks)
    }

    add_each(edit tallies, part)
    proof tallies_add_up(before, part, tallies, scale.station, trials, earlier, trucks)
  }

  tallies
}

// The first page of each part, and then the end of the last.
fn split_evenly(pages: Size, parts: Size) -> List<Size> {
  proved require parts > 0, pages <= most_trucks / page_size
  claim result.first() == 0 and result.last() == pages
  claim every at in 1..result.size { result[at - 1] <= result[at] <= pages }
  claim never panics
  claim terminates

  part_size = max(1, pages.ceil_div(parts))

  var bounds: List<Size> = [0], end: Size = 0
  while end < pages {
    end = min(end + part_size, pages)
    bounds.push(end)
  }

  bounds
}

// What each part starts from.
type Plan { scale: read Scale, blank: Counter }
  claim @blank.is_ready_for(@scale) and @blank.seen.size == 0

fn tally_parts(plan: Plan, traffic: Traffic, bounds: [Size]) -> List<List<Tally>> {
  proved require bounds.size > 0
  proved require every at in 1..bounds.size { bounds[at - 1] <= bounds[at] <= traffic.page_count() }
  claim result.size == bounds.size - 1
  claim every at, tallies in result {
    are_tallies(
      tallies,
      plan.scale.station,
      plan.blank.limits,
      in_pages(traffic, bounds[at], bounds[at + 1]),
    )
  }

  claim never panics

  var by_part = List<List<Tally>>.filled(bounds.size - 1, [])
  by_part.parallel_each((part, edit tallies) => {
    tallies = tally_pages(plan, traffic, bounds[part], bounds[part + 1])
  })

  by_part
}

fn add_each(edit tallies: [Tally], others: [Tally]) {
  proved require tallies.size == others.size
  proved require every tally in tallies { tally.is_in_range() },
    every tally in others { tally.is_in_range() }
  claim every trial, tally in tallies { tally.is_sum_of((old tallies)[trial], others[trial]) }

  for trial, edit tally in tallies { tally.add(others[trial]) }
}

fn tally_pages(plan: Plan, traffic: Traffic, first: Size, end: Size) -> List<Tally> {
  require first <= end <= traffic.page_count()
  claim are_tallies(result, plan.scale.station, plan.blank.limits, in_pages(traffic, first, end))
  claim never panics
  claim terminates

  scale = plan.scale
  blank = plan.blank

  var counter = copy blank, room = Room {}
  for page in first..end {
    invariant is_permutation(counter.seen, in_pages(traffic, first, page))

    proof {
      page_has_its_readings(traffic, page)
      listing_is_a_permutation(traffic.page(page).arrivals)
    }

    prove in_pages(traffic, first, page + 1)
      == in_pages(traffic, first, page) + trucks_of(traffic.page(page).arrivals)
    traffic.with_segments(
      page,
      segments => counter.add_page(edit room, scale, traffic.page(page), segments),
    )
  }

  tallies = counter.tallies()
  proof order_does_not_count(
    tallies,
    scale.station,
    blank.limits,
    counter.seen,
    in_pages(traffic, first, end),
  )
  tallies
}

// The ranks of a trial's limits, among each measure's thresholds. Every trial is read for each
// segment, so it pays to keep them small.
type Ranks = [u16; measure_count]

data Trial {
  ranks: Ranks,
  overweight: Int = 0,
  still_overweight: Int = 0,  // Those that are over the station's own limits too.
}

type Counter {
  thresholds: [Thresholds; measure_count],
  lowest: Limits,  // A truck that's within these passes in every trial.
  trials: List<Trial>,
  flawed: Tally = Tally {},
  station: ProofOnly<Station>,
  limits: ProofOnly<List<Limits>>,  // Each trial's.
  seen: ProofOnly<List<Reading>> = proof_only([]),
}
  claim @trials.size == @limits.size
    and @limits.first() == @station.limits
    and @seen.size <= most_trucks
  claim every measure in 0..measure_count {
    by_measure(@lowest)[measure] == @thresholds[measure].limits[0]
  }
  claim every measure in 0..measure_count {
    has_counted(@thresholds[measure], @station, @seen, measure)
  }
  claim every at, trial in @trials { are_ranks(@thresholds, trial.ranks, @limits[at]) }
  claim every at, trial in @trials { trial.has_counted(@station, @limits[at], @seen) }

// One core's room to work.
type Room {
  platform: Platform = Platform(),
  values: [[i32; segment_capacity]; measure_count] = [[0; segment_capacity]; measure_count],
  digits: Digits = Digits(),
}

fn Counter.new(trials: [Limits], station: ProofOnly<Station>) -> Counter {
  proved require trials.first() == station.limits, trials.size <= round_size + 1
  claim result.station == station and result.limits == trials and result.seen.size == 0
  claim result.flawed.counts_flaws(station, [])
  claim never panics

  thresholds =
    for_each_measure(measure => Thresholds(trials.map(limits => by_measure(limits)[measure])))
  [single, tandem, tridem, quad, total, _] =
    for_each_measure(measure => thresholds[measure].lowest())

  Counter {
    lowest: Limits { single, tandem, tridem, quad, total, bridge: lowest_bridge(trials) },
    trials: trials.map(limits => Trial { ranks: ranks_of(thresholds, limits) }),
    thresholds,
    station,
    limits: proof_only(trials),
  }
}

// The lowest percentage of any trial that has the formula on.
fn lowest_bridge(trials: [Limits]) -> Setting<Percentage> {
  claim is_lowest_bridge(result, trials)

  var lowest: Setting<Percentage> = :off
  for limits in trials {
    :on(percentage) = limits.bridge else continue
    lowest = :on(if lowest is :on(earlier) { min(earlier, percentage) } else { percentage })
  }

  lowest
}

inline fn ranks_of(thresholds: [Thresholds; measure_count], limits: Limits) -> Ranks {
  proved require every measure in 0..measure_count {
    thresholds[measure].limits.has(by_measure(limits)[measure])
      and thresholds[measure].limits.size <= round_size + 1
  }

  claim are_ranks(thresholds, result, limits)

  for_each_measure(measure => u16(thresholds[measure].rank_of(by_measure(limits)[measure])))
}

fn Counter.add_page(edit self, edit room: Room, scale: Scale, page: Page, segments: [Binned]) {
  proved require @is_ready_for(scale), @seen.size + page.size() <= most_trucks
  proved require is_listing(page.arrivals, segments), sets_apart_the_unweighable(page.arrivals)
  claim @is_ready_for(scale) and @limits == old @limits
  claim @seen == old @seen + by_bin(page.arrivals, bin_limit)
  claim never panics

  proof listing_grows(page.arrivals, segments, 0)
  @add_unweighable(
    :incomplete,
    page.unweighable[incomplete_bin],
    proof_only(in_bin(page.arrivals, incomplete_bin)),
  )
  @add_unweighable(
    :implausible_axle_count,
    page.unweighable[impossible_bin],
    proof_only(in_bin(page.arrivals, impossible_bin)),
  )
  for at, job in jobs_for(scale, segments, @lowest) {
    invariant @seen == old @seen + listed(page.arrivals, segments[..at])

    proof listing_grows(page.arrivals, segments, at + 1)
    if job.work is :weigh_with_formula {
      @add_segment<measure_count>(edit room, scale, job)
    } else {
      @add_segment<weight_measure_count>(edit room, scale, job)
    }
  }
}

fn Counter.add_unweighable(edit self, flaw: Reason, count: Size, trucks: ProofOnly<List<Reading>>) {
  proved require @flawed.counts_flaws(@station, @seen),
    count == trucks.size,
    @seen.size + count <= most_trucks
  proved require every truck in trucks { has_only_flaw(truck, @station, flaw) }
  claim @flawed.counts_flaws(@station, @seen) and @seen == old @seen + trucks
  claim never panics

  proof { light_trucks_change_no_count(self, trucks) }

  @flawed.add_flawed(bit_of(flaw), count)
  proof {
    flawed_trucks_are_counted(old @flawed, @flawed, @station, @seen, trucks, bit_of(flaw))
  }

  @seen = proof_only(@seen + trucks)
}

// Each number of measures gets its own machine code, so the formula costs nothing where it's
// skipped.
simd fn Counter.add_segment<needed>(edit self, edit room: Room, scale: Scale, job: Job) {
  spec trucks = job.segment.trucks

  proved require @is_ready_for(scale),
    job.is_safe(scale.station, @lowest),
    needed == job.measures(),
    @seen.size + trucks.size <= most_trucks
  claim @is_ready_for(scale) and @seen == old @seen + trucks
  claim never panics

  segment = job.segment
  if room.platform.inspect(scale, segment) {
    @flawed.add_inspected(room.platform, scale, segment, @seen)
  } else {
    proof sound_trucks_change_no_flaw(
      @flawed,
      room.platform,
      scale,
      segment,
      @seen,
      0,
      segment_capacity,
    )
  }

  if job.work is not :inspect {
    proof if job.work is :weigh { formula_can_be_skipped(self, trucks) }
    room.platform.load(scale, job)
    room.test(scale, segment, needed, edit @thresholds, @seen)
    count_overweight(needed, @thresholds, edit @trials, @station, @limits, @seen, segment.trucks)
  } else {
    proof light_trucks_change_no_count(self, trucks)
  }

  @seen = proof_only(@seen + trucks)
}

// Counts the trucks in which the platform found flaws.
inline fn Tally.add_inspected(
  edit self,
  platform: Platform,
  scale: Scale,
  segment: Segment,
  seen: ProofOnly<List<Reading>>,
) {
  proved require platform.has_inspected(scale, segment),
    @counts_flaws(scale.station, seen),
    seen.size <= most_trucks
  claim @counts_flaws(scale.station, seen + segment.trucks)
  claim never panics

  for row in 0..segment_capacity / row_size {
    invariant @counts_flaws(scale.station, seen + segment.trucks_before(row * row_size))

    var flawed = platform.flawed_in(row)
    spec var from = 0
    while flawed != 0 {
      invariant 0 <= from <= row_size and are_left(flawed, platform.flawed_in(row), from)
      invariant @counts_flaws(scale.station, seen + segment.trucks_before(row * row_size + from))
      decreases flawed

      k = masks.first_set_bit(flawed)
      flawed = masks.clear_first_set_bit(flawed)
      slot = row * row_size + k
      spec before = self
      proof {
        sound_trucks_change_no_flaw(
          self,
          platform,
          scale,
          segment,
          seen,
          row * row_size + from,
          slot,
        )
        flaws_are_in_range(self, scale.station, seen + segment.trucks_before(slot))
      }

      @add_flawed(platform.flaws[slot], 1)
      proof flawed_slot_is_counted(before, self, scale, segment, seen, slot)
      spec from = k + 1
    }

    proof sound_trucks_change_no_flaw(
      self,
      platform,
      scale,
      segment,
      seen,
      row * row_size + from,
      (row + 1) * row_size,
    )
  }
}

// Weighs the segment that's loaded, and tests its first few measures against their thresholds.
inline fn Room.test(
  edit self,
  scale: Scale,
  segment: Segment,
  measures: MeasureCount,
  edit thresholds: [Thresholds; measure_count],
  seen: ProofOnly<List<Reading>>,
) {
  proved require @platform.has_loaded(scale, segment, measures), seen.size <= most_trucks
  proved require every measure in 0..measure_count {
    has_counted(thresholds[measure], scale.station, seen, measure)
  }

  claim every measure in 0..measures {
    thresholds[measure].limits == (old thresholds)[measure].limits
      and has_tested(thresholds[measure], scale.station, seen, segment.trucks, measure)
  }

  claim every measure in measures..measure_count {
    identical(thresholds[measure], (old thresholds)[measure])
  }

  claim never panics

  size = segment.size.round_up(64)
  greatest = weigh_all(@platform, scale, segment, measures, size, edit @values)
  for measure in 0..measures {
    var most = i32(0)
    for k in 0..lanes {
      invariant 0 <= most <= top_measure and every done in 0..k { greatest[measure][done] <= most }

      most = max(most, greatest[measure][k])
    }

    spec before = thresholds[measure]
    proof counts_are_in_range(before, scale.station, seen, measure)
    thresholds[measure].test(@values[measure][..size], most, edit @digits)
    proof measure_is_tested(
      before,
      thresholds[measure],
      scale.station,
      seen,
      segment.trucks,
      measure,
      @values[measure][..size],
    )
  }
}

// Puts the measures of the first `size` slots in `values`, and returns each lane's greatest.
inline fn weigh_all(
  platform: Platform,
  scale: Scale,
  segment: Segment,
  measures: MeasureCount,
  size: TruckCount,
  edit values: [[i32; segment_capacity]; measure_count],
) -> Weighed {
  proved require platform.has_loaded(scale, segment, measures), size % lanes == 0
  claim every measure in 0..measures {
    is_measured(values[measure], result[measure], scale.station, segment.trucks, measure, size)
  }

  claim never panics

  var greatest = [[i32(0); lanes]; measure_count]
  var by_axle =
    List<Weights>.filled(if includes_formula(measures) { segment.axles } else { 0 }, [0; lanes])
  for block in 0..size / lanes {
    weighed = platform.weigh(scale, segment, measures, block, edit by_axle)
    for measure in 0..measures {
      invariant every at in 0..measures {
        is_measured(
          values[at],
          greatest[at],
          scale.station,
          segment.trucks,
          at,
          (block + Int(at < measure)) * lanes,
        )
      }

      keep_block(weighed[measure], block, edit values[measure], edit greatest[measure])
    }
  }

  greatest
}

inline fn keep_block(
  weighed: Values,
  block: Block,
  edit values: [i32; segment_capacity],
  edit greatest: Values,
) {
  claim every slot in 0..segment_capacity {
    values[slot] == if slot / lanes == block { weighed[slot % lanes] } else { (old values)[slot] }
  }

  claim every k in 0..lanes { greatest[k] == max((old greatest)[k], weighed[k]) }

  for k in 0..lanes {
    values[block * lanes + k] = weighed[k]
    greatest[k] = max(greatest[k], weighed[k])
  }
}

inline fn count_overweight(
  measures: MeasureCount,
  thresholds: [Thresholds; measure_count],
  edit trials: [Trial],
  station: ProofOnly<Station>,
  limits: ProofOnly<List<Limits>>,
  seen: ProofOnly<List<Reading>>,
  tested: ProofOnly<List<Reading>>,
) {
  proved require trials.size == limits.size,
    limits.first() == station.limits,
    seen.size <= most_trucks,
    tested.size <= segment_capacity
  proved require every measure in 0..measures {
    has_tested(thresholds[measure], station, seen, tested, measure)
  }

  proved require every trial in limits { are_enough(measures, station, trial, tested) }

  proved require every at, trial in trials {
    are_ranks(thresholds, trial.ranks, limits[at]) and trial.has_counted(station, limits[at], seen)
  }

  claim every at, trial in trials {
    trial.ranks == (old trials)[at].ranks and trial.has_counted(station, limits[at], seen + tested)
  }

  claim never panics

  before = over_any(measures, thresholds, trials[0].ranks)
  proof heavy_trucks_are_found(
    measures,
    thresholds,
    trials[0].ranks,
    before,
    station,
    station.limits,
    seen,
    tested,
  )
  were_any = size_of(before) > 0
  for at, edit trial in trials {
    trucks = over_any(measures, thresholds, trial.ranks)
    proof {
      heavy_trucks_are_found(
        measures,
        thresholds,
        trial.ranks,
        trucks,
        station,
        limits[at],
        seen,
        tested,
      )
      heavy_trucks_are_counted(trucks, before, station, limits[at], tested)
      heavy_counts_add_up(station, limits[at], limits[at], seen, tested)
    }

    trial.overweight += size_of(trucks)
    if were_any { trial.still_overweight += size_of(in_both(trucks, before)) }
  }
}

inline fn over_any(
  measures: MeasureCount,
  thresholds: [Thresholds; measure_count],
  ranks: Ranks,
) -> TruckSet {
  proved require every measure in 0..measure_count {
    ranks[measure] < thresholds[measure].limits.size
  }

  claim are_over_any(result, thresholds, ranks, measures)

  var trucks: TruckSet = [0; set_words]
  for measure in 0..measures {
    trucks = in_either(trucks, thresholds[measure].trucks_over(ranks[measure]))
  }

  trucks
}

fn Counter.tallies(self) -> List<Tally> {
  proved require @flawed.counts_flaws(@station, @seen)
  claim are_tallies(result, @station, @limits, @seen)
  claim never panics

  List.filled_by(@trials.size, number => @tally(number))
}

inline fn Counter.tally(self, number: Size) -> Tally {
  proved require @flawed.counts_flaws(@station, @seen), number < @trials.size
  claim result.is_for(@station, @limits[number], @seen)
  claim never panics

  trial = @trials[number]

  var tally = @flawed
  tally.stops += trial.overweight
  tally.newly_stopped = trial.overweight - trial.still_overweight
  tally.newly_passed = @trials[0].overweight - trial.still_overweight
  for measure, reason in overloads {
    tally.by_reason[Int(reason)] = @thresholds[measure].count_over(trial.ranks[measure])
  }

  proof counts_make_the_tally(self, number, tally)
  tally
}
