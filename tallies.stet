// Counts the stops that other limits would have caused. Each truck is weighed once, however many
// limits are tried. A trial is one set of limits: the station's own, or a proposal.

import masks
import parallel
import ./kernel { Platform, ReasonBits, Scale, bit_of, lanes }
import ./page { impossible_bin, incomplete_bin }
import ./segment { Segment, segment_capacity }
import ./station { Limit, Limits, Station }
import ./traffic { Traffic }
import ./verdict { Reason }

const reason_count = Reason.all.size

// What one set of limits does to the traffic.
pub type Tally {
  pub readonly stops: Int = 0,
  pub readonly newly_stopped: Int = 0,  // Trucks that the station's own limits let pass.
  pub readonly newly_passed: Int = 0,   // Trucks that the station's own limits stop.
  by_reason: [Int; reason_count] = [0; reason_count],
}

pub Tally is Equal

// The number of trucks that have this reason. A truck counts once for each reason that it has.
pub fn Tally.count(self, reason: Reason) -> Int { @by_reason[Int(reason)] }

fn Tally.add(edit self, other: Tally) {
  @stops += other.stops
  @newly_stopped += other.newly_stopped
  @newly_passed += other.newly_passed
  for i, count in other.by_reason { @by_reason[i] += count }
}

// Counts trucks that are stopped under any limits.
fn Tally.add_unweighed(edit self, reason: Reason, trucks: Int) {
  @stops += trucks
  @by_reason[Int(reason)] += trucks
}

fn Tally.add_flawed(edit self, flaws: ReasonBits) {
  @stops += 1
  for reason in Reason.all {
    @by_reason[Int(reason)] += Int((flaws & bit_of(reason)) != 0)
  }
}

pub data Replay {
  trucks: Int,
  current: Tally,         // With the station's own limits.
  proposed: List<Tally>,  // One for each proposal, in order.
}

internal fn replay(station: Station, traffic: Traffic, proposals: [Limits]) -> Replay {
  scale = Scale(station)
  trials = [station.limits] + proposals
  by_page =
    parallel.filled_by(traffic.page_count(), page => replay_page(scale, trials, traffic, page))

  var tallies = List.filled(trials.size, Tally {})
  for page in by_page {
    for trial, edit tally in tallies { tally.add(page[trial]) }
  }

  Replay { trucks: traffic.size(), current: tallies[0], proposed: copy tallies[1..] }
}

// The first of `trials` is the station's own limits.
fn replay_page(scale: Scale, trials: [Limits], traffic: Traffic, page: Size) -> List<Tally> {
  lowest = lowest_of(trials)

  var tallies = List.filled(trials.size, Tally {}), flawed = Tally {}, heavy = HeavyTrucks {}
  var platform = Platform()
  flawed.add_unweighed(:incomplete, traffic.page(page).unweighable[incomplete_bin])
  flawed.add_unweighed(:implausible_axle_count, traffic.page(page).unweighable[impossible_bin])
  traffic.each_segment(page, (_, segment) => {
    if platform.inspect(scale, segment) {
      platform.each_flawed((_, flaws) => flawed.add_flawed(flaws))
    }

    platform.load(scale, segment)
    heavy.collect(platform, scale, segment, lowest, trials[0])
    if heavy.size > heavy_capacity - segment_capacity { heavy.flush(trials, edit tallies) }
  })

  heavy.flush(trials, edit tallies)
  for edit tally in tallies { tally.add(flawed) }
  tallies
}

// A truck that's within these limits passes in every trial.
fn lowest_of(trials: [Limits]) -> Limits {
  var lowest = trials[0]
  for limits in trials {
    lowest = Limits {
      single: min(lowest.single, limits.single),
      tandem: min(lowest.tandem, limits.tandem),
      tridem: min(lowest.tridem, limits.tridem),
      quad: min(lowest.quad, limits.quad),
      total: min(lowest.total, limits.total),
    }
  }

  lowest
}

// There's room to gather a useful number of trucks, and still take a whole segment more.
const heavy_capacity = segment_capacity + 256

type Column = [i32; heavy_capacity]

// The trucks that some trial may stop for their weight. Most are too light to be here, so a further
// proposal costs little. The columns are small enough to stay in the L1 cache.
type HeavyTrucks {
  size: Size = 0,
  single: Column = [0; heavy_capacity],
  tandem: Column = [0; heavy_capacity],
  tridem: Column = [0; heavy_capacity],
  quad: Column = [0; heavy_capacity],
  total: Column = [0; heavy_capacity],
  was_over: Column = [0; heavy_capacity],  // 1 if the truck is over the station's own limits.
}

// Weighs a segment, and keeps the trucks that are over `lowest`.
simd fn HeavyTrucks.collect(
  edit self,
  platform: Platform,
  scale: Scale,
  segment: Segment,
  lowest: Limits,
  current: Limits,
) {
  for block in 0..segment.size.ceil_div(lanes) {
    weighed = platform.weigh(scale, segment.axles, block, (_, _) => {})

    var heavy = u64(masks.bitmask_x16(k => weighed.is_over(k, lowest)))
    while heavy != 0 {
      k = masks.first_set_bit(heavy)
      heavy = masks.clear_first_set_bit(heavy)
      @single[@size] = weighed.single[k]
      @tandem[@size] = weighed.tandem[k]
      @tridem[@size] = weighed.tridem[k]
      @quad[@size] = weighed.quad[k]
      @total[@size] = weighed.total[k]
      @was_over[@size] = i32(Int(weighed.is_over(k, current)))
      @size += 1
    }
  }
}

inline fn over(weight: i32, limit: Limit) -> i32 {
  if weight > i32(limit) { 1 } else { 0 }
}

const zeros = [i32(0); lanes]

// Adds the trucks to each trial's tally, and then forgets them.
fn HeavyTrucks.flush(edit self, trials: [Limits], edit tallies: [Tally]) {
  // Trucks that weigh nothing fill the last vector, and no trial counts them.
  while @size % lanes != 0 {
    (@single[@size], @tandem[@size], @tridem[@size]) = (0, 0, 0)
    (@quad[@size], @total[@size], @was_over[@size]) = (0, 0, 0)
    @size += 1
  }

  for trial, limits in trials { @count(limits, edit tallies[trial]) }
  @size = 0
}

// Adds the stops that `limits` causes. No count can wrap, since none exceeds the capacity.
simd fn HeavyTrucks.count(self, limits: Limits, edit tally: Tally) {
  require @size % lanes == 0, @size <= heavy_capacity

  var singles = zeros, tandems = zeros, tridems = zeros, quads = zeros, totals = zeros
  var stops = zeros, newly_stopped = zeros, newly_passed = zeros
  for at in 0..@size by lanes {
    for k in 0..lanes {
      single = over(@single[at + k], limits.single)
      tandem = over(@tandem[at + k], limits.tandem)
      tridem = over(@tridem[at + k], limits.tridem)
      quad = over(@quad[at + k], limits.quad)
      total = over(@total[at + k], limits.total)
      is_over = single | tandem | tridem | quad | total
      singles[k] = singles[k] +% single
      tandems[k] = tandems[k] +% tandem
      tridems[k] = tridems[k] +% tridem
      quads[k] = quads[k] +% quad
      totals[k] = totals[k] +% total
      stops[k] = stops[k] +% is_over
      newly_stopped[k] = newly_stopped[k] +% (is_over & ~@was_over[at + k])
      newly_passed[k] = newly_passed[k] +% (@was_over[at + k] & ~is_over)
    }
  }

  tally.stops += sum_of(stops)
  tally.newly_stopped += sum_of(newly_stopped)
  tally.newly_passed += sum_of(newly_passed)
  tally.by_reason[Int(Reason.over_single)] += sum_of(singles)
  tally.by_reason[Int(Reason.over_tandem)] += sum_of(tandems)
  tally.by_reason[Int(Reason.over_tridem)] += sum_of(tridems)
  tally.by_reason[Int(Reason.over_quad)] += sum_of(quads)
  tally.by_reason[Int(Reason.over_total)] += sum_of(totals)
}

inline fn sum_of(counts: [i32; lanes]) -> Int {
  var sum = i32(0)
  for k in 0..lanes { sum = sum +% counts[k] }
  sum
}
