// Counts the stops that other limits would have caused. Each truck is weighed once, however many
// limits are tried, and nothing is kept for it afterward.

import parallel
import ./kernel { ReasonBits, Scale, bit_of }
import ./station { Limit, Limits, Station }
import ./traffic { Segment, Traffic, lanes, segment_capacity }
import ./verdict { Reason }

const reason_count = Reason.all.size

// What one set of limits does to the traffic.
pub type Tally {
  pub readonly stops: Int = 0,
  pub readonly newly_stopped: Int = 0,  // Trucks that the station's own limits let pass.
  pub readonly newly_passed: Int = 0,   // Trucks that the station's own limits stop.
  by_reason: [Int; reason_count] = [0; reason_count],
}

pub Tally is Equal

// The number of trucks that have this reason. A truck counts once for each reason that it has.
pub fn Tally.count(self, reason: Reason) -> Int { @by_reason[Int(reason)] }

fn Tally.add(edit self, other: Tally) {
  @stops += other.stops
  @newly_stopped += other.newly_stopped
  @newly_passed += other.newly_passed
  for i, count in other.by_reason { @by_reason[i] += count }
}

// Counts trucks that are stopped under any limits.
fn Tally.add_unweighed(edit self, reason: Reason, trucks: Int) {
  @stops += trucks
  @by_reason[Int(reason)] += trucks
}

pub data Replay {
  trucks: Int,
  current: Tally,         // With the station's own limits.
  proposed: List<Tally>,  // One for each proposal, in order.
}

// The work is split into this many parts, each with tallies and columns of its own.
const parts = 64

internal fn replay(station: Station, traffic: Traffic, proposals: [Limits]) -> Replay {
  scale = Scale(station)
  trials = [station.limits] + proposals
  part_size = max(1, traffic.segments.size.ceil_div(parts))
  by_part = parallel.map(
    traffic.segments.chunks(part_size).list(),
    part => replay_part(scale, trials, part),
  )

  var tallies = List.filled(trials.size, Tally {})
  for trial, edit tally in tallies {
    tally.add_unweighed(:incomplete, traffic.incomplete)
    tally.add_unweighed(:implausible_axle_count, traffic.impossible_axle_count)
    for part in by_part { tally.add(part[trial]) }
  }

  Replay { trucks: traffic.size(), current: tallies[0], proposed: copy tallies[1..] }
}

// The first of `trials` is the station's own limits.
fn replay_part(scale: Scale, trials: [Limits], segments: [Segment]) -> List<Tally> {
  var tallies = List.filled(trials.size, Tally {}), flawed = Tally {}, columns = Columns {}
  for segment in segments {
    if not scale.accepts(segment.axles) {
      flawed.add_unweighed(:implausible_axle_count, segment.size)
      continue
    }

    columns.fill(scale, segment, trials[0])
    columns.count_flaws(edit flawed)
    for trial, limits in trials { columns.count_overloads(limits, edit tallies[trial]) }
  }

  for edit tally in tallies { tally.add(flawed) }
  tallies
}

type Column = [i32; segment_capacity]

// A weighed segment, with an item in each column for each truck.
type Columns {
  size: Size = 0,
  flaws: [ReasonBits; segment_capacity] = [0; segment_capacity],
  single: Column = [0; segment_capacity],
  tandem: Column = [0; segment_capacity],
  tridem: Column = [0; segment_capacity],
  quad: Column = [0; segment_capacity],
  total: Column = [0; segment_capacity],
  was_over: Column = [0; segment_capacity],  // 1 if the truck is over the station's own limits.
} where size <= segment_capacity

simd fn Columns.fill(edit self, scale: Scale, segment: Segment, current: Limits) {
  require segment.conditions.size <= segment_capacity / lanes

  @size = segment.size
  for block, conditions in segment.conditions {
    weighed = scale.weigh(conditions, segment.block(block), _ => {})
    at = block * lanes
    for k in 0..lanes { @flaws[at + k] = weighed.flaws[k] }
    for k in 0..lanes {
      @single[at + k] = weighed.single[k]
      @tandem[at + k] = weighed.tandem[k]
      @tridem[at + k] = weighed.tridem[k]
      @quad[at + k] = weighed.quad[k]
      @total[at + k] = weighed.total[k]
      @was_over[at + k] = over(weighed.single[k], current.single)
        | over(weighed.tandem[k], current.tandem)
        | over(weighed.tridem[k], current.tridem)
        | over(weighed.quad[k], current.quad)
        | over(weighed.total[k], current.total)
    }
  }
}

inline fn over(weight: i32, limit: Limit) -> i32 {
  if weight > i32(limit) { 1 } else { 0 }
}

const value_flaws: List<Reason> = [
  :implausible_load,
  :implausible_spacing,
  :implausible_speed,
  :implausible_temperature,
]

simd fn Columns.count_flaws(self, edit tally: Tally) {
  flaws = @flaws[..@size]
  tally.stops += count_with(flaws, ReasonBits.max_value())
  for reason in value_flaws {
    tally.by_reason[Int(reason)] += count_with(flaws, bit_of(reason))
  }
}

inline fn count_with(flaws: [ReasonBits], wanted: ReasonBits) -> Int {
  var count = u16(0)
  for bits in flaws {
    count = count +% if (bits & wanted) != 0 { 1 } else { 0 }
  }

  count
}

// A truck with a flaw has weights of 0 here, so it isn't counted a second time. The counts can't
// wrap, since none exceeds the segment's size.
simd fn Columns.count_overloads(self, limits: Limits, edit tally: Tally) {
  var singles = i32(0), tandems = i32(0), tridems = i32(0), quads = i32(0), totals = i32(0)
  var stops = i32(0), newly_stopped = i32(0), newly_passed = i32(0)
  for i in 0..@size {
    single = over(@single[i], limits.single)
    tandem = over(@tandem[i], limits.tandem)
    tridem = over(@tridem[i], limits.tridem)
    quad = over(@quad[i], limits.quad)
    total = over(@total[i], limits.total)
    is_over = single | tandem | tridem | quad | total
    singles = singles +% single
    tandems = tandems +% tandem
    tridems = tridems +% tridem
    quads = quads +% quad
    totals = totals +% total
    stops = stops +% is_over
    newly_stopped = newly_stopped +% (is_over & ~@was_over[i])
    newly_passed = newly_passed +% (@was_over[i] & ~is_over)
  }

  tally.stops += stops
  tally.newly_stopped += newly_stopped
  tally.newly_passed += newly_passed
  tally.by_reason[Int(Reason.over_single)] += singles
  tally.by_reason[Int(Reason.over_tandem)] += tandems
  tally.by_reason[Int(Reason.over_tridem)] += tridems
  tally.by_reason[Int(Reason.over_quad)] += quads
  tally.by_reason[Int(Reason.over_total)] += totals
}
