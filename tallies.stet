// Counts the stops that other limits would have caused. Each truck is weighed once, however many
// limits are tried. A trial is one set of limits: the station's own, or a proposal.

import masks
import parallel
import ./kernel {
  Job, Platform, ReasonBits, Scale, Weights, bit_of, by_measure, lanes, measure_count, overloads,
}
import ./page { impossible_bin, incomplete_bin }
import ./segment { row_size, segment_capacity }
import ./station { Limits, Station }
import ./thresholds { Digits, Thresholds, TruckSet, set_words, size_of }
import ./traffic { Traffic }
import ./verdict { Reason }

const reason_count = Reason.all.size

// What one set of limits does to the traffic.
pub type Tally {
  pub readonly stops: Int = 0,
  pub readonly newly_stopped: Int = 0,  // Trucks that the station's own limits let pass.
  pub readonly newly_passed: Int = 0,   // Trucks that the station's own limits stop.
  by_reason: [Int; reason_count] = [0; reason_count],
}

pub Tally is Equal

// The number of trucks that have this reason. A truck counts once for each reason that it has.
pub fn Tally.count(self, reason: Reason) -> Int { @by_reason[Int(reason)] }

fn Tally.add(edit self, other: Tally) {
  @stops += other.stops
  @newly_stopped += other.newly_stopped
  @newly_passed += other.newly_passed
  for i, count in other.by_reason { @by_reason[i] += count }
}

// Counts trucks that are stopped under any limits.
fn Tally.add_unweighed(edit self, reason: Reason, trucks: Int) {
  @stops += trucks
  @by_reason[Int(reason)] += trucks
}

fn Tally.add_flawed(edit self, flaws: ReasonBits) {
  @stops += 1
  for reason in Reason.all {
    @by_reason[Int(reason)] += Int((flaws & bit_of(reason)) != 0)
  }
}

pub data Replay {
  trucks: Int,
  current: Tally,         // With the station's own limits.
  proposed: List<Tally>,  // One for each proposal, in order.
}

// The work is split into at most this many parts, each with a Counter of its own.
const most_parts = 64

internal fn replay(station: Station, traffic: Traffic, proposals: [Limits]) -> Replay {
  tallies = tally_trials(Scale(station), traffic, [station.limits] + proposals, most_parts)
  Replay { trucks: traffic.size(), current: tallies[0], proposed: copy tallies[1..] }
}

// The first of `trials` is the station's own limits.
fn tally_trials(scale: Scale, traffic: Traffic, trials: [Limits], parts: Size) -> List<Tally> {
  blank = Counter(trials)
  pages = traffic.page_count()
  part_size = max(1, pages.ceil_div(parts))
  by_part = parallel.filled_by(pages.ceil_div(part_size), part => {
    var counter = copy blank, room = Room {}
    for page in part * part_size..min((part + 1) * part_size, pages) {
      counter.add_page(edit room, scale, traffic, page)
    }

    counter.tallies()
  })

  var tallies = List.filled(trials.size, Tally {})
  for part in by_part {
    for trial, edit tally in tallies { tally.add(part[trial]) }
  }

  tallies
}

data Trial {
  ranks: [Size; measure_count],  // Of its limits, among each measure's thresholds.
  overweight: Int = 0,
  still_overweight: Int = 0,  // Those that are over the station's own limits too.
}

type Counter {
  thresholds: [Thresholds; measure_count],
  lowest: Limits,  // A truck that's within these passes in every trial.
  trials: List<Trial>,
  flawed: Tally = Tally {},
}

// One core's room to work.
type Room {
  platform: Platform = Platform(),
  weights: [[i32; segment_capacity]; measure_count] = [[0; segment_capacity]; measure_count],
  digits: Digits = Digits(),
}

fn Counter.new(trials: [Limits]) -> Counter {
  single = Thresholds(trials.map(limits => limits.single))
  tandem = Thresholds(trials.map(limits => limits.tandem))
  tridem = Thresholds(trials.map(limits => limits.tridem))
  quad = Thresholds(trials.map(limits => limits.quad))
  total = Thresholds(trials.map(limits => limits.total))
  Counter {
    lowest: Limits {
      single: single.lowest(),
      tandem: tandem.lowest(),
      tridem: tridem.lowest(),
      quad: quad.lowest(),
      total: total.lowest(),
    },
    trials: trials.map(limits => Trial {
      ranks: [
        single.rank_of(limits.single),
        tandem.rank_of(limits.tandem),
        tridem.rank_of(limits.tridem),
        quad.rank_of(limits.quad),
        total.rank_of(limits.total),
      ],
    }),
    thresholds: [single, tandem, tridem, quad, total],
  }
}

fn Counter.add_page(edit self, edit room: Room, scale: Scale, traffic: Traffic, page: Size) {
  unweighable = traffic.page(page).unweighable
  @flawed.add_unweighed(:incomplete, unweighable[incomplete_bin])
  @flawed.add_unweighed(:implausible_axle_count, unweighable[impossible_bin])
  lowest = @lowest
  traffic.with_segments(page, segments => {
    for job in scale.jobs(segments, lowest) { @add_segment(edit room, scale, job) }
  })
}

simd fn Counter.add_segment(edit self, edit room: Room, scale: Scale, job: Job) {
  segment = job.segment
  if room.platform.inspect(scale, segment) {
    for row in 0..segment_capacity / row_size {
      var flawed = room.platform.flawed_in(row)
      while flawed != 0 {
        slot = row * row_size + masks.first_set_bit(flawed)
        flawed = masks.clear_first_set_bit(flawed)
        @flawed.add_flawed(room.platform.flaws[slot])
      }
    }
  }

  if not job.needs_weighing { return }
  room.platform.load(scale, job)
  size = segment.size.round_up(64)

  var heaviest = [[i32(0); lanes]; measure_count], no_axles = List<Weights>()
  for block in 0..size / lanes {
    weighed = room.platform.weigh(scale, segment, block, edit no_axles)
    for measure in 0..measure_count {
      for k in 0..lanes {
        room.weights[measure][block * lanes + k] = weighed[measure][k]
        heaviest[measure][k] = max(heaviest[measure][k], weighed[measure][k])
      }
    }
  }

  for measure in 0..measure_count {
    var most = i32(0)
    for k in 0..lanes { most = max(most, heaviest[measure][k]) }
    @thresholds[measure].test(room.weights[measure][..size], most, edit room.digits)
  }

  count_overweight(@thresholds, edit @trials)
}

inline fn count_overweight(thresholds: [Thresholds; measure_count], edit trials: [Trial]) {
  before = over_any(thresholds, trials[0])
  were_any = size_of(before) > 0
  for edit trial in trials {
    var trucks = over_any(thresholds, trial)
    trial.overweight += size_of(trucks)
    if were_any {
      for k in 0..set_words { trucks[k] &= before[k] }
      trial.still_overweight += size_of(trucks)
    }
  }
}

inline fn over_any(thresholds: [Thresholds; measure_count], trial: Trial) -> TruckSet {
  var trucks: TruckSet = [0; set_words]
  for measure in 0..measure_count {
    over = thresholds[measure].trucks_over(trial.ranks[measure])
    for k in 0..set_words { trucks[k] |= over[k] }
  }

  trucks
}

fn Counter.tallies(self) -> List<Tally> {
  @trials.map(trial => {
    var tally = @flawed
    tally.stops += trial.overweight
    tally.newly_stopped = trial.overweight - trial.still_overweight
    tally.newly_passed = @trials[0].overweight - trial.still_overweight
    for measure, reason in overloads {
      tally.by_reason[Int(reason)] = @thresholds[measure].count_over(trial.ranks[measure])
    }

    tally
  })
}
