// Screens every truck in a batch of traffic. It keeps a bit for each, and the reasons and weights
// of just those that are called in.

import masks
import parallel
import ./calibration { corrected }
import ./kernel {
  Job, Platform, ReasonBits, Scale, Weights, bit_if, bit_of, by_measure, lanes, measure_count,
  overloads,
}
import ./page { Page, impossible_bin, incomplete_bin, page_size }
import ./segment { row_size, segment_capacity }
import ./station { Limits, Station }
import ./traffic { Traffic }
import ./verdict { Reason, Signal, Verdict, Weight }

const words_per_page = page_size / 64

// Why a truck is called in, and where its weights are. One with a flaw has no weights.
data Stop { reasons: ReasonBits, weight_count: u8, first_weight: u32 }

// Stands for a weight that doesn't fit in 16 bits, which is worked out again if it's asked for.
const too_heavy = u16.max_value()

// The trucks in a page that are called in, in the order that they came.
type Stops {
  before_word: List<u16>,  // How many of them come before each 64 trucks.
  stops: List<Stop>,
  weights: List<u16>,
}

// The verdicts on a batch. Trucks are numbered from 0, in the order that they were added. It
// borrows the Traffic, to work out the weights of a truck that passed if they're asked for.
pub type Screening {
  traffic: read Traffic,
  scale: Scale,
  trucks: Size,
  called_in: List<u64>,  // A bit for each truck.
  pages: List<Stops>,
}

internal fn screen(station: Station, traffic: Traffic) -> Screening {
  scale = Scale(station)

  var called_in = List.filled(traffic.size().ceil_div(64), u64(0))
  bounds =
    List.filled_by(traffic.page_count() + 1, page => min(page * words_per_page, called_in.size))
  pages = parallel.map_parts(edit called_in, bounds, (page, edit words) => {
    screen_page(scale, station.limits, traffic, page).put_in_order(traffic.page(page), edit words)
  })

  Screening { traffic, scale, trucks: traffic.size(), called_in, pages }
}

// A page's results, with its trucks listed bin by bin.
type Found {
  // For each truck, 0 if it passes, or else its stop, counting from 1.
  stop_numbers: List<u32> = [],
  bin_starts: List<u32> = [],  // Where each bin's trucks start in that list.
  stops: List<Stop> = [],
  weights: List<u16> = [],
}

// Lists more of a bin's trucks, which pass unless they're called in, and returns the first's place.
fn Found.add_trucks(edit self, bin: Size, count: Size) -> Size {
  first = @stop_numbers.size
  @bin_starts.grow_to(bin + 1, u32(first))
  @stop_numbers.grow_by(count, 0)
  first
}

// The truck's weights have to be added next.
inline fn Found.call_in(edit self, place: Size, reasons: ReasonBits, weight_count: u8 = 0) {
  @stops.push(Stop { reasons, weight_count, first_weight: u32(@weights.size) })
  @stop_numbers[place] = u32(@stops.size)
}

fn Found.call_in_bin(edit self, bin: Size, count: Size, reason: Reason) {
  first = @add_trucks(bin, count)
  for place in first..first + count { @call_in(place, bit_of(reason)) }
}

fn screen_page(scale: Scale, limits: Limits, traffic: Traffic, number: Size) -> Found {
  page = traffic.page(number)

  var found = Found {}, platform = Platform()
  found.stop_numbers.reserve_exact(page.size())
  found.call_in_bin(incomplete_bin, page.unweighable[incomplete_bin], :incomplete)
  found.call_in_bin(impossible_bin, page.unweighable[impossible_bin], :implausible_axle_count)
  traffic.with_segments(number, segments => {
    for job in scale.jobs(segments, limits) { found.screen(edit platform, scale, limits, job) }
  })

  found
}

simd fn Found.screen(edit self, edit platform: Platform, scale: Scale, limits: Limits, job: Job) {
  segment = job.segment
  first = @add_trucks(job.bin, segment.size)
  if platform.inspect(scale, segment) {
    for row in 0..segment_capacity / row_size {
      var flawed = platform.flawed_in(row)
      while flawed != 0 {
        slot = row * row_size + masks.first_set_bit(flawed)
        flawed = masks.clear_first_set_bit(flawed)
        @call_in(first + slot, platform.flaws[slot])
      }
    }
  }

  if not job.needs_weighing { return }
  most = by_measure(limits)
  platform.load(scale, job)

  var weights = List<Weights>.filled(segment.axles, [0; lanes])
  for block in 0..segment.size.ceil_div(lanes) {
    weighed = platform.weigh(scale, segment, block, edit weights)

    var reasons = [u16(0); lanes]
    for measure in 0..measure_count {
      for k in 0..lanes {
        reasons[k] |= bit_if(weighed[measure][k] > i32(most[measure]), overloads[measure])
      }
    }

    var over = u64(masks.bitmask_x16(k => reasons[k] != 0))
    while over != 0 {
      k = masks.first_set_bit(over)
      over = masks.clear_first_set_bit(over)
      @call_in(first + block * lanes + k, reasons[k], u8(segment.axles))
      for row in weights { @weights.push(u16.of(row[k]) else too_heavy) }
    }
  }
}

// Goes through the page's trucks in the order that they came, and takes each one's result from the
// front of its bin.
simd fn Found.put_in_order(self, page: Page, edit called_in: [u64]) -> Stops {
  var ordered = Stops { before_word: [], stops: [], weights: [] }, next = @bin_starts
  ordered.before_word.reserve_exact(called_in.size)
  ordered.stops.reserve_exact(@stops.size)
  ordered.weights.reserve_exact(@weights.size)
  for word, edit bits in called_in {
    count = min(64, page.size() - word * 64)

    var bins = [u16(0); 64], numbers = [u32(0); 64]
    page.read_bins(word * 64, edit bins[..count])
    for k in 0..count {
      place = next[bins[k]]
      numbers[k] = @stop_numbers[place]
      next[bins[k]] = place + 1
    }

    bits = masks.bitmask_x64(k => numbers[k] != 0)
    ordered.before_word.push(u16(ordered.stops.size))

    var left = bits
    while left != 0 {
      stop = @stops[numbers[masks.first_set_bit(left)] - 1]
      left = masks.clear_first_set_bit(left)
      ordered.stops.push(Stop { ..stop, first_weight: u32(ordered.weights.size) })
      ordered.weights.extend(@weights[stop.first_weight..][..stop.weight_count])
    }
  }

  ordered
}

inline fn bits_below(word: u64, bit: masks.Lane64) -> Int {
  (word & ((u64(1) << bit) - 1)).count_ones()
}

// The number of trucks.
pub fn Screening.size(self) -> Size { @trucks }

pub fn Screening.signal(self, truck: Size) -> Signal {
  require truck < @size()

  if ((@called_in[truck / 64] >> (truck % 64)) & 1) == 0 { :pass } else { :pull_in }
}

pub fn Screening.reasons(self, truck: Size) -> List<Reason> {
  require truck < @size()

  if @signal(truck) == :pass { [] } else { reasons_in(@stop(truck).reasons) }
}

// The same verdict as screening this truck by itself gives.
pub fn Screening.verdict(self, truck: Size) -> Verdict {
  require truck < @size()

  if @signal(truck) == :pass { return Verdict { reasons: [], weights: @weigh_again(truck) } }

  stop = @stop(truck)
  kept = @pages[truck / page_size].weights[stop.first_weight..][..stop.weight_count]

  var weights = List<Weight>()
  weights.reserve_exact(kept.size)
  for weight in kept {
    if weight == too_heavy {
      weights = @weigh_again(truck)
      break
    }

    weights.push(weight)
  }

  Verdict { reasons: reasons_in(stop.reasons), weights }
}

inline fn Screening.stop(self, truck: Size) -> Stop {
  page = @pages[truck / page_size]
  earlier =
    page.before_word[truck % page_size / 64] + bits_below(@called_in[truck / 64], truck % 64)
  page.stops[earlier]
}

fn reasons_in(bits: ReasonBits) -> List<Reason> {
  var reasons = List<Reason>(), left = u64(bits)
  reasons.reserve_exact(measure_count)
  while left != 0 {
    reasons.push(Reason.all[masks.first_set_bit(left)])
    left = masks.clear_first_set_bit(left)
  }

  reasons
}

fn Screening.weigh_again(self, truck: Size) -> List<Weight> {
  stored = @traffic.stored(truck)
  factor = @scale.factor(stored.speed, stored.temperature)
  stored.loads.map(load => Weight(corrected(load, factor)))
}
