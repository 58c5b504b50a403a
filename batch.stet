// Screens every truck in a batch of traffic. It keeps a bit for each, and the reasons and weights
// of just those that are called in.

part proofs/batch

import masks
import ./blocks { Block, Weights, is_in_lane, lanes }
import ./bridge
import ./calibration { corrected }
import ./flaws { has_only_flaw, is_sound }
import ./jobs { Job, jobs_for }
import ./kernel { Platform }
import ./measures {
  Weighed, by_measure, measure_at, measure_count, measure_decides_reason, measures_decide_the_stop,
  overloads,
}
import ./page { BinNumber, Page, impossible_bin, incomplete_bin, page_size }
import ./proofs/arrivals {
  Arrival, bin_limit, by_bin, count_in, in_bin, lower_bins_come_first, truck_is_listed, trucks_of,
}
import ./proofs/bits { are_left, low_bits_are_kept, mask_counts_items }
import ./reading { Reading, Spacing }
import ./reason_bits { ReasonBits, bit_if, bit_of, bits_name_a_reason, reason_can_be_added }
import ./rules { has_reason, is_stopped, is_verdict_on, spacings_of, weights_of }
import ./scale { Scale, flaws_follow_the_rules }
import ./segment { Segment, row_size, segment_capacity }
import ./station { Limit, Limits, Percentage, Setting, Station }
import ./stops { Stops, are_reasons, too_heavy }
import ./traffic {
  Binned, Traffic, are_in_place, is_listing, listed, listing_grows, most_trucks,
  page_has_its_readings, sets_apart_the_unweighable,
}
import ./verdict { Reason, Signal, Verdict, Weight, are_in_order }

const words_per_page = page_size / 64

// A page's results, with its trucks in the order that they came.
type InOrder {
  called_in: List<u64> = [],    // A bit for each truck.
  before_word: List<u16> = [],  // How many stops come before each 64 trucks.
  stops: Stops,
  trucks: ProofOnly<List<Reading>> = proof_only([]),
}
  claim @called_in.size == (@trucks.size + 63) / 64 and @before_word.size == @called_in.size
  claim @stops.trucks == stopped_among(@stops.station, @trucks)
  claim every word, bits in @called_in {
    is_word(bits, @before_word[word], @stops.station, @trucks, word)
  }

// The verdicts on a batch. Trucks are numbered from 0, in the order that they were added. It
// borrows both the Station and the Traffic, so neither can be changed or dropped while it's in use.
// It needs the Traffic to work out a worst run, or the weights of a truck that passed.
pub type Screening {
  traffic: read Traffic,
  scale: Scale,
  bridge: Setting<Percentage>,
  trucks: Size,
  pages: List<InOrder>,
  called_in: List<u64>,  // The pages' bits in one list, where `signal` finds them sooner.
}
  claim @bridge == @scale.station.limits.bridge
  claim are_joined(@pages, @called_in)
  claim @trucks == @traffic.readings.size and @pages.size == @traffic.page_count()
  claim every number, page in @pages { page.is_for(@scale.station, @traffic, number) }

// What was screened, and by which station.
pub spec fn Screening.readings(self) -> [Reading] { @traffic.readings }
pub spec fn Screening.station(self) -> Station { @scale.station }

// What every page is screened by.
type Criteria { scale: Scale, limits: Limits }
  claim @limits == @scale.station.limits

internal fn screen(station: Station, traffic: Traffic) -> Screening {
  claim result.station() == station and result.readings() == traffic.readings
  claim never panics

  criteria = Criteria { scale: Scale(station), limits: station.limits }

  var pages = List.filled(traffic.page_count(), InOrder { stops: Stops(proof_only(station)) })
  pages.parallel_each((number, edit page) => {
    invariant every done in 0..number { pages[done].is_for(station, traffic, done) }

    page = screen_page(criteria, traffic, number)
  })

  called_in = join_bits(pages)
  Screening {
    traffic,
    scale: criteria.scale,
    bridge: station.limits.bridge,
    trucks: traffic.size(),
    called_in,
    pages,
  }
}

fn join_bits(pages: [InOrder]) -> List<u64> {
  proved require pages.size <= most_trucks / page_size
  proved require every number in 0..pages.size - 1 {
    pages[number].called_in.size == words_per_page
  }

  proved require every page in pages { page.called_in.size <= words_per_page }
  claim are_joined(pages, result)
  claim never panics

  var joined = List<u64>()
  joined.reserve_exact(pages.sum(page => page.called_in.size))
  for number, page in pages {
    invariant number == pages.size or joined.size == number * words_per_page

    joined.extend(page.called_in)
  }

  joined
}

fn screen_page(criteria: Criteria, traffic: Traffic, number: Size) -> InOrder {
  require number < traffic.page_count()
  claim result.is_for(criteria.scale.station, traffic, number)
  claim never panics
  claim terminates

  page = traffic.page(number)
  proof page_has_its_readings(traffic, number)

  var found = Found { stops: Stops(criteria.scale.station) }
  traffic.with_segments(number, segments => found.add_page(criteria, page, segments))
  found.put_in_order(page)
}

// A page's results, with its trucks listed bin by bin.
type Found {
  // For each truck, 0 if it passes, or else its stop, counting from 1.
  stop_numbers: List<u32> = [],
  bin_starts: List<u32> = [],  // Where each bin's trucks start in that list.
  stops: Stops,
  trucks: ProofOnly<List<Reading>> = proof_only([]),
}
  claim @stop_numbers.size == @trucks.size <= page_size
  claim @stops.size() == @stop_numbers.count(number => number != 0)
  claim every place, number in @stop_numbers {
    number == 0 or @stops.trucks.get(number - 1) == @trucks[place]
  }

fn Found.add_page(edit self, criteria: Criteria, page: Page, segments: [Binned]) {
  spec arrivals = page.arrivals

  proved require @stops.station == criteria.scale.station, @trucks.size == 0, @bin_starts.size == 0
  proved require is_listing(arrivals, segments), sets_apart_the_unweighable(arrivals)
  claim @stops.station == old @stops.station and @has_page(arrivals)
  claim never panics

  @stop_numbers.reserve_exact(page.size())
  @call_in_bin(page, incomplete_bin, :incomplete)
  @call_in_bin(page, impossible_bin, :implausible_axle_count)

  var platform = Platform()
  for at, job in jobs_for(criteria.scale, segments, criteria.limits) {
    invariant @stops.station == old @stops.station and @trucks == listed(arrivals, segments[..at])
    invariant @has_called_in(@trucks.size) and are_starts(@bin_starts, arrivals, @trucks.size)

    proof {
      listing_grows(arrivals, segments, at + 1)
      unfold are_in_place(arrivals, segments)
    }

    first = @add_trucks(job.bin, job.segment.size, job.segment.trucks, page.arrivals)
    @screen(edit platform, criteria, job, first)
  }
}

// Lists more of a bin's trucks, which pass unless they're called in, and returns the first's place.
fn Found.add_trucks(
  edit self,
  bin: BinNumber,
  count: Size,
  trucks: ProofOnly<List<Reading>>,
  arrivals: ProofOnly<List<Arrival>>,
) -> Size {
  proved require count == trucks.size, @trucks.size + count <= page_size
  proved require @has_called_in(@trucks.size), are_starts(@bin_starts, arrivals, @trucks.size)
  proved require by_bin(arrivals, bin).size <= @trucks.size,
    @trucks.size + count <= by_bin(arrivals, bin + 1).size
  claim result == old @trucks.size
    and @trucks == old @trucks + trucks
    and @stops.station == old @stops.station
  claim @has_called_in(result) and are_starts(@bin_starts, arrivals, @trucks.size)
  claim never panics

  first = @stop_numbers.size
  @bin_starts.grow_to(bin + 1, u32(first))
  proof skipped_bins_are_empty(old @bin_starts, @bin_starts, arrivals, first, count, bin)
  @stop_numbers.grow_by(count, 0)
  @trucks = proof_only(@trucks + trucks)
  first
}

// The truck's weights are in one lane of `rows`, which is empty if it has none.
inline fn Found.call_in(
  edit self,
  place: Size,
  reasons: ReasonBits,
  rows: [Weights],
  lane: masks.Lane16,
) {
  proved require place < @trucks.size, @stop_numbers[place] == 0
  proved require is_stopped(@stops.station, @trucks[place]),
    are_reasons(reasons, @stops.station, @trucks[place])
  proved require is_in_lane(rows, lane, weights_of(@stops.station, @trucks[place]))
  claim @stops.station == old @stops.station
  claim every at, number in @stop_numbers {
    (number != 0) == (at == place or (old @stop_numbers)[at] != 0)
  }

  claim never panics

  @stops.add(reasons, rows, lane, proof_only(@trucks[place]))
  @stop_numbers[place] = u32(@stops.size())
}

fn Found.call_in_bin(edit self, page: Page, bin: BinNumber, flaw: Reason) {
  spec trucks = in_bin(page.arrivals, bin)

  proved require bin <= impossible_bin,
    @trucks == by_bin(page.arrivals, bin),
    @trucks.size + trucks.size <= page_size
  proved require @has_called_in(@trucks.size), are_starts(@bin_starts, page.arrivals, @trucks.size)
  proved require every truck in trucks { has_only_flaw(truck, @stops.station, flaw) }
  claim @trucks == by_bin(page.arrivals, bin + 1) and @stops.station == old @stops.station
  claim @has_called_in(@trucks.size) and are_starts(@bin_starts, page.arrivals, @trucks.size)
  claim never panics

  count = page.unweighable[bin]
  first = @add_trucks(bin, count, proof_only(trucks), page.arrivals)
  for place in first..first + count {
    invariant @stops.station == old @stops.station and @has_called_in(place)

    proof one_flaw_is_a_stop(@stops.station, @trucks[place], flaw)
    @call_in(place, bit_of(flaw), [], 0)
  }
}

// Screens a segment, whose trucks are the last that were listed, from `first` on.
simd fn Found.screen(
  edit self,
  edit platform: Platform,
  criteria: Criteria,
  job: Job,
  first: Size,
) {
  proved require @ends_with(criteria.scale, job.segment, first), @has_called_in(first)
  proved require job.is_safe(criteria.scale.station, criteria.limits)
  claim @stops.station == old @stops.station and @has_called_in(@trucks.size)
  claim never panics
  claim terminates

  scale = criteria.scale
  segment = job.segment
  has_flaws = platform.inspect(scale, segment)
  proof flaws_are_stops(platform, scale, segment)
  if has_flaws { @call_in_flawed(platform, scale, segment, first) }
  prove @has_screened(first, @trucks.size)
  if job.work is :inspect {
    prove every place in first..@trucks.size {
      is_stopped(scale.station, @trucks[place]) != is_sound(@trucks[place], scale.station)
    } by {
      prove @trucks[place] == segment.trucks[place - first]
      measures_decide_the_stop(scale.station, criteria.limits, @trucks[place])
    }

    return
  }

  most = by_measure(criteria.limits)
  platform.load(scale, job)

  var weights = List<Weights>.filled(segment.axles, [0; lanes])
  for block in 0..segment.size.ceil_div(lanes) {
    invariant @stops.station == old @stops.station and weights.size == segment.axles
    invariant @has_screened(first + block * lanes, @trucks.size)

    weighed = platform.weigh(scale, segment, job.measures(), block, edit weights)
    reasons = overloads_in(weighed, most)
    prove every k in 0..lanes {
      is_judged(scale.station, segment.trucks, block * lanes + k, reasons[k])
    } by {
      overloads_follow_the_rules(scale.station, segment.trucks, block * lanes + k, weighed, k)
    }

    @call_in_overweight(reasons, weights, first, block, segment.trucks)
  }
}

inline fn Found.call_in_flawed(
  edit self,
  platform: Platform,
  scale: Scale,
  segment: Segment,
  first: Size,
) {
  proved require @ends_with(scale, segment, first),
    @has_called_in(first),
    platform.has_inspected(scale, segment)
  claim @stops.station == old @stops.station and @has_screened(first, @trucks.size)
  claim never panics
  claim terminates

  proof flaws_are_stops(platform, scale, segment)
  prove every place in first..@trucks.size {
    is_sound(@trucks[place], scale.station) == (platform.flaws[place - first] == 0)
  }

  for row in 0..segment_capacity / row_size {
    invariant @stops.station == old @stops.station and @has_screened(first, first + row * row_size)

    var flawed = platform.flawed_in(row)
    spec var from = 0
    while flawed != 0 {
      invariant 0 <= from <= row_size and are_left(flawed, platform.flawed_in(row), from)
      invariant @stops.station == old @stops.station
        and @has_screened(first, first + row * row_size + from)
      decreases flawed

      k = masks.first_set_bit(flawed)
      flawed = masks.clear_first_set_bit(flawed)
      slot = row * row_size + k
      prove platform.flaws[slot] != 0
        and every skipped in row * row_size + from..slot { platform.flaws[skipped] == 0 }
      @call_in(first + slot, platform.flaws[slot], [], 0)
      spec from = k + 1
    }
  }
}

inline fn overloads_in(weighed: Weighed, most: [Limit; measure_count]) -> [ReasonBits; lanes] {
  claim every k in 0..lanes {
    result[k] == overloads_before(weighed, most, k, measure_count)
  }

  var reasons = [u16(0); lanes]
  for measure in 0..measure_count {
    for k in 0..lanes {
      reasons[k] |= bit_if(weighed[measure][k] > i32(most[measure]), overloads[measure])
    }
  }

  reasons
}

// Calls in those of a block's trucks that have reasons. Its segment's are listed from `first` on.
inline fn Found.call_in_overweight(
  edit self,
  reasons: [ReasonBits; lanes],
  weights: [Weights],
  first: Size,
  block: Block,
  trucks: ProofOnly<List<Reading>>,
) {
  spec station = old @stops.station
  spec at = block * lanes

  proved require first + at < @trucks.size,
    @trucks[first..] == trucks,
    @has_screened(first + at, @trucks.size)
  proved require every k in 0..lanes { is_judged(station, trucks, at + k, reasons[k]) }
  proved require every k in 0..min(lanes, trucks.size - at) {
    if is_sound(trucks[at + k], station) {
      is_in_lane(weights, k, weights_of(station, trucks[at + k]))
    }
  }

  claim @stops.station == station and @has_screened(first + at + lanes, @trucks.size)
  claim never panics
  claim terminates

  start = first + block * lanes
  prove every place in start..min(start + lanes, @trucks.size) {
    is_stopped(station, @trucks[place])
      == (reasons[place - start] != 0 or not is_sound(@trucks[place], station))
  }

  var over = u64(masks.bitmask_x16(k => reasons[k] != 0))
  spec all_over = over
  prove every k in 0..64 { has_bit(all_over, k) == (k < lanes and reasons[k] != 0) }
  spec var from = 0
  while over != 0 {
    invariant 0 <= from <= lanes and are_left(over, all_over, from)
    invariant @stops.station == station and @has_screened(start + from, @trucks.size)
    decreases over

    k = masks.first_set_bit(over)
    over = masks.clear_first_set_bit(over)
    prove k < lanes and reasons[k] != 0 and every skipped in from..k { reasons[skipped] == 0 }
    @call_in(start + k, reasons[k], weights, k)
    spec from = k + 1
  }

  prove every skipped in from..lanes { reasons[skipped] == 0 }
}

// Goes through the page's trucks in the order that they came, and takes each one's result from the
// front of its bin.
simd fn Found.put_in_order(self, page: Page) -> InOrder {
  spec station = @stops.station
  spec trucks = trucks_of(page.arrivals)

  proved require @has_page(page.arrivals)
  claim result.stops.station == station and result.trucks == trucks
  claim never panics
  claim terminates

  words = page.size().ceil_div(64)

  var called_in = List<u64>()
  var before_word = List<u16>()
  var stops = @stops.emptied()
  var next = @bin_starts
  called_in.reserve_exact(words)
  before_word.reserve_exact(words)
  for word in 0..words {
    invariant called_in.size == word and before_word.size == word and stops.station == station
    invariant stops.trucks == stopped_among(station, trucks[..min(word * 64, trucks.size)])

    start = word * 64
    count = min(64, page.size() - start)
    spec these = trucks[start..start + count]
    numbers = @take_numbers(page, start, count, edit next)
    bits = masks.bitmask_x64(k => numbers[k] != 0)

    called_in.push(bits)
    before_word.push(u16(stops.size()))
    @copy_stops(numbers, bits, edit stops, proof_only(these))
  }

  InOrder { called_in, before_word, stops, trucks: proof_only(trucks) }
}

// The stop numbers of `count` trucks from `start` on. `next` has the place of each bin's front.
inline fn Found.take_numbers(
  self,
  page: Page,
  start: Size,
  count: Size,
  edit next: [u32],
) -> [u32; 64] {
  spec trucks = trucks_of(page.arrivals)

  proved require @has_page(page.arrivals),
    count <= 64,
    start + count <= page.size(),
    @are_next(next, page.arrivals, start)
  claim @are_next(next, page.arrivals, start + count)
  claim @are_numbers_of(result, trucks[start..start + count])
  claim never panics

  var bins = [u16(0); 64], numbers = [u32(0); 64]
  page.read_bins(start, edit bins[..count])
  for k in 0..count {
    // Each bin's front has moved past just the trucks that came from it.
    invariant @are_next(next, page.arrivals, start + k)
    invariant @are_numbers_of(numbers, trucks[start..start + k])

    prove bins[k] == page.arrivals[start + k].bin
    proof truck_is_at_the_front(self, next, page.arrivals, start + k)
    place = next[bins[k]]
    numbers[k] = @stop_numbers[place]
    next[bins[k]] = place + 1
  }

  numbers
}

// `bits` says which of `numbers` aren't 0.
inline fn Found.copy_stops(
  self,
  numbers: [u32; 64],
  bits: u64,
  edit stops: Stops,
  trucks: ProofOnly<List<Reading>>,
) {
  spec station = @stops.station

  proved require stops.station == station, stops.size() + trucks.size <= page_size
  proved require @are_numbers_of(numbers, trucks),
    every k in 0..64 { has_bit(bits, k) == (numbers[k] != 0) }
  claim stops.station == station
    and stops.trucks == old stops.trucks + stopped_among(station, trucks)
  claim never panics
  claim terminates

  var left = bits
  spec var from = 0
  while left != 0 {
    invariant 0 <= from <= trucks.size and are_left(left, bits, from) and stops.station == station
    invariant stops.trucks == old stops.trucks + stopped_among(station, trucks[..from])
    decreases left

    k = masks.first_set_bit(left)
    left = masks.clear_first_set_bit(left)
    proof {
      passing_trucks_add_no_stop(station, trucks, from, k)
      stop_is_at_its_rank(station, trucks, k)
    }

    stops.add_from(@stops, numbers[k] - 1)
    spec from = k + 1
  }

  proof passing_trucks_add_no_stop(station, trucks, from, trucks.size)
}

// Which of the page's stops is this truck's.
inline fn InOrder.stop_number(self, truck: Size) -> Size {
  proved require truck < @trucks.size, is_stopped(@stops.station, @trucks[truck])
  claim result < @stops.size() and @stops.trucks[result] == @trucks[truck]

  proof earlier_bits_count_stops(self, truck)
  @before_word[truck / 64] + bits_below(@called_in[truck / 64], truck % 64)
}

inline fn bits_below(word: u64, bit: masks.Lane64) -> Int {
  (word & ((u64(1) << bit) - 1)).count_ones()
}

// The number of trucks.
pub fn Screening.size(self) -> Size {
  claim result == @readings().size

  @trucks
}

pub fn Screening.signal(self, truck: Size) -> Signal {
  require truck < @size()
  claim (result == :pull_in) == is_stopped(@station(), @readings()[truck])
  claim never panics

  proof truck_is_in_its_page(self, truck)
  if ((@called_in[truck / 64] >> (truck % 64)) & 1) == 0 { :pass } else { :pull_in }
}

pub fn Screening.reasons(self, truck: Size) -> List<Reason> {
  require truck < @size()
  claim every reason: Reason {
    result.has(reason) == has_reason(@station(), @readings()[truck], reason)
  }

  claim are_in_order(result)
  claim never panics

  if @signal(truck) == :pass { return [] }
  page = @pages[truck / page_size]
  page.stops.reasons(page.stop_number(truck % page_size))
}

// The same verdict as screening this truck by itself gives.
pub fn Screening.verdict(self, truck: Size) -> Verdict {
  require truck < @size()
  claim is_verdict_on(@station(), @readings()[truck], result)
  claim never panics

  spec reading = @readings()[truck]
  proof { truck_is_in_its_page(self, truck) }

  if @signal(truck) == :pass { return Verdict { reasons: [], weights: @weigh_again(truck) } }

  page = @pages[truck / page_size]
  stop = page.stop_number(truck % page_size)
  kept = page.stops.kept_weights(stop)

  var weights = List<Weight>()
  weights.reserve_exact(kept.size)
  for axle, weight in kept {
    invariant weights == weights_of(@station(), reading)[..axle]

    if weight == too_heavy {
      weights = @weigh_again(truck)
      break
    }

    weights.push(weight)
  }

  reasons = page.stops.reasons(stop)
  if @bridge is :on(percentage) and reasons.has(:over_bridge) {
    worst_run = bridge.worst_run(percentage, weights, @spacings(truck))
    return Verdict { reasons, weights, worst_run }
  }

  Verdict { reasons, weights }
}

fn Screening.weigh_again(self, truck: Size) -> List<Weight> {
  proved require truck < @size(), is_sound(@readings()[truck], @station())
  claim result == weights_of(@station(), @readings()[truck])
  claim never panics

  spec reading = @readings()[truck]
  stored = @traffic.stored(truck)

  prove every axle, load in stored.loads { load == (reading.loads[axle] else 0) }

  factor = @scale.factor(stored.speed, stored.temperature)
  stored.loads.map(load => Weight(corrected(load, factor)))
}

fn Screening.spacings(self, truck: Size) -> List<Spacing> {
  proved require truck < @size(), is_sound(@readings()[truck], @station())
  claim result == spacings_of(@readings()[truck])
  claim never panics

  stored = @traffic.spacings(truck)
  prove every gap, spacing in stored { spacing == (@readings()[truck].spacings[gap] else 0) }
  stored.map(spacing => Spacing(spacing))
}
