// Why a page's trucks, screened bin by bin and then put back in order, each get their own verdict.

part of batch

spec fn stopped_among(station: Station, trucks: [Reading]) -> [Reading] {
  claim result.size == trucks.count(truck => is_stopped(station, truck)) <= trucks.size

  trucks.filter(truck => is_stopped(station, truck))
}

// Whether `bits` says which of 64 trucks are stopped, and `before` how many earlier ones are.
spec fn is_word(bits: u64, before: Int, station: Station, trucks: [Reading], word: Int) -> Bool {
  opaque

  start = word * 64
  0 <= start < trucks.size
    and before == stopped_among(station, trucks[..start]).size
    and every k in 0..64 {
      has_bit(bits, k) == (start + k < trucks.size and is_stopped(station, trucks[start + k]))
    }
}

spec fn InOrder.is_for(self, station: Station, traffic: Traffic, number: Size) -> Bool {
  @stops.station == station and @trucks == trucks_of(traffic.page(number).arrivals)
}

spec fn are_joined(pages: [InOrder], joined: [u64]) -> Bool {
  every number, page in pages {
    every word, bits in page.called_in { joined.get(number * words_per_page + word) == bits }
  }
}

// Whether just these are called in: the trucks before `end` that have to be, and the doubtful ones
// from there to `inspected`.
spec fn Found.has_screened(self, end: Int, inspected: Int) -> Bool {
  every place, number in @stop_numbers {
    (number != 0)
      == if place < end {
        is_stopped(@stops.station, @trucks[place])
      } else {
        place < inspected and not is_sound(@trucks[place], @stops.station)
      }
  }
}

spec fn Found.has_called_in(self, end: Int) -> Bool { @has_screened(end, end) }

spec fn Found.ends_with(self, scale: Scale, segment: Segment, first: Size) -> Bool {
  @stops.station == scale.station and first <= @trucks.size and @trucks[first..] == segment.trucks
}

spec fn Found.has_page(self, arrivals: [Arrival]) -> Bool {
  @trucks == by_bin(arrivals, bin_limit)
    and @has_called_in(@trucks.size)
    and are_starts(@bin_starts, arrivals, @trucks.size)
}

// Whether these are where the bins start, for every bin that the first `count` trucks reach.
spec fn are_starts(starts: [u32], arrivals: [Arrival], count: Int) -> Bool {
  count <= by_bin(arrivals, starts.size).size
    and every bin, start in starts { start == by_bin(arrivals, bin).size }
}

proof fn skipped_bins_are_empty(
  before: [u32],
  after: [u32],
  arrivals: [Arrival],
  first: Int,
  count: Size,
  bin: Size,
) {
  require are_starts(before, arrivals, first),
    before.is_prefix_of(after),
    after.size == max(before.size, bin + 1)
  require every added in before.size..after.size { after[added] == first }
  require by_bin(arrivals, bin).size <= first, first + count <= by_bin(arrivals, bin + 1).size
  claim are_starts(after, arrivals, first + count)

  lower_bins_come_first(arrivals, bin + 1, after.size)
  prove every added in before.size..after.size { by_bin(arrivals, added).size == first } by {
    lower_bins_come_first(arrivals, added, bin)
  }
}

spec fn is_flaw_stop(station: Station, truck: Reading, flaws: ReasonBits) -> Bool {
  is_stopped(station, truck)
    and are_reasons(flaws, station, truck)
    and weights_of(station, truck).size == 0
}

proof fn one_flaw_is_a_stop(station: Station, truck: Reading, flaw: Reason) {
  require has_only_flaw(truck, station, flaw)
  claim is_flaw_stop(station, truck, bit_of(flaw))
}

proof fn flaws_are_stops(platform: Platform, scale: Scale, segment: Segment) {
  require platform.has_inspected(scale, segment)
  claim every slot, truck in segment.trucks {
    (platform.flaws[slot] == 0) == is_sound(truck, scale.station)
      and (platform.flaws[slot] == 0 or is_flaw_stop(scale.station, truck, platform.flaws[slot]))
  } by {
    flaws_follow_the_rules(scale, segment, slot)
  }
}

// A lane's reasons, from the measures before `end`.
spec fn overloads_before(
  weighed: Weighed,
  most: [Limit; measure_count],
  lane: masks.Lane16,
  end: Int,
) -> ReasonBits {
  if not (0 < end <= measure_count) { return 0 }
  overloads_before(weighed, most, lane, end - 1)
    | bit_if(weighed[end - 1][lane] > most[end - 1], overloads[end - 1])
}

proof fn overloads_are_gathered(
  weighed: Weighed,
  most: [Limit; measure_count],
  lane: masks.Lane16,
  end: Int,
) {
  require 0 <= end <= measure_count
  decreases end

  spec bits = overloads_before(weighed, most, lane, end)

  claim bits < 1 << Reason.all.size
  claim every reason: Reason {
    has_bit(bits, Int(reason)) == any measure in 0..end {
      overloads[measure] == reason and weighed[measure][lane] > most[measure]
    }
  }

  if end > 0 {
    overloads_are_gathered(weighed, most, lane, end - 1)
    reason_can_be_added(
      overloads_before(weighed, most, lane, end - 1),
      weighed[end - 1][lane] > most[end - 1],
      overloads[end - 1],
    )
  }
}

// Whether these are a slot's reasons if it has a sound truck, and are otherwise none.
spec fn is_judged(station: Station, trucks: [Reading], slot: Size, reasons: ReasonBits) -> Bool {
  if slot >= trucks.size { return reasons == 0 }
  truck = trucks[slot]
  if not is_sound(truck, station) { return reasons == 0 and is_stopped(station, truck) }
  are_reasons(reasons, station, truck) and (reasons != 0) == is_stopped(station, truck)
}

proof fn overloads_follow_the_rules(
  station: Station,
  trucks: [Reading],
  slot: Size,
  weighed: Weighed,
  lane: masks.Lane16,
) {
  spec most = by_measure(station.limits)

  require every measure in 0..measure_count {
    (weighed[measure][lane] > most[measure])
      == (measure_at(station, trucks, slot, measure) > most[measure])
  }

  spec reasons = overloads_before(weighed, most, lane, measure_count)

  claim is_judged(station, trucks, slot, reasons)

  overloads_are_gathered(weighed, most, lane, measure_count)
  bits_name_a_reason(reasons)
  if slot < trucks.size {
    truck = trucks[slot]
    prove every measure in 0..measure_count {
      has_reason(station, truck, overloads[measure]) == (weighed[measure][lane] > most[measure])
    } by {
      measure_decides_reason(station, station.limits, truck, measure)
    }

    if is_sound(truck, station) {
      prove every reason: Reason {
        has_bit(reasons, Int(reason)) == has_reason(station, truck, reason)
      }
    }
  }
}

// Whether `next` has the place of each bin's front, once the trucks before `end` are taken.
spec fn Found.are_next(self, next: [u32], arrivals: [Arrival], end: Int) -> Bool {
  0 <= end <= arrivals.size
    and next.size == @bin_starts.size
    and every bin, place in next { place == @bin_starts[bin] + count_in(arrivals[..end], bin) }
}

spec fn Found.is_number_of(self, number: u32, truck: Reading) -> Bool {
  (number != 0) == is_stopped(@stops.station, truck)
    and (number == 0 or @stops.trucks.get(number - 1) == truck)
}

spec fn Found.are_numbers_of(self, numbers: [u32; 64], trucks: [Reading]) -> Bool {
  trucks.size <= 64 and every k, number in numbers {
    if k < trucks.size { @is_number_of(number, trucks[k]) } else { number == 0 }
  }
}

proof fn truck_is_at_the_front(found: Found, next: [u32], arrivals: [Arrival], truck: Size) {
  require found.has_page(arrivals), truck < arrivals.size, found.are_next(next, arrivals, truck)

  spec bin = arrivals[truck].bin

  claim bin < next.size and next[bin] < found.trucks.size
  claim found.is_number_of(found.stop_numbers[next[bin]], arrivals[truck].truck)
  claim every other in 0..next.size {
    count_in(arrivals[..truck + 1], other) == count_in(arrivals[..truck], other) + Int(other == bin)
  }

  truck_is_listed(arrivals, truck)
  if bin >= next.size { lower_bins_come_first(arrivals, next.size, bin) }
}

proof fn passing_trucks_add_no_stop(station: Station, trucks: [Reading], from: Int, to: Int) {
  require 0 <= from <= to <= trucks.size,
    every at in from..to { not is_stopped(station, trucks[at]) }
  claim stopped_among(station, trucks[..to]) == stopped_among(station, trucks[..from])
}

proof fn stop_is_at_its_rank(station: Station, trucks: [Reading], truck: Int) {
  require 0 <= truck < trucks.size, is_stopped(station, trucks[truck])

  spec earlier = stopped_among(station, trucks[..truck])

  claim stopped_among(station, trucks[..truck + 1]) == earlier + [trucks[truck]]
  claim stopped_among(station, trucks).get(earlier.size) == trucks[truck]
}

proof fn earlier_bits_count_stops(page: InOrder, truck: Size) {
  require truck < page.trucks.size, is_stopped(page.stops.station, page.trucks[truck])

  spec (word, bit) = (truck / 64, truck % 64)
  spec bits = page.called_in[word]

  claim page.stops.trucks.get(page.before_word[word] + bits_below(bits, bit)) == page.trucks[truck]

  station = page.stops.station
  unfold is_word(bits, page.before_word[word], station, page.trucks, word)
  low_bits_are_kept(bits, bit)
  mask_counts_items(
    bits & ((u64(1) << bit) - 1),
    page.trucks[word * 64..truck],
    other => is_stopped(station, other),
  )
  stop_is_at_its_rank(station, page.trucks, truck)
}

proof fn truck_is_in_its_page(screening: Screening, truck: Size) {
  require truck < screening.trucks

  spec (number, place) = (truck / page_size, truck % page_size)
  spec page = screening.pages[number]
  spec reading = screening.readings()[truck]

  claim number < screening.pages.size
  claim page.stops.station == screening.station() and page.trucks.get(place) == reading
  claim has_bit(screening.called_in[truck / 64], truck % 64)
    == is_stopped(screening.station(), reading)

  unfold is_word(
    page.called_in[place / 64],
    page.before_word[place / 64],
    page.stops.station,
    page.trucks,
    place / 64,
  )
}
