// Why every truck that was added is in just one place: a segment of its bin, or the bin itself.

part of traffic

// Whether a bin's `trucks` are those in its segments, and then those that are `waiting`. Only a
// closed page can have a segment that isn't full, as its bin's last.
spec fn is_filed(
  segments: [Segment],
  waiting: [Reading],
  trucks: [Reading],
  bin: Bin,
  is_open: Bool,
) -> Bool {
  opaque

  capacity = capacity_for(axles_in(bin))
  trucks_in(segments) + waiting == trucks
    and (is_open or waiting.size == 0)
    and every at, segment in segments {
      segment.axles == axles_in(bin)
        and (segment.size == capacity
          or (segment.size < capacity and at == segments.size - 1 and not is_open))
    }
}

// Whether only the trucks that can't be weighed are in the first two bins.
spec fn is_sorted_out(page: Page) -> Bool {
  page.segments_from(incomplete_bin).size == 0
    and page.segments_from(impossible_bin).size == 0
    and every arrival in page.arrivals { suits(arrival.bin, arrival.truck) }
}

spec fn is_open_in(page: Page, bin: Bin, waiting: [Reading]) -> Bool {
  is_filed(page.segments_from(bin), waiting, in_bin(page.arrivals, bin), bin, true)
}

spec fn is_closed_in(page: Page, bin: Bin) -> Bool {
  is_filed(page.segments_from(bin), [], in_bin(page.arrivals, bin), bin, false)
}

spec fn is_open(page: Page, waiting: [List<Reading>]) -> Bool {
  is_sorted_out(page)
    and waiting.size == most_bins
    and every bin in first_usual_bin..most_bins { is_open_in(page, bin, waiting[bin]) }
}

spec fn is_closed(page: Page) -> Bool {
  opaque

  is_sorted_out(page) and every bin in first_usual_bin..most_bins { is_closed_in(page, bin) }
}

// A page's trucks that are still in a bin.
spec fn Traffic.waiting_in(self, page: Int, bin: Bin) -> [Reading] {
  if page == @full_pages.size { @last.bins.trucks[bin] } else { [] }
}

// Whether `waiting` has a segment for each bin in which some of the page's trucks are, in order.
spec fn Traffic.has_waiting(self, page: Int, waiting: [(Bin, Segment)], end: Int) -> Bool {
  end <= most_bins
    and every j in 0..waiting.size {
      every i in 0..j { waiting[i].0 < waiting[j].0 }
    }
    and every pair in waiting { pair.0 < end and pair.1.trucks == @waiting_in(page, pair.0) }
    and every bin in first_usual_bin..end {
      @waiting_in(page, bin).size == 0 or any pair in waiting { pair.0 == bin }
    }
}

proof fn truck_can_wait(
  segments: [Segment],
  waiting: [Reading],
  trucks: [Reading],
  bin: Bin,
  truck: Reading,
) {
  require is_filed(segments, waiting, trucks, bin, true)
  claim is_filed(segments, waiting + [truck], trucks + [truck], bin, true)
}

proof fn segment_can_be_filed(segments: [Segment], segment: Segment, trucks: [Reading], bin: Bin) {
  require is_filed(segments, segment.trucks, trucks, bin, true)
  require segment.axles == axles_in(bin), segment.size <= capacity_for(axles_in(bin))

  spec is_full = segment.size == capacity_for(axles_in(bin))

  claim is_filed(segments + [segment], [], trucks, bin, is_full) and segments.size < trucks.size
}

proof fn full_segments_are_counted(segments: [Segment], capacity: Int, place: Int) {
  require capacity == 64 or capacity == 512, 0 <= place
  require every segment in segments { segment.size == capacity }
  decreases segments.size
  claim trucks_in(segments).size == segments.size * capacity
  claim if place < trucks_in(segments).size {
    trucks_in(segments)[place] == segments[place / capacity].trucks[place % capacity]
  }

  if segments.size > 0 {
    full_segments_are_counted(segments[..segments.size - 1], capacity, place)
  }
}

proof fn filed_truck_is_found(
  segments: [Segment],
  waiting: [Reading],
  trucks: [Reading],
  bin: Bin,
  is_open: Bool,
  place: Int,
) {
  spec capacity = capacity_for(axles_in(bin))
  spec number = place / capacity
  spec slot = place % capacity

  require is_filed(segments, waiting, trucks, bin, is_open),
    0 <= place < trucks.size,
    waiting.size < capacity

  claim if number < segments.size {
    segments[number].axles == axles_in(bin)
      and slot < segments[number].size
      and segments[number].trucks[slot] == trucks[place]
  } else {
    slot < waiting.size and waiting[slot] == trucks[place]
  }

  if segments.size > 0 {
    full_segments_are_counted(segments[..segments.size - 1], capacity, place)
  }
}

proof fn page_is_filed(traffic: Traffic, number: Size) {
  require number <= traffic.full_pages.size

  spec page = traffic.page(number)

  claim is_sorted_out(page) and page.segments.size <= traffic.last.bins.end
  claim every bin in first_usual_bin..most_bins {
    is_filed(
      page.segments_from(bin),
      traffic.waiting_in(number, bin),
      in_bin(page.arrivals, bin),
      bin,
      number == traffic.full_pages.size,
    )
  }
}

proof fn bin_is_filed(traffic: Traffic, number: Size, bin: Bin) {
  require number <= traffic.full_pages.size

  spec page = traffic.page(number)

  claim trucks_in(page.segments_from(bin)) + traffic.waiting_in(number, bin)
    == in_bin(page.arrivals, bin)
  claim by_bin(page.arrivals, bin + 1).size <= page_size

  page_is_filed(traffic, number)
  lower_bins_come_first(page.arrivals, bin + 1, bin_limit)
  listing_keeps_the_size(page.arrivals)
}

proof fn bin_suits_its_trucks(arrivals: [Arrival], bin: Int) {
  require every arrival in arrivals { suits(arrival.bin, arrival.truck) }
  decreases arrivals.size
  claim every truck in in_bin(arrivals, bin) { suits(bin, truck) }

  if arrivals.size > 0 { bin_suits_its_trucks(arrivals[..arrivals.size - 1], bin) }
}

proof fn unused_bins_are_empty(traffic: Traffic, number: Size, end: Int) {
  require number <= traffic.full_pages.size, traffic.last.bins.end <= end
  decreases end

  spec arrivals = traffic.page(number).arrivals

  claim by_bin(arrivals, end) == by_bin(arrivals, traffic.last.bins.end)

  if end > traffic.last.bins.end {
    unused_bins_are_empty(traffic, number, end - 1)
    page_is_filed(traffic, number)
    prove in_bin(arrivals, end - 1).size == 0
  }
}

proof fn segment_can_be_listed(arrivals: [Arrival], segments: [Binned], next: Binned) {
  require are_in_place(arrivals, segments),
    is_in_place(arrivals, listed(arrivals, segments).size, next)
  claim are_in_place(arrivals, segments + [next])
  claim listed(arrivals, segments + [next]) == listed(arrivals, segments) + next.segment.trucks
}

internal proof fn listing_grows(arrivals: [Arrival], segments: [Binned], end: Int) {
  require is_listing(arrivals, segments), 0 <= end <= segments.size
  decreases segments.size - end

  spec so_far = listed(arrivals, segments[..end])

  claim so_far.is_prefix_of(by_bin(arrivals, bin_limit)) and so_far.size <= arrivals.size
  claim so_far
    == if end == 0 {
      in_bin(arrivals, incomplete_bin) + in_bin(arrivals, impossible_bin)
    } else {
      listed(arrivals, segments[..end - 1]) + segments[end - 1].segment.trucks
    }

  listing_keeps_the_size(arrivals)
  if end < segments.size { listing_grows(arrivals, segments, end + 1) }
}
