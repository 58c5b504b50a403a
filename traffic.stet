// Gathers readings into segments. Each truck goes into a bin with others like it, and a bin that's
// full becomes a segment.

part proofs/traffic

import ./bins {
  Bin, Bins, axles_in, bin_has_like_trucks, capacity_for, first_usual_bin, is_usual_range,
  most_bins, most_short_axles, most_usual_axles,
}
import ./page { Page, impossible_bin, incomplete_bin, mark_spacing, page_size, trucks_in }
import ./proofs/arrivals {
  Arrival, bin_limit, by_bin, count_in, in_bin, listing_keeps_the_size, lower_bins_come_first,
  truck_is_in_its_bin, trucks_of,
}
import ./reading { AxleCount, Reading, fewest_axles, has_every_value, most_axles }
import ./segment {
  Segment, cell_of, has_axles, load_column, segment_capacity, spacing_column, speed_column,
  temperature_column,
}

// This is as many as a list can hold.
internal const most_trucks = 1 << 48

// A batch of readings, in the order that they were added. They're kept uncorrected, so the same
// traffic can be tried with any station's settings.
pub type Traffic {
  full_pages: List<Page> = [],
  last: OpenPage = OpenPage(),
  pub readonly readings: ProofOnly<List<Reading>> = proof_only([]),  // Only claims can read these.
}
  claim @readings.size == @full_pages.size * page_size + @last.page.arrivals.size <= most_trucks
  claim @last.page.has_room()
  claim trucks_of(@last.page.arrivals) == @readings[@full_pages.size * page_size..]
  claim every page in @full_pages { is_closed(page) and page.segments.size <= @last.bins.end }
  claim every number, page in @full_pages {
    trucks_of(page.arrivals) == @readings[number * page_size..(number + 1) * page_size]
  }

pub fn Traffic.new() -> Traffic {
  claim result.readings.size == 0

  Traffic {}
}

pub fn Traffic.of(readings: [Reading]) -> Traffic {
  claim result.readings == readings
  claim never panics

  var traffic = Traffic()
  for reading in readings { traffic.add(reading) }

  traffic
}

// The number of trucks.
pub fn Traffic.size(self) -> Size {
  claim result == @readings.size

  @full_pages.size * page_size + @last.page.size()
}

// Adds a truck. No reading is refused, since a bad one is a truck to call in.
pub fn Traffic.add(edit self, reading: Reading) {
  require @size() < most_trucks
  claim @readings == old @readings + [reading]
  claim never panics

  // Lists that were made in turn tend to lie side by side, so this often loads a later reading's.
  reading.loads.prefetch(128)
  reading.spacings.prefetch(128)

  @last.add(reading)
  @readings = proof_only(@readings + [reading])
  if @last.page.size() % mark_spacing != 0 { return }
  if @last.page.size() < page_size { @last.mark() } else { @full_pages.push(@last.close()) }
}

// The page that's being filled. The rest of its trucks are in the bins.
type OpenPage { page: Page, bins: Bins }
  claim is_open(@page, @bins.trucks) and @page.segments.size <= @bins.end and @bins.have_room()

fn OpenPage.new() -> OpenPage {
  claim result.page.arrivals.size == 0

  (page, bins) = (Page(), Bins())
  OpenPage { page, bins }
}

inline fn OpenPage.add(edit self, reading: Reading) {
  proved require @page.has_room()
  claim @has_one_more(old self, reading)
  claim never panics

  is_added = if reading.loads.size <= most_short_axles {
    @add_usual(reading, fewest_axles, most_short_axles)
  } else {
    @add_usual(reading, most_short_axles + 1, most_usual_axles)
  }

  if not is_added { @add_any(reading) }
}

spec fn OpenPage.has_one_more(self, before: OpenPage, reading: Reading) -> Bool {
  trucks_of(@page.arrivals) == trucks_of(before.page.arrivals) + [reading]
    and @page.marks.size == before.page.marks.size
    and @bins.end >= before.bins.end
}

inline fn OpenPage.add_usual(
  edit self,
  reading: Reading,
  fewest: AxleCount,
  most: AxleCount,
) -> Bool {
  proved require @page.has_room(), is_usual_range(fewest, most)
  claim if result {
    @has_one_more(old self, reading)
  } else {
    identical(@page, old @page) and @bins.end == old @bins.end
  }

  claim never panics

  bin = @bins.add_usual(reading, fewest, most) else return false
  note_truck(
    edit @page,
    edit @bins,
    bin,
    segment_capacity,
    proof_only(old @bins.trucks),
    proof_only(reading),
  )
  true
}

fn OpenPage.add_any(edit self, reading: Reading) {
  proved require @page.has_room()
  claim @has_one_more(old self, reading)
  claim never panics

  if not reading.is_complete() {
    @add_unweighable(incomplete_bin, proof_only(reading))
    return
  }

  axles = AxleCount.of(reading.loads.size) else {
    @add_unweighable(impossible_bin, proof_only(reading))
    return
  }

  bin = @bins.add_any(reading, axles)
  note_truck(
    edit @page,
    edit @bins,
    bin,
    capacity_for(axles),
    proof_only(old @bins.trucks),
    proof_only(reading),
  )
}

inline fn OpenPage.add_unweighable(edit self, bin: Size, truck: ProofOnly<Reading>) {
  proved require @page.has_room(), bin <= impossible_bin, suits(bin, truck)
  claim @has_one_more(old self, truck)

  @page.add_unweighable(bin, truck)
}

// Whether a truck may be in this bin. A segment says more about those that can be weighed.
internal spec fn suits(bin: Int, truck: Reading) -> Bool {
  if bin == incomplete_bin { return not has_every_value(truck) }
  if bin == impossible_bin {
    return has_every_value(truck) and not (fewest_axles <= truck.loads.size <= most_axles)
  }

  bin < most_bins
}

// Notes on the page that a truck has just gone into a bin, and empties the bin if that filled it.
inline fn note_truck(
  edit page: Page,
  edit bins: Bins,
  bin: Bin,
  capacity: Size,
  before: ProofOnly<List<List<Reading>>>,
  truck: ProofOnly<Reading>,
) {
  proved require is_open(page, before), page.has_room(), page.segments.size <= bins.end
  proved require bins.trucks == before.with_item_at(bin, before[bin] + [truck])
  proved require every other in first_usual_bin..most_bins {
    before[other].size < capacity_for(axles_in(other))
  }

  proved require capacity == capacity_for(axles_in(bin))
  claim is_open(page, bins.trucks) and page.segments.size <= bins.end and bins.have_room()
  claim trucks_of(page.arrivals) == trucks_of(old page.arrivals) + [truck]
  claim page.marks.size == old page.marks.size and bins.end == old bins.end
  claim never panics

  proof {
    truck_can_wait(page.segments_from(bin), before[bin], in_bin(page.arrivals, bin), bin, truck)
  }

  page.add_truck(bin, truck)
  if bins.is_full(bin, capacity) { empty_bin(edit page, edit bins, bin, capacity) }
}

fn empty_bin(edit page: Page, edit bins: Bins, bin: Bin, size: Size) {
  proved require is_open_in(page, bin, bins.trucks[bin]), page.segments.size <= bins.end
  proved require 0 < size <= capacity_for(axles_in(bin)), size == bins.trucks[bin].size
  claim if size == capacity_for(axles_in(bin)) {
    is_open_in(page, bin, [])
  } else {
    is_closed_in(page, bin)
  }

  claim bins.trucks == (old bins.trucks).with_item_at(bin, [])
    and page.segments.size <= bins.end == old bins.end
  claim page.arrivals == old page.arrivals and page.marks.size == old page.marks.size
  claim every other in 0..bin_limit {
    other == bin or identical(page.segments_from(other), (old page).segments_from(other))
  }

  claim never panics

  segment = bins.empty(bin, size)
  proof segment_can_be_filed(page.segments_from(bin), segment, in_bin(page.arrivals, bin), bin)
  page.add_segment(bin, segment)
}

// Notes how far each bin has got.
fn OpenPage.mark(edit self) {
  proved require @page.size() == (@page.marks.size + 1) * mark_spacing < page_size
  claim @page.arrivals == old @page.arrivals and @page.has_room() and @bins.end == old @bins.end
  claim never panics

  prove every bin in first_usual_bin..most_bins {
    trucks_in(@page.segments_from(bin)).size + @bins.trucks[bin].size
      == count_in(@page.arrivals, bin)
  } by {
    unfold is_filed(
      @page.segments_from(bin),
      @bins.trucks[bin],
      in_bin(@page.arrivals, bin),
      bin,
      true,
    )
  }

  prove every bin in most_bins..bin_limit { count_in(@page.arrivals, bin) == 0 }

  @page.mark(
    List.filled_by(
      @bins.end,
      bin => u16(if bin < first_usual_bin { 0 } else { @bins.size_of(bin) }),
    )
  )
}

// Empties the bins into the page, and returns it to start a new one.
fn OpenPage.close(edit self) -> Page {
  claim is_closed(result) and result.arrivals == old @page.arrivals
  claim @page.arrivals.size == 0 and result.segments.size <= @bins.end == old @bins.end
  claim never panics

  for bin in first_usual_bin..@bins.end {
    invariant is_sorted_out(@page) and @page.arrivals == old @page.arrivals
    invariant @page.segments.size <= @bins.end == old @bins.end and @bins.have_room()
    invariant every done in first_usual_bin..bin {
      is_closed_in(@page, done) and @bins.trucks[done].size == 0
    }

    invariant every later in bin..most_bins { is_open_in(@page, later, @bins.trucks[later]) }

    size = @bins.size_of(bin)
    if size > 0 { empty_bin(edit @page, edit @bins, bin, size) }
  }

  next = Page(room: page_size)
  replace(edit @page, next)
}

internal fn Traffic.page_count(self) -> Size {
  claim result == (@readings.size + page_size - 1) / page_size

  @size().ceil_div(page_size)
}

internal fn Traffic.page(self, number: Size) -> read Page {
  if number < @full_pages.size { @full_pages[number] } else { @last.page }
}

internal proof fn page_has_its_readings(traffic: Traffic, number: Size) {
  require number < traffic.page_count()

  spec arrivals = traffic.page(number).arrivals

  claim trucks_of(arrivals)
    == traffic.readings[number * page_size..min((number + 1) * page_size, traffic.readings.size)]
  claim sets_apart_the_unweighable(arrivals)

  bin_suits_its_trucks(arrivals, incomplete_bin)
}

internal spec fn sets_apart_the_unweighable(arrivals: [Arrival]) -> Bool {
  every truck in in_bin(arrivals, incomplete_bin) { suits(incomplete_bin, truck) }
    and every truck in in_bin(arrivals, impossible_bin) { suits(impossible_bin, truck) }
}

internal data Binned { bin: Bin, segment: read Segment }

// Passes `visit` all of a page's segments, each with the number of its bin. They go bin by bin, and
// in the order that the trucks came. For the last page, that includes the trucks still in the bins.
internal inline fn Traffic.with_segments(self, page: Size, visit: fn([Binned])) {
  waiting = @pack_waiting(page)
  visit(@list_segments(page, waiting))
}

fn Traffic.pack_waiting(self, page: Size) -> List<(Bin, Segment)> {
  claim @has_waiting(page, result, @last.bins.end)
  claim never panics

  var waiting = List<(Bin, Segment)>()
  if page != @full_pages.size { return waiting }
  for bin in first_usual_bin..@last.bins.end {
    size = @last.bins.size_of(bin)
    if size > 0 { waiting.push((bin, @last.bins.segment_of(bin, size))) }
  }

  waiting
}

fn Traffic.list_segments(self, page: Size, waiting: [(Bin, Segment)]) -> List<Binned> {
  require page <= @full_pages.size
  proved require @has_waiting(page, waiting, @last.bins.end)

  spec arrivals = @page(page).arrivals

  claim is_listing(arrivals, result)
  claim never panics

  var segments = List<Binned>(), next: Size = 0
  proof unfold are_in_place(arrivals, segments)
  for bin in first_usual_bin..@last.bins.end {
    invariant are_in_place(arrivals, segments)
      and listed(arrivals, segments) == by_bin(arrivals, bin)
    invariant next <= waiting.size and every at, pair in waiting { (pair.0 < bin) == (at < next) }

    proof bin_is_filed(self, page, bin)
    filed = @page(page).segments_from(bin)
    for at, segment in filed {
      invariant are_in_place(arrivals, segments)
      invariant listed(arrivals, segments) == by_bin(arrivals, bin) + trucks_in(filed[..at])

      prove trucks_in(filed[..at + 1]) == trucks_in(filed[..at]) + segment.trucks
      prove trucks_in(filed[..at + 1]).size <= trucks_in(filed).size
      proof segment_can_be_listed(arrivals, segments, Binned { bin, segment })
      segment.prefetch_spans()
      segments.push(Binned { bin, segment })
    }

    if next < waiting.size and waiting[next].0 == bin {
      proof segment_can_be_listed(arrivals, segments, Binned { bin, segment: waiting[next].1 })
      segments.push(Binned { bin, segment: waiting[next].1 })
      next += 1
    }
  }

  proof unused_bins_are_empty(self, page, bin_limit)
  segments
}

// Whether the segments hold all of a page's trucks that can be weighed, bin by bin.
internal spec fn is_listing(arrivals: [Arrival], segments: [Binned]) -> Bool {
  listed(arrivals, segments) == by_bin(arrivals, bin_limit) and are_in_place(arrivals, segments)
}

// The page's trucks that can't be weighed, and then those in the segments.
internal spec fn listed(arrivals: [Arrival], segments: [Binned]) -> [Reading] {
  claim result.size >= segments.size

  if segments.size == 0 { return by_bin(arrivals, first_usual_bin) }
  listed(arrivals, segments[..segments.size - 1]) + segments[segments.size - 1].segment.trucks
}

internal spec fn are_in_place(arrivals: [Arrival], segments: [Binned]) -> Bool {
  opaque

  every at, binned in segments {
    is_in_place(arrivals, listed(arrivals, segments[..at]).size, binned)
  }
}

// Whether a segment that's listed from `place` on is among the trucks of its own bin.
internal spec fn is_in_place(arrivals: [Arrival], place: Int, binned: Binned) -> Bool {
  by_bin(arrivals, binned.bin).size <= place
    and place + binned.segment.size <= by_bin(arrivals, binned.bin + 1).size
}

// What's needed to correct one truck's loads, as it's stored.
internal data Stored { speed: u16, temperature: u16, loads: List<u16> }

inline fn Stored.new(axles: AxleCount, value_in: fn(Size) -> u16) -> Stored {
  Stored {
    speed: value_in(speed_column),
    temperature: value_in(temperature_column),
    loads: List.filled_by(axles, axle => value_in(load_column(axle))),
  }
}

// Whether the truck has a complete reading and a possible number of axles.
internal spec fn Traffic.has_stored(self, truck: Size) -> Bool {
  truck < @readings.size
    and has_every_value(@readings[truck])
    and fewest_axles <= @readings[truck].loads.size <= most_axles
}

internal fn Traffic.stored(self, truck: Size) -> Stored {
  proved require @has_stored(truck)

  spec reading = @readings[truck]

  claim result.speed == cell_of(reading, speed_column)
    and result.temperature == cell_of(reading, temperature_column)
  claim result.loads.size == reading.loads.size
  claim every axle, load in result.loads { load == cell_of(reading, 2 * axle + 2) }
  claim never panics

  @look_up(truck, (axles, value_in) => Stored(axles, value_in))
}

internal fn Traffic.spacings(self, truck: Size) -> List<u16> {
  proved require @has_stored(truck)
  claim result.size == @readings[truck].spacings.size
  claim every gap, spacing in result { spacing == cell_of(@readings[truck], 2 * gap + 3) }
  claim never panics

  @look_up(
    truck,
    (axles, value_in) => List.filled_by(axles - 1, gap => value_in(spacing_column(gap + 1))),
  )
}

// Passes `visit` a truck's number of axles, and a way to read each of its columns.
inline fn Traffic.look_up<T>(self, truck: Size, visit: fn(AxleCount, fn(Size) -> u16) -> T) -> T {
  proved require @has_stored(truck)

  spec reading = @readings[truck]

  number = truck / page_size
  page = @page(number)
  proof { page_is_filed(self, number) }

  prove page.arrivals[truck % page_size].truck == reading
  (bin, earlier) = page.locate(truck % page_size)
  proof {
    truck_is_in_its_bin(page.arrivals, truck % page_size)
    filed_truck_is_found(
      page.segments_from(bin),
      @waiting_in(number, bin),
      in_bin(page.arrivals, bin),
      bin,
      number == @full_pages.size,
      earlier,
    )
    bin_has_like_trucks(@last.bins, bin)
    unfold has_axles(reading, axles_in(bin))
  }

  axles = axles_in(bin)
  slot = earlier % capacity_for(axles)
  if page.segments_from(bin).get(earlier / capacity_for(axles)) is some(segment) {
    return visit(axles, column => segment.value(column, slot))
  }

  visit(axles, column => @last.bins.value(bin, column, slot))
}
