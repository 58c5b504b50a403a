// Gathers readings into segments. Each truck goes into a bin with others like it, and a bin that's
// full becomes a segment.

import ./bins {
  Bin, Bins, axles_in, capacity_for, first_usual_bin, most_short_axles, most_usual_axles,
}
import ./page { BinNumber, Page, impossible_bin, incomplete_bin, mark_spacing, page_size }
import ./reading { AxleCount, Reading, fewest_axles }
import ./segment { Segment, load_column, segment_capacity, speed_column, temperature_column }

// A batch of readings, in the order that they were added. They're kept uncorrected, so the same
// traffic can be tried with any station's settings.
pub type Traffic {
  full_pages: List<Page> = [],
  last_page: Page = Page(),  // The rest of its trucks are in the bins.
  bins: Bins = Bins(),
}

pub fn Traffic.new() -> Traffic { Traffic {} }

pub fn Traffic.of(readings: [Reading]) -> Traffic {
  var traffic = Traffic {}
  for reading in readings { traffic.add(reading) }
  traffic
}

// The number of trucks.
pub fn Traffic.size(self) -> Size { @full_pages.size * page_size + @last_page.size() }

// Adds a truck. No reading is refused, since a bad one is a truck to call in.
pub fn Traffic.add(edit self, reading: Reading) {
  // Lists that were made in turn tend to lie side by side, so this often loads a later reading's.
  reading.loads.prefetch(128)
  reading.spacings.prefetch(128)

  is_added = if reading.loads.size <= most_short_axles {
    @add_usual(reading, fewest_axles, most_short_axles)
  } else {
    @add_usual(reading, most_short_axles + 1, most_usual_axles)
  }

  if not is_added { @add_any(reading) }
  if @last_page.size() % mark_spacing == 0 { @mark() }
}

inline fn Traffic.add_usual(
  edit self,
  reading: Reading,
  fewest: AxleCount,
  most: AxleCount,
) -> Bool {
  bin = @bins.add_usual(reading, fewest, most) else return false
  @last_page.add_truck(bin, proof_only(reading))
  if @bins.is_full(bin, segment_capacity) { @empty_bin(bin, segment_capacity) }
  true
}

fn Traffic.add_any(edit self, reading: Reading) {
  if not reading.is_complete() {
    @last_page.add_unweighable(incomplete_bin, proof_only(reading))
    return
  }

  axles = AxleCount.of(reading.loads.size) else {
    @last_page.add_unweighable(impossible_bin, proof_only(reading))
    return
  }

  bin = @bins.add_any(reading, axles)
  @last_page.add_truck(bin, proof_only(reading))
  if @bins.is_full(bin, capacity_for(axles)) { @empty_bin(bin, capacity_for(axles)) }
}

fn Traffic.empty_bin(edit self, bin: Bin, size: Size) {
  @last_page.add_segment(bin, @bins.empty(bin, size))
}

// Notes how far each bin has got, or starts a new page if this one is full.
fn Traffic.mark(edit self) {
  if @last_page.size() < page_size {
    @last_page.mark(List.filled_by(@bins.end, bin => if bin < first_usual_bin {
      u16(0)
    } else {
      u16(@bins.size_of(bin))
    }))

    return
  }

  for bin in first_usual_bin..@bins.end {
    if @bins.size_of(bin) > 0 { @empty_bin(bin, @bins.size_of(bin)) }
  }

  @full_pages.push(replace(edit @last_page, Page(room: page_size)))
}

internal fn Traffic.page_count(self) -> Size { @size().ceil_div(page_size) }

internal fn Traffic.page(self, number: Size) -> read Page {
  if number < @full_pages.size { @full_pages[number] } else { @last_page }
}

// Passes `visit` all of a page's segments, each with the number of its bin. They go bin by bin, and
// in the order that the trucks came. For the last page, that includes the trucks still in the bins.
internal fn Traffic.with_segments(self, page: Size, visit: fn([Binned])) {
  var waiting = List<(BinNumber, Segment)>()
  if page == @full_pages.size {
    for bin in first_usual_bin..@bins.end {
      if @bins.size_of(bin) > 0 {
        waiting.push((bin, @bins.segment_of(bin, @bins.size_of(bin))))
      }
    }
  }

  var segments = List<Binned>(), next = 0
  for bin in first_usual_bin..@bins.end {
    for segment in @page(page).segments_from(bin) {
      segment.prefetch_spans()
      segments.push(Binned { bin, segment })
    }

    if next < waiting.size and waiting[next].0 == bin {
      segments.push(Binned { bin, segment: waiting[next].1 })
      next += 1
    }
  }

  visit(segments)
}

internal data Binned { bin: BinNumber, segment: read Segment }

// What's needed to correct one truck's loads, as it's stored.
internal data Stored { speed: u16, temperature: u16, loads: List<u16> }

inline fn Stored.new(axles: AxleCount, value_in: fn(Size) -> u16) -> Stored {
  Stored {
    speed: value_in(speed_column),
    temperature: value_in(temperature_column),
    loads: List.filled_by(axles, axle => value_in(load_column(axle))),
  }
}

// Looks up a truck that has a complete reading and a possible number of axles.
internal fn Traffic.stored(self, truck: Size) -> Stored {
  page = @page(truck / page_size)
  (bin, earlier) = page.locate(truck % page_size)
  axles = axles_in(bin)
  slot = earlier % capacity_for(axles)
  if page.segments_from(bin).get(earlier / capacity_for(axles)) is some(segment) {
    return Stored(axles, column => segment.value(column, slot))
  }

  Stored(axles, column => @bins.value(bin, column, slot))
}
