// Gathers readings into segments. Each truck goes into a bin with others like it, and a bin that's
// full becomes a segment.

import ./page { BinNumber, Page, impossible_bin, incomplete_bin, mark_spacing, page_size }
import ./reading { AxleCount, Plausible, Reading, fewest_axles, measured, most_axles }
import ./segment {
  Segment, Slot, column_count, load_column, lowest_temperature, row_size, segment_capacity,
  spacing_column, speed_column, temperature_column,
}

// Nearly every truck has at most this many axles.
const most_usual_axles = 9

// Longer trucks get small bins, so that a few with hundreds of axles don't take megabytes.
inline fn capacity_for(axles: AxleCount) -> Size {
  if axles <= most_usual_axles { segment_capacity } else { 2 * row_size }
}

// The extra row keeps a bin's columns from competing for the same sets in the cache.
inline fn stride_for(axles: AxleCount) -> Size { capacity_for(axles) + row_size }

// Trucks are copied as if they had 5 or 9 axles, so shorter ones need spare columns.
const most_short_axles = 5

inline fn cells_for(axles: AxleCount) -> Size {
  copied = if axles <= most_short_axles { most_short_axles } else { max(axles, most_usual_axles) }
  column_count(copied) * stride_for(axles)
}

// A bin gets its cells when it's first used. They start at a multiple of `segment_capacity`, so one
// number, its cursor, says both where they are and how many trucks they hold.
const unused = u32.max_value()

// Usual trucks are also binned by weight, so that light ones fill segments of their own, which
// seldom need to be weighed. The heavier of the second axle and the last is a quick guide to it,
// and is counted in bands of this many pounds. A truck's band never changes its answers.
const band_width = 2_048
const bands = 16

// A truck with a value above these goes in the last band, so that wild values seldom widen the
// other segments' spans.
const top_load = bands * band_width - 1
const ordinary = Plausible {}

const most_bins = first_long_bin + most_axles - most_usual_axles
const first_usual_bin = impossible_bin + 1
const first_long_bin = first_usual_bin + (most_usual_axles + 1 - fewest_axles) * bands

inline fn bin_for(axles: AxleCount, load: Size) -> BinNumber {
  require load <= top_load

  if axles > most_usual_axles { return first_long_bin + axles - (most_usual_axles + 1) }
  first_usual_bin + (axles - fewest_axles) * bands + load / band_width
}

fn axles_in(bin: BinNumber) -> AxleCount {
  if bin >= first_long_bin { return most_usual_axles + 1 + bin - first_long_bin }
  fewest_axles + (bin - first_usual_bin) / bands
}

// A batch of readings, in the order that they were added. They're kept uncorrected, so the same
// traffic can be tried with any station's settings.
pub type Traffic {
  full_pages: List<Page> = [],
  last_page: Page = Page(),  // The rest of its trucks are in the bins.
  cells: List<u16> = [],     // The bins' columns.
  cursors: [u32; most_bins] = [unused; most_bins],
  bin_count: Size = 0,  // The bins from this one on are all unused.
}

pub fn Traffic.new() -> Traffic { Traffic {} }

pub fn Traffic.of(readings: [Reading]) -> Traffic {
  var traffic = Traffic {}
  for reading in readings { traffic.add(reading) }
  traffic
}

// The number of trucks.
pub fn Traffic.size(self) -> Size { @full_pages.size * page_size + @last_page.size() }

// Adds a truck. No reading is refused, since a bad one is a truck to call in.
pub fn Traffic.add(edit self, reading: Reading) {
  // Lists that were made in turn tend to lie side by side, so this often loads a later reading's.
  reading.loads.prefetch(128)
  reading.spacings.prefetch(128)

  is_added = if reading.loads.size <= most_short_axles {
    @add_usual(reading, fewest_axles, most_short_axles)
  } else {
    @add_usual(reading, most_short_axles + 1, most_usual_axles)
  }

  if not is_added { @add_any(reading) }
  if @last_page.size() % mark_spacing == 0 { @mark() }
}

// Does what `add_any` does for a complete reading of `fewest` to `most` axles with ordinary values,
// and returns false for any other. Trucks come in mixed order, so a loop over just their own axles
// would often be mispredicted. This always copies `most`, and repeats the last to fill them up.
inline fn Traffic.add_usual(
  edit self,
  reading: Reading,
  fewest: AxleCount,
  most: AxleCount,
) -> Bool {
  last = reading.spacings.size
  if reading.loads.size != last + 1 or not (fewest <= last + 1 <= most) { return false }

  second = up_to(top_load, reading.loads[1]) else return false
  rear = up_to(top_load, reading.loads[last]) else return false
  index = bin_for(last + 1, max(second, rear))
  cursor = Int(@cursors[index])
  stride = stride_for(most)
  last_cell = cursor + (column_count(most) - 1) * stride
  if last_cell >= @cells.size { return false }  // The bin is unused.

  // If this gives up part way, the slot is still free, and the next truck overwrites it.
  edit cells = @cells[cursor..last_cell + 1]
  for axle in 0..most {
    source = if axle < fewest { axle } else if axle == most - 1 { last } else { min(axle, last) }
    load = if axle == 1 {
      second
    } else if axle == most - 1 {
      rear
    } else {
      up_to(top_load, reading.loads[source]) else return false
    }

    cells[load_column(axle) * stride] = load
    if axle > 0 {
      spacing = up_to(ordinary.max_spacing, reading.spacings[source - 1]) else return false
      cells[spacing_column(axle) * stride] = spacing
    }
  }

  cells[speed_column * stride] = up_to(ordinary.max_speed, reading.speed) else return false
  degrees = reading.temperature else return false
  if not (lowest_temperature <= degrees <= ordinary.max_temperature) { return false }
  cells[temperature_column * stride] = u16(degrees - lowest_temperature)

  @last_page.add_truck(index)
  @cursors[index] = u32(cursor + 1)
  if (cursor + 1) % segment_capacity == 0 { @empty_bin(index, segment_capacity) }
  true
}

inline fn up_to(top: Int, value: Int?) -> u16? {
  require top <= u16.max_value()

  number = try value
  if 0 <= number <= top { u16(number) } else { none }
}

fn is_ordinary(reading: Reading) -> Bool {
  reading.loads.all(load => up_to(top_load, load) is not none)
    and reading.spacings.all(spacing => up_to(ordinary.max_spacing, spacing) is not none)
    and up_to(ordinary.max_speed, reading.speed) is not none
    and lowest_temperature <= measured(reading.temperature) <= ordinary.max_temperature
}

fn Traffic.add_any(edit self, reading: Reading) {
  if not reading.is_complete() {
    @last_page.add_unweighable(incomplete_bin)
    return
  }

  axles = AxleCount.of(reading.loads.size) else {
    @last_page.add_unweighable(impossible_bin)
    return
  }

  guide = max(measured(reading.loads[1]), measured(reading.loads[axles - 1]))
  index = bin_for(
    axles,
    if axles <= most_usual_axles and is_ordinary(reading) { guide } else { top_load },
  )
  @last_page.add_truck(index)
  if @cursors[index] == unused { @start_bin(index) }

  stride = stride_for(axles)
  edit cells = @cells[@cursors[index]..]
  cells[speed_column * stride] = cell_for(measured(reading.speed))
  cells[temperature_column * stride] = cell_for(measured(reading.temperature), lowest_temperature)
  for axle, load in reading.loads { cells[load_column(axle) * stride] = cell_for(measured(load)) }
  for i, spacing in reading.spacings {
    cells[spacing_column(i + 1) * stride] = cell_for(measured(spacing))
  }

  size = @waiting_in(index) + 1
  @cursors[index] += 1
  if size == capacity_for(axles) { @empty_bin(index, size) }
}

fn Traffic.start_bin(edit self, bin: BinNumber) {
  @cursors[bin] = u32(@cells.size)
  @cells.grow_by(cells_for(axles_in(bin)).round_up(segment_capacity), 0)
  @bin_count = max(@bin_count, bin + 1)
}

// The number of trucks in a bin that isn't full.
fn Traffic.waiting_in(self, bin: BinNumber) -> Slot {
  if @cursors[bin] == unused { 0 } else { @cursors[bin] % segment_capacity }
}

// A value that doesn't fit is stored as the largest that does. No Plausible can include that one,
// so the truck is called in for the same reason as it would be with its true value.
fn cell_for(value: Int, lowest: Int = 0) -> u16 {
  if lowest <= value <= lowest + u16.max_value() { u16(value - lowest) } else { u16.max_value() }
}

fn Traffic.segment_of(self, bin: BinNumber, size: Size) -> Segment {
  axles = axles_in(bin)
  Segment(axles, size, @cells[@cursors[bin] - size..], stride_for(axles), proof_only([]))
}

fn Traffic.empty_bin(edit self, bin: BinNumber, size: Size) {
  @last_page.add_segment(bin, @segment_of(bin, size))
  @cursors[bin] -= u32(size)
}

// Notes how far each bin has got, or starts a new page if this one is full.
fn Traffic.mark(edit self) {
  if @last_page.size() < page_size {
    @last_page.mark(List.filled_by(@bin_count, bin => u16(@waiting_in(bin))))
    return
  }

  for bin in 0..@bin_count {
    if @waiting_in(bin) > 0 { @empty_bin(bin, @waiting_in(bin)) }
  }

  @full_pages.push(replace(edit @last_page, Page(room: page_size)))
}

internal fn Traffic.page_count(self) -> Size { @size().ceil_div(page_size) }

internal fn Traffic.page(self, number: Size) -> read Page {
  if number < @full_pages.size { @full_pages[number] } else { @last_page }
}

// Passes `visit` all of a page's segments, each with the number of its bin. They go bin by bin, and
// in the order that the trucks came. For the last page, that includes the trucks still in the bins.
internal fn Traffic.with_segments(self, page: Size, visit: fn([Binned])) {
  var waiting = List<(BinNumber, Segment)>()
  if page == @full_pages.size {
    for bin in 0..@bin_count {
      if @waiting_in(bin) > 0 { waiting.push((bin, @segment_of(bin, @waiting_in(bin)))) }
    }
  }

  var segments = List<Binned>(), next = 0
  for bin in 0..@bin_count {
    for segment in @page(page).segments_from(bin) {
      segment.prefetch_spans()
      segments.push(Binned { bin, segment })
    }

    if next < waiting.size and waiting[next].0 == bin {
      segments.push(Binned { bin, segment: waiting[next].1 })
      next += 1
    }
  }

  visit(segments)
}

internal data Binned { bin: BinNumber, segment: read Segment }

// What's needed to correct one truck's loads, as it's stored.
internal data Stored { speed: u16, temperature: u16, loads: List<u16> }

inline fn Stored.new(axles: AxleCount, value_in: fn(Size) -> u16) -> Stored {
  Stored {
    speed: value_in(speed_column),
    temperature: value_in(temperature_column),
    loads: List.filled_by(axles, axle => value_in(load_column(axle))),
  }
}

// Looks up a truck that has a complete reading and a possible number of axles.
internal fn Traffic.stored(self, truck: Size) -> Stored {
  page = @page(truck / page_size)
  (bin, earlier) = page.locate(truck % page_size)
  axles = axles_in(bin)
  slot = earlier % capacity_for(axles)
  if page.segments_from(bin).get(earlier / capacity_for(axles)) is some(segment) {
    return Stored(axles, column => segment.value(column, slot))
  }

  cells = @cells[@cursors[bin] - @waiting_in(bin)..]
  Stored(axles, column => cells[column * stride_for(axles) + slot])
}
