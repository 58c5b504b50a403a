// Where trucks wait, with others like them, until there are enough to fill a segment.

part proofs/bins

import ./page { impossible_bin }
import ./reading { AxleCount, Reading, fewest_axles, has_every_value, measured, most_axles }
import ./segment {
  Segment, Slot, cell_of, column_count, column_of, has_axles, load_column, lowest_temperature,
  row_size, segment_capacity, spacing_column, speed_column, temperature_column,
}
import ./station { Plausible }

// Nearly every truck has at most this many axles.
internal const most_usual_axles = 9

// Longer trucks get small bins, so that a few with hundreds of axles don't take megabytes.
internal inline fn capacity_for(axles: AxleCount) -> Size {
  if axles <= most_usual_axles { segment_capacity } else { 2 * row_size }
}

// The extra row keeps a bin's columns from competing for the same sets in the cache.
inline fn stride_for(axles: AxleCount) -> Size { capacity_for(axles) + row_size }

// Trucks are copied as if they had 5 or 9 axles, so shorter ones need spare columns.
internal const most_short_axles = 5

inline fn cells_for(axles: AxleCount) -> Size {
  copied = if axles <= most_short_axles { most_short_axles } else { max(axles, most_usual_axles) }
  column_count(copied) * stride_for(axles)
}

// A bin gets its cells when it's first used. They start at a multiple of `segment_capacity`, so one
// number, its cursor, says both where they are and how many trucks they hold.
const unused = u32.max_value()

// Usual trucks are also binned by weight, so that light ones fill segments of their own, which
// seldom need to be weighed. The heavier of the second axle and the last is a quick guide to it,
// and is counted in bands of this many pounds. A truck's band never changes its answers.
const band_width = 2_048
const bands = 16

// A truck with a value above these goes in the last band, so that wild values seldom widen the
// other segments' spans.
const top_load = bands * band_width - 1
const ordinary = Plausible {}

internal const most_bins = first_long_bin + most_axles - most_usual_axles
internal const first_usual_bin = impossible_bin + 1
const first_long_bin = first_usual_bin + (most_usual_axles + 1 - fewest_axles) * bands

// A bin whose trucks can be weighed.
internal type Bin = Int where first_usual_bin <= it < most_bins

inline fn bin_for(axles: AxleCount, load: Size) -> Bin {
  require load <= top_load
  claim axles_in(result) == axles

  if axles > most_usual_axles { return first_long_bin + axles - (most_usual_axles + 1) }
  first_usual_bin + (axles - fewest_axles) * bands + load / band_width
}

internal fn axles_in(bin: Bin) -> AxleCount {
  if bin >= first_long_bin { return most_usual_axles + 1 + bin - first_long_bin }
  fewest_axles + (bin - first_usual_bin) / bands
}

internal type Bins {
  cells: List<u16> = [],  // The bins' columns.
  cursors: [u32; most_bins] = [unused; most_bins],
  internal readonly end: Size = first_usual_bin,  // The bins from this one on are all unused.
  internal readonly trucks: ProofOnly<List<List<Reading>>> = proof_only(no_trucks(most_bins)),
}
  claim @trucks.size == most_bins and first_usual_bin <= @end <= most_bins
  claim @cells.size % segment_capacity == 0
  claim @cells.size <= most_cells * @cursors.count(cursor => cursor != unused)
  claim every bin in @end..most_bins { @cursors[bin] == unused }
  claim every bin in first_usual_bin..most_bins {
    @cursors[bin] != unused or @trucks[bin].size == 0
  }
  claim is_laid_out(@cells, @cursors, @trucks)

internal fn Bins.new() -> Bins {
  claim every trucks in result.trucks { trucks.size == 0 }

  proof unfold is_laid_out([], [unused; most_bins], no_trucks(most_bins))
  Bins {}
}

internal spec fn Bins.have_room(self) -> Bool {
  every bin in first_usual_bin..most_bins { @trucks[bin].size < capacity_for(axles_in(bin)) }
}

internal spec fn is_usual_range(fewest: Int, most: Int) -> Bool {
  most == most_short_axles or (fewest > most_short_axles and most == most_usual_axles)
}

// Does what `add_any` does for a complete reading of `fewest` to `most` axles with ordinary values,
// and returns none for any other. Trucks come in mixed order, so a loop over just their own axles
// would often be mispredicted. This always copies `most`, and repeats the last to fill them up.
internal inline fn Bins.add_usual(
  edit self,
  reading: Reading,
  fewest: AxleCount,
  most: AxleCount,
) -> Bin? {
  proved require @have_room(), is_usual_range(fewest, most)
  claim result is not none or @trucks == old @trucks
  claim @end == old @end
  claim if result is some(bin) {
    axles_in(bin) <= most
      and @trucks == (old @trucks).with_item_at(bin, (old @trucks)[bin] + [reading])
  }

  claim never panics

  last = reading.spacings.size
  if reading.loads.size != last + 1 or not (fewest <= last + 1 <= most) { return none }

  second = try up_to(top_load, reading.loads[1])
  rear = try up_to(top_load, reading.loads[last])
  bin = bin_for(last + 1, max(second, rear))
  cursor = Int(@cursors[bin])
  last_cell = cursor + (column_count(most) - 1) * stride_for(most)
  if last_cell >= @cells.size { return none }  // The bin is unused.

  // If this gives up part way, the slot is still free, and the next truck overwrites it.
  proof bin_is_laid_out(self, bin)
  is_written = write_usual(edit @cells[cursor..last_cell + 1], reading, fewest, most, second, rear)
  proof free_slot_is_written(old self, @cells, bin, last_cell + 1)
  if not is_written { return none }

  @cursors[bin] = u32(cursor + 1)
  @trucks = proof_only(@trucks.with_item_at(bin, @trucks[bin] + [reading]))
  bin
}

// `cells` starts at the truck's slot. Its second and rear loads have been read already.
inline fn write_usual(
  edit cells: [u16],
  reading: Reading,
  fewest: AxleCount,
  most: AxleCount,
  second: u16,
  rear: u16,
) -> Bool {
  proved require is_usual_range(fewest, most), cells.size == 2 * most * stride_for(most) + 1
  proved require fewest <= reading.loads.size <= most,
    reading.loads.size == reading.spacings.size + 1
  proved require reading.loads[1] == Int(second), reading.loads[reading.spacings.size] == Int(rear)
  claim differ_in_one_slot(old cells, cells, most)
  claim if result {
    has_axles(reading, reading.loads.size) and starts_with_truck(cells, reading.loads.size, reading)
  }

  claim never panics

  last = reading.spacings.size
  stride = stride_for(most)
  for axle in 0..most {
    invariant every done in 0..min(axle, last + 1) {
      reading.loads[done] == Int(cells[(2 * done + 2) * usual_stride])
    }

    invariant every gap in 0..min(axle - 1, last) {
      reading.spacings[gap] == Int(cells[(2 * gap + 3) * usual_stride])
    }

    source = if axle < fewest { axle } else if axle == most - 1 { last } else { min(axle, last) }
    load = if axle == 1 {
      second
    } else if axle == most - 1 {
      rear
    } else {
      up_to(top_load, reading.loads[source]) else return false
    }

    cells[load_column(axle) * stride] = load
    if axle > 0 {
      spacing = up_to(ordinary.max_spacing, reading.spacings[source - 1]) else return false
      cells[spacing_column(axle) * stride] = spacing
    }
  }

  cells[speed_column * stride] = up_to(ordinary.max_speed, reading.speed) else return false
  degrees = reading.temperature else return false
  if not (lowest_temperature <= degrees <= ordinary.max_temperature) { return false }
  cells[temperature_column * stride] = u16(degrees - lowest_temperature)

  true
}

inline fn up_to(top: Int, value: Int?) -> u16? {
  require top <= u16.max_value()

  number = try value
  if 0 <= number <= top { u16(number) } else { none }
}

fn is_ordinary(reading: Reading) -> Bool {
  reading.loads.all(load => up_to(top_load, load) is not none)
    and reading.spacings.all(spacing => up_to(ordinary.max_spacing, spacing) is not none)
    and up_to(ordinary.max_speed, reading.speed) is not none
    and lowest_temperature <= measured(reading.temperature) <= ordinary.max_temperature
}

// Adds a complete reading, and returns its bin.
internal inline fn Bins.add_any(edit self, reading: Reading, axles: AxleCount) -> Bin {
  proved require @have_room(), has_every_value(reading), reading.loads.size == axles
  claim axles_in(result) == axles and @end >= old @end
  claim @trucks == (old @trucks).with_item_at(result, (old @trucks)[result] + [reading])
  claim never panics

  guide = max(measured(reading.loads[1]), measured(reading.loads[axles - 1]))
  bin = bin_for(
    axles,
    if axles <= most_usual_axles and is_ordinary(reading) { guide } else { top_load },
  )
  if @cursors[bin] == unused { @start(bin) }

  spec started = self
  cursor = Int(@cursors[bin])
  last_cell = cursor + (column_count(axles) - 1) * stride_for(axles)
  write_any(edit @cells[cursor..last_cell + 1], reading, axles)
  proof free_slot_is_written(started, @cells, bin, last_cell + 1)
  proof truck_is_added(@cells, @cursors, @trucks, bin, reading, last_cell + 1)
  @cursors[bin] = u32(cursor + 1)
  @trucks = proof_only(@trucks.with_item_at(bin, @trucks[bin] + [reading]))
  bin
}

// `cells` starts at the truck's slot.
inline fn write_any(edit cells: [u16], reading: Reading, axles: AxleCount) {
  proved require has_every_value(reading), reading.loads.size == axles
  proved require cells.size == 2 * axles * stride_for(axles) + 1
  claim differ_in_one_slot(old cells, cells, axles) and starts_with_truck(cells, axles, reading)
  claim never panics

  stride = stride_for(axles)

  cells[speed_column * stride] = cell_for(measured(reading.speed))
  cells[temperature_column * stride] = cell_for(measured(reading.temperature), lowest_temperature)
  for axle, load in reading.loads {
    invariant every column in 0..2 * axle + 2 {
      (column > 1 and column % 2 == 1) or cells[offset(axles, column)] == cell_of(reading, column)
    }

    cells[load_column(axle) * stride] = cell_for(measured(load))
  }

  for i, spacing in reading.spacings {
    invariant every column in 0..2 * axles + 1 {
      (column > 2 * i + 1 and column % 2 == 1)
        or cells[offset(axles, column)] == cell_of(reading, column)
    }

    cells[spacing_column(i + 1) * stride] = cell_for(measured(spacing))
  }
}

// A value that doesn't fit is stored as the largest that does. No Plausible can include that one,
// so the truck is called in for the same reason as it would be with its true value.
fn cell_for(value: Int, lowest: Int = 0) -> u16 {
  if lowest <= value <= lowest + u16.max_value() { u16(value - lowest) } else { u16.max_value() }
}

fn Bins.start(edit self, bin: Bin) {
  proved require @cursors[bin] == unused
  claim @trucks == old @trucks and @cursors[bin] != unused
  claim never panics

  @cursors[bin] = u32(@cells.size)
  @cells.grow_by(cells_for(axles_in(bin)).round_up(segment_capacity), 0)
  @end = max(@end, bin + 1)
}

// The number of trucks in a bin that isn't full.
internal fn Bins.size_of(self, bin: Bin) -> Slot {
  claim result == @trucks[bin].size % segment_capacity

  if @cursors[bin] == unused { 0 } else { @cursors[bin] % segment_capacity }
}

// Whether a bin that has some trucks is full.
internal inline fn Bins.is_full(self, bin: Bin, capacity: Size) -> Bool {
  proved require @trucks[bin].size > 0, capacity == capacity_for(axles_in(bin))
  claim result == (@trucks[bin].size == capacity)

  @cursors[bin] % segment_capacity == capacity % segment_capacity
}

// One value of a truck that's in a bin.
internal inline fn Bins.value(self, bin: Bin, column: Size, slot: Slot) -> u16 {
  proved require slot < @trucks[bin].size < segment_capacity, column < column_count(axles_in(bin))
  claim result == cell_of(@trucks[bin][slot], column)
  claim never panics

  @cells[@cursors[bin] - @size_of(bin) + column * stride_for(axles_in(bin)) + slot]
}

internal proof fn bin_has_like_trucks(bins: Bins, bin: Bin) {
  claim every truck in bins.trucks[bin] { has_axles(truck, axles_in(bin)) }
}

// Packs a bin's trucks, of which there are `size`.
internal fn Bins.segment_of(self, bin: Bin, size: Size) -> Segment {
  proved require size == @trucks[bin].size, size > 0
  claim result.axles == axles_in(bin) and result.trucks == @trucks[bin]
  claim never panics

  axles = axles_in(bin)
  proof bin_is_laid_out(self, bin)
  cells = @cells[@cursors[bin] - size..]
  prove every column in 0..column_count(axles) {
    cells.chunk(column, stride_for(axles))[..size] == column_of(@trucks[bin], column)
  }

  Segment(axles, size, cells, stride_for(axles), proof_only(@trucks[bin]))
}

// Does the same, and leaves the bin empty.
internal fn Bins.empty(edit self, bin: Bin, size: Size) -> Segment {
  proved require size == @trucks[bin].size, size > 0
  claim result.axles == axles_in(bin) and result.trucks == (old @trucks)[bin]
  claim @trucks == (old @trucks).with_item_at(bin, []) and @end == old @end
  claim never panics

  segment = @segment_of(bin, size)

  @cursors[bin] -= u32(size)
  @trucks = proof_only(@trucks.with_item_at(bin, []))
  segment
}
