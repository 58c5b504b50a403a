// Holds trucks in the layout that vector code wants: those with the same number of axles lie side
// by side, with a column for each value, so a short truck never waits for a long one.

import ./reading { AxleCount }

// This many trucks can be weighed in the L1 cache, and a bit for each fills one 64-byte vector.
internal const segment_capacity = 512

// The number of 16-bit values in a vector.
internal const row_size = 32

// A truck's place in its segment.
internal type Slot = Int where 0 <= it < segment_capacity
internal type TruckCount = Int where 0 <= it <= segment_capacity

// One value of each truck in a segment.
internal type Column = [u16; segment_capacity]

// After the speed and the temperature come the loads and spacings in turn, from front to back.
internal const speed_column = 0
internal const temperature_column = 1

internal inline fn load_column(axle: Size) -> Size { 2 * axle + 2 }

// The spacing between this axle and the one in front of it.
internal inline fn spacing_column(axle: Size) -> Size { 2 * axle + 1 }

internal inline fn column_count(axles: Size) -> Size { 2 * axles + 1 }

// Temperatures are stored as their distance above this.
internal const lowest_temperature = -60

// The values from `low` to `high`, with both ends. It's empty if `low` is above `high`.
internal data Span { low: u16, high: u16 }

internal type Segment {
  internal readonly axles: AxleCount,
  internal readonly size: TruckCount,
  internal readonly spans: List<Span>,  // The least and greatest value in each column.
  cells: List<u16>,
}

// Takes `size` trucks from `cells`, whose columns start `stride` apart.
internal simd fn Segment.new(
  axles: AxleCount,
  size: TruckCount,
  cells: [u16],
  stride: Size,
) -> Segment {
  var kept = List<u16>()
  kept.reserve_exact(column_count(axles) * size)
  for column in 0..column_count(axles) { kept.extend(cells[column * stride..][..size]) }
  spans = List.filled_by(column_count(axles), column => {
    var low = u16.max_value(), high = u16(0)
    for value in kept.chunk(column, size) { (low, high) = (min(low, value), max(high, value)) }
    Span { low, high }
  })

  Segment { axles, size, spans, cells: kept }
}

// Reads one column. Past the last truck, `values` may be left with anything.
internal fn Segment.unpack(self, column: Size, edit values: Column) {
  values[..@size].copy_from(@cells.chunk(column, @size))
}

internal fn Segment.value(self, column: Size, slot: Slot) -> u16 { @cells[column * @size + slot] }
