// Holds trucks in the layout that vector code wants: those with the same number of axles lie side
// by side, with a column for each value, so a short truck never waits for a long one.

part proofs/segment

import masks
import ./reading { AxleCount, Reading, has_every_value }

// This many trucks can be weighed in the L1 cache, and a bit for each fills one 64-byte vector.
internal const segment_capacity = 512

// The number of 16-bit values in a vector.
internal const row_size = 32

// A truck's place in its segment.
internal type Slot = Int where 0 <= it < segment_capacity
internal type TruckCount = Int where 0 <= it <= segment_capacity

// One value of each truck in a segment.
internal type Column = [u16; segment_capacity]

// After the speed and the temperature come the loads and spacings in turn, from front to back.
internal const speed_column = 0
internal const temperature_column = 1

internal inline fn load_column(axle: Size) -> Size { 2 * axle + 2 }

// The spacing between this axle and the one in front of it.
internal inline fn spacing_column(axle: Size) -> Size { 2 * axle + 1 }

internal inline fn is_spacing(column: Size) -> Bool {
  column > temperature_column and column % 2 == 1
}

internal inline fn column_count(axles: Size) -> Size { 2 * axles + 1 }

// Temperatures are stored as their distance above this.
internal const lowest_temperature = -60

// What a column holds for a truck. A value that doesn't fit is stored as the largest that does.
internal spec fn cell_of(truck: Reading, column: Int) -> u16 {
  opaque

  value = match column {
    0 => truck.speed else 0
    1 => (truck.temperature else 0) - lowest_temperature
    else => value_at(if column % 2 == 0 { truck.loads } else { truck.spacings }, column / 2 - 1)
  }

  if 0 <= value <= 65_535 { u16(value) } else { 65_535 }
}

spec fn value_at(values: [Int?], at: Int) -> Int {
  if 0 <= at < values.size { values[at] else 0 } else { 0 }
}

internal spec fn column_of(trucks: [Reading], column: Int) -> [u16] {
  trucks.map(truck => cell_of(truck, column))
}

// Whether the reading is complete, and has this many axles.
internal spec fn has_axles(truck: Reading, axles: Int) -> Bool {
  opaque

  has_every_value(truck) and truck.loads.size == axles
}

// The values from `low` to `high`, with both ends.
internal data Span { low: u16, high: u16 } where low <= high

// The number of bits that a value's distance above `low` can take.
type Width = Int where 0 <= it <= 16

inline fn Span.width(self) -> Width {
  claim @high - @low <= mask_of(result)

  (@high - @low).bit_width()
}

type Row = [u16; row_size]

// A column keeps only each value's distance above its least, in as few bits as they all fit. Each
// lane is packed by itself, so trucks 0, 32, 64 and so on are in the first lane of one row after
// another, and a whole row is unpacked with the same shifts.
internal type Segment {
  internal readonly axles: AxleCount,
  internal readonly size: TruckCount,
  internal readonly spans: List<Span>,  // The least and greatest value in each column.
  starts: List<u16>,                    // Each column's first row.
  rows: List<Row>,
  internal readonly trucks: ProofOnly<List<Reading>>,
}
  claim @trucks.size == @size and @size > 0
  claim every truck in @trucks { has_axles(truck, @axles) }
  claim @spans.size == 2 * @axles + 1 and @starts.size == @spans.size
  claim @rows.size <= 16 * @spans.size
  claim every column in 0..@spans.size {
    is_column(@rows, @starts[column], @spans[column], column_of(@trucks, column))
  }

internal spec fn Segment.trucks_before(self, slot: Int) -> [Reading] {
  @trucks[..max(0, min(slot, @size))]
}

internal proof fn span_has_cell(segment: Segment, column: Int, slot: Int) {
  require 0 <= column < segment.spans.size, 0 <= slot < segment.size
  claim segment.spans[column].low
    <= cell_of(segment.trucks[slot], column)
    <= segment.spans[column].high
}

// Takes `size` trucks from `cells`, whose columns start `stride` apart and are whole rows long.
internal simd fn Segment.new(
  axles: AxleCount,
  size: TruckCount,
  cells: [u16],
  stride: Size,
  trucks: ProofOnly<List<Reading>>,
) -> Segment {
  require size > 0
  proved require size.ceil_div(row_size) * row_size <= stride,
    column_count(axles) * stride <= cells.size
  proved require trucks.size == size, every truck in trucks { has_axles(truck, axles) }
  proved require every column in 0..column_count(axles) {
    cells.chunk(column, stride)[..size] == column_of(trucks, column)
  }

  claim result.axles == axles and result.size == size and identical(result.trucks, trucks)
  claim never panics

  var spans = List<Span>(), starts = List<u16>(), rows = List<Row>(), row_count = 0
  spans.reserve_exact(column_count(axles))
  starts.reserve_exact(column_count(axles))
  for column in 0..column_count(axles) {
    invariant spans.size == column and starts.size == column
    invariant row_count == rows_for(size, spans) and row_count <= 16 * column
    invariant every done in 0..column { starts[done] == rows_for(size, spans[..done]) }
    invariant every done in 0..column { spans[done].has_all(column_of(trucks, done)) }

    span = span_of(cells.chunk(column, stride), size)
    spans.push(span)
    starts.push(u16(row_count))
    row_count += packed_rows(size, span.width())
  }

  rows.reserve_exact(row_count)
  for row in 0..row_count { rows.prefetch(row) }  // New memory is seldom in the cache.
  for column, span in spans {
    invariant rows.size == rows_for(size, spans[..column])
    invariant every done in 0..column {
      is_column(rows, starts[done], spans[done], column_of(trucks, done))
    }

    spec before = rows
    pack(cells.chunk(column, stride), size, span, edit rows)
    prove every done in 0..column {
      is_column(rows, starts[done], spans[done], column_of(trucks, done))
    } by {
      more_rows_keep_column(before, rows, starts[done], spans[done], column_of(trucks, done))
    }
  }

  Segment { axles, size, spans, starts, rows, trucks }
}

inline fn packed_rows(size: TruckCount, width: Width) -> Size {
  (size.ceil_div(row_size) * width).ceil_div(16)
}

inline fn span_of(values: [u16], size: TruckCount) -> Span {
  proved require size > 0, size.ceil_div(row_size) * row_size <= values.size
  claim result.has_all(values[..size])

  var lows = [values[0]; row_size], highs = copy lows
  for number in 0..size.ceil_div(row_size) {
    invariant every slot in 0..min(size, number * row_size) {
      lows[slot % row_size] <= values[slot] <= highs[slot % row_size]
    }

    at = number * row_size
    row = values[at..at + row_size]
    left = u16(size - at)
    for k in 0..row_size {
      lows[k] = if u16(k) < left { min(lows[k], row[k]) } else { lows[k] }
      highs[k] = if u16(k) < left { max(highs[k], row[k]) } else { highs[k] }
    }
  }

  var low = u16.max_value(), high = u16(0)
  for k in 0..row_size { low = min(low, lows[k]) }
  for k in 0..row_size { high = max(high, highs[k]) }
  Span { low, high }
}

// What's past the last truck may be outside the span, but it comes last in its lane, and so spoils
// no other value. A shift by `16 - used` takes two steps, since it may be by the whole 16 bits.
inline fn pack(values: [u16], size: TruckCount, span: Span, edit packed: List<Row>) {
  proved require size.ceil_div(row_size) * row_size <= values.size, span.has_all(values[..size])
  claim (old packed).is_prefix_of(packed)
  claim packed.size == old packed.size + rows_for(size, [span])
  claim is_column(packed, old packed.size, span, values[..size])

  spec start = packed.size
  width = span.width()

  var open = [u16(0); row_size], used: masks.Lane16 = 0
  for number in 0..size.ceil_div(row_size) {
    // Each lane has `number` distances so far.
    invariant 16 * packed.size + used == 16 * start + number * width

    // They read back from the rows and the open one.
    invariant every slot in 0..min(size, number * row_size) {
      values[slot]
        == span.low + field_at(packed + [open], 16 * start + slot / 32 * width, slot % 32, width)
    }

    invariant number * row_size > size or every k in 0..row_size { open[k] <= mask_of(used) }

    spec before = packed + [open]
    row = values[number * row_size..(number + 1) * row_size]

    var distances = [u16(0); row_size]
    for k in 0..row_size { distances[k] = row[k] -% span.low }
    for k in 0..row_size { open[k] |= distances[k] <<% used }
    if used + width >= 16 {
      packed.push(open)
      for k in 0..row_size { open[k] = (distances[k] >> 1) >> (15 - used) }
    }

    proof row_is_packed(
      before,
      packed + [open],
      distances,
      used,
      span,
      values[..size],
      start,
      number,
    )
    used = (used + width) % 16
  }

  spec with_open = packed + [open]
  if used > 0 { packed.push(open) }
  proof column_is_packed(with_open, packed, span, values[..size], start)
}

// Reads one column. Past the last truck, `values` may be left with anything.
internal simd fn Segment.unpack(self, column: Size, edit values: Column) {
  proved require column < @spans.size
  claim every slot in 0..@size { values[slot] == cell_of(@trucks[slot], column) }
  claim never panics

  span = @spans[column]
  width = span.width()
  if width == 0 {
    values.fill(span.low)
    return
  }

  rows = @rows[@starts[column]..]
  mask = mask_of(width)
  for number in 0..@size.ceil_div(row_size) {
    proof row_reads_back(self, column, number)
    bit = number * width
    (first, last) = (rows[bit >> 4], rows[(bit + width - 1) >> 4])
    for k in 0..row_size {
      values[number * row_size + k] = span.low +% bits_in(first[k], last[k], bit & 15, mask)
    }
  }
}

internal inline fn Segment.value(self, column: Size, slot: Slot) -> u16 {
  proved require column < @spans.size, slot < @size
  claim result == cell_of(@trucks[slot], column)
  claim never panics

  span = @spans[column]
  width = span.width()
  if width == 0 { return span.low }

  rows = @rows[@starts[column]..]
  proof row_reads_back(self, column, slot / row_size)
  (bit, lane) = (slot / row_size * width, slot % row_size)
  span.low
    + bits_in(rows[bit / 16][lane], rows[(bit + width - 1) / 16][lane], bit % 16, mask_of(width))
}

// The bits under `mask` that start at bit `shift` of `first`, and run on into `last` if they have
// to.
inline fn bits_in(first: u16, last: u16, shift: masks.Lane16, mask: u16) -> u16 {
  ((first >> shift) | ((last <<% 1) <<% (15 - shift))) & mask
}

inline fn mask_of(width: Width) -> u16 { u16((1 << width) - 1) }

// Starts to load what's needed to tell whether the segment has to be weighed.
internal inline fn Segment.prefetch_spans(self) {
  @spans.prefetch(0)
  @spans.prefetch(@spans.size - 1)
  @starts.prefetch(0)
}

// Starts to load one of `parts` equal parts of the segment's values.
internal inline fn Segment.prefetch_part(self, part: Size, parts: Size) {
  part_size = @rows.size.ceil_div(parts)
  for row in part * part_size..(part + 1) * part_size { @rows.prefetch(row) }
}
