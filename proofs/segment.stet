// Why packing a column loses nothing.

part of segment

// The `width` bits of one lane that start at `bit`, counting through the rows in turn.
spec fn field_at(rows: [Row], bit: Int, lane: Int, width: Int) -> Int {
  opaque

  if not (0 < width <= 16 and 0 <= bit and bit + width <= 16 * rows.size and 0 <= lane < row_size) {
    return 0
  }

  bits_in(rows[bit / 16][lane], rows[(bit + width - 1) / 16][lane], bit % 16, mask_of(width))
}

// Whether the rows from `start` on hold these values.
spec fn is_packed(rows: [Row], start: Int, low: Int, width: Int, values: [u16]) -> Bool {
  0 <= start
    and 16 * start + (values.size + 31) / 32 * width <= 16 * rows.size
    and every slot in 0..values.size {
      values[slot] == low + field_at(rows, 16 * start + slot / 32 * width, slot % 32, width)
    }
}

spec fn is_column(rows: [Row], start: Int, span: Span, values: [u16]) -> Bool {
  opaque

  span.has_all(values) and is_packed(rows, start, span.low, span.width(), values)
}

proof fn more_rows_keep_column(rows: [Row], more: [Row], start: Int, span: Span, values: [u16]) {
  require is_column(rows, start, span, values), rows.is_prefix_of(more)
  claim is_column(more, start, span, values)
}

// A lane's open word once a distance is added above its `used` bits.
spec fn joined(open: u16, distance: u16, used: masks.Lane16) -> u16 { open | (distance <<% used) }

// The part of that distance that didn't fit.
spec fn carried(distance: u16, used: masks.Lane16) -> u16 { (distance >> 1) >> (15 - used) }

proof fn joining_keeps_bits(
  first: u16,
  open: u16,
  distance: u16,
  used: masks.Lane16,
  shift: masks.Lane16,
  width: Width,
) {
  spec after = joined(open, distance, used)
  spec mask = mask_of(width)

  claim if shift + width <= used {
    bits_in(after, after, shift, mask) == bits_in(open, open, shift, mask)
  } by bits

  claim if shift + width <= used + 16 {
    bits_in(first, after, shift, mask) == bits_in(first, open, shift, mask)
  } by bits
}

proof fn joined_bits_read_back(open: u16, distance: u16, used: masks.Lane16, width: Width) {
  require open <= mask_of(used), distance <= mask_of(width)

  spec after = joined(open, distance, used)
  spec rest = carried(distance, used)

  claim if used + width <= 16 { bits_in(after, after, used, mask_of(width)) == distance } by bits
  claim bits_in(after, rest, used, mask_of(width)) == distance by bits
  claim if used + width < 16 { after <= mask_of(used + width) } by bits
  claim if used + width >= 16 { rest <= mask_of(used + width - 16) } by bits
}

// Whether `after` is `before` with one more distance in a lane. The last row of each is still open.
spec fn is_one_more(
  before: [Row],
  after: [Row],
  lane: masks.Lane32,
  distance: u16,
  used: masks.Lane16,
  width: Width,
) -> Bool {
  last = before.size - 1
  last >= 0
    and after.size == before.size + Int(used + width >= 16)
    and every row in 0..last { after[row][lane] == before[row][lane] }
    and after[last][lane] == joined(before[last][lane], distance, used)
    and (used + width < 16 or after[last + 1][lane] == carried(distance, used))
}

proof fn earlier_field_is_kept(
  before: [Row],
  after: [Row],
  lane: masks.Lane32,
  distance: u16,
  used: masks.Lane16,
  width: Width,
  bit: Int,
) {
  require is_one_more(before, after, lane, distance, used, width)
  require 0 <= bit, bit + width <= 16 * (before.size - 1) + used
  claim field_at(after, bit, lane, width) == field_at(before, bit, lane, width)

  if width > 0 {
    last = before.size - 1
    joining_keeps_bits(before[bit / 16][lane], before[last][lane], distance, used, bit % 16, width)
  }
}

proof fn new_field_reads_back(
  before: [Row],
  after: [Row],
  lane: masks.Lane32,
  distance: u16,
  used: masks.Lane16,
  width: Width,
) {
  require is_one_more(before, after, lane, distance, used, width)
  require before[before.size - 1][lane] <= mask_of(used), distance <= mask_of(width)
  claim field_at(after, 16 * (before.size - 1) + used, lane, width) == distance
  claim after[after.size - 1][lane] <= mask_of((used + width) % 16)

  joined_bits_read_back(before[before.size - 1][lane], distance, used, width)
}

spec fn Span.has_all(self, values: [u16]) -> Bool {
  every value in values { @low <= value <= @high }
}

// The number of rows that columns with these spans take.
spec fn rows_for(size: TruckCount, spans: [Span]) -> Int {
  claim 0 <= result <= 16 * spans.size

  spans.sum(span => span.rows_for(size))
}

spec fn Span.rows_for(self, size: TruckCount) -> Int {
  claim 0 <= result <= 16

  packed_rows(size, @width())
}

proof fn row_is_packed(
  before: [Row],
  after: [Row],
  distances: Row,
  used: masks.Lane16,
  span: Span,
  values: [u16],
  start: Int,
  number: Int,
) {
  require span.has_all(values), 0 <= start, 0 <= number * 32 < values.size

  spec width = span.width()

  require before.size > 0, 16 * (before.size - 1) + used == 16 * start + number * width
  require every k in 0..32 { is_one_more(before, after, k, distances[k], used, width) }
  require every k in 0..32 { before[before.size - 1][k] <= mask_of(used) }
  require every k in 0..min(32, values.size - number * 32) {
    distances[k] == values[number * 32 + k] - span.low
  }

  require every slot in 0..number * 32 {
    values[slot] == span.low + field_at(before, 16 * start + slot / 32 * width, slot % 32, width)
  }

  claim every slot in 0..min(values.size, (number + 1) * 32) {
    values[slot] == span.low + field_at(after, 16 * start + slot / 32 * width, slot % 32, width)
  } by {
    if slot / 32 < number {
      earlier_field_is_kept(
        before,
        after,
        slot % 32,
        distances[slot % 32],
        used,
        width,
        16 * start + slot / 32 * width,
      )
    } else {
      new_field_reads_back(before, after, slot % 32, distances[slot % 32], used, width)
    }
  }

  claim every k in 0..min(32, values.size - number * 32) {
    after.size > 0 and after[after.size - 1][k] <= mask_of((used + width) % 16)
  } by {
    new_field_reads_back(before, after, k, distances[k], used, width)
  }
}

// An open row with no bits in use can be left off.
proof fn column_is_packed(with_open: [Row], rows: [Row], span: Span, values: [u16], start: Int) {
  require span.has_all(values), rows.is_prefix_of(with_open), 0 <= start

  spec width = span.width()

  require 16 * start + (values.size + 31) / 32 * width <= 16 * rows.size
  require is_packed(with_open, start, span.low, width, values)

  claim is_column(rows, start, span, values)
}

proof fn row_reads_back(segment: Segment, column: Size, number: Size) {
  require column < segment.spans.size, number * 32 < segment.size

  spec span = segment.spans[column]
  spec start = segment.starts[column]
  spec width = span.width()
  spec bit = number * width
  spec rows = segment.rows[start..]

  require width > 0, start <= segment.rows.size

  claim 0 <= bit and bit + width <= 16 * rows.size
  claim every k in 0..min(32, segment.size - number * 32) {
    cell_of(segment.trucks[number * 32 + k], column)
      == span.low
        + bits_in(rows[bit / 16][k], rows[(bit + width - 1) / 16][k], bit % 16, mask_of(width))
  }
}
