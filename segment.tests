import random

test "a segment gives back its values, at every width" {
  width = each(0..=16)
  size = each(1, 31, 32, 33, 300, 511, 512)

  // The cells past the last truck are left over from others.
  var rng = random.new(u64(width)), cells = List<u16>()
  for _ in 0..column_count(2) {
    low = rng.between(0, 65_536 - (1 << width))
    for slot in 0..segment_capacity {
      cells.push(u16(if slot < size { low + rng.below(1 << width) } else { rng.below(65_536) }))
    }
  }

  // Only proofs read the list of trucks, so these cells needn't come from any.
  segment = Segment(2, size, cells, segment_capacity, proof_only([]))
  for column in 0..column_count(2) {
    expected = cells.chunk(column, segment_capacity)[..size]

    var values: Column = [0; segment_capacity]
    segment.unpack(column, edit values)
    expect values[..size] == expected
    for slot, value in expected { expect segment.value(column, slot) == value }
    expect expected.min() == segment.spans[column].low
      and expected.max() == segment.spans[column].high
  }
}
