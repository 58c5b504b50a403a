// Holds many readings in the layout that vector code wants: trucks with the same number of axles
// lie side by side, one in each lane, so a short truck never waits for a long one.

import ./reading { AxleCount, Reading, measured, most_axles }

// The number of trucks in a block, which are weighed at once.
internal const lanes = 16

// A segment is one core's piece of work. It's small enough to be replayed from the L1 cache.
internal const segment_capacity = 1024

// One load, or one spacing, of each truck in a block.
internal type Row = [u16; lanes]

// Speeds and temperatures are stored as their distance above these.
internal const lowest_speed = 0
internal const lowest_temperature = -60

internal data Conditions { speeds: [u8; lanes], temperatures: [u8; lanes] }

// Trucks that have the same number of axles. The last block's unused lanes hold zeros.
internal data Segment {
  axles: AxleCount,
  size: Size = 0,
  conditions: List<Conditions> = [],  // One for each block.
  rows: List<Row> = [],  // For each block, its loads and spacings in turn, from front to back.
}

fn Segment.rows_per_block(self) -> Size { 2 * @axles - 1 }

// Returns a block's rows. Blocks are read in order, so it also starts to load a later one.
internal inline fn Segment.block(self, index: Size) -> [Row] {
  later = (index + 8) * @rows_per_block()

  // Two rows fill a cache line.
  for row in 0..@rows_per_block() by 2 { @rows.prefetch(later + row) }

  @rows[index * @rows_per_block()..(index + 1) * @rows_per_block()]
}

// Where a truck is kept. One that no station could weigh needs nothing kept but the reason.
internal type Place = stored(u32, u16) | incomplete | impossible_axle_count

// A batch of readings, in the order that they were added. They're kept uncorrected, so the same
// traffic can be tried with any station's settings.
pub type Traffic {
  internal readonly segments: List<Segment> = [],
  internal readonly places: List<Place> = [],
  internal readonly incomplete: Size = 0,
  internal readonly impossible_axle_count: Size = 0,
  // The segment with room, by axle count.
  filling: [u32?; most_axles + 1] = [none; most_axles + 1],
}

pub fn Traffic.new() -> Traffic { Traffic {} }

pub fn Traffic.of(readings: [Reading]) -> Traffic {
  var traffic = Traffic {}
  for reading in readings { traffic.add(reading) }
  traffic
}

// The number of trucks.
pub fn Traffic.size(self) -> Size { @places.size }

// Adds a truck. No reading is refused, since a bad one is a truck to call in.
pub fn Traffic.add(edit self, reading: Reading) {
  if not reading.is_complete() {
    @incomplete += 1
    @places.push(:incomplete)
    return
  }

  axles = AxleCount.of(reading.loads.size) else {
    @impossible_axle_count += 1
    @places.push(:impossible_axle_count)
    return
  }

  index = @filling[axles] else @start_segment(axles)
  edit segment = @segments[index]
  @places.push(:stored(index, u16(segment.size)))
  segment.add(reading)
  @filling[axles] = if segment.size < segment_capacity { index } else { none }
}

fn Traffic.start_segment(edit self, axles: AxleCount) -> u32 {
  @segments.push(Segment { axles })
  u32(@segments.size - 1)
}

fn Segment.add(edit self, reading: Reading) {
  lane = @size % lanes
  if lane == 0 {
    @conditions.push(Conditions { speeds: [0; lanes], temperatures: [0; lanes] })
    @rows.grow_by(@rows_per_block(), [0; lanes])
  }

  edit conditions = @conditions[@conditions.size - 1]
  conditions.speeds[lane] = byte_for(measured(reading.speed), lowest_speed)
  conditions.temperatures[lane] = byte_for(measured(reading.temperature), lowest_temperature)

  first_row = @rows.size - @rows_per_block()
  edit block = @rows[first_row..]
  for axle, load in reading.loads { block[2 * axle][lane] = word_for(measured(load)) }
  for axle, spacing in reading.spacings { block[2 * axle + 1][lane] = word_for(measured(spacing)) }
  @size += 1
}

// A value that doesn't fit is stored as the largest that does. No Plausible can include that one,
// so the truck is called in for the same reason as it would be with its true value.
fn word_for(value: Int) -> u16 { u16.of(value) else u16.max_value() }

fn byte_for(value: Int, lowest: Int) -> u8 {
  if lowest <= value <= lowest + 255 { u8(value - lowest) } else { u8.max_value() }
}
