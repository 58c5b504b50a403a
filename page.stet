// A run of trucks, in segments from numbered bins. A bin keeps its trucks in the order that they
// came, so it takes only the number of each truck's bin to find them all again.

import masks
import ./segment { Segment }

// A page is one core's piece of work.
internal const page_size = 65_536

// Each bin's count is noted after this many trucks, so finding one takes a short search.
internal const mark_spacing = 4_096

internal type BinNumber = Int where 0 <= it < 512

// No station could weigh the trucks in these two bins, so they're only counted.
internal const incomplete_bin = 0
internal const impossible_bin = 1

internal type Page {
  bins: List<u8> = [],  // The low byte of each truck's bin.
  in_high_bins: List<u16> = [],  // The trucks whose bins are above 255. There are hardly ever any.
  segments: List<List<Segment>> = [],  // For each bin.
  marks: List<List<u16>> = [],
  internal readonly unweighable: [Size; 2] = [0; 2],
}

internal fn Page.new(room: Size = 0) -> Page {
  var page = Page {}
  page.bins.reserve_exact(room)
  page
}

// The number of trucks.
internal inline fn Page.size(self) -> Size { @bins.size }

internal inline fn Page.add_truck(edit self, bin: BinNumber) {
  if bin > 255 { @in_high_bins.push(u16(@size())) }
  @bins.push(u8(bin % 256))
}

internal fn Page.add_unweighable(edit self, bin: BinNumber) {
  @add_truck(bin)
  @unweighable[bin] += 1
}

internal fn Page.add_segment(edit self, bin: BinNumber, take segment: Segment) {
  @segments.grow_to(bin + 1, [])
  @segments[bin].push(segment)
}

internal fn Page.segments_from(self, bin: BinNumber) -> [Segment] {
  if bin < @segments.size { @segments[bin] } else { [] }
}

// `waiting` says how many of each bin's trucks aren't yet in a segment.
internal fn Page.mark(edit self, take waiting: List<u16>) {
  require @size() == (@marks.size + 1) * mark_spacing

  var counts = waiting
  for bin, segments in @segments { counts[bin] += u16(segments.sum(segment => segment.size)) }
  @marks.push(counts)
}

// Fills `bins` with those of the trucks from `start` on.
internal inline fn Page.read_bins(self, start: Size, edit bins: [u16]) {
  for i, bin in @bins[start..start + bins.size] { bins[i] = bin }
  for truck in @high_between(start, start + bins.size) { bins[truck - start] += 256 }
}

inline fn Page.high_between(self, start: Size, end: Size) -> [u16] {
  later = @in_high_bins[@in_high_bins.partition_point(truck => truck < start)..]
  later[..later.partition_point(truck => truck < end)]
}

// Returns a truck's bin, and how many of the page's trucks went there before it.
internal fn Page.locate(self, truck: Size) -> (BinNumber, Size) {
  marks = truck / mark_spacing
  start = marks * mark_spacing
  low_byte = @bins[truck]
  high_since_mark = @high_between(start, truck).count(other => @bins[other] == low_byte)
  (bin, since_mark) = if @high_between(truck, truck + 1).is_empty() {
    (Int(low_byte), count_before(truck - start, low_byte, @bins[start..]) - high_since_mark)
  } else {
    (Int(low_byte) + 256, high_since_mark)
  }

  at_mark = if marks > 0 and @marks[marks - 1].get(bin) is some(count) { count } else { 0 }
  (bin, at_mark + since_mark)
}

// Counts the bytes before `end` that are `wanted`. The bytes after it let the last few be a vector.
simd fn count_before(end: Size, wanted: u8, bytes: [u8]) -> Size {
  require end <= bytes.size

  var count = 0, at: Size = 0
  while at + 64 <= end {
    count += masks.bitmask_x64(k => bytes[at + k] == wanted).count_ones()
    at += 64
  }

  if at + 64 > bytes.size { return count + bytes[at..end].count(byte => byte == wanted) }

  var row = [u8(0); 64]
  for k in 0..64 { row[k] = bytes[at + k] }
  count + (masks.bitmask_x64(k => row[k] == wanted) & ((u64(1) << (end - at)) - 1)).count_ones()
}
