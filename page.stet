// A stretch of the traffic, in segments from numbered bins. A bin keeps its trucks in the order
// that they came, so it takes only the number of each truck's bin to find them all again.

part proofs/page

import masks
import ./proofs/arrivals { Arrival, bin_limit, count_in }
import ./proofs/bits { mask_counts_items }
import ./reading { Reading }
import ./segment { Segment }

// A page is one core's piece of work.
internal const page_size = 65_536

// Each bin's count is noted after this many trucks, so finding one takes a short search.
internal const mark_spacing = 4_096

internal type BinNumber = Int where 0 <= it < 512

// No station could weigh the trucks in these two bins, so they're only counted.
internal const incomplete_bin = 0
internal const impossible_bin = 1

internal type Page {
  bins: List<u8> = [],  // The low byte of each truck's bin.
  in_high_bins: List<u16> = [],  // The trucks whose bins are above 255. There are hardly ever any.
  internal readonly segments: List<List<Segment>> = [],  // For each bin.
  internal readonly marks: List<List<u16>> = [],
  internal readonly unweighable: [Size; 2] = [0; 2],
  internal readonly arrivals: ProofOnly<List<Arrival>> = proof_only([]),
}
  claim @bins.size == @arrivals.size <= page_size
  claim every truck in 0..@bins.size { @bins[truck] == @arrivals[truck].bin % 256 }
  claim @in_high_bins == high_trucks(@arrivals, 0, @arrivals.size)
  claim every bin in 0..2 { @unweighable[bin] == count_in(@arrivals, bin) }
  claim @marks.size * mark_spacing <= @arrivals.size <= (@marks.size + 1) * mark_spacing
  claim every mark in 0..@marks.size {
    are_counts(@marks[mark], @arrivals[..(mark + 1) * mark_spacing])
  }

spec fn are_counts(counts: [u16], arrivals: [Arrival]) -> Bool {
  opaque

  every bin in impossible_bin + 1..bin_limit { (counts.get(bin) else 0) == count_in(arrivals, bin) }
}

// Whether a truck can be added before the next mark.
internal spec fn Page.has_room(self) -> Bool {
  @arrivals.size < min(page_size, (@marks.size + 1) * mark_spacing)
}

internal fn Page.new(room: Size = 0) -> Page {
  claim result.arrivals.size == 0 and result.segments.size == 0

  var page = Page {}
  page.bins.reserve_exact(room)
  page
}

// The number of trucks.
internal inline fn Page.size(self) -> Size { @bins.size }

internal inline fn Page.add_truck(edit self, bin: BinNumber, truck: ProofOnly<Reading>) {
  proved require @has_room(), bin > impossible_bin
  claim @arrivals == old @arrivals + [Arrival { bin, truck }]
  claim never panics

  @arrivals = proof_only(@arrivals + [Arrival { bin, truck }])
  if bin > 255 { @in_high_bins.push(u16(@bins.size)) }
  @bins.push(u8(bin % 256))
}

internal fn Page.add_unweighable(edit self, bin: BinNumber, truck: ProofOnly<Reading>) {
  proved require @has_room(), bin <= impossible_bin
  claim @arrivals == old @arrivals + [Arrival { bin, truck }]
  claim never panics

  @arrivals = proof_only(@arrivals + [Arrival { bin, truck }])
  @bins.push(u8(bin))
  @unweighable[bin] += 1
}

internal fn Page.add_segment(edit self, bin: BinNumber, take segment: Segment) {
  proved require @segments_from(bin).size < page_size
  claim @segments.size == max(old @segments.size, bin + 1)
  claim identical(@segments_from(bin), (old self).segments_from(bin) + [segment])
  claim every other in 0..bin_limit {
    other == bin or identical(@segments_from(other), (old self).segments_from(other))
  }

  claim never panics

  @segments.grow_to(bin + 1, [])
  @segments[bin].push(segment)
}

internal fn Page.segments_from(self, bin: BinNumber) -> [Segment] {
  if bin < @segments.size { @segments[bin] } else { [] }
}

internal spec fn trucks_in(segments: [Segment]) -> [Reading] {
  claim result.size == segments.sum(segment => segment.size) and result.size >= segments.size

  last = segments.last() else return []
  trucks_in(segments[..segments.size - 1]) + last.trucks
}

// `waiting` says how many of each bin's trucks aren't yet in a segment.
internal fn Page.mark(edit self, take waiting: List<u16>) {
  require @size() == (@marks.size + 1) * mark_spacing
  proved require @size() < page_size, @segments.size <= waiting.size <= bin_limit
  proved require every bin in 0..bin_limit {
    (waiting.get(bin) else 0) + trucks_in(@segments_from(bin)).size
      == if bin > impossible_bin { count_in(@arrivals, bin) } else { 0 }
  }

  claim @marks.size == old @marks.size + 1
  claim never panics

  var counts = waiting
  for bin, segments in @segments {
    invariant every at in 0..counts.size {
      counts[at]
        == (old waiting)[at] + if at < bin { trucks_in(@segments_from(at)).size } else { 0 }
    }

    counts[bin] += u16(segments.sum(segment => segment.size))
  }

  proof unfold are_counts(counts, @arrivals)
  @marks.push(counts)
}

// Fills `bins` with those of the trucks from `start` on.
internal inline fn Page.read_bins(self, start: Size, edit bins: [u16]) {
  proved require start + bins.size <= @size()
  claim every i in 0..bins.size { bins[i] == @arrivals[start + i].bin }
  claim never panics

  for i, bin in @bins[start..start + bins.size] { bins[i] = bin }
  high = @high_between(start, start + bins.size)
  proof high_trucks_are_listed_once(@arrivals, start, start + bins.size)
  for at, truck in high {
    invariant every i in 0..bins.size {
      bins[i] == @bins[start + i] + if high[..at].has(u16(start + i)) { 256 } else { 0 }
    }

    bins[truck - start] += 256
  }
}

inline fn Page.high_between(self, start: Size, end: Size) -> [u16] {
  proved require start <= end <= @size()
  claim result == high_trucks(@arrivals, start, end)

  proof {
    high_trucks_split(@arrivals, 0, start, @size())
    high_trucks_split(@arrivals, start, end, @size())
  }

  later = @in_high_bins[@in_high_bins.partition_point(truck => truck < start)..]
  prove later == high_trucks(@arrivals, start, @size())
  later[..later.partition_point(truck => truck < end)]
}

// Returns a truck's bin, and how many of the page's trucks went there before it.
internal fn Page.locate(self, truck: Size) -> (BinNumber, Size) {
  proved require truck < @size(), @arrivals[truck].bin > impossible_bin
  claim result.0 == @arrivals[truck].bin and result.1 == count_in(@arrivals[..truck], result.0)
  claim never panics

  marks = truck / mark_spacing
  start = marks * mark_spacing
  low_byte = @bins[truck]
  high_since_mark = @high_between(start, truck).count(other => @bins[other] == low_byte)
  proof low_byte_counts_two_bins(self, start, truck, low_byte)
  prove high_since_mark == count_in(@arrivals[start..truck], low_byte + 256)
  (bin, since_mark) = if @high_between(truck, truck + 1).is_empty() {
    (Int(low_byte), count_before(truck - start, low_byte, @bins[start..]) - high_since_mark)
  } else {
    (Int(low_byte) + 256, high_since_mark)
  }

  at_mark = if marks > 0 and @marks[marks - 1].get(bin) is some(count) { count } else { 0 }
  proof if marks > 0 { unfold are_counts(@marks[marks - 1], @arrivals[..start]) }
  (bin, at_mark + since_mark)
}

// Counts the bytes before `end` that are `wanted`. The bytes after it let the last few be a vector.
simd fn count_before(end: Size, wanted: u8, bytes: [u8]) -> Size {
  require end <= bytes.size
  claim result == bytes[..end].count(byte => byte == wanted)
  claim never panics
  claim terminates

  var count = 0, at: Size = 0
  while at + 64 <= end {
    invariant at <= end and count == bytes[..at].count(byte => byte == wanted)

    matches = masks.bitmask_x64(k => bytes[at + k] == wanted)
    proof mask_counts_items(matches, bytes[at..at + 64], byte => byte == wanted)
    count += matches.count_ones()
    at += 64
  }

  if at + 64 > bytes.size { return count + bytes[at..end].count(byte => byte == wanted) }

  var row = [u8(0); 64]
  for k in 0..64 { row[k] = bytes[at + k] }
  matches = masks.bitmask_x64(k => row[k] == wanted)
  before_end = matches & ((u64(1) << (end - at)) - 1)
  proof {
    mask_counts_items(before_end, bytes[at..end], byte => byte == wanted)
  }

  count + before_end.count_ones()
}
