// Why a byte for each truck, and a list of the few in high bins, are enough to tell its bin.

part of page

// The trucks from `start` to `end` whose bins are above 255.
spec fn high_trucks(arrivals: [Arrival], start: Int, end: Int) -> [Int] {
  require 0 <= start <= end <= arrivals.size
  decreases end
  claim every truck in result { start <= truck < end and arrivals[truck].bin > 255 }
  claim result.size <= end - start

  if end == start { return [] }
  earlier = high_trucks(arrivals, start, end - 1)
  if arrivals[end - 1].bin > 255 { earlier + [end - 1] } else { earlier }
}

proof fn high_trucks_are_listed_once(arrivals: [Arrival], start: Int, end: Int) {
  require 0 <= start <= end <= arrivals.size
  decreases end

  spec high = high_trucks(arrivals, start, end)

  claim every truck in start..end { high.has(truck) == (arrivals[truck].bin > 255) }
  claim every j in 0..high.size {
    every i in 0..j { high[i] < high[j] }
  }

  if start < end { high_trucks_are_listed_once(arrivals, start, end - 1) }
}

proof fn high_trucks_split(arrivals: [Arrival], start: Int, middle: Int, end: Int) {
  require 0 <= start <= middle <= end <= arrivals.size
  decreases end
  claim high_trucks(arrivals, start, end)
    == high_trucks(arrivals, start, middle) + high_trucks(arrivals, middle, end)

  if middle < end { high_trucks_split(arrivals, start, middle, end - 1) }
}

proof fn low_byte_counts_two_bins(page: Page, start: Int, end: Int, low_byte: u8) {
  require 0 <= start <= end <= page.arrivals.size
  decreases end

  spec arrivals = page.arrivals[start..end]

  claim page.bins[start..end].count(byte => byte == low_byte)
    == count_in(arrivals, low_byte) + count_in(arrivals, low_byte + 256)
  claim high_trucks(page.arrivals, start, end).count(truck => page.bins.get(truck) == low_byte)
    == count_in(arrivals, low_byte + 256)

  if start < end { low_byte_counts_two_bins(page, start, end - 1, low_byte) }
}
