// What sorting a page's trucks into bins does to them: none is lost or repeated, and each can be
// found again by counting the earlier ones in its bin.

import ../page { BinNumber }
import ../reading { Reading }

pub const bin_limit = 512

pub spec data Arrival { bin: BinNumber, truck: Reading }

pub spec fn count_in(arrivals: [Arrival], bin: Int) -> Int {
  arrivals.count(arrival => arrival.bin == bin)
}

// The trucks that went to one bin, in the order that they came.
pub spec fn in_bin(arrivals: [Arrival], bin: Int) -> [Reading] {
  claim result.size == count_in(arrivals, bin)

  last = arrivals.last() else return []
  earlier = in_bin(arrivals[..arrivals.size - 1], bin)
  if last.bin == bin { earlier + [last.truck] } else { earlier }
}

// The trucks of the bins below `end`, listed bin by bin.
pub spec fn by_bin(arrivals: [Arrival], end: Int) -> [Reading] {
  if end <= 0 { [] } else { by_bin(arrivals, end - 1) + in_bin(arrivals, end - 1) }
}

pub proof fn truck_is_in_its_bin(arrivals: [Arrival], truck: Int) {
  require 0 <= truck < arrivals.size
  decreases arrivals.size

  spec bin = arrivals[truck].bin
  spec earlier = count_in(arrivals[..truck], bin)

  claim earlier < count_in(arrivals, bin)
    and in_bin(arrivals, bin)[earlier] == arrivals[truck].truck

  if truck < arrivals.size - 1 { truck_is_in_its_bin(arrivals[..arrivals.size - 1], truck) }
}

pub proof fn lower_bins_come_first(arrivals: [Arrival], low: Int, high: Int) {
  require 0 <= low <= high
  decreases high
  claim by_bin(arrivals, low).is_prefix_of(by_bin(arrivals, high))

  if low < high { lower_bins_come_first(arrivals, low, high - 1) }
}

pub proof fn truck_is_listed(arrivals: [Arrival], truck: Int) {
  require 0 <= truck < arrivals.size

  spec bin = arrivals[truck].bin
  spec place = by_bin(arrivals, bin).size + count_in(arrivals[..truck], bin)

  claim place < by_bin(arrivals, bin + 1).size <= by_bin(arrivals, bin_limit).size
  claim by_bin(arrivals, bin_limit)[place] == arrivals[truck].truck

  truck_is_in_its_bin(arrivals, truck)
  lower_bins_come_first(arrivals, bin + 1, bin_limit)
}

proof fn lower_bins_are_counted(arrivals: [Arrival], end: Int, is_counted: fn(Reading) -> Bool) {
  require end >= 0
  decreases end
  claim by_bin(arrivals, end).count(is_counted)
    == if arrivals.last() is some(last) {
      by_bin(arrivals[..arrivals.size - 1], end).count(is_counted)
        + Int(last.bin < end and is_counted(last.truck))
    } else {
      0
    }

  if end > 0 { lower_bins_are_counted(arrivals, end - 1, is_counted) }
}

pub proof fn every_truck_is_listed_once(arrivals: [Arrival], is_counted: fn(Reading) -> Bool) {
  decreases arrivals.size
  claim by_bin(arrivals, bin_limit).count(is_counted) == trucks_of(arrivals).count(is_counted)

  lower_bins_are_counted(arrivals, bin_limit, is_counted)
  if arrivals.last() is some(last) {
    every_truck_is_listed_once(arrivals[..arrivals.size - 1], is_counted)
  }
}

pub proof fn listing_is_a_permutation(arrivals: [Arrival]) {
  spec listed = by_bin(arrivals, bin_limit)
  spec trucks = trucks_of(arrivals)

  claim is_permutation(listed, trucks)

  prove every truck in listed + trucks { listed.count_of(truck) == trucks.count_of(truck) } by {
    every_truck_is_listed_once(arrivals, other => other == truck)
  }
}

pub proof fn listing_keeps_the_size(arrivals: [Arrival]) {
  claim by_bin(arrivals, bin_limit).size == arrivals.size

  every_truck_is_listed_once(arrivals, _ => true)
}

pub spec fn trucks_of(arrivals: [Arrival]) -> [Reading] { arrivals.map(arrival => arrival.truck) }
