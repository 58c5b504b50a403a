// Tests one measure of a segment's trucks against many limits. The values are turned on their side,
// so that one vector holds the same bit of all 512. Comparing them all with a limit then takes a
// few logical operations on whole vectors, and counting those over it is counting bits.

part proofs/thresholds

import masks
import ./proofs/bits { mask_counts_items }
import ./segment { Slot, segment_capacity }
import ./station { Limit }

internal const set_words = segment_capacity / 64

// Some of a segment's trucks, with a bit for each.
internal type TruckSet = [u64; set_words]

const nobody: TruckSet = [0; set_words]
const everybody: TruckSet = [u64.max_value(); set_words]

internal spec fn has_truck(trucks: TruckSet, slot: Slot) -> Bool {
  opaque

  has_bit(trucks[slot / 64], slot % 64)
}

internal inline fn size_of(trucks: TruckSet) -> Int {
  claim result == trucks.sum(word => word.count_ones())

  var size = 0
  for k in 0..set_words { size += trucks[k].count_ones() }
  size
}

internal inline fn in_either(a: TruckSet, b: TruckSet) -> TruckSet {
  claim every slot in 0..segment_capacity {
    has_truck(result, slot) == (has_truck(a, slot) or has_truck(b, slot))
  }

  var trucks = a
  for k in 0..set_words { trucks[k] |= b[k] }
  trucks
}

internal inline fn in_both(a: TruckSet, b: TruckSet) -> TruckSet {
  claim every slot in 0..segment_capacity {
    has_truck(result, slot) == (has_truck(a, slot) and has_truck(b, slot))
  }

  var trucks = a
  for k in 0..set_words { trucks[k] &= b[k] }
  trucks
}

// Values are compared as hexadecimal numbers, a digit at a time.
const most_digits = 8

type Place = Int where 0 <= it < most_digits
type DigitCount = Int where 1 <= it <= most_digits

// The limits that are tried on one measure, such as the heaviest tandem.
internal type Thresholds {
  // From the lowest up, with no repeats. A limit's place here is its rank.
  internal readonly limits: List<Limit>,
  // How many trucks have been over each limit, in all the tests so far.
  internal readonly counts: List<Int>,
  over: List<TruckSet>,  // Who was over each limit in the latest test.
  exceeded: Size = 0,    // Nobody was over the limits from this rank on.
}
  claim @counts.size == @limits.size
    and @over.size == @limits.size
    and max(1, @exceeded) <= @limits.size
  claim every j in 0..@limits.size {
    every i in 0..j { @limits[i] < @limits[j] }
  }
  claim every rank in @exceeded..@over.size { @over[rank] == nobody }

internal fn Thresholds.new(take limits: List<Limit>) -> Thresholds {
  require not limits.is_empty()
  claim every limit in old limits { result.limits.has(limit) }
  claim result.limits.size <= old limits.size
    and every limit in result.limits { (old limits).has(limit) }
  claim every count in result.counts { count == 0 }
  claim never panics

  limits.sort()
  limits.dedup()
  Thresholds { counts: List.filled(limits.size, 0), over: List.filled(limits.size, nobody), limits }
}

internal fn Thresholds.lowest(self) -> Limit { @limits[0] }

internal fn Thresholds.rank_of(self, limit: Limit) -> Size {
  claim result <= @limits.size
    and every rank, lower in @limits { (lower < limit) == (rank < result) }
  claim if @limits.has(limit) { @limits.get(result) == limit }

  @limits.partition_point(lower => lower < limit)
}

internal fn Thresholds.count_over(self, rank: Size) -> Int { @counts[rank] }

// The trucks that were over a limit in the latest test.
internal inline fn Thresholds.trucks_over(self, rank: Size) -> read TruckSet { @over[rank] }

// Room for a test's work. `at_least[place][digit]` is the trucks that have at least that digit in
// that place of their excess, which is how far they are above the lowest limit.
internal type Digits {
  bits: [TruckSet; 4 * most_digits] = [nobody; 4 * most_digits],
  at_least: [[TruckSet; 17]; most_digits] = [[nobody; 17]; most_digits],
}
  claim every place in 0..most_digits { @at_least[place][16] == nobody }

internal fn Digits.new() -> Digits { Digits {} }

// Finds and counts the trucks that are over each limit. `values` has a whole number of 64s, and
// `greatest` is the largest of them.
internal simd fn Thresholds.test(edit self, values: [i32], greatest: i32, edit digits: Digits) {
  proved require values.size <= segment_capacity, values.size % 64 == 0
  proved require Limit.of(greatest) is not none, every value in values { value <= greatest }
  proved require every count in @counts { Size.of(count) is not none }
  claim @limits == old @limits
  claim every rank, limit in @limits { are_over(@trucks_over(rank), values, limit) }
  claim every rank, limit in @limits {
    @counts[rank] == (old @counts)[rank] + count_above(values, limit)
  }

  claim never panics

  lowest = @lowest()
  exceeded = @rank_of(greatest)
  for rank in exceeded..@exceeded { @over[rank] = nobody }
  @exceeded = exceeded
  prove every rank in exceeded..@limits.size {
    are_over(@over[rank], values, @limits[rank]) and count_above(values, @limits[rank]) == 0
  }

  if exceeded == 0 { return }

  places = digit_count(greatest - lowest)
  spec excesses = excesses_of(values, i32(lowest))
  digits.split(values, i32(lowest), places)
  for place in 0..places { digits.tabulate(place, proof_only(excesses)) }

  edit over = @over[..exceeded]
  edit counts = @counts[..exceeded]
  for rank, limit in @limits[..exceeded] {
    invariant every done in 0..rank { are_over(over[done], values, @limits[done]) }

    trucks = digits.above(limit - lowest, places, proof_only(excesses))
    proof excess_decides(trucks, values, i32(lowest), limit)
    over[rank] = trucks
    counts[rank] += size_of(trucks)
  }
}

// Whether these are just the trucks whose values are above `limit`.
internal spec fn are_over(trucks: TruckSet, values: [i32], limit: Int) -> Bool {
  opaque

  every slot in 0..segment_capacity {
    has_truck(trucks, slot) == (slot < values.size and values[slot] > limit)
  }
}

internal spec fn count_above(values: [i32], limit: Int) -> Int {
  opaque

  values.count(value => value > limit)
}

inline fn digit_count(number: Limit) -> DigitCount {
  require number > 0
  claim number < 1 << (4 * result)

  number.bit_width().ceil_div(4)
}

// Sets `bits[b]` to the trucks whose excess has bit b.
inline fn Digits.split(edit self, values: [i32], lowest: i32, places: DigitCount) {
  require values.size <= segment_capacity
  proved require values.size % 64 == 0, lowest >= 0

  spec excesses = excesses_of(values, lowest)

  claim @are_split(excesses, 4 * places)
  claim never panics

  for byte in 0..places.ceil_div(2) {
    for word in 0..values.size / 64 {
      invariant @are_split_to(excesses, byte, word, 0)

      var bytes = [u8(0); 64]
      for k in 0..64 { bytes[k] = excess_byte(values[word * 64 + k], lowest, byte) }

      for bit in 0..8 {
        invariant @are_split_to(excesses, byte, word, bit)

        trucks = masks.bitmask_x64(k => (bytes[k] & (u8(1) << bit)) != 0)

        @bits[8 * byte + bit][word] = trucks
      }
    }

    for word in values.size / 64..set_words {
      invariant @are_split_to(excesses, byte, word, 0)

      for bit in 0..8 { @bits[8 * byte + bit][word] = 0 }
    }
  }
}

inline fn excess_byte(value: i32, lowest: i32, byte: Int) -> u8 {
  require 0 <= byte < 4

  u8.wrap((max(value, lowest) -% lowest) >> (8 * byte))
}

// Fills in `at_least` for one place.
inline fn Digits.tabulate(edit self, place: Place, excesses: ProofOnly<List<u32>>) {
  proved require excesses.size == segment_capacity,
    @are_split(excesses, 4 * place + 4),
    @are_tabulated(excesses, place)
  claim @are_tabulated(excesses, place + 1) and @bits == old @bits

  var sets = [everybody; 16]
  for digit in 0..16 {
    invariant every done in 0..digit { is_at_least(@at_least[place][done], excesses, place, done) }
    invariant every later in digit..16 { sets[later] == everybody }

    for bit in 0..4 {
      with_bit = @bits[4 * place + bit]
      for k in 0..set_words {
        invariant every j in 0..set_words {
          sets[digit][j] == at_least_by(@bits, place, digit, j, if j < k { bit + 1 } else { bit })
        }

        sets[digit][k] = if ((digit >> bit) & 1) == 1 {
          sets[digit][k] & with_bit[k]
        } else {
          sets[digit][k] | with_bit[k]
        }
      }
    }

    proof digit_is_tabulated(self, sets[digit], excesses, place, digit)
    @at_least[place][digit] = sets[digit]
  }
}

// The trucks whose excess is above `excess`. It works from the last digit to the first: a higher
// digit decides, and an equal one leaves it to those after it.
inline fn Digits.above(
  self,
  excess: Int,
  places: DigitCount,
  excesses: ProofOnly<List<u32>>,
) -> TruckSet {
  proved require excesses.size == segment_capacity, @are_tabulated(excesses, places)
  proved require 0 <= excess < 1 << (4 * places),
    every other in excesses { other < 1 << (4 * places) }
  claim every slot in 0..segment_capacity { has_truck(result, slot) == (excesses[slot] > excess) }

  proof { all_digits_make_the_number(u32(excess), places) }

  var trucks = nobody, rest = excess
  for place, at_least in @at_least[..places] {
    invariant rest == excess >> (4 * place)

    // So far, the trucks have been compared by just the digits below this place.
    invariant are_above(trucks, excesses, u32(excess), place)

    spec before = trucks
    digit = rest & 15
    rest >>= 4
    for k in 0..set_words {
      trucks[k] = at_least[digit + 1][k] | (at_least[digit][k] & trucks[k])
    }

    proof place_is_compared(self, before, trucks, excesses, u32(excess), place)
  }

  trucks
}
