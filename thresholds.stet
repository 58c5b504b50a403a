// Tests a segment's weights against many limits. The weights are turned on their side, so that one
// vector holds the same bit of all 512. Comparing them all with a limit then takes a few logical
// operations on whole vectors, and counting those over it is counting bits.

import masks
import ./segment { TruckCount, segment_capacity }
import ./station { Limit }

internal const set_words = segment_capacity / 64

// Some of a segment's trucks, with a bit for each.
internal type TruckSet = [u64; set_words]

const nobody: TruckSet = [0; set_words]
const everybody: TruckSet = [u64.max_value(); set_words]

internal inline fn size_of(trucks: TruckSet) -> Int {
  var size = 0
  for k in 0..set_words { size += trucks[k].count_ones() }
  size
}

// Weights are compared as hexadecimal numbers, a digit at a time.
const most_digits = 8

type Place = Int where 0 <= it < most_digits
type DigitCount = Int where 1 <= it <= most_digits

// The limits that are tried on one kind of weight, such as a tandem's.
internal type Thresholds {
  limits: List<Limit>,   // From the lowest up, with no repeats. A limit's place here is its rank.
  counts: List<Int>,     // How many trucks have been over each limit, in all the tests so far.
  over: List<TruckSet>,  // Who was over each limit in the latest test.
  exceeded: Size = 0,    // Nobody was over the limits from this rank on.
}

internal fn Thresholds.new(take limits: List<Limit>) -> Thresholds {
  require not limits.is_empty()

  limits.sort()
  limits.dedup()
  Thresholds { counts: List.filled(limits.size, 0), over: List.filled(limits.size, nobody), limits }
}

internal fn Thresholds.lowest(self) -> Limit { @limits[0] }

internal fn Thresholds.rank_of(self, limit: Limit) -> Size {
  @limits.partition_point(lower => lower < limit)
}

internal fn Thresholds.count_over(self, rank: Size) -> Int { @counts[rank] }

// The trucks that were over a limit in the latest test.
internal inline fn Thresholds.trucks_over(self, rank: Size) -> read TruckSet { @over[rank] }

// Room for a test's work. `at_least[place][digit]` is the trucks that have at least that digit in
// that place of their excess, which is what they weigh above the lowest limit.
internal type Digits {
  bits: [TruckSet; 4 * most_digits] = [nobody; 4 * most_digits],
  at_least: [[TruckSet; 17]; most_digits] = [[nobody; 17]; most_digits],
}

internal fn Digits.new() -> Digits { Digits {} }

// Finds and counts the trucks that are over each limit. `weights` has a whole number of 64s, and
// `heaviest` is the largest of them.
internal simd fn Thresholds.test(edit self, weights: [i32], heaviest: i32, edit digits: Digits) {
  lowest = @lowest()
  exceeded_before = @exceeded
  @exceeded = @rank_of(heaviest)
  for rank in @exceeded..exceeded_before { @over[rank] = nobody }
  if @exceeded == 0 { return }

  places: DigitCount = (heaviest - lowest).bit_width().ceil_div(4)
  digits.split(weights, i32(lowest), places)
  for place in 0..places { digits.tabulate(place) }

  edit over = @over[..@exceeded]
  edit counts = @counts[..@exceeded]
  for rank, limit in @limits[..@exceeded] {
    trucks = digits.above(limit - lowest, places)
    over[rank] = trucks
    counts[rank] += size_of(trucks)
  }
}

// Sets `bits[b]` to the trucks whose excess has bit b.
inline fn Digits.split(edit self, weights: [i32], lowest: i32, places: DigitCount) {
  require weights.size <= segment_capacity

  for byte in 0..places.ceil_div(2) {
    for word in 0..weights.size / 64 {
      var bytes = [u8(0); 64]
      for k in 0..64 {
        bytes[k] = u8.wrap((max(weights[word * 64 + k], lowest) -% lowest) >> (8 * byte))
      }

      for bit in 0..8 {
        @bits[8 * byte + bit][word] = masks.bitmask_x64(k => (bytes[k] & (u8(1) << bit)) != 0)
      }
    }

    for word in weights.size / 64..set_words {
      for bit in 0..8 { @bits[8 * byte + bit][word] = 0 }
    }
  }
}

// Fills in `at_least` for one place.
inline fn Digits.tabulate(edit self, place: Place) {
  var sets = [everybody; 16]
  for digit in 0..16 {
    for bit in 0..4 {
      has_bit = @bits[4 * place + bit]
      for k in 0..set_words {
        sets[digit][k] = if ((digit >> bit) & 1) == 1 {
          sets[digit][k] & has_bit[k]
        } else {
          sets[digit][k] | has_bit[k]
        }
      }
    }

    @at_least[place][digit] = sets[digit]
  }
}

// The trucks whose excess is above `excess`. It works from the last digit to the first: a higher
// digit decides, and an equal one leaves it to those after it.
inline fn Digits.above(self, excess: Int, places: DigitCount) -> TruckSet {
  var trucks = nobody, rest = excess
  for at_least in @at_least[..places] {
    digit = rest & 15
    rest >>= 4
    for k in 0..set_words {
      trucks[k] = at_least[digit + 1][k] | (at_least[digit][k] & trucks[k])
    }
  }

  trucks
}
