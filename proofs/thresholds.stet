// Why comparing values a digit at a time, on bit sets, is the same as comparing them as numbers.

part of thresholds

type Digit = Int where 0 <= it <= 16

spec fn digit_of(number: u32, place: Place) -> Int { (number >> (4 * place)) & 15 }

// The number that the last few digits make.
spec fn last_digits(number: u32, places: Int) -> Int {
  opaque

  if 0 <= places <= most_digits { u64(number) & ((u64(1) << (4 * places)) - 1) } else { 0 }
}

proof fn higher_digit_decides(a: u32, b: u32, place: Place) {
  claim (last_digits(a, place + 1) > last_digits(b, place + 1))
    == (digit_of(a, place) > digit_of(b, place)
      or (digit_of(a, place) >= digit_of(b, place)
        and last_digits(a, place) > last_digits(b, place)))
}

proof fn all_digits_make_the_number(number: u32, places: DigitCount) {
  require number < 1 << (4 * places)
  claim last_digits(number, 0) == 0 and last_digits(number, places) == number
}

proof fn digit_has_four_bits(number: u32, place: Place) {
  claim digit_of(number, place)
    == Int(has_bit(number, 4 * place))
      + 2 * Int(has_bit(number, 4 * place + 1))
      + 4 * Int(has_bit(number, 4 * place + 2))
      + 8 * Int(has_bit(number, 4 * place + 3))
}

// How far each slot's truck is above `lowest`, or 0.
spec fn excesses_of(values: [i32], lowest: i32) -> List<u32> {
  opaque

  claim result.size == segment_capacity
  claim every slot, excess in result {
    excess == if slot < values.size { max(values[slot] - lowest, 0) } else { 0 }
  }

  range_list(0, segment_capacity).map(slot => u32(max((values.get(slot) else lowest) - lowest, 0)))
}

// Whether one word of a set has the trucks whose excess has this bit.
spec fn has_bits_of(trucks: u64, excesses: [u32], word: Int, bit: Int) -> Bool {
  opaque

  0 <= word < set_words
    and excesses.size == segment_capacity
    and every k in 0..64 { has_bit(trucks, k) == has_bit(excesses[word * 64 + k], bit) }
}

spec fn Digits.are_split(self, excesses: [u32], bits: Int) -> Bool {
  every bit in 0..min(bits, 4 * most_digits) {
    every word in 0..set_words { has_bits_of(@bits[bit][word], excesses, word, bit) }
  }
}

// Whether `split` has done all that comes before this bit of this word of this byte.
spec fn Digits.are_split_to(self, excesses: [u32], byte: Int, word: Int, bit: Int) -> Bool {
  every done in 0..min(8 * byte + 8, 4 * most_digits) {
    every at in 0..set_words {
      if done < 8 * byte or at < word or (at == word and done < 8 * byte + bit) {
        has_bits_of(@bits[done][at], excesses, at, done)
      }
    }
  }
}

// One word of the trucks whose lowest few bits in a place come to at least those of `digit`.
spec fn at_least_by(
  bits: [TruckSet; 4 * most_digits],
  place: Place,
  digit: Digit,
  word: Int,
  end: Int,
) -> u64 {
  require 0 <= word < set_words, 0 <= end <= 4
  decreases end

  if end == 0 { return u64.max_value() }
  lower = at_least_by(bits, place, digit, word, end - 1)
  with_bit = bits[4 * place + end - 1][word]
  if ((digit >> (end - 1)) & 1) == 1 { lower & with_bit } else { lower | with_bit }
}

spec fn is_at_least(trucks: TruckSet, excesses: [u32], place: Place, digit: Digit) -> Bool {
  opaque

  excesses.size == segment_capacity and every slot in 0..segment_capacity {
    has_truck(trucks, slot) == (digit_of(excesses[slot], place) >= digit)
  }
}

proof fn digit_is_tabulated(
  digits: Digits,
  trucks: TruckSet,
  excesses: [u32],
  place: Place,
  digit: Digit,
) {
  require digit < 16, digits.are_split(excesses, 4 * place + 4), excesses.size == segment_capacity
  require every word in 0..set_words {
    trucks[word] == at_least_by(digits.bits, place, digit, word, 4)
  }

  claim is_at_least(trucks, excesses, place, digit)

  prove every slot in 0..segment_capacity {
    has_truck(trucks, slot) == (digit_of(excesses[slot], place) >= digit)
  } by {
    digit_has_four_bits(excesses[slot], place)
    four_bits_are_compared(digits.bits, place, digit, slot / 64, slot % 64)
  }
}

proof fn four_bits_are_compared(
  bits: [TruckSet; 4 * most_digits],
  place: Place,
  digit: Digit,
  word: Int,
  k: masks.Lane64,
) {
  require 0 <= word < set_words, digit < 16
  claim has_bit(at_least_by(bits, place, digit, word, 4), k)
    == (Int(has_bit(bits[4 * place][word], k))
        + 2 * Int(has_bit(bits[4 * place + 1][word], k))
        + 4 * Int(has_bit(bits[4 * place + 2][word], k))
        + 8 * Int(has_bit(bits[4 * place + 3][word], k))
      >= digit)

  unfold at_least_by(bits, place, digit, word, 4) 5
}

internal proof fn empty_set_has_no_truck(trucks: TruckSet) {
  require every word in trucks { word == 0 }
  claim every slot in 0..segment_capacity { not has_truck(trucks, slot) }
}

spec fn Digits.are_tabulated(self, excesses: [u32], places: Int) -> Bool {
  every place in 0..min(places, most_digits) {
    every digit in 0..16 { is_at_least(@at_least[place][digit], excesses, place, digit) }
  }
}

// Whether these are the trucks that are above `excess`, going by just their last few digits.
spec fn are_above(trucks: TruckSet, excesses: [u32], excess: u32, places: Int) -> Bool {
  excesses.size == segment_capacity and every slot in 0..segment_capacity {
    has_truck(trucks, slot) == (last_digits(excesses[slot], places) > last_digits(excess, places))
  }
}

proof fn place_is_compared(
  digits: Digits,
  before: TruckSet,
  after: TruckSet,
  excesses: [u32],
  excess: u32,
  place: Place,
) {
  spec digit = digit_of(excess, place)
  spec higher = digits.at_least[place][digit + 1]
  spec no_lower = digits.at_least[place][digit]

  require digits.are_tabulated(excesses, place + 1), are_above(before, excesses, excess, place)
  require every k in 0..set_words { after[k] == (higher[k] | (no_lower[k] & before[k])) }

  claim are_above(after, excesses, excess, place + 1)

  unfold is_at_least(higher, excesses, place, digit + 1)
  unfold is_at_least(no_lower, excesses, place, digit)
  empty_set_has_no_truck(digits.at_least[place][16])

  prove every slot in 0..segment_capacity {
    has_truck(after, slot)
      == (last_digits(excesses[slot], place + 1) > last_digits(excess, place + 1))
  } by {
    higher_digit_decides(excesses[slot], excess, place)
  }
}

proof fn words_count_items<T: Exact>(
  trucks: TruckSet,
  items: [T],
  is_in: fn(T) -> Bool,
  words: Int,
) {
  require 0 <= words <= set_words
  require every slot in 0..segment_capacity {
    has_truck(trucks, slot) == (slot < items.size and is_in(items[slot]))
  }

  decreases words
  claim trucks[..words].sum(word => word.count_ones())
    == items[..min(64 * words, items.size)].count(is_in)

  if words > 0 {
    word = words - 1
    words_count_items(trucks, items, is_in, word)
    prove every k in 0..64 { has_bit(trucks[word], k) == has_truck(trucks, 64 * word + k) }

    mask_counts_items(
      trucks[word],
      items[min(64 * word, items.size)..min(64 * words, items.size)],
      is_in,
    )
  }
}

internal proof fn set_counts_items<T: Exact>(trucks: TruckSet, items: [T], is_in: fn(T) -> Bool) {
  require items.size <= segment_capacity
  require every slot in 0..segment_capacity {
    has_truck(trucks, slot) == (slot < items.size and is_in(items[slot]))
  }

  claim size_of(trucks) == items.count(is_in)

  words_count_items(trucks, items, is_in, set_words)
}

proof fn excess_decides(trucks: TruckSet, values: [i32], lowest: i32, limit: Int) {
  require lowest <= limit, values.size <= segment_capacity
  require every slot in 0..segment_capacity {
    has_truck(trucks, slot) == (excesses_of(values, lowest)[slot] > limit - lowest)
  }

  claim are_over(trucks, values, limit)
    and size_of(trucks) == count_above(values, limit) <= segment_capacity

  set_counts_items(trucks, values, value => value > limit)
}
