// Counting a mask's bits counts the items that it stands for.

pub proof fn ones_are_counted(word: u64) {
  claim word.count_ones() == range_list(0, 64).count(k => has_bit(word, k))
}

pub proof fn mask_counts_items<T: Exact>(word: u64, items: [T], is_set: fn(T) -> Bool) {
  require items.size <= 64
  require every k in 0..64 { has_bit(word, k) == (k < items.size and is_set(items[k])) }
  claim word.count_ones() == items.count(is_set)

  ones_are_counted(word)
  low_bits_count_items(word, items, is_set, 64)
}

proof fn low_bits_count_items<T: Exact>(word: u64, items: [T], is_set: fn(T) -> Bool, end: Int) {
  require 0 <= end <= 64
  require every k in 0..end { has_bit(word, k) == (k < items.size and is_set(items[k])) }
  decreases end
  claim range_list(0, end).count(k => has_bit(word, k))
    == items[..min(end, items.size)].count(is_set)

  if end > 0 { low_bits_count_items(word, items, is_set, end - 1) }
}

pub proof fn low_bits_are_kept(word: u64, end: Int) {
  require 0 <= end < 64
  claim every k in 0..64 {
    has_bit(word & ((u64(1) << end) - 1), k) == (k < end and has_bit(word, k))
  }
}

// Whether `left` has just the bits of `mask` that a loop has yet to visit, which start at `from`.
pub spec fn are_left(left: u64, mask: u64, from: Int) -> Bool {
  every k in 0..64 { has_bit(left, k) == (k >= from and has_bit(mask, k)) }
}
