import random

test "the trucks over each limit are those that a comparison finds" (seed: u64) {
  var rng = random.new(seed)
  span = 1 << rng.between(0, 26)
  base = rng.below(100_000)

  var limits: List<Limit> = [1_000_000_000]
  for _ in 0..rng.between(1, 6) { limits.push(base + rng.below(span)) }

  // What one test leaves behind mustn't show in the next.
  var thresholds = Thresholds(limits), digits = Digits(), counts = List.filled(limits.size, 0)
  for _ in 0..3 {
    ceiling = base + rng.below(2 * span)

    var values = List<i32>()
    for _ in 0..64 * rng.between(1, set_words) {
      near = limits[rng.below(limits.size)] + rng.between(-1, 1)
      values.push(
        i32(if rng.chance(0.5) { near.clamp(0, ceiling) } else { rng.between(0, ceiling) })
      )
    }

    thresholds.test(values, values.max() else 0, edit digits)
    for i, limit in limits {
      var expected = nobody
      for slot, value in values {
        if value > limit { expected[slot / 64] |= u64(1) << (slot % 64) }
      }

      counts[i] += values.count(value => value > limit)
      expect thresholds.trucks_over(thresholds.rank_of(limit)) == expected
      expect thresholds.count_over(thresholds.rank_of(limit)) == counts[i]
    }
  }
}
