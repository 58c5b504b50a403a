test "a span is rounded to the nearest foot, and six inches go up" {
  expect allowance_for(2, each(97, 101), false) == 38_000
  expect allowance_for(2, each(102, 113), false) == 39_000
}

test "an allowance is the nearest 500 lb to the formula, and a half goes down" {
  expect allowance_for(3, 156, false) == 45_500
  for axles in 2..=255 {
    for feet in 8..300 {
      // Both sides are multiplied by the formula's divisor, to keep them exact.
      gaps = axles - 1
      exact = 500 * (feet * axles + (12 * axles + 36) * gaps)
      span = max(12 * feet, 97)
      expect -250 * gaps <= allowance_for(axles, span, false) * gaps - exact < 250 * gaps
    }
  }
}

test "two tandems are allowed 68,000 lb from 36 ft, until the formula gives more" {
  expect allowance_for(4, 425, true) == 65_500
  expect allowance_for(4, each(426, 473), true) == 68_000
  expect allowance_for(4, 474, true) == 68_500
  expect allowance_for(4, 426, false) == 66_000
  expect allowance_for(3, 426, true) == 63_000
}

test "both ends of two tandems have to be within 96 in" {
  expect worst_run(100, [17_000; 4], [96, 240, 96]) is none
  expect worst_run(100, [17_000; 4], each([97, 239, 96], [96, 239, 97]))
    == Run { first: 0, last: 3, weight: 68_000, allowance: 66_000 }
}

test "a run of 96 in or less is allowed 34,000 lb, unless it's a pair" {
  expect allowance_for(each(3..=255), each(0, 96), true) == 34_000
  expect worst_run(50, [30_000; 2], [each(0, 96)]) is none
  expect worst_run(50, [30_000; 3], [48, 48])
    == Run { first: 0, last: 2, weight: 90_000, allowance: 34_000 }
  expect worst_run(50, [30_000; 3], [48, 49])
    == Run { first: 0, last: 2, weight: 90_000, allowance: 42_000 }
}

test "the worst run is the most pounds over, so it depends on the percentage" {
  pair = Run { first: 0, last: 1, weight: 40_000, allowance: 38_000 }
  whole = Run { first: 0, last: 2, weight: 55_000, allowance: 54_000 }
  expect worst_run(100, [20_000, 20_000, 15_000], [97, 191]) == pair
  expect worst_run(90, [20_000, 20_000, 15_000], [97, 191]) == whole
}

test "a tie goes to the run that starts nearest the front, and then to the shorter" {
  expect worst_run(100, [20_000, 20_000, 16_000], [97, 191])
    == Run { first: 0, last: 1, weight: 40_000, allowance: 38_000 }
  expect worst_run(100, [16_000, 20_000, 20_000], [191, 97])
    == Run { first: 0, last: 2, weight: 56_000, allowance: 54_000 }
}
