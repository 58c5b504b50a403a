import ./calibration { Calibration }
import ./reading { Reading }
import ./tests/helpers { legal, truck }

fn like_trucks(count: Size, load: Int) -> List<Reading> {
  List.filled(count, truck([load, load], [200]))
}

test "heavy trucks are counted once, wherever the segments fill up" {
  trials = [
    legal,
    Limits { ..legal, single: 25_000, total: 30_000 },
    Limits { ..legal, single: 25_000 },
  ]

  first = each(255, 256, 257)
  readings = like_trucks(first, 21_000)
    + like_trucks(1_024, 16_000)
    + like_trucks(3, 21_000)
    + like_trucks(5, 9_000)
  scale = Scale(Station { limits: legal, calibration: Calibration {} })
  tallies = tally_trials(scale, Traffic.of(readings), trials, most_parts)

  expect tallies.map(tally => tally.stops) == [first + 3, first + 1_027, 0]
  expect tallies.map(tally => tally.newly_stopped) == [0, 1_024, 0]
  expect tallies.map(tally => tally.newly_passed) == [0, 0, first + 3]
}

test "every page is counted once, however they're split into parts" {
  scale = Scale(Station { limits: legal, calibration: Calibration {} })
  readings =
    like_trucks(1, 21_000) + like_trucks(1, 16_000) + like_trucks(1, 9_000) + like_trucks(1, 0)

  var traffic = Traffic()
  for number in 0..140_000 { traffic.add(readings[number % 4]) }
  for parts in 1..=4 {
    tallies = tally_trials(scale, traffic, [legal, Limits { ..legal, total: 30_000 }], parts)
    expect tallies.map(tally => tally.stops) == [70_000, 105_000]
  }
}

test "every proposal gets its own tally, wherever a round ends" {
  current = Limits { ..legal, total: 8_000 }
  station = Station { limits: current, calibration: Calibration {} }
  count = each(0, round_size - 1, round_size, round_size + 1, 2 * round_size + 1)
  proposals = List.filled_by(count, i => Limits { ..current, total: 1_000 + i })

  // There's a truck for each even total from 1,000 to 10,000 lb, so 1,000 are stopped now.
  readings = List.filled_by(4_501, i => 500 + i).flat_map(load => like_trucks(1, load))
  outcome = replay(station, Traffic.of(readings), proposals)
  expect outcome.current.stops == 1_000 and outcome.proposed.size == count
  for i, tally in outcome.proposed {
    stops = 4_500 - i / 2
    expect (tally.stops, tally.newly_stopped, tally.newly_passed)
      == (stops, max(0, stops - 1_000), max(0, 1_000 - stops))
  }
}
