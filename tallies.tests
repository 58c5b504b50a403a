import ./calibration { Calibration }
import ./reading { Reading }

fn trucks_of(count: Size, load: Int) -> List<Reading> {
  List.filled(count, Reading { loads: [load, load], spacings: [200], speed: 60, temperature: 70 })
}

test "heavy trucks are counted once, wherever the columns fill up" {
  current = Limits { single: 20_000, tandem: 34_000, tridem: 42_000, quad: 50_000, total: 80_000 }
  trials = [
    current,
    Limits { ..current, single: 25_000, total: 30_000 },
    Limits { ..current, single: 25_000 },
  ]

  first = each(255, 256, 257)
  readings =
    trucks_of(first, 21_000) + trucks_of(1_024, 16_000) + trucks_of(3, 21_000) + trucks_of(5, 9_000)
  tallies = replay_page(
    Scale(Station { limits: current, calibration: Calibration {} }),
    trials,
    Traffic.of(readings),
    0,
  )

  expect tallies.map(tally => tally.stops) == [first + 3, first + 1_027, 0]
  expect tallies.map(tally => tally.newly_stopped) == [0, 1_024, 0]
  expect tallies.map(tally => tally.newly_passed) == [0, 0, first + 3]
}
