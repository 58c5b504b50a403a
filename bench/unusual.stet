// Times tiny and unusual traffic, which tuning for a busy year could make slower.

import random { Rng }
import weighscreen { Limits, Reading, Traffic }
import ../demo/highway

// Returns the best time of a few runs, in microseconds for each call.
fn best_of(calls: Int, work: fn() -> Int) -> Text {
  var best = 1h, count = 0
  for _ in 0..5 {
    start = Clock.monotonic()
    for _ in 0..calls { count += work() }
    best = min(best, Clock.monotonic() - start)
  }

  // Using the count keeps the work from being left out.
  if count < 0 { panic("no count is negative") }
  (best.float_seconds() * 1e6 / F64(calls)).to_fixed(1).pad_start(14)
}

fn time(name: Str, trucks: Size, proposal_count: Size, next_truck: fn(edit Rng) -> Reading) {
  station = highway.station()
  proposals = List.filled_by(proposal_count, i => Limits {
    ..station.limits,
    tandem: 30_000 + i * 79 % 8_000,
    total: 72_000 + i * 157 % 16_000,
  })

  var rng = random.new(1), readings = List<Reading>()
  for _ in 0..trucks { readings.push(next_truck(edit rng)) }
  traffic = Traffic.of(readings)
  screening = weighscreen.screen_batch(station, traffic)
  calls = max(1, 1_000 / trucks)

  var line = name.pad_end(26)
  line += best_of(calls, () => Traffic.of(readings).size())
  line += best_of(calls, () => weighscreen.screen_batch(station, traffic).reasons(0).size)
  line += best_of(calls, () => {
    var pounds = 0
    for truck in 0..trucks { pounds += screening.verdict(truck).weights.sum() }
    pounds
  })

  line += best_of(calls, () => weighscreen.replay(station, traffic, proposals).current.stops)
  Console.print(line)
}

// A truck whose axles have nothing to do with each other.
fn scattered(edit rng: Rng, fewest_axles: Int, most_axles: Int, heaviest: Int) -> Reading {
  var loads: List<Int?> = [rng.between(500, heaviest)], spacings = List<Int?>()
  for _ in 1..rng.between(fewest_axles, most_axles) {
    loads.push(rng.between(500, heaviest))
    spacings.push(rng.between(40, 300))
  }

  Reading { loads, spacings, speed: rng.between(10, 100), temperature: rng.between(-40, 170) }
}

fn main() {
  titles = ["add", "screen_batch", "all verdicts", "replay"].map(title => title.pad_start(14))
  Console.print("microseconds".pad_end(26) + titles.join(""))
  for trucks in [1, 100, 20_000, 500_000] {
    time("{trucks} usual", trucks, 100, (edit rng) => highway.next_truck(edit rng))
  }

  time("1 usual, 1 proposal", 1, 1, (edit rng) => highway.next_truck(edit rng))
  time("10,000 proposals", 500_000, 10_000, (edit rng) => highway.next_truck(edit rng))
  time("unrelated axles", 500_000, 100, (edit rng) => scattered(edit rng, 2, 9, 18_000))
  time("long and overweight", 500_000, 100, (edit rng) => scattered(edit rng, 10, 13, 30_000))
  time("wild loads", 500_000, 100, (edit rng) => scattered(edit rng, 2, 9, 200_000))
}
