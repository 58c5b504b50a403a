// Times a year of traffic.

import random
import weighscreen { Limits, Reading, Station, Traffic }
import ../demo/highway

// Prints the best time of a few runs. `work` returns a count, so that none of it can be left out.
fn time(name: Str, runs: Int, work: fn() -> Int) {
  var best = 1h, count = 0
  for _ in 0..runs {
    start = Clock.monotonic()
    count = work()
    best = min(best, Clock.monotonic() - start)
  }

  millis = (best.float_seconds() * 1e3).to_fixed(1)
  nanos = (best.float_seconds() * 1e9 / F64(highway.trucks_per_year)).to_fixed(2)
  Console.print(
    "{name.pad_end(28)}{millis.pad_start(8)} ms{nanos.pad_start(8)} ns a truck  ({count})"
  )
}

fn main() {
  var rng = random.new(2027), readings = List<Reading>()
  for _ in 0..highway.trucks_per_year { readings.push(highway.next_truck(edit rng)) }
  year = Traffic.of(readings)

  station = highway.station()
  Console.print("With the bridge formula off")
  time_calls(station, readings, year)

  // At 50, most trucks are called in and hardly a segment is skipped.
  for bridge in [100, 50] {
    Console.print("\nWith bridge {bridge}")
    time_calls(
      Station { ..station, limits: Limits { ..station.limits, bridge: :on(bridge) } },
      readings,
      year,
    )
  }
}

fn time_calls(station: Station, readings: [Reading], year: Traffic) {
  proposals = List.filled_by(100, i => Limits { ..station.limits, total: 72_000 + 100 * i })

  time(
    "screen, one by one",
    3,
    () => readings.count(reading => weighscreen.screen(station, reading).signal() == :pull_in),
  )
  time("pack into a Traffic", 3, () => Traffic.of(readings).size())
  time("screen_batch", 10, () => weighscreen.screen_batch(station, year).size())
  time("screen_batch, read signals", 10, () => {
    screening = weighscreen.screen_batch(station, year)
    var stops = 0
    for truck in 0..screening.size() { stops += Int(screening.signal(truck) == :pull_in) }
    stops
  })

  time("screen_batch, read stops", 3, () => {
    screening = weighscreen.screen_batch(station, year)
    var runs = 0
    for truck in 0..screening.size() {
      if screening.signal(truck) == :pass { continue }
      runs += Int(screening.verdict(truck).worst_run is not none)
    }

    runs
  })

  time(
    "replay 1 proposal",
    20,
    () => weighscreen.replay(station, year, proposals[..1]).current.stops,
  )
  time("replay 100 proposals", 10, () => weighscreen.replay(station, year, proposals).current.stops)

  // This is the worst case for a replay, since one proposal stops every truck.
  harsh = [Limits { ..station.limits, total: 0 }] + proposals[1..]
  time(
    "replay 100, one stopping all",
    5,
    () => weighscreen.replay(station, year, harsh).current.stops,
  )
}
