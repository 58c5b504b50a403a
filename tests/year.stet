// Runs a whole year through the built package, and compares every verdict and count with the plain
// version's. It goes truck by truck, since a year's readings and verdicts would take gigabytes.
// test/year.sh builds it for each width of vector.

import random
import weighscreen { Limits, Station, Traffic, replay, screen, screen_batch }
import ../demo/highway
import ./counts { Counts }

fn main() {
  station = highway.station()
  proposal = Limits { single: 18_000, tandem: 35_000, tridem: 38_000, quad: 45_000, total: 60_000 }
  compare_year(station, proposal)

  with_formula = Station { ..station, limits: Limits { ..station.limits, bridge: :on(95) } }
  compare_year(with_formula, Limits { ..station.limits, tandem: 36_000, bridge: :on(100) })
  compare_year(Station { ..with_formula, entered_temperature: :on(0) }, station.limits)
}

fn compare_year(station: Station, proposal: Limits) {
  changed = Station { ..station, limits: proposal }

  var rng = random.new(1), year = Traffic()
  for _ in 0..highway.trucks_per_year { year.add(highway.next_truck(edit rng)) }
  screening = screen_batch(station, year)
  outcome = replay(station, year, [proposal])

  // The same seed gives the same trucks again.
  var again = random.new(1), current = Counts {}, proposed = Counts {}
  for truck in 0..highway.trucks_per_year {
    reading = highway.next_truck(edit again)
    plain = screen(station, reading)
    if screening.verdict(truck) != plain { panic("truck {truck} got another verdict in the batch") }
    current.add(plain, plain)
    proposed.add(plain, screen(changed, reading))
  }

  if not current.matches(outcome.current) { panic("the replay miscounted the current limits") }
  if not proposed.matches(outcome.proposed[0]) { panic("the replay miscounted the proposal") }
  Console.print("{outcome.trucks} trucks agree, and {current.stops} of them are stopped")
}
