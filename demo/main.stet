// Screens the first few trucks of a made-up year, and then asks what other total limits would do.

import random
import weighscreen { Limits, Reason, Traffic }
import ./highway

fn main() {
  station = highway.station()

  var rng = random.new(2027), year = Traffic()
  for _ in 0..highway.trucks_per_year { year.add(highway.next_truck(edit rng)) }

  Console.print("The first five trucks that are called in:")
  screening = weighscreen.screen_batch(station, year)
  var shown = 0
  for truck in 0..screening.size() {
    if screening.signal(truck) == :pass { continue }
    verdict = screening.verdict(truck)
    Console.print("  truck {truck}: {verdict.reasons}, with axles of {verdict.weights} lb")
    shown += 1
    if shown == 5 { break }
  }

  proposals = [72_000, 76_000, 78_000, 82_000].map(total => Limits { ..station.limits, total })
  outcome = weighscreen.replay(station, year, proposals)
  Console.print(
    "\nOf {outcome.trucks.with_commas()} trucks, {outcome.current.stops.with_commas()} are stopped:"
  )
  for reason in Reason.all {
    Console.print("{cell(outcome.current.count(reason))}  {reason}")
  }

  Console.print("\n   total limit         stops newly stopped  newly passed")
  for i, tally in outcome.proposed {
    Console.print(
      [proposals[i].total, tally.stops, tally.newly_stopped, tally.newly_passed].map(cell).join("")
    )
  }
}

fn cell(number: Int) -> Text { number.with_commas().pad_start(14) }
