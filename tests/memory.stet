// Runs the package's calls on large inputs, under a cap on their memory. test/memory.sh builds it.

import random
import tasks
import weighscreen { Limits, Traffic, replay }
import ../demo/highway

fn main() {
  station = highway.station()

  var rng = random.new(1), year = Traffic()
  for _ in 0..highway.trucks_per_year { year.add(highway.next_truck(edit rng)) }

  // The answers take 11 MB.
  proposals = grid(100_000)
  capped = tasks.isolated(
    limits: tasks.Limits { memory: 100 << 20 },
    () => replay(station, year, proposals),
  )

  if capped != replay(station, year, proposals) { panic("the cap changed the answers") }
  Console.print("the memory is within its caps")
}

// Every mix of ten values for each limit, as far as `count`.
fn grid(count: Size) -> List<Limits> {
  List.filled_by(count, i => Limits {
    single: 18_000 + i % 10 * 500,
    tandem: 32_000 + i / 10 % 10 * 500,
    tridem: 40_000 + i / 100 % 10 * 500,
    quad: 48_000 + i / 1_000 % 10 * 500,
    total: 76_000 + i / 10_000 % 10 * 1_000,
  })
}
