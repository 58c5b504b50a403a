// Holds each call to the memory that README.md gives for it, at many sizes. test/memory.sh builds
// this. The caps are on the heap, and work under one runs on one core, so any machine will do.

import random { Rng }
import tasks
import weighscreen { Limits, Reading, Station, Traffic, replay, screen_batch }
import ../demo/highway

const megabyte = 1 << 20

type Kind = usual | wild

fn main() {
  for trucks in [1, 70_000, 1_000_000, highway.trucks_per_year] {
    for kind in Kind.all { try_traffic(kind, trucks) }
  }

  Console.print("the memory is within its caps")
}

fn try_traffic(kind: Kind, trucks: Size) {
  name = "{trucks} {kind} trucks"
  bytes_a_truck = if kind is :usual { 15 } else { 28 }
  run_within(bytes_a_truck * trucks + 2 * megabyte, "adding {name}", () => {
    make(kind, trucks).size()
  })

  traffic = make(kind, trucks)
  station = highway.station()
  stops_all = Station { ..station, limits: Limits { ..station.limits, total: 0 } }
  run_within(20 * trucks + 4 * megabyte, "screening {name}", () => {
    screen_batch(stops_all, traffic).verdict(trucks - 1)
  })

  with_formula = Station { ..station, limits: Limits { ..stops_all.limits, bridge: :on(50) } }
  run_within(20 * trucks + 4 * megabyte, "screening {name} by the bridge formula", () => {
    screen_batch(with_formula, traffic).verdict(trucks - 1)
  })

  // However much traffic there is, only the answers grow with the proposals.
  for proposals in [grid(0), grid(5_000), sweep(20_000), bridge_sweep(20_000), grid(100_000)] {
    run_within(120 * proposals.size + 40 * megabyte, "{proposals.size} proposals on {name}", () => {
      replay(station, traffic, proposals)
    })
  }
}

// The work has to fit in `bytes`, and to give the answer that it gives on all cores.
fn run_within<R: Copy + Owned + Equal>(bytes: Int, name: Str, work: concurrent fn() -> R) {
  answer = tasks.isolated(limits: tasks.Limits { memory: bytes }, work) catch tasks.StopReport(_) {
    Log.line("{name} was stopped")
    panic("the work didn't finish within its cap")
  }

  if answer != work() { panic("one core and several gave different answers") }
}

fn make(kind: Kind, trucks: Size) -> Traffic {
  var rng = random.new(1), traffic = Traffic()
  for _ in 0..trucks {
    traffic.add(if kind is :usual { highway.next_truck(edit rng) } else { wild_truck(edit rng) })
  }

  traffic
}

// Five axles, with values that need all of their 16 bits.
fn wild_truck(edit rng: Rng) -> Reading {
  var loads = List<Int?>(), spacings = List<Int?>()
  for _ in 0..5 { loads.push(rng.below(65_536)) }
  for _ in 0..4 { spacings.push(rng.below(65_536)) }
  Reading { loads, spacings, speed: rng.below(65_536), temperature: rng.below(65_536) }
}

// Every mix of ten values for each limit, as far as `count`.
fn grid(count: Size) -> List<Limits> {
  List.filled_by(count, i => Limits {
    single: 18_000 + i % 10 * 500,
    tandem: 32_000 + i / 10 % 10 * 500,
    tridem: 40_000 + i / 100 % 10 * 500,
    quad: 48_000 + i / 1_000 % 10 * 500,
    total: 76_000 + i / 10_000 % 10 * 1_000,
  })
}

// Proposals that have no limit in common.
fn sweep(count: Size) -> List<Limits> {
  List.filled_by(count, i => Limits {
    single: 18_000 + i,
    tandem: 32_000 + i,
    tridem: 40_000 + i,
    quad: 48_000 + i,
    total: 76_000 + i,
  })
}

// The same with every bridge percentage, and now and then with the formula off.
fn bridge_sweep(count: Size) -> List<Limits> {
  var proposals = sweep(count)
  for i, edit limits in proposals {
    percentage = 50 + i % 160
    limits.bridge = if percentage <= 200 { :on(percentage) } else { :off }
  }

  proposals
}
