// The owner's cases for the bridge formula, through the public calls.

import weighscreen {
  Calibration, Curve, GroupSpacing, Limits, Percentage, Reading, Reason, Run, Setting, Station,
  Traffic, replay, screen_batch,
}
import ./helpers { agreed_verdict, dump_truck, expect_agreement, heavy_semi, legal, truck }

fn station(bridge: Setting<Percentage>) -> Station {
  Station { limits: Limits { ..legal, bridge }, calibration: Calibration {} }
}

const two_tandems = truck([12_000, 17_000, 17_000, 17_000, 17_000], [186, 52, 324, 50])
const close_pair = truck([19_500; 2], [96])
const spread_axles = truck([20_000; 4], [97; 3])
const close_three = truck([12_000, 14_000, 14_000, 14_000], [300, 48, 48])
const longer_three = Reading { ..close_three, spacings: [300, 48, 49] }
const close_four = truck([12_000, 12_500, 12_500, 12_500, 12_500], [360, 32, 32, 32])
const doubtful = Reading { ..dump_truck, speed: none }

fn run(first: Int, last: Int, weight: Int, allowance: Int) -> Run {
  Run { first, last, weight, allowance }
}

fn expect_verdict(at: Station, reading: Reading, reasons: [Reason], worst_run: Run? = none) {
  verdict = agreed_verdict(at, reading)
  expect verdict.reasons == reasons and verdict.worst_run == worst_run
}

// The settings.

test "the formula is off unless it's given" {
  expect legal.bridge is :off and station(:on(100)).limits.bridge is :on(100)
  expect_verdict(Station { limits: legal, calibration: Calibration {} }, dump_truck, [])
}

test "a percentage is from 50 to 200" {
  expect Percentage.of(each(50, 200)) is not none
  expect Percentage.of(each(49, 201)) is none
}

test "a group spacing is from 96 to 65,000" {
  expect GroupSpacing.of(each(96, 120, 65_000)) is not none
  expect GroupSpacing.of(each(0, 72, 95, 65_001)) is none
}

// Runs that are longer than 96 in.

test "a short, heavy truck is called in, though it's within every other limit" {
  whole = run(0, 3, 61_500, 55_500)
  expect_verdict(station(:on(each(100, 110))), dump_truck, [:over_bridge], whole)
  expect_verdict(station(:on(111)), dump_truck, [])

  low_total = Station {
    ..station(:on(100)),
    limits: Limits { ..legal, total: 60_000, bridge: :on(100) },
  }

  expect_verdict(low_total, dump_truck, [:over_total, :over_bridge], whole)
}

test "axles that are in no group are still a run" {
  expect_verdict(
    station(:on(each(100, 137))),
    spread_axles,
    [:over_bridge],
    run(0, 3, 80_000, 58_000),
  )
  expect_verdict(station(:on(138)), spread_axles, [])
}

test "half of 500 lb goes down, and the formula applies to corrected weights" {
  just_within = truck([15_500, 15_000, 15_000], [106, 50])
  expect_verdict(station(:on(100)), just_within, [])

  just_over = truck([15_501, 15_000, 15_000], [106, 50])
  expect_verdict(station(:on(100)), just_over, [:over_bridge], run(0, 2, 45_501, 45_500))

  adding = Station {
    ..station(:on(100)),
    calibration: Calibration { by_speed: Curve.flat(10_100) },
  }

  expect_verdict(adding, just_within, [:over_bridge], run(0, 2, 45_955, 45_500))
}

test "two tandems get their exception only from 36 ft" {
  expect_verdict(station(:on(100)), two_tandems, [])

  shorter = Reading { ..two_tandems, spacings: [187, 52, 323, 50] }
  expect_verdict(station(:on(100)), shorter, [:over_bridge], run(1, 4, 68_000, 65_500))
}

// Pairs within 96 in.

test "a pair within 96 in is left to the tandem limit, whatever the group spacing is" {
  pair = run(0, 1, 39_000, 38_000)
  expect_verdict(station(:on(100)), close_pair, [:over_tandem])
  expect_verdict(station(:on(100)), truck([19_500; 2], [97]), [:over_bridge], pair)
  expect_verdict(station(:on(100)), truck([19_500; 2], [102]), [])

  wide = Station { ..station(:on(100)), group_spacing: 120 }
  expect_verdict(wide, truck([19_500; 2], [97]), [:over_tandem, :over_bridge], pair)
  expect_verdict(wide, close_pair, [:over_tandem])
  expect_verdict(wide, two_tandems, [])
}

test "a pair within 96 in is always a tandem" {
  at = Station { ..station(:on(100)), group_spacing: each(96, 120) }
  pair = truck([12_000, 20_000, 20_000], [300, each(72, 73, 84, 96)])
  expect_verdict(at, pair, [:over_tandem])
}

// Three or more axles within 96 in.

test "three axles within 96 in are allowed 34,000 lb, and the percentage applies to that" {
  expect_verdict(
    station(:on(each(100, 123))),
    close_three,
    [:over_bridge],
    run(1, 3, 42_000, 34_000),
  )
  expect_verdict(station(each(:on(124), :off)), close_three, [])
  expect_verdict(station(:on(100)), longer_three, [])

  just_within = Reading { ..close_three, loads: [12_000, 11_334, 11_333, 11_333] }
  expect_verdict(station(:on(100)), just_within, [])

  just_over = Reading { ..close_three, loads: [12_000, 11_335, 11_333, 11_333] }
  expect_verdict(station(:on(100)), just_over, [:over_bridge], run(1, 3, 34_001, 34_000))
}

test "close axles get that allowance whatever the tandem limit and the group spacing are" {
  other = Station {
    limits: Limits { ..legal, tandem: each(28_000, 50_000), bridge: :on(100) },
    calibration: Calibration {},
    group_spacing: each(96, 120),
  }

  expect_verdict(other, close_three, [:over_bridge], run(1, 3, 42_000, 34_000))
  expect_verdict(other, longer_three, [])
}

test "four axles within 96 in are allowed no more than three, and two are never named" {
  expect_verdict(station(:on(100)), close_four, [:over_bridge], run(1, 4, 50_000, 34_000))

  longer = Reading { ..close_four, spacings: [360, 32, 32, 33] }
  expect_verdict(station(:on(100)), longer, [:over_bridge], run(1, 3, 37_500, 34_000))
  expect_verdict(station(:on(50)), truck([17_000; 2], [96]), [])
}

// Which run is named.

test "of two runs that are as bad, the one at the front is named" {
  tied = truck([19_500; 4], [97, 600, 97])
  expect_verdict(station(:on(100)), tied, [:over_bridge], run(0, 1, 39_000, 38_000))
}

test "a doubtful reading keeps its reasons, and names no run" {
  expect_verdict(station(:on(100)), doubtful, [:incomplete])
  expect_verdict(station(:on(100)), Reading { ..dump_truck, speed: 3 }, [:implausible_speed])
}

// Batches and replays of several trucks.

test "a batch and a replay apply the formula, and each proposal has its own percentage" {
  readings = [dump_truck, two_tandems, close_pair, spread_axles, doubtful]
  expect_agreement(station(:on(100)), readings)

  outcome = replay(station(:on(100)), Traffic.of(readings), [
    legal,
    Limits { ..legal, bridge: :on(99) },
    Limits { ..legal, bridge: :on(111) },
    Limits { ..legal, total: 79_999 },
  ])

  counts = ([outcome.current] + outcome.proposed).map(tally => {
    (tally.stops, tally.newly_stopped, tally.newly_passed, tally.count(:over_bridge))
  })

  expect counts == [(4, 0, 0, 2), (2, 0, 2, 0), (5, 1, 0, 3), (3, 0, 1, 1), (4, 1, 1, 0)]
}

test "a batch and a replay judge close axles" {
  readings = [close_three, longer_three, close_four, heavy_semi]
  expect_agreement(station(:on(100)), readings)

  outcome =
    replay(station(:on(100)), Traffic.of(readings), [Limits { ..legal, bridge: :on(124) }, legal])
  counts = ([outcome.current] + outcome.proposed).map(tally => {
    (tally.stops, tally.newly_stopped, tally.newly_passed, tally.count(:over_bridge))
  })

  expect counts == [(3, 0, 0, 3), (2, 0, 1, 1), (1, 0, 2, 0)]
}

test "a replay shows what switching the formula on would cost" {
  traffic = Traffic.of([dump_truck, two_tandems, close_pair, spread_axles, doubtful])
  outcome = replay(station(:off), traffic, [Limits { ..legal, bridge: :on(100) }])
  tally = outcome.proposed[0]
  expect (outcome.current.stops, outcome.current.count(:over_bridge)) == (2, 0)
  expect (tally.stops, tally.newly_stopped, tally.newly_passed) == (4, 2, 0)
}

test "a segment isn't skipped just because its shortest truck is let off" {
  // The second truck is too long to be left to the tandem limit, or to be two tandems.
  readings = each(
    [close_pair, truck([19_500; 2], [97])],
    [truck([17_000; 4], [96, 240, 96]), truck([17_000; 4], [97, 240, 96])],
  )

  lax = Station {
    ..station(:on(100)),
    limits: Limits { ..legal, tandem: 40_000, bridge: :on(100) },
  }

  traffic = Traffic.of(readings)
  screening = screen_batch(lax, traffic)
  expect screening.reasons(0) == [] and screening.reasons(1) == [:over_bridge]
  expect replay(lax, traffic, []).current.count(:over_bridge) == 1
}
