// The owner's cases for an entered temperature, and its edges, through the public calls.

import weighscreen {
  Calibration, Curve, Limits, Plausible, Reading, Reason, Run, Setting, Station, Temperature,
  Traffic, Verdict, replay, screen, screen_batch,
}
import ./helpers { agreed_verdict, dump_truck, for_temperature, heavy_semi, legal, truck }

fn station(entered_temperature: Setting<Temperature>) -> Station {
  Station { limits: legal, calibration: for_temperature, entered_temperature }
}

const legal_semi = truck([11_500, 16_600, 16_600, 16_600, 16_600], [204, 52, 396, 49])

test "no temperature is entered unless it's given" {
  expect Station { limits: legal, calibration: Calibration {} }.entered_temperature is :off
}

test "a temperature is from -60 to 194" {
  expect Temperature.of(each(-60, 194)) is not none
  expect Temperature.of(each(-61, 195)) is none
}

test "a legal truck in a hot lane passes once that's entered, though the probe is off" {
  probed = agreed_verdict(station(:off), heavy_semi)
  expect probed.reasons == [:over_tandem, :over_total] and probed.total() == 81_600

  entered =
    agreed_verdict(station(:on(112)), Reading { ..heavy_semi, temperature: each(70, 20, 130) })
  expect entered.signal() == :pass and entered.total() == 79_152
  expect entered.weights == [11_640, 16_878, 16_878, 16_878, 16_878]
}

test "a heavy truck in a cold lane is called in once that's entered" {
  expect agreed_verdict(station(:off), legal_semi).signal() == :pass

  entered = agreed_verdict(station(:on(35)), legal_semi)
  expect entered.reasons == [:over_tandem, :over_total] and entered.total() == 80_237
  expect entered.weights == [11_845, 17_098, 17_098, 17_098, 17_098]
}

test "zero can be entered, and the curve is level beyond its ends" {
  plausible = Plausible { min_temperature: -60, max_temperature: 194 }
  cold = agreed_verdict(Station { ..station(:on(each(0, -20, -60))), plausible }, legal_semi)
  expect cold.weights == [12_190, 17_596, 17_596, 17_596, 17_596]

  hot = agreed_verdict(Station { ..station(:on(each(160, 194))), plausible }, heavy_semi)
  expect hot.weights == [11_400, 16_530, 16_530, 16_530, 16_530]
}

test "a truck's speed still gives the other factor" {
  calibration = Calibration { ..station(:on(112)).calibration, by_speed: Curve.flat(10_100) }
  expect calibration.factor(60, 112) == 9_797

  verdict = agreed_verdict(Station { ..station(:on(112)), calibration }, heavy_semi)
  expect verdict.reasons == [:over_tandem]
  expect verdict.weights == [11_756, 17_047, 17_047, 17_047, 17_047]
}

test "the bridge formula goes by the weights at the entered temperature" {
  exact = Station { ..station(:on(112)), limits: Limits { ..legal, bridge: :on(100) } }
  verdict = agreed_verdict(exact, dump_truck)
  expect verdict.reasons == [:over_bridge]
  expect verdict.worst_run == Run { first: 0, last: 3, weight: 59_655, allowance: 55_500 }

  lax = Station { ..exact, limits: Limits { ..legal, bridge: :on(110) } }
  expect agreed_verdict(lax, dump_truck).signal() == :pass
  expect agreed_verdict(Station { ..lax, entered_temperature: :off }, dump_truck).signal()
    == :pull_in
}

test "the same traffic is screened again with another entered temperature, and with none" {
  readings = [heavy_semi, legal_semi, dump_truck]
  traffic = Traffic.of(readings)
  proposals = [Limits { ..legal, total: 79_000 }, Limits { ..legal, bridge: :on(100) }]

  // These are the stops and the newly stopped, for the station's own limits and each proposal.
  rows = [
    (station(:on(112)), [(0, 0), (1, 1), (1, 1)]),
    (station(:on(35)), [(3, 0), (3, 0), (3, 0)]),
    (station(:off), [(1, 0), (1, 0), (2, 1)]),
  ]

  for (at, counts) in rows {
    screening = screen_batch(at, traffic)
    for number, reading in readings { expect screening.verdict(number) == screen(at, reading) }

    outcome = replay(at, traffic, proposals)
    tallies = [outcome.current] + outcome.proposed
    expect tallies.map(tally => (tally.stops, tally.newly_stopped)) == counts
    expect tallies.all(tally => tally.newly_passed == 0)
  }
}

test "an entered temperature doesn't excuse a probe's missing or implausible one" {
  missing = agreed_verdict(station(:on(112)), Reading { ..heavy_semi, temperature: none })
  expect missing == Verdict { reasons: [:incomplete], weights: [] }

  wild = agreed_verdict(station(:on(112)), Reading {
    ..heavy_semi,
    temperature: each(-41, 171, 70 + 256),
  })

  expect wild == Verdict { reasons: [:implausible_temperature], weights: [] }
}

test "no truck is weighed at an entered temperature that the station doesn't believe" {
  narrow = Plausible { min_temperature: 60, max_temperature: 80 }
  at = each(
    station(:on(194)),
    station(:on(171)),
    station(:on(-41)),
    Station { ..station(:on(35)), plausible: narrow },
    Station { ..station(:on(112)), plausible: narrow },
  )

  mistyped = Station { ..at, limits: Limits { ..legal, bridge: each(:off, :on(100)) } }
  expect agreed_verdict(mistyped, each(heavy_semi, legal_semi))
    == Verdict { reasons: [:implausible_temperature], weights: [] }
}

test "an entered temperature is believed up to the end of the plausible range" {
  at = each(station(:on(170)), Station {
    ..station(:on(194)),
    plausible: Plausible { max_temperature: 194 },
  })

  expect agreed_verdict(Station { ..at, limits: Limits { ..legal, bridge: :on(100) } }, heavy_semi)
    == Verdict { reasons: [], weights: [11_400, 16_530, 16_530, 16_530, 16_530] }
}

test "an implausible entered temperature takes its usual place among a reading's flaws" {
  rows: List<(Reading, List<Reason>)> = [
    (Reading { ..heavy_semi, speed: 101 }, [:implausible_speed, :implausible_temperature]),
    (Reading { ..heavy_semi, speed: none }, [:incomplete]),
    (Reading { ..heavy_semi, temperature: 171 }, [:implausible_temperature]),
    (truck([12_000], []), [:implausible_axle_count]),
    (truck([12_000] + List.filled(13, 9_000), [200; 13]), [:implausible_axle_count]),
  ]

  for (reading, reasons) in rows {
    expect agreed_verdict(station(:on(194)), reading) == Verdict { reasons, weights: [] }
  }
}

test "a replay at an implausible entered temperature stops every truck under any limits" {
  traffic = Traffic.of([
    truck([12_000, 14_000, 14_000, 14_000], [300, 48, 48]),
    truck([12_000, 14_000, 14_000, 14_000], [300, 48, 49]),
    truck([12_000, 12_500, 12_500, 12_500, 12_500], [360, 32, 32, 32]),
    heavy_semi,
  ])

  mistyped = Station { ..station(:on(194)), limits: Limits { ..legal, bridge: :on(100) } }
  outcome = replay(mistyped, traffic, [Limits { ..legal, bridge: :on(124) }, legal])
  for tally in [outcome.current] + outcome.proposed {
    expect (tally.stops, tally.newly_stopped, tally.newly_passed) == (4, 0, 0)
    for reason in Reason.all {
      expect tally.count(reason) == if reason == :implausible_temperature { 4 } else { 0 }
    }
  }
}
