// The owner's cases for the corners where a batch or a replay could drift from `screen`.

import weighscreen {
  Limits, Plausible, Reading, Reason, Run, Station, Traffic, Verdict, replay, screen_batch,
}
import ./agreement { compare }
import ./generate { unlimited }
import ./helpers {
  agreed_verdict, dump_truck, expect_agreement, for_temperature, heavy_semi, legal, truck,
}

const usual = Station { limits: legal, calibration: for_temperature }

fn unweighed(flaw: Reason) -> Verdict { Verdict { reasons: [flaw], weights: [] } }

test "off is not just a high percentage" {
  readings = [
    truck([30_000; 3], [48, 48]),
    truck([22_668, 22_666, 22_666], [48, 48]),
    truck([22_669, 22_666, 22_666], [48, 48]),
  ]

  off = Station { ..usual, limits: unlimited }
  highest = Limits { ..unlimited, bridge: :on(200) }
  proposals = [highest, unlimited, Limits { ..unlimited, bridge: :on(50) }, highest]
  expect compare(off, readings, proposals).all(verdict => verdict.signal() == :pass)

  verdicts = compare(Station { ..off, limits: highest }, readings, proposals)
  expect verdicts[0].reasons == [:over_bridge] and verdicts[2].reasons == [:over_bridge]
  expect verdicts[0].worst_run == Run { first: 0, last: 2, weight: 90_000, allowance: 34_000 }
  expect verdicts[1].signal() == :pass
  expect verdicts[2].worst_run == Run { first: 0, last: 2, weight: 68_001, allowance: 34_000 }

  tallies = replay(off, Traffic.of(readings), proposals).proposed
  expect tallies.map(tally => tally.stops) == [2, 0, 3, 2]
  expect tallies.all(tally => tally.newly_stopped == tally.stops)
}

test "a mistyped temperature calls in even the coldest probe readings" {
  at = Station { ..usual, plausible: Plausible { min_temperature: -60, max_temperature: 100 } }
  readings =
    [-60, -59, 100].map(temperature => Reading { ..truck([10_000; 2], [200]), temperature })

  expect compare(Station { ..at, entered_temperature: :on(101) }, readings, [])
    == List.filled(3, unweighed(:implausible_temperature))
  expect compare(Station { ..at, entered_temperature: :on(100) }, readings, [])
    == List.filled(3, Verdict { reasons: [], weights: [9_786, 9_786] })
}

test "plausible loads are judged as measured" {
  rows: List<(Int, List<Int>, Verdict)> = [
    (0, [50_000, 9_000], Verdict { reasons: [:over_single], weights: [53_000, 9_540] }),
    (0, [499, 499], unweighed(:implausible_load)),
    (140, [50_001, 9_000], unweighed(:implausible_load)),
    (140, [500, 500], Verdict { reasons: [], weights: [475, 475] }),
  ]

  for (temperature, loads, verdict) in rows {
    expect agreed_verdict(usual, Reading { ..truck(loads, [200]), temperature }) == verdict
  }
}

test "a range whose minimum is above its maximum believes nothing" {
  at = Station { ..usual, plausible: Plausible { min_speed: 70, max_speed: 50 } }
  readings = [50, 60, 70].map(speed => Reading { ..heavy_semi, speed })
  expect compare(at, readings, [unlimited]) == List.filled(3, unweighed(:implausible_speed))

  tally = replay(at, Traffic.of(readings), [unlimited]).proposed[0]
  expect (tally.stops, tally.newly_passed) == (3, 0)
}

test "one traffic serves three stations" {
  reading = truck([12_000, 19_000, 19_000], [200, 120])
  traffic = Traffic.of([reading])
  rows: List<(Station, List<Reason>)> = [
    (usual, []),
    (Station { ..usual, group_spacing: 120 }, [:over_tandem]),
    (Station { ..usual, plausible: Plausible { max_axles: 2 } }, [:implausible_axle_count]),
  ]

  for (at, reasons) in rows {
    verdict = agreed_verdict(at, reading)
    expect verdict.reasons == reasons and screen_batch(at, traffic).verdict(0) == verdict

    tally = replay(at, traffic, []).current
    expect tally.stops == reasons.size and reasons.all(reason => tally.count(reason) == 1)
  }
}

test "traffic grows from nothing, and a copy of it stays as it was" {
  var traffic = Traffic()
  empty = replay(usual, traffic, [unlimited, Limits { ..legal, bridge: :on(100) }])
  expect empty.trucks == 0 and empty.proposed.size == 2
  for tally in [empty.current] + empty.proposed {
    expect (tally.stops, tally.newly_stopped, tally.newly_passed) == (0, 0, 0)
    expect Reason.all.all(reason => tally.count(reason) == 0)
  }

  traffic.add(dump_truck)
  expect screen_batch(usual, traffic).signal(0) == :pass
  expect replay(usual, traffic, []).current.stops == 0

  earlier = copy traffic
  traffic.add(heavy_semi)
  screening = screen_batch(usual, traffic)
  expect screening.size() == 2 and screening.signal(0) == :pass
  expect screening.reasons(1) == [:over_tandem, :over_total]
  expect replay(usual, traffic, []).current.stops == 1
  expect earlier.size() == 1 and replay(usual, earlier, []).current.stops == 0
  expect_agreement(usual, [dump_truck, heavy_semi])
}
