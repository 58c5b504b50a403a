import random
import weighscreen { Calibration, Limits, Reading, Station, Traffic, replay }
import ../demo/highway
import ./generate {
  draw_limits, draw_readings, draw_station, enter_temperature, usual_limits, widest,
}
import ./helpers { expect_agreement }

test "a replay counts what screening each truck would do" (seed: u64, count: u8) {
  var rng = random.new(seed)
  station = draw_station(edit rng)
  var proposals = List<Limits>()
  for _ in 0..rng.below(4) { proposals.push(draw_limits(edit rng)) }
  readings = draw_readings(edit rng, station.plausible, count)
  expect_agreement(station, readings, proposals)
  expect_agreement(enter_temperature(edit rng, station), readings, proposals)
}

test "a replay of several segments counts each truck once" {
  var rng = random.new(2)
  station = Station { limits: usual_limits, calibration: Calibration {} }
  mixed = Limits { ..usual_limits, tandem: 27_000, total: 55_000 }
  expect_agreement(station, draw_readings(edit rng, station.plausible, 5_000), [mixed])
}

test "segments that share a part don't see each other's trucks" {
  // Each axle count gets a segment, and they have uneven sizes.
  var readings = List<Reading>()
  for axles in 2..=70 {
    for i in 0..(1 + axles % 3) {
      loads = List<Int?>.filled(axles, 800 * (i + 1))
      readings.push(Reading {
        loads,
        spacings: List<Int?>.filled(axles - 1, 200),
        speed: 60,
        temperature: 70,
      })
    }
  }

  station = Station { limits: usual_limits, calibration: Calibration {}, plausible: widest }
  expect_agreement(station, readings, [Limits { ..usual_limits, total: 30_000 }])
}

test "a full segment can be stopped for every reason at once" {
  heavy = Reading {
    loads: List<Int?>.filled(4, 21_000),
    spacings: [52, 52, 52],
    speed: each(60, 0),
    temperature: 70,
  }

  lax = Limits { single: 90_000, tandem: 90_000, tridem: 90_000, quad: 90_000, total: 90_000 }
  expect_agreement(
    Station { limits: usual_limits, calibration: Calibration {} },
    List.filled(1_024, heavy),
    [lax],
  )
}

test "tighter limits let no stopped truck pass" (seed: u64, cuts: [u16; 5], points: u8) {
  var rng = random.new(seed)
  station = draw_station(edit rng)
  current = station.limits
  highest = if current.bridge is :on(percentage) { percentage } else { 201 }
  tighter = Limits {
    single: max(0, current.single - cuts[0]),
    tandem: max(0, current.tandem - cuts[1]),
    tridem: max(0, current.tridem - cuts[2]),
    quad: max(0, current.quad - cuts[3]),
    total: max(0, current.total - cuts[4]),
    bridge: if points == 0 { current.bridge } else { :on(max(50, highest - points)) },
  }

  outcome = replay(station, Traffic.of(draw_readings(edit rng, station.plausible, 100)), [tighter])
  expect outcome.proposed[0].newly_passed == 0
  expect outcome.proposed[0].stops == outcome.current.stops + outcome.proposed[0].newly_stopped
}

test "likely traffic is counted exactly under many nearby proposals" (seed: u64) {
  var rng = random.new(seed), readings = List<Reading>(), proposals = List<Limits>()
  for _ in 0..100 { readings.push(highway.next_truck(edit rng, fullest: 115)) }
  for _ in 0..20 {
    proposals.push(Limits {
      single: rng.between(17_000, 23_000),
      tandem: rng.between(29_000, 39_000),
      tridem: rng.between(36_000, 48_000),
      quad: rng.between(42_000, 58_000),
      total: rng.between(68_000, 92_000),
      bridge: if seed % 2 == 0 or rng.chance(0.3) { :off } else { :on(rng.between(85, 115)) },
    })
  }

  expect_agreement(highway.station(), readings, proposals)
}
