import random
import weighscreen {
  Calibration, Curve, Limits, Point, Reading, Reason, Station, Traffic, screen, screen_batch,
}
import ./generate { draw_readings, draw_station, enter_temperature, usual_limits, widest }
import ./helpers { expect_agreement }

test "a batch gives each truck the plain verdict" (seed: u64, count: u8) {
  var rng = random.new(seed)
  station = draw_station(edit rng)
  readings = draw_readings(edit rng, station.plausible, count)
  expect_agreement(station, readings)
  expect_agreement(enter_temperature(edit rng, station), readings)
}

test "a batch of several segments has every reason, and trucks that pass" {
  var rng = random.new(1)
  station = Station {
    limits: Limits { ..usual_limits, bridge: :on(90) },
    calibration: Calibration {},
  }

  readings = draw_readings(edit rng, station.plausible, 5_000)
  expect_agreement(Station { ..station, limits: usual_limits }, readings)
  expect_agreement(station, readings)

  verdicts = readings.map(reading => screen(station, reading))
  expect verdicts.any(verdict => verdict.signal() == :pass)
  for reason in Reason.all { expect verdicts.any(verdict => verdict.reasons.has(reason)) }
}

test "an empty batch has no verdicts" {
  expect_agreement(Station { limits: usual_limits, calibration: Calibration {} }, [])
}

test "the longest and heaviest truck doesn't overflow a lane" {
  doubling = Calibration { by_speed: Curve.flat(20_000), by_temperature: Curve.flat(20_000) }
  limit = each(66_299_999, 66_300_000)
  station = Station {
    limits: Limits {
      ..usual_limits,
      quad: limit,
      total: limit,
      bridge: each(:off, :on(50), :on(200)),
    },
    calibration: doubling,
    plausible: widest,
  }

  reading = Reading {
    loads: List<Int?>.filled(each(255, 256), 65_000),
    spacings: [],
    speed: 254,
    temperature: 194,
  }

  spacings = List<Int?>.filled(reading.loads.size - 1, each(0, 65_000))
  expect_agreement(station, [Reading { ..reading, spacings }])
}

test "every speed and temperature gets its own factor" {
  calibration = Calibration {
    by_speed: Curve([Point { at: 0, factor: 5_000 }, Point { at: 254, factor: 20_000 }]),
    by_temperature: Curve([Point { at: -60, factor: 19_999 }, Point { at: 194, factor: 5_001 }]),
  }

  readings = List.filled_by(260, i => Reading {
    loads: [64_999, 7 * i],
    spacings: [50],
    speed: i - 2,
    temperature: 197 - i,
  })

  expect_agreement(Station { limits: usual_limits, calibration, plausible: widest }, readings)
}

test "each truck is found again, on both sides of the end of a page" {
  set_time_limit(120s)
  var rng = random.new(3)
  station = Station {
    limits: Limits { ..usual_limits, bridge: each(:off, :on(90)) },
    calibration: Calibration {},
  }

  readings = draw_readings(edit rng, station.plausible, 997)
  verdicts = readings.map(reading => screen(station, reading))

  var traffic = Traffic()
  for truck in 0..each(65_536, 70_001) { traffic.add(readings[truck % readings.size]) }
  screening = screen_batch(station, traffic)
  for truck in 0..traffic.size() by 3 {
    expect screening.verdict(truck) == verdicts[truck % readings.size]
  }
}

test "trucks with any number of axles are told apart" {
  // The bins for 137 and 138 axles have the same low bytes as those for 1 and 2.
  var readings = List<Reading>()
  for round in 0..3 {
    for axles in [1, 2, 9, 10, 135, 136, 137, 138, 255] {
      readings.push(Reading {
        loads: List<Int?>.filled_by(axles, axle => 100 * round + axle),
        spacings: List<Int?>.filled(axles - 1, 200),
        speed: 60,
        temperature: 70,
      })
    }
  }

  station = Station {
    limits: Limits { ..usual_limits, total: 30_000 },
    calibration: Calibration {},
    plausible: widest,
  }

  expect_agreement(station, readings)
}

test "a segment isn't skipped if a truck is one pound over just one limit" {
  lax = Limits { single: 10_000, tandem: 20_000, tridem: 30_000, quad: 50_000, total: 60_000 }
  tight = each(
    lax,
    Limits { ..lax, single: 9_999 },
    Limits { ..lax, tandem: 19_999 },
    Limits { ..lax, tridem: 29_999 },
    Limits { ..lax, quad: 49_999 },
    Limits { ..lax, quad: 39_999 },
    Limits { ..lax, total: 59_999 },
  )

  // The heavy truck has the middle speed, and the greatest factor is there.
  peak = Curve([
    Point { at: 50, factor: 9_000 },
    Point { at: 60, factor: 10_000 },
    Point { at: 70, factor: 9_000 },
  ])
  close = each(0..5)
  heavy = Reading {
    loads: List<Int?>.filled(6, 10_000),
    spacings: List<Int?>.filled_by(5, gap => if gap < close { 96 } else { 97 }),
    speed: 60,
    temperature: 60,
  }

  light = Reading {
    ..heavy,
    loads: List<Int?>.filled(6, 9_000),
    spacings: List<Int?>.filled(5, 200),
  }

  expect_agreement(
    Station { limits: tight, calibration: Calibration { by_speed: peak, by_temperature: peak } },
    [Reading { ..light, speed: 50 }, heavy, Reading { ..light, speed: 70 }],
  )
}

test "a weight is exact on both sides of 16 bits" {
  calibration = Calibration { by_speed: Curve.flat(10_100) }
  readings = List.filled_by(8, i => Reading {
    loads: [9_000, 64_882 + i],
    spacings: [200],
    speed: 60,
    temperature: 70,
  })

  station = Station { limits: usual_limits, calibration, plausible: widest }
  expect readings.any(reading => screen(station, reading).weights[1] == 65_535)
  expect_agreement(station, readings)
}
