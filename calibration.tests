fn curve_of(points: [(i16, Factor)]) -> Curve {
  Curve(points.map(((at, factor)) => Point { at, factor }))
}

fn sample_factor(at: Int) -> Int {
  curve_of([(-10, 10_400), (30, 10_000), (34, 10_002), (70, 9_100)]).factor_at(at)
}

test sample_factor {
  Int.min_value() => 10_400
  -11             => 10_400
  -10             => 10_400
  -9              => 10_390
  10              => 10_200
  30              => 10_000
  31              => 10_001
  33              => 10_002
  34              => 10_002
  52              => 9_551
  69              => 9_125
  70              => 9_100
  Int.max_value() => 9_100
}

test "a curve needs points that rise" {
  expect curve_of([]) fails :no_points
  expect curve_of([(5, 10_000), (5, 10_100)]) fails :out_of_order(1)
  expect curve_of([(5, 10_000), (9, 10_000), (7, 10_000)]) fails :out_of_order(2)
  expect "{CurveError.no_points}" == "a calibration curve needs at least one point"
  expect "{CurveError.out_of_order(2)}" == "calibration point 2 isn't above the point before it"
}

test "the widest curve doesn't overflow" {
  expect curve_of([(-32_768, 5_000), (32_767, 20_000)]).factor_at(0) == 12_500
}

test "the speed and the temperature each use their own curve" {
  calibration = Calibration {
    by_speed: curve_of([(40, 10_000), (80, 11_000)]),
    by_temperature: curve_of([(0, 10_500), (100, 9_500)]),
  }

  expect calibration.factor(60, 50) == 10_500
  expect calibration.factor(40, 100) == 9_500
  expect calibration.factor(41, 48) == 10_045  // 1.0025 times 1.002 is 1.004505.
  expect Calibration {}.factor(60, 50) == unity
}

test corrected {
  20_000, 10_000 => 20_000
  20_000, 10_250 => 20_500
  4_999, 10_001  => 4_999
  5_000, 10_001  => 5_001
  0, 40_000      => 0
  65_000, 40_000 => 260_000
}
