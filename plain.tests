import ./calibration { Calibration, Curve, Point }
import ./tests/helpers { legal, truck }

fn station() -> Station { Station { limits: legal, calibration: Calibration {} } }

fn reasons(loads: [Int], spacings: [Int]) -> List<Reason> {
  screen(station(), truck(loads, spacings)).reasons
}

test "a weight that equals its limit passes, and one pound more doesn't" {
  expect reasons([20_000, 20_000], [200]) == []
  expect reasons([20_001, 9_000], [200]) == [:over_single]
  expect reasons([9_000, 20_001], [200]) == [:over_single]
  expect reasons([9_000, 17_000, 17_000], [200, 52]) == []
  expect reasons([9_000, 17_000, 17_001], [200, 52]) == [:over_tandem]
  expect reasons([14_000, 14_000, 14_000], [52, 52]) == []
  expect reasons([14_001, 14_000, 14_000], [52, 52]) == [:over_tridem]
  expect reasons([12_500, 12_500, 12_500, 12_500], [52, 52, 52]) == []
  expect reasons([12_500, 12_500, 12_500, 12_501], [52, 52, 52]) == [:over_quad]
  expect reasons([12_000, 17_000, 17_000, 17_000, 17_000], [200, 52, 400, 52]) == []
  expect reasons([12_001, 17_000, 17_000, 17_000, 17_000], [200, 52, 400, 52]) == [:over_total]
}

test "axles are a group up to the group spacing, and no further" {
  expect reasons([9_000, 19_000, 19_000], [200, 96]) == [:over_tandem]
  expect reasons([9_000, 19_000, 19_000], [200, 97]) == []
  expect reasons([15_000, 15_000, 15_000, 15_000], [52, 97, 52]) == []
}

test "smaller limits still apply inside a group" {
  expect reasons([20_001, 5_000], [52]) == [:over_single]
  expect reasons([5_000, 18_000, 18_000], [52, 52]) == [:over_tandem]
  expect reasons([1_000, 15_000, 15_000, 15_000], [52, 52, 52]) == [:over_tridem]
}

test "a group of five is held as a whole to the limit for four" {
  expect reasons([10_000; 5], [52; 4]) == []
  expect reasons([10_001; 5], [52; 4]) == [:over_quad]
}

test "every limit that's exceeded is reported" {
  expect reasons([21_000; 4], [52; 3])
    == [:over_single, :over_tandem, :over_tridem, :over_quad, :over_total]
}

test "limits apply to the corrected weights" {
  calibration = Calibration {
    by_speed: Curve([Point { at: 40, factor: 10_000 }, Point { at: 80, factor: 11_000 }]),
    by_temperature: Curve([Point { at: 70, factor: 10_000 }, Point { at: 120, factor: 9_000 }]),
  }

  reading = truck([10_000, 19_500], [200])
  mild = screen(Station { limits: legal, calibration }, reading)
  expect mild == Verdict { reasons: [:over_single], weights: [10_500, 20_475] }
  expect mild.signal() == :pull_in and mild.total() == 30_975

  hot = screen(Station { limits: legal, calibration }, Reading { ..reading, temperature: 120 })
  expect hot == Verdict { reasons: [], weights: [9_450, 18_428] }
  expect hot.signal() == :pass
}

test "a reading that can't be trusted is called in, and isn't weighed" {
  verdict = screen(station(), Reading { ..truck([30_000, 9_000], [200]), speed: 3 })
  expect verdict == Verdict { reasons: [:implausible_speed], weights: [] }
  expect verdict.signal() == :pull_in and verdict.total() is none
}
