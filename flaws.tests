import ./calibration { Calibration }
import ./station { Limits }
import ./tests/helpers { truck, with_axles }

fn sound() -> Reading { truck([11_000, 15_000, 15_000], [200, 52]) }

fn flaws_of(reading: Reading) -> List<Reason> {
  limits = Limits { single: 0, tandem: 0, tridem: 0, quad: 0, total: 0 }
  find_flaws(reading, Station { limits, calibration: Calibration {} })
}

test "a reading with anything missing is incomplete" {
  reading = each(
    Reading { ..sound(), loads: [11_000, none, 15_000] },
    Reading { ..sound(), spacings: [200, none] },
    Reading { ..sound(), spacings: [200] },
    Reading { ..sound(), spacings: [200, 52, 52] },
    Reading { ..sound(), loads: [], spacings: [] },
    Reading { ..sound(), speed: none },
    Reading { ..sound(), temperature: none },
    Reading { ..sound(), temperature: none, speed: 900 },
  )

  expect flaws_of(reading) == [:incomplete]
}

test "each plausible range includes its ends" {
  expect flaws_of(Reading { loads: [500, 500], spacings: [24], speed: 10, temperature: -40 }) == []
  expect flaws_of(Reading { loads: [50_000, 500], spacings: [720], speed: 100, temperature: 170 })
    == []
  expect flaws_of(with_axles(13)) == []
}

test "a value outside its range is named" {
  (reading, flaw) = each(
    (with_axles(1), Reason.implausible_axle_count),
    (Reading { ..with_axles(14), speed: 900 }, Reason.implausible_axle_count),
    (Reading { ..sound(), loads: [499, 15_000, 15_000] }, Reason.implausible_load),
    (Reading { ..sound(), loads: [11_000, 15_000, 50_001] }, Reason.implausible_load),
    (Reading { ..sound(), spacings: [23, 52] }, Reason.implausible_spacing),
    (Reading { ..sound(), spacings: [200, 721] }, Reason.implausible_spacing),
    (Reading { ..sound(), speed: 9 }, Reason.implausible_speed),
    (Reading { ..sound(), speed: 101 }, Reason.implausible_speed),
    (Reading { ..sound(), temperature: -41 }, Reason.implausible_temperature),
    (Reading { ..sound(), temperature: 171 }, Reason.implausible_temperature),
  )

  expect flaws_of(reading) == [flaw]
}

test "every implausible part is reported" {
  wild = each(Int.min_value(), Int.max_value())
  reading = Reading { loads: [wild, wild], spacings: [wild], speed: wild, temperature: wild }
  expect flaws_of(reading)
    == [:implausible_load, :implausible_spacing, :implausible_speed, :implausible_temperature]
}
