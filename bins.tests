import ./calibration { Load }
import ./reading { Spacing, Speed, Temperature }

test "no station can believe the value that stands for one that doesn't fit" {
  wild = each(Int.min_value(), -65_536, -61, 65_536, 75_536, Int.max_value())
  expect Load.of(cell_for(wild)) is none and Spacing.of(cell_for(wild)) is none
  expect Speed.of(Int(cell_for(wild))) is none
  expect Temperature.of(lowest_temperature + Int(cell_for(wild, lowest_temperature))) is none
}

test "every value that a station can believe is kept exactly" (
  load: Load,
  spacing: Spacing,
  speed: Speed,
  temperature: Temperature,
) {
  expect cell_for(load) == load and cell_for(spacing) == spacing
  expect Int(cell_for(speed)) == speed
  expect lowest_temperature + Int(cell_for(temperature, lowest_temperature)) == temperature
}

// The claims would allow the quick way to refuse every truck, which would only be slow.
test "an ordinary truck is added the quick way, once its bin is in use" {
  axles = each(fewest_axles..=most_usual_axles)
  (fewest, most) = if axles <= most_short_axles {
    (fewest_axles, most_short_axles)
  } else {
    (most_short_axles + 1, most_usual_axles)
  }

  reading = Reading {
    loads: List<Int?>.filled(axles, 9_000),
    spacings: List<Int?>.filled(axles - 1, 52),
    speed: 60,
    temperature: 70,
  }

  var bins = Bins()
  expect bins.add_usual(reading, fewest, most) is none
  bin = bins.add_any(reading, axles)
  expect bins.add_usual(reading, fewest, most) == bin
  expect bins.add_usual(Reading { ..reading, speed: none }, fewest, most) is none
  expect bins.size_of(bin) == 2
}
