import ./calibration { Load }
import ./reading { Spacing, Speed, Temperature }

test "no station can believe the value that stands for one that doesn't fit" {
  wild = each(Int.min_value(), -65_536, -61, 65_536, 75_536, Int.max_value())
  expect Load.of(cell_for(wild)) is none and Spacing.of(cell_for(wild)) is none
  expect Speed.of(Int(cell_for(wild))) is none
  expect Temperature.of(lowest_temperature + Int(cell_for(wild, lowest_temperature))) is none
}

test "every value that a station can believe is kept exactly" (
  load: Load,
  spacing: Spacing,
  speed: Speed,
  temperature: Temperature,
) {
  expect cell_for(load) == load and cell_for(spacing) == spacing
  expect Int(cell_for(speed)) == speed
  expect lowest_temperature + Int(cell_for(temperature, lowest_temperature)) == temperature
}
