import ./calibration { Load }
import ./reading { Spacing, Speed, Temperature }

fn with_axles(count: Size) -> Reading {
  require count > 0

  Reading {
    loads: List<Int?>.filled_by(count, axle => 9_000 + axle),
    spacings: List<Int?>.filled_by(count - 1, axle => 100 + axle),
    speed: 60,
    temperature: 70,
  }
}

test "trucks are kept by their number of axles" {
  unfinished = Reading { ..with_axles(3), speed: none }
  traffic = Traffic.of([
    with_axles(3),
    with_axles(255),
    unfinished,
    with_axles(3),
    with_axles(1),
    with_axles(256),
  ])

  expect traffic.size() == 6
  expect traffic.incomplete == 1 and traffic.impossible_axle_count == 2
  expect traffic.places == [
    :stored(0, 0),
    :stored(1, 0),
    :incomplete,
    :stored(0, 1),
    :impossible_axle_count,
    :impossible_axle_count,
  ]
  expect traffic.segments[0].rows.map(row => row[1]) == [9_000, 100, 9_001, 101, 9_002]
}

test "a full segment is followed by a new one" {
  traffic = Traffic.of(List.filled(segment_capacity + 1, with_axles(2)))
  expect traffic.segments.map(segment => segment.size) == [segment_capacity, 1]
  expect traffic.places[segment_capacity] == :stored(1, 0)
}

test "no station can believe the value that stands for one that doesn't fit" {
  wild = each(Int.min_value(), -65_536, -61, 65_536, 75_536, Int.max_value())
  expect Load.of(word_for(wild)) is none and Spacing.of(word_for(wild)) is none
  expect Speed.of(lowest_speed + Int(byte_for(wild, lowest_speed))) is none
  expect Temperature.of(lowest_temperature + Int(byte_for(wild, lowest_temperature))) is none
}

test "every value that a station can believe is kept exactly" (
  load: Load,
  spacing: Spacing,
  speed: Speed,
  temperature: Temperature,
) {
  expect word_for(load) == load and word_for(spacing) == spacing
  expect lowest_speed + Int(byte_for(speed, lowest_speed)) == speed
  expect lowest_temperature + Int(byte_for(temperature, lowest_temperature)) == temperature
}
