import random
import ./tests/generate { draw_readings, draw_station }

// The readings that are generated for the claim are hardly ever sound, so this gives it real ones.
test "the claim on a batch holds for likely traffic" {
  var rng = random.new(each(0..8))
  station = draw_station(edit rng)
  readings = draw_readings(edit rng, station.plausible, 2_500)
  expect batch_verdicts(station, readings) == plain_verdicts(station, readings)
}
