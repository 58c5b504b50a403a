import random
import ./tests/generate { draw_limits, draw_readings, draw_station }

// The readings that are generated for the claim are hardly ever sound, so this gives it real ones.
test "the claim on a batch holds for likely traffic" {
  var rng = random.new(each(0..8))
  station = draw_station(edit rng)
  readings = draw_readings(edit rng, station.plausible, 2_500)
  expect batch_verdicts(station, readings) == plain_verdicts(station, readings)
}

test "the functions that carry the rules answer for likely traffic" (seed: u64) {
  var rng = random.new(seed)
  station = draw_station(edit rng)
  other = Station { ..station, limits: draw_limits(edit rng) }
  readings = draw_readings(edit rng, station.plausible, 40)
  traffic = Traffic.of(readings)
  truck = rng.below(readings.size)

  expect batch_answers(station, traffic, truck).verdict == screen(station, readings[truck])
  expect batch_signals(station, other, traffic, truck)
    == (screen(station, readings[truck]).signal(), screen(other, readings[truck]).signal())
  expect replay_answers(station, traffic, [other.limits]).proposed[0].stops
    == readings.count(reading => screen(other, reading).signal() == :pull_in)
}
