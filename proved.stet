// The rules in NOTES.md. This file is only here for its claims, and the package's users can't
// import it.

import ./plain { is_legal }
import ./reading { is_sound }
import ./weighscreen { Limits, Plausible, Reading, Station, Traffic, Verdict, screen, screen_batch }

pub proof fn doubtful_readings_are_called_in(station: Station, reading: Reading) {
  require not is_sound(reading, station.plausible)

  claim screen(station, reading).signal() == :pull_in
}

// Each axle is weighed, to within half a pound of its load times the calibration's factor.
pub proof fn every_axle_is_corrected(station: Station, reading: Reading) {
  require is_sound(reading, station.plausible)

  spec weights = screen(station, reading).weights
  spec factor = station.calibration.factor(reading.speed else 0, reading.temperature else 0)

  claim weights.size == reading.loads.size
  claim every i in 0..weights.size {
    -5_000 < weights[i] * 10_000 - (reading.loads[i] else 0) * factor <= 5_000
  }
}

// No overweight truck passes, and no legal one is stopped.
pub proof fn only_legal_trucks_pass(station: Station, reading: Reading) {
  require is_sound(reading, station.plausible)

  spec verdict = screen(station, reading)
  spec is_close = reading.spacings.map(spacing => (spacing else 0) <= station.group_spacing)

  claim (verdict.signal() == :pass) == is_legal(station.limits, verdict.weights, is_close)
}

spec fn are_no_higher(tight: Limits, loose: Limits) -> Bool {
  tight.single <= loose.single
    and tight.tandem <= loose.tandem
    and tight.tridem <= loose.tridem
    and tight.quad <= loose.quad
    and tight.total <= loose.total
}

spec fn is_no_wider(tight: Plausible, loose: Plausible) -> Bool {
  tight.max_axles <= loose.max_axles
    and tight.min_load >= loose.min_load
    and tight.max_load <= loose.max_load
    and tight.min_spacing >= loose.min_spacing
    and tight.max_spacing <= loose.max_spacing
    and tight.min_speed >= loose.min_speed
    and tight.max_speed <= loose.max_speed
    and tight.min_temperature >= loose.min_temperature
    and tight.max_temperature <= loose.max_temperature
}

// Tightening means any mix of lower limits, narrower plausible ranges and a wider group spacing.
pub proof fn tightening_lets_nobody_pass(tight: Station, loose: Station, reading: Reading) {
  require tight.calibration == loose.calibration
  require are_no_higher(tight.limits, loose.limits)
  require is_no_wider(tight.plausible, loose.plausible)
  require tight.group_spacing >= loose.group_spacing

  claim if screen(loose, reading).signal() == :pull_in {
    screen(tight, reading).signal() == :pull_in
  }

  // If the tight station passes the truck, both believe its reading and give it the same weights.
  if is_sound(reading, tight.plausible) {
    prove is_sound(reading, loose.plausible)
    prove screen(tight, reading).weights == screen(loose, reading).weights
    only_legal_trucks_pass(tight, reading)
    only_legal_trucks_pass(loose, reading)
  }
}

fn plain_verdicts(station: Station, readings: [Reading]) -> List<Verdict> {
  readings.map(reading => screen(station, reading))
}

pub fn batch_verdicts(station: Station, readings: [Reading]) -> List<Verdict> {
  tested claim same as plain_verdicts

  traffic = Traffic.of(readings)
  screening = screen_batch(station, traffic)
  List.filled_by(screening.size(), truck => screening.verdict(truck))
}
