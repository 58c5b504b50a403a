// Compares a batch and a replay with screening each truck alone.

import weighscreen {
  Limits, Reading, Reason, Station, Tally, Traffic, Verdict, replay, screen, screen_batch,
}
import ./counts { Counts }

// Trial 0 is the station's own limits, and the rest are the proposals.
pub type Disagreement = batch_size | batch_verdict(Int) | replay_size | replay_trial(Int)

// Returns each truck's plain verdict, and fails unless every answer of a batch and a replay agrees.
pub fn compare(station: Station, readings: [Reading], proposals: [Limits]) -> List<Verdict> {
  traffic = Traffic.of(readings)
  verdicts = readings.map(reading => screen(station, reading))

  screening = screen_batch(station, traffic)
  if screening.size() != readings.size { fail Disagreement.batch_size }
  for truck, plain in verdicts {
    if screening.verdict(truck) != plain
        or screening.reasons(truck) != plain.reasons
        or screening.signal(truck) != plain.signal() {
      fail Disagreement.batch_verdict(truck)
    }
  }

  outcome = replay(station, traffic, proposals)
  if outcome.trucks != readings.size or outcome.proposed.size != proposals.size {
    fail Disagreement.replay_size
  }

  tallies = [outcome.current] + outcome.proposed
  for trial, limits in [station.limits] + proposals {
    changed = Station { ..station, limits }

    var counts = Counts {}
    for truck, reading in readings { counts.add(verdicts[truck], screen(changed, reading)) }
    if not counts.matches(tallies[trial]) { fail Disagreement.replay_trial(trial) }
  }

  verdicts
}
