// The rules in NOTES.md. This file is only here for its claims, and the package's users can't
// import it.

import ./bridge { one_run_is_worst }
import ./flaws { is_entry_plausible, is_sound }
import ./plain { is_legal }
import ./rules {
  allowance_of, breaks_formula, excess_of, formula, has_reason, is_stopped, is_verdict_on,
  is_worst_run, spacings_of, temperature_of, weights_of,
}
import ./runs { lower_percentages_are_stricter }
import ./verdict { reasons_have_one_order }
import ./weighscreen {
  AxleCount, Calibration, Limits, Plausible, Reading, Reason, Replay, Signal, Station, Tally,
  Traffic, Verdict, replay, screen, screen_batch,
}

pub proof fn doubtful_readings_are_called_in(station: Station, reading: Reading) {
  require not is_sound(reading, station)

  claim screen(station, reading).signal() == :pull_in
}

// Each axle is weighed, to within half a pound of its load times the calibration's factor. That's
// the factor at the entered temperature, or at the probe's if none is entered.
pub proof fn every_axle_is_corrected(station: Station, reading: Reading) {
  require is_sound(reading, station)

  spec weights = screen(station, reading).weights
  spec temperature = if station.entered_temperature is :on(entered) {
    entered
  } else {
    reading.temperature else 0
  }

  spec factor = station.calibration.factor(reading.speed else 0, temperature)

  claim weights.size == reading.loads.size
  claim every i in 0..weights.size {
    -5_000 < weights[i] * 10_000 - (reading.loads[i] else 0) * factor <= 5_000
  }
}

// No truck is weighed or passed at a temperature that its station doesn't believe, wherever that
// came from.
pub proof fn only_believed_temperatures_are_used(station: Station, reading: Reading) {
  spec verdict = screen(station, reading)
  spec plausible = station.plausible

  claim if verdict.weights.size > 0 or verdict.signal() == :pass {
    plausible.min_temperature <= temperature_of(station, reading) <= plausible.max_temperature
  }
}

pub proof fn no_calibration_changes_no_load(station: Station, reading: Reading) {
  require station.calibration == Calibration {}, is_sound(reading, station)

  claim screen(station, reading).weights == reading.loads.map(load => load else 0)
}

// Once the temperature is entered, a probe that's off can't stop a legal truck or excuse a heavy
// one, so long as it stays plausible.
pub proof fn a_drifting_probe_changes_no_verdict(station: Station, reading: Reading, probed: Int) {
  spec drifted = Reading { ..reading, temperature: probed }

  require station.entered_temperature is not :off
  require is_sound(reading, station), is_sound(drifted, station)

  claim screen(station, drifted) == screen(station, reading)
}

// Entering a temperature takes no reason away from a doubtful reading, and gives it no weights.
pub proof fn entering_excuses_no_doubtful_reading(station: Station, reading: Reading) {
  spec cleared = Station { ..station, entered_temperature: :off }

  require not is_sound(reading, cleared)

  spec (verdict, by_probe) = (screen(station, reading), screen(cleared, reading))

  claim verdict.weights.is_empty()
    and every reason in by_probe.reasons { verdict.reasons.has(reason) }
  claim if is_entry_plausible(station) { verdict == by_probe }
}

// No overweight truck passes, and no legal one is stopped.
pub proof fn only_legal_trucks_pass(station: Station, reading: Reading) {
  require is_sound(reading, station)

  spec verdict = screen(station, reading)
  spec is_close = reading.spacings.map(spacing => (spacing else 0) <= station.group_spacing)
  spec is_over_formula = station.limits.bridge is :on(percentage)
    and breaks_formula(percentage, verdict.weights, spacings_of(reading))

  claim (verdict.signal() == :pass)
    == (is_legal(station.limits, verdict.weights, is_close) and not is_over_formula)
}

// The total that's shown is of every axle, and is the one that the limit was applied to.
pub proof fn the_total_is_what_was_judged(station: Station, reading: Reading) {
  spec verdict = screen(station, reading)

  claim (verdict.total() is not none) == is_sound(reading, station)
  claim if verdict.total() is some(total) {
    total == verdict.weights.sum()
      and verdict.reasons.has(:over_total) == (total > station.limits.total)
  }
}

// A truck gets `over_bridge`, and so is called in, just when the formula is on and a run is over.
pub proof fn over_bridge_means_a_run_is_over(station: Station, reading: Reading) {
  spec verdict = screen(station, reading)
  spec (weights, spacings) = (verdict.weights, spacings_of(reading))

  claim verdict.reasons.has(:over_bridge)
    == (station.limits.bridge is :on(percentage) and breaks_formula(percentage, weights, spacings))
}

// With the formula on, a truck can't pass because one of its runs fell between the limits.
pub proof fn every_run_is_tested(station: Station, reading: Reading, first: Size, last: Size) {
  require is_sound(reading, station), first < last < reading.loads.size

  spec verdict = screen(station, reading)
  spec spacings = spacings_of(reading)
  spec weight = verdict.weights[first..last + 1].sum()

  claim if verdict.signal() == :pass and station.limits.bridge is :on(percentage) {
    if spacings[first..last].sum() > 96 {
      100 * weight <= percentage * allowance_of(spacings, first, last)
    } else if last > first + 1 {
      100 * weight <= percentage * 34_000
    } else {
      weight <= station.limits.tandem
    }
  }

  only_legal_trucks_pass(station, reading)
  if station.limits.bridge is :on(percentage) {
    unfold breaks_formula(percentage, verdict.weights, spacings)
    unfold excess_of(percentage, verdict.weights, spacings, first, last)
  }
}

pub proof fn the_worst_run_is_named(station: Station, reading: Reading) {
  spec verdict = screen(station, reading)

  claim (verdict.worst_run is not none) == verdict.reasons.has(:over_bridge)
  claim if verdict.worst_run is some(run) {
    station.limits.bridge is :on(percentage)
      and is_worst_run(percentage, verdict.weights, spacings_of(reading), run)
  }
}

// An officer is never sent to axles that the truck hasn't got, or shown numbers that aren't over.
pub proof fn a_named_run_can_be_checked(station: Station, reading: Reading) {
  spec verdict = screen(station, reading)

  claim if verdict.worst_run is some(run) and station.limits.bridge is :on(percentage) {
    0 <= run.first < run.last < reading.loads.size
      and run.weight == verdict.weights[run.first..run.last + 1].sum()
      and 100 * run.weight > percentage * run.allowance
  }
}

// Rounding never gives a truck 250 lb more than the exact formula, or takes more than 250 lb away.
pub proof fn rounding_is_fair(axles: AxleCount, feet: Size) {
  spec gaps = axles - 1
  spec exact_times_gaps = 500 * (feet * axles + (12 * axles + 36) * gaps)

  claim formula(axles, feet) % 500 == 0
  claim -250 * gaps <= formula(axles, feet) * gaps - exact_times_gaps < 250 * gaps
}

// The formula neither excuses a truck from another reason, nor gives it one.
pub proof fn the_formula_changes_nothing_else(station: Station, reading: Reading) {
  spec on = screen(station, reading)
  spec off =
    screen(Station { ..station, limits: Limits { ..station.limits, bridge: :off } }, reading)

  claim on.weights == off.weights
  claim every reason: Reason {
    off.reasons.has(reason) == (on.reasons.has(reason) and reason != :over_bridge)
  }
}

spec fn are_no_higher(tight: Limits, loose: Limits) -> Bool {
  tight.single <= loose.single
    and tight.tandem <= loose.tandem
    and tight.tridem <= loose.tridem
    and tight.quad <= loose.quad
    and tight.total <= loose.total
    and if loose.bridge is :on(high) { tight.bridge is :on(low) and low <= high }
}

spec fn is_no_wider(tight: Plausible, loose: Plausible) -> Bool {
  tight.max_axles <= loose.max_axles
    and tight.min_load >= loose.min_load
    and tight.max_load <= loose.max_load
    and tight.min_spacing >= loose.min_spacing
    and tight.max_spacing <= loose.max_spacing
    and tight.min_speed >= loose.min_speed
    and tight.max_speed <= loose.max_speed
    and tight.min_temperature >= loose.min_temperature
    and tight.max_temperature <= loose.max_temperature
}

// Tightening means any mix of lower limits, the bridge formula switched on or at a lower
// percentage, narrower plausible ranges and a wider group spacing.
spec fn is_no_looser(tight: Station, loose: Station) -> Bool {
  tight.calibration == loose.calibration
    and tight.entered_temperature == loose.entered_temperature
    and are_no_higher(tight.limits, loose.limits)
    and is_no_wider(tight.plausible, loose.plausible)
    and tight.group_spacing >= loose.group_spacing
}

pub proof fn tightening_lets_nobody_pass(tight: Station, loose: Station, reading: Reading) {
  require is_no_looser(tight, loose)

  claim if screen(loose, reading).signal() == :pull_in {
    screen(tight, reading).signal() == :pull_in
  }

  // If the tight station passes the truck, both believe its reading and give it the same weights.
  if is_sound(reading, tight) {
    prove is_sound(reading, loose)
    prove screen(tight, reading).weights == screen(loose, reading).weights
    only_legal_trucks_pass(tight, reading)
    only_legal_trucks_pass(loose, reading)
    if tight.limits.bridge is :on(low) and loose.limits.bridge is :on(high) {
      lower_percentages_are_stricter(
        low,
        high,
        screen(tight, reading).weights,
        spacings_of(reading),
      )
    }
  }
}

// The rules on a batch and a replay are on functions that make the public calls. `traffic.readings`
// is what was added, in order, as the claims of `Traffic.new`, `of` and `add` say.

pub data Answers { size: Size, signal: Signal, reasons: List<Reason>, verdict: Verdict }

pub fn batch_answers(station: Station, traffic: Traffic, truck: Size) -> Answers {
  require truck < traffic.size()

  spec plain = screen(station, traffic.readings[truck])

  // A batch answers just as `screen` does.
  claim result.size == traffic.readings.size
  claim result.verdict == plain
    and result.reasons == plain.reasons
    and result.signal == plain.signal()

  // A doubtful reading is called in.
  claim is_sound(traffic.readings[truck], station) or result.signal == :pull_in
  claim never panics
  claim terminates

  screening = screen_batch(station, traffic)
  reasons = screening.reasons(truck)
  verdict = screening.verdict(truck)
  proof {
    screen_follows_the_rules(station, traffic.readings[truck])
    reasons_have_one_order(reasons, plain.reasons)
    one_verdict_is_right(station, traffic.readings[truck], verdict, plain)
  }

  Answers { size: screening.size(), signal: screening.signal(truck), reasons, verdict }
}

// One truck's signals from two stations' batches.
pub fn batch_signals(
  loose: Station,
  tight: Station,
  traffic: Traffic,
  truck: Size,
) -> (Signal, Signal) {
  require truck < traffic.size()

  // Tightening lets no stopped truck pass.
  claim if is_no_looser(tight, loose) and result.0 == :pull_in { result.1 == :pull_in }

  proof if is_no_looser(tight, loose) {
    tightening_lets_nobody_pass(tight, loose, traffic.readings[truck])
  }

  (batch_answers(loose, traffic, truck).signal, batch_answers(tight, traffic, truck).signal)
}

fn plain_verdicts(station: Station, readings: [Reading]) -> List<Verdict> {
  claim result.size == readings.size
  claim every truck, verdict in result { verdict == screen(station, readings[truck]) }

  readings.map(reading => screen(station, reading))
}

// This goes from readings to verdicts, so it takes no proof-only field's word for what was added.
pub fn batch_verdicts(station: Station, readings: [Reading]) -> List<Verdict> {
  claim same as plain_verdicts
  claim never panics

  traffic = Traffic.of(readings)
  screening = screen_batch(station, traffic)

  var verdicts = List<Verdict>()
  for truck in 0..screening.size() {
    next = screening.verdict(truck)
    proof one_verdict_is_right(station, readings[truck], next, screen(station, readings[truck]))
    verdicts.push(next)
  }

  verdicts
}

spec fn stops(station: Station, reading: Reading) -> Bool {
  screen(station, reading).signal() == :pull_in
}

// Whether this is what screening each truck would count, if the station had these limits.
spec fn is_plain_tally(tally: Tally, station: Station, limits: Limits, trucks: [Reading]) -> Bool {
  opaque

  changed = Station { ..station, limits }
  tally.stops == trucks.count(truck => stops(changed, truck))
    and tally.newly_stopped
      == trucks.count(truck => stops(changed, truck) and not stops(station, truck))
    and tally.newly_passed
      == trucks.count(truck => stops(station, truck) and not stops(changed, truck))
    and every reason: Reason {
      tally.count(reason) == trucks.count(truck => screen(changed, truck).reasons.has(reason))
    }
}

pub fn replay_answers(station: Station, traffic: Traffic, proposals: [Limits]) -> Replay {
  spec trucks = traffic.readings
  spec doubtful = trucks.count(truck => not is_sound(truck, station))

  // A replay counts just what `screen` would do with each truck.
  claim result.trucks == trucks.size and result.proposed.size == proposals.size
  claim is_plain_tally(result.current, station, station.limits, trucks)
  claim every at, tally in result.proposed { is_plain_tally(tally, station, proposals[at], trucks) }

  // However lax the limits are, there are at least as many stops as doubtful readings.
  claim result.current.stops >= doubtful
    and every tally in result.proposed { tally.stops >= doubtful }

  // A proposal that raises no limit lets no stopped truck pass.
  claim every at, tally in result.proposed {
    if are_no_higher(proposals[at], station.limits) {
      tally.newly_passed == 0 and tally.stops >= result.current.stops
    }
  }

  claim never panics
  claim terminates

  outcome = replay(station, traffic, proposals)
  proof tally_is_plain(outcome.current, station, station.limits, trucks)
  prove every at, tally in outcome.proposed {
    is_plain_tally(tally, station, proposals[at], trucks)
      and tally.stops >= doubtful
      and if are_no_higher(proposals[at], station.limits) {
        tally.newly_passed == 0 and tally.stops >= outcome.current.stops
      }
  } by {
    tally_is_plain(tally, station, proposals[at], trucks)
    tighter_tally_passes_nobody(tally, outcome.current, station, proposals[at], trucks)
  }

  outcome
}

proof fn one_verdict_is_right(station: Station, reading: Reading, a: Verdict, b: Verdict) {
  require is_verdict_on(station, reading, a), is_verdict_on(station, reading, b)
  claim a == b

  reasons_have_one_order(a.reasons, b.reasons)
  if station.limits.bridge is :on(percentage)
      and a.worst_run is some(one)
      and b.worst_run is some(other) {
    one_run_is_worst(percentage, weights_of(station, reading), spacings_of(reading), one, other)
  }
}

proof fn screen_follows_the_rules(station: Station, reading: Reading) {
  claim stops(station, reading) == is_stopped(station, reading)

  if screen(station, reading).reasons.first() is some(reason) {
    prove has_reason(station, reading, reason)
  }
}

proof fn tally_is_plain(tally: Tally, station: Station, limits: Limits, trucks: [Reading]) {
  require tally.is_for(station, limits, trucks)
  claim is_plain_tally(tally, station, limits, trucks)
  claim tally.stops >= trucks.count(truck => not is_sound(truck, station))

  changed = Station { ..station, limits }
  unfold tally.is_for(station, limits, trucks)
  unfold is_plain_tally(tally, station, limits, trucks)
  prove every truck in trucks {
    if not is_sound(truck, station) { stops(changed, truck) }
  } by {
    doubtful_readings_are_called_in(changed, truck)
  }

  prove every truck in trucks {
    stops(station, truck) == is_stopped(station, truck)
      and stops(changed, truck) == is_stopped(changed, truck)
  } by {
    screen_follows_the_rules(station, truck)
    screen_follows_the_rules(changed, truck)
  }
}

proof fn tighter_tally_passes_nobody(
  tally: Tally,
  current: Tally,
  station: Station,
  limits: Limits,
  trucks: [Reading],
) {
  require is_plain_tally(tally, station, limits, trucks),
    is_plain_tally(current, station, station.limits, trucks)
  claim if are_no_higher(limits, station.limits) {
    tally.newly_passed == 0 and tally.stops >= current.stops
  } by {
    tight = Station { ..station, limits }
    unfold is_plain_tally(tally, station, limits, trucks)
    prove every truck in trucks {
      if stops(station, truck) { stops(tight, truck) }
    } by {
      tightening_lets_nobody_pass(tight, station, truck)
    }
  }
}
