// Takes ten busy stations' years, one after another: adds the readings, screens them, reads the
// results, and replays each year under five calibrations with 100 proposals each. Only the calls to
// the package are timed, since making up the readings takes far longer than they do. The answers go
// to standard output, so that two builds can be compared, and the times to standard error.

import random { Rng }
import weighscreen { Calibration, Curve, Limits, Point, Reading, Reason, Station, Traffic }
import ../demo/highway

// The readings are made this many at a time, as if they'd just been parsed from a piece of a file.
const piece = 1_000

data Times {
  adding: Duration = 0s,
  screening: Duration = 0s,
  reading: Duration = 0s,
  replaying: Duration = 0s,
}

fn main() {
  var times = Times {}
  for number in 0..10 { run_year(number, edit times) }

  show("add", times.adding)
  show("screen_batch", times.screening)
  show("signals and verdicts", times.reading)
  show("replay", times.replaying)
  show("in all", times.adding + times.screening + times.reading + times.replaying)
}

fn show(name: Str, time: Duration) {
  _ = Stderr.write("{name.pad_end(24)}{(time.float_seconds() * 1e3).to_fixed(1).pad_start(8)} ms\n")
}

fn run_year(number: Int, edit times: Times) {
  station = highway.station()

  var rng = random.new(u64(number)), year = Traffic(), readings = List<Reading>()
  for _ in 0..highway.trucks_per_year / piece {
    readings.clear()
    for _ in 0..piece {
      readings.push(highway.next_truck(edit rng, fullest: 102 + number * 2 / 3))
    }

    start = Clock.monotonic()
    for reading in readings { year.add(reading) }
    times.adding += Clock.monotonic() - start
  }

  Console.print("station {number}: {screen_year(station, year, edit times)}")
  for _ in 0..5 {
    recalibrated = Station { ..station, calibration: drifted(edit rng, station.calibration) }
    var proposals = List<Limits>()
    for _ in 0..100 { proposals.push(proposal(edit rng, station.limits)) }
    Console.print("  {replay_year(recalibrated, year, proposals, edit times)}")
  }
}

fn screen_year(station: Station, year: Traffic, edit times: Times) -> Text {
  start = Clock.monotonic()
  screening = weighscreen.screen_batch(station, year)
  screened = Clock.monotonic()

  var stops = 0, checksum = 0
  for truck in 0..screening.size() {
    if screening.signal(truck) == :pass { continue }
    verdict = screening.verdict(truck)
    stops += 1
    checksum = mixed(checksum, truck)
    for reason in verdict.reasons { checksum = mixed(checksum, Int(reason)) }
    for weight in verdict.weights { checksum = mixed(checksum, weight) }
  }

  times.screening += screened - start
  times.reading += Clock.monotonic() - screened
  "{stops} stops, checksum {checksum}"
}

fn replay_year(station: Station, year: Traffic, proposals: [Limits], edit times: Times) -> Text {
  start = Clock.monotonic()
  outcome = weighscreen.replay(station, year, proposals)
  times.replaying += Clock.monotonic() - start

  var checksum = 0
  for tally in outcome.proposed {
    for count in [tally.stops, tally.newly_stopped, tally.newly_passed] {
      checksum = mixed(checksum, count)
    }

    for reason in Reason.all { checksum = mixed(checksum, tally.count(reason)) }
  }

  "{outcome.current.stops} stops, checksum {checksum}"
}

fn mixed(checksum: Int, value: Int) -> Int { checksum *% 31 +% value }

// Moves each factor by up to 2%.
fn drifted(edit rng: Rng, calibration: Calibration) -> Calibration {
  Calibration {
    by_speed: drifted_curve(edit rng, calibration.by_speed),
    by_temperature: drifted_curve(edit rng, calibration.by_temperature),
  }
}

fn drifted_curve(edit rng: Rng, curve: Curve) -> Curve {
  var points = List<Point>()
  for point in curve.points {
    points.push(Point { ..point, factor: point.factor + rng.between(-200, 200) })
  }

  Curve(points)
}

fn proposal(edit rng: Rng, limits: Limits) -> Limits {
  Limits {
    single: moved(edit rng, limits.single),
    tandem: moved(edit rng, limits.tandem),
    tridem: moved(edit rng, limits.tridem),
    quad: moved(edit rng, limits.quad),
    total: moved(edit rng, limits.total),
  }
}

// Moves a limit by up to 15% either way.
fn moved(edit rng: Rng, limit: Int) -> Int { rng.between(limit * 85 / 100, limit * 115 / 100) }
