// Corrects axle loads that were measured at highway speed, and decides which trucks should pull in.
// Weights are in pounds, spacings in inches, speeds in miles per hour and temperatures in °F.

pub module

import ./batch
import ./calibration
import ./plain
import ./reading
import ./station
import ./tallies
import ./traffic
import ./verdict

pub type Factor = calibration.Factor
pub type CombinedFactor = calibration.CombinedFactor
pub type Load = calibration.Load
pub type Point = calibration.Point
pub type Curve = calibration.Curve
pub type CurveError = calibration.CurveError
pub type Calibration = calibration.Calibration

pub type AxleCount = reading.AxleCount
pub type Spacing = reading.Spacing
pub type Speed = reading.Speed
pub type Temperature = reading.Temperature
pub type Reading = reading.Reading

pub type Limit = station.Limit
pub type Percentage = station.Percentage
pub type GroupSpacing = station.GroupSpacing
pub type Setting<T> = station.Setting<T>
pub type Limits = station.Limits
pub type Plausible = station.Plausible
pub type Station = station.Station

pub type Reason = verdict.Reason
pub type Signal = verdict.Signal
pub type Weight = verdict.Weight
pub type Run = verdict.Run
pub type Verdict = verdict.Verdict

pub type Traffic = traffic.Traffic
pub type Screening = batch.Screening
pub type Tally = tallies.Tally
pub type Replay = tallies.Replay

// Screens one truck as it arrives.
pub fn screen(station: Station, reading: Reading) -> Verdict { plain.screen(station, reading) }

// Screens a batch of trucks with vector code, on all cores. Each gets the verdict that `screen`
// gives.
pub fn screen_batch(station: Station, trucks: Traffic) -> Screening {
  batch.screen(station, trucks)
}

// Counts the stops that the traffic causes with the station's own limits, and with each of
// `proposals` in their place. Pass them all in one call, since thousands can share one weighing.
pub fn replay(station: Station, trucks: Traffic, proposals: [Limits]) -> Replay {
  tallies.replay(station, trucks, proposals)
}
