// Corrects axle loads that were measured at highway speed, and decides which trucks should pull in.
// Weights are in pounds, spacings in inches, speeds in miles per hour and temperatures in °F.

pub module

import ./calibration

pub type CombinedFactor = calibration.CombinedFactor

pub type Factor = calibration.Factor
pub type Point = calibration.Point
pub type Curve = calibration.Curve
pub type CurveError = calibration.CurveError
pub type Calibration = calibration.Calibration
