// A weigh station's settings.

import ./calibration { Calibration, Load }
import ./reading { AxleCount, Spacing, Speed, Temperature }

// The bound is far above any weight that a truck can be given, so it serves as "no limit".
pub type Limit = Int where 0 <= it <= 1_000_000_000

// How much of what the bridge formula allows may pass. At 100, it's the formula itself.
pub type Percentage = Int where 50 <= it <= 200

// The bridge formula has its own rules for axles that span at most this many inches.
internal const short_span = 96

// The bridge formula leaves a pair within `short_span` to the tandem limit. With a narrower group
// spacing, neither would test it.
pub type GroupSpacing = Int where short_span <= it <= 65_000

// A setting that can be switched off. It isn't an optional, because `of` and `to_int` give none for
// a number that they refuse, and that mustn't be taken to mean "off".
pub type Setting<T> = off | on(T)

// The most that may pass, in corrected pounds. A weight that equals its limit passes.
pub data Limits {
  single: Limit,  // Any one axle, in a group or not.
  tandem: Limit,  // Any two neighboring axles of a group.
  tridem: Limit,  // Any three.
  quad: Limit,    // A whole group of four or more.
  total: Limit,
  bridge: Setting<Percentage> = :off,  // Any run of axles. The formula is off unless this is given.
}

// The readings that a station believes. Each range includes both of its ends.
pub data Plausible {
  max_axles: AxleCount = 13,
  min_load: Load = 500,
  max_load: Load = 50_000,
  min_spacing: Spacing = 24,
  max_spacing: Spacing = 720,
  min_speed: Speed = 10,
  max_speed: Speed = 100,
  min_temperature: Temperature = -40,
  max_temperature: Temperature = 170,
}

pub data Station {
  limits: Limits,
  calibration: Calibration,
  group_spacing: GroupSpacing = 96,  // Neighboring axles at most this far apart are in a group.
  plausible: Plausible = Plausible {},
  entered_temperature: Setting<Temperature> = :off,  // The pavement's, as an officer measured it.
}

// The temperature that a truck's loads are corrected for. What the probe said has to be plausible,
// even if it isn't used.
internal fn Station.pavement_temperature(self, probed: Int) -> Int {
  if @entered_temperature is :on(entered) { entered } else { probed }
}
