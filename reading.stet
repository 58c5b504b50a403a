// What the road sensors report about one truck, and whether it can be believed.
must only panic explicitly

import ./calibration { Load }
import ./station { Station }
import ./verdict { Reason, are_in_order }

// Give `none` for each value that a sensor missed. Any number is accepted here, however wrong.
pub data Reading {
  loads: List<Int?>,     // From the front axle to the back.
  spacings: List<Int?>,  // From each axle to the next, so there's one fewer than of loads.
  speed: Int?,
  temperature: Int?,
}

internal const fewest_axles = 2
internal const most_axles = 255

// These bound a station's settings, and not its readings. They're wider than any real truck needs,
// and let a batch keep each value in 8 or 16 bits, with a number to spare for "out of range".
pub type AxleCount = Int where fewest_axles <= it <= most_axles
pub type Spacing = Int where 0 <= it <= 65_000
pub type Speed = Int where 0 <= it <= 254
pub type Temperature = Int where -60 <= it <= 194

// The readings that a station believes. Each range includes both of its ends.
pub data Plausible {
  max_axles: AxleCount = 13,
  min_load: Load = 500,
  max_load: Load = 50_000,
  min_spacing: Spacing = 24,
  max_spacing: Spacing = 720,
  min_speed: Speed = 10,
  max_speed: Speed = 100,
  min_temperature: Temperature = -40,
  max_temperature: Temperature = 170,
}

// Whether every value is there, with one spacing between each two axles.
pub fn Reading.is_complete(self) -> Bool {
  @loads.size == @spacings.size + 1
    and @loads.all(load => load is not none)
    and @spacings.all(spacing => spacing is not none)
    and @speed is not none
    and @temperature is not none
}

// Returns why the reading can't be trusted, which is nothing if it can. If values are missing or
// the axles were miscounted, the rest may not be of one truck, so they aren't judged.
internal fn Reading.flaws(self, station: Station) -> List<Reason> {
  claim result.is_empty() == is_sound(self, station)
  claim every reason: Reason { result.has(reason) == has_flaw(self, station, reason) }
  claim are_in_order(result)

  plausible = station.plausible
  if not @is_complete() { return [:incomplete] }
  if not (fewest_axles <= @loads.size <= plausible.max_axles) { return [:implausible_axle_count] }

  var flaws = List<Reason>()
  if @loads.any(load => is_outside(load, plausible.min_load, plausible.max_load)) {
    flaws.push(:implausible_load)
  }

  if @spacings.any(spacing => is_outside(spacing, plausible.min_spacing, plausible.max_spacing)) {
    flaws.push(:implausible_spacing)
  }

  if is_outside(@speed, plausible.min_speed, plausible.max_speed) { flaws.push(:implausible_speed) }
  if is_outside(@temperature, plausible.min_temperature, plausible.max_temperature)
      or station.doubts_entered_temperature() {
    flaws.push(:implausible_temperature)
  }

  flaws
}

fn is_outside(value: Int?, low: Int, high: Int) -> Bool {
  value is some(number) and (number < low or number > high)
}

// Returns a value of a reading that's known to be complete.
internal fn measured(value: Int?) -> Int { value else panic("the reading is complete") }

// A sound reading is one that's complete and plausible, while any entered temperature is too.
internal spec fn is_sound(reading: Reading, station: Station) -> Bool {
  plausible = station.plausible
  2 <= reading.loads.size <= plausible.max_axles
    and reading.spacings.size == reading.loads.size - 1
    and every load in reading.loads { lies_in(load, plausible.min_load, plausible.max_load) }
    and every gap in reading.spacings { lies_in(gap, plausible.min_spacing, plausible.max_spacing) }
    and lies_in(reading.speed, plausible.min_speed, plausible.max_speed)
    and lies_in(reading.temperature, plausible.min_temperature, plausible.max_temperature)
    and is_entry_plausible(station)
}

// Whether this is a reason not to trust the reading.
internal spec fn has_flaw(reading: Reading, station: Station, reason: Reason) -> Bool {
  plausible = station.plausible
  if not has_every_value(reading) { return reason == :incomplete }
  if not (2 <= reading.loads.size <= plausible.max_axles) {
    return reason == :implausible_axle_count
  }

  match reason {
    :implausible_load => any load in reading.loads {
      not lies_in(load, plausible.min_load, plausible.max_load)
    }
    :implausible_spacing => any gap in reading.spacings {
      not lies_in(gap, plausible.min_spacing, plausible.max_spacing)
    }
    :implausible_speed => not lies_in(reading.speed, plausible.min_speed, plausible.max_speed)
    :implausible_temperature => not lies_in(
      reading.temperature, plausible.min_temperature, plausible.max_temperature,
    ) or not is_entry_plausible(station)
    else => false
  }
}

// Whether the entered temperature is plausible, if there is one.
internal spec fn is_entry_plausible(station: Station) -> Bool {
  :on(entered) = station.entered_temperature else return true
  station.plausible.min_temperature <= entered <= station.plausible.max_temperature
}

internal spec fn has_only_flaw(reading: Reading, station: Station, flaw: Reason) -> Bool {
  not is_sound(reading, station)
    and every reason: Reason { has_flaw(reading, station, reason) == (reason == flaw) }
}

internal spec fn has_every_value(reading: Reading) -> Bool {
  reading.spacings.size == reading.loads.size - 1
    and every load in reading.loads { load is not none }
    and every gap in reading.spacings { gap is not none }
    and reading.speed is not none
    and reading.temperature is not none
}

spec fn lies_in(value: Int?, low: Int, high: Int) -> Bool {
  value is some(number) and low <= number <= high
}

internal proof fn only_sound_readings_have_no_flaw(reading: Reading, station: Station) {
  claim is_sound(reading, station)
    == every reason: Reason { not has_flaw(reading, station, reason) }
}
