// Decides whether a station can trust a reading. A flaw is a reason not to.
must only panic explicitly

import ./reading { Reading, fewest_axles, has_every_value }
import ./station { Station }
import ./verdict { Reason, are_in_order }

// Returns why the reading can't be trusted, which is nothing if it can. If values are missing or
// the axles were miscounted, the rest may not be of one truck, so they aren't judged.
internal fn find_flaws(reading: Reading, station: Station) -> List<Reason> {
  claim result.is_empty() == is_sound(reading, station)
  claim every reason: Reason { result.has(reason) == has_flaw(reading, station, reason) }
  claim are_in_order(result)

  plausible = station.plausible
  if not reading.is_complete() { return [:incomplete] }
  if not (fewest_axles <= reading.loads.size <= plausible.max_axles) {
    return [:implausible_axle_count]
  }

  var flaws = List<Reason>()
  if reading.loads.any(load => is_outside(load, plausible.min_load, plausible.max_load)) {
    flaws.push(:implausible_load)
  }

  if reading.spacings.any(
    spacing => is_outside(spacing, plausible.min_spacing, plausible.max_spacing)
  ) {
    flaws.push(:implausible_spacing)
  }

  if is_outside(reading.speed, plausible.min_speed, plausible.max_speed) {
    flaws.push(:implausible_speed)
  }

  if is_outside(reading.temperature, plausible.min_temperature, plausible.max_temperature)
      or not has_plausible_entry(station) {
    flaws.push(:implausible_temperature)
  }

  flaws
}

// Whether the entered temperature is plausible, if there is one. No truck is weighed unless it is.
internal fn has_plausible_entry(station: Station) -> Bool {
  claim result == is_entry_plausible(station)

  :on(entered) = station.entered_temperature else return true
  not is_outside(entered, station.plausible.min_temperature, station.plausible.max_temperature)
}

// The same for claims. It's kept apart from the code, so that one slip can't change both.
internal spec fn is_entry_plausible(station: Station) -> Bool {
  :on(entered) = station.entered_temperature else return true
  station.plausible.min_temperature <= entered <= station.plausible.max_temperature
}

fn is_outside(value: Int?, low: Int, high: Int) -> Bool {
  value is some(number) and (number < low or number > high)
}

// A sound reading is one that's complete and plausible, while any entered temperature is too.
internal spec fn is_sound(reading: Reading, station: Station) -> Bool {
  plausible = station.plausible
  2 <= reading.loads.size <= plausible.max_axles
    and reading.spacings.size == reading.loads.size - 1
    and every load in reading.loads { lies_in(load, plausible.min_load, plausible.max_load) }
    and every gap in reading.spacings { lies_in(gap, plausible.min_spacing, plausible.max_spacing) }
    and lies_in(reading.speed, plausible.min_speed, plausible.max_speed)
    and lies_in(reading.temperature, plausible.min_temperature, plausible.max_temperature)
    and is_entry_plausible(station)
}

// Whether this is a reason not to trust the reading.
internal spec fn has_flaw(reading: Reading, station: Station, reason: Reason) -> Bool {
  plausible = station.plausible
  if not has_every_value(reading) { return reason == :incomplete }
  if not (2 <= reading.loads.size <= plausible.max_axles) {
    return reason == :implausible_axle_count
  }

  match reason {
    :implausible_load => any load in reading.loads {
      not lies_in(load, plausible.min_load, plausible.max_load)
    }
    :implausible_spacing => any gap in reading.spacings {
      not lies_in(gap, plausible.min_spacing, plausible.max_spacing)
    }
    :implausible_speed => not lies_in(reading.speed, plausible.min_speed, plausible.max_speed)
    :implausible_temperature => not lies_in(
      reading.temperature, plausible.min_temperature, plausible.max_temperature,
    ) or not is_entry_plausible(station)
    else => false
  }
}

internal spec fn has_only_flaw(reading: Reading, station: Station, flaw: Reason) -> Bool {
  not is_sound(reading, station)
    and every reason: Reason { has_flaw(reading, station, reason) == (reason == flaw) }
}

spec fn lies_in(value: Int?, low: Int, high: Int) -> Bool {
  value is some(number) and low <= number <= high
}
