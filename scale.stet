// Turns a station's settings into tables and ranges that apply to a segment's stored values.

part proofs/scale

import ./blocks { top_weight }
import ./calibration { CombinedFactor, unity }
import ./flaws { has_flaw, has_plausible_entry, is_entry_plausible, is_sound }
import ./measures { axles_of }
import ./reading { AxleCount, Reading }
import ./reason_bits { ReasonBits, bit_if, bit_of, reason_can_be_added }
import ./rules { spacings_of, temperature_of }
import ./segment {
  Segment, Span, cell_of, has_axles, is_spacing, lowest_temperature, segment_capacity, speed_column,
  temperature_column,
}
import ./station { Station }
import ./verdict { Reason }

// The stored values that a station believes in one column, and the reason that it gives any other.
internal data Range { low: u16, high: u16, flaw: Reason }

fn Range.new(low: Int, high: Int, flaw: Reason) -> Range {
  Range { low: u16(low), high: u16(high), flaw }
}

// A range that believes nothing, so that every truck gets the flaw.
fn Range.empty(flaw: Reason) -> Range {
  claim result.believes_nothing(flaw)

  Range { low: u16.max_value(), high: 0, flaw }
}

spec fn Range.believes_nothing(self, flaw: Reason) -> Bool { @low > @high and @flaw == flaw }

spec fn Range.has_ends(self, low: Int, high: Int, flaw: Reason) -> Bool {
  @low == low and @high == high and @flaw == flaw
}

internal inline fn Range.flaw_in(self, value: u16) -> ReasonBits {
  bit_if((value < @low) | (value > @high), @flaw)
}

internal inline fn Range.covers(self, span: Span) -> Bool {
  @low <= span.low and span.high <= @high
}

// The settings that weighing depends on, in the widths that the lanes have. The limits aren't among
// them, so a replay can weigh a truck once and then try it against many.
internal type Scale {
  // The factor for each stored speed and temperature, or 0 for one that's implausible. While a
  // temperature is entered, every plausible one has the entered one's factor.
  internal readonly by_speed: [u16; 256],
  internal readonly by_temperature: [u16; 256],
  internal readonly max_axles: Int,
  internal readonly loads: Range,
  spacings: Range,
  speeds: Range,
  temperatures: Range,
  internal readonly group_spacing: u16,
  internal readonly station: ProofOnly<Station>,
}
  claim every at in 0..256 {
    @by_speed[at] <= 2 * unity and @by_temperature[at] <= 2 * unity
  }
  claim every speed in @station.plausible.min_speed..@station.plausible.max_speed + 1 {
    @by_speed[speed] == @station.calibration.by_speed.factor_at(speed)
  }
  claim every degrees in @station.plausible.min_temperature
      ..@station.plausible.max_temperature + 1 {
        @by_temperature[degrees - lowest_temperature]
          == @station.calibration.by_temperature.factor_at(@station.pavement_temperature(degrees))
      }
  claim @max_axles == @station.plausible.max_axles and @group_spacing == @station.group_spacing
  claim @loads.has_ends(@station.plausible.min_load, @station.plausible.max_load, :implausible_load)
  claim @spacings.has_ends(
    @station.plausible.min_spacing, @station.plausible.max_spacing, :implausible_spacing,
  )
  claim @speeds.has_ends(
    @station.plausible.min_speed, @station.plausible.max_speed, :implausible_speed,
  )
  claim if is_entry_plausible(@station) {
    @temperatures.has_ends(
      @station.plausible.min_temperature - lowest_temperature,
      @station.plausible.max_temperature - lowest_temperature,
      :implausible_temperature,
    )
  } else {
    @temperatures.believes_nothing(:implausible_temperature)
  }

internal fn Scale.new(station: Station) -> Scale {
  claim result.station == station
  claim never panics

  plausible = station.plausible

  var by_speed = [u16(0); 256], by_temperature = [u16(0); 256]
  for speed in plausible.min_speed..=plausible.max_speed {
    by_speed[speed] = u16(station.calibration.by_speed.factor_at(speed))
  }

  for degrees in plausible.min_temperature..=plausible.max_temperature {
    by_temperature[degrees - lowest_temperature] =
      u16(station.calibration.by_temperature.factor_at(station.pavement_temperature(degrees)))
  }

  Scale {
    by_speed,
    by_temperature,
    max_axles: plausible.max_axles,
    loads: Range(plausible.min_load, plausible.max_load, :implausible_load),
    spacings: Range(plausible.min_spacing, plausible.max_spacing, :implausible_spacing),
    speeds: Range(plausible.min_speed, plausible.max_speed, :implausible_speed),
    temperatures: believed_temperatures(station),
    group_spacing: u16(station.group_spacing),
    station: proof_only(station),
  }
}

// The probe's temperatures that the station believes, as they're stored.
fn believed_temperatures(station: Station) -> Range {
  if not has_plausible_entry(station) { return Range.empty(:implausible_temperature) }
  Range(
    station.plausible.min_temperature - lowest_temperature,
    station.plausible.max_temperature - lowest_temperature,
    :implausible_temperature,
  )
}

internal fn Scale.range_of(self, column: Size) -> Range {
  if column == speed_column { return @speeds }
  if column == temperature_column { return @temperatures }
  if is_spacing(column) { @spacings } else { @loads }
}

// The factor for a stored speed and temperature that are plausible.
internal fn Scale.factor(self, speed: u16, temperature: u16) -> CombinedFactor {
  spec plausible = @station.plausible
  spec degrees = lowest_temperature + temperature

  proved require plausible.min_speed <= speed <= plausible.max_speed
  proved require plausible.min_temperature <= degrees <= plausible.max_temperature
  claim result == @station.calibration.factor(speed, @station.pavement_temperature(degrees))
  claim never panics

  scaled(@by_speed[speed], @by_temperature[temperature])
}

internal inline fn scaled(value: u32, factor: u32) -> u32 {
  proved require value <= u16.max_value(), factor <= 4 * unity
  claim result == times(value, factor)

  (value *% factor +% unity / 2) / unity
}

// The flaws in all of a truck's stored values.
internal spec fn Scale.flaws_of(self, truck: Reading) -> ReasonBits {
  if truck.loads.size > @max_axles { return bit_of(:implausible_axle_count) }
  @flaws_before(truck, 2 * truck.loads.size + 1)
}
