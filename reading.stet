// What the road sensors report about one truck.
must only panic explicitly

// Give `none` for each value that a sensor missed. Any number is accepted here, however wrong.
pub data Reading {
  loads: List<Int?>,     // From the front axle to the back.
  spacings: List<Int?>,  // From each axle to the next, so there's one fewer than of loads.
  speed: Int?,
  temperature: Int?,
}

internal const fewest_axles = 2
internal const most_axles = 255

// These bound a station's settings, and not its readings. They're wider than any real truck needs,
// and let a batch keep each value in 8 or 16 bits, with a number to spare for "out of range".
pub type AxleCount = Int where fewest_axles <= it <= most_axles
pub type Spacing = Int where 0 <= it <= 65_000
pub type Speed = Int where 0 <= it <= 254
pub type Temperature = Int where -60 <= it <= 194

// Whether every value is there, with one spacing between each two axles.
pub fn Reading.is_complete(self) -> Bool {
  @loads.size == @spacings.size + 1
    and @loads.all(load => load is not none)
    and @spacings.all(spacing => spacing is not none)
    and @speed is not none
    and @temperature is not none
}

// Returns a value of a reading that's known to be complete.
internal fn measured(value: Int?) -> Int { value else panic("the reading is complete") }

internal spec fn has_every_value(reading: Reading) -> Bool {
  reading.spacings.size == reading.loads.size - 1
    and every load in reading.loads { load is not none }
    and every gap in reading.spacings { gap is not none }
    and reading.speed is not none
    and reading.temperature is not none
}
