// Turns the load that a road sensor measured into an estimate of the axle's standing weight.
must only panic explicitly

// The factor that changes nothing. Factors are in ten-thousandths, so 10_250 adds 2.5%.
pub const unity = 10_000

// A sensor that's out by more than double needs repair, and not a correction.
pub type Factor = Int where unity / 2 <= it <= 2 * unity

// The product of a speed's factor and a temperature's.
pub type CombinedFactor = Int where unity / 4 <= it <= 4 * unity

// An axle's load as the sensor measured it, in pounds. The bound keeps it within 16 bits.
pub type Load = Int where 0 <= it <= 65_000

// The factor that was found at one speed or temperature.
pub data Point { at: i16, factor: Factor }

pub type CurveError = no_points | out_of_order(Int)

CurveError is Shown {
  fn text(self) -> Text {
    match self {
      :no_points => "a calibration curve needs at least one point"
      :out_of_order(index) => "calibration point {index} isn't above the point before it"
    }
  }
}

// Straight lines between points. Past either end, the factor stays that of the nearest point.
pub type Curve { pub readonly points: List<Point> }
  where points.size > 0 and every i in 1..points.size { points[i - 1].at < points[i].at }

// Fails unless there's at least one point, and their `at` values rise.
pub fn Curve.new(points: [Point]) -> Curve fails CurveError {
  claim succeeds
    == (points.size > 0 and every i in 1..points.size { points[i - 1].at < points[i].at })
  claim if succeeds { result.points == points }
  claim (fails :no_points) == points.is_empty()
  claim if fails :out_of_order(i) { 0 < i < points.size and points[i].at <= points[i - 1].at }

  if points.is_empty() { fail :no_points }
  for i in 1..points.size {
    if points[i - 1].at >= points[i].at { fail :out_of_order(i) }
  }

  Curve { points }
}

// A curve with the same factor everywhere.
pub fn Curve.flat(factor: Factor) -> Curve {
  claim every at: Int { result.factor_at(at) == factor }

  Curve { points: [Point { at: 0, factor }] }
}

pub fn Curve.factor_at(self, at: Int) -> Factor {
  spec first = @points[0]
  spec last = @points[@points.size - 1]

  claim if at <= first.at { result == first.factor }
  claim if at >= last.at { result == last.factor }
  claim every point in @points { at != point.at or result == point.factor }
  claim every i in 1..@points.size {
    if @points[i - 1].at <= at < @points[i].at {
      is_on_line(@points[i - 1], @points[i], at, result)
    }
  }

  // No load is corrected by more, either way, than some point calls for.
  claim any point in @points { point.factor <= result }
  claim any point in @points { point.factor >= result }

  proof points_rise(self)
  next = @points.find_where(point => at < point.at) else return @points[@points.size - 1].factor
  if next == 0 { return @points[0].factor }
  interpolate(@points[next - 1], @points[next], at)
}

proof fn points_rise(curve: Curve) {
  claim every j in 0..curve.points.size {
    every i in 0..j { curve.points[i].at < curve.points[j].at }
  }
}

// Whether `factor` is the nearest to the straight line between two points, with a half going up.
spec fn is_on_line(low: Point, high: Point, at: Int, factor: Int) -> Bool {
  width = Int(high.at) - low.at
  error = (factor - low.factor) * width - (high.factor - low.factor) * (at - low.at)
  -width < 2 * error <= width
}

// Rounds to the nearest ten-thousandth, and a half goes up.
fn interpolate(low: Point, high: Point, at: Int) -> Factor {
  require low.at <= at < high.at
  claim min(low.factor, high.factor) <= result <= max(low.factor, high.factor)
  claim if at == low.at { result == low.factor }
  claim is_on_line(low, high, at, result)

  width = Int(high.at) - low.at
  weighted = low.factor * (high.at - at) + high.factor * (at - low.at)
  (2 * weighted + width) / (2 * width)
}

pub data Calibration {
  by_speed: Curve = Curve.flat(unity),
  by_temperature: Curve = Curve.flat(unity),
}

// The product of the two curves' factors, to the nearest ten-thousandth. A half goes up.
pub fn Calibration.factor(self, speed: Int, temperature: Int) -> CombinedFactor {
  spec exact = @by_speed.factor_at(speed) * @by_temperature.factor_at(temperature)

  claim -unity / 2 < result * unity - exact <= unity / 2

  (@by_speed.factor_at(speed) * @by_temperature.factor_at(temperature) + unity / 2) / unity
}

// The corrected weight, to the nearest pound. A half goes up.
pub fn corrected(load: Load, factor: CombinedFactor) -> Int {
  claim -unity / 2 < result * unity - load * factor <= unity / 2

  (load * factor + unity / 2) / unity
}
