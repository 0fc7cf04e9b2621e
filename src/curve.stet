// The output that the maker promised at each wind speed.
import ./units { MetersPerSecond, Power, Speed }

pub type PromisedPower = Power where it >= 0
pub data Point { wind_speed: Speed, power: PromisedPower }

pub type Curve = List<Point>
  where it.size >= 2 and speeds_rise(it), "needs two or more points, in rising order of wind speed"

fn speeds_rise(points: [Point]) -> Bool {
  every i in 1..points.size { points[i - 1].wind_speed < points[i].wind_speed }
}

pub fn lowest_speed(curve: Curve) -> Speed {
  claim any point in curve { point.wind_speed == result }
  claim every point in curve { point.wind_speed >= result }

  curve[0].wind_speed
}

pub fn highest_speed(curve: Curve) -> Speed {
  claim any point in curve { point.wind_speed == result }
  claim every point in curve { point.wind_speed <= result }

  curve[curve.size - 1].wind_speed
}

// The center of a group at either end may be just beyond the curve.
pub fn nearest_speed(curve: Curve, center: MetersPerSecond) -> Speed {
  claim result == max(lowest_speed(curve), min(center, highest_speed(curve)))

  center.clamp(lowest_speed(curve), highest_speed(curve))
}

proof fn all_rise(points: [Point]) {
  require every i in 1..points.size { points[i - 1].wind_speed < points[i].wind_speed }
  claim every j in 0..points.size {
    every i in 0..j { points[i].wind_speed < points[j].wind_speed }
  }

  if points.size > 0 { all_rise(points[..points.size - 1]) }
}

// Returns none for a speed beyond the curve's ends, where nothing was promised.
pub fn promised_at(curve: Curve, speed: Speed) -> PromisedPower? {
  claim (result is not none) == (lowest_speed(curve) <= speed <= highest_speed(curve))
  claim every i in 1..curve.size {
    if curve[i - 1].wind_speed <= speed <= curve[i].wind_speed {
      result is some(power) and is_on_line(curve[i - 1], curve[i], speed, power)
    }
  }

  proof all_rise(curve)
  if speed < lowest_speed(curve) or speed > highest_speed(curve) { return none }
  var above = 1
  while curve[above].wind_speed < speed { above += 1 }
  interpolate(curve[above - 1], curve[above], speed)
}

// Tries each speed, since a line between two points may be rounded down to zero along part of it.
pub fn promises_power(curve: Curve, from: Speed, to: Speed) -> Bool {
  any hundredths in from.units..=to.units {
    promised_at(curve, MetersPerSecond.units(hundredths)) is some(power) and power > 0
  }
}

// The power is the two points' mean, weighed by how near the speed is to each, and rounded down.
spec fn is_on_line(low: Point, high: Point, speed: Speed, power: Power) -> Bool {
  below = speed.units - low.wind_speed.units
  above = high.wind_speed.units - speed.units
  weighed = low.power.units * above + high.power.units * below
  power.units * (below + above) <= weighed < (power.units + 1) * (below + above)
}

// Follows the straight line between two points, rounding down to a watt.
fn interpolate(low: Point, high: Point, speed: Speed) -> PromisedPower {
  require low.wind_speed <= speed <= high.wind_speed and low.wind_speed < high.wind_speed
  claim is_on_line(low, high, speed, result)
  claim min(low.power, high.power) <= result <= max(low.power, high.power)
  claim if speed == low.wind_speed { result == low.power }
  claim if speed == high.wind_speed { result == high.power }

  rise = (high.power - low.power) * (speed - low.wind_speed).units
  low.power + rise.div((high.wind_speed - low.wind_speed).units, :floor)
}
