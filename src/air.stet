// Corrects wind speeds for the density of the air. A curve is promised at one density, and a warm
// day's thin air could otherwise fail a sound turbine.
import ./units { MetersPerSecond, Pressure, Share, Speed, Temperature }

// In kg/m³.
pub type Density = F64 where 0.5 <= it <= 2.0

const gas_constant_of_dry_air = 287.05  // J/(kg K)
const gas_constant_of_vapor = 461.5     // J/(kg K)
const freezing_point = 273.15           // K

// Vapor is lighter than the air whose place it takes. With no humidity, the air is dry.
pub fn density(temperature: Temperature, pressure: Pressure, humidity: Share?) -> F64 {
  kelvin = F64(temperature) + freezing_point
  pascals = F64(pressure) * 100.0
  vapor_pascals = F64(humidity else 0) / 100.0 * saturation_pascals(kelvin)
  lightening = vapor_pascals * (1.0 / gas_constant_of_dry_air - 1.0 / gas_constant_of_vapor)
  (pascals / gas_constant_of_dry_air - lightening) / kelvin
}

// The vapor's pressure at 100% humidity.
fn saturation_pascals(kelvin: F64) -> F64 { 0.0000205 * (0.0631846 * kelvin).exp() }

// Returns the speed that would carry the same power in air of the reference density, or none if
// that's no possible speed. This is IEC 61400-12-1's correction for turbines with pitch control.
pub fn equivalent_speed(speed: Speed, actual: F64, reference: Density) -> Speed? {
  Speed.of(try MetersPerSecond.from_float(F64(speed) * (actual / reference).cbrt(), :half_even))
}
