// What the two sides agreed on: the site, the promise and the rules of the test.
import json { Json }
import ./air { Density }
import ./curve { Curve, highest_speed, lowest_speed, promises_power }
import ./units { Kilowatts, Percent, Share, Speed, Temperature }
import ./wakes { Reach, Turbine, disturbed_sectors, leaves_free_wind }

pub data Contract {
  turbine: Turbine,
  neighbors: List<Turbine>,
  power_curve: Curve,
  annual_wind: AnnualWind,
  rules: Rules,
}
  where neighbors.all(neighbor => turbine.stands_apart_from(neighbor)),
    "a neighbor has the same position as the tested turbine",
    lowest_speed(power_curve) <= rules.required_from
      and rules.required_to <= highest_speed(power_curve),
    "the required wind speeds have to be within the power curve",
    promises_power(power_curve, rules.required_from, rules.required_to),
    "the power curve promises nothing at the required wind speeds",
    leaves_free_wind(disturbed_sectors(turbine, neighbors, rules.wake_reach_diameters)),
    "no wind direction is free of the neighbors' wakes"

// How wind speeds at hub height are spread over a year: the A and k of a Weibull distribution.
pub data AnnualWind { weibull_scale: Scale, weibull_shape: Shape }

pub type Scale = F64 where 1.0 <= it <= 100.0
pub type Shape = F64 where 0.5 <= it <= 10.0

// The defaults for groups, hours and wakes are those of IEC 61400-12-1.
pub data Rules {
  guaranteed_percent: Guarantee,
  required_from: Speed,
  required_to: Speed,
  group_width: Width = 0.5,
  min_readings_per_group: MinReadings = 3,
  min_total_hours: MinHours = 180,
  wake_reach_diameters: Reach = 20,
  icing_max_temperature: Temperature = 2,
  icing_min_humidity: Share = 80,
  reference_air_density: Density? = none,  // Without it, wind speeds are taken as they are.
  power_error_codes: List<Kilowatts> = [-999, -99, 9999],  // What's logged for a failed meter.
  recovery_minutes: RecoveryMinutes = 0,  // Added to each slowdown, stop and icing in the log.
} where required_from <= required_to, "required_from is above required_to"

// One of 1 or less was surely meant as a fraction, and would pass almost any turbine.
pub type Guarantee = Percent where 1 < it <= 100, "must be 1.01 to 100, and 97% is written 97"

pub type Width = Speed where it > 0
pub type MinReadings = Int where 1 <= it <= 1_000_000_000
pub type MinHours = Int where 0 <= it <= 1_000_000_000
pub type RecoveryMinutes = Int where 0 <= it <= 1440

pub Contract is Json

// An unknown field is refused, or a misspelled rule would silently get its default.
pub fn Contract.from_json(source: [u8]) -> Contract fails json.Error {
  json.decode_strict<Contract>(source) catch e {
    // A fraction such as 0.975 is refused for its places, before its range is looked at.
    if e.path == "rules.guaranteed_percent"
        and guarantee_in(source) is some(number)
        and number <= 1.0 {
      // A `where` can't take its message from a constant, so this has Guarantee give its own.
      _ = json.decode<Guarantee>("0") catch too_low {
        fail json.Error { ..e, reason: too_low.reason }
      }
    }

    fail e
  }
}

fn guarantee_in(source: [u8]) -> F64? {
  document = json.parse(source) catch _ { return none }
  document.at("rules").at("guaranteed_percent").as_float()
}
