// A small site for tests. The promise is 200 kW for each m/s above 3, up to 2,000 kW, and a
// neighbor disturbs wind from 63.5 to 116.5 degrees. The groups at 5, 6 and 7 m/s need two readings
// each.
import ./contract { AnnualWind, Contract, Rules }
import ./curve { Point }
import ./readings { Reading, Status, period }
import ./units { Power, Speed }
import ./wakes { Turbine }

pub const small_rules = Rules {
  guaranteed_percent: 95,
  required_from: 5,
  required_to: 7,
  group_width: 1,
  min_readings_per_group: 2,
  min_total_hours: 0,
}

pub fn small_contract(rules: Rules = small_rules) -> Contract {
  Contract {
    turbine: Turbine { name: "T1", east: 0, north: 0, rotor_diameter: 100 },
    neighbors: [Turbine { name: "T2", east: 500, north: 0, rotor_diameter: 100 }],
    power_curve: [
      Point { wind_speed: 3, power: 0 },
      Point { wind_speed: 13, power: 2000 },
      Point { wind_speed: 15, power: 2000 },
    ],
    annual_wind: AnnualWind { weibull_scale: 9.0, weibull_shape: 2.0 },
    rules,
  }
}

// A reading in mild weather and free wind, for the period with this number.
pub fn clean_reading(number: Int, wind_speed: Speed, power: Power) -> Reading {
  Reading {
    start: Moment.epoch() + period * number,
    status: :running,
    wind_speed,
    wind_direction: 270,
    power,
    temperature: 10,
    humidity: 90,
  }
}

// A row with no measurement, for the period with this number.
pub fn gap(number: Int, status: Status? = none) -> Reading {
  Reading {
    start: Moment.epoch() + period * number,
    status,
    wind_speed: none,
    wind_direction: none,
    power: none,
    temperature: none,
  }
}
