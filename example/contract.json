{
  "turbine": {"name": "T07", "east": 452000, "north": 6221000, "rotor_diameter": 112},
  "neighbors": [
    {"name": "T06", "east": 451950, "north": 6221560, "rotor_diameter": 112},
    {"name": "T08", "east": 452050, "north": 6220440, "rotor_diameter": 112}
  ],
  "power_curve": [
    {"wind_speed": 3, "power": 25},
    {"wind_speed": 4, "power": 135},
    {"wind_speed": 5, "power": 300},
    {"wind_speed": 6, "power": 555},
    {"wind_speed": 7, "power": 905},
    {"wind_speed": 8, "power": 1375},
    {"wind_speed": 9, "power": 1960},
    {"wind_speed": 10, "power": 2570},
    {"wind_speed": 11, "power": 2930},
    {"wind_speed": 12, "power": 3000},
    {"wind_speed": 25, "power": 3000}
  ],
  "annual_wind": {"weibull_scale": 9.2, "weibull_shape": 2.2},
  "rules": {
    "guaranteed_percent": 97,
    "required_from": 4,
    "required_to": 16,
    "min_readings_per_group": 6,
    "reference_air_density": 1.225
  }
}
