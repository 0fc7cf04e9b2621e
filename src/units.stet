// The quantities of a test. They're exact decimals, so a verdict can't turn on a float's error. The
// ranges are wider than any real turbine or weather.

pub type MetersPerSecond = Decimal(2)
pub type Speed = MetersPerSecond where 0 <= it <= 100

pub type Kilowatts = Decimal(3)

// An idling turbine draws power, so this can be negative.
pub type Power = Kilowatts where -100_000 <= it <= 100_000

pub type Degrees = Decimal(1)

// Where the wind comes from, clockwise from the north of the map that the turbines are placed on.
pub type Direction = Degrees where 0 <= it < 360

pub type Meters = Decimal(2)

pub type Celsius = Decimal(1)
pub type Temperature = Celsius where -90 <= it <= 60

pub type Percent = Decimal(2)
pub type Share = Percent where 0 <= it <= 100

pub type Hours = Decimal(2)

// It has enough places to hold any Kilowatts times any Hours exactly.
pub type KilowattHours = Decimal(5)

pub type Hectopascals = Decimal(1)
pub type Pressure = Hectopascals where 400 <= it <= 1100
