// Lengths are whole centimeters, so that they add up exactly. People read and type them as meters.

// A kilometer is more than any courtyard needs, and keeps the squares of distances exact.
pub const max_cm = 100_000

pub type Cm = Int where 0 <= it <= max_cm

// An LED bulb draws less than a watt, so there's one decimal place.
pub type Power = Decimal(1)
pub type Watts = Power where 0 < it <= 100_000

type Meters = Decimal(2)

// Reads a number of meters, such as "2.5", as centimeters.
pub fn parse_meters(text: Str) -> Int? { (try Meters.read(text)).units }

// Writes centimeters as a number of meters, such as "2.50".
pub fn in_meters(cm: Int) -> Text { Meters.units(cm).text() }

pub fn meters(cm: Int) -> Text { "{in_meters(cm)} m" }

pub fn in_watts(power: Power) -> Text { power.text().without_trailing_zeros() }

pub fn watts(power: Power) -> Text { "{in_watts(power)} W" }

expect parse_meters("2.5") == 250
expect parse_meters("2.505") is none
expect watts(1800) == "1800 W" and watts(0.7) == "0.7 W"
expect meters(250) == "2.50 m"
expect meters(7) == "0.07 m"
