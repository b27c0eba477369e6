// Lengths are whole centimeters, so that they add up exactly. People read and type them as meters.

// A kilometer is more than any courtyard needs, and keeps the squares of distances exact.
pub const max_cm = 100_000

pub type Cm = Int where 0 <= it <= max_cm

type Meters = Decimal(2)

// Writes centimeters as a number of meters, such as "2.50".
pub fn in_meters(cm: Int) -> Text { Meters.units(cm).text() }

pub fn meters(cm: Int) -> Text { "{in_meters(cm)} m" }

expect meters(250) == "2.50 m"
expect meters(7) == "0.07 m"
