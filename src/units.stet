// The names and quantities that several modules share. Their ranges are tested as a call is read.

pub type Name = Text where 1 <= it.size <= 64
pub type Nanometers = F64 where 0.0 <= it <= 1_000_000.0
pub type Millimeters = F64 where -10_000.0 <= it <= 10_000.0

pub data Position { x_mm: Millimeters, y_mm: Millimeters }

// A number of nanometers for each unknown layer, by the layer's name.
pub type ByLayer = Map<Text, F64>

// What an instrument is told of a fit. There's only a gain if it had a tolerance.
pub data Estimate { thickness_nm: ByLayer, gain: F64? = none }

// Calculated numbers are reported to four places.
pub fn rounded(value: F64) -> F64 { value.round_to(4) }
