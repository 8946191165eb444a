// The names and quantities that several modules share. Their ranges are tested as a call is read.

pub type Name = Text where 1 <= it.size <= 64
pub type Nanometers = F64 where 0.0 <= it <= 1_000_000.0
pub type Millimeters = F64 where -10_000.0 <= it <= 10_000.0
pub type Radius = F64 where 0.0 <= it <= 100_000.0

pub data Position { x_mm: Millimeters, y_mm: Millimeters }

// A number for each of some layers, by the layer's name.
pub type ByLayer = Map<Text, F64>

// What an instrument is told of a fit. A gain or a shift is only there if it had a tolerance.
pub data Estimate { thickness_nm: ByLayer, gain: F64?, n_shift: ByLayer? }

// Calculated numbers are reported to four places.
pub fn rounded(value: F64) -> F64 { value.round_to(4) }

// Like `rounded`, for a number that may be just under 0, and would then be written as -0.0.
pub fn rounded_signed(value: F64) -> F64 { rounded(value) + 0.0 }
