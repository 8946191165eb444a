// The names and quantities that several modules share. Their ranges are tested as a call is read.

pub type Name = Text where 1 <= it.size <= 64
pub type Nanometers = F64 where 0.0 <= it <= 1_000_000.0
