// Lengths as people read and write them. Everywhere else they're whole micrometers.
import ./network { Change }

pub type Millimeters = Decimal(3)

// Returns none if the length is too large to store.
pub fn to_change(length: Millimeters) -> Change? { Change.of(length.units) }
