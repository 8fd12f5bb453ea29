// The marble moves in whole numbers, so that the rules about energy hold exactly, with no allowance
// for rounding. The building is laid out in centimeters, and these convert to the finer units.

pub const ticks_per_second = 240
pub const units_per_cm = 4800

pub fn cm(length: Int) -> Int { length * units_per_cm }

// A speed is kept in units per tick.
pub fn cm_per_second(speed: Int) -> Int { speed * (units_per_cm / ticks_per_second) }
