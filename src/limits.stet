// The limits on a score that a caller can read.

// The longest side that a stage can have. Every area is then exact in a float.
export const max_side = 1_000_000.0

// The strongest acceleration, in units a second squared. It's enough to cross any stage in a tick.
export const max_acceleration = 1e12
