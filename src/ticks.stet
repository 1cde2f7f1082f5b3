// Time moves in fixed ticks, so that a show doesn't depend on the caller's frame rate.

export const ticks_per_second = 120

// Each tick moves the points in this many smaller steps.
pub const steps_per_tick = 3

pub const step_seconds = 1.0 / F64(ticks_per_second * steps_per_tick)
