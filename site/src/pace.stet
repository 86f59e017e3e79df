// The world goes by steps of one length, however fast the page draws.

pub const steps_per_second = 60
pub const step_seconds = 1.0 / F64(steps_per_second)
