// The world's time passes in whole ticks.
pub const ticks_per_second = 30
pub const tick_seconds: F32 = 1.0 / F32(ticks_per_second)
