// How fast time passes, and how much of it a lap has.

pub const ticks_per_second = 20

// Every lap has the same time, so that all of an earlier lap is replayed within a later one.
pub const lap_ticks = 20 * ticks_per_second
