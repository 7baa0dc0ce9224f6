// How the driver counts time: by its caller's clock, and in the windows that speeds are measured
// over.

// The tachometer counts pulses for at least this long. Spec functions give it and the figures that
// follow from it as plain numbers, so those would have to be changed with it.
pub const window_time = 2s

pub const windows_per_minute = 1m / window_time

// The most that one pulse is worth in a measured speed, which is a whole turn in each window.
pub const rpm_per_pulse = windows_per_minute

// The time that counts, out of what has elapsed on the clock since the last tick. If the clock has
// gone back, there's no telling how much has really passed. That counts as none, since winding the
// timers back would lengthen a hold, or put off a calibration or a report.
pub fn time_passed(elapsed: Duration) -> Duration { max(elapsed, 0s) }
