// How the driver counts time by its caller's clock.

// The time that counts, out of what has elapsed on the clock since the last tick. If the clock has
// gone back, there's no telling how much has really passed. That counts as none, since winding the
// timers back would lengthen a hold, or put off a calibration or a report.
pub fn time_passed(elapsed: Duration) -> Duration { max(elapsed, 0s) }
