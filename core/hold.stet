// A power that a technician has chosen for a fan, for a limited time.

import ./clock { time_passed }
import ./model { Power }

pub type Minutes = Int where 1 <= it <= most_minutes

pub const most_minutes = 60

pub type Hold {
  pub readonly power: Power,
  // The time to go, from the last tick if it has begun, and otherwise from the next.
  pub readonly left: Duration,
  pub readonly has_begun: Bool = false,
}

pub fn Hold.new(power: Power, minutes: Minutes) -> Hold { Hold { power, left: minutes * 1m } }

// What's left of it at a tick that comes this long after the last.
pub fn Hold.after(self, elapsed: Duration) -> Hold? {
  used = if @has_begun { time_passed(elapsed) } else { 0s }
  if used >= @left { none } else { Hold { power: @power, left: @left - used, has_begun: true } }
}
