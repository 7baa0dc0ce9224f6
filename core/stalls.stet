// Keeps track of a fan's stalls in service, and times the kicks that restart it.

import ./clock { window_time }

// A kick is full power. Between kicks the fan rests for one window, so that the next is a jolt.
const windows_per_kick = 8s / window_time
const quick_kicks = 3

// After the quick kicks, one comes about every ten minutes. The fan is at full power in between,
// since it may only be its tachometer that has failed.
const windows_per_slow_kick = 10m / window_time

// A fan that misses more samples than this has had its quick kicks. The count then goes around with
// the slow ones.
const quick_misses = quick_kicks * windows_per_kick
const most_misses = quick_misses + windows_per_slow_kick

// A fan that stalls this often, with no quiet week in between, can't be relied on.
const stalls_to_distrust = 3
const quiet_time = 7 * 24h

// A heavy rotor that has had too little power can still be on its way to a stop this much later.
const time_to_recover = 2m

type Misses = Int where 0 <= it <= most_misses
type StallCount = Int where 0 <= it <= stalls_to_distrust

pub type Stalls {
  // Samples in a row that haven't shown the fan turning.
  misses: Misses = 0,
  recent: StallCount = 0,
  since_last: Duration = 0s,
  excused_for: Duration = 0s,
}

pub fn Stalls.new() -> Stalls { Stalls {} }

pub fn Stalls.pass_time(edit self, elapsed: Duration) {
  @since_last += elapsed
  if @since_last >= quiet_time { @recent = 0 }
  if @excused_for > 0s { @excused_for -= elapsed }
}

// The fan is on a power that may be too low, so if it soon stalls, that isn't its fault.
pub fn Stalls.excuse_next(edit self) { @excused_for = time_to_recover }

// Returns whether a stall that has just happened is excused.
pub fn Stalls.take_excuse(edit self) -> Bool { replace(edit @excused_for, 0s) > 0s }

pub fn Stalls.note_sample(edit self, is_turning: Bool) {
  @misses = if is_turning {
    0
  } else if @misses < most_misses {
    @misses + 1
  } else {
    quick_misses + 1
  }
}

pub fn Stalls.note_stall(edit self) {
  if not @is_frequent() { @recent += 1 }
  @since_last = 0s
}

pub fn Stalls.has_missed(self) -> Bool { @misses > 0 }

pub fn Stalls.is_dead(self) -> Bool { @misses > quick_misses }

pub fn Stalls.is_frequent(self) -> Bool { @recent >= stalls_to_distrust }

pub fn Stalls.is_between_kicks(self) -> Bool {
  period = if @is_dead() { windows_per_slow_kick } else { windows_per_kick }
  @misses > 0 and @misses % period == 0
}
