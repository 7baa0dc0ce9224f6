// Keeps track of whether it's a fan's motor that turns it, or may only be a draft.
//
// A fan is called fast here if it's turning faster than a draft could turn it.

import ./clock { window_time }

// A heavy rotor coasts for over a minute after its motor dies, so being fast only counts after two.
const windows_to_coast = 2m / window_time

// At full power, this is long enough for the heaviest rotor to become fast.
const windows_to_probe = 8s / window_time

// A fan that's far too slow is probed after this long. A worn one has usually been measured again
// by then, and a dead one is still reported within ten minutes.
const lag_patience = 5m

// Each holds the windows that it has lasted.
type Check = watching(Windows) | probing(Windows)
type Windows = Int where 0 <= it < windows_to_coast

pub type Motor {
  // While this is set, a fan has to be fast to count as turning.
  pub readonly is_in_doubt: Bool = true,
  check: Check? = none,
  // How long ago the fan began to lag, unless it has since shown that its motor works.
  lagging_for: Duration? = none,
}

pub fn Motor.new() -> Motor { Motor {} }

pub fn Motor.doubt(edit self) { @is_in_doubt = true }

// The fan has to stay fast, or else become fast on full power. It still counts until it has failed.
pub fn Motor.begin_check(edit self) { @check = :watching(0) }

pub fn Motor.drop_check(edit self) { @check = none }

pub fn Motor.needs_full_power(self) -> Bool { @check is some(:probing(_)) }

pub fn Motor.pass_time(edit self, elapsed: Duration) {
  if edit @lagging_for is some(time) { time += elapsed }
}

// Takes whether the fan is lagging, or none if it's asked for too little to tell. Returns true if
// that begins a probe, which a worn fan passes and a dead one doesn't.
pub fn Motor.note_lag(edit self, is_lagging: Bool?) -> Bool {
  if is_lagging == true { @lagging_for = @lagging_for else 0s }
  if is_lagging == false { @lagging_for = none }
  if (@lagging_for else 0s) < lag_patience { return false }
  @lagging_for = none
  @check = :probing(0)
  true
}

pub fn Motor.note_sample(edit self, is_turning: Bool, is_fast: Bool) {
  @is_in_doubt = not is_turning
  match @check.take() else return {
    _ if not is_turning => {}
    :watching(_) if not is_fast => @check = :probing(0)
    :watching(windows) => if windows + 1 < windows_to_coast { @check = :watching(windows + 1) }
    :probing(windows) if windows + 1 < windows_to_probe => @check = :probing(windows + 1)
    :probing(_) => @is_in_doubt = not is_fast
  }
}
