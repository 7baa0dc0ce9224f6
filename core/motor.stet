// Keeps track of whether it's a fan's motor that turns it, or may only be a draft.
//
// A fan is called fast here if it's turning faster than a draft could turn it.

// A heavy rotor coasts for over a minute after its motor dies, so being fast only counts after two.
const windows_to_coast = 60

// At full power, this is long enough for the heaviest rotor to become fast.
const windows_to_probe = 4

// Each holds the windows that it has lasted.
type Check = watching(Windows) | probing(Windows)
type Windows = Int where 0 <= it < windows_to_coast

pub type Motor {
  // While this is set, a fan has to be fast to count as turning.
  pub readonly is_in_doubt: Bool = true,
  check: Check? = none,
}

pub fn Motor.new() -> Motor { Motor {} }

pub fn Motor.doubt(edit self) { @is_in_doubt = true }

// The fan has to stay fast, or else become fast on full power. It still counts until it has failed.
pub fn Motor.begin_check(edit self) { @check = :watching(0) }

pub fn Motor.needs_full_power(self) -> Bool { @check is some(:probing(_)) }

pub fn Motor.note_sample(edit self, is_turning: Bool, is_fast: Bool) {
  @is_in_doubt = not is_turning
  match @check.take() else return {
    _ if not is_turning => {}
    :watching(_) if not is_fast => @check = :probing(0)
    :watching(windows) => if windows + 1 < windows_to_coast { @check = :watching(windows + 1) }
    :probing(windows) if windows + 1 < windows_to_probe => @check = :probing(windows + 1)
    :probing(_) => @is_in_doubt = not is_fast
  }
}
