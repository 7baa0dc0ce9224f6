// What calibration has learned about a fan.

import ./calibration { Calibration }
import ./curve { Curve, continued }
import ./model { Power }

pub data Profile {
  // The highest power at which the turning fan stops.
  stall: Power? = none,
  // The lowest power at which the stopped fan starts.
  start: Power? = none,
  curve: Curve = Curve {},
}

// Takes in what a calibration measured, whether or not it got to the end.
pub fn learn(edit profile: Profile, calibration: Calibration) {
  profile.stall = calibration.stall else profile.stall
  profile.start = calibration.start else profile.start

  // A sweep that found the stall has reached every point at which the fan still turns.
  is_whole = calibration.stall is not none
  profile.curve = if is_whole {
    calibration.curve
  } else {
    continued(calibration.curve, profile.curve)
  }
}
