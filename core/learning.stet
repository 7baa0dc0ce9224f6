// Brings a fan's profile up to date at the end of its calibration.

import ./baseline { awaits_redrawing, complete_baseline, correct_baseline }
import ./calibration { Calibration }
import ./curve { Curve, continued, power_of }
import ./fit { fit_between }
import ./judgment { judge }
import ./model { PulsesPerTurn, Rpm }
import ./profile { Profile, draft_limit, highest_top_rpm, keeps_stall, start_rise }
import ./repair { check_repairs }

// A curve that has moved by this many steps of power has changed by more than noise.
const moved_steps = 3

// In a slower fan with one pulse a turn, noise can move the day that a part is listed by weeks.
const least_rpm_to_forecast = 5000

// Takes in what a calibration measured, whether or not it got to the end.
pub fn learn(edit profile: Profile, calibration: Calibration, pulses_per_turn: PulsesPerTurn) {
  claim if calibration.keeps_to(old profile.stall else 0) { keeps_stall(old profile, profile) }

  // A stalling power that has been found isn't thrown away.
  claim if calibration.stall is some(found) and calibration.curve.top_rpm() > 0 {
    profile.stall == found
  }

  measured = calibration.curve
  if measured.top_rpm() == 0 { return }

  // These two compare the new measurement with the last, so they come before it's overwritten.
  if calibration.is_in_draft { review_thresholds(edit profile, measured) }
  check_repairs(edit profile, measured)
  record(edit profile, calibration)

  // An old filter or bearing has to be out of the baseline before the fan is judged against it. The
  // measurement only goes into it afterward, or it would be judged against itself.
  correct_baseline(edit profile)
  judge(edit profile)
  complete_baseline(edit profile)

  // This comes last, so that it's measured from the baseline that the next calibration will use.
  note_aging(edit profile, calibration, pulses_per_turn)
}

// Stores the curve and the thresholds, and keeps the old ones where it found none.
fn record(edit profile: Profile, calibration: Calibration) {
  measured = calibration.curve
  profile.measured = measured

  // Once the stall is found, any lower points of the old curve may be ones where the fan now stops.
  is_whole = calibration.stall is not none
  profile.curve = if is_whole { measured } else { continued(measured, profile.curve) }
  profile.stall = calibration.stall else profile.stall

  // An old starting power says nothing about a fan that now turns where it used to stall.
  if calibration.would_not_stop { profile.start = none }
  profile.start = calibration.start else profile.start
  profile.first_start = profile.first_start else calibration.start
  if calibration.start is not none { profile.is_start_from_rest = true }
}

fn note_aging(edit profile: Profile, calibration: Calibration, pulses_per_turn: PulsesPerTurn) {
  if pulses_per_turn == 1 and highest_top_rpm(profile) < least_rpm_to_forecast { return }
  profile.aging.note(
    profile.measured,
    calibration.start.map(_ => start_rise(profile)),
    fit_between(profile.first_curve, profile.measured),
    shows_dust: not awaits_redrawing(profile),
  )
}

// Thresholds that a draft hides stand for as long as the rest of the curve does.
fn review_thresholds(edit profile: Profile, measured: Curve) {
  stall = profile.stall else return
  limit = max(draft_limit(profile), measured.draft_limit())
  lowest = measured.above(limit).lowest_point() else return
  rise = extra_power(profile.curve, measured, limit)

  // Slow wear only shows against the first curve. The starting power says how much of it there was
  // when the thresholds were measured, and it costs a little more at speed.
  known_wear = max(start_rise(profile), 0) * 9 / 8
  slow_rise = extra_power(profile.first_curve, measured, limit) - known_wear
  if max(rise, slow_rise) >= moved_steps {
    profile.stall = max(stall, power_of(lowest))
  } else if rise <= -moved_steps {
    profile.start = none
  }
}

// How much more power the fan now needs at low speed. One point of a heavy fan's curve can be a few
// steps out, so only what also shows at three times that speed is counted.
fn extra_power(before: Curve, now: Curve, limit: Rpm) -> Int {
  require 3 * limit <= 65_535

  if before.top_rpm() <= limit { return 0 }
  slow = now.above(limit).power_for(limit) - before.above(limit).power_for(limit)
  fast = now.power_for(3 * limit) - before.power_for(3 * limit)
  slow.clamp(min(fast, 0), max(fast, 0))
}
