// What calibration has learned about a fan.

import json { Json }
import ./aging { Aging }
import ./baseline { awaits_redrawing, complete_baseline, correct_baseline }
import ./calibration { Calibration }
import ./curve { Curve, continued, draft_limit_at, power_of, top_only }
import ./diagnosis { Condition, Verdict }
import ./fit { fit_between }
import ./judgment { judge }
import ./model { Power, PulsesPerTurn, Rpm }
import ./repair { check_repairs }
import ./zone { Permille, whole }

// Speed doesn't show how much air gets through a clogged filter, so this is a guess. If it's
// wrong, the zone's temperature makes up the difference.
const clogged_strength = 600

// A curve that has moved by this many steps of power has changed by more than noise.
const moved_steps = 3

// In a slower fan with one pulse a turn, noise can move the day that a part is listed by weeks.
const least_rpm_to_forecast = 5000

pub data Profile {
  // The highest power at which the turning fan stops.
  stall: Power? = none,
  // The lowest power at which the fan starts from rest.
  start: Power? = none,
  curve: Curve = Curve {},
  // How the fan was when it was first measured, which later change is judged from. A new filter
  // replaces the first one's share in that curve.
  first_start: Power? = none,
  first_curve: Curve = Curve {},
  condition: Condition = Condition {},
  // Profiles were once saved without waiting for the fan to come to rest, and those lack this.
  is_start_from_rest: Bool = false,
  // The top speed that the faults in `condition` account for, or 0 if none has been noted.
  explained_rpm: Rpm = 0,
  // The points that the last calibration measured. Below them, `curve` is a guess.
  measured: Curve = Curve {},
  // The repairs since then. A filter that was replaced leaves the verdict that it had.
  has_new_bearing: Bool = false,
  replaced_filter: Verdict? = none,
  // The top speed behind a new filter that `first_curve` doesn't allow for yet, or else 0.
  clean_rpm: Rpm = 0,
  // The steps of power that wear cost when it could last be told from dust.
  wear: Int = 0,
  // Whether a new filter has ever been taken as clean.
  has_had_clean_filter: Bool = false,
  // The last few weeks' measurements of its bearing and its filter, for forecasts.
  aging: Aging = Aging {},
  // The faults that were already listed when `first_curve` was measured, and so don't show against
  // it. With them goes the top speed that the fan had while it was sound, or 0 if that isn't known.
  first_condition: Condition = Condition {},
  sound_rpm: Rpm = 0,
  // The number of its last turn at calibration, among all the driver's fans. The lowest goes next,
  // and a repair puts it back to 0.
  turn: u32 = 0,
}

pub Profile is Json { is_saved = true }

// Whether a measured stalling power is still there afterward, and no lower. One of 0 forbids
// nothing.
pub spec fn keeps_stall(before: Profile, after: Profile) -> Bool {
  if before.stall is some(measured) and measured > 0 {
    after.stall is some(stall) and stall >= measured
  } else {
    true
  }
}

// Takes in what a calibration measured, whether or not it got to the end.
pub fn learn(edit profile: Profile, calibration: Calibration, pulses_per_turn: PulsesPerTurn) {
  claim if calibration.keeps_to(old profile.stall else 0) { keeps_stall(old profile, profile) }

  // A stalling power that has been found isn't thrown away.
  claim if calibration.stall is some(found) and calibration.curve.top_rpm() > 0 {
    profile.stall == found
  }

  measured = calibration.curve
  if measured.top_rpm() == 0 { return }

  if calibration.is_in_draft { review_thresholds(edit profile, measured) }

  check_repairs(edit profile, measured)
  profile.measured = measured
  correct_baseline(edit profile)

  // Once the stall is found, any lower points of the old curve may be ones where the fan now stops.
  is_whole = calibration.stall is not none
  profile.curve = if is_whole { measured } else { continued(measured, profile.curve) }
  profile.stall = calibration.stall else profile.stall

  // An old starting power says nothing about a fan that now turns where it used to stall.
  if calibration.would_not_stop { profile.start = none }
  profile.start = calibration.start else profile.start
  profile.first_start = profile.first_start else calibration.start
  if calibration.start is not none { profile.is_start_from_rest = true }

  judge(edit profile)
  complete_baseline(edit profile)

  if pulses_per_turn == 1 and highest_top_rpm(profile) < least_rpm_to_forecast { return }
  profile.aging.note(
    measured,
    calibration.start.map(_ => start_rise(profile)),
    fit_between(profile.first_curve, measured),
    shows_dust: not awaits_redrawing(profile),
  )
}

// A profile from an older version doesn't say which points were measured, but its top one was.
pub fn last_measured(profile: Profile) -> Curve {
  if profile.measured.top_rpm() > 0 { profile.measured } else { top_only(profile.curve.top_rpm()) }
}

// Thresholds that a draft hides stand for as long as the rest of the curve does.
fn review_thresholds(edit profile: Profile, measured: Curve) {
  stall = profile.stall else return
  limit = max(draft_limit(profile), measured.draft_limit())
  lowest = measured.above(limit).lowest_point() else return
  rise = extra_power(profile.curve, measured, limit)

  // Slow wear only shows against the first curve. The starting power says how much of it there was
  // when the thresholds were measured, and it costs a little more at speed.
  known_wear = max(start_rise(profile), 0) * 9 / 8
  slow_rise = extra_power(profile.first_curve, measured, limit) - known_wear
  if max(rise, slow_rise) >= moved_steps {
    profile.stall = max(stall, power_of(lowest))
  } else if rise <= -moved_steps {
    profile.start = none
  }
}

// How much more power the fan now needs at low speed. One point of a heavy fan's curve can be a few
// steps out, so only what also shows at three times that speed is counted.
fn extra_power(before: Curve, now: Curve, limit: Rpm) -> Int {
  require 3 * limit <= 65_535

  if before.top_rpm() <= limit { return 0 }
  slow = now.above(limit).power_for(limit) - before.above(limit).power_for(limit)
  fast = now.power_for(3 * limit) - before.power_for(3 * limit)
  slow.clamp(min(fast, 0), max(fast, 0))
}

// How far its starting power has risen since it was first measured.
pub fn start_rise(profile: Profile) -> Int {
  if profile.start is some(now) and profile.first_start is some(then) { now - then } else { 0 }
}

// The oldest top speed that's on record, whether or not the fan was sound then, or 0 if none is.
pub fn earliest_top_rpm(profile: Profile) -> Rpm {
  if profile.sound_rpm > 0 { profile.sound_rpm } else { profile.first_curve.top_rpm() }
}

// The higher of the fan's earliest and latest top speeds, or 0 if it has never been measured.
pub fn highest_top_rpm(profile: Profile) -> Rpm {
  max(earliest_top_rpm(profile), profile.curve.top_rpm())
}

// Only its motor can turn the fan faster than this. A draft doesn't weaken as the fan wears.
pub fn draft_limit(profile: Profile) -> Rpm { draft_limit_at(highest_top_rpm(profile)) }

pub fn is_sound(profile: Profile) -> Bool { profile.condition == Condition {} }

// The speed that gives all of its `strength`. Wear that's too slight to be a fault isn't counted
// against that, so the fan has to make it up.
pub fn rpm_at_full_effort(profile: Profile) -> Rpm {
  if is_sound(profile) { highest_top_rpm(profile) } else { profile.curve.top_rpm() }
}

// The fan's air at full power, out of what it moved when it was sound.
pub fn strength(profile: Profile) -> Permille {
  if is_sound(profile) { return whole }

  most = if profile.condition.filter is :faulty { clogged_strength } else { whole }
  (latest, earliest) = (profile.curve.top_rpm(), earliest_top_rpm(profile))
  if latest < earliest { most * latest / earliest } else { most }
}
