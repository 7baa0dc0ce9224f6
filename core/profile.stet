// What calibration has learned about a fan, as it's saved, and the figures that follow from that.
//
// Other modules change it:
// - learning.stet takes in a calibration, and calls the next three in the right order.
// - repair.stet allows for new parts.
// - baseline.stet keeps up what the fan is judged against.
// - judgment.stet decides which parts are listed.
// - mending.stet corrects what an older version saved.

import json { Json }
import ./aging { Aging }
import ./curve { Curve, draft_limit_at, top_only }
import ./diagnosis { Condition, Verdict }
import ./model { Power, Rpm }
import ./zone { Permille, whole }

// Speed doesn't show how much air gets through a clogged filter, so this is a guess. If it's
// wrong, the zone's temperature makes up the difference.
const clogged_strength = 600

// Callers read these fields and save them as JSON, so their names and types have to stay.
pub data Profile {
  // The highest power at which the turning fan stops.
  stall: Power? = none,
  // The lowest power at which the fan starts from rest.
  start: Power? = none,
  curve: Curve = Curve {},
  // How the fan was when it was first measured, which later change is judged from. A new filter
  // replaces the first one's share in that curve.
  first_start: Power? = none,
  first_curve: Curve = Curve {},
  condition: Condition = Condition {},
  // Profiles were once saved without waiting for the fan to come to rest, and those lack this.
  is_start_from_rest: Bool = false,
  // The top speed that the faults in `condition` account for, or 0 if none has been noted.
  explained_rpm: Rpm = 0,
  // The points that the last calibration measured. Below them, `curve` is a guess.
  measured: Curve = Curve {},
  // The repairs since then. A filter that was replaced leaves the verdict that it had.
  has_new_bearing: Bool = false,
  replaced_filter: Verdict? = none,
  // The top speed behind a new filter that `first_curve` doesn't allow for yet, or else 0.
  clean_rpm: Rpm = 0,
  // The steps of power that wear cost when it could last be told from dust.
  wear: Int = 0,
  // Whether a new filter has ever been taken as clean.
  has_had_clean_filter: Bool = false,
  // The last few weeks' measurements of its bearing and its filter, for forecasts.
  aging: Aging = Aging {},
  // The faults that were already listed when `first_curve` was measured, and so don't show against
  // it. With them goes the top speed that the fan had while it was sound, or 0 if that isn't known.
  first_condition: Condition = Condition {},
  sound_rpm: Rpm = 0,
  // The number of its last turn at calibration, among all the driver's fans. The lowest goes next,
  // and a repair puts it back to 0.
  turn: u32 = 0,
}

pub Profile is Json { is_saved = true }

// Whether a measured stalling power is still there afterward, and no lower. One of 0 forbids
// nothing.
pub spec fn keeps_stall(before: Profile, after: Profile) -> Bool {
  if before.stall is some(measured) and measured > 0 {
    after.stall is some(stall) and stall >= measured
  } else {
    true
  }
}

// A profile from an older version doesn't say which points were measured, but its top one was.
pub fn last_measured(profile: Profile) -> Curve {
  if profile.measured.top_rpm() > 0 { profile.measured } else { top_only(profile.curve.top_rpm()) }
}

// How far its starting power has risen since it was first measured.
pub fn start_rise(profile: Profile) -> Int {
  if profile.start is some(now) and profile.first_start is some(then) { now - then } else { 0 }
}

// The oldest top speed that's on record, whether or not the fan was sound then, or 0 if none is.
pub fn earliest_top_rpm(profile: Profile) -> Rpm {
  if profile.sound_rpm > 0 { profile.sound_rpm } else { profile.first_curve.top_rpm() }
}

// The higher of the fan's earliest and latest top speeds, or 0 if it has never been measured.
pub fn highest_top_rpm(profile: Profile) -> Rpm {
  max(earliest_top_rpm(profile), profile.curve.top_rpm())
}

// Only its motor can turn the fan faster than this. A draft doesn't weaken as the fan wears.
pub fn draft_limit(profile: Profile) -> Rpm { draft_limit_at(highest_top_rpm(profile)) }

pub fn is_sound(profile: Profile) -> Bool { profile.condition == Condition {} }

// The speed that gives all of its `strength`. Wear that's too slight to be a fault isn't counted
// against that, so the fan has to make it up.
pub fn rpm_at_full_effort(profile: Profile) -> Rpm {
  if is_sound(profile) { highest_top_rpm(profile) } else { profile.curve.top_rpm() }
}

// The fan's air at full power, out of what it moved when it was sound.
pub fn strength(profile: Profile) -> Permille {
  if is_sound(profile) { return whole }

  most = if profile.condition.filter is :faulty { clogged_strength } else { whole }
  (latest, earliest) = (profile.curve.top_rpm(), earliest_top_rpm(profile))
  if latest < earliest { most * latest / earliest } else { most }
}
