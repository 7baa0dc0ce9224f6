// Decides which of a fan's parts are listed, from its latest measurement and its history.

import ./baseline { awaits_redrawing, baseline_curve, baseline_faults, clear_wear_steps, is_low }
import ./diagnosis { Condition, diagnose, is_well_below, worse_of }
import ./filter { is_still_clean }
import ./fit { most_wear }
import ./model { Rpm }
import ./overlap { can_tell_apart }
import ./profile { Profile, start_rise }

pub fn judge(edit profile: Profile) {
  profile.condition = condition_of(profile)
  profile.explained_rpm = explained_rpm(profile)
}

// A part gets the worst of three verdicts: what the latest measurement shows, what was listed
// before and hasn't been ruled out, and what was already wrong in the baseline.
pub fn condition_of(profile: Profile) -> Condition {
  shown = shown_faults(profile)
  standing = if shown.bearing is :sound { standing_faults(profile) } else { Condition {} }
  worse_of(worse_of(shown, standing), baseline_faults(profile))
}

fn shown_faults(profile: Profile) -> Condition {
  (sound, latest) = (baseline_curve(profile), profile.measured)
  var shown = diagnose(sound, latest, start_rise(profile), profile.condition, profile.explained_rpm)

  // Heavy wear can take a fan below its first curve, where diagnosis takes some of it for dust.
  if profile.has_had_clean_filter and is_still_clean(sound, latest) { shown.filter = :sound }
  shown
}

// A listed bearing that now seems sound stays listed, until its wear is measured to have gone. With
// no telling, so does its filter.
fn standing_faults(profile: Profile) -> Condition {
  listed = profile.condition
  if listed.bearing is :sound { return Condition {} }
  match most_wear(baseline_curve(profile), profile.measured) {
    some(wear) if wear >= clear_wear_steps => Condition { bearing: listed.bearing }
    none if may_hide_wear(profile) => listed
    else => Condition {}
  }
}

// Dust can give a worn fan its top speed back. So a fan that has been measured low has to be again
// before its bearing is cleared. Any other stays suspect if a new filter may have left it slow.
fn may_hide_wear(profile: Profile) -> Bool {
  sound_rpm = profile.first_curve.top_rpm()
  is_slow = sound_rpm == 0 or is_well_below(profile.measured.top_rpm(), sound_rpm)
  is_low(profile.first_curve) or (awaits_redrawing(profile) and is_slow)
}

// This stays put while the faults can't be told apart, so that a slow change still adds up.
fn explained_rpm(profile: Profile) -> Rpm {
  if not profile.condition.has_fault() { return 0 }
  measured = profile.measured
  is_afresh = profile.explained_rpm == 0 or can_tell_apart(profile.first_curve, measured)

  // A filter that goes on clogging accounts for any gain.
  has_gained = profile.condition.filter is :faulty and measured.top_rpm() > profile.explained_rpm
  if is_afresh or has_gained { measured.top_rpm() } else { profile.explained_rpm }
}
