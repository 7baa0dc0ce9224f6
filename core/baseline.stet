// What a fan is judged against, and how that's kept up.
//
// The baseline is a profile's `first_curve`, which is the fan's first measurement unless one of
// three things has happened to it:
// - It was too short, so `complete_baseline` has extended or replaced it.
// - A new filter was fitted, so `redraw_baseline` has taken the old filter's dust out of it.
// - It may have had wear in it that has since gone, so `drop_baseline` has given it up.
//
// `first_condition` and `sound_rpm` go with a first curve that was taken from a faulty fan.
// `clean_rpm` and `wear` are what a redrawing needs to know.

import ./curve { Curve, continued, top_only }
import ./diagnosis { Condition }
import ./filter { behind_clean_filter, wear_between }
import ./fit { most_wear }
import ./model { Rpm }
import ./overlap { can_tell_apart, overlap_of }
import ./profile { Profile, is_sound }

// Dust can move a measurement of wear by a step or two. So this many steps keep a bearing listed,
// and it takes this many fewer to show that its wear has gone.
pub const clear_wear_steps = 6.0

// Wear that counts as a fault costs more than this percentage of a fan's top speed.
const least_worn_percent = 3

// The curve that a measurement is compared with. Until the first curve allows for a new filter,
// that's just the top speed behind that filter.
pub fn baseline_curve(profile: Profile) -> Curve {
  if awaits_redrawing(profile) { top_only(profile.clean_rpm) } else { profile.first_curve }
}

// The faults that are in that curve, and so can't show against it. A new filter has ended the old
// one's.
pub fn baseline_faults(profile: Profile) -> Condition {
  faults = profile.first_condition
  if awaits_redrawing(profile) { Condition { ..faults, filter: :sound } } else { faults }
}

// Whether a new filter has been taken as clean, but the first curve still has the old one's dust.
pub fn awaits_redrawing(profile: Profile) -> Bool { profile.clean_rpm > 0 }

// Takes this measurement to show what clean is. The first curve then awaits redrawing.
pub fn take_as_clean(edit profile: Profile, measured: Curve) {
  profile.clean_rpm = measured.top_rpm()
}

// Takes out of the baseline any dust or wear that the latest measurement shows to have gone.
pub fn correct_baseline(edit profile: Profile) {
  if awaits_redrawing(profile) { redraw_baseline(edit profile) }

  // A redrawing that has to wait still needs the wear from before the new filter.
  if not awaits_redrawing(profile) {
    profile.wear = wear_between(profile.first_curve, profile.measured) else profile.wear
  }

  if has_wear_gone(profile) { drop_baseline(edit profile) }
  if profile.first_condition == Condition {} { profile.sound_rpm = 0 }
}

// Allows for a new filter, as soon as enough has been measured to keep the wear apart from it.
fn redraw_baseline(edit profile: Profile) {
  clean =
    behind_clean_filter(profile.first_curve, profile.measured, profile.clean_rpm, profile.wear)
  profile.first_curve = clean else return
  profile.first_condition.filter = :sound
  profile.clean_rpm = 0
}

// The drag that's in the first curve may have passed, or nobody recorded a new bearing.
fn has_wear_gone(profile: Profile) -> Bool {
  profile.first_condition.bearing is not :sound
    and has_speed_back(profile, profile.measured)
    and most_wear(profile.first_curve, profile.measured) is some(wear)
    and wear <= -clear_wear_steps
}

// Any wear in a faulty fan's first curve would hide as much in its next bearing. That leaves the
// earlier top speed to judge a listed filter by. A clean one needn't match that speed.
pub fn drop_baseline(edit profile: Profile) {
  is_clean = (profile.replaced_filter else profile.condition.filter) is :sound
  profile.first_curve = top_only(if is_clean { 0 } else { profile.sound_rpm })
  profile.first_condition = Condition {}
  profile.sound_rpm = 0
  profile.wear = 0
  profile.condition.bearing = :sound
}

// The first curve may be missing, or have been cut short. This makes it up from the latest
// measurement, which has to have been judged already. What's listed by then stays listed.
pub fn complete_baseline(edit profile: Profile) {
  if should_replace_first_curve(profile) {
    profile.sound_rpm = if is_sound(profile) { 0 } else { known_sound_rpm(profile) else 0 }
    profile.first_curve = profile.measured
    profile.first_condition = profile.condition
    profile.clean_rpm = 0
    profile.wear = 0
  } else if can_extend_first_curve(profile) {
    profile.first_curve = continued(profile.first_curve, profile.measured)
  }
}

fn should_replace_first_curve(profile: Profile) -> Bool {
  (first, measured) = (profile.first_curve, profile.measured)
  is_better = if is_sound(profile) {
    // A fan that has a new filter, or has sped up, can't just supply the rest. Moved down to meet
    // the old points, the new ones would hide later wear.
    awaits_redrawing(profile) or (measured.top_rpm() > first.top_rpm() and is_low(measured))
  } else {
    is_low(measured)
  }

  is_better and is_too_short(first, measured)
}

// A fan can supply the rest of its first curve if it's still sound, or hasn't changed since.
fn can_extend_first_curve(profile: Profile) -> Bool {
  if awaits_redrawing(profile) { return false }
  is_sound(profile) or overlap_of(profile.first_curve, profile.measured)?.is_unchanged == true
}

// Whether a curve goes low enough to tell wear from dust.
pub fn is_low(curve: Curve) -> Bool { can_tell_apart(curve, curve) }

// A first curve that's only just low enough no longer is once the fan has slowed.
fn is_too_short(first: Curve, measured: Curve) -> Bool {
  goes_lower = is_low(measured) and (measured.lowest_point() else 0) < (first.lowest_point() else 0)
  not is_low(first) or (goes_lower and not can_tell_apart(first, measured))
}

// A new filter that has given the fan its speed back shows that its bearing wasn't the cause.
pub fn review_suspected_bearing(edit profile: Profile, measured: Curve) {
  if not has_speed_back(profile, measured) { return }
  if profile.condition.bearing is :suspect { profile.condition.bearing = :sound }
  if profile.first_condition.bearing is :suspect { profile.first_condition.bearing = :sound }
}

fn has_speed_back(profile: Profile, measured: Curve) -> Bool {
  sound_rpm = known_sound_rpm(profile) else return false
  least = (100 - least_worn_percent) * max(sound_rpm, profile.clean_rpm)
  100 * measured.top_rpm() > least
}

// The fan's top speed while it had no faults. One that was fitted behind a clogged filter has none.
fn known_sound_rpm(profile: Profile) -> Rpm? {
  was_sound = profile.first_condition == Condition {}
  rpm = if was_sound { profile.first_curve.top_rpm() } else { profile.sound_rpm }
  if rpm > 0 { rpm } else { none }
}
