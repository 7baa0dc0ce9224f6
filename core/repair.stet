// What a repair does to a profile, both when it's recorded and when the fan is next measured.

import ./aging { Aging }
import ./baseline { awaits_redrawing, drop_baseline, review_suspected_bearing, take_as_clean }
import ./curve { Curve }
import ./diagnosis { Condition }
import ./filter { has_same_filter }
import ./forecast { filter_countdown }
import ./overlap { can_tell_apart }
import ./profile { Profile, keeps_stall, last_measured }

pub type Repair = new_fan | new_bearing | new_filter

// What still holds after a repair.
pub fn repaired(profile: Profile, repair: Repair) -> Profile {
  condition = profile.condition
  match repair {
    // A new fan doesn't come with a filter.
    :new_fan => Profile {
      condition: Condition { filter: if condition.filter is :faulty { :faulty } else { :sound } },
      aging: Aging { countdown: filter_countdown(profile) },
    }
    :new_bearing => with_new_bearing(profile)
    :new_filter => Profile {
      ..profile,
      condition: Condition { ..condition, filter: :sound },
      explained_rpm: 0,
      replaced_filter: profile.replaced_filter else condition.filter,
      aging: profile.aging.with_new_filter(),
      turn: 0,
    }
  }
}

fn with_new_bearing(before: Profile) -> Profile {
  var profile = Profile {
    curve: before.first_curve,
    first_curve: before.first_curve,
    condition: Condition { ..before.condition, bearing: :sound },
    measured: last_measured(before),
    has_new_bearing: true,
    replaced_filter: before.replaced_filter,
    clean_rpm: before.clean_rpm,
    wear: 0,
    has_had_clean_filter: before.has_had_clean_filter,
    aging: before.aging.with_new_bearing(),
    first_condition: before.first_condition,
    sound_rpm: before.sound_rpm,
    turn: 0,
  }

  if profile.first_condition != Condition {} { drop_baseline(edit profile) }
  profile
}

// Whether it has been repaired since it was last measured.
pub fn awaits_measuring(profile: Profile) -> Bool {
  profile.has_new_bearing or profile.replaced_filter is not none
}

// Takes the first measurement after any repairs. A new filter is clean, unless it changed nothing.
pub fn check_repairs(edit profile: Profile, measured: Curve) {
  has_new_bearing = replace(edit profile.has_new_bearing, false)
  if profile.replaced_filter.take() is some(verdict) {
    // Where wear can't be told from dust, a routine change of filter mustn't excuse any.
    must_differ = verdict is not :sound or not can_tell_apart(profile.first_curve, measured)
    if must_differ and has_same_filter(last_measured(profile), measured, has_new_bearing) {
      profile.condition.filter = verdict
    } else {
      review_suspected_bearing(edit profile, measured)
      take_as_clean(edit profile, measured)
      profile.has_had_clean_filter = true
    }
  }

  if has_new_bearing and awaits_redrawing(profile) and profile.condition.filter is :sound {
    // That speed was measured with the old bearing.
    take_as_clean(edit profile, measured)
  }
}

// What's left of a profile that was measured while only a draft turned the fan.
pub fn unmeasured(profile: Profile) -> Profile {
  claim keeps_stall(profile, result) and (result.stall else 0) == (profile.stall else 0)

  Profile {
    ..repaired(profile, :new_fan),
    stall: if profile.stall == 0 { none } else { profile.stall },
    turn: profile.turn,
  }
}
