// Mends what older versions got wrong in a saved profile. A profile doesn't say which version wrote
// it, so each mistake is known by the figures that it left.

import ./baseline { complete_baseline }
import ./curve { draft_limit_if_rated }
import ./diagnosis { Condition, diagnose }
import ./model { Rpm }
import ./profile { Profile, draft_limit, highest_top_rpm, is_sound }
import ./repair { awaits_measuring, unmeasured }

// A fan that isn't at rest picks up within about this many steps of its stalling power.
const false_start_steps = 20

pub fn mended(saved: Profile, rated_rpm: Rpm?) -> Profile {
  var profile = within_rating(without_drafts(without_false_starts(saved)), rated_rpm)

  // An older version left a faulty fan with its short first curve.
  if not is_sound(profile) and not awaits_measuring(profile) { complete_baseline(edit profile) }
  profile
}

// A saved profile, less any starting power that may be that of a fan that was still moving.
fn without_false_starts(saved: Profile) -> Profile {
  if saved.is_start_from_rest { return saved }

  doubtful = (saved.stall else return saved) + false_start_steps
  var profile = saved
  if saved.start is some(power) and power <= doubtful { profile.start = none }
  if saved.first_start is some(power) and power <= doubtful {
    profile.first_start = none

    // A bearing that may have been blamed on that figure is judged by the curves alone.
    has_curves = saved.first_curve.top_rpm() > 0 and saved.curve.top_rpm() > 0
    if saved.condition.bearing is :faulty and has_curves {
      cleared = Condition { ..saved.condition, bearing: :sound }
      profile.condition.bearing = diagnose(saved.first_curve, saved.curve, 0, cleared).bearing
    }
  }

  profile
}

// A saved profile, less what an older version measured of a draft and took for the fan's own doing.
fn without_drafts(saved: Profile) -> Profile {
  var profile = saved
  limit = draft_limit(saved)
  if saved.stall == 0 and 0 < saved.curve.rpm[0] <= limit {
    profile.stall = none
    profile.curve = saved.curve.above(limit)
    profile.first_curve = saved.first_curve.above(limit)
  }

  // The motor was dead, and the fan was suspected of being slow.
  if 0 < saved.curve.top_rpm() <= saved.first_curve.draft_limit() {
    profile.curve = profile.first_curve
    if saved.condition.bearing is :suspect { profile.condition.bearing = :sound }
    if saved.condition.filter is :suspect { profile.condition.filter = :sound }
  }

  profile
}

// A saved profile, less all that was measured if its rating shows that only a draft turned the fan.
fn within_rating(saved: Profile, rated_rpm: Rpm?) -> Profile {
  limit = draft_limit_if_rated(rated_rpm else return saved)

  // Any fault was judged against the draft.
  if 0 < saved.first_curve.top_rpm() <= limit {
    return Profile { ..unmeasured(saved), condition: Condition {} }
  }

  if 0 < highest_top_rpm(saved) <= limit { unmeasured(saved) } else { saved }
}
