// Says when a fan's bearing or filter will be listed. It moves the fan's last curve on at the
// measured paces, and asks the report's own diagnosis, so that the two agree on what's a fault.

import ./aging { Aging, Countdown }
import ./diagnosis { Condition }
import ./fit { projected }
import ./judgment { condition_of }
import ./model { full_power }
import ./overlap { can_tell_apart }
import ./profile { Profile }
import ./repair { awaits_measuring }
import ./trend { hours_per_day }

// A longer span makes up for more noise, but may reach back to before the change began. A starting
// power moves in whole steps, and needs longer.
const curve_span_days = 24
const start_span_days = 48

// No pace that can be measured takes 2 to the power of this many days to use up a part.
const most_doublings = 20

// Each is in steps of power a day, and is 0 if none has been measured.
type Paces { wear: F64, sticking: F64, dust: F64 }

fn paces_of(aging: Aging) -> Paces {
  Paces {
    wear: aging.wear.pace(curve_span_days)?.per_day else 0.0,
    sticking: aging.sticking.pace(start_span_days)?.per_day else 0.0,
    dust: aging.dust.pace(curve_span_days)?.per_day else 0.0,
  }
}

// A bearing that's running in isn't being used up.
pub fn bearing_days(profile: Profile) -> Int? {
  paces = paces_of(profile.aging)
  if paces.wear <= 0.0 and paces.sticking <= 0.0 { return none }
  days_until(profile, paces, condition => condition.bearing is not :sound)
}

pub fn filter_days(profile: Profile) -> Int? {
  max((try filter_countdown(profile)).hours_to_go / hours_per_day, 1)
}

// Until a new fan has a pace of its own, its filter's forecast is the one that it was left.
pub fn filter_countdown(profile: Profile) -> Countdown? {
  pace = profile.aging.dust.pace(curve_span_days) else return profile.aging.countdown
  days =
    try days_until(profile, paces_of(profile.aging), condition => condition.filter is not :sound)
  Countdown { hours_to_go: days * hours_per_day, hours_to_end: pace.hours_to_end }
}

fn days_until(profile: Profile, paces: Paces, is_listed: fn(Condition) -> Bool) -> Int? {
  claim 1 <= (result else 1) <= 1 << most_doublings

  var low = 0, high = 1
  while not conditions_after(high, profile, paces).any(is_listed) {
    if 2 * high > 1 << most_doublings { return none }
    (low, high) = (high, 2 * high)
  }

  while high - low > 1 {
    middle = (low + high) / 2
    if conditions_after(middle, profile, paces).any(is_listed) {
      high = middle
    } else {
      low = middle
    }
  }

  high
}

// What a calibration would find, if it got as far down as the last that told wear from dust, and if
// it got no further than the latest.
fn conditions_after(days: Int, profile: Profile, paces: Paces) -> [Condition; 2] {
  aging = profile.aging
  since = F64(days) + F64(aging.curve_hours_ago) / F64(hours_per_day)
  whole = condition_after(since, Profile { ..profile, measured: aging.curve, clean_rpm: 0 }, paces)
  is_repaired = awaits_measuring(profile)
  if is_repaired or can_tell_apart(profile.first_curve, profile.measured) { return [whole, whole] }
  [whole, condition_after(F64(days), profile, paces)]
}

fn condition_after(days: F64, profile: Profile, paces: Paces) -> Condition {
  (wear, air) = (days * paces.wear, days * paces.dust)
  condition_of(Profile {
    ..profile,
    measured: projected(profile.first_curve, profile.measured, wear, air),
    start: profile.start.map(
      start => (F64(start) + days * paces.sticking).round().to_int_clamped(0, full_power)
    ),
  })
}
