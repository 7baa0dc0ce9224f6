// Follows how fast a fan is using up its bearing and its filter.

import ./diagnosis { Overlap, clogged_steps, worn_steps }
import ./fit { Fit }
import ./trend { Mark, Trend }

// A starting power is a whole number of steps, so a rise of one may be next to nothing.
const start_noise = 0.5

pub data Aging {
  wear: Trend = Trend {},
  // The rise of the starting power, which alone shows a bearing that only sticks at rest.
  sticking: Trend = Trend {},
  dust: Trend = Trend {},
  // What the last fan measured of this filter. A new fan's own figures begin again from 0.
  earlier_dust: Trend = Trend {},
}

internal fn Aging.note_wear(edit self, fit: Fit) {
  @wear.note(Mark(fit.wear, fit.wear_noise) else return)
}

internal fn Aging.note_dust(edit self, fit: Fit) {
  @dust.note(Mark(fit.air, fit.air_noise) else return)
}

internal fn Aging.note_start(edit self, rise: Int) {
  @sticking.note(Mark(F64(rise), start_noise) else return)
}

internal fn Aging.pass_hour(edit self) {
  @wear.pass_hour()
  @sticking.pass_hour()
  @dust.pass_hour()
  @earlier_dust.pass_hour()
}

internal fn Aging.with_new_bearing(self) -> Aging {
  Aging { dust: @dust, earlier_dust: @earlier_dust }
}

internal fn Aging.with_new_filter(self) -> Aging { Aging { wear: @wear, sticking: @sticking } }

internal fn Aging.with_new_fan(self) -> Aging { Aging { earlier_dust: @dust_with_pace() } }

fn Aging.dust_with_pace(self) -> Trend {
  if @dust.pace() is none { @earlier_dust } else { @dust }
}

// The days until the bearing is listed, if it's judged over this overlap of its curves.
internal fn Aging.bearing_days(self, overlap: Overlap) -> Int? {
  // Diagnosis takes part of the drag that wear adds at speed for friction.
  (slow, fast) = (overlap.slow.speed, overlap.fast.speed)
  most_wear = F64(worn_steps) / (1.0 + slow * fast / (2.0 * (slow + fast)))
  by_wear = days_to_rise(@wear, most_wear)
  by_start = days_to_rise(@sticking, F64(worn_steps) - start_noise)
  min(by_wear else return by_start, by_start else return by_wear)
}

// A bearing that's running in isn't being used up.
fn days_to_rise(trend: Trend, limit: F64) -> Int? {
  pace = try trend.pace()
  if pace.per_day > 0.0 { trend.days_until(pace, limit) } else { none }
}

// The days until the filter is listed, whichever way it changes the fan's speed.
internal fn Aging.filter_days(self) -> Int? {
  dust = @dust_with_pace()
  pace = try dust.pace()
  dust.days_until(pace, if pace.per_day > 0.0 { clogged_steps } else { -clogged_steps })
}
