// Tells a worn bearing from a clogged filter, by comparing a fan's curve with its first one.
//
// The measure is how much more power the fan now needs for the same speed. A bearing's friction
// costs about the same at any speed. Air costs power by the square of the speed, so a filter makes
// little difference to a slow fan. Most fans need less power when they have less air to move, but
// some need more, so a change either way counts.

import ./curve { Curve, Point, power_of, spacing, top_point }
import ./model { Rpm, rpm_per_pulse }

// The changes that count as a fault, in steps of power.
pub const worn_steps = 8
pub const clogged_steps = 15.0

// A change of top speed that counts, in percent.
pub const changed_percent = 4

// The causes can only be told apart if the air's load differs this much between two points, out of
// its load at top speed.
const least_spread = 0.3

pub type Verdict = sound | suspect | faulty

pub data Condition { bearing: Verdict = :sound, filter: Verdict = :sound }

pub fn Condition.has_fault(self) -> Bool { @bearing is :faulty or @filter is :faulty }

// Each part's worse verdict.
pub fn worse_of(one: Condition, other: Condition) -> Condition {
  Condition { bearing: worse(one.bearing, other.bearing), filter: worse(one.filter, other.filter) }
}

fn worse(one: Verdict, other: Verdict) -> Verdict {
  if one is :sound or other is :faulty { other } else { one }
}

// One point of the new curve, set against the first one.
pub data Comparison { extra_power: F64, speed: F64, air_load: F64 }

// The first curve rises from `bottom` to `top`, and the new one is set against it at `lowest` and
// at `top`.
pub data Overlap {
  bottom: Point,
  lowest: Point,
  top: Point,
  slow: Comparison,
  fast: Comparison,
  is_unchanged: Bool,
} where bottom < top

// `start_rise` is how much the starting power has gone up, which only friction can cause.
// `explained_rpm` is the top speed that the faults in `before` account for, or 0 if that isn't
// known. The first curve is empty for a fan that has none to be judged by yet.
pub fn diagnose(
  first: Curve,
  latest: Curve,
  start_rise: Int,
  before: Condition,
  explained_rpm: Rpm = 0,
) -> Condition {
  var condition =
    from_shape(first, latest) else from_top_speed(first, latest, before, explained_rpm)
  if start_rise >= worn_steps { condition.bearing = :faulty }
  condition
}

// Whether the curves share enough of their range to tell the two faults apart.
pub fn can_tell_apart(first: Curve, latest: Curve) -> Bool { overlap_of(first, latest) is not none }

// Returns none if the two curves share too little of their range.
pub fn overlap_of(whole_first: Curve, whole_latest: Curve) -> Overlap? {
  // A draft may have come or gone, so the points that one could have raised are left out.
  limit = whole_first.draft_limit()
  (first, latest) = (whole_first.above(limit), whole_latest.above(limit))
  (bottom, top) = try rising_part(first)
  lowest = max(bottom, try latest.lowest_point())
  if lowest >= top { return none }

  slow = compare(first, bottom, top, lowest, latest.rpm[lowest])
  fast = compare(first, bottom, top, top, latest.rpm[top])
  if fast.air_load - slow.air_load < least_spread { return none }

  // Telling the causes apart magnifies noise, which can be two pulses in a heavy fan.
  is_unchanged = [lowest, top].all(
    point => (Int(latest.rpm[point]) - Int(first.rpm[point])).abs() <= 2 * rpm_per_pulse
  )
  Overlap { bottom, lowest, top, slow, fast, is_unchanged }
}

fn from_shape(first: Curve, latest: Curve) -> Condition? {
  overlap = try overlap_of(first, latest)
  if overlap.is_unchanged { return Condition {} }

  (slow, fast) = (overlap.slow, overlap.fast)
  air = (fast.extra_power - slow.extra_power) / (fast.air_load - slow.air_load)
  friction = slow.extra_power - air * slow.air_load

  // A worn bearing also drags somewhat more at speed, which would pass for air.
  is_clogged = air <= -clogged_steps or air >= clogged_steps + max(friction, 0.0) / 2.0

  // That allowance can hide a clog, and so can the drag itself. If the friction is half as much
  // again at top speed, this is how much of it has passed for air.
  drag = max(friction, 0.0) / (2.0 * (slow.speed + fast.speed) + slow.speed * fast.speed)
  may_be_clogged = (air - drag).abs() >= clogged_steps
  Condition {
    bearing: if friction >= F64(worn_steps) { :faulty } else { :sound },
    filter: if is_clogged { :faulty } else if may_be_clogged { :suspect } else { :sound },
  }
}

// With only the top of the curve to go on, a fault that was found earlier still stands. The other
// part is then suspected once the speed has changed by more than that fault accounted for.
fn from_top_speed(first: Curve, latest: Curve, before: Condition, explained_rpm: Rpm) -> Condition {
  top_rpm = latest.top_rpm()
  expected_rpm = if before.has_fault() { explained_rpm } else { first.top_rpm() }
  has_slowed = is_well_below(top_rpm, expected_rpm)

  // Friction never speeds a fan up, but either fault can slow it down.
  var condition = if before.has_fault() or is_well_above(top_rpm, first.top_rpm()) {
    before
  } else {
    Condition {}
  }

  if is_well_above(top_rpm, first.top_rpm()) { condition.filter = :faulty }
  if condition.bearing is :sound and has_slowed { condition.bearing = :suspect }
  if condition.filter is :sound and (has_slowed or is_well_above(top_rpm, expected_rpm)) {
    condition.filter = :suspect
  }

  condition
}

pub fn is_well_below(rpm: Rpm, other: Rpm) -> Bool { 100 * rpm <= (100 - changed_percent) * other }

fn is_well_above(rpm: Rpm, other: Rpm) -> Bool {
  other > 0 and 100 * rpm >= (100 + changed_percent) * other
}

// Some fans hold one speed over their lowest or highest powers, where the speed says nothing about
// the power. Returns the ends of the highest run of points that's clear of those.
fn rising_part(curve: Curve) -> (Point, Point)? {
  lowest = try curve.lowest_point()
  least_rise = curve.top_rpm() / 64
  var top: Point = top_point
  while top > lowest and rise_after(curve, top - 1) <= least_rise { top -= 1 }
  var bottom = top
  while bottom > lowest and rise_after(curve, bottom - 1) > least_rise { bottom -= 1 }

  // A flat usually ends between two points, so the run's end is still on it. If no other point is,
  // that shows in how little the speed rises there.
  if top - bottom >= 2 {
    (first, second) = (rise_after(curve, bottom), rise_after(curve, bottom + 1))

    // Any curve is least steep at the top. A heavy rotor can read high just below it, which adds to
    // the rise before.
    last = rise_after(curve, top - 1)
    usual = min(rise_after(curve, top - 2), rise_after(curve, max(top - 3, bottom)))
    if bottom > lowest or first < second - max(second / 8, rpm_per_pulse) { bottom += 1 }
    if top < top_point or last < usual - max(usual / 3, rpm_per_pulse) { top -= 1 }
  }

  if bottom < top { (bottom, top) } else { none }
}

fn rise_after(curve: Curve, point: Point) -> Int {
  require point < top_point

  Int(curve.rpm[point + 1]) - Int(curve.rpm[point])
}

fn compare(first: Curve, bottom: Point, top: Point, point: Point, rpm: u16) -> Comparison {
  require bottom < top

  speed = F64(rpm) / F64(first.top_rpm())
  extra_power = F64(power_of(point)) - power_along(first, bottom, top, rpm)
  Comparison { extra_power, speed, air_load: speed * speed }
}

// The power for a speed. One outside the rising part is read from a straight line through its end.
pub fn power_along(curve: Curve, bottom: Point, top: Point, rpm: Rpm) -> F64 {
  require bottom < top

  var segment = bottom
  while segment + 1 < top and curve.rpm[segment + 1] < rpm { segment += 1 }

  below = F64(curve.rpm[segment])
  along = (F64(rpm) - below) / (F64(curve.rpm[segment + 1]) - below)
  F64(power_of(segment)) + along * F64(spacing)
}
