// Tells a worn bearing from a clogged filter, by comparing a fan's curve with its first one.
//
// The measure is how much more power the fan now needs for the same speed. A bearing's friction
// costs about the same at any speed. Air costs power by the square of the speed, so a filter makes
// little difference to a slow fan. Most fans need less power when they have less air to move, but
// some need more, so a change either way counts.

import ./curve { Curve, Point, power_of, spacing, top_point }
import ./model { rpm_per_pulse }

// The changes that count as a fault, in steps of power.
const worn_steps = 8
const clogged_steps = 15.0

// The causes can only be told apart if the air's load differs this much between two points, out of
// its load at top speed.
const least_spread = 0.3

pub type Verdict = sound | suspect | faulty

pub data Condition { bearing: Verdict = :sound, filter: Verdict = :sound }

// One point of the new curve, set against the first one.
type Comparison { extra_power: F64, air_load: F64 }

// `start_rise` is how much the starting power has gone up, which only friction can cause.
pub fn diagnose(first: Curve, latest: Curve, start_rise: Int, before: Condition) -> Condition {
  // A draft may have come or gone, so the points that one could have raised are left out.
  limit = first.draft_limit()
  var condition =
    from_shape(first.above(limit), latest.above(limit)) else from_top_speed(first, latest, before)
  if start_rise >= worn_steps { condition.bearing = :faulty }
  condition
}

// Returns none if the two curves share too little of their range.
fn from_shape(first: Curve, latest: Curve) -> Condition? {
  (bottom, top) = try rising_part(first)
  lowest = max(bottom, try latest.lowest_point())
  if lowest >= top { return none }

  slow = compare(first, bottom, top, lowest, latest.rpm[lowest])
  fast = compare(first, bottom, top, top, latest.rpm[top])
  spread = fast.air_load - slow.air_load
  if spread < least_spread { return none }

  // Telling the causes apart magnifies noise, which can be two pulses in a heavy fan.
  is_unchanged = [lowest, top].all(
    point => (Int(latest.rpm[point]) - Int(first.rpm[point])).abs() <= 2 * rpm_per_pulse
  )
  if is_unchanged { return Condition {} }

  air = (fast.extra_power - slow.extra_power) / spread
  friction = slow.extra_power - air * slow.air_load

  // A worn bearing also drags somewhat more at speed, which would pass for air.
  is_clogged = air <= -clogged_steps or air >= clogged_steps + max(friction, 0.0) / 2.0
  Condition {
    bearing: if friction >= F64(worn_steps) { :faulty } else { :sound },
    filter: if is_clogged { :faulty } else { :sound },
  }
}

// With only the top of the curve to go on, a fault that was found earlier still stands.
fn from_top_speed(first: Curve, latest: Curve, before: Condition) -> Condition {
  percent = 100.0 * F64(latest.top_rpm()) / F64(first.top_rpm())
  unexplained = before.bearing is not :faulty and before.filter is not :faulty
  doubt: Verdict = if percent <= 96.0 and unexplained { :suspect } else { :sound }

  // Friction never speeds a fan up, but either fault can slow it down.
  Condition {
    bearing: if before.bearing is :faulty { :faulty } else { doubt },
    filter: if before.filter is :faulty or percent >= 104.0 { :faulty } else { doubt },
  }
}

// Some fans hold one speed over their lowest or highest powers, where the speed says nothing about
// the power. Returns the ends of the highest run of points over which the speed keeps rising.
fn rising_part(curve: Curve) -> (Point, Point)? {
  lowest = try curve.lowest_point()
  var top: Point = top_point
  while top > lowest and not rises_after(curve, top - 1) { top -= 1 }
  var bottom = top
  while bottom > lowest and rises_after(curve, bottom - 1) { bottom -= 1 }
  if bottom < top { (bottom, top) } else { none }
}

fn rises_after(curve: Curve, point: Point) -> Bool {
  require point < top_point

  Int(curve.rpm[point + 1]) - Int(curve.rpm[point]) > curve.top_rpm() / 64
}

// A speed outside the first curve's rising part is read from a straight line through its end.
fn compare(first: Curve, bottom: Point, top: Point, point: Point, rpm: u16) -> Comparison {
  require bottom < top

  var segment = bottom
  while segment + 1 < top and first.rpm[segment + 1] < rpm { segment += 1 }

  below = F64(first.rpm[segment])
  along = (F64(rpm) - below) / (F64(first.rpm[segment + 1]) - below)
  first_power = F64(power_of(segment)) + along * F64(spacing)
  speed = F64(rpm) / F64(first.top_rpm())
  Comparison { extra_power: F64(power_of(point)) - first_power, air_load: speed * speed }
}
