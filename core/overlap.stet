// Finds the range over which a fan's latest curve can be set against an earlier one.

import ./clock { rpm_per_pulse }
import ./curve { Curve, Point, power_of, top_point }
import ./physics { air_load_at, power_along }

// The causes can only be told apart if the air's load differs this much between two points, out of
// its load at top speed.
const least_spread = 0.3

// One point of the new curve, set against the first one.
pub data Comparison { extra_power: F64, speed: F64, air_load: F64 }

// The first curve rises from `bottom` to `top`, and the new one is set against it at `lowest` and
// at `top`.
pub data Overlap {
  bottom: Point,
  lowest: Point,
  top: Point,
  slow: Comparison,
  fast: Comparison,
  is_unchanged: Bool,
} where bottom < top

// Whether the curves share enough of their range to tell the two faults apart.
pub fn can_tell_apart(first: Curve, latest: Curve) -> Bool { overlap_of(first, latest) is not none }

// Returns none if the two curves share too little of their range.
pub fn overlap_of(whole_first: Curve, whole_latest: Curve) -> Overlap? {
  // A draft may have come or gone, so the points that one could have raised are left out.
  limit = whole_first.draft_limit()
  (first, latest) = (whole_first.above(limit), whole_latest.above(limit))
  (bottom, top) = try rising_part(first)
  lowest = max(bottom, try latest.lowest_point())
  if lowest >= top { return none }

  slow = compare(first, bottom, top, lowest, latest.rpm[lowest])
  fast = compare(first, bottom, top, top, latest.rpm[top])
  if fast.air_load - slow.air_load < least_spread { return none }

  // Telling the causes apart magnifies noise, which can be two pulses in a heavy fan.
  is_unchanged = [lowest, top].all(
    point => (Int(latest.rpm[point]) - Int(first.rpm[point])).abs() <= 2 * rpm_per_pulse
  )
  Overlap { bottom, lowest, top, slow, fast, is_unchanged }
}

// Some fans hold one speed over their lowest or highest powers, where the speed says nothing about
// the power. Returns the ends of the highest run of points that's clear of those.
fn rising_part(curve: Curve) -> (Point, Point)? {
  lowest = try curve.lowest_point()
  least_rise = curve.top_rpm() / 64
  var top: Point = top_point
  while top > lowest and rise_after(curve, top - 1) <= least_rise { top -= 1 }
  var bottom = top
  while bottom > lowest and rise_after(curve, bottom - 1) > least_rise { bottom -= 1 }

  // A flat usually ends between two points, so the run's end is still on it. If no other point is,
  // that shows in how little the speed rises there.
  if top - bottom >= 2 {
    (first, second) = (rise_after(curve, bottom), rise_after(curve, bottom + 1))

    // Any curve is least steep at the top. A heavy rotor can read high just below it, which adds to
    // the rise before.
    last = rise_after(curve, top - 1)
    usual = min(rise_after(curve, top - 2), rise_after(curve, max(top - 3, bottom)))
    if bottom > lowest or first < second - max(second / 8, rpm_per_pulse) { bottom += 1 }
    if top < top_point or last < usual - max(usual / 3, rpm_per_pulse) { top -= 1 }
  }

  if bottom < top { (bottom, top) } else { none }
}

fn rise_after(curve: Curve, point: Point) -> Int {
  require point < top_point

  Int(curve.rpm[point + 1]) - Int(curve.rpm[point])
}

fn compare(first: Curve, bottom: Point, top: Point, point: Point, rpm: u16) -> Comparison {
  require bottom < top

  speed = F64(rpm) / F64(first.top_rpm())
  extra_power = F64(power_of(point)) - power_along(first, bottom, top, rpm)
  Comparison { extra_power, speed, air_load: air_load_at(speed) }
}
