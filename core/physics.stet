// How wear and dust change the power that a fan needs, which is what tells the two apart.
//
// The measure is how many more steps of power the fan needs for a speed than it did on an earlier
// curve. A speed here is a share of that curve's top speed, and the extra power is
//
//     wear * drag_at(speed) + air * air_load_at(speed)
//
// So wear costs nearly the same at any speed, and a filter makes little difference to a slow fan.
// Most fans need less power when they have less air to move, but some need more, so `air` can have
// either sign.
//
// Three functions solve for the two, over the range that overlap.stet finds. Their figures differ,
// and each one's thresholds suit its own, so none can stand in for another.
//
// - `from_shape`, in diagnosis.stet, decides when a part is first listed. It goes by the two ends
//   of the range, and takes wear to cost the same at both. It then allows for `drag_taken_for_air`.
// - `change_between`, in filter.stet, decides what follows a new filter: whether it made any
//   difference, how the first curve is redrawn, and whether it's still clean. It goes by the same
//   two ends, but by the formula above, and it follows a curve's bend past its end.
// - `fit_between`, in fit.stet, gives the paces for forecasts, and decides whether a listed
//   bearing's wear has gone. It fits the formula to every point, and so can also measure its noise.

import ./curve { Curve, Point, power_of, spacing }
import ./model { Rpm }

// Wear's drag rises by one part in this many from rest to top speed.
const drag_divisor = 2.0

pub fn speed_of(rpm: Rpm, curve: Curve) -> F64 { F64(rpm) / F64(curve.top_rpm()) }

// What one step of wear costs at this speed.
pub fn drag_at(speed: F64) -> F64 { 1.0 + speed / drag_divisor }

// What one step of air costs at this speed.
pub fn air_load_at(speed: F64) -> F64 { air_cost(1.0, speed) }

pub fn air_cost(air: F64, speed: F64) -> F64 { air * speed * speed }

// How much more this wear costs at top speed than at rest.
pub fn extra_drag_at_top(wear: F64) -> F64 { wear / drag_divisor }

// If wear is taken for a `friction` that's the same at two speeds, this much of it passes for air.
//
// With d for `drag_divisor`, `wear * (1 + speed / d) = friction + air * speed * speed` at both
// speeds. Taking one equation from the other gives `wear = air * d * (slow + fast)`. Putting that
// back into either gives `friction = air * (d * (slow + fast) + slow * fast)`.
pub fn drag_taken_for_air(friction: F64, slow: F64, fast: F64) -> F64 {
  friction / (drag_divisor * (slow + fast) + slow * fast)
}

// The power for a speed. One outside the rising part is read from a straight line through its end.
pub fn power_along(curve: Curve, bottom: Point, top: Point, rpm: Rpm) -> F64 {
  require bottom < top

  var segment = bottom
  while segment + 1 < top and curve.rpm[segment + 1] < rpm { segment += 1 }

  below = F64(curve.rpm[segment])
  along = (F64(rpm) - below) / (F64(curve.rpm[segment + 1]) - below)
  F64(power_of(segment)) + along * F64(spacing)
}

// The power for a speed, on the parabola through three rising points of a curve.
pub fn power_on_parabola(curve: Curve, points: (Point, Point, Point), rpm: F64) -> F64 {
  (bottom, middle, top) = points
  (low, mid, high) = (F64(curve.rpm[bottom]), F64(curve.rpm[middle]), F64(curve.rpm[top]))
  low_slope = F64(power_of(middle) - power_of(bottom)) / (mid - low)
  high_slope = F64(power_of(top) - power_of(middle)) / (high - mid)
  bend = (high_slope - low_slope) / (high - low)
  F64(power_of(top)) + (rpm - high) * (high_slope + bend * (rpm - mid))
}
