// Tells a worn bearing from a clogged filter, by comparing a fan's curve with its first one.
//
// physics.stet says how the two faults differ, and which other modules tell them apart.

import ./curve { Curve }
import ./model { Rpm }
import ./overlap { overlap_of }
import ./physics { drag_taken_for_air, extra_drag_at_top }

// The changes that count as a fault, in steps of power.
pub const worn_steps = 8
pub const clogged_steps = 15.0

// A change of top speed that counts, in percent.
pub const changed_percent = 4

pub type Verdict = sound | suspect | faulty

pub data Condition { bearing: Verdict = :sound, filter: Verdict = :sound }

pub fn Condition.has_fault(self) -> Bool { @bearing is :faulty or @filter is :faulty }

// Each part's worse verdict.
pub fn worse_of(one: Condition, other: Condition) -> Condition {
  Condition { bearing: worse(one.bearing, other.bearing), filter: worse(one.filter, other.filter) }
}

fn worse(one: Verdict, other: Verdict) -> Verdict {
  if one is :sound or other is :faulty { other } else { one }
}

// `start_rise` is how much the starting power has gone up, which only friction can cause.
// `explained_rpm` is the top speed that the faults in `before` account for, or 0 if that isn't
// known. The first curve is empty for a fan that has none to be judged by yet.
pub fn diagnose(
  first: Curve,
  latest: Curve,
  start_rise: Int,
  before: Condition,
  explained_rpm: Rpm = 0,
) -> Condition {
  var condition =
    from_shape(first, latest) else from_top_speed(first, latest, before, explained_rpm)
  if start_rise >= worn_steps { condition.bearing = :faulty }
  condition
}

fn from_shape(first: Curve, latest: Curve) -> Condition? {
  overlap = try overlap_of(first, latest)
  if overlap.is_unchanged { return Condition {} }

  (slow, fast) = (overlap.slow, overlap.fast)
  air = (fast.extra_power - slow.extra_power) / (fast.air_load - slow.air_load)
  friction = slow.extra_power - air * slow.air_load

  // A worn bearing also drags somewhat more at speed, which would pass for air.
  wear = max(friction, 0.0)
  is_clogged = air <= -clogged_steps or air >= clogged_steps + extra_drag_at_top(wear)

  // That allowance can hide a clog, and so can the drag itself.
  drag = drag_taken_for_air(wear, slow.speed, fast.speed)
  may_be_clogged = (air - drag).abs() >= clogged_steps
  Condition {
    bearing: if friction >= F64(worn_steps) { :faulty } else { :sound },
    filter: if is_clogged { :faulty } else if may_be_clogged { :suspect } else { :sound },
  }
}

// With only the top of the curve to go on, a fault that was found earlier still stands. The other
// part is then suspected once the speed has changed by more than that fault accounted for.
fn from_top_speed(first: Curve, latest: Curve, before: Condition, explained_rpm: Rpm) -> Condition {
  top_rpm = latest.top_rpm()
  expected_rpm = if before.has_fault() { explained_rpm } else { first.top_rpm() }
  has_slowed = is_well_below(top_rpm, expected_rpm)

  // Friction never speeds a fan up, but either fault can slow it down.
  var condition = if before.has_fault() or is_well_above(top_rpm, first.top_rpm()) {
    before
  } else {
    Condition {}
  }

  if is_well_above(top_rpm, first.top_rpm()) { condition.filter = :faulty }
  if condition.bearing is :sound and has_slowed { condition.bearing = :suspect }
  if condition.filter is :sound and (has_slowed or is_well_above(top_rpm, expected_rpm)) {
    condition.filter = :suspect
  }

  condition
}

pub fn is_well_below(rpm: Rpm, other: Rpm) -> Bool { 100 * rpm <= (100 - changed_percent) * other }

fn is_well_above(rpm: Rpm, other: Rpm) -> Bool {
  other > 0 and 100 * rpm >= (100 + changed_percent) * other
}
