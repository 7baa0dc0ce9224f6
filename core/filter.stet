// Works out what a new filter has done to a fan's curve, apart from what its bearing has.
//
// Wear and air are in steps of power, as physics.stet explains.

import ./clock { rpm_per_pulse }
import ./curve { Curve, power_of }
import ./diagnosis { changed_percent, clogged_steps, worn_steps }
import ./model { Rpm, full_power }
import ./overlap { Overlap, overlap_of }
import ./physics { air_cost, air_load_at, drag_at, power_along, power_on_parabola, speed_of }

type Change { wear: F64, air: F64 }

// Whether the curves differ by less than half of what counts as a clog. A new bearing can make up
// for a new filter at top speed, so that alone then says nothing.
pub fn has_same_filter(before: Curve, after: Curve, has_new_bearing: Bool) -> Bool {
  if not has_new_bearing and is_near(before.top_rpm(), after.top_rpm()) { return true }
  overlap = overlap_of(before, after) else return false
  overlap.is_unchanged or change_between(before, after, overlap).air.abs() < clogged_steps / 2.0
}

// The steps of power that wear has added, if enough has been measured to tell.
pub fn wear_between(first: Curve, latest: Curve) -> Int? {
  change_between(first, latest, try overlap_of(first, latest)).wear.round().to_int()
}

// Whether enough has been measured to tell that wear accounts for all but a little of the change.
pub fn is_still_clean(first: Curve, latest: Curve) -> Bool {
  overlap = overlap_of(first, latest) else return false
  change_between(first, latest, overlap).air.abs() < clogged_steps
}

// Returns the first curve as it would have been behind a clean filter, or none if too little has
// been measured to tell. When that filter was new, the fan had a top speed of `clean_rpm`, and at
// least `earlier_wear`.
pub fn behind_clean_filter(
  first: Curve,
  latest: Curve,
  clean_rpm: Rpm,
  earlier_wear: Int,
) -> Curve? {
  overlap = try overlap_of(first, latest)
  var change = change_between(first, latest, overlap)

  // Over a short range, noise can pass for a worn bearing. New wear that it could explain must
  // wait.
  noise = wear_in_noise(first, latest, overlap)
  new_wear = (change.wear - F64(earlier_wear)).abs()
  if noise >= F64(worn_steps) and F64(worn_steps) / 2.0 <= new_wear <= noise { return none }

  if is_near(clean_rpm, latest.top_rpm()) {
    // Noise is best left out of the curve. But wear and a new filter can also cancel out.
    if overlap.is_unchanged and earlier_wear < worn_steps { return first }
  } else {
    // The fan has changed since. New wear may account for that, and the rest is new dust.
    speed = speed_of(clean_rpm, first)
    extra_power = F64(full_power) - extended_power(first, overlap, clean_rpm)
    least = (extra_power - change.wear * drag_at(speed)) / air_load_at(speed)
    most = (extra_power - F64(earlier_wear) * drag_at(speed)) / air_load_at(speed)
    change.air = max(least, min(change.air, most))
  }

  var clean = first
  for edit rpm in clean.rpm {
    if rpm > first.draft_limit() { rpm = u16(rpm_with_air(first, overlap, rpm, change.air)) }
  }

  clean
}

fn is_near(rpm: Rpm, other: Rpm) -> Bool { 200 * (rpm - other).abs() < changed_percent * rpm }

fn change_between(before: Curve, after: Curve, overlap: Overlap) -> Change {
  slow = F64(power_of(overlap.lowest)) - extended_power(before, overlap, after.rpm[overlap.lowest])
  fast = F64(power_of(overlap.top)) - extended_power(before, overlap, after.rpm[overlap.top])
  (slow_drag, fast_drag) = (drag_at(overlap.slow.speed), drag_at(overlap.fast.speed))
  air = (fast * slow_drag - slow * fast_drag)
    / (overlap.fast.air_load * slow_drag - overlap.slow.air_load * fast_drag)
  Change { wear: (slow - air * overlap.slow.air_load) / slow_drag, air }
}

// The wear that two pulses too few at the lowest point would pass for.
fn wear_in_noise(before: Curve, after: Curve, overlap: Overlap) -> F64 {
  var noisy = after
  noisy.rpm[overlap.lowest] = u16(max(Int(after.rpm[overlap.lowest]) - 2 * rpm_per_pulse, 0))
  change_between(before, noisy, overlap).wear - change_between(before, after, overlap).wear
}

// What a speed would become if the air cost this much more. No filter halves or doubles it.
fn rpm_with_air(curve: Curve, overlap: Overlap, rpm: Rpm, air: F64) -> Rpm {
  given = extended_power(curve, overlap, rpm)
  var low: Rpm = rpm / 2
  var high: Rpm = min(2 * rpm, 65_535)
  while low < high {
    middle = (low + high) / 2
    speed = speed_of(middle, curve)
    power = extended_power(curve, overlap, middle) + air_cost(air, speed)
    if power >= given { high = middle } else { low = middle + 1 }
  }

  low
}

// A new filter can take a fan well past the end of its curve, where a straight line would be out by
// enough to pass for wear. So that's read from a parabola through the curve's ends and its middle.
fn extended_power(curve: Curve, overlap: Overlap, rpm: Rpm) -> F64 {
  (bottom, top) = (overlap.bottom, overlap.top)
  middle = (bottom + top) / 2
  if middle == bottom or curve.rpm[bottom] <= rpm <= curve.rpm[top] {
    return power_along(curve, bottom, top, rpm)
  }

  power_on_parabola(curve, (bottom, middle, top), F64(rpm))
}
