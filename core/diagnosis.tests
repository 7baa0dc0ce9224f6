import ./curve { Point, top_point }

// These curves don't come from the simulator. Power is friction plus air, and nothing else.
fn curve_of(friction: F64, air: F64, lowest: Point = 0) -> Curve {
  var curve = Curve {}
  for point in lowest..=top_point {
    rpm = 3000.0 * (max(F64(17 * point) - friction, 0.0) / air).sqrt()
    curve.rpm[point] = u16(rpm.to_int() else panic("finite"))
  }

  curve
}

const first = curve_of(40.0, 215.0)
const sound = Condition {}
const worn = Condition { bearing: :faulty }
const clogged = Condition { filter: :faulty }
const both = Condition { bearing: :faulty, filter: :faulty }

test "friction is blamed on the bearing, and air on the filter" {
  lowest = each(0, 8)
  expect diagnose(first, curve_of(each(35.0, 43.0), 220.0, lowest), 0, both) == sound
  expect diagnose(first, curve_of(60.0, 215.0, lowest), 0, sound) == worn
  expect diagnose(first, curve_of(40.0, each(170.0, 260.0), lowest), 0, sound) == clogged
}

test "two faults that cancel at top speed are both found" {
  latest = curve_of(70.0, 185.0)
  expect latest.top_rpm() == first.top_rpm()
  expect diagnose(first, latest, 0, sound) == both
}

test "a bearing that only sticks at rest is found by its starting power" {
  expect diagnose(first, first, 7, sound) == sound
  expect diagnose(first, first, 8, sound) == worn
}

test "the top of a curve alone can convict a filter, but can't clear a part" {
  expect diagnose(first, curve_of(40.0, 170.0, 14), 0, sound) == clogged
  expect diagnose(first, curve_of(40.0, 215.0, 14), 0, both) == both

  slow = curve_of(70.0, 215.0, 14)
  expect diagnose(first, slow, 0, sound) == Condition { bearing: :suspect, filter: :suspect }
  expect diagnose(first, slow, 0, worn) == worn
}

test "a fan that holds its speed at both ends isn't blamed for noise there" {
  flat = Curve {
    rpm: [
      900, 900, 900, 900, 1200, 1500, 1800, 2100, 2400, 2700, 3000, 3300, 3600, 3600, 3600, 3600,
    ],
  }

  var noisy = copy flat
  for edit rpm in noisy.rpm { rpm -= 10 }
  expect diagnose(flat, noisy, 0, sound) == sound
}

test "a heavy rotor that reads high just below its top speed isn't taken to level off there" {
  heavy = Curve {
    rpm: [0, 0, 0, 0, 0, 0, 4005, 4687, 5317, 5910, 6465, 7005, 7507, 7995, 8550, 8895],
  }

  expect overlap_of(heavy, heavy)?.top == top_point
}

test "a fan whose curve hasn't changed is sound" (curve: Curve) {
  if curve.top_rpm() > 0 { expect diagnose(curve, curve, 0, sound) == sound }
}

type Noise = Int where -60 <= it <= 60

test "a slow fan whose speeds are only out by two pulses is sound" (
  noise: [Noise; 16],
  lowest: Point,
) {
  slow = curve_of(40.0, 480.0)
  var latest = curve_of(40.0, 480.0, lowest)
  for point, edit rpm in latest.rpm {
    if rpm > 0 { rpm = u16(Int(rpm) + noise[point]) }
  }

  expect diagnose(slow, latest, 0, sound) == sound
}
