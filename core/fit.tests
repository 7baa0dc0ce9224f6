import ./curve { top_only }
import ../simulator { Fan }

// The speeds at which a simulated fan settles, from this point up.
fn curve_of(fan: Fan, lowest: Point = 4) -> Curve {
  var curve = Curve {}, turning = fan
  for point in reverse lowest..16 {
    turning.set_power(power_of(point))
    turning.advance(2m)
    curve.rpm[point] = u16(turning.rpm.round().to_int() else panic("a speed is finite"))
  }

  curve
}

fn fit_of(first: Curve, latest: Curve) -> Fit {
  fit_between(first, latest) else panic("enough of the curves is there")
}

test "wear and dust are each measured to within their noise, whatever the other is" {
  (wear, clog) = (each(0.0, 0.5, 7.0, 20.0), each(0.0, 0.02, 0.2, 0.6))
  slows_when_clogged = each(false, true)
  latest = curve_of(Fan { wear, clog, slows_when_clogged }, each(4, 6, 10))
  fit = fit_of(curve_of(Fan {}), latest)

  // A filter that's wholly blocked changes the air's 112.5 steps by 60%.
  air = 67.5 * if slows_when_clogged { clog } else { -clog }
  expect (fit.wear - wear).abs() <= fit.wear_noise
  expect (fit.air - air).abs() <= fit.air_noise
}

test "a short curve is rougher, and so is one whose points are scattered" {
  first = curve_of(Fan {})
  whole = fit_of(first, first)
  expect whole.wear_noise < 0.2 and whole.air_noise < 0.5
  expect fit_of(first, curve_of(Fan {}, 10)).wear_noise > 3.0 * whole.wear_noise

  var scattered = copy first
  scattered.rpm[8] += 30
  expect fit_of(first, scattered).wear_noise > 3.0 * whole.wear_noise
}

test "the top of a curve alone gives no fit" {
  first = curve_of(Fan {})
  expect fit_between(first, top_only(4000)) is none
  expect fit_between(first, curve_of(Fan {}, 13)) is none
  expect fit_between(Curve {}, first) is none
}

test "a curve that's moved on is the one that the fan comes to have" {
  (wear, clog, slows_when_clogged) = (each(0.0, 7.0), each(0.0, 0.2), each(false, true))
  air = 67.5 * if slows_when_clogged { clog } else { -clog }
  now = Fan { wear: 2.0, clog: 0.05, slows_when_clogged }
  later = curve_of(Fan { ..now, wear: now.wear + wear, clog: now.clog + clog })
  moved = projected(curve_of(Fan {}), curve_of(now), wear, air)
  for point, rpm in later.rpm { expect (Int(moved.rpm[point]) - Int(rpm)).abs() <= 6 }
}
