// A fan's speed at 16 evenly spaced powers, in 32 bytes.

import ./clock { rpm_per_pulse }
import ./model { Power, Rpm, full_power }

// A position in the table. Point 0 is no power, and `top_point` is full power.
pub type Point = Int where 0 <= it <= top_point

pub const top_point = 15
pub const spacing = full_power / top_point

// A 0 marks a point where the fan doesn't turn or hasn't been measured.
pub data Curve { rpm: [u16; top_point + 1] = [0; top_point + 1] }

pub fn power_of(point: Point) -> Power { point * spacing }

// A curve of which only the top speed is known.
pub fn top_only(rpm: Rpm) -> Curve {
  var curve = Curve {}
  curve.rpm[top_point] = u16(rpm)
  curve
}

pub fn Curve.top_rpm(self) -> Rpm { @rpm[top_point] }

// Only its motor can turn a fan faster than this. A draft may reach a tenth of its top speed, and
// the rest allows for an error in that speed, and for one pulse too many in a window.
pub fn draft_limit_at(top_rpm: Rpm) -> Rpm { top_rpm / 9 + rpm_per_pulse }

// The same for a fan whose top speed may be a quarter above this rating.
pub fn draft_limit_if_rated(rated_rpm: Rpm) -> Rpm { rated_rpm * 5 / 4 / 9 + rpm_per_pulse }

pub fn Curve.draft_limit(self) -> Rpm { draft_limit_at(@top_rpm()) }

// The same curve, with only the points that are faster than this speed.
pub fn Curve.above(self, rpm: Int) -> Curve {
  var curve = Curve {}
  for point, speed in @rpm {
    if speed > rpm { curve.rpm[point] = speed }
  }

  curve
}

// Whether the motor could give this speed at a point. The air's load eases as a fan slows, which
// keeps it at or below the straight line through the two points above.
pub fn Curve.leads_to(self, point: Point, rpm: Rpm) -> Bool {
  if point + 2 > top_point { return false }
  (next, beyond) = (Int(@rpm[point + 1]), Int(@rpm[point + 2]))
  next > 0 and beyond > 0 and rpm <= 2 * next - beyond + rpm_per_pulse
}

// Curves are measured from full power downward. Returns how far this one got.
pub fn Curve.lowest_point(self) -> Point? {
  gap = @rpm.find_last_where(rpm => rpm == 0) else return 0
  Point.of(gap + 1)
}

// Whether the speed at this power comes from measurements on both sides of it.
pub fn Curve.covers(self, power: Power) -> Bool {
  @lowest_point() is some(lowest) and power >= power_of(lowest)
}

// Below the lowest measured point, this guesses that the speed falls in a straight line.
pub fn Curve.rpm_at(self, power: Power) -> Rpm {
  lowest = @lowest_point() else return 0
  if power < power_of(lowest) {
    run = @run_below(lowest)
    return Int(@rpm[lowest]) * max(run - (power_of(lowest) - power), 0) / run
  }

  point = power / spacing
  if point == top_point { return @top_rpm() }
  past = power % spacing
  (Int(@rpm[point]) * (spacing - past) + Int(@rpm[point + 1]) * past) / spacing
}

// Returns the least power that reaches this speed, or full power if none does.
pub fn Curve.power_for(self, rpm: Rpm) -> Power {
  lowest = @lowest_point() else return full_power
  if rpm == 0 { return 0 }
  if rpm <= @rpm[lowest] {
    run = @run_below(lowest)
    return power_of(lowest) - run + (rpm * run).ceil_div(@rpm[lowest])
  }

  for point in lowest..top_point {
    below = Int(@rpm[point])
    above = Int(@rpm[point + 1])
    if rpm <= above {
      return power_of(point) + ((rpm - below) * spacing).ceil_div(above - below)
    }
  }

  full_power
}

// How many steps of power that line takes to reach 0 rpm. It follows the slope of the last two
// points, and gets there by no power at the latest.
fn Curve.run_below(self, lowest: Point) -> Power {
  if lowest == top_point { return full_power }
  rise = Int(@rpm[lowest + 1]) - Int(@rpm[lowest])
  if rise <= 0 { return power_of(lowest) }
  min((Int(@rpm[lowest]) * spacing).ceil_div(rise), power_of(lowest))
}

// Continues a curve downward with the shape of another, moved so that the two meet.
pub fn continued(curve: Curve, other: Curve) -> Curve {
  lowest = curve.lowest_point() else return other
  other_lowest = other.lowest_point() else return curve
  shift = Int(curve.rpm[lowest]) - Int(other.rpm[lowest])

  var joined = curve
  for point in reverse other_lowest..lowest {
    rpm = u16.of(other.rpm[point] + shift) else break
    if rpm == 0 { break }
    joined.rpm[point] = rpm
  }

  joined
}
