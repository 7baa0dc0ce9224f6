// A fan's speed at 16 evenly spaced powers, in 32 bytes.

import ./model { Power, Rpm, full_power }

// A position in the table. Point 0 is no power, and `top_point` is full power.
pub type Point = Int where 0 <= it <= top_point

pub const top_point = 15
pub const spacing = full_power / top_point

// A 0 marks a point where the fan doesn't turn or hasn't been measured.
pub data Curve { rpm: [u16; top_point + 1] = [0; top_point + 1] }

pub fn power_of(point: Point) -> Power { point * spacing }

pub fn Curve.top_rpm(self) -> Rpm { @rpm[top_point] }

// Curves are measured from full power downward. Returns how far this one got.
pub fn Curve.lowest_point(self) -> Point? {
  gap = @rpm.find_last_where(rpm => rpm == 0) else return 0
  Point.of(gap + 1)
}

// Whether the speed at this power comes from measurements on both sides of it.
pub fn Curve.covers(self, power: Power) -> Bool {
  @lowest_point() is some(lowest) and power >= power_of(lowest)
}

// Below the lowest measured point, this guesses that speed is in proportion to power.
pub fn Curve.rpm_at(self, power: Power) -> Rpm {
  lowest = @lowest_point() else return 0
  if power < power_of(lowest) { return Int(@rpm[lowest]) * power / power_of(lowest) }

  point = power / spacing
  if point == top_point { return @top_rpm() }
  past = power % spacing
  (Int(@rpm[point]) * (spacing - past) + Int(@rpm[point + 1]) * past) / spacing
}

// Returns the least power that reaches this speed, or full power if none does.
pub fn Curve.power_for(self, rpm: Rpm) -> Power {
  lowest = @lowest_point() else return full_power
  if rpm <= @rpm[lowest] { return (rpm * power_of(lowest)).ceil_div(@rpm[lowest]) }

  for point in lowest..top_point {
    below = Int(@rpm[point])
    above = Int(@rpm[point + 1])
    if rpm <= above {
      return power_of(point) + ((rpm - below) * spacing).ceil_div(above - below)
    }
  }

  full_power
}

// Continues a curve downward with the shape of another, moved so that the two meet.
pub fn continued(curve: Curve, other: Curve) -> Curve {
  lowest = curve.lowest_point() else return other
  other_lowest = other.lowest_point() else return curve
  shift = Int(curve.rpm[lowest]) - Int(other.rpm[lowest])

  var joined = curve
  for point in reverse other_lowest..lowest {
    rpm = u16.of(other.rpm[point] + shift) else break
    if rpm == 0 { break }
    joined.rpm[point] = rpm
  }

  joined
}
