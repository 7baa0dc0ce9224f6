// Follows a slow fan while its power is stepped down, for signs that a draft is holding it up.
//
// A step of power is worth about a 120th of the top speed to a fan that its motor is turning, and
// nothing to one that the air is.

import ./clock { rpm_per_pulse }
import ./model { Power, Rpm }

// One step can be lost in the noise.
const steps_to_slow = 2

// A steady fan's windows can differ by a pulse, so a gust has to add more than that.
const gust_rpm = rpm_per_pulse + 10

// A step at which the fan was clearly slower than before.
type Fall { power: Power, rpm: Rpm }

pub type Descent { last_fall: Fall? = none, slowest: Rpm? = none }

pub fn Descent.new() -> Descent { Descent {} }

// Takes one window's speed, and returns true if the fan has sped up without more power.
pub fn Descent.speeds_up(edit self, rpm: Rpm) -> Bool {
  slowest = min(@slowest else rpm, rpm)
  @slowest = slowest
  rpm > slowest + gust_rpm
}

// Takes the speed at which the fan has settled, and returns true if less power no longer slows it.
pub fn Descent.levels_off(edit self, power: Power, rpm: Rpm, top_rpm: Rpm) -> Bool {
  if @last_fall is some(fall) and rpm > fall.rpm - top_rpm / 256 {
    return fall.power - power >= steps_to_slow
  }

  @last_fall = Fall { power, rpm }
  false
}

// The slow speed at which the fan last settled, if it has been slow.
pub fn Descent.settled_rpm(self) -> Rpm? { @last_fall?.rpm }

// The power at which the fan had already settled at this speed, if it had. The mean of a minute or
// more has little noise, so one step is enough to tell.
pub fn Descent.level_since(self, mean_rpm: Rpm, top_rpm: Rpm) -> Power? {
  fall = try @last_fall
  if mean_rpm > fall.rpm - top_rpm / 512 { fall.power } else { none }
}
