// Follows a slow fan while its power is stepped down, for signs that a draft is holding it up.
//
// A step of power is worth about a 120th of the top speed to a fan that its motor is turning, and
// nothing to one that the air is.

import ./model { Power, Rpm }

// One step can be lost in the noise.
const steps_to_slow = 2

type Mark { power: Power, rpm: Int }

pub type Descent {
  // The last step at which the fan was clearly slower than before.
  last_fall: Mark? = none,
}

pub fn Descent.new() -> Descent { Descent {} }

// Takes the speed at which the fan has settled, and returns true if less power no longer slows it.
pub fn Descent.levels_off(edit self, power: Power, rpm: Int, top_rpm: Rpm) -> Bool {
  if @last_fall is some(mark) and rpm > mark.rpm - top_rpm / 256 {
    return mark.power - power >= steps_to_slow
  }

  @last_fall = Mark { power, rpm }
  false
}

// Whether the fan is as fast as it was on more power. The mean of a minute or more has little
// noise, so one step is enough to tell.
pub fn Descent.is_level(self, mean_rpm: Int, top_rpm: Rpm) -> Bool {
  @last_fall is some(mark) and mean_rpm > mark.rpm - top_rpm / 512
}
