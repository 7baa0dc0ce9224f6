// What the driver knows about one fan, and the power that follows from it.

import ./model { Model, Power, Rpm, full_power }
import ./sharing { Offer }
import ./tachometer { Tachometer }
import ./zone { Permille, whole }

pub type Fan {
  pub readonly model: Model,
  tachometer: Tachometer = Tachometer(),
  // The speed in the latest window, if it's known.
  pub readonly speed: Rpm? = none,
}

pub fn Fan.new(take model: Model) -> Fan { Fan { model } }

pub fn Fan.is_turning(self) -> Bool { @speed is some(rpm) and rpm >= @model.min_rpm }

// The least power that cooling may give it.
pub fn Fan.floor(self) -> Power { @model.safe_power }

pub fn Fan.observe(edit self, count: u32, elapsed: Duration) {
  match @tachometer.observe(@model, count, elapsed) {
    :pending => {}
    :lost => @speed = none
    :speed(rpm) => @speed = rpm
  }
}

pub fn Fan.offer(self) -> Offer {
  if not @is_turning() { return Offer { strength: 0 } }
  Offer { idle: @floor() * whole / full_power }
}

// The power for a share of its top speed. A fan that isn't known to be turning gets all there is.
pub fn Fan.power_for(self, effort: Permille) -> Power {
  if not @is_turning() { return full_power }
  max((effort * full_power).ceil_div(whole), @floor())
}
