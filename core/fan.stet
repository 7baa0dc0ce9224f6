// What the driver knows about one fan, and the power that follows from it.

import ./model { Model, Power, Rpm, full_power }
import ./sharing { Offer }
import ./stalls { Stalls }
import ./tachometer { Tachometer }
import ./zone { Permille, whole }

// How far a fan is kept above a power at which it has stalled.
const stall_margin = 8

pub type Fan {
  pub readonly model: Model,
  tachometer: Tachometer = Tachometer(),
  // The speed in the latest window, if it's known.
  pub readonly speed: Rpm? = none,
  pub readonly stalls: Stalls = Stalls(),
  // A power that has proved too low since the fan was last measured.
  too_low: Power? = none,
}

pub fn Fan.new(take model: Model) -> Fan { Fan { model } }

pub fn Fan.is_turning(self) -> Bool { @speed is some(rpm) and rpm >= @model.min_rpm }

pub fn Fan.is_stopped(self) -> Bool { @speed is some(rpm) and rpm < @model.min_rpm }

// The least power that cooling may give it.
pub fn Fan.floor(self) -> Power {
  too_low = @too_low else return @model.safe_power
  max(@model.safe_power, min(too_low + stall_margin, full_power))
}

pub fn Fan.observe(edit self, count: u32, elapsed: Duration) {
  was_turning = @is_turning()
  @stalls.pass_time(max(elapsed, 0s))
  match @tachometer.observe(@model, count, elapsed) {
    :pending => return
    :lost => @speed = none
    :speed(rpm) => @speed = rpm
  }

  @stalls.note_sample(@is_turning())
  if was_turning and @is_stopped() {
    // Whatever stopped it, it may not be able to idle as low as it could.
    @too_low = @floor()
    @stalls.note_stall()
  }
}

pub fn Fan.offer(self) -> Offer {
  if not @is_turning() { return Offer { strength: 0 } }
  Offer { idle: @floor() * whole / full_power, is_failing: @stalls.is_frequent() }
}

// The power for a share of its top speed. A fan that isn't known to be turning is kicked.
pub fn Fan.power_for(self, effort: Permille) -> Power {
  if @is_stopped() and @stalls.is_between_kicks() { return @floor() }
  if not @is_turning() { return full_power }
  max((effort * full_power).ceil_div(whole), @floor())
}
