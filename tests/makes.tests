// The makes of fan that generated tests draw from.

import fans { Model, Power }
import fans/simulator { Fan }
import ./room { f120 }

pub type TopRpm = Int where 2000 <= it <= 12_000
pub type LagSeconds = Int where 1 <= it <= 30
pub type Friction = Int where 15 <= it <= 50
pub type Tenths = Int where 50 <= it <= 600
pub type Pulses = Int where 1 <= it <= 4
pub type LeastRpm = Int where 50 <= it <= 500

pub data Make {
  top_rpm: TopRpm,
  lag: LagSeconds,
  friction: Friction,
  extra_at_rest: Tenths,
  pulses_per_turn: Pulses,
  min_rpm: LeastRpm,
}

pub fn Make.in_still_air(self) -> Fan {
  Fan {
    top_rpm: F64(@top_rpm),
    lag_seconds: F64(@lag),
    friction: F64(@friction),
    sticking: F64(@friction) + F64(@extra_at_rest) / 10.0,
    pulses_per_turn: @pulses_per_turn,
  }
}

// Its data sheet, which takes its name, its safe power and any rating from `base`.
pub fn Make.model(self, base: Model = f120) -> Model {
  Model { ..base, min_rpm: @min_rpm, pulses_per_turn: @pulses_per_turn }
}

// The same, rated at its true top speed.
pub fn Make.rated_model(self, base: Model = f120) -> Model {
  Model { ..@model(base), rated_rpm: @top_rpm }
}

pub fn starts_at(make: Make, power: Power) -> Bool {
  var twin = make.in_still_air()
  twin.set_power(power)
  twin.advance(1m)
  twin.rpm > 0.0
}

// A draft's speed, in thousandths of the fan's top speed.
pub type Draft = Int where 1 <= it <= 100

pub fn speed_of(draft: Draft, make: Make) -> F64 { F64(draft * make.top_rpm) / 1000.0 }
