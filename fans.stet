// A driver for the fans of a room that nobody visits for weeks. README.md shows how to use it.

pub module

import ./core/model

pub type CounterBits = model.CounterBits
pub type Model = model.Model
pub type Power = model.Power
pub type PulsesPerTurn = model.PulsesPerTurn
pub type Rpm = model.Rpm

// The hardware that the driver needs. Fans are numbered from 0, in the order that it was given
// them.
pub port Board {
  // Returns a free-running count of the fan's rotation pulses.
  read_pulses(fan: Size) readonly -> u32

  write_power(fan: Size, power: Power)
}
