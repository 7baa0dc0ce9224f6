// Sums up how a fan has been running in service, about a minute at a time.

import ./model { Power }

const windows_per_stretch = 30

// A time throughout which the fan was turning.
pub data Stretch { most_power: Power }

pub type Watch {
  // The first stretch is left out, since the fan is still coming down from a kick.
  has_settled: Bool = false,
  windows: Int = 0,
  most_power: Power = 0,
  pub readonly latest: Stretch? = none,
}

pub fn Watch.new() -> Watch { Watch {} }

pub fn Watch.note_power(edit self, power: Power) { @most_power = max(@most_power, power) }

// Counts a window in which the fan turned.
pub fn Watch.note_window(edit self) {
  @windows += 1
  if @windows < windows_per_stretch { return }

  latest: Stretch? = if @has_settled { Stretch { most_power: @most_power } } else { none }
  self = Watch { has_settled: true, latest }
}
