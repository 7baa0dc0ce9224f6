// A driver for the fans of a room that nobody visits for weeks. README.md shows how to use it.

pub module

import ./core/fan { Fan }
import ./core/model { full_power }
import ./core/sharing { Plan }
import ./core/tachometer
import ./core/zone { demand_of, temperature_of, whole }

pub type CounterBits = model.CounterBits
pub type Model = model.Model
pub type Power = model.Power
pub type PulsesPerTurn = model.PulsesPerTurn
pub type Rpm = model.Rpm

pub type Link = zone.Link
pub type Millicelsius = zone.Millicelsius
pub type Reading = zone.Reading
pub type Weight = zone.Weight
pub type Zone = zone.Zone

// The hardware that the driver needs. Fans are numbered from 0, in the order that it was given
// them.
pub port Board {
  // Returns a free-running count of the fan's rotation pulses.
  read_pulses(fan: Size) readonly -> u32

  write_power(fan: Size, power: Power)
}

// What's wrong with a map of zones.
pub type MapError =
  | no_fans(zone: Size)
  | unknown_fan(zone: Size, fan: Size)
  // The fan's weights would add up, which is more likely a slip for another fan.
  | repeated_fan(zone: Size, fan: Size)

pub MapError is Shown {
  fn text(self) -> Text {
    match self {
      :no_fans(index) => "zone {index} has no fans"
      :unknown_fan(index, number) => "zone {index} lists fan {number}, which doesn't exist"
      :repeated_fan(index, number) => "zone {index} lists fan {number} twice"
    }
  }
}

pub type Driver {
  fans: List<Fan>,
  zones: List<Zone>,
  plan: Plan,
  // What the last tick wrote to each fan.
  powers: List<Power>,
  last_tick: Duration? = none,
}

// Takes one model for each fan.
pub fn Driver.new(models: [Model], take zones: List<Zone>) -> Driver fails MapError {
  for index, zone in zones { check_links(index, zone.links, models.size) }
  Driver {
    fans: models.map(model => Fan(model)),
    plan: Plan(models.size, zones.size),
    powers: List.filled(models.size, full_power),
    zones,
  }
}

fn check_links(index: Size, links: [Link], fan_count: Size) fails MapError {
  if links.is_empty() { fail :no_fans(index) }
  for at, link in links {
    if link.fan >= fan_count { fail :unknown_fan(index, link.fan) }
    if links[..at].any(earlier => earlier.fan == link.fan) { fail :repeated_fan(index, link.fan) }
  }
}

// Reads every counter and writes every power register. Call it about once a second.
//
// `now` is the time on a steady clock, such as the time since boot. `readings` has each zone's
// latest temperature, and any that the list is too short for are missing.
pub fn Driver.tick(edit self, now: Duration, readings: [Reading?]) uses Board {
  elapsed = now - (replace(edit @last_tick, now) else now)
  for index in 0..@fans.size { @fans[index].observe(Board.read_pulses(index), elapsed) }

  @read_temperatures(now, readings)
  @choose_powers()

  // Unchanged powers are written too, in case a register has been reset.
  for index, power in @powers { Board.write_power(index, power) }
}

// Ticks have to come at least this often, or a counter could go all the way around between them.
// If one is late, the fans that it affects run at full power until their speeds are known again.
pub fn Driver.longest_tick(self) -> Duration? {
  @fans.map(fan => tachometer.longest_gap(fan.model)).min()
}

// The fan's speed over the last few seconds, if that's known.
pub fn Driver.rpm(self, fan: Size) -> Rpm? { @fans[fan].speed }

fn Driver.read_temperatures(edit self, now: Duration, readings: [Reading?]) {
  for index, zone in @zones {
    reading = if index < readings.size { readings[index] } else { none }
    @plan.demands[index] = demand_of(zone, temperature_of(zone, reading, now))
  }
}

fn Driver.choose_powers(edit self) {
  for index, fan in @fans { @plan.offers[index] = fan.offer() }
  @plan.solve(@zones)
  for index, fan in @fans { @powers[index] = fan.power_for(@plan.effort(index)) }

  // Full cooling doesn't depend on the plan, or on anything that has been learned about a fan.
  for index, zone in @zones {
    if @plan.demands[index] == whole {
      for link in zone.links { @powers[link.fan] = full_power }
    }
  }
}
