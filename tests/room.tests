// A driver wired to simulated fans, for the other tests.

import fans { Board, Driver, Fault, Link, Model, Part, Profile, Reading, Rpm, Zone }
import json
import fans/simulator { Fan, Rig }

pub const day = 24h
pub const week = 7 * day

// The data sheet of the simulator's default fan. The others differ from it just as their names say.
pub const f120 = Model { name: "F120", safe_power: 90 }
pub const rated_f120 = Model { ..f120, rated_rpm: 4000 }
pub const f120_safe_at_102 = Model { ..f120, safe_power: 102 }
pub const f120_safe_at_120 = Model { ..f120, safe_power: 120 }

pub data Room {
  driver: Driver,
  rig: Rig,
  models: List<Model>,
  zones: List<Zone>,
  // What each zone's sensor says, in degrees, or none if it's silent.
  degrees: List<Int?>,
  now: Duration = 0s,
}

// Takes one model for all the fans, or one for each.
pub fn Room.new(
  take zones: List<Zone>,
  take simulated: List<Fan>,
  sheets: [Model],
  degrees: Int,
) -> Room {
  models = if sheets.size == 1 { List.filled(simulated.size, sheets[0]) } else { copy sheets }
  Room {
    driver: Driver(models, zones) catch e { panic("{e}") },
    rig: Rig { fans: simulated },
    degrees: List.filled(zones.size, degrees),
    models,
    zones,
  }
}

pub fn new_fans(count: Size) -> List<Fan> { List.filled(count, Fan {}) }

// It needs a thirteenth of its fans' air for each degree over 22, and so is hot at 35.
pub fn default_zone(fan_count: Size) -> Zone {
  Zone { name: "racks", links: List.filled_by(fan_count, fan => Link { fan }) }
}

// All the fans cool one default zone, which is at 24 degrees. The driver has had its first tick.
pub fn default_room(take simulated: List<Fan>, models: [Model] = [f120]) -> Room {
  var room = Room([default_zone(simulated.size)], simulated, models, degrees: 24)
  room.step(0s)
  room
}

// A `default_room` of two like fans, whose safe power is high enough for any `Make`.
pub fn pair_safe_at_120(fan: Fan, min_rpm: Rpm = 100) -> Room {
  model = Model { ..f120_safe_at_120, min_rpm, pulses_per_turn: fan.pulses_per_turn }
  default_room([fan, fan], [model])
}

// Each zone lists its fans. It needs a tenth of their air for each degree over 20, and so is hot at
// 30. All begin at 22 degrees.
pub fn ten_degree_room(
  map: [List<Size>],
  take simulated: List<Fan>,
  models: [Model] = [f120_safe_at_102],
) -> Room {
  zones = List.filled_by(map.size, index => Zone {
    name: "zone {index}",
    links: map[index].map(fan => Link { fan }),
    cool: 20_000,
    hot: 30_000,
  })

  Room(zones, simulated, models, degrees: 22)
}

// The visit plan of a `default_room` with two sound fans.
pub const quiet_plan = """
  Visit: not needed
  Zones:
    zone 0 (racks) has a spare fan (needs 15%, has 100%)
  Nothing to bring.
  """

pub fn Room.tick_with(edit self, readings: [Reading?]) {
  with Board = edit @rig { @driver.tick(@now, readings) }
}

// Lets some time pass, and then ticks once.
pub fn Room.step(edit self, time: Duration) {
  @rig.advance(time)
  @now += time
  @tick_with(@degrees.map(degrees => degrees.map(it => Reading {
    millicelsius: it * 1000,
    at: @now,
  })))
}

// Ticks for this long. A longer tick makes a long test cheaper.
pub fn Room.run_for(edit self, time: Duration, tick: Duration = 1s) {
  for _ in 0..time / tick { @step(tick) }
}

// Ticks each second, until the clock gets to this time.
pub fn Room.run_until(edit self, end: Duration) {
  while @now < end { @step(1s) }
}

// The same, and the report has to be empty at each tick.
pub fn Room.run_faultless_until(edit self, end: Duration) {
  while @now < end {
    @step(1s)
    expect @faults().is_empty()
  }
}

pub fn Room.run_faultless_for(edit self, time: Duration) { @run_faultless_until(@now + time) }

// Restoring a fan's own profile brings on a calibration.
pub fn Room.make_due(edit self) {
  for fan in 0..@rig.fans.size { @driver.restore(fan, @driver.profile(fan)) }
}

// Saves the profiles as JSON, and restores them into a new driver.
pub fn Room.restart(edit self) {
  saved = json.encode(List.filled_by(@models.size, fan => @driver.profile(fan)))
  @driver = Driver(@models, @zones) catch e { panic("{e}") }
  profiles = json.decode<List<Profile>>(saved) catch e { panic("{e}") }
  for fan, profile in profiles { @driver.restore(fan, profile) }
}

pub fn Room.recalibrate(edit self) {
  @make_due()
  @run_for(1h)
}

// Returns the room once each of its fans has had a calibration.
pub fn Room.calibrated(take self) -> Room {
  @run_for(@rig.fans.size * 15m, tick: 2s)
  @finish_calibration()
  self
}

pub fn Room.finish_calibration(edit self) {
  while @driver.calibrating() is not none { @step(2s) }
  @run_for(20s, tick: 2s)
}

// These three act on fan 0.
pub fn Room.replace_filter(edit self) {
  @rig.fans[0].clog = 0.0
  @driver.record_repair(0, :new_filter)
}

pub fn Room.replace_bearing(edit self) {
  @rig.fans[0].wear = 0.0
  @driver.record_repair(0, :new_bearing)
}

pub fn Room.jam(edit self, times: Size) {
  for _ in 0..times {
    @rig.fans[0].kicks_to_free = 1
    @run_for(1m, tick: 2s)
  }
}

// The air of a zone that has all the fans, where 1 is what they'd give at full power when new.
pub fn Room.air(self) -> F64 { @rig.fans.sum(fan => fan.airflow()) / F64(@rig.fans.size) }

pub fn Room.powers(self) -> List<Int> { @rig.fans.map(fan => fan.power) }

pub fn Room.plan(self, horizon_days: Size = 42) -> Text { "{@driver.visit_plan(horizon_days)}" }

pub fn Room.faults(self) -> List<Fault> { @driver.report().findings.map(it => it.fault) }

// The parts that the report lists, suspects included.
pub fn Room.listed(self) -> List<Part> { @faults().map(fault => fault.part) }

// The parts on the report's packing list, which has one line for like parts.
pub fn Room.parts_to_bring(self) -> List<Part> { @driver.report().parts().map(item => item.part) }

// What's listed once the fans have been measured again, after a restart at this temperature.
pub fn Room.listed_at(edit self, degrees: Int) -> List<Part> {
  @degrees[0] = degrees
  @restart()
  @run_for(2h, tick: 2s)
  expect Set.of(@parts_to_bring()) == Set.of(@listed())
  @listed()
}
