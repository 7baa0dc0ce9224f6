// A driver wired to simulated fans, for the other tests.

import fans { Board, Driver, Fault, Link, Model, Part, Profile, Reading, Rpm, Zone }
import json
import fans/simulator { Fan, Rig }

pub const day = 24h
pub const week = 7 * day

pub const model = Model { name: "F120", safe_power: 102 }

pub data Room {
  driver: Driver,
  rig: Rig,
  zones: List<Zone>,
  // What each zone's sensor says, in degrees, or none if it's silent.
  degrees: List<Int?>,
  now: Duration = 0s,
}

// Each zone lists its fans, and needs a tenth of their air for each degree over 20.
pub fn Room.new(map: [List<Size>], take simulated: List<Fan>) -> Room {
  zones = List.filled_by(map.size, index => Zone {
    name: "zone {index}",
    links: map[index].map(fan => Link { fan }),
    cool: 20_000,
    hot: 30_000,
  })

  driver = Driver(List.filled(simulated.size, model), zones) catch e { panic("{e}") }
  Room { driver, rig: Rig { fans: simulated }, zones, degrees: List.filled(map.size, 22) }
}

pub fn new_fans(count: Size) -> List<Fan> { List.filled(count, Fan {}) }

// Two like fans in a default zone at 24 degrees.
pub fn pair_of(fan: Fan, min_rpm: Rpm) -> Room {
  sheet = Model { name: "F120", safe_power: 120, min_rpm, pulses_per_turn: fan.pulses_per_turn }
  zone = Zone { name: "racks", links: [Link { fan: 0 }, Link { fan: 1 }] }
  driver = Driver([sheet, sheet], [zone]) catch e { panic("{e}") }
  var room = Room { driver, rig: Rig { fans: [fan, fan] }, zones: [zone], degrees: [24] }
  room.step(0s)
  room
}

pub const f120 = Model { name: "F120", safe_power: 90 }

// Fans that cool one default zone, at 24 degrees. Unless models are given, each is an `f120`.
pub fn racks_with(take simulated: List<Fan>, models: [Model] = []) -> Room {
  zone = Zone { name: "racks", links: List.filled_by(simulated.size, fan => Link { fan }) }
  sheets = List.filled_by(simulated.size, fan => models.get(fan) else f120)
  driver = Driver(sheets, [zone]) catch e { panic("{e}") }
  var room = Room { driver, rig: Rig { fans: simulated }, zones: [zone], degrees: [24] }
  room.step(0s)
  room
}

pub const rated_f120 = Model { ..f120, rated_rpm: 4000 }

// The same, with each a `rated_f120`.
pub fn rated_racks(take simulated: List<Fan>) -> Room {
  models = List.filled(simulated.size, rated_f120)
  racks_with(simulated, models)
}

// The visit plan of two sound fans there.
pub const quiet_plan = """
  Visit: not needed
  Zones:
    zone 0 (racks) has a spare fan (needs 15%, has 100%)
  Nothing to bring.
  """

pub fn Room.tick_with(edit self, readings: [Reading?]) {
  with Board = edit @rig { @driver.tick(@now, readings) }
}

// Lets some time pass, and then ticks once.
pub fn Room.step(edit self, time: Duration) {
  @rig.advance(time)
  @now += time
  @tick_with(@degrees.map(degrees => degrees.map(it => Reading {
    millicelsius: it * 1000,
    at: @now,
  })))
}

// Ticks for this long. A longer tick makes a long test cheaper.
pub fn Room.run_for(edit self, time: Duration, tick: Duration = 1s) {
  for _ in 0..time / tick { @step(tick) }
}

// Ticks each second, until the clock gets to this time.
pub fn Room.run_until(edit self, end: Duration) {
  while @now < end { @step(1s) }
}

// The same, and the report has to be empty at each tick.
pub fn Room.run_faultless_until(edit self, end: Duration) {
  while @now < end {
    @step(1s)
    expect @faults().is_empty()
  }
}

pub fn Room.run_faultless_for(edit self, time: Duration) { @run_faultless_until(@now + time) }

// Restoring a fan's own profile brings on a calibration.
pub fn Room.make_due(edit self) {
  for fan in 0..@rig.fans.size { @driver.restore(fan, @driver.profile(fan)) }
}

// Saves the profiles as JSON, and restores them into a new driver.
pub fn Room.restart(edit self, models: [Model]) {
  saved = json.encode(List.filled_by(models.size, fan => @driver.profile(fan)))
  @driver = Driver(models, @zones) catch e { panic("{e}") }
  profiles = json.decode<List<Profile>>(saved) catch e { panic("{e}") }
  for fan, profile in profiles { @driver.restore(fan, profile) }
}

pub fn Room.recalibrate(edit self) {
  @make_due()
  @run_for(1h)
}

// Returns a room whose fans have each had a calibration.
pub fn calibrated(map: [List<Size>], take simulated: List<Fan>) -> Room {
  var room = Room(map, simulated)
  room.run_for(room.rig.fans.size * 15m, tick: 2s)
  room.finish_calibration()
  room
}

pub fn Room.finish_calibration(edit self) {
  while @driver.calibrating() is not none { @step(2s) }
  @run_for(20s, tick: 2s)
}

// The air of a zone that has all the fans, where 1 is what they'd give at full power when new.
pub fn Room.air(self) -> F64 { @rig.fans.sum(fan => fan.airflow()) / F64(@rig.fans.size) }

pub fn Room.powers(self) -> List<Int> { @rig.fans.map(fan => fan.power) }

pub fn Room.plan(self, horizon_days: Size = 42) -> Text { "{@driver.visit_plan(horizon_days)}" }

pub fn Room.faults(self) -> List<Fault> { @driver.report().findings.map(it => it.fault) }

// The parts that the report lists, suspects included.
pub fn Room.listed(self) -> List<Part> { @faults().map(fault => fault.part) }
