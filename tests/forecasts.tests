// Which bearings and filters a visit plan forecasts, and for when.

import fans { Part, Repair }
import fans/simulator { Fan }
import ./room { Room, day, default_room, new_fans, quiet_plan }

// Ticks each second, while fan 0 gains this much wear and clog a day.
fn Room.age(edit self, until: Duration, wear: F64 = 0.0, clog: F64 = 0.0) {
  while @now < until {
    @rig.fans[0].wear += wear / day.float_seconds()
    @rig.fans[0].clog += clog / day.float_seconds()
    @step(1s)
  }
}

fn Room.planned_parts(self, horizon_days: Size = 42) -> List<(Part, Int)> {
  @driver.visit_plan(horizon_days).parts().map(item => (item.part, item.count))
}

// Checks the whole plan, whose only forecast has to be this part of fan 0, and returns its days.
fn Room.days_in_routine_plan(self, part: Part) -> Int {
  [forecast] = @driver.visit_plan(42).forecasts else panic("there's one forecast")
  expect forecast.fan == 0 and forecast.part == part
  expect @plan() == """
    Visit: routine
    Zones:
      zone 0 (racks) has a spare fan (needs 15%, has 100%)
    Bring:
      1 x {part.name} (F120)
    Because:
      fan 0 (F120) will need a {part.name} in about {forecast.days} days
    """

  forecast.days
}

// Looks each minute, which takes in each stage of a calibration.
fn Room.stay_quiet(edit self, until: Duration) {
  while @now < until {
    expect @plan() == quiet_plan and @plan(1000) == quiet_plan
    @run_for(1m)
  }
}

test "a sound room needs no visit for 60 days, whatever the horizon" {
  set_time_limit(240s)
  var room = default_room(new_fans(2))
  room.run_until(20m)
  room.stay_quiet(60 * day)
}

test "a bearing that wears steadily is forecast, until the report lists it" {
  set_time_limit(240s)
  var room = default_room(new_fans(2))
  room.age(22 * day, wear: 0.2)
  expect "{room.driver.report()}" == "Nothing to bring."
  days = room.days_in_routine_plan(:bearing)
  expect 10 <= days <= 28
  expect room.plan(days) == room.plan()
  for horizon in [0, 7, days - 1] { expect room.plan(horizon) == quiet_plan }

  room.age(42 * day, wear: 0.2)
  expect room.plan(1).ends_with("fan 0 (F120) will need a bearing in about 1 day")
  expect room.plan(0) == quiet_plan
  room.age(44 * day, wear: 0.2)
  expect room.planned_parts() == [(:bearing, 1)]
  expect room.plan().cut_text("Because:\n").1 == "  fan 0 (F120) has a worn bearing"
}

test "a bearing's pace of wear survives a restart each noon" {
  set_time_limit(120s)
  var room = default_room(new_fans(2))
  for days in 0..22 {
    room.age(if days == 0 { 12h } else { day }, wear: 0.2)
    room.restart()
    room.now = 0s
  }

  room.age(12h, wear: 0.2)
  expect 10 <= room.days_in_routine_plan(:bearing) <= 28
}

test "a filter that clogs steadily is forecast, until a new one is recorded" {
  set_time_limit(240s)
  var room = default_room([Fan { slows_when_clogged: each(false, true) }, Fan {}])
  room.age(22 * day, clog: 0.005)
  expect 18 <= room.days_in_routine_plan(:filter) <= 36

  room.replace_filter()
  while room.now < 60 * day {
    expect room.planned_parts(1000).is_empty()
    room.run_for(10m)
  }
}

fn worn_and_dusty() -> Room {
  var room = default_room(new_fans(2))
  room.age(22 * day, wear: 0.2, clog: 0.005)
  expect room.planned_parts() == [(:bearing, 1), (:filter, 1)]
  room
}

test "a repair ends the forecast for the parts replaced, and for no other" {
  set_time_limit(120s)
  before = worn_and_dusty()
  for (repair, left) in [
    (Repair.new_filter, Part.bearing),
    (:new_bearing, :filter),
    (:new_fan, :filter),
  ] {
    var room = copy before
    if left is :bearing { room.rig.fans[0].clog = 0.0 } else { room.rig.fans[0].wear = 0.0 }
    room.driver.record_repair(0, repair)
    expect room.planned_parts() == [(left, 1)]
    room.run_for(2h)
    expect room.planned_parts() == [(left, 1)] and room.planned_parts(1000) == [(left, 1)]
  }
}

// The report is the judge. A lone fan's curve is short, and its wear and dust then seem greater.
test "a forecast is for when the report will list the part, however that judges the fan" {
  set_time_limit(240s)
  var room = default_room([Fan { slows_when_clogged: true }])
  room.age(30 * day, wear: 0.107, clog: 0.0068)
  days = room.driver.visit_plan(42).forecasts.first_where(it => it.part is :bearing)?.days
  while not room.faults().has(:worn) { room.age(room.now + 1h, wear: 0.107, clog: 0.0068) }
  expect days is some(forecast) and (30 + forecast - room.now / day).abs() <= 3
}

test "a fan that has seized needs no bearing, but its filter is still forecast" {
  set_time_limit(120s)
  var room = worn_and_dusty()
  room.rig.fans[0].is_seized = true
  room.run_for(1m)
  expect room.planned_parts() == [(:fan, 1), (:filter, 1)]
}

test "wear that came once and stopped isn't forecast four weeks on" {
  set_time_limit(240s)
  var room = default_room(new_fans(2))
  room.run_until(2h)
  room.rig.fans[0].wear = 5.0
  room.run_until(36 * day)
  room.stay_quiet(60 * day)
}
