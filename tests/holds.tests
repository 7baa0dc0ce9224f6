// Fans that a technician holds at a chosen power.

import fans { HoldError, Model, Power, Repair }
import fans/simulator { Fan }
import ./room { Room, default_room, new_fans, rated_f120, ten_degree_room }

// Default fans that have cooled a default zone at 26 degrees for two hours.
fn warm_racks(count: Size = 2) -> Room {
  var room = default_room(new_fans(count), [rated_f120])
  room.degrees[0] = 26
  room.run_faultless_for(2h)
  room
}

// Ticks each second, and fan 0 has to be held at this power each time.
fn Room.expect_held(edit self, power: Power, time: Duration) {
  for _ in 0..time / 1s {
    @run_faultless_for(1s)
    expect @powers()[0] == power and @driver.is_held(0) and @driver.calibrating() != 0
  }
}

fn Room.expect_back_in_service(edit self) {
  expect not @driver.is_held(0) and not @driver.is_held(1)
  @run_faultless_for(1m)
  expect @powers() == [76, 76]
}

const warm_plan = """
  Visit: not needed
  Zones:
    zone 0 (racks) has a spare fan (needs 30%, has 100%)
  Nothing to bring.
  """

test "a fan is held slow for just its time, and its partner makes up the air" {
  var room = warm_racks()
  room.driver.hold(0, 60, 10)
  expect room.driver.is_held(0) and room.powers() == [76, 76]
  room.expect_held(60, 1m)
  expect 860 <= (room.driver.rpm(0) else 0) <= 890 and 91 <= room.powers()[1] <= 94
  expect room.plan() == warm_plan
  room.expect_held(60, 9m)
  room.run_faultless_for(1s)
  expect room.powers() == [76, 76]
  room.expect_back_in_service()
}

test "a fan that's held fast lets its partner idle, until it's released" {
  var room = warm_racks()
  room.driver.hold(0, 200, 60)
  room.expect_held(200, 1m)
  expect 3295 <= (room.driver.rpm(0) else 0) <= 3325 and room.powers()[1] == 43
  room.driver.release(1)
  room.expect_held(200, 1s)
  expect room.powers()[1] == 43
  room.driver.release(0)
  room.expect_back_in_service()
}

test "a new hold replaces the old one" {
  var room = warm_racks()
  room.driver.hold(0, 60, 30)
  room.expect_held(60, 5m)
  room.driver.hold(0, 70, 1)
  room.expect_held(70, 1m)
  room.run_faultless_for(1s)
  room.expect_back_in_service()
}

test "a time outside 1 to 60 minutes is refused, and changes nothing" {
  var room = warm_racks()
  room.driver.hold(0, 60, 10)
  room.expect_held(60, 1m)
  expect room.driver.hold(0, 200, 0) fails :bad_time(0)
  expect room.driver.hold(0, 200, 61) fails :bad_time(61)
  expect room.driver.hold(1, 200, -1) fails :bad_time(-1)
  room.expect_held(60, 9m)
  room.run_faultless_for(1s)
  room.expect_back_in_service()
}

test "a refused hold's error says which times are allowed" {
  expect "{HoldError.bad_time(61)}" == "a hold lasts from 1 to 60 minutes, not 61"
}

test "several fans may be held, each for its own time" {
  var room = warm_racks()
  room.driver.hold(0, 60, 5)
  room.driver.hold(1, 120, 10)
  for _ in 0..300 {
    room.run_faultless_for(1s)
    expect room.powers() == [60, 120]
  }

  room.run_faultless_for(1m)
  expect not room.driver.is_held(0) and room.driver.is_held(1)
  expect 43 <= room.powers()[0] <= 45 and room.powers()[1] == 120
  room.run_faultless_for(5m)
  expect room.powers() == [76, 76]
}

test "a new filter releases its fan" {
  var room = warm_racks()
  room.driver.hold(0, 60, 30)
  room.expect_held(60, 5m)
  room.driver.record_repair(0, :new_filter)
  room.expect_back_in_service()
}

test "any repair releases its fan, and no other" {
  var room = warm_racks()
  room.driver.hold(0, 200, 30)
  room.driver.hold(1, 60, 30)
  room.driver.record_repair(1, each(Repair.all))
  expect not room.driver.is_held(1)
  room.expect_held(200, 30m)
}

test "restoring a profile releases its fan, and no other" {
  var room = warm_racks()
  room.driver.hold(0, 60, 30)
  room.driver.hold(1, 200, 30)
  room.run_faultless_for(1m)
  room.driver.restore(0, room.driver.profile(0))
  expect not room.driver.is_held(0) and room.driver.is_held(1)
  room.run_faultless_for(1m)
  expect room.powers() == [43, 200]
}

test "a restart forgets all holds" {
  var room = warm_racks()
  room.driver.hold(0, 60, 30)
  room.expect_held(60, 5m)
  room.restart()
  room.expect_back_in_service()
}

test "the minutes count from the next tick, however late that or any other comes" {
  var room = warm_racks()
  room.driver.hold(0, 60, 1)
  room.step(each(0s, 90s, 2h))
  room.step(59_999ms)
  expect room.driver.is_held(0)
  room.step(each(1ms, 2h))
  expect not room.driver.is_held(0)
}

test "a clock that goes back doesn't lengthen a hold" {
  var room = warm_racks()
  room.driver.hold(0, 60, 2)
  room.expect_held(60, 61s)
  room.step(-24h)
  room.run_faultless_for(59s)
  expect room.powers()[0] == 60
  room.run_faultless_for(1s)
  room.expect_back_in_service()
}

test "a held fan gets full power while its zone is hot or has no temperature" {
  var room = warm_racks()
  room.driver.hold(0, 60, 3)
  room.expect_held(60, 1m)
  room.degrees[0] = each(none, 35)
  room.expect_held(255, 1m)
  room.degrees[0] = 26
  room.expect_held(60, 1m)
  room.run_faultless_for(1s)
  room.expect_back_in_service()
}

test "a held fan makes up just the air that its partner can't" {
  var room = warm_racks()
  room.driver.hold(0, 60, 10)
  room.degrees[0] = 29
  room.expect_held(60, 1m)
  expect (room.air() - 7.0 / 13.0).abs() < 0.01
  room.degrees[0] = 32
  room.run_faultless_for(1m)
  expect room.powers()[1] == 255 and (room.air() - 10.0 / 13.0).abs() < 0.01
  room.degrees[0] = 26
  room.expect_held(60, 1m)
}

test "a held fan takes over from a partner that has seized" {
  var room = warm_racks()
  room.driver.hold(0, 60, 10)
  room.rig.fans[1].is_seized = true
  room.run_for(1m, tick: 2s)
  expect (room.air() - 4.0 / 13.0).abs() < 0.01 and room.faults() == [:dead]
}

test "a zone gets its air even if all its fans are held slow" {
  count = each(1, 2)
  var room = warm_racks(count)
  for fan in 0..count { room.driver.hold(fan, 50, 20) }
  room.run_faultless_for(10m)
  expect (room.air() - 4.0 / 13.0).abs() < 0.01
}

test "each of a held fan's zones counts its air" {
  var room = ten_degree_room([[0, 1], [0, 2]], new_fans(3)).calibrated()
  room.degrees = [24, 25]
  room.driver.hold(0, 60, 10)
  room.expect_held(60, 1m)
  air = room.rig.fans.map(fan => fan.airflow())
  expect (air[0] + air[1] - 0.8).abs() < 0.02 and (air[0] + air[2] - 1.0).abs() < 0.02
}

test "a fan may be held below its idle, but idles instead of stalling" {
  (asked, given) = each((42, 42), (36, 36), (35, 43), (34, 43), (0, 43))
  var room = warm_racks()
  expect room.driver.profile(0).stall == 35
  room.driver.hold(0, asked, 60)
  room.expect_held(given, 1h)
  expect room.air() > 4.0 / 13.0 - 0.01
  room.run_faultless_for(1s)
  room.expect_back_in_service()
}

fn Room.wait_for_calibration(edit self, fan: Size) {
  began = @now
  while @driver.calibrating() != fan {
    @run_faultless_for(1s)
    expect @now - began < 1h
  }
}

// Only a full calibration brings a fan to rest, and none follows it for a week.
fn Room.expect_full_calibration(edit self, fan: Size, time: Duration) {
  var has_rested = false
  for _ in 0..time / 1s {
    @run_faultless_for(1s)
    if @driver.calibrating() == fan and @rig.fans[fan].rpm == 0.0 { has_rested = true }
  }

  expect has_rested and @driver.profile(fan).stall == 35
  for _ in 0..3600 {
    @run_faultless_for(1s)
    expect @driver.calibrating() != fan
  }
}

test "a hold cuts a weekly calibration short, and it's done in full afterward" {
  var room = warm_racks()
  room.run_faultless_for(7 * 24h - room.now)
  room.wait_for_calibration(0)
  room.run_faultless_for(10s)
  room.driver.hold(0, 200, 5)
  room.expect_held(200, 5m)
  room.expect_full_calibration(0, 115m)
}

// Returns a room in which this fan's calibration has just begun.
fn calibrating(fan: Size) -> Room {
  var room = warm_racks()
  room.driver.restore(fan, room.driver.profile(fan))
  room.wait_for_calibration(fan)
  room
}

test "neither a refused hold nor a needless release disturbs a calibration" {
  var room = warm_racks(1)
  room.make_due()
  room.wait_for_calibration(0)
  var twin = copy room
  expect room.driver.hold(0, 60, 0) fails :bad_time(0)
  room.driver.release(0)
  for _ in 0..600 {
    room.run_faultless_for(1s)
    twin.run_faultless_for(1s)
    expect room.powers() == twin.powers()
  }
}

test "a fan that calibration has stopped is kicked before it's held below its starting power" {
  var room = calibrating(0)
  while room.driver.rpm(0) != 0 { room.run_faultless_for(1s) }
  room.driver.hold(0, 50, 5)
  room.expect_held(255, 2s)
  room.run_faultless_for(4s)
  room.expect_held(50, 4m)
  expect room.rig.fans[0].rpm > 500.0
}

test "a calibration that falls due waits for the hold, and the other fan's doesn't" {
  var room = warm_racks()
  room.make_due()
  room.run_faultless_for(10s)
  room.driver.hold(0, 200, 60)
  var has_rested = false
  for _ in 0..3600 {
    room.expect_held(200, 1s)
    if room.rig.fans[1].rpm == 0.0 { has_rested = true }
  }

  expect has_rested
  room.run_faultless_for(1s)
  room.expect_back_in_service()
  room.expect_full_calibration(0, 20m)
}

// It can only be measured down to a power that it has just run on.
test "a lone fan's wear is still told from dust after a hold at full power" {
  var room = warm_racks(1)
  room.rig.fans[0].wear = 20.0
  room.make_due()
  room.driver.hold(0, 255, 10)
  room.run_for(30m, tick: 2s)
  expect room.faults() == [:worn]
}

test "a calibration doesn't count on more air than a held fan gives" {
  power = each(40, 60, 120)
  var room = warm_racks()
  room.driver.restore(1, room.driver.profile(1))
  room.run_faultless_for(10s)
  room.driver.hold(0, power, 20)
  room.expect_held(power, 15s)
  for _ in 15..1200 {
    room.expect_held(power, 1s)
    expect room.air() > 4.0 / 13.0 - 0.01
  }

  room.expect_full_calibration(1, 1h)
}

test "a partner's repair doesn't disturb a slow hold" {
  var room = warm_racks()
  room.driver.hold(0, 60, 30)
  room.expect_held(60, 1m)
  room.driver.record_repair(1, each(Repair.all))
  room.expect_held(60, 29m)
}

test "beside a held fan, a new fan that doesn't turn is only counted on until its first speed" {
  var room = warm_racks()
  room.driver.hold(0, 60, 30)
  room.rig.fans[1] = Fan { is_seized: true }
  room.driver.record_repair(1, :new_fan)
  room.run_faultless_for(3s)
  expect room.powers()[0] > 130
}

test "a hold ends a partner's calibration that was counting on the fan" {
  var room = calibrating(1)
  while room.driver.rpm(1) != 0 { room.run_faultless_for(1s) }
  room.driver.hold(0, 40, 10)
  room.run_faultless_for(10s)
  expect room.driver.calibrating() is none
  room.expect_held(40, 9m)
  expect room.air() > 4.0 / 13.0 - 0.01
}

test "a hold that might stop a fan ends its partner's calibration, even where no air is needed" {
  var room = default_room(new_fans(2), [rated_f120])
  room.degrees[0] = 20
  while room.driver.calibrating() is none { room.run_faultless_for(1s) }
  first = room.driver.calibrating() else panic("a calibration has begun")
  while room.driver.rpm(first) != 0 { room.run_faultless_for(1s) }
  room.driver.hold(1 - first, 0, 10)
  for _ in 0..600 {
    room.run_faultless_for(1s)
    expect room.driver.calibrating() is none and room.rig.fans.any(fan => fan.rpm >= 100.0)
  }
}

test "a slow held fan is neither sped up nor checked for a calibration that has just begun" {
  var room = warm_racks(3)
  room.driver.restore(1, room.driver.profile(1))
  room.wait_for_calibration(1)
  room.driver.hold(0, 40, 20)
  room.expect_held(40, 20m)
}

test "a held fan that jams is kicked, and goes back to its held power" {
  var room = warm_racks()
  room.driver.hold(0, 60, 10)
  room.rig.fans[0].kicks_to_free = each(1, 2)
  room.run_faultless_for(30s)
  room.expect_held(60, 9m)
  expect room.rig.fans[0].rpm > 800.0
}

test "a held fan that seizes is reported, and its partner takes over" {
  var room = warm_racks()
  room.driver.hold(0, each(0, 40, 60, 255), 10)
  room.run_faultless_for(1m)
  room.rig.fans[0].is_seized = true
  room.run_for(40s, tick: 2s)
  expect room.faults() == [:dead] and room.air() > 4.0 / 13.0 - 0.01
}

test "a held fan whose motor dies in a draft is reported, however often its hold is renewed" {
  var room = warm_racks()
  room.rig.fans[0].is_motor_dead = true
  room.rig.fans[0].draft_rpm = 300.0
  for _ in 0..600 {
    room.driver.hold(0, 60, 1)
    room.step(1s)
  }

  expect room.faults() == [:dead] and room.air() > 4.0 / 13.0 - 0.01
}

test "a held fan that keeps stalling is reported, though a hold below its idle excuses one stall" {
  (power, stalls) = each((60, 3), (40, 4))
  var room = warm_racks()
  room.driver.hold(0, power, 10)
  room.jam(stalls - 1)
  expect room.faults().is_empty()
  room.jam(1)
  expect room.faults() == [:stalling]
}

test "a hold excuses no stall that comes two minutes after its end" {
  var room = warm_racks()
  room.driver.hold(0, 40, 1)
  room.run_faultless_for(3m)
  room.jam(3)
  expect room.faults() == [:stalling]
}

// A lone fan's stalling power is never measured.
test "holds that stop a sound fan order nothing, and leave its idle as it was" {
  var room = warm_racks(1)
  room.degrees[0] = 20
  for _ in 0..5 {
    room.driver.hold(0, 0, 5)
    room.expect_held(0, 2s)
    room.run_faultless_for(18s)
    room.expect_held(90, 4m)
    room.run_faultless_for(1m)
    expect room.powers() == [90] and room.rig.fans[0].rpm > 1500.0
  }
}

test "a stall that a hold caused isn't counted, even if it only shows once the hold has ended" {
  seconds = each(1..=6)
  var room = warm_racks(1)
  room.degrees[0] = 20
  room.rig.fans[0].sticking = 95.0
  for _ in 0..5 {
    room.driver.hold(0, 0, 5)
    room.run_faultless_for(seconds * 1s)
    room.driver.release(0)
    room.run_faultless_for(1m)
    expect room.powers() == [90] and room.rig.fans[0].rpm > 1500.0
  }
}

test "a lone fan that's held too low to run gives its zone's air, though a draft hides its stall" {
  fan = Fan { top_rpm: 9672.0, friction: 43.0, sticking: 70.0, draft_rpm: 609.0 }
  var room = default_room([fan], [Model { name: "F120", safe_power: 120, rated_rpm: 9672 }])
  room.degrees[0] = 32
  room.run_faultless_for(1h)
  room.degrees[0] = 23
  room.driver.hold(0, 22, 60)
  room.run_faultless_for(10m)
  for _ in 0..3000 {
    room.run_faultless_for(1s)
    expect room.air() > 1.0 / 13.0 - 0.01 and room.powers() == [120]
  }
}

test "a slow fan isn't taken to have been raised because its last hold was higher" {
  var before = warm_racks()
  before.driver.hold(0, 42, 10)
  before.run_faultless_for(3m)
  for _ in 0..60 {
    before.run_faultless_for(1s)
    var room = copy before
    room.driver.hold(0, 38, 1)
    room.expect_held(38, 1m)
  }
}
