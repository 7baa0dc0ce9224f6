// Fans whose motors have died, and that a draft keeps turning.

import fans { Aging, Model, Profile, Rpm, Trend }
import fans/simulator { Fan }
import ./makes { Draft, Make, speed_of }
import ./room { Room, day, default_room, new_fans, pair_safe_at_120, ten_degree_room }

const dead_fan_report = """
  Bring:
    1 x fan (F120)
  Because:
    fan 1 (F120) doesn't turn when kicked, or gives no pulses
  """

fn kill(edit fan: Fan, draft_rpm: F64) {
  fan.is_motor_dead = true
  fan.draft_rpm = draft_rpm
}

test "the partner of a fan that only the air turns isn't stopped, and one new fan is ordered" {
  set_time_limit(120s)
  var room = pair_safe_at_120(Fan {})
  room.degrees[0] = 22
  room.run_until(2h)
  kill(edit room.rig.fans[1], 160.0)
  while room.now < 9 * day {
    room.step(1s)
    expect room.rig.fans[0].rpm >= 100.0
  }

  expect "{room.driver.report()}" == dead_fan_report
}

test "a fan isn't stopped for a dead partner that its own air speeds up" {
  var room = pair_safe_at_120(Fan {})
  room.degrees[0] = each(22, 27)
  room.run_until(1h)
  room.rig.fans[1].is_motor_dead = true
  room.driver.restore(0, room.driver.profile(0))
  while room.now < 2h {
    room.rig.fans[1].draft_rpm = 160.0 + 0.06 * room.rig.fans[0].rpm
    room.step(1s)
    expect room.rig.fans[0].rpm >= 100.0
  }

  expect "{room.driver.report()}" == dead_fan_report
}

test "a sound partner that's idling is settled by a few seconds of full power at most" {
  // A light one is outrunning any draft by the first window of its check.
  (lag_seconds, check_time) = each((2.0, 0s), (30.0, 8s))
  var room = pair_safe_at_120(Fan { draft_rpm: each(0.0, 400.0), lag_seconds })
  room.rig.fans[1].draft_rpm = 0.0
  room.degrees[0] = 20
  room.run_until(80m)
  room.finish_calibration()
  room.rig.fans[1].draft_rpm = room.rig.fans[0].draft_rpm
  room.driver.restore(0, room.driver.profile(0))
  while room.driver.calibrating() != 0 { room.step(1s) }

  var at_full_power = 0s, least_power = 255
  while room.driver.calibrating() == 0 {
    if room.powers()[1] == 255 { at_full_power += 1s }
    least_power = min(least_power, room.powers()[0])
    room.step(1s)
  }

  expect at_full_power == check_time and least_power <= 35 and room.faults().is_empty()
}

test "a dead fan with no partner is found by its own weekly calibration" {
  set_time_limit(120s)
  var room = ten_degree_room([[0], [1]], [Fan {}, Fan {}])
  room.degrees.fill(each(20, 25, 30))
  room.run_for(1h, tick: 2s)
  kill(edit room.rig.fans[1], 400.0)
  room.run_for(7 * day, tick: 2s)
  expect "{room.driver.report()}" == dead_fan_report
}

fn an_hour_later(take trend: Trend) -> Trend {
  for edit slot in trend.marks {
    if edit slot is some(mark) { mark.hours_ago += 1 }
  }

  trend
}

test "a dead fan whose motor works again returns to service, with all that was learned about it" {
  var room = pair_safe_at_120(Fan {})
  room.degrees[0] = 22
  room.run_until(1h)
  before = room.driver.profile(1)
  kill(edit room.rig.fans[1], 400.0)
  room.recalibrate()
  aging = Aging {
    ..before.aging,
    curve_hours_ago: before.aging.curve_hours_ago + 1,
    wear: an_hour_later(before.aging.wear),
    sticking: an_hour_later(before.aging.sticking),
    dust: an_hour_later(before.aging.dust),
  }

  expect room.faults() == [:dead] and room.driver.profile(1) == Profile { ..before, aging }
  room.rig.fans[1].is_motor_dead = false
  room.run_for(1m)
  expect room.faults().is_empty()

  // It idles once its partner's overdue calibration, and its own, are over.
  expect room.driver.calibrating() == 0
  room.run_for(1h)
  expect room.faults().is_empty() and room.powers()[1] == 43
}

test "a draft that comes and goes doesn't take a dead fan off the list" {
  var room = pair_safe_at_120(Fan {})
  room.run_until(1h)
  room.rig.fans[1].is_motor_dead = true
  room.run_for(1m)
  for minute in 0..60 {
    room.rig.fans[1].draft_rpm = if minute % 10 < 5 { 400.0 } else { 0.0 }
    room.run_for(1m)
    expect room.faults() == [:dead]
  }
}

// Two fans that have been measured once, and will each be again after two minutes.
fn about_to_calibrate(fan: Fan, min_rpm: Rpm, degrees: Int) -> Room {
  var room = pair_safe_at_120(fan, min_rpm)
  while [0, 1].any(index => room.driver.profile(index).stall is none) { room.step(1s) }
  room.degrees[0] = degrees
  for index in 0..2 { room.driver.restore(index, room.driver.profile(index)) }
  room
}

// A generated run found this. Speeding up and then coasting can give two blocks that agree.
test "a motor that dies on the way to its top speed orders no filter" {
  fan = Fan {
    top_rpm: 3775.0,
    lag_seconds: 9.0,
    friction: 15.0,
    sticking: 20.0,
    pulses_per_turn: 1,
  }

  var room = about_to_calibrate(fan, 50, 32)
  room.run_for(each(270..300) * 1s)
  kill(edit room.rig.fans[0], each(0.0, 160.0))
  room.run_for(5m)
  expect room.faults() == [:dead]
}

// And this. The rotor is still 4% short of its top speed, and its block then gains nothing.
test "a heavy fan whose motor dies close to its top speed orders no filter" {
  fan = Fan {
    top_rpm: 2000.0,
    lag_seconds: 19.0,
    friction: 15.0,
    sticking: 20.0,
    pulses_per_turn: 1,
  }

  var room = about_to_calibrate(fan, 50, 20)
  while room.driver.calibrating() is none { room.step(1s) }
  victim = room.driver.calibrating() else panic("a fan is being calibrated")
  room.run_for(each(40..200) * 1s)
  kill(edit room.rig.fans[victim], 0.0)
  room.run_for(30m)
  expect room.faults() == [:dead]
}

type FanNumber = Int where 0 <= it < 2
type Degrees = Int where 20 <= it <= 35
type Seconds = Int where 0 <= it <= 3600

// Both fans are about to be calibrated, and one dies before, during or after either calibration.
// The rules are checked against the simulated fans, and not against what the driver believes.
test "whenever any motor dies, its partner keeps turning and just a fan is ordered" (
  make: Make,
  draft: Draft,
  degrees: Degrees,
  victim: FanNumber,
  seconds: Seconds,
) {
  set_time_limit(120s)
  var room = about_to_calibrate(make.in_still_air(), make.min_rpm, degrees)
  partner = 1 - victim
  room.run_for(seconds * 1s)
  kill(edit room.rig.fans[victim], speed_of(draft, make))

  // A calibration that's already under way gives way within two windows of the rotor's slowing.
  var slowed_for = 0s
  while room.driver.calibrating() == partner {
    if room.rig.fans[victim].rpm <= F64(make.top_rpm) / 10.0 { slowed_for += 1s }
    expect slowed_for <= 4s or room.rig.fans[partner].rpm >= F64(make.min_rpm)
    room.step(1s)
  }

  room.run_for(1m)

  for second in 0..5400 {
    if second == 2700 { room.driver.restore(partner, room.driver.profile(partner)) }
    room.step(1s)
    expect room.rig.fans[partner].rpm >= F64(make.min_rpm)
    expect room.faults().all(fault => fault is :dead)
  }

  expect room.driver.report().findings.map(it => it.place) == [:fan(victim)]
}

test "every partner is checked, in each of a fan's zones" {
  map: List<List<Size>> = if each(false, true) { [[0, 1, 2]] } else { [[0, 1], [0, 2]] }
  var room = ten_degree_room(map, new_fans(3)).calibrated()
  room.degrees.fill(20)
  if map.size == 1 { kill(edit room.rig.fans[1], 160.0) }
  kill(edit room.rig.fans[2], 160.0)
  room.driver.restore(0, room.driver.profile(0))
  for _ in 0..1800 {
    room.step(1s)
    expect room.rig.fans[0].rpm >= 100.0
  }
}

test "a heavy partner that's still coasting when a calibration begins isn't counted on" {
  var room = about_to_calibrate(Fan { lag_seconds: 30.0 }, 100, 22)
  while room.driver.calibrating() is none { room.step(1s) }
  fan = room.driver.calibrating() else panic("a fan is being calibrated")
  room.rig.fans[1 - fan].rpm = 4000.0
  kill(edit room.rig.fans[1 - fan], 400.0)
  for _ in 0..1800 {
    room.step(1s)
    expect room.rig.fans[fan].rpm >= 100.0
  }
}

test "a fan isn't left stopped for a partner whose motor has died since it was checked" {
  var room = about_to_calibrate(Fan {}, 100, each(20, 24))
  while room.driver.calibrating() is none { room.step(1s) }
  fan = room.driver.calibrating() else panic("a fan is being calibrated")
  room.run_for(3m)
  kill(edit room.rig.fans[1 - fan], 300.0)
  for _ in 0..1800 {
    room.step(1s)
    expect room.rig.fans[fan].rpm >= 100.0
  }
}

// The dead fan is all that should be ordered. That can wait six hours for its next calibration.
fn expect_found_dead(edit room: Room, victim: Size, min_rpm: Rpm) {
  room.run_for(1m)
  for _ in 0..7h / 2s {
    room.step(2s)
    expect room.rig.fans[1 - victim].rpm >= F64(min_rpm)
  }

  findings = room.driver.report().findings
  expect findings.map(it => (it.place, it.fault)) == [(:fan(victim), :dead)]
}

test "a motor that's dead before its fan is first measured is found" {
  var room = pair_safe_at_120(Fan {})
  victim = each(0, 1)
  kill(edit room.rig.fans[victim], 300.0)
  expect_found_dead(edit room, victim, 100)
}

test "a dead motor is found in a fan that has just been fitted" {
  var room = ten_degree_room([[0, 1]], new_fans(2)).calibrated()
  kill(edit room.rig.fans[1], 300.0)
  room.driver.record_repair(1, :new_fan)
  room.driver.restore(0, room.driver.profile(0))
  expect_found_dead(edit room, 1, 100)
}

// Neither fan has been measured, and one dies at start-up or before its first calibration is over.
test "a motor that has never been measured is found dead too, and is learned afresh once mended" (
  make: Make,
  draft: Draft,
  degrees: Degrees,
  victim: FanNumber,
  seconds: Seconds?,
) {
  set_time_limit(120s)
  expect_found_and_mended(make, draft, degrees, victim, (seconds else 0) / 4 * 1s)
}

// That test found this. The dead fan's calibration blames a draft, and is left with no curve at
// all.
test "an unmeasured motor is found dead in a draft that only just keeps it above its least speed" {
  make = Make {
    top_rpm: 9114,
    lag: 1,
    friction: 15,
    extra_at_rest: 50,
    pulses_per_turn: 1,
    min_rpm: 240,
  }

  expect_found_and_mended(make, 31, 20, 0, 0s)
}

fn expect_found_and_mended(
  make: Make,
  draft: Draft,
  degrees: Int,
  victim: Size,
  dies_at: Duration,
) {
  var room = pair_safe_at_120(make.in_still_air(), make.min_rpm)
  room.degrees[0] = degrees
  room.run_until(dies_at)
  kill(edit room.rig.fans[victim], speed_of(draft, make))
  while room.rig.fans[victim].rpm > speed_of(draft, make) { room.step(1s) }
  expect_found_dead(edit room, victim, make.min_rpm)

  room.rig.fans[victim].is_motor_dead = false
  room.rig.fans[victim].draft_rpm = 0.0
  room.degrees[0] = 22
  room.run_for(2h)

  // A draft that hovers at the least speed can have shown it stopping three times.
  expect room.faults().all(fault => fault is :stalling)
  expect (room.driver.profile(victim).first_curve.top_rpm() - make.top_rpm).abs() <= 60
}

test "a tachometer that begins to count far too fast doesn't make other fans look dead" {
  var room = ten_degree_room([[0, 1]], List.filled(2, Fan { top_rpm: 2000.0 })).calibrated()
  first_curve = room.driver.profile(1).first_curve
  room.rig.fans[0].pulses_per_turn = 19
  room.recalibrate()
  expect room.driver.profile(1).first_curve == first_curve
  expect room.driver.report().findings.all(it => it.place == :fan(0))
}

test "a motor that dies in service is reported within ten minutes, and its air is made up" {
  var room = default_room(new_fans(2))
  room.run_until(2h)
  kill(edit room.rig.fans[1], 300.0)
  degrees = each(24, 29)
  room.degrees[0] = degrees
  while room.faults().is_empty() and room.now < 2h + 10m { room.step(1s) }
  expect "{room.driver.report()}" == dead_fan_report
  room.run_for(1m)
  expect if degrees == 24 { room.air() >= 0.143 } else { room.powers()[0] == 255 }
}

test "a fan that wear has made as slow as a draft isn't called dead" {
  var room = default_room([Fan { draft_rpm: each(0.0, 300.0) }, Fan {}])
  room.run_until(2h)
  room.rig.fans[0].wear = each(8.0, 12.0, 40.0)
  room.degrees[0] = each(24, 29)
  while room.now < 9h {
    room.step(1s)
    expect not room.faults().has(:dead)
  }
}

// From 24 degrees, a default zone asks its fans for over 15% of their top speeds.
type Warmth = Int where 24 <= it <= 36
type Minutes = Int where 0 <= it <= 480

// The motor dies at any point in the first eight hours, whether or not it's being calibrated.
test "any motor that's asked for 15% is found dead in ten minutes, and its air is made up" (
  make: Make,
  draft: Draft,
  degrees: Warmth,
  minutes: Minutes,
  victim: FanNumber,
) {
  set_time_limit(120s)
  var room = default_room(List.filled(2, make.in_still_air()), [make.rated_model()])
  room.degrees[0] = degrees
  room.run_until(minutes * 1m)
  kill(edit room.rig.fans[victim], speed_of(draft, make))

  // A fan that its own calibration has stopped isn't being asked for any speed.
  var asked_for = 0s
  while asked_for < 10m {
    room.step(1s)
    is_stopped = room.rig.fans[victim].rpm < F64(make.min_rpm + 30)
    if not (is_stopped and room.driver.calibrating() == victim) { asked_for += 1s }
  }

  findings = room.driver.report().findings
  expect findings.map(it => (it.place, it.fault)) == [(:fan(victim), :dead)]
  expect room.air() >= F64(degrees - 22) / 13.0 - 0.04 or room.powers()[1 - victim] == 255
}

type Wear = Int where 0 <= it <= 80

test "no fan that's only worn is called dead" (
  make: Make,
  draft: Draft?,
  degrees: Degrees,
  wear: Wear,
) {
  set_time_limit(120s)
  var room = pair_safe_at_120(make.in_still_air(), make.min_rpm)
  room.run_until(2h)
  room.rig.fans[0].wear = F64(wear)
  if draft is some(share) { room.rig.fans[0].draft_rpm = speed_of(share, make) }
  room.degrees[0] = degrees
  while room.now < 4h {
    room.step(1s)
    expect not room.faults().has(:dead)
  }
}
