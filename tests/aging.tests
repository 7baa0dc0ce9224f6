import fans { Condition, Verdict }
import fans/simulator { Fan }
import ./room { new_fans, ten_degree_room }

fn verdict(is_faulty: Bool) -> Verdict {
  if is_faulty { :faulty } else { :sound }
}

test "wear and clogging are told apart, in a fan with a partner and in one without" {
  wear = each(0.0, 15.0, 30.0)
  clog = each(0.0, 0.6)
  fan = Fan { slows_when_clogged: each(false, true), lag_seconds: each(1.0, 4.0) }
  map: List<List<Size>> = if each(false, true) { [[0], [1]] } else { [[0, 1]] }
  var room = ten_degree_room(map, [fan, fan]).calibrated()

  room.rig.fans[0].wear = wear
  room.rig.fans[0].clog = clog
  room.degrees.fill(24)
  room.run_for(7h, tick: 2s)
  expected = Condition { bearing: verdict(wear > 0.0), filter: verdict(clog > 0.0) }
  expect room.driver.profile(0).condition == expected
  expect room.driver.profile(1).condition == Condition {}
}

test "a fan that leaves its curve is measured again within the hour, and then spared" {
  var room = ten_degree_room([[0, 1]], new_fans(2)).calibrated()
  room.degrees[0] = 23
  room.rig.fans[0].wear = 15.0
  room.run_for(1h, tick: 2s)
  expect room.driver.profile(0).condition.bearing == :faulty
  expect room.rig.fans[0].airflow() < 0.15
  expect 0.58 < room.rig.fans.sum(fan => fan.airflow()) < 0.7
}

test "changes of temperature alone don't set off a calibration" {
  var room = ten_degree_room([[0, 1]], [Fan { lag_seconds: 5.0 }, Fan {}]).calibrated()

  // The changes can fall anywhere in the minutes by which a fan is watched.
  room.run_for(each(0..30) * 2s, tick: 2s)
  for minute in 0..120 {
    room.degrees[0] = 20 + minute * 7 % 11
    room.run_for(1m, tick: 2s)
    expect room.driver.calibrating() is none
  }
}

test "a clog that doesn't show at idle is found by the weekly calibration" {
  var room = ten_degree_room([[0, 1]], new_fans(2)).calibrated()
  room.degrees[0] = 10
  room.rig.fans[0].clog = 0.5
  for _ in 0..(6 * 24h) / 1m { room.step(1m) }
  expect room.driver.profile(0).condition == Condition {}
  for _ in 0..23h / 1m { room.step(1m) }
  room.run_for(2h, tick: 2s)
  expect room.driver.profile(0).condition == Condition { filter: :faulty }
}

test "a first curve that was cut short by heat is completed later" {
  var room = ten_degree_room([[0, 1]], new_fans(2))
  room.degrees[0] = 29
  room.run_for(20m, tick: 2s)
  expect room.driver.profile(0).first_curve.lowest_point() == 14
  room.degrees[0] = 22
  room.run_for(1h, tick: 2s)
  expect room.driver.profile(0).first_curve.lowest_point() == 3
}

test "a badly worn bearing orders no filter" {
  var room = ten_degree_room([[0, 1]], new_fans(2)).calibrated()
  room.rig.fans[0].wear = each(45.0, 60.0, 75.0)
  room.run_for(2h, tick: 2s)
  expect room.faults() == [:worn]
}

test "a calibration that's cut short is retried in 30 minutes, or 6 hours if the fan is needed" {
  (degrees, wait) = each((22, 30m), (29, 6h))
  var room = ten_degree_room([[0, 1]], new_fans(2))
  room.degrees[0] = 29
  while room.driver.calibrating() != 0 { room.step(1s) }
  while room.driver.calibrating() == 0 { room.step(1s) }
  ended = room.now
  while room.driver.calibrating() is not none { room.step(1s) }

  room.degrees[0] = degrees
  while room.driver.calibrating() != 0 { room.step(1s) }
  expect wait <= room.now - ended <= wait + 2s
}

type Wear = Int where 0 <= it <= 40
type Degrees = Int where 20 <= it <= 30

test "a fan that hasn't changed since it was cleared orders nothing, whatever it once had" (
  wear: Wear,
  was_clogged: Bool,
  later: [Degrees; 3],
) {
  set_time_limit(120s)
  var room = ten_degree_room([[0, 1]], new_fans(2)).calibrated()
  room.rig.fans[0].wear = F64(wear)
  room.rig.fans[0].clog = if was_clogged { 0.6 } else { 0.0 }
  room.recalibrate()
  room.rig.fans[0].wear = 0.0
  room.rig.fans[0].clog = 0.0
  room.recalibrate()
  if not room.faults().is_empty() { room.recalibrate() }
  for degrees in later {
    expect room.faults().is_empty()
    room.degrees[0] = degrees
    room.recalibrate()
  }

  expect room.faults().is_empty()
}
