import fans/simulator { Fan }
import ./room { Room, new_fans, ten_degree_room }

fn worn_and_clogged() -> Room {
  var room = ten_degree_room([[0, 1]], new_fans(2)).calibrated()
  room.rig.fans[0].wear = 25.0
  room.rig.fans[0].clog = 0.6
  room.run_for(1h, tick: 2s)
  expect room.faults() == [:worn, :clogged]
  expect room.driver.profile(0).stall == 61
  room
}

test "a new bearing clears its fault, and lets the fan idle lower again" {
  var room = worn_and_clogged()
  room.replace_bearing()
  expect room.faults() == [:clogged]
  room.run_for(20m, tick: 2s)
  expect room.faults() == [:clogged]
  expect room.driver.profile(0).stall == 35
}

test "a new filter clears its fault" {
  var room = worn_and_clogged()
  room.replace_filter()
  expect room.faults() == [:worn]
  room.run_for(20m, tick: 2s)
  expect room.faults() == [:worn]
}

test "a repair that didn't help is found out" {
  var room = worn_and_clogged()
  room.driver.record_repair(0, each(:new_filter, :new_bearing))
  room.run_for(20m, tick: 2s)
  expect room.faults() == [:worn, :clogged]
}

test "a new fan isn't judged by the old one, or by how it ran behind a clogged filter" {
  var room = worn_and_clogged()
  room.rig.fans[0] = Fan { top_rpm: 3000.0, friction: 45.0, sticking: 80.0, clog: 0.6 }
  room.driver.record_repair(0, :new_fan)
  room.run_for(20m, tick: 2s)
  expect room.faults() == [:clogged]

  room.replace_filter()
  room.run_for(2h, tick: 2s)
  expect room.faults().is_empty()
}

test "a repair ends that fan's calibration" {
  var room = ten_degree_room([[0, 1]], new_fans(2))
  room.run_for(5m, tick: 2s)
  fan = room.driver.calibrating() else panic("a fan is being calibrated")
  room.driver.record_repair(fan, :new_fan)
  room.step(2s)
  expect room.driver.calibrating() != fan and room.powers()[fan] == 255
}

test "a new bearing isn't judged by the old one's starting power, or driven by its curve" {
  var room = worn_and_clogged()
  room.rig.fans[0].wear = 0.0
  room.rig.fans[0].sticking = 75.0
  room.driver.record_repair(0, :new_bearing)
  expect room.driver.profile(0).curve == room.driver.profile(0).first_curve
  room.run_for(30m, tick: 2s)
  expect room.driver.profile(0).start == 76 and room.faults() == [:clogged]
}
