import fans { Condition, Profile }
import json
import ./room { default_room, new_fans, rated_f120, ten_degree_room }

test "wear is still found after a restart, from the saved profiles" {
  var before = ten_degree_room([[0, 1]], new_fans(2)).calibrated()
  saved = json.encode([before.driver.profile(0), before.driver.profile(1)])

  var room = ten_degree_room([[0, 1]], new_fans(2))
  room.rig.fans[1].wear = 15.0
  for fan, profile in json.decode<List<Profile>>(saved) { room.driver.restore(fan, profile) }
  expect room.driver.profile(1) == before.driver.profile(1)
  room.run_for(30m, tick: 2s)
  expect room.faults() == [:worn]
}

test "a lower stalling power that's restored stands until the fan is measured again" {
  var room = default_room(new_fans(2), [rated_f120])
  room.run_until(2h)
  expect room.driver.profile(0).stall == 35
  room.driver.restore(0, Profile { ..room.driver.profile(0), stall: 30 })
  expect room.driver.profile(0).stall == 30
  room.run_until(3h)
  expect room.driver.profile(0).stall == 35
  expect "{room.driver.report()}" == "Nothing to bring."
}

test "a profile reads back the same" (profile: Profile) {
  expect json.decode<Profile>(json.encode(profile)) == profile
}

test "a power that no register can hold is refused" {
  expect json.try_decode<Profile>(`{"stall":256}`) is none
}

test "any profile that can be restored is safe to run on" (profile: Profile, degrees: u8) {
  var room = ten_degree_room([[0, 1]], new_fans(2))
  room.driver.restore(0, profile)
  room.degrees[0] = 18 + Int(degrees) % 14
  while room.now < 15m {
    room.step(2s)
    expect room.powers()[0] >= (profile.stall else 0)
  }
}

// What was saved of a default fan in a draft, before calibration could tell a draft from the motor.
fn saved_in_draft(rpm: u16) -> Profile {
  var curve = ten_degree_room([[0, 1]], new_fans(2)).calibrated().driver.profile(0).curve
  for edit speed in curve.rpm { speed = max(speed, rpm) }
  Profile { stall: 0, curve, first_curve: curve }
}

test "a stalling power of 0 that a draft left in a saved profile orders no fan" {
  var room = ten_degree_room([[0, 1]], new_fans(2))
  saved = saved_in_draft(each(105, 160, 400))
  for fan in 0..2 { room.driver.restore(fan, saved) }
  room.degrees[0] = 20
  while room.now < 1h {
    room.step(2s)
    expect room.faults().is_empty()
    for fan in 0..2 { expect (room.driver.profile(fan).stall else 35) == 35 }
  }
}

test "a dead fan that was saved as a slow one orders just a fan" {
  var room = ten_degree_room([[0, 1]], new_fans(2)).calibrated()
  var saved = room.driver.profile(1)
  saved.curve.rpm.fill(160)
  saved.condition = Condition { bearing: :suspect, filter: :suspect }
  room.rig.fans[1].is_motor_dead = true
  room.rig.fans[1].draft_rpm = 160.0
  room.driver.restore(1, saved)
  room.run_for(1m, tick: 2s)
  expect room.faults() == [:dead]
  room.rig.fans[1].is_motor_dead = false
  room.run_for(1m, tick: 2s)
  expect room.faults().is_empty() and room.powers()[1] < 100
}
