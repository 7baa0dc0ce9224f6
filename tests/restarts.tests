import fans { Profile }
import json
import ./room { Room, calibrated, new_fans }

test "wear is still found after a restart, from the saved profiles" {
  var before = calibrated([[0, 1]], new_fans(2))
  saved = json.encode([before.driver.profile(0), before.driver.profile(1)])

  var room = Room([[0, 1]], new_fans(2))
  room.rig.fans[1].wear = 15.0
  for fan, profile in json.decode<List<Profile>>(saved) { room.driver.restore(fan, profile) }
  expect room.driver.profile(1) == before.driver.profile(1)
  room.run(30m)
  expect room.faults() == [:worn]
}

test "a profile reads back the same" (profile: Profile) {
  expect json.decode<Profile>(json.encode(profile)) == profile
}

test "a power that no register can hold is refused" {
  expect json.try_decode<Profile>(`{"stall":256}`) is none
}

test "any profile that can be restored is safe to run on" (profile: Profile, degrees: u8) {
  var room = Room([[0, 1]], new_fans(2))
  room.driver.restore(0, profile)
  room.degrees[0] = 18 + Int(degrees) % 14
  while room.now < 15m {
    room.step(2s)
    expect room.powers()[0] >= (profile.stall else 0)
  }
}
