// How a profile keeps the pace of a fan's wear and dust.

import fans { Profile }
import json
import ./room { Room, day, default_room, new_fans }

fn Room.hours_since_measured(self) -> Int {
  (@driver.profile(0).aging.wear.marks[0] else panic("the fan has been measured")).hours_ago
}

test "between calibrations, a profile changes once an hour" {
  var room = default_room(new_fans(2)), changes = 0
  room.run_until(1h)
  while room.now < 25h {
    before = room.driver.profile(0)
    room.step(1s)
    if room.driver.profile(0) != before { changes += 1 }
  }

  expect changes == 24
}

test "only time that the driver runs counts, whatever the clock does" {
  var room = default_room(new_fans(2))
  room.run_until(10h)
  expect room.hours_since_measured() == 10
  room.now += each(30 * day, -30 * day)
  if each(false, true) { room.restart() }
  room.run_for(10h)
  expect room.hours_since_measured() == 20
}

test "an old profile loads with no pace, and keeps the rest" {
  saved = `{"stall":35,"start":61,"first_start":61,"is_start_from_rest":true,"wear":3}`
  expect json.decode<Profile>(saved)
    == Profile { stall: 35, start: 61, first_start: 61, is_start_from_rest: true, wear: 3 }
}
