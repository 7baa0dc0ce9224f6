// A worn bearing stays on the list, whatever becomes of its filter.

import fans { Part }
import fans/simulator { Fan }
import ./room { Room, day, new_fans, rated_f120, rated_racks, run_until, week }

fn Room.pass(edit self, time: Duration) { run_until(edit self, @now + time) }

fn Room.reboot(edit self) { @restart(List.filled(@rig.fans.size, rated_f120)) }

fn Room.replace_filter(edit self) {
  @rig.fans[0].clog = 0.0
  @driver.record_repair(0, :new_filter)
}

fn Room.replace_bearing(edit self) {
  @rig.fans[0].wear = 0.0
  @driver.record_repair(0, :new_bearing)
}

// Looks each minute.
fn Room.keep_listing(edit self, parts: [Part], time: Duration) {
  for _ in 0..time / 1m {
    @pass(1m)
    expect @listed() == parts
  }
}

test "a new filter doesn't excuse the wear of a fan that was fitted behind a clogged one" {
  set_time_limit(240s)
  (count, degrees, wear, restarts) = each(
    (1, 24, 40.0, false),
    (1, 24, 20.0, false),
    (2, 29, 40.0, false),
    (1, 24, 40.0, true),
    (1, 24, 0.0, false),
  )

  var room = rated_racks(new_fans(count))
  room.degrees[0] = degrees
  room.pass(3h)
  room.rig.fans[0].clog = 0.6
  room.pass(8 * day)
  room.rig.fans[0].is_seized = true
  room.pass(1h)
  room.rig.fans[0] = Fan { clog: 0.6 }
  room.driver.record_repair(0, :new_fan)
  room.pass(day)
  for hour in 1..=4 * week / 1h {
    room.rig.fans[0].wear = wear * F64(hour) / F64(4 * week / 1h)
    room.pass(1h)
  }

  room.pass(day)
  bearing: List<Part> = if wear > 0.0 { [:bearing] } else { [] }
  expect room.listed() == bearing + [:filter]
  if restarts { room.reboot() }
  room.replace_filter()
  room.keep_listing(bearing, 3 * week + 1h)
  room.replace_bearing()
  room.keep_listing([], day)
}

// Returns a room that was first measured at 33 degrees, and is now at 24.
fn after_a_warm_start(fan: Fan) -> Room {
  var room = rated_racks([fan, Fan {}])
  room.degrees[0] = 33
  room.pass(8h)
  room.degrees[0] = 24
  room
}

test "a clog doesn't hide the wear of a fan that was first measured in a warm room" {
  set_time_limit(240s)
  var room = after_a_warm_start(Fan {})
  room.rig.fans[0].wear = 20.0
  room.pass(8 * day)
  if each(false, true) { room.reboot() }
  room.rig.fans[0].clog = 0.6
  room.keep_listing([:bearing, :filter], 8 * day + 3 * week)
  room.replace_bearing()
  room.replace_filter()
  room.keep_listing([], 8 * day)
}

test "but a new filter that gives such a fan its speed back clears both suspects" {
  set_time_limit(120s)
  var room = after_a_warm_start(Fan { slows_when_clogged: true })
  room.rig.fans[0].clog = 0.6
  room.pass(8 * day)
  room.replace_filter()
  room.pass(1h)
  room.keep_listing([], 8 * day)
}

test "and a sound fan orders nothing when a long heat ends" {
  set_time_limit(240s)
  var room = rated_racks(new_fans(2))
  room.degrees[0] = each(33, 36)
  room.keep_listing([], 4 * week)
  room.degrees[0] = 24
  room.keep_listing([], 3 * week)
}
