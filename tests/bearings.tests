// A worn bearing stays on the list, whatever becomes of its filter.

import fans { Part }
import fans/simulator { Fan }
import ./room { Room, day, new_fans, rated_f120, rated_racks, run_until, week }

fn Room.pass(edit self, time: Duration) { run_until(edit self, @now + time) }

fn Room.reboot(edit self) { @restart(List.filled(@rig.fans.size, rated_f120)) }

fn Room.replace_filter(edit self) {
  @rig.fans[0].clog = 0.0
  @driver.record_repair(0, :new_filter)
}

fn Room.replace_bearing(edit self) {
  @rig.fans[0].wear = 0.0
  @driver.record_repair(0, :new_bearing)
}

// Looks each minute.
fn Room.keep_listing(edit self, parts: [Part], time: Duration) {
  for _ in 0..time / 1m {
    @pass(1m)
    expect @listed() == parts
  }
}

test "a new filter doesn't excuse the wear of a fan that was fitted behind a clogged one" {
  set_time_limit(240s)
  (count, degrees, wear, restarts) = each(
    (1, 24, 40.0, false),
    (1, 24, 20.0, false),
    (2, 29, 40.0, false),
    (1, 24, 40.0, true),
    (1, 24, 0.0, false),
  )

  var room = rated_racks(new_fans(count))
  room.degrees[0] = degrees
  room.pass(3h)
  room.rig.fans[0].clog = 0.6
  room.pass(8 * day)
  room.rig.fans[0].is_seized = true
  room.pass(1h)
  room.rig.fans[0] = Fan { clog: 0.6 }
  room.driver.record_repair(0, :new_fan)
  room.pass(day)
  for hour in 1..=4 * week / 1h {
    room.rig.fans[0].wear = wear * F64(hour) / F64(4 * week / 1h)
    room.pass(1h)
  }

  room.pass(day)
  bearing: List<Part> = if wear > 0.0 { [:bearing] } else { [] }
  expect room.listed() == bearing + [:filter]
  if restarts { room.reboot() }
  room.replace_filter()
  room.keep_listing(bearing, 3 * week + 1h)
  room.replace_bearing()
  room.keep_listing([], day)
}
