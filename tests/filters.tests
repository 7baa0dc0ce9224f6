// What's ordered after a new filter has been recorded.

import fans { Model, Part }
import fans/simulator { Fan }
import ./makes { Make }
import ./room { Room, day, f120, racks_with, recalibrate, run_until, run_with_nothing_to_bring }

const filter_report = """
  Bring:
    1 x filter (F120)
  Because:
    fan 0 (F120) has a clogged filter
  """

fn replace_filter(edit room: Room) {
  room.rig.fans[0].clog = 0.0
  room.driver.record_repair(0, :new_filter)
}

test "a new filter shows what clean is, and later clogs are judged from that after a restart" {
  set_time_limit(180s)
  (first, last, slows_when_clogged) = each((0.6, 0.6, false), (0.6, 0.6, true), (0.3, 0.8, false))
  var room = racks_with([Fan { clog: first, slows_when_clogged }, Fan {}])
  run_until(edit room, 2h)
  room.rig.fans[0].clog = last
  run_until(edit room, 8 * day)
  replace_filter(edit room)
  run_with_nothing_to_bring(edit room, 16 * day)

  room.restart([f120, f120])
  room.rig.fans[0].clog = 0.6
  run_until(edit room, 24 * day)
  expect "{room.driver.report()}" == filter_report
}

test "wear from before and after a new filter adds up" {
  set_time_limit(120s)
  var room = racks_with([Fan { clog: 0.6 }, Fan {}])
  run_until(edit room, 2h)
  room.rig.fans[0].wear = 5.0
  run_until(edit room, room.now + 8 * day)
  replace_filter(edit room)
  run_with_nothing_to_bring(edit room, room.now + 2h)
  room.rig.fans[0].wear = 10.0
  run_until(edit room, room.now + 8 * day)
  expect room.faults() == [:worn]
}

test "so it does in a lone fan, which has no starting power to show it" {
  var room = racks_with([Fan { clog: 0.6, slows_when_clogged: each(false, true) }])
  run_until(edit room, 1h)
  room.rig.fans[0].wear = 5.0
  replace_filter(edit room)
  run_with_nothing_to_bring(edit room, 2h)
  room.rig.fans[0].wear = 10.0
  recalibrate(edit room)
  expect room.faults() == [:worn]
}

test "a filter is listed again if its repair made no difference" {
  set_time_limit(120s)
  var room = racks_with([Fan {}, Fan {}])
  run_until(edit room, 2h)
  room.rig.fans[0].clog = 0.6
  run_until(edit room, room.now + 8 * day)
  expect "{room.driver.report()}" == filter_report
  room.driver.record_repair(0, :new_filter)
  run_until(edit room, room.now + 2h)
  expect "{room.driver.report()}" == filter_report
}

type Clog = Int where 0 <= it <= 80
type Wear = Int where 15 <= it <= 45
type Degrees = Int where 22 <= it <= 40

// The fan is measured again, after a restart.
fn parts_at(edit room: Room, degrees: Int, model: Model) -> List<Part> {
  room.degrees[0] = degrees
  room.restart([model, model])
  room.run(2h)
  room.driver.report().parts().map(item => item.part)
}

// The filter is replaced in any heat. The report is judged by the simulated fan's wear and clog.
test "whatever its filters have been, a fan with a new one orders only what's wrong with it" (
  make: Make,
  slows_when_clogged: Bool,
  first_clog: Clog,
  last_clog: Clog,
  wear: Wear?,
  degrees: Degrees,
) {
  set_time_limit(120s)
  model = Model { ..f120, min_rpm: make.min_rpm, pulses_per_turn: make.pulses_per_turn }
  fan = Fan { ..make.in_still_air(), slows_when_clogged }
  var room = racks_with([Fan { ..fan, clog: F64(first_clog) / 100.0 }, fan], [model, model])
  _ = parts_at(edit room, 22, model)

  // A filter that's listed though it's about clean would make no difference by being replaced.
  room.rig.fans[0].clog = F64(max(first_clog, last_clog)) / 100.0
  room.rig.fans[0].wear = F64(wear else 0)
  _ = parts_at(edit room, 22, model)

  replace_filter(edit room)
  bearing: List<Part> = if wear is none { [] } else { [:bearing] }
  expect parts_at(edit room, degrees, model) == bearing
  expect parts_at(edit room, 22, model) == bearing

  room.rig.fans[0].wear = 0.0
  room.driver.record_repair(0, :new_bearing)
  expect parts_at(edit room, 22, model).is_empty()
  room.rig.fans[0].clog = 0.6
  expect parts_at(edit room, 22, model) == [:filter]
}
