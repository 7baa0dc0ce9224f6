import fans { Driver, Item, Model, Part }
import fans/simulator { Fan }
import ./makes { Make }
import ./room { new_fans, pair_safe_at_120, ten_degree_room }

test "a sound room needs nothing, even while its fans are stopped for calibration" {
  var room = ten_degree_room([[0, 1], [1, 2]], new_fans(3))
  while room.now < 1h {
    room.step(2s)
    expect room.faults().is_empty()
  }

  expect "{room.driver.report()}" == "Nothing to bring."
}

test "each fault is put down to its own part, and like parts are counted together" {
  var room = ten_degree_room([[0, 1, 2, 3, 4, 5], [5]], new_fans(6)).calibrated()
  room.rig.fans[0].wear = 20.0
  room.rig.fans[1].clog = 0.6
  room.rig.fans[2].clog = 0.5
  room.rig.fans[3].is_seized = true
  room.degrees = [24, none]
  room.run_for(2h, tick: 2s)
  expect room.driver.report().parts()[1] == Item { part: :filter, model: "F120", count: 2 }
  expect "{room.driver.report()}" == """
    Bring:
      1 x bearing (F120)
      2 x filter (F120)
      1 x fan (F120)
      1 x sensor
    Because:
      fan 0 (F120) has a worn bearing
      fan 1 (F120) has a clogged filter
      fan 2 (F120) has a clogged filter
      fan 3 (F120) doesn't turn when kicked, or gives no pulses
      zone 1 (zone 1) has no temperature
    """
}

test "a fan that dies needs no bearing, but still needs its filter" {
  var room = ten_degree_room([[0, 1]], new_fans(2)).calibrated()
  room.rig.fans[0].wear = 25.0
  room.rig.fans[0].clog = 0.6
  room.run_for(1h, tick: 2s)
  expect room.faults() == [:worn, :clogged]
  room.rig.fans[0].is_seized = true
  room.run_for(1m, tick: 2s)
  expect room.faults() == [:dead, :clogged]
}

test "a slow fan that can never be slowed further needs both parts" {
  var room = ten_degree_room([[0]], new_fans(1))
  room.degrees[0] = 40
  room.run_for(10m, tick: 2s)
  room.rig.fans[0].wear = 20.0
  room.run_for(7h, tick: 2s)
  expect room.faults() == [:maybe_worn, :maybe_clogged]
}

test "one jam orders nothing, but three order a fan" {
  var room = ten_degree_room([[0, 1]], new_fans(2)).calibrated()
  for _ in 0..3 {
    expect room.faults().is_empty()
    room.rig.fans[0].kicks_to_free = 1
    room.run_for(1m, tick: 2s)
  }

  expect room.faults() == [:stalling]
}

test "a counter that returns noise is reported as that" {
  var room = ten_degree_room([[0]], new_fans(1))
  for _ in 0..30 {
    room.rig.fans[0].counter += 30_000
    room.step(2s)
    expect room.powers() == [255]
  }

  expect room.faults() == [:unreadable]
}

test "a sensor is reported after ten minutes, until it comes back" {
  var room = ten_degree_room([[0]], new_fans(1))
  room.degrees[0] = each(none, -127)
  room.run_for(9m, tick: 2s)
  expect room.faults().is_empty()
  room.run_for(2m, tick: 2s)
  expect room.faults() == [:no_reading]
  room.degrees[0] = 22
  room.step(2s)
  expect room.faults().is_empty()
}

test "a clogged filter stays on the list when the bearing wears badly" {
  var room = ten_degree_room([[0, 1]], new_fans(2)).calibrated()
  room.rig.fans[0].clog = 0.5
  room.recalibrate()
  room.rig.fans[0].wear = 60.0
  room.recalibrate()
  expect room.parts_to_bring() == [:bearing, :filter]
}

test "a bearing that wears behind a clogged filter is ordered, even if the fan can't be slowed" {
  var room = ten_degree_room([[0]], new_fans(1), [Model { name: "unknown" }])
  room.run_for(1h, tick: 2s)
  room.rig.fans[0].clog = 0.6
  room.run_for(7h, tick: 2s)
  room.rig.fans[0].wear = 80.0
  room.run_for(7h, tick: 2s)
  expect room.parts_to_bring() == [:bearing, :filter]
}

test "a bearing that wears in a new fan is ordered, though it has never had a clean filter" {
  var room = ten_degree_room([[0, 1]], new_fans(2)).calibrated()
  room.rig.fans[0].clog = 0.6
  room.recalibrate()
  room.driver.record_repair(0, :new_fan)
  room.run_for(1h, tick: 2s)
  room.rig.fans[0].wear = 40.0
  room.recalibrate()
  expect room.faults() == [:worn, :clogged]
}

type Wear = Int where 15 <= it <= 70
type Clog = Int where 50 <= it <= 90
type Degrees = Int where 22 <= it <= 40

// The first fault is found in a mild room, and the second comes on in steps, in any heat.
test "neither fault hides the other, in any fan" (
  make: Make,
  slows_when_clogged: Bool,
  wear: Wear,
  clog: Clog,
  wears_first: Bool,
  degrees: Degrees,
) {
  set_time_limit(120s)
  var room = pair_safe_at_120(Fan { ..make.in_still_air(), slows_when_clogged }, make.min_rpm)
  room.degrees[0] = 22
  room.run_for(2h, tick: 2s)
  for step in 0..=3 {
    share = F64(step) / 3.0
    room.rig.fans[0].wear = F64(wear) * if wears_first { 1.0 } else { share }
    room.rig.fans[0].clog = F64(clog) / 100.0 * if wears_first { share } else { 1.0 }
    if step == 1 { room.degrees[0] = degrees }
    room.make_due()
    room.run_for(2h, tick: 2s)
  }

  // A new fan comes with a bearing.
  parts = room.parts_to_bring()
  expect parts.has(:filter) and (parts.has(:bearing) or parts.has(:fan))
}
