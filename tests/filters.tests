// What's ordered after a new filter has been recorded.

import fans { Curve, Fault, Model, Part, Profile, Repair }
import fans/simulator { Fan }
import ./makes { Make }
import ./room { Room, day, default_room, f120 }

const filter_report = """
  Bring:
    1 x filter (F120)
  Because:
    fan 0 (F120) has a clogged filter
  """

test "a new filter shows what clean is, and later clogs are judged from that after a restart" {
  set_time_limit(180s)
  (first, last, slows_when_clogged) = each((0.6, 0.6, false), (0.6, 0.6, true), (0.3, 0.8, false))
  var room = default_room([Fan { clog: first, slows_when_clogged }, Fan {}])
  room.run_until(2h)
  room.rig.fans[0].clog = last
  room.run_until(8 * day)
  room.replace_filter()
  room.run_faultless_until(16 * day)

  room.restart()
  room.rig.fans[0].clog = 0.6
  room.run_until(24 * day)
  expect "{room.driver.report()}" == filter_report
}

test "wear from before and after a new filter adds up" {
  set_time_limit(120s)
  var room = default_room([Fan { clog: 0.6 }, Fan {}])
  room.run_until(2h)
  room.rig.fans[0].wear = 5.0
  room.run_for(8 * day)
  room.replace_filter()
  room.run_faultless_for(2h)
  room.rig.fans[0].wear = 10.0
  room.run_for(8 * day)
  expect room.faults() == [:worn]
}

test "wear adds up across a new filter in a lone fan, which has no starting power to show it" {
  var room = default_room([Fan { clog: 0.6, slows_when_clogged: each(false, true) }])
  room.run_until(1h)
  room.rig.fans[0].wear = 5.0
  room.replace_filter()
  room.run_faultless_until(2h)
  room.rig.fans[0].wear = 10.0
  room.recalibrate()
  expect room.faults() == [:worn]
}

test "a filter is listed again if its repair made no difference" {
  set_time_limit(120s)
  var room = default_room([Fan {}, Fan {}])
  room.run_until(2h)
  room.rig.fans[0].clog = 0.6
  room.run_for(8 * day)
  expect "{room.driver.report()}" == filter_report
  room.driver.record_repair(0, :new_filter)
  room.run_for(2h)
  expect "{room.driver.report()}" == filter_report
}

type Clog = Int where 0 <= it <= 80
type Wear = Int where 15 <= it <= 45
type Degrees = Int where 22 <= it <= 40

// The filter is replaced in any heat. The report is judged by the simulated fan's wear and clog.
test "whatever its filters have been, a fan with a new one orders only what's wrong with it" (
  make: Make,
  slows_when_clogged: Bool,
  first_clog: Clog,
  last_clog: Clog,
  wear: Wear?,
  degrees: Degrees,
) {
  set_time_limit(120s)
  fan = Fan { ..make.in_still_air(), slows_when_clogged }
  var room = default_room([Fan { ..fan, clog: F64(first_clog) / 100.0 }, fan], [make.model()])
  _ = room.listed_at(22)

  // A filter that's listed though it's about clean would make no difference by being replaced.
  room.rig.fans[0].clog = F64(max(first_clog, last_clog)) / 100.0
  room.rig.fans[0].wear = F64(wear else 0)
  _ = room.listed_at(22)

  room.replace_filter()
  bearing: List<Part> = if wear is none { [] } else { [:bearing] }
  expect room.listed_at(degrees) == bearing
  expect room.listed_at(22) == bearing

  room.replace_bearing()
  expect room.listed_at(22).is_empty()
  room.rig.fans[0].clog = 0.6
  expect room.listed_at(22) == [:filter]
}

// A lone fan in a hot zone, of which only the top speed can be measured.
fn hot_room(fan: Fan) -> Room {
  var room = default_room([fan])
  room.degrees[0] = 40
  room.run_until(1h)
  room
}

test "a fan that can't be slowed is judged by its top speed behind the new filter" {
  slows_when_clogged = each(false, true)
  var room = hot_room(Fan { clog: 0.6, slows_when_clogged })
  room.replace_filter()
  room.run_faultless_until(day)
  room.rig.fans[0].clog = 0.6
  room.recalibrate()
  expected: List<Fault> = if slows_when_clogged {
    [:maybe_worn, :maybe_clogged]
  } else {
    [:clogged]
  }

  for _ in 0..2 {
    expect room.faults() == expected
    room.driver.record_repair(0, :new_filter)
    room.run_for(1h)
  }

  // A suspected bearing is cleared once the fan has been measured.
  room.replace_filter()
  room.run_for(10m)
  room.run_faultless_for(day)
}

test "routine changes of filter don't excuse the wear of a fan that can't be slowed" {
  var room = hot_room(Fan {})
  for wear in [5.0, 10.0, 15.0] {
    room.rig.fans[0].wear = wear
    room.recalibrate()
    room.replace_filter()
    room.run_for(1h)
  }

  expect room.faults().has(:maybe_worn)
}

test "what happens between a new filter in the heat and a full measurement isn't taken as clean" {
  (wear, clog, expected) =
    each((40.0, 0.0, [Fault.worn][..]), (20.0, 0.6, [Fault.worn, :clogged][..]))
  var room =
    default_room([Fan { clog: each(0.0, 0.6), slows_when_clogged: each(false, true) }, Fan {}])
  room.run_until(1h)
  room.rig.fans[0].wear = 20.0
  room.rig.fans[0].clog = 0.7
  room.recalibrate()
  room.degrees[0] = 40
  room.replace_filter()
  room.run_for(1h)
  expect room.faults() == [:worn]

  room.rig.fans[0].wear = wear
  room.rig.fans[0].clog = clog
  room.degrees[0] = 24
  room.recalibrate()
  expect room.faults() == expected
}

// At top speed, this wear and this clog cancel out.
test "a new bearing on the same visit hides neither a real new filter nor a false one" {
  (is_real, degrees) = each((true, 24), (true, 40), (false, 24))
  var room = default_room([Fan { clog: each(0.0, 0.2) }, Fan {}])
  room.run_until(1h)
  room.rig.fans[0].wear = 25.0
  room.rig.fans[0].clog = 0.7
  room.recalibrate()
  expect room.faults() == [:worn, :clogged]

  room.degrees[0] = degrees
  room.rig.fans[0].wear = 0.0
  if is_real { room.rig.fans[0].clog = 0.0 }
  for repair in each([Repair.new_bearing, :new_filter], [Repair.new_filter, :new_bearing]) {
    room.driver.record_repair(0, repair)
  }

  room.run_for(1h)
  expect room.faults() == if is_real { [] } else { [:clogged] }
}

test "a profile from before the last measurement was saved still shows a false repair" {
  var room = default_room([Fan {}, Fan {}])
  room.run_until(1h)
  room.rig.fans[0].clog = 0.6
  room.recalibrate()
  room.driver.restore(0, Profile { ..room.driver.profile(0), measured: Curve {} })
  room.driver.record_repair(0, :new_filter)
  room.run_for(1h)
  expect room.faults() == [:clogged]
}

// Such a fan is slower than anything in its first curve, which ends at its safe power.
test "a lone fan's new filter isn't ordered again for a badly worn bearing, but is if it clogs" {
  var room = default_room([Fan { clog: each(0.0, 0.3), slows_when_clogged: each(false, true) }])
  room.run_until(1h)
  room.rig.fans[0].clog = 0.7
  room.recalibrate()
  room.replace_filter()
  room.run_for(each(0s, 1h))
  room.rig.fans[0].wear = each(40.0, 50.0)
  room.recalibrate()
  expect room.faults() == [:worn]

  room.rig.fans[0].clog = 0.8
  room.recalibrate()
  expect room.parts_to_bring() == [:bearing, :filter]
}

// A sweep found this. In the heat, the two leave the measured speeds within two pulses of the
// first.
test "a new filter that makes up for a fan's wear isn't ordered again" {
  fan = Fan { top_rpm: 2246.0, lag_seconds: 1.0, friction: 19.0, slows_when_clogged: true }
  var room = default_room([Fan { ..fan, clog: 0.44 }])
  room.run_until(1h)
  room.rig.fans[0].wear = 15.0
  room.recalibrate()
  room.replace_filter()
  for degrees in [30, 22] {
    room.degrees[0] = degrees
    room.recalibrate()
    expect room.faults() == [:worn]
  }
}

// A generated run found this. Over so short a range, a heavy fan's noise is worth a worn bearing.
test "a heavy fan's new filter orders no bearing in a warm room" {
  fan = Fan { top_rpm: 2026.0, lag_seconds: 25.0, friction: 22.0, sticking: 27.9 }
  model = Model { ..f120, min_rpm: 50 }
  var room = default_room([Fan { ..fan, clog: 0.18, slows_when_clogged: true }, fan], [model])
  for _ in 0..2 { _ = room.listed_at(22) }
  room.replace_filter()
  for degrees in [32, 32, 22] { expect room.listed_at(degrees).is_empty() }
}
