// A worn bearing stays on the list, whatever becomes of its filter.

import fans { Model, Part, Profile }
import json
import fans/simulator { Fan }
import ./makes { Make }
import ./room { Room, day, default_room, f120, new_fans, rated_f120, week }

// Looks each minute.
fn Room.keep_listing(edit self, parts: [Part], time: Duration) {
  for _ in 0..time / 1m {
    @run_for(1m)
    expect @listed() == parts
  }
}

test "a new filter doesn't excuse the wear of a fan that was fitted behind a clogged one" {
  set_time_limit(240s)
  (count, degrees, wear, restarts) = each(
    (1, 24, 40.0, false),
    (1, 24, 20.0, false),
    (2, 29, 40.0, false),
    (1, 24, 40.0, true),
    (1, 24, 0.0, false),
  )

  var room = default_room(new_fans(count), [rated_f120])
  room.degrees[0] = degrees
  room.run_for(3h)
  room.rig.fans[0].clog = 0.6
  room.run_for(8 * day)
  room.rig.fans[0].is_seized = true
  room.run_for(1h)
  room.rig.fans[0] = Fan { clog: 0.6 }
  room.driver.record_repair(0, :new_fan)
  room.run_for(day)
  for hour in 1..=4 * week / 1h {
    room.rig.fans[0].wear = wear * F64(hour) / F64(4 * week / 1h)
    room.run_for(1h)
  }

  room.run_for(day)
  bearing: List<Part> = if wear > 0.0 { [:bearing] } else { [] }
  expect room.listed() == bearing + [:filter]
  if restarts { room.restart() }
  room.replace_filter()
  room.keep_listing(bearing, 3 * week + 1h)
  room.replace_bearing()
  room.keep_listing([], day)
}

// Returns a room that was first measured at 33 degrees, and is now at 24.
fn after_a_warm_start(fan: Fan) -> Room {
  var room = default_room([fan, Fan {}], [rated_f120])
  room.degrees[0] = 33
  room.run_for(8h)
  room.degrees[0] = 24
  room
}

test "a clog doesn't hide the wear of a fan that was first measured in a warm room" {
  set_time_limit(240s)
  var room = after_a_warm_start(Fan {})
  room.rig.fans[0].wear = 20.0
  room.run_for(8 * day)
  if each(false, true) { room.restart() }
  room.rig.fans[0].clog = 0.6
  room.keep_listing([:bearing, :filter], 8 * day + 3 * week)
  room.replace_bearing()
  room.replace_filter()
  room.keep_listing([], 8 * day)
}

test "after a warm start, a new filter that gives a fan its speed back clears both suspects" {
  set_time_limit(120s)
  var room = after_a_warm_start(Fan { slows_when_clogged: true })
  room.rig.fans[0].clog = 0.6
  room.run_for(8 * day)
  room.replace_filter()
  room.run_for(1h)
  room.keep_listing([], 8 * day)
}

test "a sound fan orders nothing when a long heat ends" {
  set_time_limit(240s)
  var room = default_room(new_fans(2), [rated_f120])
  room.degrees[0] = each(33, 36)
  room.keep_listing([], 4 * week)
  room.degrees[0] = 24
  room.keep_listing([], 3 * week)
}

type Degrees = Int where 22 <= it <= 40
type Wear = Int where 12 <= it <= 35
type Dust = Int where 5 <= it <= 80
type Event = gather_dust(Dust) | replace_filter | nothing

// The simulated fan is the judge. It may be first measured in any heat, and behind a clogged
// filter.
test "once a fan has been measured low, no dust or new filter takes its worn bearing off the list" (
  make: Make,
  slows_when_clogged: Bool,
  is_alone: Bool,
  is_fitted_behind_clog: Bool,
  first_degrees: Degrees,
  wears_before_low: Bool,
  wear: Wear,
  wear_degrees: Degrees,
  events: [(Event, Degrees); 4],
) {
  set_time_limit(120s)
  fan = Fan { ..make.in_still_air(), slows_when_clogged }
  var room = default_room(List.filled(if is_alone { 1 } else { 2 }, fan), [make.model()])
  if is_fitted_behind_clog {
    _ = room.listed_at(22)
    room.rig.fans[0].clog = 0.6
    expect room.listed_at(22).has(:filter)
    room.driver.record_repair(0, :new_fan)
  }

  _ = room.listed_at(first_degrees)
  if wears_before_low { room.rig.fans[0].wear = F64(wear) }
  var was_listed = room.listed_at(22).has(:bearing)
  room.rig.fans[0].wear = F64(wear)
  if room.listed_at(wear_degrees).has(:bearing) { was_listed = true }
  if not was_listed { return }

  for (event, degrees) in events {
    match event {
      :gather_dust(dust) => room.rig.fans[0].clog = max(room.rig.fans[0].clog, F64(dust) / 100.0)
      :replace_filter => room.replace_filter()
      :nothing => {}
    }

    // A worn fan that keeps stalling is to be replaced whole, bearing and all.
    parts = room.listed_at(degrees)
    expect parts.has(:bearing) or parts.has(:fan)
    expect room.driver.profile(0).condition.bearing is not :sound
  }

  // README.md says that noise can order a sound part for a heavy rotor whose first curve is short.
  if make.lag > 15 and first_degrees > 22 { return }
  room.replace_bearing()
  room.replace_filter()
  expect room.listed_at(22).is_empty()
}

// A generated run found this. The first curve is too short to allow for the new filter.
test "a new filter leaves a worn bearing listed in a fan that was only just measured low" {
  model = Model { ..f120, min_rpm: 50 }
  fan = Fan { top_rpm: 2211.0, lag_seconds: 1.0, friction: 23.0, sticking: 32.2 }
  var room = default_room([fan], [model])
  _ = room.listed_at(22)
  room.rig.fans[0].clog = 0.6
  _ = room.listed_at(22)
  room.driver.record_repair(0, :new_fan)
  _ = room.listed_at(28)
  room.rig.fans[0].wear = 12.0
  expect room.listed_at(22) == [:bearing, :filter]
  room.replace_filter()
  expect room.listed_at(22) == [:bearing]
  room.replace_bearing()
  room.replace_filter()
  expect room.listed_at(22).is_empty()
  room.rig.fans[0].wear = 12.0
  expect room.listed_at(22) == [:bearing]
}

test "dust that gives a worn fan its top speed back doesn't clear it while the room stays hot" {
  var room = default_room(new_fans(2), [rated_f120])
  _ = room.listed_at(24)
  room.rig.fans[0].wear = 20.0
  expect room.listed_at(40) == [:bearing, :filter]
  room.rig.fans[0].clog = 0.5
  expect room.listed_at(40) == [:bearing, :filter]
}

test "later change is judged from the first low measurement, whatever had cancelled out by then" {
  var room = default_room(new_fans(each(1, 2)), [rated_f120])
  _ = room.listed_at(each(33, 40))
  room.rig.fans[0].wear = 20.0
  room.rig.fans[0].clog = each(0.0, 0.3, 0.45, 0.6, 0.8)
  _ = room.listed_at(22)
  room.rig.fans[0].wear = 32.0
  _ = room.listed_at(22)
  expect room.faults().has(:worn)
}

test "a new bearing isn't judged by a first curve that has the old one's wear in it" {
  var room = default_room(new_fans(each(1, 2)), [rated_f120])
  _ = room.listed_at(33)
  room.rig.fans[0].wear = 20.0
  expect room.listed_at(22) == [:bearing, :filter]
  room.rig.fans[0].wear = 0.0

  // A drag that passes by itself is just like a new bearing that nobody records.
  if each(true, false) { room.driver.record_repair(0, :new_bearing) }
  expect room.listed_at(22).is_empty()
  room.rig.fans[0].wear = 10.0
  expect room.listed_at(22) == [:bearing]
}

// These were saved of a worn fan before profiles had `first_condition`. Their `aging` is left out.
const saved_after_warm_start = """
  \{"stall":56,"start":81,"first_start":81,"is_start_from_rest":true,
  "curve":\{"rpm":[0,0,0,0,525,941,1308,1635,1942,2227,2493,2745,2985,3210,3435,3645]},
  "measured":\{"rpm":[0,0,0,0,525,941,1308,1635,1942,2227,2493,2745,2985,3210,3435,3645]},
  "first_curve":\{"rpm":[0,0,0,0,0,0,0,0,0,0,0,0,0,3585,3795,3997]},
  "condition":\{"bearing":"suspect","filter":"suspect"}}
  """

const saved_behind_clog = """
  \{"curve":\{"rpm":[0,0,0,0,0,0,866,1263,1631,1976,2298,2606,2902,3180,3453,3712]},
  "measured":\{"rpm":[0,0,0,0,0,0,866,1263,1631,1976,2298,2606,2902,3180,3453,3712]},
  "condition":\{"bearing":"suspect","filter":"faulty"},"explained_rpm":4605}
  """

test "a profile that was saved earlier keeps its worn bearing too" {
  (saved, wear) = each((saved_after_warm_start, 20.0), (saved_behind_clog, 40.0))
  var room = default_room([Fan { wear, clog: 0.6 }, Fan {}], [rated_f120])
  room.driver.restore(0, json.decode<Profile>(saved))
  expect room.listed() == [:bearing, :filter]
  degrees = each(24, 40)
  for _ in 0..2 {
    expect room.listed_at(degrees) == [:bearing, :filter]
    room.replace_filter()
    expect room.listed_at(degrees) == [:bearing]
    room.rig.fans[0].clog = 0.6
  }

  room.replace_bearing()
  room.replace_filter()
  expect room.listed_at(24).is_empty()
}
