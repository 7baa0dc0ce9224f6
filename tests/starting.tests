// Starting powers, of fans that are slow to come to rest or that never do.

import fans { Power, Profile }
import json
import fans/simulator { Fan }
import ./makes { Make, starts_at }
import ./room { Room, day, pair_safe_at_120, week }

fn heavy(lag_seconds: F64) -> Fan { Fan { top_rpm: 9000.0, lag_seconds } }

fn has_true_start(room: Room, fan: Size) -> Bool {
  room.driver.profile(fan).start is some(power) and 61 <= power <= 65
}

fn expect_learned_without_a_false_start(room: Room) {
  for fan in 0..2 {
    profile = room.driver.profile(fan)
    expect profile.start is none or has_true_start(room, fan)
    expect profile.stall is not none and profile.curve.covers(51)
  }

  expect "{room.driver.report()}" == "Nothing to bring."
}

test "a heavy fan keeps its starting power for five weeks, and is never called worn" {
  set_time_limit(300s)
  var room = pair_safe_at_120(heavy(6.0), min_rpm: 200)
  room.run_until(1h)
  while room.now < 5 * week + 2h {
    expect has_true_start(room, 0) and has_true_start(room, 1)
    expect room.faults().is_empty()
    room.run_for(5m)
  }
}

test "a heavier fan is at rest before its starting power is sought" {
  var room = pair_safe_at_120(heavy(10.0), min_rpm: 200)
  room.run_until(90m)
  expect has_true_start(room, 0) and has_true_start(room, 1)
}

test "a heavy fan's bearing is found when it begins to stick" {
  set_time_limit(120s)
  var room = pair_safe_at_120(heavy(10.0), min_rpm: 200)
  room.run_until(day)
  room.rig.fans[1].sticking = 85.0
  room.run_until(9 * day)
  expect "{room.driver.report()}" == """
    Bring:
      1 x bearing (F120)
    Because:
      fan 1 (F120) has a worn bearing
    """
}

test "a fan that keeps turning below its least speed gets no false starting power" {
  set_time_limit(120s)
  var room = pair_safe_at_120(Fan {}, min_rpm: each(300, 200))
  room.run_until(1h)
  expect_learned_without_a_false_start(room)
  while room.now < 1h + 6 * day {
    room.step(1s)
    expect room.driver.calibrating() is none
  }
}

test "a fan in a draft gets no false starting power" {
  var room = pair_safe_at_120(Fan { draft_rpm: 60.0 })
  room.run_until(1h)
  expect_learned_without_a_false_start(room)
}

test "a light fan in still air is measured exactly" {
  var room = pair_safe_at_120(Fan {})
  room.run_until(1h)
  for fan in 0..2 {
    expect room.driver.profile(fan).stall == 35 and room.driver.profile(fan).start == 61
  }
}

test "a draft leaves the last starting power standing, and what it said of the bearing" {
  var room = pair_safe_at_120(Fan { top_rpm: 9000.0 })
  room.run_until(1h)
  room.rig.fans[1].sticking = 85.0
  room.recalibrate()
  for edit fan in room.rig.fans { fan.draft_rpm = 60.0 }
  room.recalibrate()
  expect room.driver.profile(0).start == 61 and room.driver.profile(1).start == 86
  expect room.driver.report().findings.map(it => (it.place, it.fault)) == [(:fan(1), :worn)]
}

test "a bearing that has freed itself isn't judged by its old starting power" {
  var room = pair_safe_at_120(Fan {})
  room.run_until(1h)
  room.rig.fans[0].wear = 25.0
  room.recalibrate()
  expect room.faults() == [:worn]
  room.rig.fans[0].wear = 0.0
  room.recalibrate()
  expect room.faults().is_empty()
}

test "a bearing that has freed itself isn't ordered again when a calibration is cut short" {
  var room = pair_safe_at_120(Fan {})
  room.run_until(1h)
  for wear in [25.0, 0.0] {
    room.rig.fans[0].wear = wear
    room.recalibrate()
  }

  room.degrees[0] = 31
  room.recalibrate()
  expect room.faults().is_empty()
}

test "a draft that comes and goes, or barely turns the fan, gives no false starting power" {
  (draft_rpm, lull) = each((60.0, 20), (60.0, 50), (60.0, 80), (0.5, 0), (2.0, 0))
  var room = pair_safe_at_120(Fan {})
  for second in 0..3600 {
    for edit fan in room.rig.fans {
      fan.draft_rpm = if second % (lull + 10) < 10 { draft_rpm } else { 0.0 }
    }

    room.step(1s)
  }

  expect_learned_without_a_false_start(room)
}

// A generated run found this. The draft gives one pulse a minute, wherever that falls.
test "the slowest draft gives no false starting power to a fan that starts just above its stall" {
  fan = Fan {
    top_rpm: 2586.0,
    lag_seconds: 1.0,
    friction: 15.0,
    sticking: 25.7,
    pulses_per_turn: 1,
  }

  var room = pair_safe_at_120(
    Fan { ..fan, draft_rpm: 1.0, part_pulse: F64(each(0..20)) / 20.0 },
    min_rpm: 50,
  )
  room.run_until(1h)
  expect room.driver.profile(0).start is none and room.driver.profile(1).start is none
}

test "one stray pulse neither counts as a start nor prevents one from being measured" {
  var room = pair_safe_at_120(Fan {})
  while room.rig.fans[0].power != 55 or room.rig.fans[0].rpm > 0.0 { room.step(1s) }
  room.rig.fans[0].counter += 1
  room.run_until(1h)
  expect room.driver.profile(0).start == 61
}

// A generated run found this. At its starting power of 21, the fan only reaches 28 rpm.
test "a fan that's slow to reach its least speed isn't taken for one in a draft" {
  fan = Fan {
    top_rpm: 2000.0,
    lag_seconds: 25.0,
    friction: 15.0,
    sticking: 20.0,
    pulses_per_turn: 1,
  }

  var room = pair_safe_at_120(fan, min_rpm: 50)
  while room.rig.fans[0].power != 21 or room.rig.fans[0].rpm == 0.0 { room.step(1s) }
  room.rig.fans[0].part_pulse = 0.999
  room.finish_calibration()
  expect room.driver.profile(0).start is some(power) and 21 <= power <= 25
}

// A generated run found this. The top speed depended on how fast the fan had been going before.
test "a very heavy fan isn't called clogged" {
  var room = pair_safe_at_120(Fan { top_rpm: 2000.0, lag_seconds: 28.0 })
  for _ in 0..4 {
    room.run_for(1h)
    room.recalibrate()
    expect room.faults().is_empty()
  }
}

// What was saved for `heavy(6.0)` when starting powers weren't yet measured from rest.
fn early_profile(first_start: Power, start: Power, bearing: Str) -> Profile {
  curve = `{"rpm":[0,0,318,1455,2407,3240,3997,4687,5328,5932,6510,7050,7567,8066,8542,8996]}`
  json.decode<Profile>("""
    \{"stall":32,"start":{start},"curve":{curve},"first_start":{first_start},"first_curve":{curve},
    "condition":\{"bearing":"{bearing}","filter":"sound"}}
    """) catch e {
    panic("{e}")
  }
}

test "a false starting power that was saved doesn't order a bearing" {
  var room = pair_safe_at_120(heavy(6.0), min_rpm: 200)
  room.driver.restore(0, early_profile(33, 33, "sound"))
  room.driver.restore(1, early_profile(33, 62, "faulty"))
  room.run_until(1h)
  expect room.faults().is_empty()
}

// The fan stalls at 32 and starts at 61. A false figure was up to 19 steps above the stalling
// power.
test "whatever was saved early on, a profile's starting powers are true once it's restored" {
  first_start = each(33, 40, 51, 61, 62)
  start = each(33, 40, 51, 61, 62)
  var room = pair_safe_at_120(heavy(6.0), min_rpm: 200)
  bearing = if start - first_start >= 8 { "faulty" } else { "sound" }
  room.driver.restore(0, early_profile(first_start, start, bearing))
  for _ in 0..2 {
    profile = room.driver.profile(0)
    expect (profile.start else 61) >= 61 and (profile.first_start else 61) >= 61
    expect room.faults().is_empty()
    room.run_until(1h)
  }
}

test "a true starting power that was saved early on still shows a bearing that sticks" {
  var room = pair_safe_at_120(Fan { ..heavy(6.0), sticking: 85.0 }, min_rpm: 200)
  saved = each(early_profile(61, 61, "sound"), early_profile(61, 86, "faulty"))
  room.driver.restore(0, saved)
  expect room.driver.profile(0) == saved
  room.run_until(1h)
  expect room.faults() == [:worn]
}

test "a bearing that its curve shows to be worn stays on the list without its starting powers" {
  var room = pair_safe_at_120(Fan {})
  room.run_until(1h)
  room.rig.fans[0].wear = 25.0
  room.recalibrate()
  room.driver.restore(0, Profile { ..room.driver.profile(0), is_start_from_rest: false })
  expect room.driver.profile(0).first_start is none and room.faults() == [:worn]
}

// A generated run found this. Only the top of the curve is measured, where noise counts for most.
test "a heavy fan with few pulses isn't called worn in a hot room" {
  set_time_limit(120s)
  fan = Fan {
    top_rpm: F64(each(2000..2020)),
    lag_seconds: 27.0,
    friction: 15.0,
    pulses_per_turn: 1,
  }

  var room = pair_safe_at_120(fan)
  room.run_until(90m)
  for degrees in [30, 31, 32, 31, 32] {
    room.degrees[0] = degrees
    room.recalibrate()
    expect room.faults().is_empty()
  }
}

type Degrees = Int where 20 <= it <= 35

// Diagnosis leans on the top of the curve, where a small error is worth many steps of power.
test "any fan's top speed is right, however fast it was going before" (
  make: Make,
  degrees: Degrees,
) {
  var room = pair_safe_at_120(make.in_still_air(), make.min_rpm)
  room.degrees[0] = degrees
  while room.driver.profile(0).curve.top_rpm() == 0 { room.step(1s) }

  // A pulse either way can hide a gain of 15 rpm, which a heavy fan makes when it's 30 short.
  // The speed itself can be a pulse out too, which is 8 rpm.
  error = room.driver.profile(0).curve.top_rpm() - make.top_rpm
  expect error.abs() <= 30 + 8
}

type Percent = Int where 1 <= it < 100

// Whether an idling fan comes to rest within a minute of being given its stalling power.
fn rests_at(fan: Fan, stall: Power) -> Bool {
  var twin = Fan { ..fan, rpm: fan.top_rpm }
  twin.set_power(stall + 8)
  twin.advance(10m)
  twin.set_power(stall)
  twin.advance(1m)
  twin.rpm == 0.0
}

// The profiles are judged by what a twin of the simulated fan really does. The draft is a share
// of the least speed.
test "any sound fan orders nothing, and gets a true starting power if it can rest" (
  make: Make,
  draft: Percent?,
) {
  set_time_limit(120s)
  draft_rpm = F64(((draft else 0) * make.min_rpm).ceil_div(100))
  simulated = Fan { ..make.in_still_air(), draft_rpm }
  var room = pair_safe_at_120(simulated, make.min_rpm)

  // Only the first calibration is free of a stalling power that it has to keep to.
  for _ in 0..3 {
    room.run_for(2h)
    expect room.faults().is_empty()

    for fan in 0..2 {
      profile = room.driver.profile(fan)

      // A draft that's within a pulse of the least speed can read as more, and hide the stall.
      expect profile.stall is not none
        or draft_rpm + 30.0 / F64(make.pulses_per_turn) > F64(make.min_rpm)
      if profile.start is some(start) {
        expect starts_at(make, start) and not starts_at(make, start - 5)
      } else if profile.stall is some(stall) {
        expect not rests_at(simulated, stall)
      }

      room.driver.restore(fan, json.decode<Profile>(json.encode(profile)))
      expect room.driver.profile(fan) == profile

      // This brings on another calibration, which has to find the starting power for itself.
      room.driver.restore(fan, Profile { ..profile, start: none })
    }
  }
}
