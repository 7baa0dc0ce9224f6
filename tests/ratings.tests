// Fans whose models give a rated speed, and that have no other fan of their model beside them.

import fans { Condition, Model, Profile, Rpm, Verdict }
import fans/simulator { Fan }
import ./makes { Draft, Make, speed_of }
import ./room { Room, day, default_room, rated_f120 }

const dead_f80_report = """
  Bring:
    1 x fan (F80)
  Because:
    fan 1 (F80) doesn't turn when kicked, or gives no pulses
  """

const f80 = Model { name: "F80", safe_power: 90 }
const dead_f80 = Fan { top_rpm: 3000.0, is_motor_dead: true, draft_rpm: 250.0 }

fn models(rated_rpm: Rpm?) -> List<Model> { [rated_f120, Model { ..f80, rated_rpm }] }

fn expect_f80_reported(edit room: Room, time: Duration) {
  began = room.now
  while room.now < began + time {
    room.step(1s)
    if room.now >= 10s { expect room.rig.fans[0].rpm >= 100.0 }
    if room.now >= began + 10m { expect "{room.driver.report()}" == dead_f80_report }
  }
}

test "a rated motor that's dead from the start, in a draft, is reported and isn't counted on" {
  var room = default_room([Fan {}, dead_f80], models(3000))
  expect_f80_reported(edit room, day)
}

test "a rated dead motor is reported even if a saved profile took a draft for its top speed" {
  var room = default_room([Fan {}, dead_f80], models(none))
  room.run_until(2h)
  expect 240 <= room.driver.profile(1).first_curve.top_rpm() <= 260

  // A draft that had risen would have been put down to the filter.
  filter = each(Verdict.sound, :faulty)
  room.driver.restore(1, Profile { ..room.driver.profile(1), condition: Condition { filter } })
  room.models = models(3000)
  room.restart()
  expect_f80_reported(edit room, 2h)

  room.rig.fans[1] = Fan { top_rpm: 3000.0 }
  room.run_for(2h)
  expect room.faults().is_empty() and room.driver.profile(1).first_curve.top_rpm() > 2950
}

test "a sound fan within a quarter of its rating orders nothing" {
  var room = default_room([Fan {}, Fan { top_rpm: 3000.0 }], models(each(2400, 4000)))
  room.run_faultless_until(day)
}

// A fan's top speed, in percent of its rating.
type Percent = Int where 75 <= it <= 125
type Degrees = Int where 20 <= it <= 35

// A default fan, and a fan of this make in a draft.
fn rated_pair(make: Make, percent: Percent, draft: Draft) -> Room {
  model = make.model(Model { ..f80, rated_rpm: make.top_rpm * 100 / percent })
  fan = Fan { ..make.in_still_air(), draft_rpm: speed_of(draft, make) }
  default_room([Fan {}, fan], [rated_f120, model])
}

test "no rated fan that's dead from the start is counted on, whatever was saved of it" (
  make: Make,
  percent: Percent,
  draft: Draft,
  degrees: Degrees,
  saved: Profile?,
) {
  set_time_limit(120s)
  var room = rated_pair(make, percent, draft)
  room.rig.fans[1].is_motor_dead = true
  room.degrees[0] = degrees
  if saved is some(profile) { room.driver.restore(1, profile) }
  while room.now < 2h {
    room.step(1s)
    if room.now >= 10s { expect room.rig.fans[0].rpm >= 100.0 }
    if room.now >= 10m { expect room.faults().has(:dead) }
  }
}

test "no sound rated fan orders anything, in any draft" (
  make: Make,
  percent: Percent,
  draft: Draft,
  degrees: Degrees,
) {
  set_time_limit(120s)
  var room = rated_pair(make, percent, draft)
  room.degrees[0] = degrees
  room.run_faultless_until(2h)
  room.restart()
  room.run_faultless_until(4h)
}
