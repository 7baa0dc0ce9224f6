// Fans that hold one speed over their lowest or highest powers.

import fans { Part, Power }
import fans/simulator { Fan }
import ./room { Room, day, default_room, new_fans, rated_f120, week }

// A room whose board keeps each fan's power between two limits.
type Limited { room: Room, least: Power = 0, most: Power = 255 }

fn Limited.run_for(edit self, time: Duration) {
  for _ in 0..time / 1s {
    for edit fan in @room.rig.fans { fan.power = fan.power.clamp(@least, @most) }
    @room.step(1s)
  }
}

// Fan 0 gains this much wear and clog, evenly over four weeks, and then eight days pass. Returns
// each list of parts that the report gave, in order.
fn Limited.age(edit self, wear: F64, clog: F64) -> List<List<Part>> {
  var lists: List<List<Part>> = [@room.listed()]
  for minute in 1..=(4 * week + 8 * day) / 1m {
    share = min(F64(minute) / F64(4 * week / 1m), 1.0)
    @room.rig.fans[0].wear = share * wear
    @room.rig.fans[0].clog = share * clog
    @run_for(1m)
    if lists.last() != @room.listed() { lists.push(@room.listed()) }
  }

  lists
}

test "a fan that never runs below a quarter of its power orders just the part that fails" {
  set_time_limit(240s)
  (wear, clog, expected): (F64, F64, List<List<Part>>) = each(
    (5.0, 0.0, [[]]),
    (10.0, 0.0, [[], [:bearing]]),
    (20.0, 0.0, [[], [:bearing]]),
    (0.0, 0.6, [[], [:filter]]),
  )

  var limited = Limited { room: default_room(new_fans(2), [rated_f120]), least: 64 }
  limited.run_for(3h)
  expect limited.age(wear, clog) == expected
  if wear == 10.0 {
    expect limited.room.driver.visit_plan(42).zones[0].has_percent == 97
  }
}

fn Limited.parts_with(edit self, wear: Int, clog: F64) -> List<Part> {
  @room.rig.fans[0].wear = F64(wear)
  @room.rig.fans[0].clog = clog
  @room.make_due()
  @run_for(1h)
  @room.listed()
}

test "a fan with a least power from 45 to 90 orders just the part that fails" {
  var limited = Limited {
    room: default_room(new_fans(2), [rated_f120]),
    least: each(45, 51, 60, 77, 80, 90),
  }

  limited.run_for(3h)
  var dusty = copy limited
  expect dusty.parts_with(0, 0.6) == [:filter]
  for wear in 1..=6 { expect limited.parts_with(wear, 0.0).is_empty() }
  for wear in [9, 10, 15, 20] { expect limited.parts_with(wear, 0.0) == [:bearing] }
}

type Least = Int where 0 <= it <= 90
type Most = Int where 200 <= it <= 255
type Degrees = Int where 22 <= it <= 28
type Slight = Int where 1 <= it <= 4
type Worn = Int where 10 <= it <= 25

test "wherever its speed levels off, a fan orders what's wrong with it and no more" (
  least: Least,
  most: Most,
  is_alone: Bool,
  slows_when_clogged: Bool,
  begins_dusty: Bool,
  degrees: Degrees,
  slight: Slight,
  worn: Worn,
) {
  set_time_limit(120s)
  fan = Fan { slows_when_clogged, clog: if begins_dusty { 0.3 } else { 0.0 } }
  room = default_room(List.filled(if is_alone { 1 } else { 2 }, fan), [rated_f120])
  var limited = Limited { room: Room { ..room, degrees: [degrees] }, least, most }
  limited.run_for(1h)
  limited.room.driver.record_repair(0, :new_filter)
  expect limited.parts_with(0, 0.0).is_empty()

  var dusty = copy limited
  expect dusty.parts_with(0, 0.1).is_empty()
  expect dusty.parts_with(0, 0.6) == [:filter]
  expect limited.parts_with(slight, 0.0).is_empty()
  expect limited.parts_with(worn, 0.0) == [:bearing]
}
