// What a visit plan says of each zone, and how soon it wants the visit.

import fans { Driver, Link, Model, Reading, Repair, Zone }
import fans/simulator { Fan, Rig }
import ./room { Room, day, default_room, default_zone, f120, new_fans, quiet_plan, rated_f120 }

const seized_plan = """
  Visit: soon
  Zones:
    zone 0 (racks) has no spare fan (needs 15%, has 50%)
  Bring:
    1 x fan (F120)
  Because:
    fan 1 (F120) doesn't turn when kicked, or gives no pulses
  """

// The plan's urgency, and the lines for its zones.
fn Room.outlook(self) -> List<Text> {
  lines = @plan().lines().map(line => "{line.trim()}")
  [lines[0]] + lines[2..2 + @zones.size]
}

// Ticks each second, with the first zone at this temperature.
fn Room.run_at(edit self, millicelsius: Int, time: Duration) {
  for _ in 0..time / 1s {
    @rig.advance(1s)
    @now += 1s
    @tick_with([Reading { millicelsius, at: @now }])
  }
}

test "a sound room needs no visit once it can be judged, even while a fan is calibrated" {
  var room = default_room(new_fans(2)), has_stopped = false
  room.run_until(5m)
  expect room.outlook() == ["Visit: not needed", "zone 0 (racks) can't be judged (has 100%)"]
  room.run_until(20m)
  while room.now < 1h {
    room.step(1s)
    expect room.plan() == quiet_plan
    if room.rig.fans[1].rpm == 0.0 { has_stopped = true }
  }

  expect has_stopped
}

test "a warm zone loses its spare fan, and a hot one needs a visit with nothing to bring" {
  (millicelsius, urgency, state) = each(
    (28_500, "not needed", "has a spare fan (needs 50%, has 100%)"),
    (28_501, "not needed", "has no spare fan (needs 50%, has 100%)"),
    (28_600, "not needed", "has no spare fan (needs 50%, has 100%)"),
    (34_999, "not needed", "has no spare fan (needs 99%, has 100%)"),
    (35_000, "now", "is overheating (needs 100%, has 100%)"),
    (60_000, "now", "is overheating (needs 100%, has 100%)"),
  )

  var room = default_room(new_fans(2))
  room.run_until(1h)
  room.run_at(millicelsius, 1h)
  expect room.plan() == "Visit: {urgency}\nZones:\n  zone 0 (racks) {state}\nNothing to bring."
}

fn after_a_seizure_and_a_hot_spell() -> Room {
  var room = default_room(new_fans(2))
  room.run_until(2h)
  room.rig.fans[1].is_seized = true
  room.run_at(24_000, 1m)
  expect room.plan() == seized_plan
  room.run_at(33_000, 9m)
  room.run_at(24_000, 1h)
  expect room.plan() == seized_plan
  room.run_at(33_000, 20m)
  expect room.outlook() == ["Visit: now", "zone 0 (racks) is short of air (needs 84%, has 50%)"]
  room
}

test "a zone with a seized fan is short of air for a day after a hot spell" {
  var room = after_a_seizure_and_a_hot_spell()
  room.run_at(24_000, 23h)
  expect room.outlook() == ["Visit: now", "zone 0 (racks) is short of air (needs 84%, has 50%)"]
  room.run_at(24_000, 3h)
  expect room.plan() == seized_plan
}

test "recording a new fan ends a zone's shortage of air after a hot spell" {
  var room = after_a_seizure_and_a_hot_spell()
  room.rig.fans[1] = Fan {}
  room.driver.record_repair(1, :new_fan)
  room.run_at(24_000, 21m)
  expect room.plan() == quiet_plan
}

test "a fan that's being kicked still counts, until it has stalled often enough to be replaced" {
  var room = default_room(new_fans(2))
  room.run_until(1h)
  for _ in 0..2 {
    room.rig.fans[0].kicks_to_free = 2
    for _ in 0..60 {
      room.step(1s)
      expect room.plan() == quiet_plan
    }
  }

  room.rig.fans[0].kicks_to_free = 1
  room.run_at(24_000, 1m)
  expect room.outlook() == ["Visit: soon", "zone 0 (racks) has no spare fan (needs 15%, has 50%)"]
}

// Racks is at 24 degrees, and radio at 26.
fn racks_and_radio() -> Room {
  links: List<Link> = [Link { fan: 1, weight: 300 }, Link { fan: 2, weight: 100 }]
  zones: List<Zone> = [default_zone(2), Zone { name: "radio", links }]
  var room = Room(zones, new_fans(3), [f120], degrees: 24)
  room.degrees[1] = 26
  room
}

test "a part is routine until one of its own fan's zones has no spare" {
  set_time_limit(120s)
  var room = racks_and_radio()
  room.run_until(2h)
  room.rig.fans[0].clog = 0.6
  room.run_until(9 * day)
  expect room.plan() == """
    Visit: routine
    Zones:
      zone 0 (racks) has a spare fan (needs 15%, has 80%)
      zone 1 (radio) has no spare fan (needs 30%, has 100%)
    Bring:
      1 x filter (F120)
    Because:
      fan 0 (F120) has a clogged filter
    """

  room.degrees[0] = 26
  room.run_for(20m)
  expect room.outlook()[..2]
    == ["Visit: soon", "zone 0 (racks) has no spare fan (needs 30%, has 80%)"]
}

test "any repair forgets the peaks of that fan's zones alone, and a restart forgets them all" {
  (fan, judged) = each((0, [false, true]), (1, [false, false]), (2, [true, false]))
  var room = racks_and_radio()
  room.run_until(1h)
  room.driver.record_repair(fan, each(Repair.all))
  room.run_for(9m)
  expect room.driver.visit_plan(42).zones.map(zone => zone.state is not :unknown) == judged
  room.restart()
  expect room.driver.visit_plan(42).zones.all(zone => zone.state is :unknown)
}

test "a lone fan is no spare even in a cool zone, and no air is too little even with no peak" {
  var room = default_room(new_fans(1))
  room.degrees[0] = 20
  room.run_until(1h)
  expect room.outlook()
    == ["Visit: not needed", "zone 0 (racks) has no spare fan (needs 0%, has 100%)"]

  room.degrees[0] = none
  room.run_for(26h)
  expect room.outlook() == ["Visit: soon", "zone 0 (racks) can't be judged (has 100%)"]
  expect room.driver.visit_plan(42).parts().map(item => item.part) == [:sensor]

  room.rig.fans[0].is_seized = true
  room.run_for(1m)
  expect room.outlook() == ["Visit: now", "zone 0 (racks) is short of air (has 0%)"]
}

test "a sensor that misses a reading now and then doesn't hide the heat" {
  (degrees, urgency, state) = each(
    (45, "now", "is overheating (needs 100%, has 100%)"),
    (30, "soon", "has no spare fan (needs 61%, has 100%)"),
  )

  period = each(540, 60)
  var room = default_room(new_fans(2), [rated_f120])
  room.run_until(3h)
  for second in 0..12 * 3600 {
    room.degrees[0] = if second % period == 0 { none } else { degrees }
    room.step(1s)
  }

  expect room.plan() == """
    Visit: {urgency}
    Zones:
      zone 0 (racks) {state}
    Bring:
      1 x sensor
    Because:
      zone 0 (racks) keeps losing its temperature
    """
}

test "a short loss of temperature neither breaks a hot spell nor adds to it" {
  (spells, spell, loss, urgency, state) = each(
    (2, 4m, 5m, "not needed", "has a spare fan (needs 15%, has 100%)"),
    (2, 9m, 11m, "not needed", "has a spare fan (needs 15%, has 100%)"),
    (3, 9m, 5m, "now", "is overheating (needs 100%, has 100%)"),
  )

  var room = default_room(new_fans(2), [rated_f120])
  room.run_until(3h)
  room.run_at(45_000, spell)
  for _ in 1..spells {
    room.degrees[0] = none
    room.run_for(loss)
    room.run_at(45_000, spell)
  }

  room.run_at(24_000, 1h)
  expect room.outlook() == ["Visit: {urgency}", "zone 0 (racks) {state}"]
}

test "fans of different models are counted apart" {
  f80 = Model { ..rated_f120, name: "F80" }
  var room = default_room(new_fans(4), [rated_f120, f80, rated_f120, f80])
  room.run_until(2h)
  for fan in 0..3 { room.rig.fans[fan].is_seized = true }
  room.run_for(1m)
  expect room.plan() == """
    Visit: soon
    Zones:
      zone 0 (racks) has no spare fan (needs 15%, has 25%)
    Bring:
      2 x fan (F120)
      1 x fan (F80)
    Because:
      fan 0 (F120) doesn't turn when kicked, or gives no pulses
      fan 1 (F80) doesn't turn when kicked, or gives no pulses
      fan 2 (F120) doesn't turn when kicked, or gives no pulses
    """
}

test "a fan in no zone idles through full cooling, and replacing it is routine" {
  var room = Room([default_zone(2)], new_fans(3), [rated_f120], degrees: 24)
  room.run_until(2h)
  room.degrees[0] = none
  room.step(1s)
  expect room.powers() == [255, 255, 43]

  room.degrees[0] = 24
  room.rig.fans[2].is_seized = true
  room.run_for(1m)
  expect room.plan() == """
    Visit: routine
    Zones:
      zone 0 (racks) has a spare fan (needs 15%, has 100%)
    Bring:
      1 x fan (F120)
    Because:
      fan 2 (F120) doesn't turn when kicked, or gives no pulses
    """
}
