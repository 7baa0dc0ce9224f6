// Checks the air that the simulated fans really move against what each zone's temperature calls
// for.

import fans { Model }
import fans/simulator { Fan }
import ./makes { Friction, Make, TopRpm }
import ./room { Room, default_room, ten_degree_room }

type Degrees = Int where 20 <= it <= 30
type Health = sound | worn | clogged | seized

data Unit { top_rpm: TopRpm, friction: Friction, health: Health }

const map: List<List<Size>> = [[0, 1], [1, 2], [2, 3, 0]]

fn Unit.when_new(self) -> Fan {
  Fan { top_rpm: F64(@top_rpm), friction: F64(@friction), sticking: F64(@friction) + 30.0 }
}

// A zone needs a tenth of its fans' air for each degree over 20. A curve may be 1% out.
fn is_short_of_air(room: Room, fans: [Size], degrees: Int) -> Bool {
  share = fans.sum(fan => room.rig.fans[fan].airflow()) / F64(fans.size)
  has_more = fans.any(fan => room.rig.fans[fan].power < 255 and not room.rig.fans[fan].is_seized)
  has_more and share < F64(degrees - 20) / 10.0 - 0.01
}

test "each zone gets its air or all that its fans have, even during calibration" (
  units: [Unit; 4],
  degrees: [Degrees; 3],
) {
  set_time_limit(120s)
  var room = ten_degree_room(map, units[..].map(unit => unit.when_new())).calibrated()

  // Each fan's whole curve is measured as it is now, while it still has partners.
  for fan, unit in units {
    if unit.health is :worn { room.rig.fans[fan].wear = 30.0 }
    if unit.health is :clogged { room.rig.fans[fan].clog = 0.5 }
  }

  room.degrees.fill(20)
  room.make_due()
  room.run_for(90m, tick: 2s)

  for fan, unit in units { room.rig.fans[fan].is_seized = unit.health is :seized }
  for zone in 0..3 { room.degrees[zone] = degrees[zone] }
  room.make_due()
  var short_for = [0s; 3]
  for _ in 0..3600 {
    room.step(1s)
    for zone, fans in map {
      is_short = is_short_of_air(room, fans, degrees[zone])
      short_for[zone] = if is_short { short_for[zone] + 1s } else { 0s }

      // A rotor takes this long to pick up more work.
      expect short_for[zone] <= 15s
    }
  }
}

// The fan can't be spared, so the foot of its curve is a guess from the old one.
test "a worn fan that gives less than was guessed makes up the air" {
  fan = Fan { top_rpm: 2000.0, friction: 15.0, sticking: 45.0 }
  var room = ten_degree_room([[0, 1]], [fan, fan]).calibrated()
  room.rig.fans[0].wear = 30.0
  room.rig.fans[1].is_seized = true
  room.make_due()
  room.run_for(90m, tick: 2s)
  room.degrees[0] = 21
  room.run_for(1m, tick: 2s)
  expect room.rig.fans[0].airflow() >= 0.2 - 0.03
  room.run_for(9m, tick: 2s)
  expect not is_short_of_air(room, [0, 1], 21)
  room.run_for(6h, tick: 2s)
  expect not is_short_of_air(room, [0, 1], 21)
}

const stiff = Fan { friction: 45.0, sticking: 75.0 }

// Makes the zone a degree cooler every ten minutes, up to the end of its time at this temperature.
fn cool_to(edit room: Room, degrees: Int) {
  while room.degrees[0] is some(now) and now > degrees {
    room.degrees[0] = now - 1
    room.run_for(10m)
  }
}

test "a worn fan gives its air below the measured part of its curve" {
  var room = default_room([stiff])
  room.degrees[0] = 33
  room.run_until(1h)
  room.rig.fans[0].wear = 20.0
  room.run_until(9h)
  for (degrees, air) in [(27, 0.374), (26, 0.297)] {
    cool_to(edit room, degrees)
    expect room.faults() == [:maybe_worn, :maybe_clogged]
    expect room.air() >= air and room.powers()[0] < 255
  }
}

test "a sound fan gives its air below the measured part of its curve" {
  var room = default_room([stiff])
  room.degrees[0] = 31
  room.run_until(1h)
  cool_to(edit room, 27)
  expect room.air() >= 0.374 and room.powers()[0] < 255
}

type Warmth = Int where 22 <= it <= 35
type Wear = Int where 0 <= it <= 40

// A default zone needs a thirteenth of its air for each degree over 22. README.md allows 1% less,
// or 4% for the heaviest rotors.
fn has_its_air(room: Room) -> Bool {
  allowance = if room.rig.fans.any(fan => fan.lag_seconds > 10.0) { 0.04 } else { 0.01 }
  degrees = room.degrees[0] else panic("the zone has a temperature")
  room.air() >= F64(degrees - 22) / 13.0 - allowance or room.powers().all(power => power == 255)
}

// The fans are measured when new and again when one is worn, each time as low as the heat allows.
test "any zone has its air after ten steady minutes, however little of its curves was measured" (
  make: Make,
  is_alone: Bool,
  when_new: Warmth,
  when_worn: Warmth,
  wear: Wear,
  later: [Warmth; 4],
) {
  set_time_limit(120s)
  count = if is_alone { 1 } else { 2 }
  var room = default_room(List.filled(count, make.in_still_air()), [make.model()])
  room.degrees[0] = when_new
  room.run_for(2h, tick: 2s)
  room.rig.fans[0].wear = F64(wear)
  room.degrees[0] = when_worn
  room.make_due()
  room.run_for(2h, tick: 2s)
  for degrees in later {
    room.degrees[0] = degrees

    // A heavy rotor takes a while to pick up its work again after a calibration.
    var left = 10m
    while left > 0s {
      room.step(2s)
      left = if room.driver.calibrating() is none { left - 2s } else { max(left - 2s, 2m) }
    }

    expect has_its_air(room)
  }
}

test "a fan that wears long before its next calibration gives its air, and orders just a bearing" {
  var room = default_room([Fan {}])
  room.degrees[0] = each(26, 30)
  room.run_until(1h)
  room.rig.fans[0].wear = each(15.0, 30.0)
  room.run_until(70m)
  while room.now < 5h + 50m {
    room.step(1s)
    expect has_its_air(room)
  }

  // It has to be measured below the power that its zone needs, to clear its filter.
  room.run_until(6h + 20m)
  expect room.faults() == [:worn] and has_its_air(room)
}

// Only one of the three is calibrated in the first quarter of an hour.
test "a fan that's still waiting for its first calibration gives its air" {
  is_one_model = each(false, true)
  sheets = List.filled_by(3, fan => Model {
    name: if is_one_model { "F120" } else { "model {fan}" },
    safe_power: 80,
  })

  var room =
    default_room(List.filled(3, Fan { friction: each(15.0, 50.0), sticking: 75.0 }), sheets)
  room.degrees[0] = each(22..=30)
  room.run_until(10m)
  while room.now < 13m {
    room.step(1s)
    expect has_its_air(room)
  }
}
