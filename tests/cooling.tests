import fans { Driver, Link, Model, Reading, Zone }
import fans/simulator { Fan }
import ./room {
  Room, default_room, default_zone, f120, f120_safe_at_102, new_fans, rated_f120, ten_degree_room,
}

// Two zones that share their middle fan.
fn overlapping() -> Room {
  var room = ten_degree_room([[0, 1], [1, 2]], new_fans(3))
  room.run_for(10s, tick: 2s)
  room
}

test "fans get full power until they're seen to turn" {
  var room = ten_degree_room([[0, 1]], new_fans(2))
  room.step(0s)
  expect room.powers() == [255, 255]
  expect room.driver.rpm(0) is none
}

test "a zone without a temperature gets full cooling at once, and its neighbor eases off" {
  var room = overlapping()
  room.degrees[0] = none
  room.step(1ms)
  expect room.powers() == [255, 255, 102]
}

test "a zone whose temperature is stale, or left off the list, gets full cooling" {
  var room = overlapping()
  fresh = Reading { millicelsius: 22_000, at: room.now }
  room.tick_with([fresh, Reading { ..fresh, at: room.now - 31s }])
  expect room.powers() == [102, 255, 255]
  room.tick_with([fresh])
  expect room.powers() == [102, 255, 255]
  room.tick_with([])
  expect room.powers() == [255, 255, 255]
}

test "speeds stay right while the counters wrap again and again" {
  var room = ten_degree_room(
    [[0]],
    [Fan { counter_bits: 8 }],
    [Model { ..f120_safe_at_102, counter_bits: 8, max_rpm: 6000 }],
  )
  room.degrees[0] = 30
  expect room.driver.longest_tick() == 1275ms
  for second in 0..600 {
    room.step(1s)
    if second > 20 { expect 3985 <= (room.driver.rpm(0) else 0) <= 4015 }
  }
}

test "a speed stays right while a 32-bit counter wraps" {
  first_count: u32 = 4_294_960_000
  fan = Fan { counter_bits: 32, counter: first_count }
  wide = Model { ..rated_f120, counter_bits: 32 }
  var room = default_room([fan, fan], [wide])
  room.degrees[0] = 35
  room.run_until(29s)
  expect room.rig.fans[0].counter > first_count
  while room.now < 2m {
    room.step(1s)
    expect room.driver.rpm(0) is some(rpm) and (rpm - 4000).abs() <= 15
  }

  expect room.rig.fans[0].counter < first_count
}

test "after a long pause, or a clock that goes back, speeds are unknown and fans run hard" {
  var room = overlapping()
  room.step(each(10m, -5s))
  expect room.driver.rpm(0) is none
  expect room.powers() == [255, 255, 255]
  room.run_for(10s, tick: 2s)
  expect room.powers()[2] == 102
}

test "a map with a mistake is refused" {
  zone = Zone { name: "racks", links: [Link { fan: 0 }] }
  expect Driver([f120], [zone, Zone { ..zone, links: [] }]) fails :no_fans(1)
  expect Driver([], [zone]) fails :unknown_fan(0, 0)
  expect Driver([f120], [Zone { ..zone, links: zone.links + zone.links }]) fails :repeated_fan(0, 0)
}

test "a refused map's error says what the mistake is" {
  (links, message): (List<Link>, Str) = each(
    ([], "zone 1 has no fans"),
    ([Link { fan: 2 }], "zone 1 lists fan 2, which doesn't exist"),
    ([Link { fan: 0 }, Link { fan: 0 }], "zone 1 lists fan 0 twice"),
  )

  zones: List<Zone> = [default_zone(2), Zone { name: "radio", links }]
  var printed = ""
  _ = Driver([rated_f120, rated_f120], zones) catch e { printed = "{e}" }

  expect printed == message
}

test "the narrowest counter sets the longest tick" {
  narrow = Model { ..f120, counter_bits: 8, max_rpm: 6000 }
  expect Driver([f120, narrow, f120], []).longest_tick() == 1275ms
}

test "a clock that goes back puts off neither a calibration nor a sensor's report" {
  var room = ten_degree_room([[0, 1], [2]], new_fans(3))

  // It's too hot for the first calibrations to get far.
  room.degrees = [29, none]
  room.run_for(9m, tick: 2s)
  room.step(-24h)
  room.degrees[0] = 22
  room.run_for(1h, tick: 2s)
  expect room.faults() == [:no_reading] and room.driver.profile(0).stall == 35
}

test "a room with no fans can be ticked" {
  var room = ten_degree_room([], [])
  room.run_for(10s, tick: 2s)
  expect room.faults().is_empty() and room.driver.longest_tick() is none
}
