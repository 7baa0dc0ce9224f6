import fans { Driver, Model, Power, Profile }
import ./room { Room, f120, new_fans, ten_degree_room, week }

fn pair_at(degrees: Int) -> Room {
  var room = ten_degree_room([[0, 1]], new_fans(2))
  room.degrees[0] = degrees
  room.run_for(10s, tick: 2s)
  room
}

test "a jammed fan is kicked until it's free, and its partner covers for it meanwhile" {
  var room = pair_at(25)
  room.rig.fans[0].kicks_to_free = each(1, 2, 3, 4)
  room.run_for(2s, tick: 2s)
  expect room.powers() == [255, 255]
  room.run_for(30s, tick: 2s)
  expect room.rig.fans[0].rpm > 1000.0
  expect room.powers().all(power => power < 200)
}

test "a fan that outlasts the quick kicks is still tried" {
  var room = pair_at(25)
  room.rig.fans[0].kicks_to_free = 6
  room.run_for(5m, tick: 2s)
  expect room.driver.rpm(0) == 0
  room.run_for(20m, tick: 2s)
  expect room.rig.fans[0].rpm > 1000.0
}

test "a fan whose tachometer is cut keeps turning" {
  var room = pair_at(22)
  room.rig.fans[0].is_tachometer_cut = true
  for _ in 0..1000 {
    room.step(2s)
    expect room.rig.fans[0].rpm > 1000.0
  }
}

test "a fan in a zone with no temperature isn't rested between kicks" {
  var room = pair_at(22)
  room.degrees[0] = none
  room.rig.fans[0].is_seized = true
  for _ in 0..400 {
    room.step(2s)
    expect room.powers() == [255, 255]
  }
}

test "a fan that can no longer idle is given more power until it can" {
  var room = ten_degree_room([[0]], new_fans(1))
  room.degrees[0] = 20
  room.rig.fans[0].wear = 85.0
  room.run_for(10m, tick: 2s)
  for _ in 0..100 {
    room.step(2s)
    expect room.rig.fans[0].rpm > 200.0 and room.powers() == [126]
  }
}

test "a fan that keeps stalling is spared" {
  var room = pair_at(25)
  for _ in 0..3 {
    room.rig.fans[0].kicks_to_free = 1
    room.run_for(20s, tick: 2s)
  }

  room.degrees[0] = 27
  room.step(2s)
  expect room.powers()[0] + 100 < room.powers()[1]
}

test "a fan can still be kicked after stalls have raised its idle to full power" {
  var room = ten_degree_room([[0]], new_fans(1))
  for _ in 0..25 {
    room.run_for(40s, tick: 2s)
    expect room.rig.fans[0].rpm > 200.0
    room.rig.fans[0].kicks_to_free = 1
  }

  expect room.powers() == [255]
}

test "a stall raises a fan's idle until it has been measured again, within the hour" {
  var room = ten_degree_room([[0, 1]], new_fans(2)).calibrated()
  room.degrees[0] = 10
  room.jam(2)
  expect room.powers() == [59, 43]
  room.run_for(1h, tick: 2s)
  expect room.powers() == [43, 43]
}

test "a new filter doesn't excuse a fan's stalls" {
  var room = ten_degree_room([[0, 1]], new_fans(2)).calibrated()
  room.degrees[0] = 10
  room.jam(3)
  room.driver.record_repair(0, :new_filter)
  room.run_for(20s, tick: 2s)
  expect room.faults() == [:stalling] and room.powers()[0] == 67
}

test "a quiet week takes a fan that kept stalling off the list" {
  var room = ten_degree_room([[0, 1]], new_fans(2)).calibrated()
  room.jam(3)
  while room.now < week { room.step(1m) }
  expect room.faults() == [:stalling]
  room.run_for(1h, tick: 2s)
  expect room.faults().is_empty()
}

test "a jammed fan is kicked even if its data sheet gives no safe power" {
  var room = ten_degree_room([[0]], new_fans(1), [Model { name: "unknown" }])
  room.run_for(10m, tick: 2s)
  room.jam(1)
  expect room.rig.fans[0].rpm > 1000.0 and room.faults().is_empty()
}

test "a jammed fan is kicked in a hot zone, where it's needed most" {
  var room = pair_at(31)
  room.jam(1)
  expect room.rig.fans[0].rpm > 1000.0 and room.faults().is_empty()
}

type Degrees = Int where 10 <= it <= 45
type Kicks = Int where 1 <= it <= 5
type Seconds = Int where 0 <= it <= 1800
type Stall = Int where 35 <= it < 255

test "any jammed fan is freed, whatever is known of it and however hot its zone is" (
  safe_power: Power?,
  stall: Stall?,
  degrees: Degrees,
  kicks: Kicks,
  seconds: Seconds,
) {
  model = Model { ..f120, safe_power: safe_power else 255 }
  var room = ten_degree_room(each([[0], [1]], [[0, 1]]), new_fans(2), [model])
  room.driver.restore(0, Profile { stall })
  room.degrees.fill(degrees)
  room.run_for(seconds * 1s, tick: 2s)
  room.rig.fans[0].kicks_to_free = kicks

  // A calibration may first look for its start, and the later kicks are ten minutes apart.
  room.run_for(45m, tick: 2s)
  expect room.rig.fans[0].kicks_to_free == 0
}
