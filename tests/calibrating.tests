import fans { Driver, Model, Profile }
import fans/simulator { Fan }
import ./makes { Make }
import ./room { Room, new_fans, pair_safe_at_120, ten_degree_room }

test "each fan's own thresholds and curve are learned" {
  lag_seconds = each(1.0, 2.0, 5.0)
  stiff = Fan { top_rpm: 9000.0, friction: 50.0, sticking: 95.0, lag_seconds }
  simulated = [Fan { lag_seconds }, stiff]
  room = ten_degree_room([[0, 1]], simulated).calibrated()

  // The fans really stall at 35 and 52, and start at 61 and 96. A slow rotor answers a bit late.
  for fan, (stall, start) in [(35, 61), (52, 96)] {
    profile = room.driver.profile(fan)
    expect profile.stall is some(power) and stall - 1 <= power <= stall
    expect profile.start is some(power) and start <= power <= start + 2

    var twin = copy simulated[fan]
    for power in reverse stall + 17..256 {
      twin.set_power(power)
      twin.advance(1m)
      expect (F64(profile.curve.rpm_at(power)) - twin.rpm).abs() < twin.top_rpm / 100.0
    }
  }
}

test "a measured fan idles just above its stalling power" {
  var room = ten_degree_room([[0, 1]], new_fans(2)).calibrated()
  room.degrees[0] = 10
  room.run_for(1m, tick: 2s)
  expect room.powers() == [43, 43]
}

test "fans of different makes turn at the share of top speed that's asked for" {
  var room = ten_degree_room(
    [[0, 1]],
    [Fan {}, Fan { top_rpm: 9000.0, friction: 60.0, sticking: 90.0 }],
  ).calibrated()
  room.degrees[0] = 26
  room.run_for(1m, tick: 2s)
  expect room.rig.fans.all(fan => 0.59 < fan.airflow() < 0.61)
}

test "a fan that's alone in any of its zones is never stopped, but its upper curve is learned" {
  var room = ten_degree_room([[0, 1], [1]], new_fans(2))
  room.run_for(10s, tick: 2s)
  while room.now < 7h {
    room.step(2s)
    expect room.powers()[1] >= 102
  }

  expect room.driver.profile(0).stall == 35
  expect room.driver.profile(1).stall is none
  expect room.driver.profile(1).curve.covers(102)
}

test "a lone fan that's too worn for its data sheet isn't stopped by calibration" {
  var room = ten_degree_room([[0]], [Fan { wear: 85.0 }])
  while room.now < 7h {
    room.step(2s)
    if room.driver.calibrating() is not none { expect room.rig.fans[0].rpm > 200.0 }
  }

  expect room.driver.profile(0).curve.covers(136)
}

test "a dead partner doesn't count as another fan" {
  var room = ten_degree_room([[0, 1]], [Fan {}, Fan { is_seized: true }])
  room.degrees[0] = 10
  while room.now < 1h {
    room.step(2s)
    expect room.powers()[0] >= 102
  }
}

// Runs until one fan has been at rest for ten seconds, in the search for its starting power.
fn run_until_at_rest(edit room: Room) {
  var still_ticks = 0
  for _ in 0..1800 {
    room.step(2s)
    still_ticks = if room.rig.fans.any(fan => fan.rpm == 0.0) { still_ticks + 1 } else { 0 }
    if still_ticks == 5 { return }
  }

  panic("no fan was stopped")
}

fn pair_with_one_stopped() -> Room {
  var room = ten_degree_room([[0, 1]], new_fans(2))
  run_until_at_rest(edit room)
  room
}

test "the partner takes over the work of a fan that's stopped" {
  room = pair_with_one_stopped()
  expect room.rig.fans.sum(fan => fan.airflow()) >= 0.4
}

test "a stopped fan is restarted as soon as it's needed" {
  var room = pair_with_one_stopped()
  stopped = room.driver.calibrating() else panic("a fan is being calibrated")
  match each(0..3) {
    0 => room.rig.fans[1 - stopped].is_seized = true
    1 => room.degrees[0] = none
    else => room.degrees[0] = 26
  }

  room.step(2s)
  expect room.driver.calibrating() is none
  expect room.powers()[stopped] == 255
  room.run_for(20s, tick: 2s)
  expect room.rig.fans[stopped].rpm > 1000.0
}

test "a calibration that was cut short is tried again" {
  var room = ten_degree_room([[0, 1]], new_fans(2))
  room.degrees[0] = 28
  room.run_for(1h, tick: 2s)
  expect room.driver.profile(0).stall is none
  room.degrees[0] = 22
  room.run_for(1h, tick: 2s)
  expect room.driver.profile(0).stall == 35
}

test "grit during a sweep isn't taken for the stalling power" {
  var room = ten_degree_room([[0, 1]], new_fans(2))
  while room.driver.calibrating() is none { room.step(2s) }
  fan = room.driver.calibrating() else panic("a fan is being calibrated")
  room.run_for(1m, tick: 2s)
  room.rig.fans[fan].kicks_to_free = 1
  room.finish_calibration()
  expect room.driver.profile(fan).stall == 35
}

test "with no safe power on its data sheet, only a fan that can be measured ever slows down" {
  var room = ten_degree_room([[0, 1], [2]], new_fans(3), [Model { name: "unknown" }])
  room.degrees.fill(10)
  while room.now < 1h {
    room.step(2s)
    expect room.powers()[2] == 255
  }

  expect room.powers() == [43, 43, 255]
}

// A generated run found this. The fan was left at full power for good, with no way to kick it.
test "grit that stops a fan again just after its restart isn't taken for the stalling power" {
  var room = ten_degree_room([[0, 1]], new_fans(2))
  while room.driver.calibrating() is none { room.step(2s) }
  fan = room.driver.calibrating() else panic("a fan is being calibrated")
  while room.powers()[fan] == 255 { room.step(2s) }
  for _ in 0..2 {
    room.rig.fans[fan].kicks_to_free = 1
    room.run_for(8s, tick: 2s)
  }

  room.run_for(1h, tick: 2s)
  expect room.driver.profile(fan).stall == 35
  expect room.faults().is_empty()
}

test "a fan stays above the power that stopped it, even if its calibration is then cut short" {
  var room = ten_degree_room([[0, 1]], List.filled(2, Fan { wear: 80.0 }))
  for fan in 0..2 { room.driver.restore(fan, Profile { stall: 100 }) }
  room.degrees[0] = 25
  room.run_for(1m, tick: 2s)
  run_until_at_rest(edit room)
  fan = room.driver.calibrating() else panic("a fan is being calibrated")
  room.degrees[0] = none
  room.run_for(20s, tick: 2s)
  room.degrees[0] = 10
  room.step(2s)
  expect room.driver.profile(fan).stall == 100 and room.powers()[fan] == 117 + 8
}

test "a stopped fan whose counter turns to noise isn't left stopped" {
  var room = pair_with_one_stopped()
  stopped = room.driver.calibrating() else panic("a fan is being calibrated")
  room.rig.fans[stopped].counter += 30_000
  room.step(2s)
  expect room.driver.calibrating() != stopped and room.powers()[stopped] == 255
}

test "a curve keeps no point at which the fan now stalls" {
  var room = ten_degree_room([[0, 1]], new_fans(2)).calibrated()
  room.rig.fans[0].wear = 17.0
  room.recalibrate()
  expect room.driver.profile(0).stall == 53 and room.driver.profile(0).curve.lowest_point() == 4
}

// Runs a pair of idle fans, and counts fan 0's calibrations.
fn calibrations_in(edit room: Room, time: Duration) -> Int {
  var count = 0
  room.degrees[0] = 20
  while room.now < time {
    before = room.driver.calibrating()
    room.step(1s)
    if room.driver.calibrating() == 0 and before != 0 { count += 1 }
  }

  count
}

test "a sound fan that's heavy or slow isn't calibrated over and over" {
  heavy = Fan { top_rpm: 9819.0, lag_seconds: 29.0, friction: 43.0, sticking: 93.0 }
  slow = Fan { top_rpm: 1104.0, lag_seconds: 5.0, friction: 49.0, sticking: 65.0 }
  var room = pair_safe_at_120(each(heavy, slow))
  expect calibrations_in(edit room, 24h) == 1
}

// A generated run found this. The lowest point of its curve is where it has almost stuck.
test "a fan that idles just above a bend in its curve isn't calibrated over and over" {
  fan = Fan {
    top_rpm: 2000.0,
    lag_seconds: 1.0,
    friction: 23.0,
    sticking: 33.4,
    pulses_per_turn: 1,
  }

  var room = pair_safe_at_120(fan, min_rpm: 50)
  expect calibrations_in(edit room, 24h) == 1
}

type Degrees = Int where 20 <= it <= 28

test "any sound fan's curve is true, and it's then left alone at any load" (
  make: Make,
  degrees: Degrees,
) {
  set_time_limit(120s)
  var room = pair_safe_at_120(make.in_still_air(), make.min_rpm)
  expect calibrations_in(edit room, 3h) == 1

  // A rotor that's about to stick is left out, since the least drag then counts for much.
  for point, rpm in room.driver.profile(0).curve.rpm {
    var twin = Fan { ..make.in_still_air(), lag_seconds: 2.0, rpm: F64(make.top_rpm) }
    twin.set_power(17 * point)
    twin.advance(5m)
    if rpm > 0 and twin.rpm > 200.0 { expect (F64(rpm) - twin.rpm).abs() <= 0.04 * twin.top_rpm }
  }

  room.degrees[0] = degrees
  for _ in 0..1800 {
    room.step(2s)
    expect room.driver.calibrating() is none
  }
}

fn drop_pulses(edit room: Room, time: Duration) {
  room.rig.fans[0].is_tachometer_cut = true
  room.run_for(time, tick: 2s)
  room.rig.fans[0].is_tachometer_cut = false
}

// Returns a pair of measured fans, just as fan 0's next calibration begins.
fn being_calibrated_again() -> Room {
  var room = ten_degree_room([[0, 1]], new_fans(2)).calibrated()
  room.driver.restore(0, room.driver.profile(0))
  while room.driver.calibrating() != 0 { room.step(2s) }
  room
}

test "a tachometer that drops out twice leaves no false stalling power" {
  var room = being_calibrated_again()
  for _ in 0..2 {
    room.run_for(1m, tick: 2s)
    drop_pulses(edit room, 4s)
  }

  room.run_for(3h, tick: 2s)
  expect room.driver.profile(0).stall == 35
}

type Pause = Int where 0 <= it <= 600
type Outage = Int where 2 <= it <= 300

// Each comes after a pause, and either stops the rotor or only loses its pulses.
test "no passing stop leaves a stalling power at which the fan runs well" (
  stops: [(Pause, Outage, Bool); 3],
) {
  set_time_limit(120s)
  var room = being_calibrated_again(), powers_in_stops = List<Set<Int>>()
  for (pause, outage, is_seized) in stops {
    room.run_for(pause * 1s, tick: 2s)
    room.rig.fans[0].is_seized = is_seized
    var powers = Set.of([room.powers()[0]])
    for _ in 0..outage / 2 {
      drop_pulses(edit room, 2s)
      powers.add(room.powers()[0])
    }

    powers_in_stops.push(powers)
    room.rig.fans[0].is_seized = false
  }

  room.run_for(3h, tick: 2s)
  stall = room.driver.profile(0).stall else panic("it was measured before")

  // A fan that stops at one power in both searches can't be told from one that stalls there.
  expect 35 <= stall <= 45 or powers_in_stops.count(powers => powers.has(stall)) >= 2
}
