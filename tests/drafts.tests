// Sound fans in a draft that's faster than their least speed.

import fans { Driver, Model, Power, Profile }
import fans/simulator { Fan }
import ./makes { Draft, Make, speed_of, starts_at }
import ./room { Room, day, default_zone, f120_safe_at_120, pair_safe_at_120 }

fn set_draft(edit room: Room, rpm: F64) {
  for edit fan in room.rig.fans { fan.draft_rpm = rpm }
}

// In still air, these fans stall at 35.
fn expect_no_false_stall(room: Room) {
  for fan in 0..2 { expect 35 <= (room.driver.profile(fan).stall else 35) <= 55 }
}

test "fans that turn each other get no false stalling power, and order nothing" {
  set_time_limit(120s)
  var room = pair_safe_at_120(Fan {})
  while room.now < 9 * day {
    room.degrees[0] = if room.now < 2h { 27 } else { 21 }
    for fan in 0..2 {
      room.rig.fans[fan].draft_rpm = 0.08 * room.rig.fans[1 - fan].rpm
    }

    room.run_faultless_for(1s)
    if room.now == 1h { expect_no_false_stall(room) }
  }
}

test "fans whose draft ends get no false stalling power, and order nothing" {
  set_time_limit(120s)
  var room = pair_safe_at_120(Fan { draft_rpm: each(160.0, 400.0) })
  room.degrees[0] = 22
  room.run_faultless_until(1h)
  expect_no_false_stall(room)
  expect room.powers().all(power => power > 35)
  room.run_faultless_until(2h)
  set_draft(edit room, 0.0)
  room.run_faultless_until(9 * day)

  // The next calibration was in still air.
  expect room.driver.profile(0).stall == 35 and room.driver.profile(0).start == 61
}

test "a fan in a draft is calibrated once, and its curve is learned" {
  set_time_limit(120s)
  var room = pair_safe_at_120(Fan { draft_rpm: 400.0 }), calibrations = [0, 0]
  while room.now < 6 * day {
    before = room.driver.calibrating()
    room.step(1s)
    if room.driver.calibrating() is some(fan) and before != fan { calibrations[fan] += 1 }
  }

  expect calibrations == [1, 1]
  expect room.driver.profile(0).stall is none and room.powers() == [120, 120]
  for fan in 0..2 {
    expect 3920 <= room.driver.profile(fan).curve.top_rpm() <= 4080
  }

  expect "{room.driver.report()}" == "Nothing to bring."
}

test "thresholds from still air stand when a draft comes" {
  set_time_limit(120s)
  var room = pair_safe_at_120(Fan {})
  room.run_faultless_until(2h)
  set_draft(edit room, 400.0)
  room.run_faultless_until(9 * day)
  for fan in 0..2 {
    expect room.driver.profile(fan).stall == 35 and room.driver.profile(fan).start == 61
  }
}

test "a bearing that its starting power showed to stick stays listed when a draft comes" {
  var room = pair_safe_at_120(Fan {})
  room.run_until(1h)
  room.rig.fans[1].sticking = 85.0
  room.recalibrate()
  set_draft(edit room, each(160.0, 400.0))
  room.recalibrate()
  expect room.faults() == [:worn]
}

test "a bearing that wears in a draft is ordered, and its old stalling power doesn't stand" {
  var room = pair_safe_at_120(Fan {})
  room.run_until(1h)
  set_draft(edit room, each(160.0, 400.0))
  room.rig.fans[0].wear = 25.0
  room.recalibrate()

  // In still air it would now stall at 61.
  expect room.driver.profile(0).stall is some(stall) and 61 <= stall <= 85
  set_draft(edit room, 0.0)
  room.degrees[0] = 20
  room.run_for(1m)
  expect room.rig.fans[0].rpm > 200.0 and room.faults() == [:worn]
}

test "a stalling power keeps up with gradual wear in a draft" {
  set_time_limit(120s)
  var room = pair_safe_at_120(Fan {})
  room.run_until(1h)
  set_draft(edit room, 400.0)
  for wear in 1..=25 {
    room.rig.fans[0].wear = F64(wear)
    room.recalibrate()
    expect (room.driver.profile(0).stall else 0) + 3 >= 35 + wear
  }
}

test "a worn fan's thresholds stand in a draft if its wear was measured in still air" {
  var room = pair_safe_at_120(Fan {})
  room.run_until(1h)
  room.rig.fans[0].wear = each(5.0, 15.0, 25.0, 40.0)
  room.recalibrate()
  before = room.driver.profile(0)
  set_draft(edit room, 400.0)
  room.recalibrate()
  after = room.driver.profile(0)
  expect (after.stall, after.start, after.condition)
    == (before.stall, before.start, before.condition)
}

test "a bearing that frees itself is cleared, even if the fan is then slow enough for a draft" {
  var room = pair_safe_at_120(Fan {})
  room.run_until(1h)
  room.rig.fans[0].wear = 8.0
  room.recalibrate()
  expect room.faults() == [:worn]
  room.rig.fans[0].wear = 0.0
  for _ in 0..2 {
    room.recalibrate()
    expect room.faults().is_empty()
  }
}

test "a draft that turns a fan faster than its curve says doesn't bring on a calibration" {
  var room = pair_safe_at_120(Fan { top_rpm: 12_000.0, friction: 14.0 })
  room.degrees[0] = 20
  room.run_until(1h)
  room.rig.fans[0].draft_rpm = 1200.0
  while room.now < 3h {
    room.step(1s)
    expect room.driver.calibrating() is none
  }
}

// Runs until fan 0 has had its next calibration, and is back in service.
fn run_past_calibration(edit room: Room) {
  while room.driver.calibrating() != 0 { room.step(1s) }
  while room.driver.calibrating() == 0 { room.step(1s) }
}

fn calibrate_first(edit room: Room) {
  run_past_calibration(edit room)
  expect room.faults().is_empty()
}

fn calibrate_first_again(edit room: Room) {
  room.driver.restore(0, room.driver.profile(0))
  calibrate_first(edit room)
}

// Whether a stalling power is high enough for the fan in still air. Even there, one is measured up
// to a step too low, and a step more for each 3 seconds of lag.
fn is_high_enough(stall: Int, make: Make, wear: F64 = 0.0) -> Bool {
  var twin = Fan { ..make.in_still_air(), lag_seconds: 2.0, rpm: F64(make.top_rpm), wear }
  twin.set_power(min(stall + 1 + make.lag / 3 + 1, 255))
  twin.advance(10m)
  twin.rpm >= F64(make.min_rpm)
}

fn stalls_at(make: Make, power: Power) -> Bool {
  var twin = Fan { ..make.in_still_air(), lag_seconds: 2.0, rpm: F64(make.top_rpm) }
  twin.set_power(power)
  twin.advance(10m)
  twin.rpm == 0.0
}

test "no steady draft lowers a stalling power, spoils a curve or orders a part" (
  make: Make,
  draft: Draft,
) {
  set_time_limit(120s)
  expect_no_harm_from(draft, make)
}

// That test found this. In still air the fan is measured at power 51, though it stalls at 56.
test "a slow draft, in which a heavy fan's searches never agree, does no harm" {
  make = Make {
    top_rpm: 2000,
    lag: 28,
    friction: 45,
    extra_at_rest: 593,
    pulses_per_turn: 1,
    min_rpm: 50,
  }

  expect_no_harm_from(11, make)
}

// Each figure is judged by what the same fan does in still air.
fn expect_no_harm_from(draft: Draft, make: Make) {
  draft_rpm = speed_of(draft, make)
  hides_stall = draft_rpm >= F64(make.min_rpm + 30)
  var still = pair_safe_at_120(make.in_still_air(), make.min_rpm)
  var drafty = pair_safe_at_120(Fan { ..make.in_still_air(), draft_rpm }, make.min_rpm)
  calibrate_first(edit still)
  calibrate_first(edit drafty)
  truth = still.driver.profile(0)
  learned = drafty.driver.profile(0)
  expect truth.stall is some(stall) and is_high_enough(stall, make)
  expect is_high_enough(learned.stall else 255, make)
  for point in 0..16 {
    (rpm, true_rpm) = (F64(learned.curve.rpm[point]), F64(truth.curve.rpm[point]))
    noise = F64(make.top_rpm) / 50.0 + 30.0 / F64(make.pulses_per_turn)

    // A heavy fan can be measured on its way to a stall in one run, and not in another.
    if rpm == 0.0 {
      is_hidden = true_rpm < max(draft_rpm, F64(make.min_rpm)) + 2.0 * noise
      expect is_hidden
        or (17 * point <= (learned.stall else 0) <= (truth.stall else 0) + 2)
        or stalls_at(make, 17 * point)
    } else if true_rpm == 0.0 {
      expect rpm > draft_rpm + 30.0 or not hides_stall
    } else {
      expect (rpm - true_rpm).abs() <= noise
    }
  }

  // The draft moves to the other room.
  set_draft(edit drafty, 0.0)
  drafty.degrees[0] = 20
  drafty.run_faultless_for(1h)
  calibrate_first_again(edit drafty)
  set_draft(edit still, draft_rpm)
  calibrate_first_again(edit still)

  // Where the fan still stops, its thresholds are measured again.
  if hides_stall {
    expect still.driver.profile(0).stall == truth.stall
    expect still.driver.profile(0).start == truth.start
  }
}

// Calibrates fan 0 of a new pair, in a draft that blows between two times. With no draft, that fan
// is stopped from about 10 minutes to 15.
fn first_profile(edit room: Room, rpm: F64, from: Duration, until: Duration) -> Profile {
  while room.driver.profile(0).curve.top_rpm() == 0 {
    set_draft(edit room, if from <= room.now < until { rpm } else { 0.0 })
    room.step(1s)
  }

  set_draft(edit room, 0.0)
  room.driver.profile(0)
}

test "a draft that ends during a calibration leaves no false stalling power" {
  set_time_limit(120s)
  (from, rpm) = each((0s, 160.0), (0s, 400.0), (9m, 160.0))
  var room = pair_safe_at_120(Fan {})
  profile = first_profile(edit room, rpm, from, each(30..100) * 8s)
  expect (profile.stall else 35) == 35
}

test "a draft that begins in a calibration isn't taken for a start, and orders no bearing later" {
  set_time_limit(120s)
  (rpm, length) = each((60.0, 1h), (400.0, 1h), (400.0, 5s))
  from = each(36..50) * 20s
  var room = pair_safe_at_120(Fan {})
  expect (first_profile(edit room, rpm, from, from + length).start else 61) == 61
  calibrate_first_again(edit room)
  expect room.driver.profile(0).start == 61
}

test "gusts give no false thresholds" {
  set_time_limit(120s)
  (rpm, gust, lull) = (each(160.0, 400.0), each(10, 60), each(10, 50, 80))
  var room = pair_safe_at_120(Fan {})
  for second in 0..3600 {
    set_draft(edit room, if second % (gust + lull) < gust { rpm } else { 0.0 })
    room.step(1s)
  }

  expect_no_false_stall(room)
  for fan in 0..2 { expect (room.driver.profile(fan).start else 61) == 61 }
}

// A generated run found this. The fan stalls at 21, and its windows give 60 or 90 rpm in the draft.
test "a draft that only just keeps a heavy fan above its least speed gives no false threshold" {
  fan = Fan {
    top_rpm: 5740.0,
    lag_seconds: 17.0,
    friction: 18.0,
    sticking: 75.8,
    pulses_per_turn: 1,
  }

  var room = pair_safe_at_120(Fan { ..fan, draft_rpm: 86.1 }, min_rpm: 61)
  calibrate_first(edit room)
  expect (room.driver.profile(0).stall else 21) >= 21
    and not room.driver.profile(0).curve.covers(17)
}

// A generated run found this too. The draft is too slow to count, but most windows give 300 rpm.
test "a draft that's just below a high least speed gives no false threshold" {
  fan = Fan {
    top_rpm: 2001.0,
    lag_seconds: 6.0,
    friction: 46.0,
    sticking: 51.0,
    pulses_per_turn: 1,
  }

  var room = pair_safe_at_120(Fan { ..fan, draft_rpm: 297.0 }, min_rpm: 299)
  room.run_faultless_until(2h)
  expect (room.driver.profile(0).stall else 63) >= 62
}

type Wear = Int where 0 <= it <= 40

// A change of 3 steps counts, and reading it from the end of a curve can lose 2.
test "no draft hides how far wear has raised a stalling power" (
  make: Make,
  draft: Draft,
  wear: Wear,
) {
  set_time_limit(120s)
  var room = pair_safe_at_120(make.in_still_air(), make.min_rpm)
  calibrate_first(edit room)
  set_draft(edit room, speed_of(draft, make))
  room.rig.fans[0].wear = F64(wear)
  room.driver.restore(0, room.driver.profile(0))
  run_past_calibration(edit room)
  expect room.driver.profile(0).stall is some(stall) and is_high_enough(stall + 5, make, F64(wear))
}

// That test found these. A heavy fan passes its new stalling power in the sweep, and then seems to
// stall at its old one.
test "a draft that hovers at the least speed doesn't hide a worn fan's stalling power" {
  (fan, min_rpm, draft_rpm, wear, stall) = each(
    (
      Fan {
        top_rpm: 3272.0,
        lag_seconds: 27.0,
        friction: 46.0,
        sticking: 73.5,
        pulses_per_turn: 3,
      },
      50,
      49.08,
      19.0,
      70,
    ),
    (
      Fan {
        top_rpm: 9017.0,
        lag_seconds: 20.0,
        friction: 16.0,
        sticking: 29.4,
        pulses_per_turn: 1,
      },
      181,
      207.39,
      13.0,
      31,
    ),
  )

  var room = pair_safe_at_120(fan, min_rpm)
  calibrate_first(edit room)
  set_draft(edit room, draft_rpm)
  room.rig.fans[0].wear = wear
  room.driver.restore(0, room.driver.profile(0))
  run_past_calibration(edit room)
  expect (room.driver.profile(0).stall else 0) >= stall
}

type Seconds = Int where 0 <= it <= 600

// The draft begins and ends this long before a calibration in still air would have ended. Without
// one of those times, it's there from the start, or stays to the end.
test "no draft that begins or ends gives any fan a false threshold" (
  make: Make,
  draft: Draft,
  begins: Seconds?,
  ends: Seconds?,
) {
  set_time_limit(120s)
  var still = pair_safe_at_120(make.in_still_air(), make.min_rpm), room = copy still
  calibrate_first(edit still)
  from = if begins is some(seconds) { still.now - seconds * 1s } else { 0s }
  until = if ends is some(seconds) { still.now - seconds * 1s } else { day }
  profile = first_profile(edit room, speed_of(draft, make), min(from, until), max(from, until))
  expect is_high_enough(profile.stall else 255, make)
  if profile.start is some(start) {
    expect starts_at(make, start) and not starts_at(make, start - 5)
  }

  room.degrees[0] = 20
  room.run_faultless_for(1h)
  calibrate_first_again(edit room)
}

// That test found this. With one pulse a turn, two blocks can agree while the fan is speeding up.
test "a heavy fan with few pulses isn't called clogged" {
  fan = Fan {
    top_rpm: 2001.0,
    lag_seconds: 30.0,
    friction: 44.0,
    sticking: 104.0,
    pulses_per_turn: 1,
  }

  var still = pair_safe_at_120(fan, min_rpm: 50), room = copy still
  calibrate_first(edit still)
  _ = first_profile(edit room, 12.006, 0s, still.now - 6s)
  room.degrees[0] = 20
  room.run_faultless_for(1h)
  calibrate_first_again(edit room)
}

// The draft holds the fan at 850 rpm at power 34, and ends during the next step of the sweep.
test "a draft that ends during a calibration doesn't leave its speed in the curve" {
  simulated: List<Fan> = [Fan { top_rpm: 9000.0 }, Fan {}]
  var room = Room([default_zone(2)], simulated, [f120_safe_at_120], degrees: 22), calibrations = 0
  lull = each(450s, 460s)
  while room.now < day {
    room.rig.fans[0].draft_rpm = if lull <= room.now < lull + 15m { 0.0 } else { 850.0 }
    before = room.driver.calibrating()
    room.step(1s)
    if room.driver.calibrating() == 0 and before != 0 { calibrations += 1 }
  }

  // Its motor gives about 310 rpm there.
  profile = room.driver.profile(0)
  expect 295 <= profile.curve.rpm_at(34) <= 325 and profile.first_curve == profile.curve
  expect calibrations == 1
}

// What happens soon after a draft has begun to hold a fan up.
type Upset = draft_ends | draft_changes | room_gets_hot

type StrongDraft = Int where 60 <= it <= 100
type Delay = Int where 0 <= it <= 90

// A draft that's within the bend of the curve, 3% of the top speed, can't be told from the motor.
test "no draft leaves its speed in a curve, however the calibration ends" (
  make: Make,
  draft: StrongDraft,
  delay: Delay,
  other: Draft,
) {
  set_time_limit(120s)
  var still = pair_safe_at_120(make.in_still_air(), make.min_rpm)
  if each(false, true) {
    calibrate_first(edit still)
    still.driver.restore(0, still.driver.profile(0))
  }

  while still.driver.calibrating() != 0 { still.step(1s) }
  var room = copy still
  run_past_calibration(edit still)

  draft_rpm = speed_of(draft, make)
  room.rig.fans[0].draft_rpm = draft_rpm
  while room.driver.calibrating() == 0 and room.rig.fans[0].rpm > draft_rpm { room.step(1s) }
  upset_at = room.now + delay * 1s
  while room.driver.calibrating() == 0 and room.now < upset_at { room.step(1s) }
  match each(Upset.all) {
    :draft_ends => room.rig.fans[0].draft_rpm = 0.0
    :draft_changes => room.rig.fans[0].draft_rpm = speed_of(other, make)
    :room_gets_hot => room.degrees[0] = 40
  }

  while room.driver.calibrating() == 0 { room.step(1s) }
  truth = still.driver.profile(0).curve
  for point, rpm in room.driver.profile(0).curve.rpm {
    expect rpm <= truth.rpm_at(17 * point) + make.top_rpm * 3 / 100 + 60
  }
}
