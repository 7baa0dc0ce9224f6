// A fan that reaches each speed at once, and has 15 rpm for each step of power.
data Ideal { stall: Int, start: Int, is_turning: Bool = true }

fn Ideal.speed_at(edit self, power: Power) -> Motion {
  @is_turning = if @is_turning { power > @stall } else { power >= @start }
  if @is_turning { :turning(200 + 15 * power) } else { :still }
}

fn measured(take fan: Ideal, lowest: Power) -> Calibration {
  var calibration = Calibration(lowest)
  for _ in 0..5000 {
    expect calibration.power
      >= max(lowest, calibration.suspected_stall() else calibration.stall else 0)
    calibration.observe(fan.speed_at(calibration.power))
    if calibration.is_done() { return calibration }
  }

  panic("the calibration didn't end")
}

test "both thresholds are found exactly" {
  stall = each(0..254)
  start = min(stall + each(1, 25), 254)
  calibration = measured(Ideal { stall, start }, 0)
  expect calibration.stall == stall and calibration.start == start
  for point in 0..=top_point {
    expect calibration.curve.rpm[point] == if 17 * point > stall { 200 + 255 * point } else { 0 }
  }
}

test "a stalling power that has risen is found" {
  stall = each(35, 36, 50, 51, 90)
  calibration = measured(Ideal { stall, start: 120 }, 35)
  expect calibration.stall == stall and calibration.start == 120
}

test "a fan that still turns at its old stalling power is taken no lower" {
  calibration = measured(Ideal { stall: 20, start: 50 }, 35)
  expect calibration.stall == 35 and calibration.start is none
}

test "a fan that turns with no power has its whole curve measured" {
  calibration = measured(Ideal { stall: -1, start: 0 }, 0)
  expect calibration.stall == 0 and calibration.curve.lowest_point() == 0
}

test "a fan that won't restart yields its curve and no thresholds" {
  calibration = measured(Ideal { stall: 60, start: 256 }, 0)
  expect calibration.stall is none and calibration.curve.lowest_point() == 4
}

test "a fan that only a kick restarts is taken to be jammed" {
  calibration = measured(Ideal { stall: each(60, 254), start: 255 }, 0)
  expect calibration.stall is none and calibration.start is none
}

test "a fan has a minute to come to rest, at a new stalling power or at the old one" {
  lowest = each(0, 35)
  (coasting_windows, start) = each((30, some(61)), (32, none))
  var fan = Ideal { stall: 35, start: 61 }, calibration = Calibration(lowest), windows_at_stall = 0
  while not calibration.is_done() {
    windows_at_stall = if calibration.power == 35 { windows_at_stall + 1 } else { 0 }
    motion = fan.speed_at(calibration.power)
    calibration.observe(
      if 0 < windows_at_stall <= coasting_windows { :creeping(30) } else { motion }
    )
  }

  expect calibration.stall == 35 and calibration.start == start
}

test "a fan that never settles is still measured" {
  var calibration = Calibration(0)
  for window in 0..64 { calibration.observe(:turning(3000 + 100 * window)) }
  expect calibration.curve.top_rpm() == 9150
}

test "a fan whose speed only ever swings is given up on after an hour" {
  var calibration = Calibration(0)
  for window in 0..1800 {
    // It leaps up once, and then seems to be closing in and coasting by turns.
    rpm = if window < 4 { 1000 } else if window / 4 % 2 == 1 { 5000 } else { 4000 }
    calibration.observe(:turning(rpm))
    expect not calibration.is_done()
  }

  calibration.observe(:turning(4000))
  expect calibration.is_done() and calibration.curve == Curve {}
}

test "whatever the fan does, it isn't set below a stalling power" (
  lowest: Power,
  motions: [Motion],
) {
  var calibration = Calibration(lowest)
  stopped_windows = each(1, 40)
  for motion in motions {
    for _ in 0..(if motion.is_stalled() { stopped_windows } else { 40 }) {
      calibration.observe(motion)
      expect calibration.power
        >= max(lowest, calibration.suspected_stall() else calibration.stall else 0)
    }
  }
}

// Follows a calibration of this fan until it asks for a power.
fn swept_to(power: Power) -> Calibration {
  var fan = Ideal { stall: 10, start: 40 }, calibration = Calibration(0)
  while calibration.power > power { calibration.observe(fan.speed_at(calibration.power)) }
  calibration
}

fn Calibration.dwell_at(edit self, motion: Motion) {
  power = @power
  while @power == power and not @is_done() { @observe(motion) }
}

test "a slow speed is left out if it's above the line of the curve, and so are those below it" {
  // The line gives 965 rpm at power 51.
  (rpm, expected) = each((995, [0, 700, 995]), (996, [0, 0, 0]))
  var calibration = swept_to(51)
  calibration.dwell_at(:slow(rpm))
  calibration.dwell_at(:slow(700))
  expect calibration.power == 17 and calibration.curve.rpm[1..4].map(it => Int(it)) == expected
}

test "no curve is kept from a fan whose motor has died under it" {
  var calibration = swept_to(102)
  while not calibration.is_done() { calibration.observe(:slow(400)) }
  expect calibration.curve == Curve {} and not calibration.is_in_draft
}

test "a stall that has been found once is suspected all through its repeat" {
  var fan = Ideal { stall: 35, start: 61 }, calibration = Calibration(0), has_stopped = false
  while not calibration.is_done() {
    if calibration.suspected_stall() is not none { has_stopped = true }
    if has_stopped { expect calibration.suspected_stall() == 35 }
    calibration.observe(fan.speed_at(calibration.power))
  }
}
