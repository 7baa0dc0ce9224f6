const narrow = Model { name: "test", counter_bits: 8, max_rpm: 6000 }

fn started_at(model: Model, count: u32) -> Tachometer {
  var tachometer = Tachometer()
  expect tachometer.observe(model, count, 0s) == :pending
  tachometer
}

test "a speed is given once a window has passed" {
  var tachometer = started_at(narrow, 0)
  expect tachometer.observe(narrow, 100, 1s) == :pending
  expect tachometer.observe(narrow, 200, 1s) == :speed(3000)
  expect tachometer.observe(narrow, 200, 1s) == :pending
  expect tachometer.observe(narrow, 200, 1s) == :speed(0)
}

test "a window may hold more pulses than the counter does" {
  var tachometer = started_at(narrow, 250)
  expect tachometer.observe(narrow, 194, 1s) == :pending
  expect tachometer.observe(narrow, 138, 1s) == :speed(6000)
}

test "a steady fan reads true, wherever its counter starts" (start: u32, rpm: u16, noise: u32) {
  bits = each(8, 12, 16, 24, 32)
  model = Model { name: "test", counter_bits: bits, max_rpm: 65_535 }
  range = 1 << bits

  // The counter starts just short of a wrap, and the register's other bits hold anything.
  first = range - 1 - Int(start) % 200
  var tachometer = started_at(model, u32(first)), speeds = 0
  for tick in 1..=200 {
    total = first + Int(rpm) * 2 * tick / 600
    register = u32.wrap(total % range + Int(noise) % 256 * tick * range)
    sample = tachometer.observe(model, register, 100ms)
    if sample is :speed(measured) {
      expect (measured - Int(rpm)).abs() <= 15
      speeds += 1
    }
  }

  // Just below 65,535 rpm, a window that catches an extra pulse doesn't fit in an Rpm.
  expect speeds == 10 or rpm > 65_520
}

test "no speed is given if the counter could have gone all the way around" {
  expect longest_gap(narrow) == 1275ms

  var tachometer = started_at(narrow, 0)
  expect tachometer.observe(narrow, 255, 1275ms) == :pending
  expect tachometer.observe(narrow, 255, each(1276ms, 1000h, -1ms)) == :lost
  expect tachometer.observe(narrow, 49, 1s) == :pending
  expect tachometer.observe(narrow, 99, 1s) == :speed(1500)
}

test "a counter that's reset doesn't pass for a fast fan" {
  model = Model { name: "test" }
  var tachometer = started_at(model, 30_000)
  expect tachometer.observe(model, 0, 2s) == :lost
}

test "a bus that returns noise gives no speeds" {
  model = Model { name: "test", counter_bits: 32 }
  var tachometer = started_at(model, 0)
  for tick in 1..1000 {
    expect tachometer.observe(model, u32.wrap(tick * 4_000_000_000), 1ms) == :lost
  }
}
