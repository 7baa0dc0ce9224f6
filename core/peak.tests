// Ticks each second.
fn Peak.hold(edit self, temperature: Millicelsius?, time: Duration) {
  for _ in 0..time / 1s { @note_tick(temperature, 1s) }
}

test "a spell of under ten minutes never counts, wherever it falls" {
  var peak = Peak()
  peak.hold(24_000, 15m + each(0..300) * 1s)
  peak.hold(33_000, 10m - 1s)
  peak.hold(24_000, 15m)
  expect peak.temperature() == 24_000
}

test "a spell of twenty minutes is kept for 24 hours from its end, but not for 25 from its start" {
  var peak = Peak()
  peak.hold(24_000, each(0..40) * 31s)
  peak.hold(33_000, 20m)
  expect peak.temperature() == 33_000
  for _ in 0..24 * 60 { peak.note_tick(24_000, 1m) }
  expect peak.temperature() == 33_000
  peak.hold(24_000, 40m)
  expect peak.temperature() == 24_000
}

test "a loss of temperature only breaks a spell once it has lasted ten minutes" {
  (loss, expected): (Duration, Millicelsius?) = each((1s, 33_000), (10m - 1s, 33_000), (10m, none))
  var peak = Peak()
  for _ in 0..6 {
    peak.hold(33_000, 9m)
    peak.hold(none, loss)
  }

  expect peak.temperature() == expected
}

test "a temperature at every other tick counts for half the time" {
  (time, expected): (Duration, Millicelsius?) = each((19m, none), (40m, 33_000))
  var peak = Peak()
  for second in 0..time / 1s {
    peak.note_tick(if second % 2 == 0 { 33_000 } else { none }, 1s)
  }

  expect peak.temperature() == expected
}

test "a spell that losses draw out is kept for 24 hours from its end" {
  var peak = Peak()
  peak.hold(33_000, 21m)
  for _ in 0..20 {
    peak.hold(none, 9m)
    peak.hold(33_000, 1s)
  }

  peak.hold(24_000, 24h)
  expect peak.temperature() == 33_000
}

test "a loss goes on until a late tick ends it" {
  var peak = Peak()
  peak.hold(33_000, 9m)
  peak.hold(none, 1s)
  peak.note_tick(33_000, 10m)
  peak.hold(33_000, 9m)
  expect peak.temperature() is none
}

test "a late tick forgets what's over a day old, and makes no spell of one hot reading" {
  var peak = Peak()
  peak.hold(30_000, 20m)
  peak.hold(24_000, 10m)
  peak.note_tick(40_000, each(25h, 1_000_000h))
  peak.hold(24_000, 10m)
  expect peak.temperature() == 24_000
}

// `gap` is the time since the tick before.
type Tick { at: Duration, gap: Duration, temperature: Millicelsius? }

// The lowest temperature in the spell of this length that ends at the last tick, if there's one.
fn lowest_in_spell(ticks: [Tick], length: Duration) -> Millicelsius? {
  var lowest = try (try ticks.last()).temperature, counted = 0s, loss = 0s
  for _, tick in reverse ticks {
    if tick.temperature is some(temperature) {
      lowest = min(lowest, temperature)
      if counted >= length { return lowest }
      counted += tick.gap
      loss = 0s
    } else {
      loss += tick.gap
      if loss >= 10m { return none }
    }
  }

  none
}

// The highest temperature of any spell of this length that ended at or after `since`.
fn highest_held(ticks: [Tick], length: Duration, since: Duration) -> Millicelsius? {
  var held = List<Millicelsius>()
  for last, tick in ticks {
    if tick.at >= since and lowest_in_spell(ticks[..=last], length) is some(lowest) {
      held.push(lowest)
    }
  }

  held.max()
}

type Degrees = Int where 20 <= it <= 25
type Ticks = Int where 1 <= it <= 25
type Seconds = Int where 20 <= it <= 90

type Step =
  | hold(Degrees, Ticks, Seconds)
  // The same, but a reading is missed before each of those ticks.
  | patchy(Degrees, Ticks, Seconds)
  | lose_sensor(Ticks, Seconds)
  | wait_half_a_day

// Each tick's temperature, and the time since the one before.
fn ticks_in(step: Step) -> List<(Millicelsius?, Duration)> {
  var ticks = List<(Millicelsius?, Duration)>()
  match step {
    :hold(degrees, count, seconds) | :patchy(degrees, count, seconds) => for _ in 0..count {
      if step is :patchy(_, _, _) { ticks.push((none, 1s)) }
      ticks.push((degrees * 1000, seconds * 1s))
    }
    :lose_sensor(count, seconds) => ticks.grow_by(count, (none, seconds * 1s))
    :wait_half_a_day => ticks.push((none, 12h))
  }

  ticks
}

test "any peak is as its whole history says" (steps: [Step; 16]) {
  var peak = Peak(), ticks = List<Tick>(), now = 0s
  for step in steps {
    for (temperature, gap) in ticks_in(step) {
      now += gap
      peak.note_tick(temperature, gap)
      ticks.push(Tick { at: now, gap, temperature })
    }

    found = peak.temperature() else 0
    expect found >= (highest_held(ticks, 20m, now - 24h) else 0)
    expect found <= (highest_held(ticks, 10m, now - 25h) else 0)
  }
}
