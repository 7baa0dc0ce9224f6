// Ticks each second.
fn Peak.hold(edit self, temperature: Millicelsius?, time: Duration) {
  for _ in 0..time / 1s { @note_tick(temperature, 1s) }
}

test "a spell of under ten minutes never counts, wherever it falls" {
  var peak = Peak()
  peak.hold(24_000, 15m + each(0..300) * 1s)
  peak.hold(33_000, 10m - 1s)
  peak.hold(24_000, 15m)
  expect peak.temperature() == 24_000
}

test "one of twenty minutes is kept for 24 hours from its end, but not for 25 from its start" {
  var peak = Peak()
  peak.hold(24_000, each(0..40) * 31s)
  peak.hold(33_000, 20m)
  expect peak.temperature() == 33_000
  for _ in 0..24 * 60 { peak.note_tick(24_000, 1m) }
  expect peak.temperature() == 33_000
  peak.hold(24_000, 40m)
  expect peak.temperature() == 24_000
}

test "a tick without a temperature breaks a spell" {
  var peak = Peak()
  for _ in 0..6 {
    peak.hold(33_000, 9m)
    peak.hold(none, 1s)
  }

  expect peak.temperature() is none
}

test "a late tick forgets what's over a day old, and makes no spell of one hot reading" {
  var peak = Peak()
  peak.hold(30_000, 20m)
  peak.hold(24_000, 10m)
  peak.note_tick(40_000, each(25h, 1_000_000h))
  peak.hold(24_000, 10m)
  expect peak.temperature() == 24_000
}

type Tick { at: Duration, temperature: Millicelsius? }

// The highest temperature of any spell of this length that ended at or after `since`.
fn highest_held(ticks: [Tick], length: Duration, since: Duration) -> Millicelsius? {
  var held = List<Millicelsius>()
  for last, tick in ticks {
    if tick.at < since { continue }
    first = ticks[..last].find_last_where(it => tick.at - it.at >= length) else continue
    spell = ticks[first..=last].filter_map(it => it.temperature)
    if spell.size == last - first + 1 and spell.min() is some(lowest) { held.push(lowest) }
  }

  held.max()
}

type Degrees = Int where 20 <= it <= 25
type Ticks = Int where 1 <= it <= 25
type Seconds = Int where 20 <= it <= 90
type Step = hold(Degrees, Ticks, Seconds) | lose_sensor | wait_half_a_day

test "any peak is as its whole history says" (steps: [Step; 16]) {
  var peak = Peak(), ticks = List<Tick>(), now = 0s
  for step in steps {
    (temperature, count, gap): (Millicelsius?, Int, Duration) = match step {
      :hold(degrees, count, seconds) => (degrees * 1000, count, seconds * 1s)
      :lose_sensor => (none, 1, 1s)
      :wait_half_a_day => (none, 1, 12h)
    }

    for _ in 0..count {
      now += gap
      peak.note_tick(temperature, gap)
      ticks.push(Tick { at: now, temperature })
    }

    found = peak.temperature() else 0
    expect found >= (highest_held(ticks, 20m, now - 24h) else 0)
    expect found <= (highest_held(ticks, 10m, now - 25h) else 0)
  }
}
