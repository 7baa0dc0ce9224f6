const week_hours = 7 * hours_per_day

fn Trend.wait(edit self, hours: Int) {
  for _ in 0..hours { @pass_hour() }
}

fn Trend.measure(edit self, level: F64, noise: F64 = 0.1) {
  @note(Mark(level, noise) else panic("the figures are in range"))
}

fn weekly(levels: [F64]) -> Trend {
  var trend = Trend {}
  for level in levels {
    trend.wait(week_hours)
    trend.measure(level)
  }

  trend
}

// In hundredths of a step a day.
fn Trend.rate(self, most_days: u8 = 24) -> Int? {
  ((try @pace(most_days)).per_day * 100.0).round().to_int()
}

test "a steady change has its pace, either way" {
  expect weekly([0.0, 1.4, 2.8]).rate() == 20
  expect weekly([0.0, -1.4, -2.8]).rate() == -20
}

test "one change is no pace, and nor is one that turns back or could be noise" {
  expect weekly([0.0, 5.0]).rate() is none
  expect weekly([0.0, 0.0, 5.0, 5.0]).rate() is none
  expect weekly([0.0, 2.0, 1.0]).rate() is none
  expect weekly([0.0, 0.2, 0.4]).rate() is none
}

test "a sudden change that was measured halfway is no pace" {
  var trend = weekly([0.0])
  for level in [2.0, 5.0] {
    trend.wait(1)
    trend.measure(level)
  }

  trend.wait(week_hours)
  trend.measure(5.0)
  expect trend.rate() is none
}

test "the pace is that of the last two weeks, or of as many more as it may and has to take" {
  expect weekly([0.0, 0.0, 0.7, 2.1, 3.5]).rate() == 20
  expect weekly([0.0, 0.15, 0.25, 0.4, 0.63]).rate() == 2
  expect weekly([0.0, 0.14, 0.28, 0.42, 0.56]).rate() is none
  expect weekly([0.0, 0.14, 0.28, 0.42, 0.56]).rate(28) == 2
}

// A generated run found this. It takes three weeks to show two clear changes.
test "a pace leaves out a week before the change began" {
  var trend = Trend {}
  for (level, noise) in [(0.0, 0.49), (0.1, 1.29), (-2.18, 0.94), (-4.51, 0.85)] {
    trend.wait(week_hours)
    trend.measure(level, noise)
  }

  expect trend.rate() == -33
}

test "a rough measurement leaves the pace alone" {
  var trend = weekly([0.0, 1.4, 2.8])
  trend.wait(week_hours)
  trend.measure(3.0, 2.0)
  expect trend.rate() == 20
}

test "a pace ends four weeks after its last change, whether or not it's still measured" {
  var trend = weekly([0.0, 1.4, 2.8, 4.2])
  is_measured = each(false, true)
  for hour in 0..10 * week_hours {
    expect (trend.rate() is not none) == (hour < 4 * week_hours)
    trend.pass_hour()
    if is_measured and (hour + 1) % week_hours == 0 { trend.measure(4.2) }
  }
}

type Gap = Int where 1 <= it <= 170
type Hundredths = Int where 8 <= it <= 100

// The noise is low enough for the slowest change to show between any two marks.
test "however often it's measured, a steady change has its pace, which ends when it does" (
  gaps: [Gap; 4],
  per_day: Hundredths,
) {
  var trend = Trend {}, hour = 0, level = 0.0, turn = 0
  while hour < 3 * week_hours {
    level = F64(per_day * hour) / 2400.0
    trend.measure(level, 0.05)
    trend.wait(gaps[turn % 4])
    (hour, turn) = (hour + gaps[turn % 4], turn + 1)
  }

  expect trend.pace(24) is some(pace) and (pace.per_day * 100.0 / F64(per_day) - 1.0).abs() < 0.02
  var quiet = gaps[(turn + 3) % 4]
  while quiet < 4 * week_hours {
    trend.measure(level, 0.05)
    gap = min(gaps[turn % 4], 4 * week_hours - quiet)
    trend.wait(gap)
    (quiet, turn) = (quiet + gap, turn + 1)
  }

  expect trend.rate() is none
}

test "marks that are of no more use are dropped, so that the profile stops changing" {
  var trend = weekly([0.0, 1.4, 2.8])
  trend.wait(12 * week_hours)
  expect trend == Trend {}
}

// A generated run found this. Each mark showed a change, so ten of them covered too few days.
test "a fast change that's measured every hour has a pace" {
  var trend = Trend {}
  for hour in 0..3 * week_hours {
    trend.pass_hour()
    trend.measure(0.45 * F64(hour) / 24.0)
  }

  expect trend.pace(24) is some(pace) and 0.44 < pace.per_day < 0.46
}
