// Forecasts over many weeks, for fans of any make. Idle time is skipped, so the driver is only
// ticked for a few minutes of each hour, and through each calibration.

import fans { Model, Part, Repair }
import fans/simulator { Fan }
import ./makes { Draft, Make, speed_of }
import ./room { Room, day, default_room, f120_safe_at_120, new_fans, quiet_plan }

// What a fan gains in a day.
type Change { wear: F64 = 0.0, clog: F64 = 0.0, sticking: F64 = 0.0 }

// Each fan changes as its entry says. A gap of an hour is the longest that counts as running.
fn Room.fast_forward(edit self, time: Duration, changes: [Change] = []) {
  until = @now + time
  while @now < until {
    began = @now
    @run_for(if began.round_down(6h) == began { 4m } else { 6s }, tick: 2s)
    while @driver.calibrating() is not none { @step(2s) }
    @now = @now.round_up(1h)
    days = (@now - began).float_seconds() / day.float_seconds()
    for index, change in changes {
      edit fan = @rig.fans[index]
      fan.wear += change.wear * days
      fan.clog += change.clog * days
      fan.sticking += change.sticking * days
    }
  }
}

fn Room.forecasts(self) -> List<(Int, Part)> {
  @driver.visit_plan(1_000_000).forecasts.map(it => (it.fan, it.part))
}

fn Room.forecast_days(self, part: Part) -> Int? {
  @driver.visit_plan(1_000_000).forecasts.first_where(it => it.part == part)?.days
}

fn room_of(make: Make, fan: Fan, is_lone: Bool) -> Room {
  default_room(List.filled(if is_lone { 1 } else { 2 }, fan), [make.model(f120_safe_at_120)])
}

type Degrees = Int where 20 <= it <= 36

// Each spell is three days, and begins with a calibration.
type Spell { degrees: Degrees, draft: Draft?, repair: Repair? }

test "a fan that hasn't changed is never forecast to need a part" (
  make: Make,
  is_lone: Bool,
  spells: [Spell; 8],
) {
  set_time_limit(240s)
  var room = room_of(make, make.in_still_air(), is_lone)
  for spell in spells {
    room.degrees[0] = spell.degrees
    room.rig.fans[0].draft_rpm = spell.draft.map(draft => speed_of(draft, make)) else 0.0
    if spell.repair is some(repair) { room.driver.record_repair(0, repair) }
    room.restart()
    room.fast_forward(3 * day)
    expect room.forecasts().is_empty()
  }
}

type Life = Int where 30 <= it <= 90
type QuietDays = Int where 0 <= it <= 13

test "a default fan's forecast is right to within a third, plus a week" {
  set_time_limit(240s)
  make = Make {
    top_rpm: 4000,
    lag: 2,
    friction: 30,
    extra_at_rest: 300,
    pulses_per_turn: 2,
    min_rpm: 100,
  }

  (is_dust, slows_when_clogged) = each((false, false), (true, false), (true, true))
  fan = Fan { slows_when_clogged }
  check_forecasts(make, fan, each(false, true), is_dust, each(30, 45, 60, 75, 90), each(0, 3), 7)
}

// Noise can move the report's own day by a calibration. README.md gives that as a limit.
test "any light fan's forecast is right to within a third, plus ten days" (
  make: Make,
  is_lone: Bool,
  slows_when_clogged: Bool,
  is_dust: Bool,
  life: Life,
  quiet_days: QuietDays,
) {
  set_time_limit(240s)
  fan = Fan { ..make.in_still_air(), lag_seconds: F64(1 + make.lag / 7), slows_when_clogged }
  check_forecasts(make, fan, is_lone, is_dust, life, quiet_days, 10)
}

// Longer runs of that test found these, each of which missed the week by a day or more.
test "forecasts that are known to miss the week are right to within a third, plus ten days" {
  (top_rpm, pulses_per_turn, lag, friction, extra_at_rest, is_dust, life, quiet_days) = each(
    (2744, 1, 1, 31, 282, true, 46, 7),
    (2922, 1, 1, 32, 65, false, 90, 0),
    (2194, 1, 4, 15, 73, false, 68, 0),
    (2000, 1, 1, 23, 249, false, 47, 0),
    (4073, 1, 1, 29, 215, false, 66, 0),
    (2000, 2, 1, 46, 80, false, 57, 2),
    (2905, 2, 3, 15, 89, false, 81, 0),
    (4000, 2, 1, 15, 237, false, 89, 2),
    (4715, 2, 1, 29, 199, false, 79, 1),
    (5789, 2, 3, 29, 58, false, 63, 9),
    (3500, 1, 4, 30, 255, false, 79, 0),
    (2981, 3, 1, 28, 51, false, 63, 0),
  )

  make = Make { top_rpm, lag, friction, extra_at_rest, pulses_per_turn, min_rpm: 50 }
  check_forecasts(make, make.in_still_air(), false, is_dust, life, quiet_days, 10)
}

// The report is the judge, in a fan that has one pace from three weeks before the first forecast.
fn check_forecasts(
  make: Make,
  fan: Fan,
  is_lone: Bool,
  is_dust: Bool,
  life: Life,
  quiet_days: QuietDays,
  slack: Int,
) {
  var room = room_of(make, fan, is_lone)
  (part, change): (Part, Change) = if is_dust {
    (:filter, Change { clog: 50.0 / (255.0 - fan.friction) / F64(life) })
  } else {
    (:bearing, Change { wear: 7.5 / F64(life) })
  }

  room.fast_forward(quiet_days * day)
  room.fast_forward(21 * day, [change])
  var forecasts = List<Int?>()
  while not room.listed().has(part) {
    expect room.forecasts().all(it => it == (0, part))
    forecasts.push(room.forecast_days(part))
    room.fast_forward(day, [change])
  }

  // The part was listed during the last of those days.
  for passed, forecast in forecasts {
    left = forecasts.size - passed
    if forecast is some(days) {
      expect 2 * (left - 1) - 3 * slack <= 3 * days <= 4 * left + 3 * slack
    }
  }
}

test "a fan with one pulse a turn is too rough to forecast under 5,000 rpm" {
  top_rpm = each(4900, 5100)
  make = Make {
    top_rpm,
    lag: 2,
    friction: 30,
    extra_at_rest: 300,
    pulses_per_turn: 1,
    min_rpm: 100,
  }

  var room = room_of(make, make.in_still_air(), false)
  room.fast_forward(23 * day, [Change { wear: 0.25 }])
  expect room.forecasts().is_empty() == (top_rpm == 4900)
}

test "a default fan has a forecast after three weeks of even the slowest such change" {
  set_time_limit(120s)
  (part, change) =
    each((Part.bearing, Change { wear: 0.085 }), (Part.filter, Change { clog: 0.0025 }))
  var room = default_room(new_fans(each(1, 2)))
  room.fast_forward(each(0, 4) * day)
  room.fast_forward(21 * day, [change])
  expect room.forecasts() == [(0, part)]
}

test "a bearing that only sticks at rest is forecast from its starting power" {
  var room = default_room(new_fans(2)), change = Change { sticking: 0.2 }
  room.fast_forward(22 * day, [change])
  expect room.forecast_days(:bearing) is some(days) and 10 <= days <= 28
  room.fast_forward(22 * day, [change])
  expect room.faults() == [:worn]
}

test "forecasts follow the other reasons, soonest first, then by fan, bearing first" {
  var room = default_room(new_fans(4))
  room.fast_forward(22 * day, [Change { wear: 0.15 }, Change { wear: 0.2, clog: 0.005 }])

  // Fan 2 is given fan 1's history, so that their days are the same.
  room.driver.restore(2, room.driver.profile(1))
  room.rig.fans[3].is_seized = true
  room.run_for(1m, tick: 2s)
  expect room.forecasts()
    == [(1, :bearing), (2, :bearing), (1, :filter), (2, :filter), (0, :bearing)]
  expect room.plan().contains("""
    Bring:
      1 x fan (F120)
      3 x bearing (F120)
      2 x filter (F120)
    Because:
      fan 3 (F120) doesn't turn when kicked, or gives no pulses
      fan 1 (F120) will need a bearing in about
    """)
}

test "a part that's only forecast brings the visit forward if its zone has no spare fan" {
  var room = default_room(new_fans(1))
  room.fast_forward(22 * day, [Change { wear: 0.2 }])
  room.run_for(20m, tick: 2s)
  expect room.driver.visit_plan(42).urgency is :soon
  expect room.driver.visit_plan(0).urgency is :not_needed
}

test "a part that's listed as a suspect isn't forecast too" {
  var room = default_room([Fan { slows_when_clogged: true }])
  room.fast_forward(22 * day, [Change { wear: 0.2, clog: 0.005 }])
  expect room.forecasts() == [(0, :bearing), (0, :filter)]
  room.degrees[0] = 40
  room.fast_forward(day)
  expect room.faults() == [:maybe_worn, :maybe_clogged] and room.forecasts().is_empty()
}

test "four weeks without measured change end a forecast" {
  (count, ending) = each((2, "stops"), (1, "stops"), (2, "seizes"), (2, "is replaced"))
  var room = default_room(new_fans(count))
  room.fast_forward(23 * day, [Change { clog: 0.005 }])
  room.make_due()
  room.fast_forward(1h)
  if ending == "seizes" { room.rig.fans[0].is_seized = true }
  if ending == "is replaced" { room.driver.record_repair(0, :new_fan) }
  room.fast_forward(14 * day)
  expect room.forecasts() == [(0, :filter)]
  room.fast_forward(14 * day)
  expect room.forecasts().is_empty()
}

test "a bearing keeps its pace through weekly new filters, and a filter through new bearings" {
  (repair, part) = each((Repair.new_filter, Part.bearing), (Repair.new_bearing, Part.filter))
  var room = default_room(new_fans(2))
  for _ in 0..3 {
    room.fast_forward(7 * day, [Change { wear: 0.2, clog: 0.005 }])
    if part is :bearing { room.rig.fans[0].clog = 0.0 } else { room.rig.fans[0].wear = 0.0 }
    room.driver.record_repair(0, repair)
  }

  room.fast_forward(day)
  expect room.forecasts() == [(0, part)]
  expect room.forecast_days(part) is some(days) and 12 <= days <= 28
}

// The report judges that filter by the new fan's first measurement, and lists it on day 71.
test "a new fan takes over its filter's forecast, until it has a pace of its own" {
  var room = default_room(new_fans(2)), change = Change { clog: 0.005 }
  room.fast_forward(22 * day, [change])
  before = room.forecast_days(:filter) else panic("the filter is forecast")
  room.driver.record_repair(0, :new_fan)
  room.fast_forward(10 * day, [change])
  expect room.forecast_days(:filter) == before - 10
  room.fast_forward(12 * day, [change])
  expect room.forecast_days(:filter) is some(days) and 18 <= days <= 36
}

test "a new filter ends a forecast that a new fan took over" {
  var room = default_room(new_fans(2))
  room.fast_forward(22 * day, [Change { clog: 0.005 }])
  room.rig.fans[0] = Fan {}
  for repair in each([Repair.new_fan, :new_filter], [Repair.new_filter, :new_fan]) {
    room.driver.record_repair(0, repair)
  }

  room.run_for(21m, tick: 2s)
  expect room.plan(1000) == quiet_plan
}

// Such a fan has no first curve to be judged by.
test "a new fan behind a clogged filter has its bearing forecast by its starting power" {
  var room = default_room(new_fans(2))
  room.fast_forward(1h)
  room.rig.fans[0].clog = 0.6
  room.fast_forward(8 * day)
  room.driver.record_repair(0, :new_fan)
  room.fast_forward(23 * day, [Change { sticking: 0.2 }])
  expect room.faults() == [:clogged]
  expect room.forecast_days(:bearing) is some(days) and 10 <= days <= 28
}
