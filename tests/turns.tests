// Every fan gets its turn at calibration, however often the driver is restarted.

import fans { Place, Repair }
import fans/simulator { Fan }
import ./room { Room, day, default_room, new_fans, rated_f120 }

// Restarts the driver and runs it for this long. Returns the fans whose calibrations got to an end.
fn Room.run_once(edit self, time: Duration) -> List<Int> {
  @restart()
  var finished = List<Int>()
  for _ in 0..time / 1s {
    before = @driver.calibrating()
    @step(1s)
    if before is some(fan) and @driver.calibrating() != fan { finished.push(fan) }
  }

  finished
}

test "regular restarts leave no fan uncalibrated for eight days" {
  set_time_limit(400s)
  (count, failing, period) = each((6, 5, 1h), (32, 22, 6h), (128, 110, day))
  var room = default_room(new_fans(count), [rated_f120]), calibrated = Set<Int>()
  room.degrees[0] = 26
  room.run_until(3 * day)
  room.rig.fans[failing].wear = 20.0
  room.rig.fans[failing].clog = 0.6
  while calibrated.size < count {
    expect room.now + period <= 11 * day
    calibrated.extend(room.run_once(period))
  }

  expect room.driver.report().findings.map(it => (it.place, it.fault.part))
    == [(Place.fan(failing), :bearing), (Place.fan(failing), :filter)]
}

// A calibration takes up to 50 minutes for a heavy rotor, and over an hour for one that's too
// heavy.
type Kind = light | heavy | too_heavy | seized
type Count = Int where 2 <= it <= 8
type Minutes = Int where 60 <= it <= 100

table fan_of(kind: Kind) -> Fan {
  :light     => Fan {}
  :heavy     => Fan { top_rpm: 9819.0, lag_seconds: 29.0, friction: 43.0, sticking: 93.0 }
  :too_heavy => Fan { lag_seconds: 150.0 }
  :seized    => Fan { is_seized: true }
}

// One that's too heavy can use up the end of one run, and all of the next.
test "whatever the other fans are, restarts an hour or more apart cost none its turn" (
  kinds: [Kind; 8],
  count: Count,
  minutes: Minutes,
) {
  set_time_limit(120s)
  var room = default_room(kinds[..count].map(kind => fan_of(kind)), [rated_f120])
  room.degrees[0] = 22
  for _ in 0..2 {
    var waiting = Set<Int>()
    for fan, kind in kinds[..count] {
      if kind is :light | :heavy { waiting.add(fan) }
    }

    for _ in 0..2 * count {
      if not waiting.is_empty() {
        waiting = waiting.difference(Set.of(room.run_once(minutes * 1m)))
      }
    }

    expect waiting.is_empty()
  }
}

test "a fan that has been repaired is measured ahead of those that are waiting" {
  var room = default_room(new_fans(16), [rated_f120])
  _ = room.run_once(5h)
  last = room.run_once(30m).last() else panic("two fans have been calibrated")
  room.driver.record_repair(last, each(Repair.all))
  room.run_for(15m)
  expect room.driver.calibrating() == last
}
