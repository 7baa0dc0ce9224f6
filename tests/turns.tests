// Every fan gets its turn at calibration, however often the driver is restarted.

import fans { Place }
import ./room { Room, day, new_fans, rated_f120, rated_racks, run_until }

// Restarts the driver and runs it for this long. Returns the fans whose calibrations got to an end.
fn Room.run_once(edit self, time: Duration) -> List<Int> {
  @restart(List.filled(@rig.fans.size, rated_f120))
  var finished = List<Int>()
  for _ in 0..time / 1s {
    before = @driver.calibrating()
    @step(1s)
    if before is some(fan) and @driver.calibrating() != fan { finished.push(fan) }
  }

  finished
}

test "regular restarts leave no fan uncalibrated for eight days" {
  set_time_limit(400s)
  (count, failing, period) = each((6, 5, 1h), (32, 22, 6h), (128, 110, day))
  var room = rated_racks(new_fans(count)), calibrated = Set<Int>()
  room.degrees[0] = 26
  run_until(edit room, 3 * day)
  room.rig.fans[failing].wear = 20.0
  room.rig.fans[failing].clog = 0.6
  while calibrated.size < count {
    expect room.now + period <= 11 * day
    calibrated.extend(room.run_once(period))
  }

  expect room.driver.report().findings.map(it => (it.place, it.fault.part))
    == [(Place.fan(failing), :bearing), (Place.fan(failing), :filter)]
}
