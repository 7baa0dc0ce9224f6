// When a zone's sensor is ordered.

import fans { Reading }
import ./room { Room, f120, new_fans, racks_with }

const patchy_report = """
  Bring:
    1 x sensor
  Because:
    zone 0 (racks) keeps losing its temperature
  """

// Ticks each second. The sensor is read every nine minutes, and from second 2,700 at every tick.
fn run_to(edit room: Room, last: Int) {
  while room.now < last * 1s {
    room.rig.advance(1s)
    room.now += 1s
    at = if room.now < 2700s { room.now.round_down(540s) } else { room.now }
    room.tick_with([Reading { millicelsius: 24_000, at }])
  }
}

test "a sensor that only answers now and then is ordered, until it has had a steady hour" {
  var room = racks_with(new_fans(2))
  run_to(edit room, 2190)
  expect "{room.driver.report()}" == "Nothing to bring."
  for second in [2191, 6290] {
    run_to(edit room, second)
    expect "{room.driver.report()}" == patchy_report
  }

  run_to(edit room, 6310)
  expect "{room.driver.report()}" == "Nothing to bring."
}

test "a restart forgets its losses" {
  var room = racks_with(new_fans(2))
  run_to(edit room, 2200)
  expect "{room.driver.report()}" == patchy_report
  room.restart([f120, f120])
  run_to(edit room, 2800)
  expect room.faults().is_empty()
}
