// When a zone's sensor is ordered.

import fans { Reading }
import ./room { Room, default_room, new_fans, ten_degree_room }

const patchy_report = """
  Bring:
    1 x sensor
  Because:
    zone 0 (racks) keeps losing its temperature
  """

// Ticks each second. The sensor is read every nine minutes, and from second 2,700 at every tick.
fn run_patchy_to_second(edit room: Room, last: Int) {
  while room.now < last * 1s {
    room.rig.advance(1s)
    room.now += 1s
    at = if room.now < 2700s { room.now.round_down(540s) } else { room.now }
    room.tick_with([Reading { millicelsius: 24_000, at }])
  }
}

test "a sensor that only answers now and then is ordered, until it has had a steady hour" {
  var room = default_room(new_fans(2))
  run_patchy_to_second(edit room, 2190)
  expect "{room.driver.report()}" == "Nothing to bring."
  for second in [2191, 6290] {
    run_patchy_to_second(edit room, second)
    expect "{room.driver.report()}" == patchy_report
  }

  run_patchy_to_second(edit room, 6310)
  expect "{room.driver.report()}" == "Nothing to bring."
}

test "a restart forgets a sensor's losses" {
  var room = default_room(new_fans(2))
  run_patchy_to_second(edit room, 2200)
  expect "{room.driver.report()}" == patchy_report
  room.restart()
  run_patchy_to_second(edit room, 2800)
  expect room.faults().is_empty()
}

// One tick, and whether it had a temperature.
type Tick { at: Duration, has_temperature: Bool }

// The reason for ordering the sensor, worked out from all of its ticks.
fn reason_from(ticks: [Tick]) -> Text? {
  now = (try ticks.last()).at
  last_heard = ticks.last_where(tick => tick.has_temperature)?.at else ticks[0].at
  if now - last_heard >= 10m { return "has no temperature" }

  var losses = 0
  for index, spell in ticks.chunks_by(tick => tick.has_temperature).list() {
    if spell[0].has_temperature {
      if spell[spell.size - 1].at - spell[0].at >= 1h { losses = 0 }
    } else if index > 0 {
      losses += 1
    }
  }

  if losses >= 5 { "keeps losing its temperature" } else { none }
}

type Length = one_tick | two_ticks | nine_minutes | ten_minutes | an_hour | just_over_an_hour

table minutes_in(length: Length) -> Int {
  :one_tick          => 1
  :two_ticks         => 2
  :nine_minutes      => 9
  :ten_minutes       => 10
  :an_hour           => 60
  :just_over_an_hour => 61
}

// There's a tick each minute. The other zone has its temperature throughout.
test "any sensor is ordered as its history says" (begins_silent: Bool, spells: [Length; 24]) {
  var room = ten_degree_room([[0], [0]], new_fans(1)), ticks = List<Tick>()
  for index, length in spells {
    has_temperature = (index % 2 == 0) != begins_silent
    room.degrees[1] = if has_temperature { 22 } else if index % 3 == 0 { -127 } else { none }
    for _ in 0..minutes_in(length) {
      room.step(1m)
      ticks.push(Tick { at: room.now, has_temperature })
      found = room.driver.report().findings.map(it => "{it.name} {it.fault.label}")
      expect found == if reason_from(ticks) is some(reason) { ["zone 1 {reason}"] } else { [] }
    }
  }
}
