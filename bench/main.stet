// Times the driver's tick in rooms of several sizes. Each zone has four fans, and shares two of
// them with the next. Every temperature changes on every tick.

import fans { Board, Driver, Link, Model, Reading, Zone }
import random
import fans/simulator { Fan, Rig }

const ticks = 5000

fn time_per_tick(fan_count: Size) -> Duration {
  zones = List.filled_by(fan_count / 2, index => Zone {
    name: "zone {index}",
    links: List.filled_by(4, at => Link { fan: (2 * index + at) % fan_count }),
  })

  var driver = Driver(List.filled(fan_count, Model { name: "F120", safe_power: 90 }), zones)
  var rig = Rig { fans: List.filled(fan_count, Fan {}) }, rng = random.new(1), spent = 0s
  for count in 0..ticks {
    now = count * 1s
    rig.advance(1s)
    readings: List<Reading?> =
      zones.map(_ => Reading { millicelsius: 24_000 + rng.below(6000), at: now })
    began = Clock.monotonic()
    with Board = edit rig { driver.tick(now, readings) }
    spent += Clock.monotonic() - began
  }

  spent / ticks
}

fn main() {
  for fan_count in [8, 64, 1024] {
    Console.print("{fan_count} fans: {time_per_tick(fan_count).micros()} us a tick")
  }
}
