// Four weeks in a mine's server room, with simulated fans and nobody there. A bearing wears, a dust
// storm clogs a filter, grit jams one fan, another seizes, and a sensor dies.

import fans { Board, Driver, Link, Model, Reading, Zone }
import math { tau }
import fans/simulator { Fan, Rig }

const day = 24h
const tick = 2s
const fan_count = 6

// The middle fans each cool two rows of racks, and the radio cabinet has a fan to itself.
const zones: List<Zone> = [
  row("row A", [Link { fan: 0 }, Link { fan: 1 }, Link { fan: 2, weight: 50 }]),
  row("row B", [Link { fan: 2, weight: 50 }, Link { fan: 3 }, Link { fan: 4 }]),
  row("radio", [Link { fan: 5 }]),
]

fn row(name: Str, take links: List<Link>) -> Zone {
  Zone { name, links, cool: 24_000, hot: 40_000 }
}

type Room {
  rig: Rig,
  degrees: List<F64> = List.filled(zones.size, 26.0),
  has_radio_sensor: Bool = true,
}

// No two fans are quite alike.
fn Room.new() -> Room {
  simulated = List.filled_by(fan_count, index => {
    spread = F64(index)
    Fan {
      top_rpm: 3800.0 + 90.0 * spread,
      friction: 26.0 + 2.0 * spread,
      sticking: 52.0 + 4.0 * spread,
    }
  })

  Room { rig: Rig { fans: simulated } }
}

fn Room.suffer(edit self, now: Duration) {
  days = now.float_seconds() / day.float_seconds()
  @rig.fans[0].wear = max(days - 3.0, 0.0)
  if now == 9 * day { @rig.fans[3].clog = 0.6 }
  if now == 12 * day { @rig.fans[1].kicks_to_free = 2 }
  if now == 17 * day { @rig.fans[4].is_seized = true }
  if now == 24 * day { @has_radio_sensor = false }
}

// Each zone drifts toward a temperature that depends on its air, and on the hour outside.
fn Room.advance(edit self, now: Duration) {
  @rig.advance(tick)
  intake = 20.0 + 4.0 * (tau * now.float_seconds() / day.float_seconds()).sin()
  for index, zone in zones {
    air = zone.links.sum(link => F64(link.weight) * @rig.fans[link.fan].airflow())
    share = air / F64(zone.links.sum(link => link.weight))
    settled = intake + 4.0 / (share + 0.1)
    @degrees[index] += (settled - @degrees[index]) * tick.float_seconds() / 600.0
  }
}

fn Room.readings(self, now: Duration) -> List<Reading?> {
  List.filled_by(zones.size, index => {
    if zones[index].name == "radio" and not @has_radio_sensor { return none }
    Reading { millicelsius: try (@degrees[index] * 1000.0).round().to_int(), at: now }
  })
}

fn columns(cells: [Text]) -> Text { cells.map(cell => cell.pad_start(7)).join("") }

fn print_day(room: Room, driver: Driver, now: Duration) {
  degrees = room.degrees.map(it => it.to_fixed(1))
  powers = room.rig.fans.map(fan => "{fan.power}")
  parts = driver.report().parts().map(item => item.part.name)
  Console.print("{columns(["{now / day}"] + degrees + powers)}   {parts.join(" ")}".trim_end())
}

fn print_profiles(driver: Driver) {
  Console.print(columns(["fan", "stall", "start"]) + "   rpm at 20%, 40%, 60%, 80% and full power")
  for fan in 0..fan_count {
    profile = driver.profile(fan)
    powers =
      [profile.stall, profile.start].map(it => if it is some(power) { "{power}" } else { "-" })
    speeds = [51, 102, 153, 204, 255].map(power => {
      if profile.curve.covers(power) { "{profile.curve.rpm_at(power)}" } else { "-" }
    })

    Console.print(columns(["{fan}"] + powers + speeds))
  }
}

fn main() {
  model = Model { name: "F120", safe_power: 90 }
  var driver = Driver(List.filled(fan_count, model), zones), room = Room()

  Console.print("Each zone's degrees and each fan's power, in the heat of the day:")
  fan_names = List.filled_by(fan_count, fan => "fan {fan}")
  Console.print(columns(["day"] + zones.map(zone => zone.name) + fan_names) + "   to bring")
  for count in 0..28 * day / tick {
    now = count * tick
    room.suffer(now)
    room.advance(now)
    readings = room.readings(now)
    with Board = edit room.rig { driver.tick(now, readings) }
    if now.round_down(2 * day) + 6h == now { print_day(room, driver, now) }
  }

  Console.print("\nWhat the driver has learned:")
  print_profiles(driver)
  Console.print("\n{driver.report()}")
}
