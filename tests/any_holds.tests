// Generated holds of sound fans, checked against the simulated fans and a plain record of the
// holds.

import fans { Model, Power }
import ./makes { Draft, Make, speed_of }
import ./room { Room, default_room, f120_safe_at_120 }

type Count = Int where 1 <= it <= 3
type Minutes = Int where 1 <= it <= 60
type Seconds = Int where 0 <= it <= 1500
type Degrees = Int where 20 <= it <= 35

// A hold, the temperature that comes with it, and the time until the next.
data Request { fan: u8, power: Power, minutes: Minutes, degrees: Degrees, seconds: Seconds }

fn room_in_draft(make: Make, count: Count, draft: Draft?) -> Room {
  var fan = make.in_still_air()
  if draft is some(share) { fan.draft_rpm = speed_of(share, make) }
  default_room(List.filled(count, fan), [make.rated_model(f120_safe_at_120)])
}

test "any holds last just their time, order nothing, and leave every fan turning" (
  make: Make,
  count: Count,
  draft: Draft?,
  requests: [Request; 8],
) {
  set_time_limit(120s)
  var room = room_in_draft(make, count, draft), ends = List.filled(count, 0s)
  for request in requests {
    held = Int(request.fan) % count
    room.driver.hold(held, request.power, request.minutes)
    ends[held] = room.now + 1s + request.minutes * 1m
    room.degrees[0] = request.degrees
    for _ in 0..request.seconds {
      room.step(1s)
      expect room.faults() == []
      for fan, power in room.powers() {
        expect room.driver.is_held(fan) == (room.now < ends[fan])
        expect power >= (room.driver.profile(fan).stall else 0)
      }
    }

    plan = room.driver.visit_plan(1000)
    expect plan.forecasts.is_empty() and plan.zones[0].has_percent == 100
  }

  room.run_for(62m, tick: 2s)
  expect room.faults() == []
  for index, fan in room.rig.fans {
    expect fan.rpm > 0.0 or fan.power == 255 or room.driver.calibrating() == index
  }
}

// README.md allows 1% less air, or 4% for the heaviest rotors, after ten steady minutes.
test "a zone has its air with any fan held, and the hold only gives way to full power beside it" (
  make: Make,
  count: Count,
  begins_after: Seconds,
  power: Power,
  degrees: Degrees,
) {
  set_time_limit(120s)
  var room = room_in_draft(make, count, none)
  room.degrees[0] = degrees
  room.run_for(begins_after * 4s, tick: 2s)
  room.driver.hold(0, power, 60)
  room.run_for(10m, tick: 2s)

  var quiet = 0s
  for _ in 0..1200 {
    room.step(2s)

    // A heavy rotor takes a while to pick up its work again after a calibration.
    quiet = if room.driver.calibrating() is none { quiet + 2s } else { 0s }
    if quiet < 2m { continue }

    powers = room.powers()
    allowance = if make.lag > 10 { 0.04 } else { 0.01 }
    expect room.air() >= F64(degrees - 22) / 13.0 - allowance or powers.all(it => it == 255)

    // No make stalls on its safe power.
    if power >= 120 {
      expect powers[0] == power or powers[1..].all(it => it == 255)
    }
  }
}
