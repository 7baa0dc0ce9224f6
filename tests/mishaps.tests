// Runs a room through generated mishaps, and checks the rules against the simulated fans
// themselves, not against what the driver believes about them.

import fans { Power }
import ./room { Room, new_fans, ten_degree_room }

type FanNumber = Int where 0 <= it < 4
type ZoneNumber = Int where 0 <= it < 3
type Degrees = Int where 18 <= it <= 32
type Wear = Int where 0 <= it <= 40
type Seconds = Int where 0 <= it <= 600
type Minutes = Int where 1 <= it <= 60

type Mishap =
  | heat(ZoneNumber, Degrees)
  | lose_sensor(ZoneNumber)
  | jam(FanNumber)
  | seize(FanNumber)
  | free(FanNumber)
  | wear(FanNumber, Wear)
  | clog(FanNumber)
  | reset_counter(FanNumber)
  | hold(FanNumber, Power, Minutes)
  | release(FanNumber)

const map: List<List<Size>> = [[0, 1], [1, 2], [2, 3, 0]]

fn suffer(edit room: Room, mishap: Mishap) {
  match mishap {
    :heat(zone, degrees) => room.degrees[zone] = degrees
    :lose_sensor(zone) => room.degrees[zone] = none
    :jam(fan) => room.rig.fans[fan].kicks_to_free = 1
    :seize(fan) => room.rig.fans[fan].is_seized = true
    :free(fan) => room.rig.fans[fan].is_seized = false
    :wear(fan, wear) => room.rig.fans[fan].wear = F64(wear)
    :clog(fan) => room.rig.fans[fan].clog = 0.6
    :reset_counter(fan) => room.rig.fans[fan].counter = 0
    :hold(fan, power, minutes) => room.driver.hold(fan, power, minutes)
    :release(fan) => room.driver.release(fan)
  }
}

fn is_still(room: Room, fan: Size) -> Bool { room.rig.fans[fan].rpm == 0.0 }

test "the rules hold through any run of mishaps" (mishaps: [(Seconds, Mishap); 12]) {
  var room = ten_degree_room(map, new_fans(4)), still_ticks = [0; 3]
  for (seconds, mishap) in mishaps {
    suffer(edit room, mishap)
    for _ in 0..=seconds {
      room.step(1s)
      powers = room.powers()
      for fan, power in powers { expect power >= (room.driver.profile(fan).stall else 0) }

      for zone, fans in map {
        if room.degrees[zone] is none { expect fans.all(fan => powers[fan] == 255) }

        // It takes up to two windows to see that a partner has stopped.
        is_held_back =
          room.driver.calibrating() is some(fan) and fans.has(fan) and powers[fan] < 255
        is_uncooled = is_held_back and fans.all(fan => is_still(room, fan))
        still_ticks[zone] = if is_uncooled { still_ticks[zone] + 1 } else { 0 }
        expect still_ticks[zone] <= 4
      }
    }
  }

  // Every fan that can turn ends up turning.
  room.degrees.fill(27)
  for _ in 0..900 { room.step(1s) }
  for fan in 0..4 {
    expect room.rig.fans[fan].is_seized or not is_still(room, fan)
  }
}
