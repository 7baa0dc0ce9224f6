// The terms that the driver's claims are written in. None of this runs, and it's kept apart from
// the code that it checks, so that one slip can't change both.

part of fans

spec fn cools(fan: Int, zone: Zone) -> Bool { zone.links.any(link => link.fan == fan) }

// A temperature that's dated in the future, or that no sensor could give, counts as missing.
spec fn lacks_temperature(zone: Zone, index: Int, readings: [Reading?], now: Duration) -> Bool {
  some(some(reading)) = readings.get(index) else return true
  not (0s <= now - reading.at <= zone.max_age and -55_000 <= reading.millicelsius <= 150_000)
}

spec fn needs_full_cooling(zone: Zone, index: Int, readings: [Reading?], now: Duration) -> Bool {
  some(some(reading)) = readings.get(index) else return true
  lacks_temperature(zone, index, readings, now) or reading.millicelsius >= zone.hot
}

spec fn Driver.is_at_full_power(self, zone: Zone) -> Bool {
  every link in zone.links { link.fan < @powers.size and @powers[link.fan] == 255 }
}

spec fn Driver.is_at_full_power_or_kicked(self, zone: Zone) -> Bool {
  every link in zone.links {
    link.fan < @powers.size and (@powers[link.fan] == 255 or @fans[link.fan].is_between_kicks())
  }
}

spec fn Driver.gives_full_cooling(self) -> Bool {
  every index, zone in @zones {
    if @planner.demands[index] == whole {
      @is_at_full_power_or_kicked(zone)
        and (@sensors[index].has_temperature or @is_at_full_power(zone))
    }
  }
}

spec fn Driver.keeps_stalls(self, before: [Fan]) -> Bool {
  @fans.size == before.size
    and every index, fan in before { keeps_stall(fan.profile, @profile(index)) }
}

// A fan keeps to its floor, and under calibration to a power that it's known to run on, unless
// each of its zones has another fan that only its motor could be turning, and that's at or above
// its own floor. One that has already stopped in service may go lower between kicks, and one that's
// held may go as low as its hold.
spec fn Driver.leaves_zones_cooled(self, fan: Size, power: Power) -> Bool {
  is_sure_to_run = power == 255 or (@fans[fan].is_working() and @fans[fan].has_run_on(power))
  is_safe = @fans[fan].may_have_in_service(power) and (@calibrating() != fan or is_sure_to_run)
  is_safe or every zone in @zones {
    if cools(fan, zone) {
      zone.links.any(link => link.fan != fan and @is_surely_working(link.fan))
    }
  }
}

spec fn Driver.is_surely_working(self, fan: Size) -> Bool {
  fan < @fans.size and @fans[fan].is_surely_working() and @powers[fan] >= @fans[fan].floor()
}

spec fn Driver.kicks_stalled_fans(self) -> Bool {
  every index, fan in @fans {
    @calibrating() == index or fan.is_kicked_if_stalled(@powers[index])
  }
}

// Whether a fan is between kicks, and nothing in the spec holds it at full power.
spec fn Driver.may_rest(self, fan: Size, readings: [Reading?], now: Duration) -> Bool {
  fan < @fans.size
    and @fans[fan].is_between_kicks()
    and @fans[fan].stall_power() < 255
    and every index, zone in @zones {
      not (cools(fan, zone) and lacks_temperature(zone, index, readings, now))
    }
}

spec fn Driver.is_rested(self, fan: Size, power: Power) -> Bool {
  power < 255
    or not @fans[fan].is_between_kicks()
    or @fans[fan].stall_power() == 255
    or not every index, zone in @zones { not cools(fan, zone) or @sensors[index].has_temperature }
}

// A hold's time runs from its first tick, and it ends at the first tick that uses that up. No tick
// makes a hold, or changes its power.
spec fn Driver.has_counted_down(self, before: [Fan], elapsed: Duration) -> Bool {
  @fans.size == before.size
    and every index, fan in before { is_counted_down(fan.hold, @fans[index].hold, elapsed) }
}

spec fn is_counted_down(before: Hold?, after: Hold?, elapsed: Duration) -> Bool {
  was = before else return after is none
  left = if was.has_begun and elapsed > 0s { was.left - elapsed } else { was.left }
  hold = after else return left <= 0s
  left > 0s and hold.left == left and hold.has_begun and hold.power == was.power
}

spec fn Driver.keeps_holds(self, before: [Fan], except: Size?) -> Bool {
  @fans.size == before.size
    and every index, fan in before { except == index or @fans[index].hold == fan.hold }
}

// Only the end of a fan's own calibration starts its history afresh.
spec fn Driver.has_counted(
  self,
  fan: Size,
  before: Fan,
  elapsed: Duration,
  calibrating: Size?,
) -> Bool {
  if fan >= @fans.size or @fans[fan].model != before.model { return false }
  tachometer = @fans[fan].tachometer
  tachometer.follows(before.tachometer, @counts[fan], elapsed)
    or (calibrating == fan and tachometer.is_blank())
}

// What a fan is known to run on comes from the powers that it was given in service, and the speeds
// that it had. That may be forgotten, but is never made up.
spec fn Driver.has_watched(self, fan: Size, before: Fan, power: Power, calibrating: Size?) -> Bool {
  if fan >= @fans.size { return false }
  @fans[fan].watch.is_blank()
    or if calibrating == fan {
      identical(@fans[fan].watch, before.watch)
    } else {
      @fans[fan].has_noted(before, power)
    }
}

// Deciding adds nothing to a fan's history, though a calibration that ends may clear it.
spec fn Driver.only_forgets(self, before: Driver) -> Bool {
  @fans.size == before.fans.size
    and every index, fan in before.fans { @fans[index].only_forgets(fan, before.has_slowed(index)) }
}

spec fn Driver.has_slowed(self, fan: Int) -> Bool {
  @underway is some(underway) and underway.fan == fan and underway.was_below_idle
}

spec fn Driver.has_same_histories(self, before: [Fan]) -> Bool {
  @fans.size == before.size and every index, fan in before { @fans[index].has_history_of(fan) }
}
