// The steps of a tick, in order: read the counters, observe each fan, decide, and write the powers.

part of fans

fn read_counts(edit counts: [u32]) {
  claim Board.read_pulses.calls.map(call => Int(call.args.fan)) == range_list(0, counts.size)
  claim Board.read_pulses.calls.map(call => call.result else 0) == counts

  for fan in 0..counts.size {
    invariant Board.read_pulses.calls.map(call => call.result else 0) == counts[..fan]

    counts[fan] = Board.read_pulses(fan)
  }
}

fn Driver.observe_all(edit self, elapsed: Duration) {
  claim never allocates
  claim @keeps_holds(old @fans, except: none)
  claim every fan, before in old @fans { @has_counted(fan, before, elapsed, old @calibrating()) }
  claim every fan, before in old @fans {
    @has_watched(fan, before, (old @powers)[fan], old @calibrating())
  }

  claim @underway is none or @calibrating() == old @calibrating()

  for fan in 0..@fans.size {
    invariant @fans.size == (old @fans).size
      and (@underway is none or @calibrating() == old @calibrating())
    invariant every done in 0..fan {
      @has_counted(done, (old @fans)[done], elapsed, old @calibrating())
    }

    invariant every done in 0..fan {
      @has_watched(done, (old @fans)[done], (old @powers)[done], old @calibrating())
    }

    invariant if old @calibrating() is some(calibrating) and calibrating >= fan {
      @calibrating() == calibrating
    }

    invariant every later in fan..@fans.size { identical(@fans[later], (old @fans)[later]) }

    @observe(fan, elapsed)
  }
}

fn Driver.observe(edit self, fan: Size, elapsed: Duration) {
  proved require fan < @fans.size
  claim @has_counted(fan, (old @fans)[fan], elapsed, old @calibrating())
  claim @has_watched(fan, (old @fans)[fan], (old @powers)[fan], old @calibrating())
  claim every other, before in old @fans { other == fan or identical(@fans[other], before) }
  claim @calibrating() == old @calibrating() or (old @calibrating() == fan and @underway is none)

  count = @counts[fan]
  if edit @underway is some(underway) and underway.fan == fan {
    @fans[fan].observe_for(edit underway.calibration, count, elapsed)
    if underway.calibration.is_done() or @fans[fan].speed is none { @end_calibration() }
  } else {
    @fans[fan].observe(@powers[fan], count, elapsed)
  }
}

fn Driver.decide(edit self, now: Duration, elapsed: Duration, readings: [Reading?]) {
  claim never allocates
  claim @only_forgets(old self)
  claim @has_counted_down(old @fans, elapsed)

  @count_down_holds(elapsed)
  @read_temperatures(now, elapsed, readings)
  @share_top_speed()
  for index, fan in @fans {
    @planner.offers[index] = if @counts_on(index) { fan.offer() } else { Offer { strength: 0 } }
  }

  if @underway is none { @consider_calibrating() }
  @choose_powers()
}

fn Driver.count_down_holds(edit self, elapsed: Duration) {
  claim @only_forgets(old self)
  claim @has_counted_down(old @fans, elapsed)

  for edit fan in @fans { fan.count_down_hold(elapsed) }
}

fn Driver.read_temperatures(edit self, now: Duration, elapsed: Duration, readings: [Reading?]) {
  claim every index, zone in @zones {
    if needs_full_cooling(zone, index, readings, now) { @planner.demands[index] == whole }
  }

  claim every index, zone in @zones {
    lacks_temperature(zone, index, readings, now) != @sensors[index].has_temperature
  }

  passed = time_passed(elapsed)
  for index, zone in @zones {
    reading = if index < readings.size { readings[index] } else { none }
    temperature = temperature_of(zone, reading, now)
    @planner.demands[index] = demand_of(zone, temperature)
    @sensors[index].note_tick(temperature is not none, passed)
    @peaks[index].note_tick(temperature, passed)
  }
}

// A calibration measures the top speed first, so the fans of that model have it before any is
// slowed.
fn Driver.share_top_speed(edit self) {
  claim @has_same_histories(old @fans)

  underway = @underway else return

  // A tachometer that has since begun to count noise mustn't make the others look dead.
  own_rpm = earliest_top_rpm(@fans[underway.fan].profile)
  top_rpm = if own_rpm > 0 { own_rpm } else { underway.calibration.curve.top_rpm() }
  for index in 0..@fans.size {
    if @fans[index].model == @fans[underway.fan].model { @fans[index].compare_with(top_rpm) }
  }
}

// Unchanged powers are written too, in case a register has been reset.
fn write_powers(powers: [Power]) {
  claim Board.write_power.calls.map(call => Int(call.args.fan)) == range_list(0, powers.size)
  claim Board.write_power.calls.map(call => call.args.power) == powers

  for fan, power in powers { Board.write_power(fan, power) }
}
