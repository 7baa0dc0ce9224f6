// Chooses each fan's power, from what its zones need and what a calibration asks for.

part of fans

fn Driver.choose_powers(edit self) {
  claim every fan, power in @powers { @fans[fan].gets_its_hold(power) }
  claim @kicks_stalled_fans()
  claim every fan, power in @powers { @is_rested(fan, power) }
  claim @only_forgets(old self)
  claim @planner.demands == old @planner.demands
  claim @gives_full_cooling()
  claim every fan, power in @powers { power >= @fans[fan].stall_power() }
  claim every fan, power in @powers { @leaves_zones_cooled(fan, power) }

  index = @underway?.fan else return @plan_cooling()
  @speed_up_partners(index)
  is_spared = @can_spare(index) and @has_driven_partners(index)
  if is_spared { @planner.offers[index] = Offer { strength: 0 } }
  @plan_cooling()

  edit underway = @underway else panic("planning leaves the calibration alone")
  fan = @fans[index]
  power = underway.calibration.power
  if may_calibrate_at(power, fan, is_spared, @powers[index]) {
    @powers[index] = power
    if power < fan.idle_power() { underway.was_below_idle = true }
  } else {
    @powers[index] = full_power
    @end_calibration()
  }
}

// A fan that can't be spared is still measured, but only at powers that cool enough and that it's
// known to run on.
fn may_calibrate_at(power: Power, fan: Fan, is_spared: Bool, cooling_power: Power) -> Bool {
  if is_spared { return power >= fan.stall_power() }
  fan.is_turning() and power >= cooling_power and power >= fan.proven_power()
}

fn Driver.plan_cooling(edit self) {
  claim @planner.demands == old @planner.demands
  claim @gives_full_cooling()
  claim every fan, power in @powers { @fans[fan].may_have_in_service(power) }
  claim every fan, power in @powers { @fans[fan].is_kicked_if_stalled(power) }
  claim every fan, power in @powers { @fans[fan].gets_its_hold(power) }
  claim every fan, power in @powers { @is_rested(fan, power) }

  @planner.solve(@zones)
  for index, fan in @fans {
    @powers[index] = fan.power_in_service(@planner.effort(index))
  }

  // Full cooling doesn't depend on the plan, or on anything that has been learned about a fan.
  for index, zone in @zones {
    if @planner.demands[index] == whole {
      give_full_power(edit @powers, @fans, zone.links, may_rest: @sensors[index].has_temperature)
    }
  }
}

fn give_full_power(edit powers: [Power], fans: [Fan], links: [Link], may_rest: Bool) {
  proved require powers.size == fans.size
  claim every link in links {
    link.fan < powers.size
      and (powers[link.fan] == 255 or (may_rest and fans[link.fan].is_between_kicks()))
  }

  claim every fan, was in old powers { powers[fan] == was or powers[fan] == 255 }
  claim every fan, was in old powers {
    powers[fan] == was
      or (links.any(link => link.fan == fan) and not (may_rest and fans[fan].is_between_kicks()))
  }

  for link in links {
    if not (may_rest and fans[link.fan].is_resting()) { powers[link.fan] = full_power }
  }
}

// After a repair or a calibration, a fan is on full power until it's seen to turn. That's no reason
// to overrule a partner's hold, so beside one it counts until its next speed says otherwise.
fn Driver.counts_on(self, fan: Size) -> Bool {
  @fans[fan].is_turning() or (not @fans[fan].stalls.has_missed() and @has_held_partner(fan))
}
