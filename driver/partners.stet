// What the driver checks and asks of a fan's partners, which are those that share a zone with it.

part of fans

// Whether each of the fan's zones has another that's working, and can get enough air without it.
fn Driver.can_spare(self, fan: Size) -> Bool {
  claim if result {
    every index, zone in @zones {
      if cools(fan, zone) { @planner.demands[index] < whole }
    }
  }

  for index, zone in @zones {
    if not lists_fan(zone, fan) { continue }
    demand = @planner.demands[index]
    has_another = zone.links.any(link => link.fan != fan and @fans[link.fan].is_turning())
    if demand == whole or not has_another { return false }
    if not @planner.can_do_without(fan, zone.links, demand) { return false }
  }

  true
}

// Whether each of the fan's zones has another that only its motor could be turning, and that no
// hold might stop.
fn Driver.has_driven_partners(self, fan: Size) -> Bool {
  claim if result {
    every zone in @zones {
      if cools(fan, zone) {
        zone.links.any(
          link => link.fan != fan
            and link.fan < @fans.size
            and @fans[link.fan].is_surely_working()
            and not @fans[link.fan].is_held_below_floor()
        )
      }
    }
  }

  for zone in @zones {
    if not lists_fan(zone, fan) { continue }
    has_another = zone.links.any(
      link => link.fan != fan
        and @fans[link.fan].is_driven()
        and not @fans[link.fan].is_held_below_floor()
    )
    if not has_another { return false }
  }

  true
}

fn Driver.has_held_partner(self, fan: Size) -> Bool {
  for zone in @zones {
    if not lists_fan(zone, fan) { continue }
    if zone.links.any(link => link.fan != fan and @is_held(link.fan)) { return true }
  }

  false
}

// A partner that only the air is turning would cut each calibration short, so it's found out now.
fn Driver.check_partners(edit self, fan: Size) {
  claim @has_same_histories(old @fans)

  for zone in @zones {
    if not lists_fan(zone, fan) { continue }
    for link in zone.links {
      if link.fan != fan { @fans[link.fan].check_motor() }
    }
  }
}

// A motor that dies only shows at once if it has been keeping its fan faster than any draft.
fn Driver.speed_up_partners(edit self, fan: Size) {
  for zone in @zones {
    if not lists_fan(zone, fan) { continue }
    for link in zone.links {
      edit offer = @planner.offers[link.fan]
      if link.fan != fan and offer.role is not :held {
        offer.idle = max(offer.idle, @fans[link.fan].effort_to_outrun_draft())
      }
    }
  }
}
