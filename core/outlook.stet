// Judges whether a zone could get the air that it has lately needed, and could if it lost a fan.

import ./zone { Link, Millicelsius, Permille, Zone, demand_of, whole }

// A zone gets the first that fits.
pub table ZoneState | label: Str {
  overheating       | "is overheating"
  short_of_air      | "is short of air"
  unknown           | "can't be judged"
  no_spare_fan      | "has no spare fan"
  spare_fan         | "has a spare fan"
}

// Both percentages are of the air that the zone's fans would give if all were sound, rounded down.
// A zone with no peak has no need.
pub data Outlook { name: Text, state: ZoneState, needs_percent: Int?, has_percent: Int }

// `strengths` has what each fan counts for at full power.
pub fn outlook_of(zone: Zone, peak: Millicelsius?, strengths: [Permille]) -> Outlook {
  proved require every link in zone.links { link.fan < strengths.size }
  claim (result.state is :overheating) == (peak is some(held) and held >= zone.hot)
  claim if result.state is not :overheating {
    (result.state is :short_of_air) != has_enough(zone, peak, strengths, none)
  }

  claim if result.state is not :overheating | :short_of_air {
    (result.state is :unknown) == (peak is none)
  }

  claim if result.state is :spare_fan | :no_spare_fan {
    (result.state is :spare_fan)
      == every lost in zone.links { has_enough(zone, peak, strengths, lost) }
  }

  weight = zone.links.sum(link => link.weight)
  air = zone.links.sum(link => air_from(link, strengths))
  state: ZoneState = if peak is some(held) and held >= zone.hot {
    :overheating
  } else if not is_enough(air, weight, zone, peak) {
    :short_of_air
  } else if peak is none {
    :unknown
  } else if zone.links.all(link => is_enough(air - air_from(link, strengths), weight, zone, peak)) {
    :spare_fan
  } else {
    :no_spare_fan
  }

  Outlook {
    name: zone.name,
    state,
    needs_percent: peak.map(held => demand_of(zone, held) * 100 / whole),
    has_percent: if air == 0 { 0 } else { air * 100 / (weight * whole) },
  }
}

// Whether the zone has some air, and no less than its peak calls for, even without a fan that's
// lost.
pub spec fn has_enough(
  zone: Zone,
  peak: Millicelsius?,
  strengths: [Permille],
  lost: Link?,
) -> Bool {
  all = zone.links.sum(link => link.weight * (strengths.get(link.fan) else 0))
  air = all - if lost is some(link) { link.weight * (strengths.get(link.fan) else 0) } else { 0 }
  most = 1000 * zone.links.sum(link => link.weight)
  air > 0 and if peak is some(held) { air * (zone.hot - zone.cool) >= most * (held - zone.cool) }
}

fn air_from(link: Link, strengths: [Permille]) -> Int { link.weight * strengths[link.fan] }

// A zone's demand is rounded down, so this goes by the temperature itself.
fn is_enough(air: Int, weight: Int, zone: Zone, peak: Millicelsius?) -> Bool {
  warmth = (peak else zone.cool) - zone.cool
  air > 0 and i128(air) * (zone.hot - zone.cool) >= i128(weight) * whole * warmth
}
