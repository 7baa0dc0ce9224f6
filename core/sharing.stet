// Shares the work of cooling among fans whose zones overlap.
//
// All fans rise together on one scale, the level, until the neediest zone has enough air. That
// zone's fans stay there. The other zones count the air that those fans give them, and do the same
// with the fans that are left. So no fan works harder than some zone needs it to.

import ./zone { Link, Permille, Zone, most_links, whole }

// A failing fan trails the sound ones by half its range. So it idles until they're at half speed,
// and only reaches full speed when they can give no more.
const failing_lag = whole / 2
const top_level = whole + failing_lag

type Level = Int where 0 <= it <= top_level

// What one fan can do for its zones.
pub data Offer {
  // Its air at full power, out of what it moved when it was sound.
  strength: Permille = whole,
  // Its speed at the least power that it may have, out of its top speed.
  idle: Permille = 0,
  is_failing: Bool = false,
}

// The caller fills in the offers and the demands, and then calls `solve`, which allocates nothing.
pub type Plan {
  pub offers: List<Offer>,
  // The air that each zone needs, out of what its fans would give if all were sound.
  pub demands: List<Permille>,
  fan_levels: List<Level?>,
  // For each zone that's still waiting, a level that's known to be enough.
  zone_bounds: List<Level?>,
}

pub fn Plan.new(fan_count: Size, zone_count: Size) -> Plan {
  claim result.has_sizes(fan_count, zone_count)

  Plan {
    offers: List.filled(fan_count, Offer {}),
    demands: List.filled(zone_count, whole),
    fan_levels: List.filled(fan_count, none),
    zone_bounds: List.filled(zone_count, none),
  }
}

pub spec fn Plan.has_sizes(self, fan_count: Int, zone_count: Int) -> Bool {
  @offers.size == fan_count == @fan_levels.size and @demands.size == zone_count == @zone_bounds.size
}

// Whether these are links of a zone that it can plan for.
spec fn Plan.knows(self, links: [Link]) -> Bool {
  @fan_levels.size == @offers.size
    and links.size <= most_links
    and every link in links { link.fan < @offers.size }
}

// The speed that the last `solve` gave a fan, out of its top speed.
pub fn Plan.effort(self, fan: Size) -> Permille {
  proved require fan < @offers.size and fan < @fan_levels.size

  @offers[fan].effort_at(@fan_levels[fan] else 0)
}

// Whether a zone's other fans could meet its demand without this one.
pub fn Plan.can_do_without(self, fan: Size, links: [Link], demand: Permille) -> Bool {
  proved require @knows(links)

  most =
    links.sum(link => if link.fan == fan { 0 } else { link.weight * @offers[link.fan].strength })
  most * whole >= air_needed(links, demand)
}

pub fn Plan.solve(edit self, zones: [Zone]) {
  proved require @has_sizes(@offers.size, zones.size), every zone in zones { @knows(zone.links) }
  claim @has_sizes(@offers.size, zones.size)
  claim terminates

  @fan_levels.fill(none)
  for index, zone in zones {
    @zone_bounds[index] = @level_needed(zone.links, @demands[index], top_level)
  }

  // Settling one zone can only lower what the others need. So an old bound is still a bound, and
  // only the highest has to be worked out again.
  while @neediest_zone() is some((index, bound)) {
    decreases @zone_bounds.sum(waiting => (waiting else -1) + 1)

    links = zones[index].links
    level = @level_needed(links, @demands[index], bound)
    if level < bound {
      @zone_bounds[index] = level
      continue
    }

    @zone_bounds[index] = none
    for link in links { @fan_levels[link.fan] = @fan_levels[link.fan] else level }
  }
}

fn Plan.neediest_zone(self) -> (Size, Level)? {
  claim if result is some((index, level)) {
    index < @zone_bounds.size and @zone_bounds[index] == level
  }

  var neediest = 0, highest = -1
  for index, bound in @zone_bounds {
    if bound is some(level) and level > highest { (neediest, highest) = (index, level) }
  }

  (neediest, try Level.of(highest))
}

// The least level, up to `bound`, at which a zone's unsettled fans make up what it needs.
fn Plan.level_needed(self, links: [Link], demand: Permille, bound: Level) -> Level {
  proved require @knows(links)

  needed = air_needed(links, demand)
  if bound == 0 or @air_at(links, bound - 1) < needed { return bound }

  var low = 0, high = bound - 1
  while low < high {
    middle = (low + high) / 2
    if @air_at(links, middle) >= needed { high = middle } else { low = middle + 1 }
  }

  low
}

fn Plan.air_at(self, links: [Link], level: Level) -> Int {
  proved require @knows(links)

  links.sum(link => {
    offer = @offers[link.fan]
    link.weight * offer.strength * offer.effort_at(@fan_levels[link.fan] else level)
  })
}

fn air_needed(links: [Link], demand: Permille) -> Int {
  proved require links.size <= most_links

  links.sum(link => link.weight) * whole * demand
}

fn Offer.effort_at(self, level: Level) -> Permille {
  lag = if @is_failing { failing_lag } else { 0 }
  (level - lag).clamp(@idle, whole)
}
