// Shares the work of cooling among fans whose zones overlap.
//
// All fans rise together on one scale, the level, until the neediest zone has enough air. That
// zone's fans stay there. The other zones count the air that those fans give them, and do the same
// with the fans that are left. So no fan works harder than some zone needs it to.

import ./zone { Link, Permille, Zone, most_links, whole }

// A failing fan trails the sound ones by half its range. So it idles until they're at half speed,
// and only reaches full speed when they can give no more.
const failing_lag = whole / 2

// A held fan only speeds up once all the others, sound or failing, can give no more.
const held_lag = whole + failing_lag
const top_level = whole + held_lag

type Level = Int where 0 <= it <= top_level

// How far a fan's speed trails the level.
pub table Role | lag: Level {
  sound        | 0
  failing      | failing_lag
  held         | held_lag
}

// What one fan can do for its zones.
pub data Offer {
  // Its air at full power, out of what it moved when it was sound.
  strength: Permille = whole,
  // Its speed at the least power that it may have, out of its top speed.
  idle: Permille = 0,
  role: Role = :sound,
}

// The caller fills in the offers and the demands, and then calls `solve`, which allocates nothing.
pub type Planner {
  pub offers: List<Offer>,
  // The air that each zone needs, out of what its fans would give if all were sound.
  pub demands: List<Permille>,
  fan_levels: List<Level?>,
  // For each zone that's still waiting, a level that's known to be enough.
  zone_bounds: List<Level?>,
}

pub fn Planner.new(fan_count: Size, zone_count: Size) -> Planner {
  claim result.has_sizes(fan_count, zone_count)

  Planner {
    offers: List.filled(fan_count, Offer {}),
    demands: List.filled(zone_count, whole),
    fan_levels: List.filled(fan_count, none),
    zone_bounds: List.filled(zone_count, none),
  }
}

pub spec fn Planner.has_sizes(self, fan_count: Int, zone_count: Int) -> Bool {
  @offers.size == fan_count == @fan_levels.size and @demands.size == zone_count == @zone_bounds.size
}

// Whether these are links of a zone that it can plan for.
spec fn Planner.knows(self, links: [Link]) -> Bool {
  @fan_levels.size == @offers.size
    and links.size <= most_links
    and every link in links { link.fan < @offers.size }
}

// The speed that the last `solve` gave a fan, out of its top speed.
pub fn Planner.effort(self, fan: Size) -> Permille {
  proved require fan < @offers.size and fan < @fan_levels.size
  claim result == @speed_of(fan, 0)

  @offers[fan].effort_at(@fan_levels[fan] else 0)
}

// Whether a zone's other fans could meet its demand without this one, and with no hold overruled.
pub fn Planner.can_do_without(self, fan: Size, links: [Link], demand: Permille) -> Bool {
  proved require @knows(links)

  most = links.sum(link => {
    offer = @offers[link.fan]
    if link.fan == fan { 0 } else { link.weight * offer.strength * offer.effort_at(held_lag) }
  })

  most >= air_needed(links, demand)
}

pub fn Planner.solve(edit self, zones: [Zone]) {
  proved require @has_sizes(@offers.size, zones.size), every zone in zones { @knows(zone.links) }
  claim @has_sizes(@offers.size, zones.size)
  claim terminates

  // A zone gets the air that it needs, or else all that its fans can give.
  claim @offers == old @offers and @demands == old @demands
  claim every index, zone in zones { @serves(zone.links, @demands[index], 0) }

  @fan_levels.fill(none)
  for index, zone in zones {
    invariant every done in 0..index { @is_on_course(done, zones[done].links) }

    @zone_bounds[index] = @level_needed(zone.links, @demands[index], top_level)
  }

  // Settling one zone can only lower what the others need. So an old bound is still a bound, and
  // only the highest has to be worked out again.
  while @neediest_zone() is some((index, bound)) {
    decreases @zone_bounds.sum(waiting => (waiting else -1) + 1)
    invariant every other, zone in zones { @is_on_course(other, zone.links) }

    spec before = self
    links = zones[index].links
    level = @level_needed(links, @demands[index], bound)
    if level < bound {
      @zone_bounds[index] = level
      continue
    }

    @zone_bounds[index] = none
    settle(edit @fan_levels, links, level)

    // This was the highest bound, so no zone's fans are any slower than it had counted on.
    prove every other in 0..zones.size { (before.zone_bounds[other] else 0) <= level }
    prove every other, zone in zones { @is_on_course(other, zone.links) } by {
      more_effort_serves(
        before,
        before.zone_bounds[other] else 0,
        self,
        @zone_bounds[other] else 0,
        zone.links,
        @demands[other],
      )
    }
  }
}

// Puts those of a zone's fans that aren't settled yet at this level.
fn settle(edit levels: [Level?], links: [Link], level: Level) {
  proved require every link in links { link.fan < levels.size }
  claim every link in links { levels[link.fan] is not none }
  claim every fan, was in old levels {
    levels[fan] == was or (was is none and levels[fan] == level)
  }

  for link in links { levels[link.fan] = levels[link.fan] else level }
}

// The speed of a fan, if those that aren't settled are put at this level.
pub spec fn Planner.speed_of(self, fan: Size, level: Level) -> Int {
  if fan >= @offers.size or fan >= @fan_levels.size { return 0 }
  @offers[fan].effort_at(@fan_levels[fan] else level)
}

spec fn Planner.air_from(self, link: Link, level: Level) -> Int {
  link.weight * (@offers.get(link.fan)?.strength else 0) * @speed_of(link.fan, level)
}

// Whether a zone's fans then meet its demand, or are all at top speed.
pub spec fn Planner.serves(self, links: [Link], demand: Permille, level: Level) -> Bool {
  links.sum(link => @air_from(link, level)) >= links.sum(link => link.weight) * 1000 * demand
    or every link in links { @speed_of(link.fan, level) == 1000 }
}

// A zone that's waiting would be served at its bound, and any other is served already.
spec fn Planner.is_on_course(self, zone: Int, links: [Link]) -> Bool {
  0 <= zone < min(@demands.size, @zone_bounds.size)
    and @serves(links, @demands[zone], @zone_bounds[zone] else 0)
}

proof fn more_effort_serves(
  before: Planner,
  from: Level,
  after: Planner,
  to: Level,
  links: [Link],
  demand: Permille,
) {
  require before.offers == after.offers, before.serves(links, demand, from)
  require every link in links {
    before.speed_of(link.fan, from) <= after.speed_of(link.fan, to)
  }

  claim after.serves(links, demand, to)

  sum_le(links, link => before.air_from(link, from), link => after.air_from(link, to))
}

fn Planner.neediest_zone(self) -> (Size, Level)? {
  claim if result is some((index, level)) {
    index < @zone_bounds.size and @zone_bounds[index] == level
  }

  claim every bound in @zone_bounds {
    if bound is some(waiting) { result is some((_, level)) and waiting <= level }
  }

  var neediest = 0, highest = -1
  for index, bound in @zone_bounds {
    if bound is some(level) and level > highest { (neediest, highest) = (index, level) }
  }

  (neediest, try Level.of(highest))
}

// The least level, up to `bound`, at which a zone's unsettled fans make up what it needs.
fn Planner.level_needed(self, links: [Link], demand: Permille, bound: Level) -> Level {
  proved require @knows(links)
  claim result <= bound
  claim if @serves(links, demand, bound) { @serves(links, demand, result) }

  needed = air_needed(links, demand)
  if bound == 0 or @air_at(links, bound - 1) < needed { return bound }

  var low = 0, high = bound - 1
  while low < high {
    middle = (low + high) / 2
    if @air_at(links, middle) >= needed { high = middle } else { low = middle + 1 }
  }

  low
}

fn Planner.air_at(self, links: [Link], level: Level) -> Int {
  proved require @knows(links)
  claim result == links.sum(link => @air_from(link, level))

  links.sum(link => {
    offer = @offers[link.fan]
    link.weight * offer.strength * offer.effort_at(@fan_levels[link.fan] else level)
  })
}

fn air_needed(links: [Link], demand: Permille) -> Int {
  proved require links.size <= most_links

  links.sum(link => link.weight) * whole * demand
}

fn Offer.effort_at(self, level: Level) -> Permille { (level - @role.lag).clamp(@idle, whole) }
