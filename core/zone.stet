// A part of the room that has one temperature sensor, and how much cooling it calls for.

// A share, in thousandths.
pub type Permille = Int where 0 <= it <= whole

pub const whole = 1000

// Thousandths of a degree Celsius, in the range that the usual sensors can measure. A broken one
// gives something else, such as -127 degrees.
pub type Millicelsius = Int where -55_000 <= it <= 150_000

pub type Weight = Int where 1 <= it <= 65_535

// A fan that cools a zone. The weight is how much air it gives that zone, in any unit.
pub data Link { fan: Size, weight: Weight = 100 }

// The air from this many fans can be added up in 64 bits.
pub const most_links = 100_000_000

pub data Zone {
  name: Text,
  links: List<Link>,
  // The fans idle up to `cool`, and rise evenly to full power at `hot`.
  cool: Millicelsius = 22_000,
  hot: Millicelsius = 35_000,
  // A reading that's older than this is stale.
  max_age: Duration = 30s,
} where cool < hot and links.size <= most_links

pub fn lists_fan(zone: Zone, fan: Size) -> Bool { zone.links.any(link => link.fan == fan) }

// `at` is when the sensor was read, on the clock that the driver is given.
pub data Reading { millicelsius: Int, at: Duration }

// Returns none for a reading that's missing, stale, dated in the future or impossible.
pub fn temperature_of(zone: Zone, reading: Reading?, now: Duration) -> Millicelsius? {
  latest = try reading
  if latest.at > now or now - latest.at > zone.max_age { return none }
  Millicelsius.of(latest.millicelsius)
}

// The air that the zone needs, out of what its fans would give if all were sound.
pub fn demand_of(zone: Zone, temperature: Millicelsius?) -> Permille {
  known = temperature else return whole
  (known.clamp(zone.cool, zone.hot) - zone.cool) * whole / (zone.hot - zone.cool)
}
