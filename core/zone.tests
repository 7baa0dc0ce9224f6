const racks = Zone { name: "racks", links: [Link { fan: 0 }], cool: 20_000, hot: 30_000 }

fn demand_at(now: Duration, millicelsius: Int, at: Duration) -> Int {
  demand_of(racks, temperature_of(racks, Reading { millicelsius, at }, now))
}

test "demand rises evenly from cool to hot" {
  expect demand_at(0s, each(-55_000, 20_000), 0s) == 0
  expect demand_at(0s, 22_500, 0s) == 250
  expect demand_at(0s, 29_999, 0s) == 999
  expect demand_at(0s, each(30_000, 150_000), 0s) == 1000
}

test "a missing reading calls for everything" {
  expect demand_of(racks, temperature_of(racks, none, 0s)) == 1000
}

test "a reading goes stale after the zone's max_age" {
  expect demand_at(1h, 20_000, 1h - 30s) == 0
  expect demand_at(1h, 20_000, 1h - 30s - 1us) == 1000
}

test "a reading from the future would never go stale, so it isn't believed" {
  expect demand_at(1h, 20_000, 1h + 1us) == 1000
}

test "a broken sensor doesn't pass for a cold room" {
  expect demand_at(0s, each(-127_000, Int.min_value(), Int.max_value()), 0s) == 1000
}
