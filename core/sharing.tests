fn zone_of(fans: [Size]) -> Zone { Zone { name: "zone", links: fans.map(fan => Link { fan }) } }

fn efforts(offers: [Offer], zones: [Zone], demands: [Permille]) -> List<Int> {
  var planner = Planner(offers.size, zones.size)
  planner.offers = copy offers
  planner.demands = copy demands
  planner.solve(zones)
  List.filled_by(offers.size, fan => planner.effort(fan))
}

const sound = Offer {}

test "sound fans share a zone evenly" {
  expect efforts([sound, sound], [zone_of([0, 1])], [400]) == [400, 400]
}

test "a fan that works for a hot zone spares its neighbor in a cooler one" {
  zones = [zone_of([0, 1]), zone_of([1, 2])]
  expect efforts([sound, sound, sound], zones, [700, 500]) == [700, 700, 300]
}

test "a dead fan's work goes to its partner, which spares the next one along" {
  zones = [zone_of([0, 1]), zone_of([1, 2])]
  expect efforts([Offer { strength: 0 }, sound, sound], zones, [400, 500])[1..] == [800, 200]
}

test "a failing fan idles until the sound ones are working hard" {
  offers = [Offer { role: :failing, idle: 100 }, sound]
  expect efforts(offers, [zone_of([0, 1])], [300]) == [100, 500]
  expect efforts(offers, [zone_of([0, 1])], [750]) == [500, 1000]
  expect efforts(offers, [zone_of([0, 1])], [1000]) == [1000, 1000]
}

test "a held fan's air is counted, and it only speeds up when the others can give no more" {
  offers = [Offer { role: :held, idle: 200 }, Offer { role: each(:sound, :failing) }]
  expect efforts(offers, [zone_of([0, 1])], [50]) == [200, 0]
  expect efforts(offers, [zone_of([0, 1])], [300]) == [200, 400]
  expect efforts(offers, [zone_of([0, 1])], [600]) == [200, 1000]
  expect efforts(offers, [zone_of([0, 1])], [700]) == [400, 1000]
}

test "the slower of two held fans speeds up first" {
  offers = [Offer { role: :held, idle: 200 }, Offer { role: :held, idle: 500 }]
  expect efforts(offers, [zone_of([0, 1])], [400]) == [300, 500]
  expect efforts(offers, [zone_of([0, 1])], [600]) == [600, 600]
}

test "a fan that cools no zone idles" {
  expect efforts([sound, Offer { idle: 150 }], [zone_of([0])], [900]) == [900, 150]
}

// A generated zone, in a room of five fans. A weight of 0 leaves a fan out.
data Need { weights: [u8; 5], demand: Permille }

fn Need.zone(self) -> Zone {
  var links = List<Link>()
  for fan, weight in @weights {
    if weight > 0 { links.push(Link { fan, weight: Int(weight) }) }
  }

  Zone { name: "zone", links }
}

fn Need.is_met(self, offers: [Offer], speeds: [Int]) -> Bool {
  var given = 0, wanted = 0
  for fan, weight in @weights {
    given += Int(weight) * offers[fan].strength * speeds[fan]
    wanted += Int(weight) * 1000 * @demand
  }

  given >= wanted
}

fn planned(offers: [Offer], needs: [Need]) -> List<Int> {
  efforts(offers, needs.map(need => need.zone()), needs.map(need => need.demand))
}

test "a zone gets what it needs, or all that its fans have" (offers: [Offer; 5], needs: [Need]) {
  speeds = planned(offers, needs)
  for need in needs {
    expect need.is_met(offers, speeds) or need.zone().links.all(link => speeds[link.fan] == 1000)
  }
}

// The plain version lowers all the fans a step at a time. When the next step would leave a zone
// short, that zone's fans stay where they are.
fn plainly_planned(offers: [Offer; 5], needs: [Need]) -> List<Int> {
  var speeds = [1000; 5], is_settled = [false; 5]
  for level in reverse 0..2500 {
    for need in needs {
      if need.is_met(offers, lowered(offers, speeds, is_settled, level)) { continue }
      for link in need.zone().links { is_settled[link.fan] = true }
    }

    speeds = lowered(offers, speeds, is_settled, level)
  }

  copy speeds[..]
}

fn lowered(offers: [Offer; 5], speeds: [Int; 5], is_settled: [Bool; 5], level: Int) -> [Int; 5] {
  var result = speeds
  for fan, offer in offers {
    wanted = match offer.role {
      :sound => level
      :failing => level - 500
      :held => level - 1500
    }

    if not is_settled[fan] { result[fan] = max(offer.idle, min(wanted, 1000)) }
  }

  result
}

test "the plan is the plain version's" (offers: [Offer; 5], needs: [Need; 4]) {
  expect planned(offers, needs) == plainly_planned(offers, needs)
}
