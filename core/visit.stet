// How soon the next visit should come, and what it should bring.

import ./fan { Fan }
import ./forecast { bearing_days, filter_days }
import ./outlook { Outlook }
import ./profile { strength }
import ./report { Finding, Item, Order, Part, Place, faults_of, items_for, text_for }
import ./zone { Permille, Zone }

pub table Urgency | label: Str {
  now             | "now"
  soon            | "soon"
  routine         | "routine"
  not_needed      | "not needed"
}

// A bearing or a filter that the report will list in about this many days. `name` is the fan's
// model.
pub data Forecast { fan: Size, name: Text, part: Part, days: Int }

pub data VisitPlan {
  urgency: Urgency,
  // One for each zone, in order.
  zones: List<Outlook>,
  // All that the report lists.
  findings: List<Finding>,
  // Soonest first, then by fan, bearing first.
  forecasts: List<Forecast>,
}

pub fn VisitPlan.parts(self) -> List<Item> { items_for(@orders()) }

fn VisitPlan.orders(self) -> List<Order> {
  forecasts = @forecasts.map(forecast => Order {
    place: :fan(forecast.fan),
    name: forecast.name,
    part: forecast.part,
    reason: "will need a {forecast.part.name} in about {forecast.days.with_noun("day", "days")}",
  })

  @findings.map(finding => finding.order()) + forecasts
}

pub VisitPlan is Shown {
  fn text(self) -> Text {
    var lines: List<Text> = ["Visit: {@urgency.label}", "Zones:"]
    for index, outlook in @zones {
      needs = if outlook.needs_percent is some(percent) { "needs {percent}%, " } else { "" }
      air = "{needs}has {outlook.has_percent}%"
      lines.push("  zone {index} ({outlook.name}) {outlook.state.label} ({air})")
    }

    lines.push(text_for(@orders()))
    lines.join("\n")
  }
}

pub fn forecasts_for(fans: [Fan], horizon_days: Size) -> List<Forecast> {
  claim every forecast in result {
    is_new(forecast, fans) and 1 <= forecast.days <= horizon_days
  }

  claim has_no_repeats(result)

  var forecasts = List<Forecast>()
  for index, fan in fans {
    invariant every forecast in forecasts {
      forecast.fan < index and is_new(forecast, fans) and 1 <= forecast.days <= horizon_days
    }

    invariant has_no_repeats(forecasts)

    // A new fan comes with a bearing.
    name = fan.model.name
    bearing = if lists(fan, :bearing) or lists(fan, :fan) {
      none
    } else {
      bearing_days(fan.profile)
    }

    if bearing is some(days) and days <= horizon_days {
      forecasts.push(Forecast { fan: index, name, part: :bearing, days })
    }

    filter = if lists(fan, :filter) { none } else { filter_days(fan.profile) }
    if filter is some(days) and days <= horizon_days {
      forecasts.push(Forecast { fan: index, name, part: :filter, days })
    }
  }

  forecasts.sorted_by(forecast => forecast.days)
}

spec fn is_new(forecast: Forecast, fans: [Fan]) -> Bool {
  forecast.fan < fans.size and every fault in faults_of(fans[forecast.fan]) {
    fault.part != forecast.part and not (fault.part is :fan and forecast.part is :bearing)
  }
}

pub spec fn has_no_repeats(forecasts: [Forecast]) -> Bool {
  every fan: Int, part: Part {
    forecasts.count(it => it.fan == fan and it.part == part) <= 1
  }
}

fn lists(fan: Fan, part: Part) -> Bool { faults_of(fan).any(fault => fault.part == part) }

// A fan that's being calibrated or kicked still counts, until a new one is on the list.
pub fn strength_of(fan: Fan) -> Permille {
  if lists(fan, :fan) { 0 } else { strength(fan.profile) }
}

// `listed` has each fan that the plan lists a part for, and each zone whose sensor it lists.
pub fn urgency_of(zones: [Zone], outlooks: [Outlook], listed: Set<Place>) -> Urgency {
  if outlooks.any(outlook => outlook.state is :overheating | :short_of_air) { return :now }
  for index, zone in zones {
    needs_part = listed.has(:zone(index)) or zone.links.any(link => listed.has(:fan(link.fan)))
    if needs_part and outlooks[index].state is :no_spare_fan | :unknown { return :soon }
  }

  if listed.is_empty() { :not_needed } else { :routine }
}
