// What the next visit should bring.

import ./diagnosis { Verdict }
import ./fan { Fan }
import ./sensor { Sensor }

pub type Part = fan | bearing | filter | sensor

pub table Fault | part: Part | is_certain: Bool | label: Str {
  dead          | :fan       | true             | "doesn't turn when kicked, or gives no pulses"
  unreadable    | :fan       | false            | "has a pulse count that can't be believed"
  stalling      | :fan       | false            | "keeps stalling"
  worn          | :bearing   | true             | "has a worn bearing"
  clogged       | :filter    | true             | "has a clogged filter"
  maybe_worn    | :bearing   | false            | "is slow, and may have a worn bearing"
  maybe_clogged | :filter    | false            | "is slow, and may have a clogged filter"
  no_reading    | :sensor    | true             | "has no temperature"
  patchy        | :sensor    | true             | "keeps losing its temperature"
}

// A fan or a zone, by its position in the lists that the driver was given.
pub type Place = fan(Size) | zone(Size)

// `name` is the fan's model or the zone's name.
pub data Finding { place: Place, name: Text, fault: Fault }

// One line of the packing list. A sensor has no model.
pub data Item { part: Part, model: Text?, count: Size }

pub data Report { findings: List<Finding> }

// A part to bring, and why.
internal data Order { place: Place, name: Text, part: Part, reason: Text }

internal fn Finding.order(self) -> Order {
  Order { place: @place, name: @name, part: @fault.part, reason: @fault.label }
}

// Includes the parts that are only suspected, since a second trip costs more than a spare.
pub fn Report.parts(self) -> List<Item> { items_for(@findings.map(finding => finding.order())) }

pub Report is Shown {
  fn text(self) -> Text { text_for(@findings.map(finding => finding.order())) }
}

internal fn items_for(orders: [Order]) -> List<Item> {
  claim result.sum(item => item.count) == orders.size

  var counts = Map<(Part, Text?), Int>()
  for done, order in orders {
    invariant counts.values().sum() == done

    model: Text? = if order.place is :fan(_) { order.name } else { none }
    counts.increment((order.part, model))
  }

  counts.map(((part, model), count) => Item { part, model, count })
}

internal fn text_for(orders: [Order]) -> Text {
  if orders.is_empty() { return "Nothing to bring." }

  var lines: List<Text> = ["Bring:"]
  for item in items_for(orders) {
    model = if item.model is some(name) { " ({name})" } else { "" }
    lines.push("  {item.count} x {item.part.name}{model}")
  }

  lines.push("Because:")
  for order in orders {
    place = match order.place {
      :fan(number) => "fan {number}"
      :zone(number) => "zone {number}"
    }

    lines.push("  {place} ({order.name}) {order.reason}")
  }

  lines.join("\n")
}

// A new fan comes with a new bearing, but not with a filter.
pub fn faults_of(fan: Fan) -> List<Fault> {
  condition = fan.profile.condition
  motor: Fault? = if fan.stalls.is_dead() {
    if fan.speed is none { :unreadable } else { :dead }
  } else if fan.stalls.is_frequent() and condition.bearing is not :faulty {
    :stalling
  } else {
    fault_for(condition.bearing, :worn, :maybe_worn)
  }

  [motor, fault_for(condition.filter, :clogged, :maybe_clogged)].filter_map(fault => fault)
}

pub fn fault_of(sensor: Sensor) -> Fault? {
  if sensor.is_silent() { :no_reading } else if sensor.is_patchy() { :patchy } else { none }
}

fn fault_for(verdict: Verdict, if_faulty: Fault, if_suspect: Fault) -> Fault? {
  match verdict {
    :sound => none
    :suspect => if_suspect
    :faulty => if_faulty
  }
}
