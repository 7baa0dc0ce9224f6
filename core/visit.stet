// How soon the next visit should come, and what it should bring.

import ./fan { Fan }
import ./outlook { Outlook }
import ./profile { strength }
import ./report { Finding, Item, Place, Report, faults_of }
import ./zone { Permille, Zone }

pub table Urgency | label: Str {
  now             | "now"
  soon            | "soon"
  routine         | "routine"
  not_needed      | "not needed"
}

pub data VisitPlan {
  urgency: Urgency,
  // One for each zone, in order.
  zones: List<Outlook>,
  // All that the report lists.
  findings: List<Finding>,
}

pub fn VisitPlan.parts(self) -> List<Item> { Report { findings: @findings }.parts() }

pub VisitPlan is Shown {
  fn text(self) -> Text {
    var lines: List<Text> = ["Visit: {@urgency.label}", "Zones:"]
    for index, outlook in @zones {
      needs = if outlook.needs_percent is some(percent) { "needs {percent}%, " } else { "" }
      air = "{needs}has {outlook.has_percent}%"
      lines.push("  zone {index} ({outlook.name}) {outlook.state.label} ({air})")
    }

    lines.push("{Report { findings: @findings }}")
    lines.join("\n")
  }
}

// A fan that's being calibrated or kicked still counts, until a new one is on the list.
pub fn strength_of(fan: Fan) -> Permille {
  if faults_of(fan).any(fault => fault.part is :fan) { 0 } else { strength(fan.profile) }
}

// `listed` has each fan that the plan lists a part for, and each zone whose sensor it lists.
pub fn urgency_of(zones: [Zone], outlooks: [Outlook], listed: Set<Place>) -> Urgency {
  if outlooks.any(outlook => outlook.state is :overheating | :short_of_air) { return :now }
  for index, zone in zones {
    needs_part = listed.has(:zone(index)) or zone.links.any(link => listed.has(:fan(link.fan)))
    if needs_part and outlooks[index].state is :no_spare_fan | :unknown { return :soon }
  }

  if listed.is_empty() { :not_needed } else { :routine }
}
