// A driver for the fans of a room that nobody visits for weeks. README.md shows how to use it.
//
// This file has all that a caller can use. Its parts in driver/ do the work of a tick, and the
// modules in core/ each have one subject.

pub module

part driver/line, driver/partners, driver/powers, driver/specs, driver/tick

import ./core/aging
import ./core/calibration { Calibration }
import ./core/clock { time_passed }
import ./core/curve
import ./core/diagnosis
import ./core/fan { Fan }
import ./core/hold { Hold, Minutes, most_minutes }
import ./core/model { full_power }
import ./core/outlook { has_enough, outlook_of }
import ./core/peak { Peak }
import ./core/profile { earliest_top_rpm, keeps_stall }
import ./core/repair
import ./core/report { fault_of, faults_of }
import ./core/sensor { Sensor }
import ./core/sharing { Offer, Planner }
import ./core/tachometer
import ./core/trend
import ./core/visit { forecasts_for, has_no_repeats, strength_of, urgency_of }
import ./core/zone { demand_of, lists_fan, temperature_of, whole }

pub type CounterBits = model.CounterBits
pub type Model = model.Model
pub type Power = model.Power
pub type PulsesPerTurn = model.PulsesPerTurn
pub type Rpm = model.Rpm

pub type Aging = aging.Aging
pub type Condition = diagnosis.Condition
pub type Countdown = aging.Countdown
pub type Curve = curve.Curve
pub type Mark = trend.Mark
pub type Point = curve.Point
pub type Profile = profile.Profile
pub type Repair = repair.Repair
pub type Trend = trend.Trend
pub type Verdict = diagnosis.Verdict

pub type Fault = report.Fault
pub type Finding = report.Finding
pub type Item = report.Item
pub type Part = report.Part
pub type Place = report.Place
pub type Report = report.Report

pub type Forecast = visit.Forecast
pub type Outlook = outlook.Outlook
pub type Urgency = visit.Urgency
pub type VisitPlan = visit.VisitPlan
pub type ZoneState = outlook.ZoneState

pub type Link = zone.Link
pub type Millicelsius = zone.Millicelsius
pub type Reading = zone.Reading
pub type Weight = zone.Weight
pub type Zone = zone.Zone

// The hardware that the driver needs. Fans are numbered from 0, in the order that it was given
// them.
pub port Board {
  // Returns a free-running count of the fan's rotation pulses.
  read_pulses(fan: Size) readonly -> u32

  write_power(fan: Size, power: Power)
}

// What's wrong with a map of zones.
pub type MapError =
  | no_fans(zone: Size)
  | unknown_fan(zone: Size, fan: Size)
  // The fan's weights would add up, which is more likely a slip for another fan.
  | repeated_fan(zone: Size, fan: Size)

pub MapError is Shown {
  fn text(self) -> Text {
    match self {
      :no_fans(index) => "zone {index} has no fans"
      :unknown_fan(index, number) => "zone {index} lists fan {number}, which doesn't exist"
      :repeated_fan(index, number) => "zone {index} lists fan {number} twice"
    }
  }
}

// Why a hold was refused.
pub type HoldError = bad_time(minutes: Int)

pub HoldError is Shown {
  fn text(self) -> Text {
    match self {
      :bad_time(minutes) => "a hold lasts from 1 to {most_minutes} minutes, not {minutes}"
    }
  }
}

pub type Driver {
  fans: List<Fan>,
  zones: List<Zone>,
  // One of each for each zone.
  sensors: List<Sensor>,
  peaks: List<Peak>,
  planner: Planner,
  // What the last tick read from each fan, and wrote to it.
  counts: List<u32>,
  powers: List<Power>,
  last_tick: Duration? = none,
  // Only one fan is calibrated at a time, so two can never count on each other.
  underway: CalibrationUnderway? = none,
  // Each tick asks one fan whether it's due for calibration.
  next_candidate: Size = 0,
  // Whether any calibration has begun since start-up.
  has_begun_calibrating: Bool = false,
}
  claim @counts.size == @fans.size == @powers.size and @sensors.size == @zones.size == @peaks.size
  claim @planner.has_sizes(@fans.size, @zones.size)
  claim every zone in @zones {
    every link in zone.links { link.fan < @fans.size }
  }
  claim @next_candidate < max(@fans.size, 1)
  claim if @underway is some(underway) {
    underway.fan < @fans.size
      and underway.calibration.keeps_to(@fans[underway.fan].stall_power())
      and not @fans[underway.fan].stalls.is_between_kicks()
  }
  // A held fan isn't calibrated.
  claim if @underway is some(underway) { @fans[underway.fan].hold is none }
  claim every pub method { identical(@zones, old @zones) }
  // Only the caller can lower or erase a measured stalling power.
  claim every method except [restore, record_repair, start_over] { @keeps_stalls(old @fans) }

// Takes one model for each fan.
pub fn Driver.new(models: [Model], take zones: List<Zone>) -> Driver fails MapError {
  claim if succeeds {
    identical(result.zones, zones) and result.fans.map(fan => fan.model) == models
  }

  for index, zone in zones { check_links(index, zone.links, models.size) }
  Driver {
    fans: models.map(model => Fan(model)),
    sensors: List.filled(zones.size, Sensor()),
    peaks: List.filled(zones.size, Peak()),
    planner: Planner(models.size, zones.size),
    counts: List.filled(models.size, 0),
    powers: List.filled(models.size, full_power),
    zones,
  }
}

fn check_links(index: Size, links: [Link], fan_count: Size) fails MapError {
  claim if succeeds {
    every link in links { link.fan < fan_count }
  }

  if links.is_empty() { fail :no_fans(index) }
  for at, link in links {
    if link.fan >= fan_count { fail :unknown_fan(index, link.fan) }
    if links[..at].any(earlier => earlier.fan == link.fan) { fail :repeated_fan(index, link.fan) }
  }
}

// Reads every counter and writes every power register. Call it about once a second.
//
// `now` is the time on a steady clock, such as the time since boot. `readings` has each zone's
// latest temperature, and any that the list is too short for are missing.
pub fn Driver.tick(edit self, now: Duration, readings: [Reading?]) uses Board {
  // proved.stet adds that it can't panic.
  claim terminates

  // Each fan's register is written once, with its entry in `powers`.
  claim Board.write_power.calls.map(call => Int(call.args.fan)) == range_list(0, @fans.size)
  claim Board.write_power.calls.map(call => call.args.power) == @powers

  // A zone with a missing or stale temperature gets full cooling.
  claim every index, zone in @zones {
    if lacks_temperature(zone, index, readings, now) { @is_at_full_power(zone) }
  }

  // So does a hot one, but its stopped fans are still kicked.
  claim every index, zone in @zones {
    if needs_full_cooling(zone, index, readings, now) { @is_at_full_power_or_kicked(zone) }
  }

  // No fan is set below its measured stalling power. Driver claims that a tick can only raise that.
  claim every fan, power in @powers { power >= (@profile(fan).stall else 0) }

  // Calibration never stops the only working fan in a zone.
  claim every fan, power in @powers { @leaves_zones_cooled(fan, power) }
  claim every fan, before in old @fans {
    @has_watched(fan, before, (old @powers)[fan], old @calibrating())
  }

  // A fan in service that isn't known to be working is kicked.
  claim @kicks_stalled_fans()

  // A kick is only a jolt if the power has dropped before it.
  claim every fan, power in @powers {
    if @may_rest(fan, readings, now) { power < 255 }
  }

  // A hold lasts for just its time, and its fan only gets less than its power between kicks.
  claim @has_counted_down(old @fans, now - (old @last_tick else now))
  claim every fan, power in @powers { @fans[fan].gets_its_hold(power) }

  // Each fan's counter is read once, into its entry in `counts`. That and the clock extend the
  // history that `rpm` is claimed to agree with.
  claim Board.read_pulses.calls.map(call => Int(call.args.fan)) == range_list(0, @fans.size)
  claim Board.read_pulses.calls.map(call => call.result else 0) == @counts
  claim @last_tick == now
  claim every fan, before in old @fans {
    @has_counted(fan, before, now - (old @last_tick else now), old @calibrating())
  }

  elapsed = now - (replace(edit @last_tick, now) else now)
  read_counts(edit @counts)
  @observe_all(elapsed)
  @decide(now, elapsed, readings)
  write_powers(@powers)
}

// Ticks have to come at least this often, or a counter could go all the way around between them.
// If one is late, the fans that it affects run at full power until their speeds are known again.
pub fn Driver.longest_tick(self) -> Duration? {
  @fans.map(fan => tachometer.longest_gap(fan.model)).min()
}

// The fan's speed over the last few seconds, if that's known.
pub fn Driver.rpm(self, fan: Size) -> Rpm? {
  claim @fans[fan].tachometer.shows(result, @fans[fan].model)

  @fans[fan].speed
}

// What has been learned about the fan. Save it whenever it changes, and `restore` it after a
// restart, or a fan that's already worn will be taken for a sound one.
pub fn Driver.profile(self, fan: Size) -> Profile { @fans[fan].profile }

pub fn Driver.restore(edit self, fan: Size, saved: Profile) {
  claim if saved.stall is some(stall) and stall > 0 { @profile(fan).stall == stall }

  @start_over(fan, @fans[fan].restored_from(saved))
}

// The fan that's being calibrated, if any.
pub fn Driver.calibrating(self) -> Size? { @underway?.fan }

// Gives the fan this power from the next tick, for 1 to 60 minutes, in place of any hold that it
// has. It still gets more if its zones can't do without that, or to keep it turning.
pub fn Driver.hold(edit self, fan: Size, power: Power, minutes: Int) fails HoldError {
  require fan < @fans.size
  claim succeeds == (1 <= minutes <= 60)
  claim if fails { identical(self, old self) }
  claim if succeeds {
    @fans[fan].hold is some(held)
      and held.power == power
      and held.left == minutes * 1m
      and not held.has_begun
  }

  claim @keeps_holds(old @fans, except: fan)

  time = Minutes.of(minutes) else fail :bad_time(minutes)
  if @calibrating() == fan { @end_calibration() }
  @fans[fan].begin_hold(Hold(power, time))
}

pub fn Driver.is_held(self, fan: Size) -> Bool { @fans[fan].hold is not none }

// Ends the fan's hold early, if it has one.
pub fn Driver.release(edit self, fan: Size) {
  claim not @is_held(fan) and @keeps_holds(old @fans, except: fan)
  claim if not old @is_held(fan) { identical(self, old self) }

  @fans[fan].release()
}

// What's wrong now, and which parts would mend it.
pub fn Driver.report(self) -> Report {
  claim never panics
  claim every finding in result.findings {
    if finding.place is :fan(fan) {
      fan < @fans.size and faults_of(@fans[fan]).has(finding.fault)
    }
  }

  var findings = List<Finding>()
  for index, fan in @fans {
    for fault in faults_of(fan) {
      findings.push(Finding { place: :fan(index), name: fan.model.name, fault })
    }
  }

  for index, zone in @zones {
    if fault_of(@sensors[index]) is some(fault) {
      findings.push(Finding { place: :zone(index), name: zone.name, fault })
    }
  }

  Report { findings }
}

// How soon a visit is needed, how each zone stands, and which parts to bring. Those include the
// bearings and filters that the report will list within this many days.
pub fn Driver.visit_plan(self, horizon_days: Size) -> VisitPlan {
  claim never panics

  // A zone is never said to have a spare fan unless it has enough air whichever one fan it loses.
  claim result.zones.size == @zones.size
  claim every index, zone in @zones {
    if result.zones[index].state is :spare_fan {
      peak = @peaks[index].temperature()
      strengths = @fans.map(fan => strength_of(fan))
      peak is not none and every lost in zone.links { has_enough(zone, peak, strengths, lost) }
    }
  }

  // The plan never leaves out a part that the report lists, or counts one twice.
  claim result.findings == @report().findings
  claim every forecast in result.forecasts {
    every finding in result.findings {
      if finding.place == :fan(forecast.fan) {
        part = finding.fault.part
        part != forecast.part and not (part is :fan and forecast.part is :bearing)
      }
    }
  }

  claim has_no_repeats(result.forecasts)

  strengths = @fans.map(fan => strength_of(fan))
  zones = List.filled_by(
    @zones.size,
    index => outlook_of(@zones[index], @peaks[index].temperature(), strengths),
  )

  findings = @report().findings
  forecasts = forecasts_for(@fans, horizon_days)
  listed = Set.of(findings.map(it => it.place) + forecasts.map(it => Place.fan(it.fan)))
  VisitPlan { urgency: urgency_of(@zones, zones, listed), zones, findings, forecasts }
}

// Call this for each part that's fitted to a fan, which also releases it. A new sensor needs no
// call.
pub fn Driver.record_repair(edit self, fan: Size, repair: Repair) {
  // A filter has nothing to do with where a fan stalls.
  claim if repair is :new_filter { @keeps_stalls(old @fans) }
  claim not @is_held(fan) and @keeps_holds(old @fans, except: fan)

  @start_over(fan, @fans[fan].after(repair))

  // The fault may be why its zones were warm.
  for index, zone in @zones {
    if lists_fan(zone, fan) { @peaks[index] = Peak() }
  }
}

// A calibration that's under way is dropped, since it began on the fan as it was.
fn Driver.start_over(edit self, index: Size, take fan: Fan) {
  if @calibrating() == index { @underway = none }
  @fans[index] = fan
}
