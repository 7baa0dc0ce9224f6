// Measures one fan, a speed sample at a time. It asks for powers, and the driver decides whether it
// may have them. It can be ended at any moment, and what it has measured by then still holds.
//
// A draft that ends looks like a stall, and one that begins looks like a start. So a threshold only
// counts once it has been found twice, either in the last calibration or by repeating the search.

import ./clock { rpm_per_pulse, window_time, windows_per_minute }
import ./curve { Curve, Point, power_of, spacing, top_point }
import ./descent { Descent }
import ./model { Power, Rpm, full_power }

// Speeds are averaged in blocks, and a fan has settled when two in a row agree. One that never does
// is taken at its last block, after about a minute, unless it's still closing in on its speed from
// below, or is coasting.
const windows_per_block = 4
const most_blocks = 8
const windows_to_restart = 8
const windows_to_start = 2

// The most that one pulse is worth in a block's speed.
const block_rpm_per_pulse = rpm_per_pulse.ceil_div(windows_per_block)

// A heavy rotor changes speed so slowly that it seems settled well before it is. In the sweep, one
// that takes longer than this to seem so is given as long again, up to about two minutes in all.
const windows_if_light = 4 * windows_per_block
const most_windows_if_heavy = 2 * most_blocks * windows_per_block

// A fan that's about to stall can look settled, so at the least power that it may be given it's
// watched for longer. A heavy one also gets there before it has slowed from the steps above.
const windows_to_stall = 2 * windows_per_minute

// A stalled fan has a minute to give its last pulse. It's at rest once another minute has passed
// without one, which even a draft of 1 rpm would give.
const windows_to_rest = windows_per_minute

// A pulse from a fan that doesn't start may be a draft that comes and goes, so it takes longer to
// be sure of rest after one.
const windows_to_rest_again = 2 * windows_per_minute

// Speeds that never settle could hold one power for ever, and keep the other fans from their turns.
const most_windows = 60 * windows_per_minute

// If this many repeats don't agree with the search before them, the air is too unsteady.
const most_repeats = 2

// A heavy fan is slow to respond, so a start agrees with the last if it's within this many steps.
const steps_early = 4
const steps_late = 2

// A repeat rests the fan briefly, so that gusts which come at a steady pace don't meet it at the
// same power again. It waits longer for the fan to stop, since it has only just had full power.
const windows_to_rest_in_repeat = 10s / window_time
const patience_in_repeat = 3

// What a fan did in one window. One that's below its least speed has stopped cooling, but may be
// far from rest, and then takes less power to start.
pub type Motion =
  | turning(Rpm)
  // It's at or above its least speed, but no faster than a draft could turn it.
  | slow(Rpm)
  | creeping(Rpm)
  | still

fn Motion.rpm(self) -> Rpm {
  match self {
    :turning(rpm) | :slow(rpm) | :creeping(rpm) => rpm
    :still => 0
  }
}

fn Motion.is_stalled(self) -> Bool { self is :creeping(_) | :still }

// The stages, in order. The stall is found before the start, so the search for the start can begin
// just above it, and the fan is never set below a power at which it has stalled.
type Stage =
  // Steps down through the curve's points.
  | sweep(Point)
  // The fan gets full power, and then goes back to the last power that kept it turning. This
  // follows a stop in the sweep, and begins each repeat.
  | restart(resume_at: Power)
  | find_stall
  // Waits for the stopped fan to come to rest. Grit stops a fan too, so this power only counts as
  // the stall if the fan starts without a kick.
  | coast
  // Steps up while the fan is at rest.
  | find_start(stopped_at: Power)
  // The fan has moved, and is followed until it's clear whether its motor did that. `last_sum` adds
  // up its speeds in the minute before this one.
  | confirm_start(stopped_at: Power, last_sum: Int)
  // The fan won't rest, so the power at which it picks up isn't its starting power.
  | confirm_stall(stopped_at: Power)
  // Something has held the fan at a slow speed. Full power shows whether its motor still works.
  | check_motor
  | done

type Repeats = Int where 0 <= it <= most_repeats
type Windows = Int where 0 <= it <= most_windows

// The samples that have come since the power last changed.
type Dwell {
  windows: Windows = 0,
  rpm_sum: Int = 0,
  // Those in a row, up to the latest, in which the fan was still.
  still_windows: Windows = 0,
  block: [Rpm; windows_per_block] = [0; windows_per_block],
  last_block: Rpm? = none,
  first_gain: Int? = none,
  has_seemed_settled: Bool = false,
}
  claim @still_windows <= @windows and 0 <= @rpm_sum <= @windows * 65_535

pub type Calibration {
  pub readonly power: Power = full_power,
  pub readonly curve: Curve = Curve {},
  // The highest power at which the turning fan stops.
  pub readonly stall: Power? = none,
  // The lowest power at which the fan starts from rest.
  pub readonly start: Power? = none,
  // Whether its motor kept the fan turning at the least power that it may be given.
  pub readonly would_not_stop: Bool = false,
  // Whether a draft hid the thresholds. The curve then goes as far down as can be seen.
  pub readonly is_in_draft: Bool = false,
  // The thresholds that were found last.
  lowest: Power,
  last_start: Power?,
  repeats: Repeats = 0,
  // How long the sweep dwells at each power, at least.
  least_windows: Windows = 0,
  stage: Stage = :sweep(top_point),
  dwell: Dwell = Dwell {},
  descent: Descent = Descent(),
}

// It won't ask for less than `lowest`, which is the stalling power that's known so far.
pub fn Calibration.new(lowest: Power, last_start: Power? = none) -> Calibration {
  claim result.keeps_to(lowest)

  Calibration { lowest, last_start }
}

// Whether it will neither ask for less than this power, nor find a lower stalling power.
pub spec fn Calibration.keeps_to(self, least: Power) -> Bool {
  noted = match @stage {
    :sweep(point) => power_of(point)
    :restart(power) | :find_start(power) | :confirm_start(power, _) | :confirm_stall(power) => power
    :find_stall | :coast | :check_motor | :done => full_power
  }

  @power >= least and @lowest >= least and noted >= least and (@stall else least) >= least
}

pub fn Calibration.is_done(self) -> Bool { @stage is :done }

// A power at which the fan has stopped, and which may yet turn out to be its stalling power.
pub fn Calibration.suspected_stall(self) -> Power? {
  match @stage {
    :coast => @power
    :find_start(power) | :confirm_start(power, _) | :confirm_stall(power) => power
    :restart(_) | :find_stall if @repeats > 0 => @lowest
    :sweep(_) | :restart(_) | :find_stall | :check_motor | :done => none
  }
}

// Takes what the fan did in the latest window.
pub fn Calibration.observe(edit self, motion: Motion) {
  claim every least: Power {
    if (old self).keeps_to(least) { @keeps_to(least) }
  }

  if @dwell.windows == most_windows { return @enter(:done, full_power) }
  @dwell.add(motion)
  if @is_gust(motion) { return @blame_draft(motion.rpm()) }

  match @stage {
    :sweep(point) => @sweep(point, motion)
    :restart(resume_at) => @restart(resume_at, motion is :turning(_))
    :find_stall => @find_stall(motion)
    :coast => @coast(motion)
    :find_start(stopped_at) => @find_start(stopped_at, motion)
    :confirm_start(stopped_at, last_sum) => @confirm_start(stopped_at, last_sum, motion)
    :confirm_stall(stopped_at) => @confirm_stall(stopped_at, motion)
    :check_motor => @check_motor(motion is :turning(_))
    :done => {}
  }
}

fn Calibration.is_gust(edit self, motion: Motion) -> Bool {
  is_descending = @power < full_power and @stage is :sweep(_) | :find_stall | :coast
  is_descending and @descent.speeds_up(motion.rpm()) and motion is :slow(_)
}

fn Calibration.sweep(edit self, point: Point, motion: Motion) {
  if motion.is_stalled() {
    if point == top_point { return @enter(:done, full_power) }

    // A slow point may have been a draft's, and then the fan stalls above it.
    limit = max(@curve.draft_limit(), @descent.settled_rpm() else 0)
    resume_at = max(power_of(point + 1), @curve.above(limit).power_for(limit))
    return @enter(:restart(resume_at), full_power)
  }

  rpm = @dwell.settled_speed(motion.rpm(), @curve.top_rpm()) else return
  if not @has_waited() { return }
  if point == top_point {
    if motion is :slow(_) { return @enter(:done, full_power) }

    // Coming up from idle takes longer than a step down does.
    @least_windows = 0
  }

  if @levels_off(motion, rpm) { return @blame_draft(rpm) }

  @record(point, motion, rpm)
  if point > 0 and power_of(point - 1) >= @lowest {
    @enter(:sweep(point - 1), power_of(point - 1))
  } else {
    @step_down()
  }
}

// Called whenever the fan seems settled. It only gets slower to respond as its speed falls, so the
// wait at one point goes for those below it too.
fn Calibration.has_waited(edit self) -> Bool {
  if not @dwell.has_seemed_settled and @dwell.windows > windows_if_light {
    @least_windows = max(@least_windows, min(2 * @dwell.windows, most_windows_if_heavy))
  }

  @dwell.has_seemed_settled = true
  @dwell.windows >= @least_windows
}

// A slow speed that the curve doesn't lead to is a draft's, and is left out.
fn Calibration.record(edit self, point: Point, motion: Motion, rpm: Rpm) {
  if motion is not :slow(_) or @curve.leads_to(point, rpm) { @curve.rpm[point] = u16(rpm) }
}

fn Calibration.restart(edit self, resume_at: Power, is_turning: Bool) {
  // A fan that has only just broken free could stop again at a power that would keep it going.
  if is_turning and @dwell.windows >= windows_to_start {
    @descent = Descent()
    @enter(:find_stall, resume_at)
  } else if @dwell.windows >= windows_to_restart {
    @enter(:done, full_power)
  }
}

fn Calibration.find_stall(edit self, motion: Motion) {
  if motion.is_stalled() { return @enter(:coast, @power) }
  if @power <= @lowest { return @wait_for_stall(motion) }

  rpm = @dwell.settled_speed(motion.rpm(), @curve.top_rpm()) else return
  if @levels_off(motion, rpm) { return @blame_draft(rpm) }

  // The draft that hid a point from the sweep may have ended since.
  point = @power / spacing
  if @power == power_of(point) and @curve.rpm[point] == 0 { @record(point, motion, rpm) }
  @step_down()
}

// The fan still turns at the least that it may be given.
fn Calibration.wait_for_stall(edit self, motion: Motion) {
  if @dwell.windows < windows_to_stall { return }
  is_out_of_patience = @dwell.windows >= patience_in_repeat * windows_to_stall
  if motion is :turning(_) {
    if @repeats == 0 {
      @would_not_stop = true
      @finish(@lowest)
    } else if is_out_of_patience {
      // Whatever stopped it here the first time, it wasn't a lack of power.
      @enter(:done, full_power)
    }
  } else if @repeats == 0 or @level_since() is not none {
    @blame_draft(motion.rpm())
  } else if is_out_of_patience {
    // It has stalled here once, and it was its motor that kept it going a step higher.
    @finish(@lowest)
  }
}

fn Calibration.level_since(self) -> Power? {
  require @dwell.windows > 0

  @descent.level_since(@dwell.rpm_sum / @dwell.windows, @curve.top_rpm())
}

fn Calibration.levels_off(edit self, motion: Motion, settled_rpm: Rpm) -> Bool {
  motion is :slow(_) and @descent.levels_off(@power, settled_rpm, @curve.top_rpm())
}

// Gives up on the thresholds, and on the points that can't be told from a draft of this speed.
fn Calibration.blame_draft(edit self, rpm: Rpm) {
  @curve = @curve.above(rpm + @curve.top_rpm() / 64)
  @enter(:check_motor, full_power)
}

fn Calibration.check_motor(edit self, is_turning: Bool) {
  if is_turning and @dwell.windows >= windows_to_start {
    @is_in_draft = true
    @enter(:done, full_power)
  } else if @dwell.windows >= windows_to_restart {
    // There's no telling when the motor died, or which points it spoiled.
    @curve = Curve {}
    @enter(:done, full_power)
  }
}

fn Calibration.coast(edit self, motion: Motion) {
  // A fan that had stalled wouldn't pick up again on the same power.
  if motion is :turning(_) { return @enter(:done, full_power) }

  stopped_at = @power
  start_to_repeat = if @repeats > 0 { @last_start } else { none }
  patience = if start_to_repeat is none { 1 } else { patience_in_repeat }
  if start_to_repeat is some(start) and @dwell.still_windows >= windows_to_rest_in_repeat {
    @power = max(stopped_at, start - steps_early - 1)
    @step_up(:find_start(stopped_at))
  } else if @dwell.still_windows >= windows_to_rest {
    @step_up(:find_start(stopped_at))
  } else if motion is not :still and @dwell.windows > patience * windows_per_minute {
    // In a draft that's close to its least speed, a fan seems to stall whenever a window is short
    // of a pulse. It really stalled higher up, when it first got down to that speed.
    if @level_since() is some(power) {
      return @end_search(min(max(power, stopped_at + 1), full_power), none)
    }

    @step_up(:confirm_stall(stopped_at))
  }
}

fn Calibration.find_start(edit self, stopped_at: Power, motion: Motion) {
  if motion is not :still {
    @enter(:confirm_start(stopped_at, 0), @power)
  } else if @dwell.windows >= windows_to_start {
    @step_up(:find_start(stopped_at))
  }
}

fn Calibration.confirm_start(edit self, stopped_at: Power, last_sum: Int, motion: Motion) {
  match motion {
    :turning(_) | :slow(_) => @end_search(stopped_at, @power)
    :creeping(_) => @creep(stopped_at, last_sum)
    :still => if @dwell.still_windows >= windows_to_rest_again { @step_up(:find_start(stopped_at)) }
  }
}

// A heavy fan can be slow to reach its least speed, so it gets a step more each minute. If its
// motor is turning it, and not a draft, each minute is then faster than the last.
fn Calibration.creep(edit self, stopped_at: Power, last_sum: Int) {
  if @dwell.windows < windows_per_minute { return }

  if @dwell.rpm_sum > last_sum {
    @step_up(:confirm_start(stopped_at, @dwell.rpm_sum))
  } else {
    @step_up(:confirm_stall(stopped_at))
  }
}

fn Calibration.confirm_stall(edit self, stopped_at: Power, motion: Motion) {
  if not motion.is_stalled() {
    @end_search(stopped_at, none)
  } else if @dwell.windows >= windows_to_start {
    @step_up(:confirm_stall(stopped_at))
  }
}

// Keeps thresholds that agree with the last ones, or else seeks them again from a step above.
fn Calibration.end_search(edit self, stall: Power, start: Power?) {
  // At first, a `lowest` of 0 means that no stalling power is known.
  if stall == @lowest and (stall > 0 or @repeats > 0) {
    now = start else return @finish(stall)
    if @last_start is some(last) and last - steps_early <= now <= last + steps_late {
      // A gust can only have made one of them too low.
      @start = max(now, last)
      return @finish(stall)
    }
  }

  if @repeats == most_repeats { return @blame_draft(@curve.draft_limit()) }
  @repeats += 1
  @lowest = stall
  @last_start = start
  @enter(:restart(min(stall + 1, full_power)), full_power)
}

fn Calibration.step_down(edit self) { @enter(:find_stall, max(@power - 1, @lowest)) }

fn Calibration.step_up(edit self, stage: Stage) {
  next = @power + 1
  if next < full_power { @enter(stage, next) } else { @enter(:done, full_power) }
}

fn Calibration.finish(edit self, stall: Power) {
  @stall = stall

  // A speed that was seen at such a power was that of a draft, or of a fan that was still slowing.
  for point in 0..top_point {
    if power_of(point) <= stall and not @would_not_stop { @curve.rpm[point] = 0 }
  }

  @enter(:done, full_power)
}

fn Calibration.enter(edit self, stage: Stage, power: Power) {
  @stage = stage
  @power = power
  @dwell = Dwell {}
}

fn Dwell.add(edit self, motion: Motion) {
  require @windows < most_windows

  @block[@windows % windows_per_block] = motion.rpm()
  @windows += 1
  @rpm_sum += motion.rpm()
  @still_windows = if motion is :still { @still_windows + 1 } else { 0 }
}

// Takes the latest window's speed, and returns the fan's if it has stopped changing. `top_rpm` is 0
// until that has been measured.
fn Dwell.settled_speed(edit self, rpm: Rpm, top_rpm: Rpm) -> Rpm? {
  if @windows % windows_per_block != 0 { return none }

  block = @block.sum() / windows_per_block
  previous = try replace(edit @last_block, block)

  // Two blocks of a steady fan can differ by a pulse.
  gain = block - previous
  is_steady = gain.abs() <= block_rpm_per_pulse + block / 200

  // A heavy fan can gain that little while it's still well short of its top speed, and so can one
  // whose motor dies on the way up.
  is_at_peak = gain <= 0 and rpm >= block - rpm_per_pulse - block / 100
  if is_steady and (top_rpm > 0 or is_at_peak) { return block }

  // Cut short, a heavy fan's top speed would depend on how fast it had been going in service.
  first_gain = @first_gain else gain
  @first_gain = first_gain
  is_closing_in = 0 < gain < first_gain

  // After a minute, only a rotor that has lost its motor is slowing this fast.
  is_coasting = -gain > max(top_rpm, block) / 40
  is_overdue = @windows >= most_blocks * windows_per_block
  if is_overdue and not is_closing_in and not is_coasting { block } else { none }
}
