// Measures one fan, a speed sample at a time. It asks for powers, and the driver decides whether it
// may have them. It can be ended at any moment, and what it has measured by then still holds.

import ./curve { Curve, Point, power_of, top_point }
import ./model { Power, Rpm, full_power }

// Speeds are averaged in blocks, and a fan has settled when two in a row agree. One that never does
// is taken at its last block, after about a minute.
const windows_per_block = 4
const most_blocks = 8
const windows_to_restart = 8
const windows_to_start = 2

// The stages, in order. The stall is found before the start, so the search for the start can begin
// just above it, and the fan is never set below a power at which it has stalled.
type Stage =
  // Steps down through the curve's points.
  | sweep(Point)
  // The sweep has stopped the fan. It gets full power, and then goes back to the last good point.
  | restart(resume_at: Power)
  | find_stall
  // Grit stops a fan too, so this power only counts as the stall if the fan starts without a kick.
  | find_start(stopped_at: Power)
  | done

// The samples that have come since the power last changed.
type Hold { windows: Int = 0, block_sum: Int = 0, last_block: Int? = none }

pub type Calibration {
  pub readonly power: Power = full_power,
  pub readonly curve: Curve = Curve {},
  // The highest power at which the turning fan stops.
  pub readonly stall: Power? = none,
  // The lowest power at which the stopped fan starts.
  pub readonly start: Power? = none,
  lowest: Power,
  stage: Stage = :sweep(top_point),
  hold: Hold = Hold {},
}

// It won't ask for less than `lowest`, which is the stalling power that's known so far.
pub fn Calibration.new(lowest: Power) -> Calibration { Calibration { lowest } }

pub fn Calibration.is_done(self) -> Bool { @stage is :done }

// A power at which the fan has stopped, and which may yet turn out to be its stalling power.
pub fn Calibration.suspected_stall(self) -> Power? {
  if @stage is :find_start(stopped_at) { stopped_at } else { none }
}

// Takes the fan's speed in the latest window, which is none if it was stopped.
pub fn Calibration.observe(edit self, speed: Rpm?) {
  @hold.windows += 1
  match @stage {
    :sweep(point) => @sweep(point, speed)
    :restart(resume_at) => @restart(resume_at, speed is not none)
    :find_stall => @find_stall(speed)
    :find_start(stopped_at) => @find_start(stopped_at, speed is not none)
    :done => {}
  }
}

fn Calibration.sweep(edit self, point: Point, speed: Rpm?) {
  rpm = speed else {
    if point == top_point { return @enter(:done, full_power) }
    return @enter(:restart(power_of(point + 1)), full_power)
  }

  @curve.rpm[point] = u16(@hold.settled_speed(rpm) else return)
  if point > 0 and power_of(point - 1) >= @lowest {
    @enter(:sweep(point - 1), power_of(point - 1))
  } else {
    @step_down()
  }
}

fn Calibration.restart(edit self, resume_at: Power, is_turning: Bool) {
  // A fan that has only just broken free could stop again at a power that would keep it going.
  if is_turning and @hold.windows >= windows_to_start {
    @enter(:find_stall, resume_at)
  } else if @hold.windows >= windows_to_restart {
    @enter(:done, full_power)
  }
}

fn Calibration.find_stall(edit self, speed: Rpm?) {
  rpm = speed else return @step_up(@power)
  if @hold.settled_speed(rpm) is not none { @step_down() }
}

fn Calibration.find_start(edit self, stopped_at: Power, is_turning: Bool) {
  if is_turning {
    @stall = stopped_at
    @start = @power
    @enter(:done, full_power)
  } else if @hold.windows >= windows_to_start {
    @step_up(stopped_at)
  }
}

fn Calibration.step_down(edit self) {
  if @power > @lowest { return @enter(:find_stall, @power - 1) }

  // The fan still turns at the least that it may be given, so that figure stands.
  @stall = @lowest
  @enter(:done, full_power)
}

fn Calibration.step_up(edit self, stopped_at: Power) {
  next = @power + 1
  if next < full_power { @enter(:find_start(stopped_at), next) } else { @enter(:done, full_power) }
}

fn Calibration.enter(edit self, stage: Stage, power: Power) {
  @stage = stage
  @power = power
  @hold = Hold {}
}

// Adds a sample, and returns the fan's speed if it has stopped changing.
fn Hold.settled_speed(edit self, rpm: Rpm) -> Int? {
  @block_sum += rpm
  if @windows % windows_per_block != 0 { return none }

  block = replace(edit @block_sum, 0) / windows_per_block
  previous = try replace(edit @last_block, block)

  // Two blocks of a steady fan can differ by a pulse, which is up to 8 rpm.
  is_steady = (block - previous).abs() <= 8 + block / 200
  if is_steady or @windows >= most_blocks * windows_per_block { block } else { none }
}
