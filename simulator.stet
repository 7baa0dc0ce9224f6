// Simulated fans, for trying the driver without hardware. A Rig is a Board.
//
// Torques are in steps of the power register. A rotor speeds up by what's left of its power after
// the bearing and the air have taken their share.

pub module

import ./fans { Board, CounterBits, Power, PulsesPerTurn }

// Below this speed the bearing begins to stick, and more so the slower it turns.
const sticking_rpm = 200.0

// Any field may be changed between calls of `advance`, to age or break the fan.
pub data Fan {
  // The speed at full power when it's new.
  top_rpm: F64 = 4000.0,
  // The bearing's friction while it turns, and while it's at rest.
  friction: F64 = 30.0,
  sticking: F64 = 60.0,
  // About how long the rotor takes to get most of the way to a new speed.
  lag_seconds: F64 = 2.0,
  pulses_per_turn: PulsesPerTurn = 2,
  counter_bits: CounterBits = 16,

  // Friction that wear has added. It's half as much again at top speed.
  wear: F64 = 0.0,
  // How much of the filter is blocked, from 0 to 1.
  clog: F64 = 0.0,
  // Most fans speed up when they have less air to move, but some slow down.
  slows_when_clogged: Bool = false,
  // Grit holds the rotor until its power has been raised to full this many times.
  kicks_to_free: Size = 0,
  is_seized: Bool = false,
  // The rotor is free, but gets no power whatever its register says.
  is_motor_dead: Bool = false,
  is_tachometer_cut: Bool = false,
  // A draft turns the rotor at this speed whenever it would be slower.
  draft_rpm: F64 = 0.0,

  power: Power = 0,
  rpm: F64 = 0.0,
  counter: u32 = 0,
  part_pulse: F64 = 0.0,
}

pub data Rig { fans: List<Fan> }

pub Rig is Board {
  fn read_pulses(self, fan: Size) -> u32 { @fans[fan].counter }

  fn write_power(edit self, fan: Size, power: Power) { @fans[fan].set_power(power) }
}

pub fn Rig.advance(edit self, time: Duration) {
  for edit fan in @fans { fan.advance(time) }
}

pub fn Fan.set_power(edit self, power: Power) {
  if power == 255 and @power < 255 and @kicks_to_free > 0 { @kicks_to_free -= 1 }
  @power = power
}

pub fn Fan.advance(edit self, time: Duration) {
  // A step that's long beside the rotor's lag would overshoot, and never settle.
  longest_step = min(@lag_seconds, 1.0) / 2.0
  steps =
    (time.float_seconds() / longest_step).ceil().to_int() else panic("a simulated fan has no lag")
  for _ in 0..steps { @step(time.float_seconds() / F64(steps)) }
}

// The air that it moves, where 1 is what it moved at full power when it was new.
pub fn Fan.airflow(self) -> F64 { @rpm / @top_rpm * (1.0 - 0.8 * @clog) }

fn Fan.step(edit self, seconds: F64) {
  if @is_seized or @kicks_to_free > 0 {
    @rpm = 0.0
    return
  }

  speed = @rpm / @top_rpm
  stuck = max(1.0 - @rpm / sticking_rpm, 0.0)
  bearing = @friction + (@sticking - @friction) * stuck + @wear * (1.0 + speed / 2.0)
  air = if @slows_when_clogged { 1.0 + 0.6 * @clog } else { 1.0 - 0.6 * @clog }
  spare = 255.0 - @friction
  drive = if @is_motor_dead { 0.0 } else { F64(@power) }
  torque = drive - bearing - spare * (speed + air * speed * speed) / 2.0
  @rpm = max(@rpm + torque / spare * @top_rpm * seconds / @lag_seconds, @draft_rpm)
  if not @is_tachometer_cut { @count(@rpm / 60.0 * F64(@pulses_per_turn) * seconds) }
}

fn Fan.count(edit self, pulses: F64) {
  total = @part_pulse + pulses
  whole = total.floor().to_int() else panic("a simulated fan's speed isn't finite")
  @part_pulse = total - F64(whole)
  @counter = u32((Int(@counter) + whole) & ((1 << @counter_bits) - 1))
}
