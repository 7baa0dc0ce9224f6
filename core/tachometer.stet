// Turns the readings of a pulse counter, which wraps, into speeds.

import ./model { CounterBits, Model, Rpm }

// Pulses are counted for at least this long. With two a turn, one pulse is then worth 15 rpm.
pub const window = 2s

const micros_per_minute = 60_000_000

pub type Sample =
  // The window is still open.
  | pending
  | speed(Rpm)
  // The counter may have gone all the way around, or it counted more than the fan can turn.
  | lost

pub type Tachometer {
  last_count: u32? = none,
  // These two cover the window so far.
  pulses: Int = 0,
  micros: Int = 0,
}
  claim 0 <= @pulses < 1 << 32 and 0 <= @micros < window.micros()

pub fn Tachometer.new() -> Tachometer { Tachometer {} }

// Takes the counter's value, `elapsed` after the last one.
pub fn Tachometer.observe(edit self, model: Model, count: u32, elapsed: Duration) -> Sample {
  // A speed is the window's pulses over its time, and never spans a gap that could hide a wrap.
  claim @last_count == count
  claim if result is :speed(rpm) {
    old @last_count is some(earlier)
      and 0s <= elapsed <= longest_gap(model)
      and rpm
        == (old @pulses + pulses_between(earlier, count, model.counter_bits)) * 60_000_000
          / ((old @micros + elapsed.micros()) * model.pulses_per_turn)
  }

  claim if result is :pending and old @last_count is some(earlier) {
    0s <= elapsed <= longest_gap(model)
      and @pulses == old @pulses + pulses_between(earlier, count, model.counter_bits)
      and @micros == old @micros + elapsed.micros()
  }

  claim result is :pending or (@pulses == 0 and @micros == 0)

  previous = replace(edit @last_count, count) else return :pending
  if elapsed < 0s or elapsed > longest_gap(model) { return @close(:lost) }

  pulses = @pulses + pulses_between(previous, count, model.counter_bits)
  micros = @micros + elapsed.micros()
  if pulses > most_pulses(model, max(micros, window.micros())) { return @close(:lost) }
  if micros < window.micros() {
    (@pulses, @micros) = (pulses, micros)
    return :pending
  }

  rpm = Rpm.of(pulses * micros_per_minute / (micros * model.pulses_per_turn))
  @close(if rpm is some(speed) { :speed(speed) } else { :lost })
}

// Ends the window with this sample, and begins a new one at the last reading.
fn Tachometer.close(edit self, sample: Sample) -> Sample {
  @pulses = 0
  @micros = 0
  sample
}

// The longest time between readings in which the counter can't go all the way around.
pub fn longest_gap(model: Model) -> Duration {
  claim result.micros() * model.max_rpm * model.pulses_per_turn
    <= ((1 << model.counter_bits) - 1) * 60_000_000

  largest_count = (1 << model.counter_bits) - 1
  largest_count * micros_per_minute / (model.max_rpm * model.pulses_per_turn) * 1us
}

fn pulses_between(earlier: u32, later: u32, bits: CounterBits) -> Int {
  Int(later -% earlier) & ((1 << bits) - 1)
}

// However the counter wraps, and whatever is in the bits above it, no pulse is lost or made up.
pub proof fn wrapping_is_harmless(earlier: u32, later: u32, bits: CounterBits, pulses: Int) {
  require 0 <= pulses < 1 << bits
  require Int(later) % (1 << bits) == (Int(earlier) + pulses) % (1 << bits)

  claim pulses_between(earlier, later, bits) == pulses
}

// This rounds up, since a window can catch a pulse at each of its ends.
fn most_pulses(model: Model, micros: Int) -> Int {
  proved require 0 <= micros <= window.micros() + longest_gap(model).micros()

  (model.max_rpm * model.pulses_per_turn * micros).ceil_div(micros_per_minute)
}
