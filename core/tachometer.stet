// Turns the readings of a pulse counter, which wraps, into speeds.

import ./clock { window_time }
import ./history { Gap, is_speed_over, is_unreadable, micros_in, pulses_in }
import ./model { CounterBits, Model, Rpm }

const micros_per_minute = 60_000_000

pub type Sample =
  // The window is still open.
  | pending
  | speed(Rpm)
  // The counter may have gone all the way around, or it counted more than the fan can turn.
  | lost

pub type Tachometer {
  last_count: u32? = none,
  // These two cover the window so far.
  pulses: Int = 0,
  micros: Int = 0,
  // For claims, the gaps in the last window that ended, and all those since.
  pub readonly ended: ProofOnly<List<Gap>> = proof_only([]),
  pub readonly open: ProofOnly<List<Gap>> = proof_only([]),
}
  claim if @last_count is none { @is_blank() }
  claim 0 <= @pulses < 1 << 32 and 0 <= @micros < window_time.micros()

pub fn Tachometer.new() -> Tachometer { Tachometer {} }

pub spec fn Tachometer.is_blank(self) -> Bool {
  @last_count is none and @ended.is_empty() and @open.is_empty()
}

// Whether it's `before` with one more reading, which may have ended a window.
pub spec fn Tachometer.follows(self, before: Tachometer, count: u32, elapsed: Duration) -> Bool {
  if @last_count != count { return false }
  earlier = before.last_count else return @ended == before.ended and @open == before.open
  gaps = before.open + [Gap { earlier, later: count, micros: elapsed.micros() }]
  (@ended == before.ended and @open == gaps) or (@ended == gaps and @open.is_empty())
}

// Whether this is the speed in the last window, and that ended less than two seconds ago.
pub spec fn Tachometer.shows(self, speed: Rpm?, model: Model) -> Bool {
  is_counted = @pulses == pulses_in(@open, model) and @micros == micros_in(@open)
  is_recent = micros_in(@open) < 2_000_000 and @open.all(gap => gap.is_short(model))
  is_right = match speed {
    some(rpm) => is_speed_over(rpm, @ended, model)
    none => @ended.is_empty() or is_unreadable(@ended, model)
  }

  is_counted and is_recent and is_right
}

// Takes the counter's value, `elapsed` after the last one.
pub fn Tachometer.observe(edit self, model: Model, count: u32, elapsed: Duration) -> Sample {
  // The reading is added to the history, and any speed is the one that the history gives.
  // `no_pulse_is_lost`, in history.stet, shows that this counts the real pulses through a wrap.
  claim @follows(old self, count, elapsed)
  claim every speed: Rpm? {
    if (old self).shows(speed, model) {
      match result {
        :pending => @shows(speed, model)
        :speed(rpm) => @shows(rpm, model)
        :lost => @shows(none, model)
      }
    }
  }

  // Those two allow a window to end unannounced, or an old speed to be given again. Callers count
  // samples to time their kicks and calibrations, so there has to be just one for each window.
  claim (result is :pending) == (old @last_count is none or not @open.is_empty())

  previous = replace(edit @last_count, count) else return :pending
  spec gap = Gap { earlier: previous, later: count, micros: elapsed.micros() }
  prove gap.is_short(model) == (0s <= elapsed <= longest_gap(model))
  prove gap.pulses(model) == pulses_between(previous, count, model.counter_bits)
  @open = proof_only(@open + [gap])
  if elapsed < 0s or elapsed > longest_gap(model) { return @close(:lost) }

  pulses = @pulses + pulses_between(previous, count, model.counter_bits)
  micros = @micros + elapsed.micros()
  if pulses > most_pulses(model, max(micros, window_time.micros())) { return @close(:lost) }
  if micros < window_time.micros() {
    (@pulses, @micros) = (pulses, micros)
    return :pending
  }

  rpm = Rpm.of(pulses * micros_per_minute / (micros * model.pulses_per_turn))
  @close(if rpm is some(speed) { :speed(speed) } else { :lost })
}

// Ends the window with this sample, and begins a new one at the last reading.
fn Tachometer.close(edit self, sample: Sample) -> Sample {
  @pulses = 0
  @micros = 0
  @ended = @open
  @open = proof_only([])
  sample
}

// The longest time between readings in which the counter can't go all the way around.
pub fn longest_gap(model: Model) -> Duration {
  claim result.micros() * model.max_rpm * model.pulses_per_turn
    <= ((1 << model.counter_bits) - 1) * 60_000_000

  largest_count = (1 << model.counter_bits) - 1
  largest_count * micros_per_minute / (model.max_rpm * model.pulses_per_turn) * 1us
}

fn pulses_between(earlier: u32, later: u32, bits: CounterBits) -> Int {
  Int(later -% earlier) & ((1 << bits) - 1)
}

// This rounds up, since a window can catch a pulse at each of its ends.
fn most_pulses(model: Model, micros: Int) -> Int {
  proved require 0 <= micros <= window_time.micros() + longest_gap(model).micros()

  (model.max_rpm * model.pulses_per_turn * micros).ceil_div(micros_per_minute)
}
