// What a fan's counter and the clock have said, and the speed that follows from that. This is for
// claims alone, and shares nothing with the tachometer that it checks.

import ./model { Model }

// Two readings of a counter, one tick apart.
pub spec data Gap { earlier: u32, later: u32, micros: Int }

pub spec fn Gap.pulses(self, model: Model) -> Int {
  (Int(@later) - Int(@earlier)).floor_mod(1 << model.counter_bits)
}

// Whether a fan at its `max_rpm` would leave the counter short of going all the way around.
pub spec fn Gap.is_short(self, model: Model) -> Bool {
  0 <= @micros
    and @micros * model.max_rpm * model.pulses_per_turn
      <= ((1 << model.counter_bits) - 1) * 60_000_000
}

pub spec fn pulses_in(gaps: [Gap], model: Model) -> Int { gaps.sum(gap => gap.pulses(model)) }

pub spec fn micros_in(gaps: [Gap]) -> Int { gaps.sum(gap => gap.micros) }

// Whether this is the speed over those gaps. They last two seconds or more, and none hides a wrap.
pub spec fn is_speed_over(rpm: Int, gaps: [Gap], model: Model) -> Bool {
  micros_in(gaps) >= 2_000_000
    and gaps.all(gap => gap.is_short(model))
    and rpm == pulses_in(gaps, model) * 60_000_000 / (micros_in(gaps) * model.pulses_per_turn)
}

// Whether they give no speed, since one could hide a wrap, or they're a whole pulse ahead of a fan
// at its `max_rpm`, or their speed is too high to hold.
pub spec fn is_unreadable(gaps: [Gap], model: Model) -> Bool {
  pulses = pulses_in(gaps, model)
  micros = max(micros_in(gaps), 2_000_000)
  gaps.any(gap => not gap.is_short(model))
    or (pulses - 1) * 60_000_000 >= model.max_rpm * model.pulses_per_turn * micros
    or pulses * 60_000_000 / (micros * model.pulses_per_turn) > 65_535
}

// A short gap counts the pulses that the fan really gave, however the counter wraps, and whatever
// is in the bits above it. The fan can be less than a pulse ahead of its `max_rpm`.
pub proof fn no_pulse_is_lost(gap: Gap, model: Model, pulses: Int) {
  require gap.is_short(model), pulses >= 0
  require (pulses - 1) * 60_000_000 < gap.micros * model.max_rpm * model.pulses_per_turn
  require Int(gap.later) % (1 << model.counter_bits)
    == (Int(gap.earlier) + pulses) % (1 << model.counter_bits)

  claim gap.pulses(model) == pulses
}

// The powers that a fan had over some ticks, and the speeds of the windows that ended in them.
pub spec data Spell { powers: List<Int> = [], speeds: List<Int> = [] }

// Whether the fan was at or above its least speed each time.
pub spec fn Spell.is_unbroken(self, model: Model) -> Bool {
  every rpm in @speeds { rpm >= model.min_rpm }
}

// Whether it lasted for 30 windows, which is a minute or more, on no more than this power.
pub spec fn Spell.is_a_minute_at(self, most: Int) -> Bool {
  @speeds.size >= 30 and every power in @powers { power <= most }
}
