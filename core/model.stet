// What a fan's data sheet and its wiring say about it, before anything has been measured.

// The value of a power register, from off to `full_power`.
pub type Power = Int where 0 <= it <= full_power

pub const full_power = 255

// Turns per minute. A speed curve stores each speed in 16 bits.
pub type Rpm = Int where 0 <= it <= 65_535

pub type PulsesPerTurn = Int where 1 <= it <= 255
pub type CounterBits = Int where 1 <= it <= 32

pub data Model {
  // What the parts list calls this kind of fan.
  name: Text,
  pulses_per_turn: PulsesPerTurn = 2,
  // The width of the pulse counter. Any higher bits of its register are ignored.
  counter_bits: CounterBits = 16,
  // Anything slower counts as stopped, since a draft can turn a dead fan slowly.
  min_rpm: Rpm = 100,
  // The fan can't go faster, even with a blocked filter. This says how soon the counter can wrap.
  max_rpm: Rpm = 20_000,
  // A power at which the fan is sure to keep turning. It's used until the real one is measured.
  safe_power: Power = full_power,
  // Its speed at full power, give or take a quarter. This tells a dead motor from a slow fan.
  rated_rpm: Rpm? = none,
} where 0 < min_rpm < max_rpm and min_rpm < (rated_rpm else max_rpm) <= max_rpm
