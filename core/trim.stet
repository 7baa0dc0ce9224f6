// Makes up the power that a fan turns out to need where its curve is only a guess. The curve itself
// is left alone, since faults are judged by it.

import ./curve { Curve }
import ./model { Power }
import ./watch { Minute }

// Too much air is the safe side, and a guess can be twice as steep as the fan's own curve. So a
// surplus is only given up by this share at a time, which can't overshoot.
const surplus_divisor = 4

pub type Trim {
  steps: Power = 0,
  // The curve is known to be right from this power up.
  trusted: Power = 0,
}

pub fn Trim.new() -> Trim { Trim {} }

// The power to give where the curve says `power`.
pub fn Trim.added_to(self, power: Power) -> Power { max(power, min(power + @steps, @trusted)) }

// Where to read the curve, for the speed that this power really gives.
pub fn Trim.taken_from(self, power: Power) -> Power {
  if power >= @trusted { power } else { max(power - @steps, 0) }
}

// Only what holds at each of the minute's powers is counted, so a rotor's lag adds little.
pub fn Trim.learn(edit self, minute: Minute, curve: Curve, trusted: Power) {
  @trusted = trusted
  if minute.least_power > trusted or minute.rpm >= curve.top_rpm() { return }

  // This is the most power for which the curve promises no more than the fan gave.
  guess = max(curve.power_for(minute.rpm + 1) - 1, 0)
  surplus = @steps - max(minute.most_power - guess, 0)
  @steps = max(@steps - max(surplus, 0) / surplus_divisor, minute.least_power - guess)
}
