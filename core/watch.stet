// Follows a fan that's turning in service, in stretches of about a minute.

import ./clock { rpm_per_pulse, windows_per_minute }
import ./curve { Curve }
import ./history { Spell }
import ./model { Power, Rpm, full_power }

const windows_per_stretch = windows_per_minute

// One stretch can be off the curve just because the rotor lags behind a change of power.
const strays_to_doubt = 3

type Strays = Int where 0 <= it <= strays_to_doubt

type Stretch {
  windows: Int = 0,
  rpm_sum: Int = 0,
  least_power: Power = full_power,
  most_power: Power = 0,
}
  claim 0 <= @windows <= windows_per_stretch and 0 <= @rpm_sum <= @windows * 65_535

// A stretch's mean speed. The rotor may still have been on its way from a power that it had in the
// stretch before, so the powers are those of both.
pub data Minute { rpm: Rpm, least_power: Power, most_power: Power }

pub type Watch {
  stretch: Stretch = Stretch {},
  // The first stretch is left out, since the fan is still coming down from a kick.
  last_stretch: Stretch? = none,
  // The most power that the fan had in the last stretch, which kept it turning throughout.
  pub readonly proven_power: Power? = none,
  strays: Strays = 0,
  // For claims, the last stretch and all that has happened since.
  pub readonly ended: ProofOnly<Spell> = proof_only(Spell {}),
  pub readonly open: ProofOnly<Spell> = proof_only(Spell {}),
}
  claim @open.speeds.size == @stretch.windows < windows_per_stretch
  claim every power in @open.powers { power <= @stretch.most_power }
  claim if @proven_power is some(power) {
    @last_stretch is not none and @ended.is_a_minute_at(power)
  }

pub fn Watch.new() -> Watch { Watch {} }

pub spec fn Watch.is_blank(self) -> Bool { @ended == Spell {} and @open == Spell {} }

// Whether it's `before` with one more tick, which may have ended a window and a stretch.
pub spec fn Watch.follows(self, before: Watch, power: Power, speeds: [Int]) -> Bool {
  spell = Spell { powers: before.open.powers + [power], speeds: before.open.speeds + speeds }
  (@ended == before.ended and @open == spell) or (@ended == spell and @open == Spell {})
}

pub fn Watch.note_power(edit self, power: Power) {
  @open = proof_only(Spell { ..@open, powers: @open.powers + [power] })
  @stretch.least_power = min(@stretch.least_power, power)
  @stretch.most_power = max(@stretch.most_power, power)
}

// Counts a window in which the fan turned, and returns the minute that it ends, if any.
pub fn Watch.note_speed(edit self, rpm: Rpm, curve: Curve, fastest_draft: Rpm) -> Minute? {
  @open = proof_only(Spell { ..@open, speeds: @open.speeds + [rpm] })
  @stretch.windows += 1
  @stretch.rpm_sum += rpm
  if @stretch.windows < windows_per_stretch { return none }

  @ended = @open
  @open = proof_only(Spell {})
  ended = replace(edit @stretch, Stretch {})
  before = try replace(edit @last_stretch, ended)
  @proven_power = ended.most_power
  minute = Minute {
    rpm: ended.rpm_sum / windows_per_stretch,
    least_power: min(ended.least_power, before.least_power),
    most_power: max(ended.most_power, before.most_power),
  }

  has_strayed = minute.strays_from(curve, fastest_draft)
  @strays = if has_strayed { min(@strays + 1, strays_to_doubt) } else { 0 }
  minute
}

// Whether the fan has stopped following its curve.
pub fn Watch.has_drifted(self) -> Bool { @strays >= strays_to_doubt }

fn Minute.strays_from(self, curve: Curve, fastest_draft: Rpm) -> Bool {
  if not curve.covers(@least_power) { return false }
  tolerance = max(curve.top_rpm() / 40, 2 * rpm_per_pulse)

  // A curve bends sharply where the fan is about to stick, so a line up from there runs too low.
  expected = max(curve.rpm_at(@most_power), curve.above(fastest_draft).rpm_at(@most_power))
  fastest = max(expected + tolerance, fastest_draft)
  @rpm < curve.rpm_at(@least_power) - tolerance or @rpm > fastest
}
