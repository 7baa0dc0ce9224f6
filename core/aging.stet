// What a profile keeps of how fast its fan is using up its bearing and its filter.

import ./curve { Curve }
import ./fit { Fit }
import ./trend { Mark, Trend }

// A starting power is a whole number of steps, so a rise of one may be next to nothing.
const start_noise = 0.5

// A filter's forecast, which goes on after the fan that measured it has been replaced.
pub data Countdown { hours_to_go: Size, hours_to_end: Size }

pub data Aging {
  wear: Trend = Trend {},
  // The rise of the starting power, which alone shows a bearing that only sticks at rest.
  sticking: Trend = Trend {},
  dust: Trend = Trend {},
  // The last curve that added to those, which forecasts begin from.
  curve: Curve = Curve {},
  curve_hours_ago: u16 = 0,
  countdown: Countdown? = none,
}

// Takes what a calibration measured. `start_rise` is none if it found no starting power.
internal fn Aging.note(edit self, curve: Curve, start_rise: Int?, fit: Fit?, shows_dust: Bool) {
  if start_rise is none and fit is none { return }
  @curve = curve
  @curve_hours_ago = 0
  if start_rise is some(rise) and Mark(F64(rise), start_noise) is some(mark) {
    @sticking.note(mark)
  }

  found = fit else return
  if Mark(found.wear, found.wear_noise) is some(mark) { @wear.note(mark) }
  if shows_dust and Mark(found.air, found.air_noise) is some(mark) { @dust.note(mark) }
}

// Once all that it holds is out of date, this changes nothing.
internal fn Aging.pass_hour(edit self) {
  if [@wear, @sticking, @dust].any(trend => not trend.is_empty()) {
    @curve_hours_ago = @curve_hours_ago.saturating_add(1)
  }

  @wear.pass_hour()
  @sticking.pass_hour()
  @dust.pass_hour()
  before = @countdown.take() else return
  if before.hours_to_end > 1 {
    @countdown = Countdown {
      hours_to_go: max(before.hours_to_go - 1, 0),
      hours_to_end: before.hours_to_end - 1,
    }
  }
}

internal fn Aging.with_new_bearing(self) -> Aging {
  Aging { ..self, wear: Trend {}, sticking: Trend {} }
}

internal fn Aging.with_new_filter(self) -> Aging {
  Aging { ..self, dust: Trend {}, countdown: none }
}
