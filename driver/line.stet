// The line for calibration: whose turn it is, and how a turn begins and ends.

part of fans

type CalibrationUnderway {
  fan: Size,
  calibration: Calibration,
  // Whether it has given the fan so little power that it may be stopping.
  was_below_idle: Bool = false,
}

fn Driver.consider_calibrating(edit self) {
  claim @has_same_histories(old @fans)
  claim if old @underway is none and @underway is some(underway) { not underway.was_below_idle }

  if @fans.is_empty() { return }
  candidate = @next_candidate
  @next_candidate = (candidate + 1) % @fans.size
  if not @fans[candidate].is_due(@can_spare(candidate)) { return }
  fan = @first_in_line(candidate)
  if @fans[fan].is_due(@can_spare(fan)) { @begin_calibration(fan) }
}

// The candidate gives way to whichever fan has waited longest, if that's due or is about to be.
fn Driver.first_in_line(self, candidate: Size) -> Size {
  proved require candidate < @fans.size
  claim result < @fans.size

  var first = candidate
  for index, fan in @fans {
    is_waiting = fan.is_due(false) or fan.is_about_to_be_due()
    if is_waiting and fan.profile.turn < @fans[first].profile.turn { first = index }
  }

  first
}

fn Driver.begin_calibration(edit self, fan: Size) {
  proved require fan < @fans.size
  proved require @fans[fan].hold is none and not @fans[fan].stalls.is_between_kicks()

  // A fan keeps its place in line until its calibration ends, so one that a restart cuts off begins
  // the next run. But the first of a run gives up its place at once, or a fan that never finishes
  // would hold up the rest.
  is_first_of_run = not replace(edit @has_begun_calibrating, true)
  if is_first_of_run { @send_to_back_of_line(fan) }

  calibration = Calibration(@fans[fan].stall_power(), @fans[fan].profile.start)
  @underway = CalibrationUnderway { fan, calibration }
  @check_partners(fan)
}

fn Driver.end_calibration(edit self) {
  claim @only_forgets(old self)
  claim every fan, before in old @fans {
    old @calibrating() == fan or identical(@fans[fan], before)
  }

  underway = @underway.take() else return
  @send_to_back_of_line(underway.fan)
  @fans[underway.fan].end_calibration(underway.calibration, underway.was_below_idle)
}

// The line is in order of the profiles' `turn`, so that it survives a restart.
fn Driver.send_to_back_of_line(edit self, fan: Size) {
  proved require fan < @fans.size

  var last: u32 = 0
  for other in @fans { last = max(last, other.profile.turn) }

  // Only a made-up profile could bring the numbers to their end.
  @fans[fan].set_turn(last.saturating_add(1))
}
