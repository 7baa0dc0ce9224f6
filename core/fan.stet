// What the driver knows about one fan, and the power that follows from it.

// This covers the modules that it imports too.
must not panic

import ./calibration { Calibration, Motion }
import ./clock { rpm_per_pulse, time_passed }
import ./curve { Curve, draft_limit_at, draft_limit_if_rated, power_of, top_only }
import ./hold { Hold }
import ./learning { learn }
import ./mending { mended }
import ./model { Model, Power, Rpm, full_power }
import ./motor { Motor }
import ./profile {
  Profile, draft_limit, highest_top_rpm, is_sound, keeps_stall, last_measured, rpm_at_full_effort,
  strength,
}
import ./repair { Repair, repaired, unmeasured }
import ./sharing { Offer }
import ./stalls { Stalls }
import ./tachometer { Tachometer }
import ./trim { Trim }
import ./watch { Watch }
import ./zone { Permille, whole }

// How far a fan is kept above a power at which it has stalled.
const stall_margin = 8

// The most power that a fan has between kicks, if it's allowed so little.
const resting_power = full_power / 2

// Below this share of its top speed, a fan's motor adds too little to a draft to be missed.
const least_telling_effort = 150

// The time between calibrations. It's shorter if the last was cut short or has been put in doubt.
const routine_wait = 7 * 24h
const wait_if_spare = 30m
const wait_if_needed = 6h

// Long enough for a fan to show that it runs on a lower power, before a calibration may use that.
const time_to_prove_power = 3m

// Most fans have been measured by now, and one that hasn't still has time to reach its air.
const patience_unmeasured = 8m

pub type Fan {
  pub readonly model: Model,
  pub readonly tachometer: Tachometer = Tachometer(),
  // The speed in the latest window, if it's known.
  pub readonly speed: Rpm? = none,
  pub readonly stalls: Stalls = Stalls(),
  // A power that has proved too low since the fan's stalling power was last measured.
  too_low: Power? = none,
  pub readonly watch: Watch = Watch(),
  motor: Motor = Motor(),
  trim: Trim = Trim(),
  pub readonly profile: Profile = Profile {},
  // The highest first top speed among the fans of its model that have been calibrated since
  // start-up.
  model_top_rpm: Rpm = 0,
  since_calibration: Duration = routine_wait,
  is_profile_current: Bool = false,
  // Whether it has left its curve since its last calibration.
  has_drifted: Bool = false,
  time_in_service: Duration = 0s,
  // The profile counts whole hours. This begins halfway, so that restarts lose no time on average.
  time_in_hour: Duration = 30m,
  pub readonly hold: Hold? = none,
  // Whether its held power may not keep it turning. It then gets at least its idle.
  is_hold_in_doubt: Bool = false,
}
  claim @tachometer.shows(@speed, @model)
  claim @watch.ended.is_unbroken(@model) and @watch.open.is_unbroken(@model)
  claim @watch.proven_power is none or not @stalls.is_between_kicks()
  // A motor that's in doubt is only trusted again once it has outrun any draft.
  claim every method {
    if old @motor.is_in_doubt and not @motor.is_in_doubt { @is_too_fast_for_a_draft() }
  }

// A new Fan gets full power until it's seen to turn, and is then due for calibration.
pub fn Fan.new(take model: Model) -> Fan {
  claim result.motor.is_in_doubt

  Fan { model }
}

// Starts afresh with this profile, and with what's known of its model.
fn Fan.with_profile(self, profile: Profile) -> Fan {
  claim result.motor.is_in_doubt

  Fan { model: @model, model_top_rpm: @model_top_rpm, profile }
}

pub fn Fan.restored_from(self, saved: Profile) -> Fan {
  @with_profile(mended(saved, @model.rated_rpm))
}

pub fn Fan.after(self, repair: Repair) -> Fan {
  fresh = @with_profile(repaired(@profile, repair))

  // A filter doesn't stall a fan, so a new one doesn't excuse its stalls.
  if repair is :new_filter { Fan { ..fresh, stalls: @stalls, too_low: @too_low } } else { fresh }
}

// It was at or above its least speed when last measured, and that wasn't just a draft's doing.
pub spec fn Fan.is_working(self) -> Bool {
  rpm = @speed else return false
  rpm >= @model.min_rpm and (not @motor.is_in_doubt or @is_too_fast_for_a_draft())
}

// A motor can die at any moment, so this takes nothing on trust from an earlier check.
pub spec fn Fan.is_surely_working(self) -> Bool { @is_working() and @is_too_fast_for_a_draft() }

// README.md puts this at more than 30 rpm above a ninth of its top speed, or else of its model's.
// Whatever has been measured, a rated fan's top speed may be a quarter above its rating.
spec fn Fan.is_too_fast_for_a_draft(self) -> Bool {
  first_rpm = if @profile.sound_rpm > 0 { @profile.sound_rpm } else { @profile.first_curve.rpm[15] }
  own_rpm = max(@profile.curve.rpm[15], first_rpm)
  top_rpm = if own_rpm > 0 { own_rpm } else { @model_top_rpm }
  @speed is some(rpm)
    and (rpm - 30) * 9 > top_rpm
    and if @model.rated_rpm is some(rated) { (rpm - 30) * 9 * 4 > rated * 5 }
}

// A fan that only the air is turning counts as stopped, once that has been found out.
pub fn Fan.is_turning(self) -> Bool {
  claim result == @is_working()

  @speed is some(rpm) and rpm >= @model.min_rpm and (not @motor.is_in_doubt or @outruns_draft())
}

pub fn Fan.is_stopped(self) -> Bool { @speed is not none and not @is_turning() }

pub fn Fan.is_driven(self) -> Bool {
  claim result == @is_surely_working()

  // No draft passes for the motor of a fan that's within its rating, whatever its profile says.
  claim every top_rpm: Rpm {
    if result and 4 * top_rpm <= 5 * (@model.rated_rpm else 0) { 10 * (@speed else 0) > top_rpm }
  }

  @is_turning() and @outruns_draft()
}

// Twice the fastest draft leaves room for wear since the curve was measured.
pub fn Fan.effort_to_outrun_draft(self) -> Permille {
  top_rpm = @profile.curve.top_rpm()
  if top_rpm == 0 { 0 } else { min(2 * @fastest_draft() * whole / top_rpm, whole) }
}

fn Fan.outruns_draft(self) -> Bool { @speed is some(rpm) and rpm > @fastest_draft() }

// Until it has been measured, another fan of its model can say how fast it should go. A rating
// counts even afterward, so that nothing in a profile can make a draft pass for the motor.
fn Fan.fastest_draft(self) -> Rpm {
  top_rpm = if highest_top_rpm(@profile) > 0 { highest_top_rpm(@profile) } else { @model_top_rpm }
  max(draft_limit_at(top_rpm), draft_limit_if_rated(@model.rated_rpm else 0))
}

// Takes the top speed of a fan of its model. If its own was no more than a draft's beside that, it
// was measured with a dead motor, and is due to be measured again.
pub fn Fan.compare_with(edit self, top_rpm: Rpm) {
  claim @has_history_of(old self) and keeps_stall(old @profile, @profile)
  claim @stall_power() == old @stall_power()

  @model_top_rpm = max(@model_top_rpm, top_rpm)
  if 0 < highest_top_rpm(@profile) <= draft_limit_at(top_rpm) {
    @profile = unmeasured(@profile)
    @since_calibration = routine_wait
  }
}

// Finds out whether the motor works, within about two minutes. A slow fan is settled in seconds.
// That takes full power, so a held fan is left alone.
pub fn Fan.check_motor(edit self) {
  if @hold is none { @motor.begin_check() }
}

// The least power that calibration may give it.
pub fn Fan.stall_power(self) -> Power { @profile.stall else 0 }

// The least power that it may have outside calibration, unless it has stopped or is held.
pub fn Fan.floor(self) -> Power {
  claim if @profile.stall is some(stall) {
    result > stall or result == full_power
  } else {
    result >= @model.safe_power
  }

  if @profile.stall is some(stall) { safely_above(stall) } else { @model.safe_power }
}

// The least power that cooling gives it while it turns.
pub fn Fan.idle_power(self) -> Power { max(@floor(), safely_above(@too_low else return @floor())) }

// A power that has lately kept it turning for a minute or more. Wear may have raised its stalling
// power since that was measured, so this is the only one that calibration can be sure of.
pub fn Fan.proven_power(self) -> Power {
  claim result == 255 or @has_run_on(result)

  @watch.proven_power else full_power
}

// It turned for a minute on no more than this power, and hasn't stopped in service since.
pub spec fn Fan.has_run_on(self, power: Power) -> Bool {
  @watch.ended.is_a_minute_at(power)
    and @watch.ended.is_unbroken(@model)
    and @watch.open.is_unbroken(@model)
}

// Whether it has noted the power that it had for a tick, and any speed that was measured then.
pub spec fn Fan.has_noted(self, before: Fan, power: Power) -> Bool {
  @watch.follows(before.watch, power, if @has_new_speed() { [@speed else 0] } else { [] })
}

// Whether the latest reading ended a window.
spec fn Fan.has_new_speed(self) -> Bool {
  @tachometer.open.is_empty() and not @tachometer.ended.is_empty()
}

pub spec fn Fan.has_history_of(self, other: Fan) -> Bool {
  @has_speed_of(other) and identical(@watch, other.watch)
}

// Whether its history is as it was, or else has been cleared. Only a fan that calibration has
// slowed may lose its speed.
pub spec fn Fan.only_forgets(self, before: Fan, was_slowed: Bool) -> Bool {
  has_lost_speed = was_slowed and @model == before.model and @tachometer.is_blank()
  @has_history_of(before) or (@watch.is_blank() and (@has_speed_of(before) or has_lost_speed))
}

spec fn Fan.has_speed_of(self, other: Fan) -> Bool {
  @model == other.model and identical(@tachometer, other.tachometer) and @speed == other.speed
}

fn safely_above(power: Power) -> Power { min(power + stall_margin, full_power) }

// Takes a reading of the counter while the fan is in service, and the power that it has had.
pub fn Fan.observe(edit self, power: Power, count: u32, elapsed: Duration) {
  claim @tachometer.follows(old @tachometer, count, elapsed)
  claim @watch.is_blank() or @has_noted(old self, power)
  claim if (old @stalls).is_between_kicks() and @has_new_speed() { not @stalls.is_between_kicks() }

  was_turning = @is_turning()
  @watch.note_power(power)
  has_new_speed = @measure(count, elapsed)
  if @speed is not none { @time_in_service += time_passed(elapsed) }
  if not has_new_speed { return }

  is_turning = @is_turning()
  @stalls.note_sample(is_turning)
  if is_turning and @speed is some(rpm) {
    minute = @watch.note_speed(rpm, @profile.curve, draft_limit(@profile))
    if minute is some(ended) {
      @trim.learn(ended, @expected_curve(), @trusted_power())
      if @may_hide_stall(ended.least_power) { @is_hold_in_doubt = true }
    }
  } else {
    @watch = Watch()
  }

  if @watch.has_drifted() {
    @is_profile_current = false
    @has_drifted = true
  }

  if was_turning and @is_stopped() { @note_stall() }
  @motor.note_sample(@is_turning(), @outruns_draft())

  // A calibration that began just after a probe would have only full power to go on.
  if @motor.note_lag(@is_lagging(power)) { @watch = Watch() }
}

// Whether its zones need more than its held power, and a draft could be all that turns it on this
// one.
fn Fan.may_hide_stall(self, power: Power) -> Bool {
  if @hold?.has_begun != true { return false }
  @held_power() is some(held) and held < power < @idle_power() and not @outruns_draft()
}

fn Fan.note_stall(edit self) {
  @is_hold_in_doubt = @hold is not none
  if @stalls.take_excuse() { return }

  // Whatever stopped it, it may not be able to idle as low as it could.
  @too_low = @idle_power()
  @stalls.note_stall()
  @is_profile_current = false
}

// Whether a draft could be all that turns it, though this power should turn it clearly faster.
// Returns none if the power is too low to tell.
fn Fan.is_lagging(self, power: Power) -> Bool? {
  if not @is_turning() or @outruns_draft() { return false }
  effort = @effort_at(power)
  if effort < least_telling_effort { return none }

  own_rpm = rpm_at_full_effort(@profile)
  top_rpm = if own_rpm > 0 { own_rpm } else { max(@model_top_rpm, @model.rated_rpm else 0) }
  6 * (@speed else 0) * whole < 5 * effort * top_rpm
}

// Takes a reading of the counter while the fan is being calibrated, when a stop isn't a fault.
pub fn Fan.observe_for(edit self, edit calibration: Calibration, count: u32, elapsed: Duration) {
  if @measure(count, elapsed) and @speed is some(rpm) {
    fastest_draft = if calibration.curve.top_rpm() > 0 {
      max(draft_limit(@profile), calibration.curve.draft_limit())
    } else {
      @fastest_draft()
    }

    calibration.observe(@motion_at(rpm, fastest_draft))
  }
}

fn Fan.motion_at(self, rpm: Rpm, fastest_draft: Rpm) -> Motion {
  if rpm == 0 { return :still }
  if rpm < @model.min_rpm { return :creeping(rpm) }

  // Even a draft that's slower than its least speed can read as a pulse more.
  if rpm <= max(fastest_draft, @model.min_rpm + rpm_per_pulse) { :slow(rpm) } else { :turning(rpm) }
}

// Returns true if a window has just ended.
fn Fan.measure(edit self, count: u32, elapsed: Duration) -> Bool {
  @pass_time(time_passed(elapsed))

  // The tachometer has to see a clock that has gone back, since that spoils its window.
  match @tachometer.observe(@model, count, elapsed) {
    :pending => return false
    :lost => @speed = none
    :speed(rpm) => @speed = rpm
  }

  true
}

fn Fan.pass_time(edit self, passed: Duration) {
  @stalls.pass_time(passed)
  @motor.pass_time(passed)
  @since_calibration += passed
  @grow_older(passed)
}

// The driver wasn't running during a gap of over an hour.
fn Fan.grow_older(edit self, passed: Duration) {
  if passed <= 1h { @time_in_hour += passed }
  if @time_in_hour < 1h { return }
  @time_in_hour -= 1h
  @profile.aging.pass_hour()
}

pub fn Fan.is_due(self, can_be_spared: Bool) -> Bool {
  retry_wait = if can_be_spared { wait_if_spare } else { wait_if_needed }
  wait = if @is_profile_current { routine_wait } else { retry_wait }
  @hold is none and @watch.proven_power is not none and @since_calibration >= wait
}

// A fan that has only just come into service is due as soon as it has shown a power that it runs
// on.
pub fn Fan.is_about_to_be_due(self) -> Bool {
  @hold is none and @is_turning() and @time_in_service < time_to_prove_power
}

pub fn Fan.set_turn(edit self, turn: u32) { @profile.turn = turn }

pub fn Fan.end_calibration(edit self, calibration: Calibration, was_below_idle: Bool) {
  claim @only_forgets(old self, was_below_idle)

  learn(edit @profile, calibration, @model.pulses_per_turn)
  if calibration.stall is not none { @too_low = none }
  if calibration.suspected_stall() is some(power) { @too_low = max(power, @too_low else power) }
  @since_calibration = 0s
  @has_drifted = false
  is_finished = calibration.stall is not none or calibration.is_in_draft
  @is_profile_current = is_finished and calibration.curve.top_rpm() > 0
  @watch = Watch()

  // The fan may be stopping. With its speed unknown, it gets full power until it's seen to turn.
  if was_below_idle {
    @tachometer = Tachometer()
    @speed = none
  }

  // So does one that's slow, which is how a motor that has failed its calibration is found dead.
  if not @outruns_draft() { @motor.doubt() }
}

pub fn Fan.begin_hold(edit self, hold: Hold) {
  // A check that began in a hold is of a fan that seems dead, so a new hold doesn't put that off.
  if @hold is none { @motor.drop_check() }
  @hold = hold
  @is_hold_in_doubt = false
}

pub fn Fan.count_down_hold(edit self, elapsed: Duration) {
  before = @hold else return
  @hold = before.after(elapsed) else return @release()
  if @held_power() is some(power) and power < @idle_power() { @stalls.excuse_next() }
}

pub fn Fan.release(edit self) {
  // A calibration that began at once would have only the held power to go on.
  if @hold.take() is not none { @watch = Watch() }
}

// What its hold gives it while it turns. It idles instead of having a power that would stall it.
fn Fan.held_power(self) -> Power? {
  power = (try @hold).power
  would_stall = @profile.stall is some(stall) and power <= stall
  if would_stall or @is_hold_in_doubt { max(power, @idle_power()) } else { power }
}

pub fn Fan.is_held_below_floor(self) -> Bool { @held_power() is some(power) and power < @floor() }

// What it can do for its zones while it turns.
pub fn Fan.offer(self) -> Offer {
  if @held_power() is some(power) {
    return Offer { strength: strength(@profile), idle: @counted_effort(power), role: :held }
  }

  Offer {
    strength: strength(@profile),
    idle: @counted_effort(@idle_power()),
    role: if @stalls.is_frequent() or not is_sound(@profile) { :failing } else { :sound },
  }
}

// The share of its top speed that its zones can count on at this power.
fn Fan.counted_effort(self, power: Power) -> Permille {
  if not @is_unknown() { return @effort_at(power) }
  idle = @idle_power()
  max(power - idle, 0) * whole / (full_power - idle)
}

// The power for a share of its top speed. A fan that isn't known to be turning is kicked.
pub fn Fan.power_in_service(self, effort: Permille) -> Power {
  claim @may_have_in_service(result) and @is_kicked_if_stalled(result) and @gets_its_hold(result)
  claim if @is_between_kicks() and @stall_power() < 255 { result < 255 }

  if @is_resting() { return max(min(@floor(), resting_power), @stall_power()) }
  if not @is_turning() or @motor.needs_full_power() { return full_power }

  held = @held_power() else return max(@power_to_reach(effort), @idle_power())
  if effort <= @counted_effort(held) { held } else { max(@power_to_reach(effort), held) }
}

fn Fan.power_to_reach(self, effort: Permille) -> Power {
  // Each step adds less speed than the last, so this is enough for any fan that turns at its idle.
  idle = @idle_power()
  if @is_unknown() { return idle + (effort * (full_power - idle)).ceil_div(whole) }

  by_curve = if @profile.curve.top_rpm() == 0 {
    (effort * full_power).ceil_div(whole)
  } else {
    @profile.curve.power_for((effort * rpm_at_full_effort(@profile)).ceil_div(whole))
  }

  @trim.added_to(by_curve)
}

// Whether it has gone on too long with nothing to set its speed against.
fn Fan.is_unknown(self) -> Bool {
  @time_in_service >= patience_unmeasured
    and @expected_curve().top_rpm() == 0
    and @idle_power() < full_power
}

// From this power up, its curve is what the last calibration measured, and not a guess.
fn Fan.trusted_power(self) -> Power {
  // One that has left its curve goes back to it just before it's measured again. On more power, it
  // couldn't be measured as low, and wear might not be told from dust.
  if @has_drifted and @since_calibration < wait_if_needed - time_to_prove_power {
    return full_power
  }

  power_of(last_measured(@profile).lowest_point() else return full_power)
}

// Until it's measured, it's expected to be as fast as the others of its model.
fn Fan.expected_curve(self) -> Curve {
  if @profile.curve.top_rpm() > 0 { @profile.curve } else { top_only(@model_top_rpm) }
}

pub fn Fan.is_resting(self) -> Bool {
  claim result == @is_between_kicks()

  @is_stopped() and @stalls.is_between_kicks()
}

pub spec fn Fan.may_have_in_service(self, power: Power) -> Bool {
  power >= @floor() or @may_be_held_at(power) or (@is_between_kicks() and power >= @stall_power())
}

// A hold may take a fan below its floor, but never down to a measured stalling power.
spec fn Fan.may_be_held_at(self, power: Power) -> Bool {
  hold = @hold else return false
  @is_held_below_floor() and power >= hold.power > (@profile.stall else -1)
}

pub spec fn Fan.gets_its_hold(self, power: Power) -> Bool {
  power >= (@hold?.power else 0) or @is_between_kicks()
}

// Full power is only let up between kicks, which `observe` claims is for one window at a time.
pub spec fn Fan.is_kicked_if_stalled(self, power: Power) -> Bool {
  @is_working() or power == 255 or @is_between_kicks()
}

// Its last speed showed it stopped, and this window is a rest between two kicks.
pub spec fn Fan.is_between_kicks(self) -> Bool {
  @speed is not none and not @is_working() and @stalls.is_between_kicks()
}

// Until it has a curve, a fan's speed is taken to be in proportion to its power.
fn Fan.effort_at(self, power: Power) -> Permille {
  by_curve = @trim.taken_from(power)
  if @profile.curve.top_rpm() == 0 { return by_curve * whole / full_power }
  top_rpm = rpm_at_full_effort(@profile)
  min(@profile.curve.rpm_at(by_curve), top_rpm) * whole / top_rpm
}
