// Keeps the last few measurements of something that a part uses up, and works out its pace.
//
// A pace needs two changes in a row, the same way, that noise can't explain. One alone may be a
// sudden change that won't go on, or a change in how the fan was measured.

const hours_per_day = 24

// Marks are kept about this far apart, so that those of a fan that's measured often still cover
// three weeks.
const mark_count = 10
const spacing_hours = 60

// Each of the two changes has to take this long.
const least_hours = 2 * hours_per_day

// Three weeks of steady change always hold two weeks of weekly measurements. A longer span makes
// up for more noise, but may reach back to before the change began.
const best_span_hours = 14 * hours_per_day
const most_span_hours = 24 * hours_per_day

// A pace ends this long after the last change was measured.
const quiet_hours = 28 * hours_per_day

// A part is listed by the first calibration after it's used up, and they come at least this often.
const week_hours = 7 * hours_per_day

// One measurement, and how far out it may be. Both are in hundredths of a step of power.
pub data Mark { level: i32, noise: u16, hours_ago: u16 = 0 }

// The newest mark is first.
pub data Trend { marks: [Mark?; mark_count] = [none; mark_count] }

// Both are in steps of power. `level` is where that pace has got to by now.
internal data Pace { level: F64, per_day: F64 }

// Takes steps of power. Returns none for figures that are too wild to keep.
internal fn Mark.new(level: F64, noise: F64) -> Mark? {
  Mark {
    level: try i32.of(try (level * 100.0).round().to_int()),
    noise: try u16.of(try (noise * 100.0).ceil().to_int()),
  }
}

// A mark's noise is itself only an estimate, so the rougher one speaks for both.
fn differ(one: Mark, other: Mark) -> Bool {
  (Int(one.level) - Int(other.level)).abs() > 2 * Int(max(one.noise, other.noise))
}

fn hours_between(earlier: Mark, later: Mark) -> Int {
  Int(earlier.hours_ago) - Int(later.hours_ago)
}

internal fn Trend.note(edit self, mark: Mark) {
  if @marks[0] is some(newest) {
    if differ(newest, mark) {
      // A change is always kept, but takes the place of a mark that came early.
      if @marks[1] is some(before) and hours_between(before, newest) < spacing_hours {
        @marks[0] = mark
        return
      }
    } else if newest.hours_ago < spacing_hours {
      if 3 * Int(mark.noise) < 2 * Int(newest.noise) { @marks[0] = mark }
      return
    }
  }

  for at in reverse 1..mark_count { @marks[at] = @marks[at - 1] }
  @marks[0] = mark
}

internal fn Trend.pass_hour(edit self) {
  for edit slot in @marks {
    mark = slot else continue
    is_of_use = mark.hours_ago < quiet_hours + most_span_hours
    slot = if is_of_use { Mark { ..mark, hours_ago: mark.hours_ago + 1 } } else { none }
  }
}

// The latest pace that has been measured, unless it has ended.
internal fn Trend.pace(self) -> Pace? {
  newest = try @marks[0]
  for at, slot in @marks {
    last = slot else continue
    first = @start_of_change(at, last) else continue
    if @hours_at_level(at, last) >= quiet_hours { return none }

    // Later marks were too rough to show a pace, or showed none. They still say where it has got.
    per_hour = (F64(last.level) - F64(first.level)) / F64(hours_between(first, last))
    expected = F64(last.level) + per_hour * F64(hours_between(last, newest))
    (low, high) = (F64(newest.level) - F64(newest.noise), F64(newest.level) + F64(newest.noise))
    level = max(low, min(expected, high)) + per_hour * F64(newest.hours_ago)
    return Pace { level: level / 100.0, per_day: per_hour * F64(hours_per_day) / 100.0 }
  }

  none
}

// The best mark to measure a pace from, up to the one at this position.
fn Trend.start_of_change(self, at: Size, last: Mark) -> Mark? {
  proved require at < mark_count

  var best: Mark? = none, least_error = most_span_hours
  for start in at + 1..mark_count {
    first = @marks[start] else continue
    span = hours_between(first, last)
    error = (span - best_span_hours).abs()
    if span > most_span_hours or error >= least_error { continue }
    if @marks[at + 1..start].any(slot => slot is some(middle) and goes_on(first, middle, last)) {
      (best, least_error) = (first, error)
    }
  }

  best
}

fn goes_on(first: Mark, middle: Mark, last: Mark) -> Bool {
  differ(first, middle)
    and differ(middle, last)
    and (first.level < middle.level) == (middle.level < last.level)
    and min(hours_between(first, middle), hours_between(middle, last)) >= least_hours
}

// How long ago the level of the mark at this position was first measured.
fn Trend.hours_at_level(self, at: Size, last: Mark) -> Int {
  proved require at < mark_count

  var hours = last.hours_ago
  for slot in @marks[at..] {
    mark = slot else break
    if differ(mark, last) { break }
    hours = mark.hours_ago
  }

  hours
}

// The days until a calibration finds that this pace has reached the limit, which is at least 1.
internal fn Trend.days_until(self, pace: Pace, limit: F64) -> Int? {
  claim (result else 1) >= 1

  gap = min(hours_between(try @marks[1], try @marks[0]), week_hours)
  days = (limit - pace.level) / pace.per_day + F64(gap) / 2.0 / F64(hours_per_day)
  max(try days.round().to_int(), 1)
}
