// Keeps the last few measurements of something that a part uses up, and works out its pace.
//
// A pace needs two changes in a row, the same way, that noise can't explain. One alone may be a
// sudden change that won't go on, or a change in how the fan was measured.

pub const hours_per_day = 24

// Marks are kept about this far apart, so that those of a fan that's measured often still cover
// three weeks.
const mark_count = 10
const spacing_hours = 60

// Each of the two changes has to take this long.
const least_hours = 2 * hours_per_day

// Three weeks of steady change always hold two weeks of weekly measurements.
const best_span_hours = 14 * hours_per_day

// A pace ends this long after the last change was measured.
const quiet_hours = 28 * hours_per_day

// By then a mark is too old to begin any pace that hasn't ended.
const oldest_hours = 11 * 7 * hours_per_day

// One measurement, and how far out it may be. Both are in hundredths of a step of power.
pub data Mark { level: i32, noise: u16, hours_ago: u16 = 0 }

// The newest mark is first.
pub data Trend { marks: [Mark?; mark_count] = [none; mark_count] }

// `per_day` is in steps of power.
internal data Pace { per_day: F64, hours_to_end: Size }

// Takes steps of power. Returns none for figures that are too wild to keep.
internal fn Mark.new(level: F64, noise: F64) -> Mark? {
  Mark {
    level: try i32.of(try (level * 100.0).round().to_int()),
    noise: try u16.of(try (noise * 100.0).ceil().to_int()),
  }
}

// A mark's noise is itself only an estimate, so the rougher one speaks for both.
fn differ(one: Mark, other: Mark) -> Bool {
  (Int(one.level) - Int(other.level)).abs() > 2 * Int(max(one.noise, other.noise))
}

fn hours_between(earlier: Mark, later: Mark) -> Int {
  Int(earlier.hours_ago) - Int(later.hours_ago)
}

internal fn Trend.note(edit self, mark: Mark) {
  if @marks[0] is some(newest) {
    if differ(newest, mark) {
      // A change is always kept, but takes the place of a mark that came early.
      if @marks[1] is some(before) and hours_between(before, newest) < spacing_hours {
        @marks[0] = mark
        return
      }
    } else if newest.hours_ago < spacing_hours {
      if 3 * Int(mark.noise) < 2 * Int(newest.noise) { @marks[0] = mark }
      return
    }
  }

  for at in reverse 1..mark_count { @marks[at] = @marks[at - 1] }
  @marks[0] = mark
}

internal fn Trend.pass_hour(edit self) {
  for edit slot in @marks {
    mark = slot else continue
    is_of_use = mark.hours_ago < oldest_hours
    slot = if is_of_use { Mark { ..mark, hours_ago: mark.hours_ago + 1 } } else { none }
  }
}

internal fn Trend.is_empty(self) -> Bool { @marks[0] is none }

// The latest pace that has been measured over no more than this many days, unless it has ended.
internal fn Trend.pace(self, most_days: u8) -> Pace? {
  // Noise alone never makes a pace.
  claim every level: i32 {
    if @is_within_noise_of(level) { result is none }
  }

  for at, slot in @marks {
    last = slot else continue
    first = @start_of_change(at, last, Int(most_days) * hours_per_day) else continue
    hours_to_end = quiet_hours - @hours_at_level(at, last)
    if hours_to_end <= 0 { return none }
    days = F64(hours_between(first, last)) / F64(hours_per_day)
    return Pace { per_day: (F64(last.level) - F64(first.level)) / 100.0 / days, hours_to_end }
  }

  none
}

spec fn Trend.is_within_noise_of(self, level: Int) -> Bool {
  every slot in @marks {
    if slot is some(mark) { level - mark.noise <= mark.level <= level + mark.noise }
  }
}

// The best mark to measure a pace from, up to the one at this position.
fn Trend.start_of_change(self, at: Size, last: Mark, most_span_hours: Int) -> Mark? {
  proved require at < mark_count

  var best: Mark? = none, least_error = most_span_hours
  for start in at + 1..mark_count {
    first = @marks[start] else continue
    span = hours_between(first, last)
    error = (span - best_span_hours).abs()
    if span > most_span_hours or error >= least_error { continue }
    if @marks[at + 1..start].any(slot => slot is some(middle) and goes_on(first, middle, last)) {
      next = @marks[start - 1] else first
      is_too_early = span > best_span_hours and begins_later(first, next, last)
      (best, least_error) = (if is_too_early { next } else { first }, error)
    }
  }

  best
}

fn goes_on(first: Mark, middle: Mark, last: Mark) -> Bool {
  differ(first, middle)
    and differ(middle, last)
    and (first.level < middle.level) == (middle.level < last.level)
    and min(hours_between(first, middle), hours_between(middle, last)) >= least_hours
}

// Whether less than half of its share of the change came between these two marks.
fn begins_later(first: Mark, next: Mark, last: Mark) -> Bool {
  (early, whole) = (F64(next.level) - F64(first.level), F64(last.level) - F64(first.level))
  share = F64(hours_between(first, next)) / F64(hours_between(first, last))
  early / whole < share / 2.0 and hours_between(next, last) >= least_hours
}

// How long ago the level of the mark at this position was first measured.
fn Trend.hours_at_level(self, at: Size, last: Mark) -> Size {
  proved require at < mark_count

  var hours = last.hours_ago
  for slot in @marks[at..] {
    mark = slot else break
    if differ(mark, last) { break }
    hours = mark.hours_ago
  }

  hours
}
