// Measures how far a fan's wear and dust have got, long before either counts as a fault.
//
// Diagnosis goes by the two ends of a curve, which is too rough for a few weeks' change. This fits
// the two costs in physics.stet to all of its points, by least squares.

import ./curve { Curve, Point, power_of }
import ./model { Rpm }
import ./overlap { Overlap, overlap_of }
import ./physics { air_cost, air_load_at, drag_at, power_on_parabola, speed_of }

// A light rotor's speeds are good to about this much.
const least_noise_rpm = 5.0

// Counting whole pulses scatters any fan's points about the fit. What scatter there is beyond that
// is a heavy rotor's, whose errors lean the same way, and so are larger than they look.
const counting_scatter_rpm = 1.25
const noise_per_scatter = 3.0

// The fewer the points, the more of those errors the fit takes in. They count double with this many
// to spare.
const few_points = 4.0

// All are in steps of power. Air is negative for a fan that speeds up as it clogs.
pub data Fit { wear: F64, wear_noise: F64, air: F64, air_noise: F64 }

// One point of the latest curve, set against the first.
type Sample { drag: F64, load: F64, extra_power: F64, steps_per_rpm: F64 }

// Returns none if too little has been measured to tell wear from dust, and from noise.
pub fn fit_between(first: Curve, latest: Curve) -> Fit? {
  overlap = try overlap_of(first, latest)
  spare_points = overlap.top - overlap.lowest - 1
  if spare_points < 1 { return none }

  var drags = 0.0, loads = 0.0, both = 0.0, by_drag = 0.0, by_load = 0.0
  for point in overlap.lowest..=overlap.top {
    sample = sample_at(point, first, latest, overlap)
    drags += sample.drag * sample.drag
    loads += sample.load * sample.load
    both += sample.drag * sample.load
    by_drag += sample.drag * sample.extra_power
    by_load += sample.load * sample.extra_power
  }

  determinant = drags * loads - both * both
  wear = (loads * by_drag - both * by_load) / determinant
  air = (drags * by_load - both * by_drag) / determinant

  // These add up squares: of each point's miss in rpm, and of what an rpm there does to the fit.
  var misses = 0.0, wear_per_rpm = 0.0, air_per_rpm = 0.0
  for point in overlap.lowest..=overlap.top {
    Sample { drag, load, extra_power, steps_per_rpm } = sample_at(point, first, latest, overlap)
    misses += ((extra_power - wear * drag - air * load) / steps_per_rpm).powi(2)
    wear_per_rpm += ((loads * drag - both * load) / determinant * steps_per_rpm).powi(2)
    air_per_rpm += ((drags * load - both * drag) / determinant * steps_per_rpm).powi(2)
  }

  scatter = (misses / F64(spare_points)).sqrt()
  unseen = 1.0 + few_points / F64(spare_points)
  noise_rpm = max(least_noise_rpm, noise_per_scatter * unseen * (scatter - counting_scatter_rpm))
  Fit {
    wear,
    wear_noise: noise_rpm * wear_per_rpm.sqrt(),
    air,
    air_noise: noise_rpm * air_per_rpm.sqrt(),
  }
}

// The most wear that noise leaves room for, in steps of power.
pub fn most_wear(first: Curve, latest: Curve) -> F64? {
  fit_between(first, latest).map(fit => fit.wear + 2.0 * fit.wear_noise)
}

fn sample_at(point: Point, first: Curve, latest: Curve, overlap: Overlap) -> Sample {
  rpm: Rpm = latest.rpm[point]
  speed = speed_of(rpm, first)
  points = points_around(rpm, first, overlap)
  power = power_on_parabola(first, points, F64(rpm))
  Sample {
    drag: drag_at(speed),
    load: air_load_at(speed),
    extra_power: F64(power_of(point)) - power,
    steps_per_rpm: power_on_parabola(first, points, F64(rpm) + 1.0) - power,
  }
}

// A straight line between two points would be out by more than a week's wear, so a speed is read
// from the nearest three. Past the curve's end, their noise would be magnified.
fn points_around(rpm: Rpm, curve: Curve, overlap: Overlap) -> (Point, Point, Point) {
  (bottom, top) = (overlap.bottom, overlap.top)
  if curve.rpm[bottom] <= rpm <= curve.rpm[top] {
    for middle in bottom + 1..top {
      is_nearest = 2 * rpm <= Int(curve.rpm[middle]) + Int(curve.rpm[middle + 1])
      if is_nearest or middle + 1 == top { return (middle - 1, middle, middle + 1) }
    }
  }

  (bottom, (bottom + top) / 2, top)
}

// The latest curve as it would be after this much more wear and air, in steps of power.
pub fn projected(first: Curve, latest: Curve, wear: F64, air: F64) -> Curve {
  shape = overlap_of(first, first) else return latest
  var curve = latest
  for edit rpm in curve.rpm {
    if rpm == 0 { continue }
    points = points_around(rpm, first, shape)
    power = power_on_parabola(first, points, F64(rpm))
    steps_per_rpm = power_on_parabola(first, points, F64(rpm) + 1.0) - power

    // The costs depend on the speed that they lead to, which a few guesses find.
    var guess = F64(rpm)
    for _ in 0..3 {
      speed = guess / F64(first.top_rpm())
      cost = wear * drag_at(speed) + air_cost(air, speed)
      guess -= (power_on_parabola(first, points, guess) + cost - power) / steps_per_rpm
    }

    rpm = u16(guess.round().to_int_clamped(0, 65_535))
  }

  curve
}
