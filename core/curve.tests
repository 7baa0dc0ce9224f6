const sample = Curve {
  rpm: [0, 0, 0, 600, 1000, 1340, 1700, 2000, 2300, 2600, 2850, 3100, 3350, 3600, 3800, 4000],
}

test "speeds between points lie on a straight line" {
  expect sample.rpm_at(68) == 1000
  expect sample.rpm_at(69) == 1020
  expect sample.rpm_at(255) == 4000
  expect sample.power_for(1001) == 69
  expect sample.power_for(4001) == 255
}

test "a curve knows how far down it was measured" {
  expect sample.lowest_point() == 3
  expect sample.covers(51) and not sample.covers(50)
  expect sample.rpm_at(38) == 300 and sample.rpm_at(25) == 0
  expect Curve { rpm: [500; 16] }.lowest_point() == 0
}

test "an empty curve asks for full power" {
  expect not Curve {}.covers(255)
  expect Curve {}.power_for(1) == 255
}

// Noise can leave a real curve flat in places, or even falling.
test "power_for finds what a search of every power does" (curve: Curve, rpm: Rpm) {
  if curve.top_rpm() == 0 { return }
  expected = List.filled_by(256, power => curve.rpm_at(power)).find_where(at => at >= rpm) else 255
  expect curve.power_for(rpm) == expected
}

test "power_for undoes rpm_at" {
  for power in 26..=255 { expect sample.power_for(sample.rpm_at(power)) == power }
}

test "a short curve is continued with the shape of a longer one" {
  var short = Curve {}
  short.rpm[14] = 3100
  short.rpm[15] = 3350
  expect continued(short, sample).rpm[3..6] == [0, 300, 640]
  expect continued(short, sample).rpm[13..] == [2900, 3100, 3350]
  expect continued(sample, short) == sample
  expect continued(Curve {}, sample) == sample and continued(sample, Curve {}) == sample
}
