test "three stalls are too many, until a week passes without one" {
  var stalls = Stalls()
  for _ in 0..3 {
    expect not stalls.is_frequent()
    stalls.note_stall()
    stalls.pass_time(6 * 24h)
  }

  expect stalls.is_frequent()
  stalls.pass_time(24h)
  expect not stalls.is_frequent()
}

test "a stopped fan has three quick kicks, and then one every ten minutes for good" {
  var stalls = Stalls()
  for window in 1..5000 {
    stalls.note_sample(false)
    expect stalls.is_dead() == (window > 12)
    expect stalls.is_between_kicks() == (window is 4 | 8 | 12 or window % 300 == 0)
  }
}
