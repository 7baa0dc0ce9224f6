test "three stalls are too many, until a week passes without one" {
  var stalls = Stalls()
  for _ in 0..3 {
    expect not stalls.is_frequent()
    stalls.note_stall()
    stalls.pass_time(6 * 24h)
  }

  expect stalls.is_frequent()
  stalls.pass_time(24h)
  expect not stalls.is_frequent()
}
