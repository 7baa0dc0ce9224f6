import system { FakeStdout }

test "after four weeks, the report names the four parts that failed" {
  set_time_limit(120s)
  var stdout = FakeStdout.new()
  code = with Console = edit stdout { main() }
  expect code == 0
  expect stdout.out.utf8_lossy().cut_text("Because:\n").1 == """
      fan 0 (F120) has a worn bearing
      fan 3 (F120) has a clogged filter
      fan 4 (F120) doesn't turn when kicked, or gives no pulses
      zone 2 (radio) has no temperature

    """
}
