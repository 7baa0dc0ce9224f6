fn Fan.settled_rpm(edit self, power: Power) -> F64 {
  @set_power(power)
  @advance(2m)
  @rpm
}

test "a new fan reaches its top speed at full power" {
  var fan = Fan {}
  expect (fan.settled_rpm(255) - 4000.0).abs() < 1.0
}

test "a fan needs more power to start than to keep turning" {
  var fan = Fan {}
  expect fan.settled_rpm(60) == 0.0
  expect fan.settled_rpm(61) > 800.0
  expect fan.settled_rpm(36) > 200.0
  expect fan.settled_rpm(35) == 0.0
}

test "wear shows most at low power, and a clog at high power" {
  var sound = Fan {}, worn = Fan { wear: 15.0 }, clogged = Fan { clog: 0.5 }
  expect worn.settled_rpm(255) / sound.settled_rpm(255) > 0.9
  expect clogged.settled_rpm(255) / sound.rpm > 1.08
  expect clogged.airflow() < 0.7
  expect worn.settled_rpm(60) / sound.settled_rpm(60) < 0.6
  expect clogged.settled_rpm(60) / sound.rpm < 1.06
}

test "grit takes the set number of kicks to shake loose" {
  var fan = Fan { kicks_to_free: 2 }
  expect fan.settled_rpm(255) == 0.0
  expect fan.settled_rpm(100) == 0.0
  expect fan.settled_rpm(255) > 3900.0
}

test "a draft keeps a fan turning, and lets it start on less power" {
  var fan = Fan { draft_rpm: 60.0 }
  expect fan.settled_rpm(0) == 60.0 and fan.counter == 240
  expect fan.settled_rpm(55) > 700.0
}

test "a fan whose motor is dead turns only as fast as the draft" {
  draft_rpm = each(0.0, 160.0)
  var fan = Fan { is_motor_dead: true, rpm: 4000.0, draft_rpm }
  expect fan.settled_rpm(255) == draft_rpm
}

test "a rig's counters count pulses, and wrap" {
  var rig = Rig { fans: [Fan { counter_bits: 8, rpm: 4000.0 }] }
  with Board = edit rig { Board.write_power(0, 255) }
  rig.advance(4s)
  count = with Board = edit rig { Board.read_pulses(0) }
  expect count == 533 % 256
}

test "a very light fan reaches its top speed too" {
  var fan = Fan { lag_seconds: 0.2 }
  expect (fan.settled_rpm(255) - 4000.0).abs() < 1.0
}

type Hundredths = Int where 5 <= it <= 500
type RunningPower = Int where 70 <= it <= 255

test "a rotor's lag doesn't change where it settles" (lag: Hundredths, power: RunningPower) {
  var usual = Fan {}, fan = Fan { lag_seconds: F64(lag) / 100.0 }
  expect (fan.settled_rpm(power) - usual.settled_rpm(power)).abs() < 1.0
}
