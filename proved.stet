// Laws of the driver that need a board to state.

import ./fans { Board, Driver, Power, Reading }

// A board whose counters hold anything at all.
pub data AnyBoard { counts: List<u32> }

AnyBoard is Board {
  fn read_pulses(self, fan: Size) -> u32 { @counts.get(fan) else 0 }

  fn write_power(self, _fan: Size, _power: Power) {}
}

// A panic would leave the fans as they were, and one may be stopped for calibration. On `tick`
// itself, this claim would ask the same of each caller's own board.
pub fn a_tick_never_panics(
  edit driver: Driver,
  board: AnyBoard,
  now: Duration,
  readings: [Reading?],
) {
  claim never panics

  with Board = board { driver.tick(now, readings) }
}
