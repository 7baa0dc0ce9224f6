// Keeps track of how well a zone's sensor has been answering.

// A silent sensor is only reported after this long, so that one late reading doesn't order a part.
const patience = 10m

// One that loses its temperature this often, with no steady hour in between, can't be relied on.
const losses_to_distrust = 5
const steady_time = 1h

type Losses = Int where 0 <= it <= losses_to_distrust

pub type Sensor {
  // Whether the last tick had a temperature.
  pub readonly has_temperature: Bool = false,
  // How long it has had one at every tick, or else how long ago it last did.
  spell: Duration = 0s,
  losses: Losses = 0,
}

pub fn Sensor.new() -> Sensor { Sensor {} }

pub fn Sensor.note_tick(edit self, has_temperature: Bool, elapsed: Duration) {
  if has_temperature == @has_temperature {
    @spell += elapsed
  } else if has_temperature {
    @spell = 0s
  } else {
    @spell = elapsed
    if not @is_patchy() { @losses += 1 }
  }

  @has_temperature = has_temperature
  if has_temperature and @spell >= steady_time { @losses = 0 }
}

pub fn Sensor.is_silent(self) -> Bool { not @has_temperature and @spell >= patience }

pub fn Sensor.is_patchy(self) -> Bool { @losses >= losses_to_distrust }
