import sim
import tasks

fn rated(rpm: Rpm) -> Model {
  Model { name: "F120", min_rpm: 100, max_rpm: 5000, rated_rpm: rpm }
}

test "a rating is above the least speed, and no more than the greatest" {
  expect rated(each(101, 5000)).rated_rpm is not none
  sim.allow_panics(1)
  rpm = each(0, 100, 5001)
  expect tasks.isolated(() => rated(rpm)) fails tasks.StopReport { .. }
}
