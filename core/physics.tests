test "with wear alone, all that seems to be air is the drag that's taken for it" {
  (wear, slow, fast) = (each(1.0, 40.0), each(0.15, 0.4, 0.7), each(0.9, 1.0, 1.2))
  air = wear * (drag_at(fast) - drag_at(slow)) / (air_load_at(fast) - air_load_at(slow))
  friction = wear * drag_at(slow) - air_cost(air, slow)
  expect (drag_taken_for_air(friction, slow, fast) - air).abs() < 1e-9
}
