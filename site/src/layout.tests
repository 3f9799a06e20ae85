test "the whole street is in view, in any window" {
  for (width, height) in [(1600, 900), (390, 700), (500, 500), (3000, 400)] {
    layout = Layout(F32(width), F32(height))
    for step in 0..32 {
      uv = layout.to_uv(layout.at(F32(step) * 0.2, street_ring + 5))
      expect 0 < uv.x < 1 and 0 < uv.y < 1
    }
  }
}

test "a point is found again on its ring" {
  layout = Layout(1600, 900)
  found = layout.polar(layout.from_uv(layout.to_uv(layout.gate(6))))
  expect (found.ring - gate_ring).abs() < 0.01
    and turn_between(found.angle, angle_of(6)).abs() < 0.01
}

test "the turn from the last department to the first is one sector" {
  expect (turn_between(angle_of(7), angle_of(0)) - sector).abs() < 0.001
}
