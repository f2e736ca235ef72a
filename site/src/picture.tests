import ./web { Coil }

test "the picture keeps the stage's distances" (a: Socket, b: Socket) {
  expected = F64(stage.squared_distance(a, b)).sqrt() * step
  expect (center(a).distance_to(center(b)) - expected).abs() < 0.001
}

test "lightning runs from one of its coils to the other" (frame: u8) {
  arc = Arc { from: Coil { socket: 48, owner: :amber }, to: Coil { socket: 1, owner: :blue } }
  path = lightning(arc, frame).trunk
  expect path.starts_with("M -200.0 -346.4 L ") and path.ends_with(" L 160.0 0.0")
}
