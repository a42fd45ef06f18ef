const down = Spot { at: vec2(100, 100), time: 1000.0 }

fn spot(east: F32, later: F64) -> Spot { Spot { at: vec2(100 + east, 100), time: 1000.0 + later } }

test "a click lasts up to 0.3 s, and never goes more than 15 pixels" {
  var press = Press(down)
  press.move_to(spot(-15, 10.0))
  expect press.is_click(spot(15, 300.0))
  expect not press.is_click(spot(0, 301.0)) and not press.is_click(spot(16, 20.0))

  for east in [F32(16), 0] { press.move_to(spot(east, 20.0)) }
  expect not press.is_click(spot(0, 30.0))
}

test "a second half goes down in under half a second, and within 30 pixels" {
  expect down.is_doubled_by(spot(30, 499.0))
  expect not down.is_doubled_by(spot(0, 500.0)) and not down.is_doubled_by(spot(-31, 100.0))
}
