const down = Spot { at: vec2(100, 100), time: 1000.0 }

fn spot(east: F32, later: F64) -> Spot { Spot { at: vec2(100 + east, 100), time: 1000.0 + later } }

test "a click lasts up to 0.3 s, and never goes more than 15 pixels" {
  var press = Press(down)
  press.move_to(spot(-15, 10.0))
  expect press.is_click(spot(15, 300.0))
  expect not press.is_click(spot(0, 301.0)) and not press.is_click(spot(16, 20.0))

  for east in [F32(16), 0] { press.move_to(spot(east, 20.0)) }
  expect not press.is_click(spot(0, 30.0))
}

test "a second half goes down in under half a second, and within 30 pixels" {
  expect down.is_doubled_by(spot(30, 499.0))
  expect not down.is_doubled_by(spot(0, 500.0)) and not down.is_doubled_by(spot(-31, 100.0))
}

test "every press that's soon and near enough belongs to the first, and strays if it's off it" {
  var clicks = DoubleClicks()
  for (later, is_on_the_same, half) in [
    (0.0, false, Half.first),
    (150.0, true, Half.second),
    (300.0, false, Half.stray),
    (450.0, true, Half.second),
    (600.0, true, Half.first),
  ] {
    clicks.press(spot(0, later), is_on_the_same)
    expect clicks.half == half
  }
}

const click = Lift { down, is_click: true, is_alone: true }

// Returns whether it orders a landing.
fn DoubleClicks.in_flight(edit self, lift: Lift) -> Bool {
  @count_press_in_flight()
  @lift(lift)
}

test "a double click is two clicks by themselves, and its second half isn't the first of another" {
  var clicks = DoubleClicks()
  expect not clicks.in_flight(click) and clicks.in_flight(click) and not clicks.in_flight(click)

  clicks.cancel()
  expect not clicks.in_flight(click)

  spoiled = each(Lift { ..click, is_alone: false }, Lift { ..click, is_click: false })
  for lift in [spoiled, spoiled, click] { expect not clicks.in_flight(lift) }
}

test "a click from the last flight is no part of an order, and nor is one that begins this one" {
  var clicks = DoubleClicks()
  expect not clicks.in_flight(click)

  clicks.start_flight()
  expect not clicks.lift(click)
  for is_order in [false, false, true] { expect clicks.in_flight(click) == is_order }
}
