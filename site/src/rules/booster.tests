import shading { vec2 }

fn after(seconds: Int, mode: Mode, fuel: Size = 100_000) -> Booster {
  var booster = Booster { at: vec2(0, 0), height: cruise_height, fuel }
  for _ in 0..seconds * ticks_per_second {
    booster.fly(Controls { target: vec2(60, -20), mode }, vec2(0, 0))
  }

  booster
}

test "a cruising booster stops over its target, too high to thaw anything" {
  booster = after(7, :cruise)
  expect (booster.at - vec2(60, -20)).length() < 0.5
  expect booster.height.is_near(30, 0.2) and booster.warmth() == 0
}

test "a low pass is slower, and warms the ground" {
  expect after(3, :skim).at.x < after(3, :cruise).at.x - 15
  expect 8800 < after(4, :skim).warmth() < 9200
}

test "a landing slows to a walking pace, and ends with the warmest flame of all" {
  booster = after(6, :land)
  expect booster.height == 0 and -1.5 < booster.climb < 0 and booster.warmth() == sweetest
}

test "a second of fuel lasts a second, and then the engine stops" {
  expect after(3, :cruise, fuel: 10 * fuel_per_second).seconds_of_fuel() == 7

  dry = after(3, :cruise, fuel: 2 * fuel_per_second)
  expect dry.throttle == 0 and dry.height < 25
}
