import ./helpers { cell, northern_flock }

test "thawed grass takes a second to come up, and is then taken back by the frost" {
  (flock, spot) = (northern_flock(), cell(100, 200))
  var pasture = Pasture()
  for _ in 0..100 { pasture.thaw(spot, 8000, 40) }
  expect pasture.grass_in(spot) == 0

  for _ in 0..4 { pasture.age(flock) }
  expect pasture.grass_in(spot) == 7800

  for _ in 0..156 { pasture.age(flock) }
  expect pasture.tufts.is_empty()
}

test "grass goes faster with a sheep on it" {
  (grazed, spared) = (cell(100, 50), cell(100, 200))
  var pasture = Pasture()
  for spot in [grazed, spared] { pasture.thaw(spot, 8000, 100) }
  pasture.age(northern_flock())
  expect (pasture.grass_in(grazed), pasture.grass_in(spared)) == (942, 950)
}

test "an engine that isn't lit thaws nothing" {
  var pasture = Pasture()
  pasture.thaw(cell(100, 200), sweetest, 0)
  expect pasture.tufts.is_empty()
}
