import ./helpers { cell, northern_flock, walled_moor }
import ./pasture { Sweetness }

fn scent_after_thawing(spots: [(Cell, Sweetness)], barrier: Gateway? = none) -> Scent {
  flock = northern_flock()
  var pasture = Pasture()
  for (spot, warmth) in spots {
    for _ in 0..10 { pasture.thaw(spot, warmth, 100) }
  }

  for _ in 0..5 { pasture.age(flock) }
  scent_of(pasture, flock, barrier, Set())
}

test "frost has no smell" {
  expect scent_after_thawing([]).all(strength => strength == 0)
}

test "a tuft can be smelled from ten meters, more strongly with each step toward it" {
  spot = cell(100, 200)
  scent = scent_after_thawing([(spot, 9000)])
  expect scent[spot + 8..spot + 12] == [867, 866, 865, 0]
}

test "a smell goes through a gate, and not through a wall" {
  scent = scent_after_thawing([(cell(197, 126), 9000), (cell(197, 200), 9000)])
  expect scent[cell(203, 126)] > 0 and scent[cell(203, 200)] == 0
}

test "the smell along a trail leads all the way to its sweeter end" {
  start = cell(80, 200)
  scent = scent_after_thawing(List.filled_by(100, k => {
    (Cell(start + k), Sweetness(if k == 99 { 9000 } else { 7000 }))
  }))

  for spot in start..start + 99 { expect scent[spot] < scent[spot + 1] }
}

test "a smell drifts until it has reached four hundred sheep, and not through a wall" {
  flock = northern_flock()
  drift = drift_from([cell(190, 200)], flock, none)
  expect flock.places.count(place => drift.has(place)) == 400
  expect drift.has(cell(197, 200)) and not drift.has(cell(203, 200))
}

test "a smell comes up to a shut gate from either side, and doesn't go through" {
  (near, far) = each((F32(197), F32(203)), (F32(203), F32(197)))
  scent = scent_after_thawing([(cell(near, 126), 9000)], barrier: walled_moor().farmers_gateway())
  expect scent[cell((near + 400) / 3, 126)] > 0 and scent[cell(far, 126)] == 0
}

test "with grass on both sides of a shut gate, each side smells only its own" {
  gateway = walled_moor().farmers_gateway()
  poor = (cell(197, 126), Sweetness(7000))
  sweet = (cell(203, 126), Sweetness(9000))
  alone = scent_after_thawing([poor], barrier: gateway)
  expect scent_after_thawing([poor, sweet], barrier: gateway)[cell(199, 126)]
    == alone[cell(199, 126)]
  expect scent_after_thawing([poor, sweet])[cell(199, 126)] > alone[cell(199, 126)]
}

test "a drifting smell finds all of its four hundred sheep on its own side of a shut gate" {
  (flock, source) = (northern_flock(), cell(195, 126))
  expect drift_from([source], flock, none).has(cell(203, 126))

  drift = drift_from([source], flock, walled_moor().farmers_gateway())
  expect flock.places.count(place => drift.has(place) and lattice.center_of(place).x < 200) == 400
  expect not drift.has(cell(203, 126))
}
