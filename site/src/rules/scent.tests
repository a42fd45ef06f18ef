import ./helpers { cell, northern_flock }
import ./pasture { Sweetness }

fn scent_after_thawing(spots: [(Cell, Sweetness)]) -> Scent {
  flock = northern_flock()
  var pasture = Pasture()
  for (spot, warmth) in spots {
    for _ in 0..10 { pasture.thaw(spot, warmth, 100) }
  }

  for _ in 0..5 { pasture.age(flock) }
  scent_of(pasture, flock, Set())
}

test "frost has no smell" {
  expect scent_after_thawing([]).all(strength => strength == 0)
}

test "a tuft can be smelled from ten meters, more strongly with each step toward it" {
  spot = cell(100, 200)
  scent = scent_after_thawing([(spot, 9000)])
  expect scent[spot + 8..spot + 12] == [867, 866, 865, 0]
}

test "a smell goes through a gate, and not through a wall" {
  scent = scent_after_thawing([(cell(197, 126), 9000), (cell(197, 200), 9000)])
  expect scent[cell(203, 126)] > 0 and scent[cell(203, 200)] == 0
}

test "the smell along a trail leads all the way to its sweeter end" {
  start = cell(80, 200)
  scent = scent_after_thawing(List.filled_by(100, k => {
    (Cell(start + k), Sweetness(if k == 99 { 9000 } else { 7000 }))
  }))

  for spot in start..start + 99 { expect scent[spot] < scent[spot + 1] }
}

test "a smell drifts until it has reached four hundred sheep, and not through a wall" {
  flock = northern_flock()
  drift = drift_from([cell(190, 200)], flock)
  expect flock.places.count(place => drift.has(place)) == 400
  expect drift.has(cell(197, 200)) and not drift.has(cell(203, 200))
}
