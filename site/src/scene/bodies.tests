import ../rules/helpers { cell, northern_flock }

test "a body catches up with its sheep, and ends up facing the way that it went" {
  var flock = northern_flock()
  var bodies = Bodies.of(flock)
  (walker, bystander) = (head_count - 1, 0)
  from = center_of(flock.places[walker])
  flock.walk(walker, cell(from.x, from.y + 2))
  for _ in 0..20 { bodies.follow(flock, 0.1) }

  for sheep in [walker, bystander] {
    expect (bodies.all.items()[sheep].at - center_of(flock.places[sheep])).length() < tether + 0.01
  }

  expect bodies.all.items()[walker].facing.y > 0.9
}
