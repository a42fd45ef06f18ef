import ./helpers { cell, walled_moor }
import ./lattice { cell_at, cell_count, cells_within, strides }
import ./layout { lay_out }

// What a sheep adds to the tally by walking, a cell at a time, to each of these places in turn.
fn tally_of(places: [(F32, F32)]) -> Int {
  gateway = walled_moor().farmers_gateway()
  var here = cell(places[0].0, places[0].1), tally = 0
  for (x, y) in places {
    while here != cell(x, y) {
      goal = center_of(cell(x, y))
      next = strides
          .map(stride => Cell(here + stride))
          .min_by(it => (center_of(it) - goal).length())
        else panic("a cell has neighbors")
      tally += gateway.passage(here, next)
      here = next
    }
  }

  tally
}

test "a sheep counts each time that it walks through, and against the arrow it counts against" {
  west = (F32(195), F32(126))
  east = (F32(205), F32(124))
  expect tally_of([west, east]) == 1 and tally_of([east, west]) == -1
  expect tally_of([west, east, west]) == 0 and tally_of([west, east, west, east]) == 1
  expect tally_of([(195, 123), (205, 123), (195, 129)]) == 0
}

test "going round counts nothing, and nor does coming up to the gate" {
  expect tally_of([(195, 56), (205, 56)]) == 0
  expect tally_of([(195, 126), (195, 140), (205, 140), (205, 126)]) == 0
  expect tally_of([(195, 126), (199, 122), (199, 130), (195, 126)]) == 0
  expect tally_of([(195, 126), (205, 126), (205, 110), (195, 110), (195, 126), (205, 126)]) == 2
}

test "the farmer's gate is a gap in a field wall, and never a fold's" (seed: u32) {
  moor = lay_out(seed, each(0..=2))
  gateway = moor.farmers_gateway()
  expect gateway.arrow.length().is_near(1, 0.001) and 5 < gateway.half_width < 8
  for post in gateway.posts() {
    expect moor.stones.any(stone => (stone - post).length() < 0.01)
    expect moor.flats.all(flat => (flat.center - post).length() > 25)
  }
}

// The model knows a step by where its own line meets the line from one post to the other.
test "of all the steps that a sheep could take, just those between the posts count or are stopped" (
  seed: u32,
) {
  moor = lay_out(seed, 2)
  (gateway, open) = (moor.farmers_gateway(), Set.of(moor.open_cells()))
  [left, right] = gateway.posts()
  var ways_through = 0
  for from in cells_within(gateway.middle, 20).filter(it => open.has(it)) {
    for to in strides.map(stride => Cell(from + stride)).filter(it => open.has(it)) {
      (start, step) = (center_of(from), center_of(to) - center_of(from))
      along_step = (left - start).cross(right - left) / step.cross(right - left)
      along_gate = (left - start).cross(step) / step.cross(right - left)

      // A cell that's right on the line could be put on either side of it.
      if min(along_step.abs(), (along_step - 1).abs()) < 0.001 { continue }
      is_through = 0 < along_step < 1 and 0 < along_gate < 1
      expect gateway.passage(from, to)
        == if not is_through { 0 } else if step.dot(gateway.arrow) > 0 { 1 } else { -1 }
      expect is_stopped_by(gateway, from, to) == is_through and not is_stopped_by(none, from, to)
      if is_through { ways_through += 1 }
    }
  }

  expect ways_through > 10
}
