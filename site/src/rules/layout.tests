import ./flock { head_count }
import ./lattice { Cell, cell_at, cell_count, cells_within, center_of, strides }
import ./moor { flat_radius }

// For each cell, whether a sheep could walk there from `start` through the open ones.
fn reachable(open: [Cell], start: Cell) -> List<Bool> {
  var is_open = List.filled(cell_count, false), is_reached = List.filled(cell_count, false)
  for cell in open { is_open[cell] = true }

  var waiting: List<Int> = [start]
  while waiting.pop() is some(cell) {
    if is_reached[cell] or not is_open[cell] { continue }
    is_reached[cell] = true
    for stride in strides { waiting.push(cell + stride) }
  }

  is_reached
}

test "a seed always gives the same moor, and another seed gives another" {
  expect lay_out(3, 2) == lay_out(3, 2)
  expect lay_out(3, 2).ponds != lay_out(4, 2).ponds
}

test "a moor has a pond, unobstructed flats, and about two cells for each sheep" (seed: u32) {
  moor = lay_out(seed, 2)
  expect moor.ponds.size >= 3 and moor.flats.size >= 2

  is_reached = reachable(moor.open_cells(), cell_at(moor.flats[0].center))
  expect 1.8 < F64(is_reached.count(it => it)) / head_count < 2.3
  for flat in moor.flats {
    expect cells_within(flat.center, flat_radius).all(cell => is_reached[cell])
  }
}

test "no open cell is in the water or outside the boundary" {
  moor = lay_out(1, 2)
  for cell in moor.open_cells() {
    expect boundary_distance(center_of(cell)) < 0
    expect moor.ponds.all(pond => pond.shore_distance(center_of(cell)) > 0)
  }
}

test "the only way out of a fold is its gate" {
  moor = lay_out(each(u32(1), u32(2), u32(3)), 2)
  fold = moor.flats[0]
  gateway = cells_within(fold.center + fold.facing * fold_radius, 7)
  is_reached =
    reachable(moor.open_cells().filter(cell => not gateway.has(cell)), cell_at(fold.center))
  expect 600 < is_reached.count(it => it) < 750
}
