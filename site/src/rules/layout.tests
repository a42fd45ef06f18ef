import ./flock { head_count }
import ./lattice { Cell, cell_at, cell_count, cells_within, center_of, strides }
import ./legs { footprint }
import ./moor { flat_radius }

type FoldCount = Int where 0 <= it <= 2

// For each cell, whether a sheep could walk there from `start` through the open ones.
fn reachable(open: [Cell], start: Cell) -> List<Bool> {
  var is_open = List.filled(cell_count, false), is_reached = List.filled(cell_count, false)
  for cell in open { is_open[cell] = true }

  var waiting: List<Int> = [start]
  while waiting.pop() is some(cell) {
    if is_reached[cell] or not is_open[cell] { continue }
    is_reached[cell] = true
    for stride in strides { waiting.push(cell + stride) }
  }

  is_reached
}

test "a seed always gives the same moor, and another seed gives another" {
  expect lay_out(3, 2) == lay_out(3, 2)
  expect lay_out(3, 2).ponds != lay_out(4, 2).ponds
}

test "a moor has a pond, unobstructed flats, and about two cells for each sheep" (seed: u32) {
  moor = lay_out(seed, each(0..=2))
  expect moor.ponds.size >= 3 and moor.flats.size >= 2

  is_reached = reachable(moor.open_cells(), cell_at(moor.flats[0].center))
  expect 1.8 < F64(is_reached.count(it => it)) / head_count < 2.3
  for flat in moor.flats {
    expect cells_within(flat.center, flat_radius).all(cell => is_reached[cell])
  }
}

test "a moor has the folds that were asked for, and its other flats have no wall" (
  seed: u32,
  folds: FoldCount,
) {
  moor = lay_out(seed, folds)
  expect moor.flats.count(flat => flat.is_fold) == folds
  for flat in moor.flats {
    expect flat.is_fold == moor.stones.any(stone => (stone - flat.center).length() < 20)
  }
}

test "no sheep can stand under a booster that's in the middle of a pond" (
  seed: u32,
  folds: FoldCount,
) {
  moor = lay_out(seed, folds)
  open = Set.of(moor.open_cells())
  for pond in moor.ponds {
    for cell in footprint(pond.center) {
      expect not open.has(cell) and pond.shore_distance(center_of(cell)) < 0
    }
  }
}

test "no sheep can stand in a wall, a gate or a tree" (seed: u32, folds: FoldCount) {
  moor = lay_out(seed, folds)
  open = Set.of(moor.open_cells())
  timber = moor.gate_halves().flat_map(it => [it.hinge, it.hinge.mix(it.latch, 0.5), it.latch])
  for place in moor.stones + moor.trees + timber { expect not open.has(cell_at(place)) }
}

test "no open cell is in the water or outside the boundary" {
  moor = lay_out(u32(each(1, 29, 46)), each(0..=2))
  for cell in moor.open_cells() {
    expect boundary_distance(center_of(cell)) < 0
    expect moor.ponds.all(pond => pond.shore_distance(center_of(cell)) > 0)
  }
}

test "the only way out of a fold is its gate" {
  moor = lay_out(each(u32(1), u32(2), u32(3)), each(1, 2))
  fold = each(moor.flats.filter(flat => flat.is_fold))
  gateway = cells_within(fold.center + fold.facing * fold_radius, 7)
  is_reached =
    reachable(moor.open_cells().filter(cell => not gateway.has(cell)), cell_at(fold.center))
  expect 600 < is_reached.count(it => it) < 750
}

test "a field that has a pond in each of its gates can still be left, along a shore" {
  moor = lay_out(645_306_153, each(0..=2))
  expect reachable(moor.open_cells(), cell_at(moor.flats[0].center))[cell_at(vec2(57, 66))]
}
