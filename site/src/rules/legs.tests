import ./lattice { cell_at }

// Anywhere in a square that's a few cells across.
fn spot(east: u8, south: u8) -> Vec2 { vec2(100, 100) + vec2(F32(east), F32(south)) / 100 }

test "the footprint is the cells within four and a half meters" (east: u8, south: u8) {
  center = spot(east, south)
  expect footprint(center)
    == cells_within(center, 10).filter(cell => (center_of(cell) - center).length() <= 4.5)
}

test "the engine and every foot stand on cells of their own" (east: u8, south: u8) {
  center = spot(east, south)
  cells = underfoot(center)
  expect cells_within(center, 1.5).all(cell => cells.has(cell))
  expect feet.all(foot => cells.has(cell_at(center + foot)))
  expect cells.size * 2 < footprint(center).size
}
