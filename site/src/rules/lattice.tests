test "a cell's center is in that cell" (cell: Cell) { expect cell_at(center_of(cell)) == cell }

test "every stride is a meter long, from an odd row or an even one" {
  cell = cell_at(vec2(50, each(F32(20), F32(21))))
  for stride in strides {
    expect (center_of(cell + stride) - center_of(cell)).length().is_near(1, 0.001)
  }
}

test "cells_within agrees with looking at every cell, even over an edge" {
  center = each(vec2(100.3, 80.6), vec2(1, 2), extent, vec2(-20, 40))
  var expected = List<Cell>()
  for cell in 0..cell_count {
    if (center_of(cell) - center).length() <= 4.5 { expected.push(cell) }
  }

  expect cells_within(center, 4.5) == expected
}
