// The moor is a honeycomb of cells a meter apart, and each has room for one sheep.
//
// Cells are numbered like words on a page. The rows are alternately long and short, so each of a
// cell's six neighbors is always the same number of cells away.
import shading { Vec2, vec2 }

const short_row = 416
const two_rows = 2 * short_row + 1
const row_count = 306

pub const cell_count = two_rows * row_count / 2
pub const row_meters: F32 = 0.8660254

// The moor's width and height in meters. x runs east and y runs south.
pub const extent: Vec2 = vec2(short_row, row_count * row_meters)

pub type Cell = Int where 0 <= it < cell_count

// What to add to a cell to get each of its neighbors, clockwise from the east.
pub const strides: [Int; 6] = [1, short_row + 1, short_row, -1, -short_row - 1, -short_row]

// Shaders call this too, so it keeps to 32 bits.
pub fn center_of(cell: Cell) -> Vec2 {
  half_meters = u32(cell) * 2
  vec2(F32(half_meters % two_rows) / 2, F32(half_meters / two_rows) * row_meters)
}

// The cell that a point is in, or one on the edge if the point is beyond it.
pub fn cell_at(point: Vec2) -> Cell {
  row = (point.y / row_meters + 0.5).to_int_clamped(0, row_count - 1)
  half_meters = (point.x * 2 + 1).to_int_clamped(1, two_rows - 1)
  (u32(row) * two_rows + u32(half_meters)) / 2
}

pub fn cells_within(center: Vec2, radius: F32) -> List<Cell> {
  top = ((center.y - radius) / row_meters).to_int_clamped(0, row_count - 1)
  bottom = ((center.y + radius) / row_meters).to_int_clamped(0, row_count - 1)

  var cells = List<Cell>()
  for row in top..=bottom {
    y = F32(row) * row_meters
    for cell in cell_at(vec2(center.x - radius, y))..=cell_at(vec2(center.x + radius, y)) {
      if (center_of(cell) - center).length() <= radius { cells.push(cell) }
    }
  }

  cells
}
