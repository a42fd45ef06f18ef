// The ground that a booster needs, and the part of it that it stands on.
import shading { Vec2, vec2 }
import ./lattice { Cell, cells_within, center_of }

pub const footprint_radius: F32 = 4.5

// Where each foot is, from the booster's center. The two that are farther north come first.
pub const feet: [Vec2; 4] = [vec2(-2.9, -2.1), vec2(2.1, -2.9), vec2(2.9, 2.1), vec2(-2.1, 2.9)]

pub fn footprint(center: Vec2) -> List<Cell> { cells_within(center, footprint_radius) }

// The cells under the engine and the feet. Sheep can have the rest back after touchdown.
pub fn underfoot(center: Vec2) -> List<Cell> {
  claim every cell in result { footprint(center).has(cell) }

  footprint(center).filter(cell => {
    offset = center_of(cell) - center
    offset.length() < 1.7 or feet.any(foot => (offset - foot).length() < 0.9)
  })
}
