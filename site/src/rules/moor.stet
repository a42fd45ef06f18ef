// The lie of the land: ponds, dry stone walls, trees, and a few places that are flat enough to land
// on. layout.stet makes one from a seed.
import shading { Vec2, direction, sin }
import ./gateway { Gateway }
import ./lattice { Cell, cell_count, cells_within, center_of, extent }

// A wall's stones overlap, and each is this wide, so that no sheep can step between them.
pub const stone_radius: F32 = 1.3
pub const fold_radius: F32 = 15
pub const flat_radius: F32 = 11

pub data Pond { center: Vec2, radius: F32 }

// A fold is a flat place with a round wall, whose gate is on the side that it's `facing`.
pub data Flat { center: Vec2, facing: Vec2, is_fold: Bool }

pub data GateHalf { hinge: Vec2, latch: Vec2 }

// A gap in a wall, and the two halves that hang from its posts, as they stand when they're open.
pub data Gate { gateway: Gateway, halves: [GateHalf; 2] }

// `farmers_gate_index` says which of the `gates` is the farmer's, once the layout has chosen it.
pub data Moor {
  seed: u32,
  wind: Vec2,
  flats: List<Flat> = [],
  ponds: List<Pond> = [],
  stones: List<Vec2> = [],
  gates: List<Gate> = [],
  farmers_gate_index: Size? = none,
  trees: List<Vec2> = [],
}

// About how far a point is from the shore, which is negative in the water.
pub fn Pond.shore_distance(self, point: Vec2) -> F32 {
  way = (point - @center).normalize_or_zero().rotate(direction(@center.x))
  bays = sin(way.x * 3.1 + @center.y) * 0.11 + sin(way.y * 4.3) * 0.06 + way.x * way.x * 0.25
  (point - @center).length() - @radius * (0.6 + bays)
}

// About how far a point is from the wall around the moor, which is negative inside it.
pub fn boundary_distance(point: Vec2) -> F32 {
  corner_radius: F32 = 60
  past_corner = (point - extent / 2).abs() - (extent / 2 - corner_radius - 7)
  wander = sin(point.x * 0.045) * 2 + sin(point.y * 0.06 + point.x * 0.02) * 2
  past_corner.max(Vec2.zero()).length() - corner_radius + wander
}

// Whether a circle lies wholly on flat ground.
pub fn Moor.is_flat(self, center: Vec2, radius: F32) -> Bool {
  @flats.any(flat => (flat.center - center).length() + radius <= flat_radius)
}

pub fn Moor.flat_nearest(self, point: Vec2) -> Flat {
  @flats.min_by(flat => (flat.center - point).length()) else panic("every moor has a flat")
}

pub fn Moor.pond_nearest(self, point: Vec2) -> Pond {
  @ponds.min_by(pond => (pond.center - point).length()) else panic("every moor has a pond")
}

pub fn Moor.farmers_gate(self) -> Gate {
  @gates[@farmers_gate_index else panic("the layout has chosen one")]
}

pub fn Moor.farmers_gateway(self) -> Gateway { @farmers_gate().gateway }

pub fn Moor.gate_halves(self) -> List<GateHalf> { @gates.flat_map(gate => gate.halves) }

// Where a trail has to leave a flat to reach a place, since a fold has only one way out.
pub fn Flat.way_out(self, toward: Vec2) -> Vec2 {
  if @is_fold { @facing } else { (toward - @center).normalize_or_zero() }
}

// The cells that a sheep can stand in.
pub fn Moor.open_cells(self) -> List<Cell> {
  var is_open = List.filled_by(cell_count, cell => boundary_distance(center_of(cell)) < 0)
  for stone in @stones + @trees {
    for cell in cells_within(stone, stone_radius) { is_open[cell] = false }
  }

  for half in @gate_halves() {
    for k in 1..=6 {
      for cell in cells_within(half.hinge.mix(half.latch, F32(k) / 6), 0.7) {
        is_open[cell] = false
      }
    }
  }

  for pond in @ponds {
    for cell in cells_within(pond.center, pond.radius + 2) {
      if pond.shore_distance(center_of(cell)) < 1 { is_open[cell] = false }
    }
  }

  var open = List<Cell>()
  for cell in 0..cell_count {
    if is_open[cell] { open.push(cell) }
  }

  open
}
