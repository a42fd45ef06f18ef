import shading { vec2 }
import ./flock { Flock }
import ./gateway { Gateway }
import ./lattice { Cell, cell_at }
import ./moor { Gate, GateHalf, Moor }

pub fn cell(x: F32, y: F32) -> Cell { cell_at(vec2(x, y)) }

// A bare moor with a wall down it at x = 200, which has a gate from y = 120 to y = 132. It's the
// farmer's, and its arrow points east. Its halves have no length, so they bar no cells.
pub fn walled_moor() -> Moor {
  line = List.filled_by(530, k => vec2(200, F32(k) / 2))
  (left, right) = (vec2(200, 132), vec2(200, 120))
  halves = [GateHalf { hinge: left, latch: left }, GateHalf { hinge: right, latch: right }]
  Moor {
    seed: 1,
    wind: vec2(0, 0),
    stones: line.filter(stone => not (120 < stone.y < 132)),
    gates: [Gate { gateway: Gateway.between(left, right), halves }],
    farmers_gate_index: 0,
  }
}

// On that moor, with a sheep in every cell north of y = 110, and none south of y = 125.
pub fn northern_flock() -> Flock {
  Flock.turn_out(walled_moor().open_cells()) else panic("they all fit")
}
