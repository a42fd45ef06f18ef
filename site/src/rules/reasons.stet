// What it means that sheep move only for grass and elbow room. Nothing here runs: it's for claims.
import ./crowding { crush }
import ./lattice { Cell, strides }
import ./scent { Scent }

pub spec fn is_next_door(from: Cell, to: Cell) -> Bool {
  any stride in strides { to == from + stride }
}

// A sheep stays put, or steps next door for a stronger smell, or to be less crowded by the others.
pub spec fn has_reason(scent: Scent, others: [Cell], from: Cell, to: Cell) -> Bool {
  is_better = scent[to] > scent[from] or crush(others, to) < crush(others, from)
  to == from or (is_next_door(from, to) and is_better)
}

// They go in order, so on a sheep's turn those before it have moved, and those after it haven't.
pub spec fn all_have_reasons(scent: Scent, earlier: [Cell], later: [Cell]) -> Bool {
  earlier.size == later.size and every sheep in 0..later.size {
    has_reason(scent, later[..sheep] + earlier[sheep + 1..], earlier[sheep], later[sheep])
  }
}
