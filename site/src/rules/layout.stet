// Lays out a moor from a seed.
import math { tau }
import random { Rng }
import shading { Vec2, direction, noise, vec2 }
import ./gateway { Gateway }
import ./lattice { extent }
import ./moor { Flat, Gate, GateHalf, Moor, Pond, boundary_distance, fold_radius }

const stone_spacing: F32 = 0.6
const gate_width: F32 = 13
const shortest_wall: F32 = 4

// A corner field has only three gates, so if ponds stopped up any more, it could be sealed off.
const most_drowned_gates = 2

pub fn lay_out(seed: u32, fold_count: Int) -> Moor {
  var rng = random.new(seed)
  var moor = Moor { seed, wind: direction(between(edit rng, 0, tau)) * between(edit rng, 0.6, 2) }

  // Ponds come first, when there's room for them, since a booster needs one to ditch in.
  for _ in 0..6 {
    radius = between(edit rng, 14, 27)
    if find_room(edit rng, moor, radius) is some(center) {
      moor.ponds.push(Pond { center, radius })
    }
  }

  flat_count = 4 + rng.below(2)
  for k in 0..flat_count {
    center = find_room(edit rng, moor, fold_radius + 8) else continue
    inland = (extent / 2 - center).normalize() else vec2(1, 0)
    facing = inland.rotate(direction(between(edit rng, -0.6, 0.6)))
    moor.flats.push(Flat { center, facing, is_fold: k < fold_count })
  }

  build_boundary(edit moor)
  build_field_walls(edit rng, edit moor)
  field_gate_count = moor.gates.size
  for flat in moor.flats.filter(flat => flat.is_fold) { build_fold(edit moor, flat) }
  for _ in 0..16 { plant_copse(edit rng, edit moor) }
  choose_farmers_gate(edit moor, field_gate_count)
  moor
}

fn between(edit rng: Rng, low: F32, high: F32) -> F32 { low + (high - low) * F32(rng.float()) }

// How far a point is from the nearest pond or flat, or the boundary.
fn room_at(moor: Moor, point: Vec2) -> F32 {
  var room = -boundary_distance(point)
  for pond in moor.ponds { room = min(room, pond.shore_distance(point)) }
  for flat in moor.flats {
    room = min(room, (flat.center - point).length() - fold_radius - 14)
  }

  room
}

fn find_room(edit rng: Rng, moor: Moor, radius: F32) -> Vec2? {
  for _ in 0..200 {
    point = vec2(between(edit rng, 0, extent.x), between(edit rng, 0, extent.y))
    if room_at(moor, point) > radius + 12 { return point }
  }

  none
}

// Walks once around the boundary, laying stones.
fn build_boundary(edit moor: Moor) {
  count = ((extent.x + extent.y) * 2.2 / stone_spacing).to_int_clamped()
  var reach = extent.x / 2 - 7
  for k in 0..count {
    way = (direction(F32(k) / F32(count) * tau) * extent).normalize_or_zero()
    reach -= boundary_distance(extent / 2 + way * reach)
    moor.stones.push(extent / 2 + way * reach)
  }
}

fn build_field_walls(edit rng: Rng, edit moor: Moor) {
  var drowned_gates = 0
  for east in [F32(0.26), 0.5, 0.74] {
    top = vec2(east + between(edit rng, -0.08, 0.08), 0)
    bottom = vec2(east + between(edit rng, -0.08, 0.08), 1)
    build_wall(edit moor, edit drowned_gates, top * extent, bottom * extent, 4)
  }

  (west, east) = (vec2(0, between(edit rng, 0.42, 0.58)), vec2(1, between(edit rng, 0.42, 0.58)))
  build_wall(edit moor, edit drowned_gates, west * extent, east * extent, 4)
}

// A wandering wall with evenly spaced gates, which breaks off at ponds and flats.
fn build_wall(edit moor: Moor, edit drowned_gates: Int, from: Vec2, to: Vec2, gate_count: Int) {
  stone_count = ((to - from).length() / stone_spacing).to_int_clamped()
  sideways = (to - from).normalize_or_zero().perpendicular()
  line = List.filled_by(stone_count, k => {
    straight = from.mix(to, F32(k) / F32(stone_count))
    straight + sideways * ((noise(straight * 0.018) - 0.5) * 26)
  })

  half_gap = (gate_width / stone_spacing / 2).to_int_clamped()
  for stretch in line.chunks(stone_count.ceil_div(gate_count)) {
    (left, right) = (stretch.size / 2 - half_gap, stretch.size / 2 + half_gap)
    is_drowned = moor.ponds.any(pond => pond.shore_distance(stretch[stretch.size / 2]) < 1)
    if is_drowned { drowned_gates += 1 }
    needs_a_path = is_drowned and drowned_gates > most_drowned_gates
    clearance = if needs_a_path { gate_width / 2 } else { 1 }
    for side in [stretch[..left + 1], stretch[right..]] {
      stones = side.filter(stone => room_at(moor, stone) > clearance)
      if F32(stones.size) * stone_spacing >= shortest_wall { moor.stones.extend(stones) }
    }

    if min(room_at(moor, stretch[left]), room_at(moor, stretch[right])) > shortest_wall * 1.5 {
      hang_gate(edit moor, stretch[left], stretch[right])
    }
  }
}

fn build_fold(edit moor: Moor, fold: Flat) {
  half_gap = gate_width / fold_radius / 2
  count = ((tau * fold_radius - gate_width) / stone_spacing).to_int_clamped()
  ring = List.filled_by(count + 1, k => {
    angle = half_gap + (tau - 2 * half_gap) * F32(k) / F32(count)
    fold.center + fold.facing.rotate(direction(angle)) * fold_radius
  })

  hang_gate(edit moor, ring[count], ring[0])
  moor.stones.extend(ring)
}

fn hang_gate(edit moor: Moor, left: Vec2, right: Vec2) {
  reach = (right - left) * 0.42
  halves = [
    GateHalf { hinge: left, latch: left + reach.rotate(direction(-2.5)) },
    GateHalf { hinge: right, latch: right - reach.rotate(direction(2.5)) },
  ]

  moor.gates.push(Gate { gateway: Gateway.between(left, right), halves })
}

fn plant_copse(edit rng: Rng, edit moor: Moor) {
  middle = find_room(edit rng, moor, 0) else return
  for k in 0..1 + rng.below(3) {
    moor.trees.push(middle + direction(F32(k) * 2.2 + middle.x) * between(edit rng, 3, 7))
  }
}

// There's little fuel, so it's the gate that's easiest to lead sheep to from the middlemost flat.
// The field walls' gates were hung first, and those after them belong to folds.
fn choose_farmers_gate(edit moor: Moor, field_gate_count: Size) {
  flat = moor.flat_nearest(extent / 2)
  choices =
    List.filled_by(field_gate_count, k => (k, moor.gates[k].gateway.leading_from(flat.center)))
  (index, gateway) = choices.min_by(((_, choice)) => trouble_in_reaching(moor, flat, choice))
    else panic("every moor has a gate in a field wall")
  moor.gates[index].gateway = gateway
  moor.farmers_gate_index = index
}

// The length of the way there in meters, and more for each wall, pond or tree that would dam it.
fn trouble_in_reaching(moor: Moor, flat: Flat, gateway: Gateway) -> F32 {
  exit = flat.center + flat.way_out(gateway.middle) * (fold_radius + 4)
  (before, beyond) = (gateway.middle - gateway.arrow * 8, gateway.middle + gateway.arrow * 12)
  way = List.filled_by(20, k => exit.mix(before, F32(k) / 20))
    + List.filled_by(10, k => before.mix(beyond, F32(k) / 9))
  (low, high) = (exit.min(before).min(beyond) - 3, exit.max(before).max(beyond) + 3)
  nearby = moor.stones.filter(stone => low.x < stone.x < high.x and low.y < stone.y < high.y)
  dams = way.count(point => {
    nearby.any(stone => (stone - point).length() < 3)
      or moor.trees.any(tree => (tree - point).length() < 3)
      or moor.ponds.any(pond => pond.shore_distance(point) < 3)
  })

  (before - exit).length() + F32(dams) * 15
}
