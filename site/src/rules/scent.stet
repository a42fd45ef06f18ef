// How the smell of grass spreads. A sheep notices a trail only from a few meters off, but once it
// has, it can smell the sweetest grass anywhere along it. That's what makes a trail into a river.
import ./flock { Flock }
import ./lattice { Cell, cell_count, strides }
import ./pasture { Pasture, sweetest }

// How much sweetness it takes to be smelled one cell farther, away from a trail and along one.
const fade_across_frost = 750
const fade_along_trail = 10

// This is enough sheep to cover the patch that a flame thaws three times over.
const crowd = 400

// A strength for each cell, which rises by one with each step toward the best grass.
pub type Scent = List<i16> where it.size == cell_count

// A smell carries through the cells of `drift` as well as it does along a trail.
pub fn scent_of(pasture: Pasture, flock: Flock, drift: Set<Cell>) -> Scent {
  // With no grass, there's nothing to smell.
  claim if pasture.tufts.is_empty() {
    every strength in result { strength == 0 }
  }

  noticed = spread(pasture, fade_across_frost, cell => flock.occupants[cell] is not :barred)
  spread(pasture, fade_along_trail, cell => noticed[cell] > 0 or drift.has(cell))
}

// The cells that a smell drifts through, around any walls, before it has reached a crowd of sheep.
pub fn drift_from(sources: [Cell], flock: Flock) -> Set<Cell> {
  var drift = Set<Cell>(), waiting = Deque<Cell>(), noses = 0
  for cell in sources { waiting.push_back(cell) }
  while noses < crowd and waiting.pop_front() is some(cell) {
    if drift.has(cell) or flock.occupants[cell] is :barred { continue }
    drift.add(cell)
    if flock.has_sheep_in(cell) { noses += 1 }
    for stride in strides { waiting.push_back(cell + stride) }
  }

  drift
}

// Floods outward from every tuft. The strongest waves go first, so each cell is settled only once.
fn spread(pasture: Pasture, fade: Int, can_enter: fn(Cell) -> Bool) -> Scent {
  var scent = List.filled(cell_count, i16(0))
  if pasture.tufts.is_empty() { return scent }

  var waves = List.filled(sweetest / fade + 1, List<Cell>())
  for cell, tuft in pasture.tufts {
    if can_enter(cell) { waves[tuft.grass / fade].push(cell) }
  }

  for strength in reverse 1..waves.size {
    for cell in replace(edit waves[strength], []) {
      if scent[cell] > 0 { continue }
      scent[cell] = i16(strength)
      for stride in strides {
        next = cell + stride
        if scent[next] == 0 and can_enter(next) { waves[strength - 1].push(next) }
      }
    }
  }

  scent
}
