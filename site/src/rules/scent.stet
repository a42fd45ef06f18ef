// How the smell of grass spreads. A sheep notices a trail only from a few meters off, but once it
// has, it can smell the sweetest grass anywhere along it. That's what makes a trail into a river.
// No smell crosses the `barrier`, which is the farmer's gateway once his gate is shut.
import ./flock { Flock }
import ./gateway { Gateway, is_stopped_by }
import ./lattice { Cell, cell_count, strides }
import ./pasture { Pasture, sweetest }

// How much sweetness it takes to be smelled one cell farther, away from a trail and along one.
const fade_across_frost = 750
const fade_along_trail = 10

// This is enough sheep to cover the patch that a flame thaws three times over.
const crowd = 400

type Fade = Int where it > 0

// A strength for each cell, which rises by one with each step toward the best grass.
pub type Scent = List<i16> where it.size == cell_count

// Every smell has a source, and any grass that's well up has its full smell, unless it's barred.
pub spec fn is_true_to(scent: Scent, pasture: Pasture, flock: Flock, barrier: Gateway?) -> Bool {
  every cell in 0..cell_count {
    grass = pasture.grass_in(cell)
    is_smelly = grass >= 750 and flock.occupants[cell] != :barred
    (scent[cell] == 0 or has_source(scent, pasture, barrier, fade_along_trail, cell, scent[cell]))
      and (not is_smelly or scent[cell] >= grass / fade_along_trail)
  }
}

// A smell of this strength is that of the cell's own grass, or else it's stronger next door, and
// there's no shut gate in between.
spec fn has_source(
  scent: Scent,
  pasture: Pasture,
  barrier: Gateway?,
  fade: Fade,
  cell: Cell,
  strength: Int,
) -> Bool {
  is_stronger_next_door = any stride in strides {
    0 <= cell - stride < cell_count
      and scent[cell - stride] == strength + 1
      and not is_stopped_by(barrier, Cell(cell - stride), cell)
  }

  strength > 0 and (strength == pasture.grass_in(cell) / fade or is_stronger_next_door)
}

// Following any smell uphill leads to grass that's at least as sweet as the smell promised.
pub proof fn leads_to_grass(
  scent: Scent,
  pasture: Pasture,
  flock: Flock,
  barrier: Gateway?,
  cell: Cell,
) {
  require is_true_to(scent, pasture, flock, barrier) and scent[cell] != 0
  claim any source in 0..cell_count {
    pasture.grass_in(source) >= scent[cell] * fade_along_trail > 0
  }

  decreases i16.max_value() - scent[cell]

  uphill = strides.first_where(
    stride => 0 <= cell - stride < cell_count and scent[cell - stride] > scent[cell]
  )
  if uphill is some(stride) {
    leads_to_grass(scent, pasture, flock, barrier, cell - stride)
  }
}

// A smell carries through the cells of `drift` as well as it does along a trail.
pub fn scent_of(pasture: Pasture, flock: Flock, barrier: Gateway?, drift: Set<Cell>) -> Scent {
  // With no grass, there's nothing to smell.
  claim if pasture.tufts.is_empty() {
    every strength in result { strength == 0 }
  }

  claim is_true_to(result, pasture, flock, barrier)

  // A smell gets into no wall or pond.
  claim every cell in 0..cell_count {
    if flock.occupants[cell] == :barred and not drift.has(cell) { result[cell] == 0 }
  }

  noticed =
    spread(pasture, barrier, fade_across_frost, cell => flock.occupants[cell] is not :barred)
  spread(pasture, barrier, fade_along_trail, cell => noticed[cell] > 0 or drift.has(cell))
}

// The cells that a smell drifts through, around any walls, before it has reached a crowd of sheep.
pub fn drift_from(sources: [Cell], flock: Flock, barrier: Gateway?) -> Set<Cell> {
  claim every cell in result { flock.occupants[cell] != :barred }

  var drift = Set<Cell>(), waiting = Deque<Cell>(), noses = 0
  for cell in sources { waiting.push_back(cell) }
  while noses < crowd and waiting.pop_front() is some(cell) {
    if drift.has(cell) or flock.occupants[cell] is :barred { continue }
    drift.add(cell)
    if flock.has_sheep_in(cell) { noses += 1 }
    for stride in strides {
      if not is_stopped_by(barrier, cell, cell + stride) { waiting.push_back(cell + stride) }
    }
  }

  drift
}

// Floods outward from every tuft. The strongest waves go first, so each cell is settled only once.
fn spread(pasture: Pasture, barrier: Gateway?, fade: Fade, can_enter: fn(Cell) -> Bool) -> Scent {
  claim is_settled_down_to(1, result, pasture, barrier, fade, can_enter)
  claim every cell in 0..cell_count {
    if can_enter(cell) { result[cell] >= pasture.grass_in(cell) / fade }
  }

  var scent: Scent = List.filled(cell_count, i16(0))
  if pasture.tufts.is_empty() { return scent }

  var waves = List.filled(sweetest / fade + 1, List<Cell>())
  for cell, tuft in pasture.tufts {
    invariant waves.size == sweetest / fade + 1
    invariant have_sources(waves, scent, pasture, barrier, fade, can_enter)
    invariant misses_no_tuft(
      waves,
      scent,
      pasture,
      fade,
      other => can_enter(other) and not _rest.has(other),
    )

    if can_enter(cell) { waves[tuft.grass / fade].push(cell) }
  }

  for strength in reverse 1..waves.size {
    invariant waves.size == sweetest / fade + 1
    invariant is_settled_down_to(strength, scent, pasture, barrier, fade, can_enter)
    invariant have_sources(waves, scent, pasture, barrier, fade, can_enter)
    invariant misses_no_tuft(waves[..strength], scent, pasture, fade, can_enter)

    wave = replace(edit waves[strength], [])
    for k, cell in wave {
      invariant waves.size == sweetest / fade + 1
      invariant is_settled_down_to(strength, scent, pasture, barrier, fade, can_enter)
      invariant have_sources(waves, scent, pasture, barrier, fade, can_enter)
      invariant every other in wave {
        can_enter(other) and has_source(scent, pasture, barrier, fade, other, strength)
      }

      invariant every other in wave[..k] { scent[other] >= strength }
      invariant misses_no_tuft(waves[..strength], scent, pasture, fade, other => {
        can_enter(other) and not (wave.has(other) and pasture.grass_in(other) / fade == strength)
      })

      if scent[cell] > 0 { continue }
      scent[cell] = i16(strength)
      for stride in strides {
        next = cell + stride
        if scent[next] == 0 and can_enter(next) and not is_stopped_by(barrier, cell, next) {
          waves[strength - 1].push(next)
        }
      }
    }
  }

  scent
}

spec fn is_settled_down_to(
  weakest: Int,
  scent: Scent,
  pasture: Pasture,
  barrier: Gateway?,
  fade: Fade,
  can_enter: fn(Cell) -> Bool,
) -> Bool {
  every cell in 0..cell_count {
    if scent[cell] != 0 {
      scent[cell] >= weakest
        and can_enter(cell)
        and has_source(scent, pasture, barrier, fade, cell, scent[cell])
    }
  }
}

spec fn have_sources(
  waves: [List<Cell>],
  scent: Scent,
  pasture: Pasture,
  barrier: Gateway?,
  fade: Fade,
  can_enter: fn(Cell) -> Bool,
) -> Bool {
  every strength in 1..waves.size {
    every cell in waves[strength] {
      can_enter(cell) and has_source(scent, pasture, barrier, fade, cell, strength)
    }
  }
}

// Each tuft that counts has its smell already, or is waiting in one of the waves.
spec fn misses_no_tuft(
  waves: [List<Cell>],
  scent: Scent,
  pasture: Pasture,
  fade: Fade,
  counts: fn(Cell) -> Bool,
) -> Bool {
  every cell in 0..cell_count {
    strength = pasture.grass_in(cell) / fade
    if counts(cell) and scent[cell] < strength {
      strength < waves.size and waves[strength].has(cell)
    }
  }
}
