// Where every sheep stands. Other modules can change a Flock only through these methods, so its
// rules hold whatever they do.
import ./lattice { Cell, cell_count }

pub const head_count = 50_000

pub type Sheep = Int where 0 <= it < head_count

// A barred cell has water, a wall or part of a booster in it.
pub type Occupant = nobody | barred | sheep(Sheep)

pub type Flock { pub readonly places: List<Cell>, pub readonly occupants: List<Occupant> }
  where places.size == head_count and occupants.size == cell_count
  // Each sheep is the one occupant of its cell.
  claim every sheep in 0..head_count { @occupants[@places[sheep]] == :sheep(sheep) }
  // A cell is said to have a sheep in it only if that sheep is really there.
  claim every cell in 0..cell_count {
    if @occupants[cell] is :sheep(sheep) { @places[sheep] == cell }
  }

// No sheep is ever lost, squashed by another, or in a barred cell.
pub proof fn nobody_is_hurt(flock: Flock, one: Sheep, other: Sheep) {
  claim flock.places.size == 50_000
  claim one == other or flock.places[one] != flock.places[other]
  claim flock.occupants[flock.places[one]] != :barred
}

// Bars every cell but the open ones, and puts the sheep in the first of those. It's none if they
// don't all fit.
pub fn Flock.turn_out(open: [Cell]) -> Flock? {
  claim if result is some(flock) {
    every cell in 0..cell_count { flock.occupants[cell] == :barred or open.has(cell) }
  }

  var places = List<Cell>(), occupants = List.filled(cell_count, Occupant.barred)
  for cell in open {
    if occupants[cell] is not :barred { continue }
    if places.size < head_count {
      occupants[cell] = :sheep(places.size)
      places.push(cell)
    } else {
      occupants[cell] = :nobody
    }
  }

  if places.size != head_count { return none }
  Flock { places, occupants }
}

pub fn Flock.is_free(self, cell: Cell) -> Bool { @occupants[cell] is :nobody }

pub fn Flock.has_sheep_in(self, cell: Cell) -> Bool { @occupants[cell] is :sheep(_) }

pub fn Flock.walk(edit self, sheep: Sheep, to: Cell) {
  proved require @is_free(to)
  claim @places[sheep] == to
  claim every other in 0..head_count { other == sheep or @places[other] == (old @places)[other] }
  claim @keeps_bars_of(old self)

  @occupants.swap(@places[sheep], to)
  @places[sheep] = to
}

// Bars those of the cells that have no sheep in them.
pub fn Flock.bar(edit self, cells: [Cell]) {
  claim @places == old @places
  claim every cell in cells { (old self).has_sheep_in(cell) or @occupants[cell] == :barred }
  claim @keeps_bars_of(old self)

  for cell in cells {
    if @is_free(cell) { @occupants[cell] = :barred }
  }
}

pub spec fn Flock.keeps_bars_of(self, earlier: Flock) -> Bool {
  every cell in 0..cell_count {
    earlier.occupants[cell] != :barred or @occupants[cell] == :barred
  }
}
