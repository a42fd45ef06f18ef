// The grass that a flame has thawed. All the rest of the moor is frost.
import ./flock { Flock }
import ./lattice { Cell, cell_count }

pub const sweetest = 14_000

// How much sweetness comes up, is taken by the frost, and is eaten by a sheep, in each round.
const growth = 2000
const frostbite = 50
const mouthful = 8

// It takes this many ticks at full throttle to thaw ground as far as a flame's warmth can.
const ticks_to_thaw = 8

pub type Sweetness = Int where 0 <= it <= sweetest
pub type Percent = Int where 0 <= it <= 100

// `shoots` is sweetness that has been thawed, and has yet to come up as `grass`.
pub data Tuft { grass: Sweetness = 0, shoots: Sweetness = 0 } where grass + shoots <= sweetest

pub type Pasture { pub readonly tufts: Map<Cell, Tuft> }

pub fn Pasture.new() -> Pasture { Pasture { tufts: Map() } }

fn Tuft.total(self) -> Sweetness { @grass + @shoots }

// One tick of a flame, which can't make grass any sweeter than its own warmth.
fn Tuft.thawed(self, warmth: Sweetness, throttle: Percent) -> Tuft {
  claim @total() <= result.total() <= max(@total(), warmth)
  claim if throttle == 0 { result == self }

  gain = min(warmth * throttle / 100 / ticks_to_thaw, max(warmth - @total(), 0))
  Tuft { grass: @grass, shoots: @shoots + gain }
}

fn Tuft.aged(self, is_grazed: Bool) -> Tuft {
  // Without a flame, every tuft dwindles until it's gone.
  claim result.total() < @total() or result.total() == 0

  sprouted = min(@shoots, growth)
  lost = frostbite + (if is_grazed { mouthful } else { 0 })
  Tuft { grass: max(@grass + sprouted - lost, 0), shoots: @shoots - sprouted }
}

pub fn Pasture.thaw(edit self, cell: Cell, warmth: Sweetness, throttle: Percent) {
  // What's thawed doesn't come up until the next round.
  claim every other in 0..cell_count { @grass_in(other) == (old self).grass_in(other) }

  tuft = (@tufts.get(cell) else Tuft {}).thawed(warmth, throttle)
  if tuft.total() > 0 { @tufts[cell] = tuft }
}

// One round of growing, freezing and being eaten.
pub fn Pasture.age(edit self, flock: Flock) {
  claim every cell, _ in @tufts { (old @tufts).has(cell) }
  claim every cell in 0..cell_count { @sweetness_in(cell) <= (old self).sweetness_in(cell) }

  for cell, edit tuft in @tufts { tuft = tuft.aged(flock.has_sheep_in(cell)) }
  @tufts.retain((_, tuft) => tuft.total() > 0)
}

pub fn Pasture.grass_in(self, cell: Cell) -> Sweetness { @tufts.get(cell)?.grass else 0 }

// All that has been thawed in a cell and is still there, whether or not it has come up.
pub spec fn Pasture.sweetness_in(self, cell: Cell) -> Int {
  (@tufts.get(cell) else Tuft {}).total()
}
