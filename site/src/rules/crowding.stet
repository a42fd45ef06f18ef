// How crowded each cell feels, from the sheep in the eighteen cells around it.
import ./lattice { Cell, cell_count, strides }

// What a sheep adds to a cell that's right beside it. Those farther off get 2 or 1.
const next_door = 4

pub type Crowding { levels: List<u8> } where levels.size == cell_count

pub fn Crowding.of(places: [Cell]) -> Crowding {
  var crowding = Crowding { levels: List.filled(cell_count, u8(0)) }
  for place in places { crowding.count(place, 1) }
  crowding
}

pub fn Crowding.follow(edit self, from: Cell, to: Cell) {
  @count(from, -1)
  @count(to, 1)
}

fn Crowding.count(edit self, place: Cell, sheep: Int) {
  for k, stride in strides {
    @add(place + stride, sheep * next_door)
    @add(place + stride + strides[(k + 1) % 6], sheep * 2)
    @add(place + stride * 2, sheep)
  }
}

fn Crowding.add(edit self, cell: Cell, amount: Int) { @levels[cell] = u8(@levels[cell] + amount) }

pub fn Crowding.at(self, cell: Cell) -> Int { @levels[cell] }

// The elbow room that a sheep would gain by stepping next door, where it doesn't count itself.
pub fn Crowding.relief(self, from: Cell, to: Cell) -> Int { @at(from) - (@at(to) - next_door) }
