// How crowded each cell feels, from the sheep in the eighteen cells around it.
import ./lattice { Cell, cell_count, strides }

// What a sheep adds to a cell that's right beside it. Those farther off get 2 or 1.
const next_door = 4

pub type Crowding { levels: List<u8> } where levels.size == cell_count

// How much a sheep at `place` crowds a cell that's 1, 1.7 or 2 meters away.
pub spec fn pressure(place: Int, cell: Int) -> Int {
  match (cell - place).abs() {
    1 | 416 | 417 => 4
    415 | 418 | 833 => 2
    2 | 832 | 834 => 1
    else => 0
  }
}

pub spec fn crush(places: [Cell], cell: Int) -> Int { places.sum(place => pressure(place, cell)) }

pub spec fn Crowding.is_of(self, places: [Cell]) -> Bool {
  every cell in 0..cell_count { @levels[cell] == crush(places, cell) }
}

pub fn Crowding.of(places: [Cell]) -> Crowding {
  claim result.is_of(places)

  var crowding = Crowding { levels: List.filled(cell_count, u8(0)) }
  for place in places { crowding.count(place, 1) }
  crowding
}

pub fn Crowding.follow(edit self, from: Cell, to: Cell) {
  claim every cell in 0..cell_count {
    @levels[cell] == (old @levels)[cell] - pressure(from, cell) + pressure(to, cell)
  }

  @count(from, -1)
  @count(to, 1)
}

fn Crowding.count(edit self, place: Cell, sheep: Int) {
  claim every cell in 0..cell_count {
    @levels[cell] == (old @levels)[cell] + sheep * pressure(place, cell)
  }

  for k, stride in strides {
    @add(place + stride, sheep * next_door)
    @add(place + stride + strides[(k + 1) % 6], sheep * 2)
    @add(place + stride * 2, sheep)
  }
}

fn Crowding.add(edit self, cell: Cell, amount: Int) { @levels[cell] = u8(@levels[cell] + amount) }

pub fn Crowding.at(self, cell: Cell) -> Int { @levels[cell] }

// The elbow room that a sheep would gain by stepping next door, where it doesn't count itself.
pub fn Crowding.relief(self, from: Cell, to: Cell) -> Int { @at(from) - (@at(to) - next_door) }
