import ./helpers { cell }
import ./lattice { cells_within, center_of }

test "a sheep crowds the cells around it by how near they are" {
  place = cell(50, 50)
  crowding = Crowding.of([place])
  for other in cells_within(center_of(place), 4) {
    expect crowding.at(other) == match (center_of(other) - center_of(place)).length().to_fixed(1) {
      "1.0" => 4
      "1.7" => 2
      "2.0" => 1
      else => 0
    }
  }
}

test "a sheep gains room by stepping away from another, and none if it's alone" {
  place = cell(50, 50)
  expect Crowding.of([place]).relief(place, place + 1) == 0
  expect Crowding.of([place, place - 1]).relief(place, place + 1) == 3
}
