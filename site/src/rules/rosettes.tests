test "a landing that just matches mission control and the farmer wins all three" {
  landing = Landing { fuel: 14, tally: 200, par: 14 }
  expect Rosette.all.all(rosette => landing.wins(rosette))
}

test "a landing that's a second and a sheep short wins only Landed" {
  landing = Landing { fuel: 13, tally: 199, par: 14 }
  expect Rosette.all.filter(rosette => landing.wins(rosette)) == [:landed]
  expect Rosette.all.map(rosette => landing.shortfall(rosette)) == [0, 1, 1]
}

test "sheep that went the wrong way have to be made up for" {
  expect Landing { fuel: 20, tally: -3, par: 14 }.shortfall(:drover) == 203
}
