test "rosettes and bests gather separately" {
  var logbook = Logbook()
  logbook.enter(5, Landing { fuel: 16, tally: 40, par: 14 })
  expect Rosette.all.filter(it => logbook.has_won(5, it)) == [:landed, :thrifty]

  logbook.enter(5, Landing { fuel: 9, tally: 215, par: 14 })
  logbook.enter(5, Landing { fuel: 5, tally: 0, par: 14 })
  expect Rosette.all.all(it => logbook.has_won(5, it) and not logbook.has_won(4, it))
  expect logbook.entries.get(5)?.best_fuel == 16 and logbook.entries.get(5)?.best_tally == 215
  expect json.try_decode<Logbook>(json.encode(logbook)) == logbook
}

test "it lists the moors that have been landed on, and the first that hasn't" {
  var logbook = Logbook()
  expect logbook.listed() == [1]

  for moor in [MoorNumber(7), 1, 2] { logbook.enter(moor, Landing { fuel: 1, tally: 0, par: 14 }) }
  expect logbook.listed() == [1, 2, 3, 7] and logbook.first_unlanded() == 3
}
