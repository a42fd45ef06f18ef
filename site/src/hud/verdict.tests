test "each rosette is shown as won, or with how far short it fell" {
  (exact, short) =
    (Landing { fuel: 14, tally: 200, par: 14 }, Landing { fuel: 13, tally: 199, par: 14 })
  expect Rosette.all.map(rosette => outcome(exact, rosette)) == ["Won", "Won", "Won"]
  expect Rosette.all.map(rosette => outcome(short, rosette))
    == ["Won", "1 s short", "1 sheep short"]
}
