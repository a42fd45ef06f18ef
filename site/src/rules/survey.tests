import ./helpers { first_moor, second_moor, third_moor }

test "the first three moors are the ones that other tests take them to be" {
  set_time_limit(120s)
  expect [MoorNumber(1), 2, 3].map(number => survey(number).briefing)
    == [first_moor, second_moor, third_moor]
}

test "the home moor can be landed on, so a survey never gives up" {
  expect try_out(home) is not none
}

test "only the first moor is the home moor" {
  set_time_limit(120s)
  number = MoorNumber(each(1, 2, 3, 4, 5, 6, 7, 1000, 4_294_967_295))
  expect (survey(number).briefing == home) == (number == 1)
}

test "a moor is turned down if its rehearsal ditches, or lands with too little to spare" {
  set_time_limit(120s)
  used = home.seconds_of_fuel - rehearse(home).booster.seconds_of_fuel()
  expect try_out(Briefing { ..home, seconds_of_fuel: u8(used - 1) }) is none
  expect try_out(Briefing { ..home, seconds_of_fuel: u8(used + 9) }) is none
  expect try_out(Briefing { ..home, seconds_of_fuel: u8(used + 10) })?.par == 10
}

test "the moors have two folds, one and none in turn, and less and less fuel" {
  set_time_limit(120s)
  (number, folds, fuel) =
    each((1, 2, 75), (2, 1, 60), (3, 0, 50), (4, 2, 50), (6, 0, 45), (9, 0, 40))
  mission = Mission(survey(MoorNumber(number)).briefing)
  expect mission.moor.flats.count(flat => flat.is_fold) == folds
  expect mission.booster.seconds_of_fuel() == fuel
}

test "a moor is turned down if its rehearsal lands with too few sheep through the farmer's gate" {
  briefing = Briefing { seed: 32, seconds_of_fuel: 60 }
  flown = rehearse(briefing)
  expect flown.phase is :landed and flown.booster.seconds_of_fuel() > 10 and flown.tally < 200
  expect try_out(briefing) is none
}

test "mission control lands on the first six moors with this much fuel, and these tallies" {
  set_time_limit(120s)
  (number, par, tally) =
    each((1, 45, 399), (2, 41, 231), (3, 25, 356), (4, 28, 218), (5, 26, 206), (6, 22, 250))
  found = survey(MoorNumber(number))
  expect Landing.of(rehearse(found.briefing), found.par) == Landing { fuel: par, tally, par }
}
