import ./flight { Flight }
import ./rules/booster { Controls, Mode }
import ./rules/helpers { first_moor, first_moor_with_fuel }
import ./rules/lattice { extent }
import ./rules/mission { Briefing }

// With no mode, the autopilot flies.
fn radio_after(seconds: Int, mode: Mode?, seed: u32 = first_moor.seed) -> Radio {
  var flight = Flight(Briefing { seed, seconds_of_fuel: 60 }, 0)
  by_hand = mode.map(it => Controls { target: extent / 2, mode: it })
  for _ in 0..seconds * 10 { flight.advance(0.1, by_hand: by_hand) }
  flight.radio
}

test "a good flight is narrated in order" {
  expect radio_after(42, none, seed: 109).said == [
    :greeting, :plan, :grass, :river, :through_gate, :full_tally, :bare_spot, :braking, :touchdown,
    :surrounded, :scratch,
  ]
}

test "coming down on sheep gets a warning first" {
  expect radio_after(12, :land).said == [:greeting, :sheep_below, :veered, :splash]
}

test "veering off from bare ground that isn't flat is blamed on neither the sheep nor the tank" {
  var flight = Flight(first_moor_with_fuel(60), 0)
  target = flight.mission.moor.pond_nearest(extent / 2).center
  for tenth in 0..160 {
    flight.advance(0.1, by_hand: Controls {
      target,
      mode: if tenth < 50 { :cruise } else { :land },
    })
  }

  expect flight.radio.said == [:greeting, :plan, :veered, :splash]
}

test "nerves fray as the fuel goes" {
  set_time_limit(120s)
  expect [20, 35, 45].map(seconds => radio_after(seconds, :cruise).nerves)
    == [:calm, :tense, :frayed]
  expect radio_after(68, :cruise).said.filter(topic => topic != :calm_chatter) == [
    :greeting, :plan, :half_tank, :tense_chatter, :frayed_chatter, :low_tank, :fumes, :ran_dry,
    :splash,
  ]
}

test "leading sheep through the farmer's gate against the arrow gets a remark" {
  var flight = Flight(Briefing { seed: 29, seconds_of_fuel: 60 }, 0)
  gateway = flight.mission.moor.farmers_gateway()
  for tenth in 0..220 {
    controls = if tenth < 60 {
      Controls { target: gateway.middle + gateway.arrow * 25, mode: :cruise }
    } else {
      Controls { target: gateway.middle - gateway.arrow * 70, mode: :skim }
    }

    flight.advance(0.1, by_hand: controls)
  }

  expect flight.radio.said.filter(topic => topic is :through_gate | :wrong_way | :full_tally)
    == [:wrong_way]
}

test "the shut gate is the next remark, and nothing afterward speaks of going through it" {
  var flight = Flight(first_moor_with_fuel(60), 0)
  tally = each(0, stream)
  while flight.mission.tally < tally { flight.advance(0.1) }
  flight.shut_gate()
  flight.advance(0.9)
  earlier = flight.radio.said.size
  for _ in 0..150 { flight.advance(0.1) }

  later = flight.radio.said[earlier..]
  expect later[0] == :gate_shut
    and not later[1..].any(it => it is :gate_shut | :plan | :through_gate)
}

test "a gate that was shut at the last moment gets its remark after the flight" {
  var flight = Flight(first_moor_with_fuel(each(75, 20)), 0)
  while flight.mission.booster.height > 0.1 and flight.mission.booster.fuel > 200 {
    flight.advance(1.0 / 60.0)
  }

  flight.shut_gate()
  for _ in 0..200 { flight.advance(0.1) }
  expect flight.radio.said.has(:gate_shut)
}
