import ../rules/booster { Controls }
import ../rules/mission { Briefing }

test "the farmer's two halves swing together across the whole gap, and no other gate stirs" {
  var mission = Mission(Briefing { seed: u32(each(13, 29, 45, 109)), seconds_of_fuel: 60 })
  (hung, gap) = (mission.moor.gate_halves(), mission.moor.farmers_gateway())
  var halves = farmers_halves(mission)
  expect halves.size == 2
    and halves.all(half => hung.any(it => (it.latch - half.latch).length() < 0.01))

  mission.shut_gate()
  while mission.gate_state() is not :shut {
    mission.step(Controls { target: gap.middle, mode: :cruise })
    earlier = replace(edit halves, farmers_halves(mission))
    for k, half in halves { expect (half.latch - earlier[k].latch).length() < 0.5 }
  }

  expect mission.seconds() < 3 and halves.all(half => (half.latch - gap.middle).length() < 0.01)
  expect (halves[0].hinge - halves[1].hinge).length().is_near(gap.half_width * 2, 0.01)
  expect halves_in(mission).size == hung.size
  expect halves_in(mission).filter(half => not hung.has(half)) == halves
}
