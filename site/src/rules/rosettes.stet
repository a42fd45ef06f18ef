// What a landing wins.
import ./mission { Mission }

// The tally that the farmer is hoping for.
pub const drove = 200

pub table Rosette | label: Str {
  landed          | "Landed"
  thrifty         | "Thrifty"
  drover          | "Drover"
}

// `fuel` is in the whole seconds that the gauge shows, and so is mission control's `par`.
pub data Landing { fuel: Int, tally: Int, par: Int }

// It's none for a booster that's still flying, or has veered off.
pub fn Landing.of(mission: Mission, par: Int) -> Landing? {
  claim (result is not none) == (mission.phase is :landed)
  claim if result is some(landing) {
    landing == Landing { fuel: mission.booster.seconds_of_fuel(), tally: mission.tally, par }
  }

  if mission.phase is not :landed { return none }
  Landing { fuel: mission.booster.seconds_of_fuel(), tally: mission.tally, par }
}

pub fn Landing.wins(self, rosette: Rosette) -> Bool {
  claim result == match rosette {
    :landed => true
    :thrifty => @fuel >= @par
    :drover => @tally >= 200
  }

  @shortfall(rosette) == 0
}

// How many more seconds, or sheep, it would have taken.
pub fn Landing.shortfall(self, rosette: Rosette) -> Int {
  match rosette {
    :landed => 0
    :thrifty => max(@par - @fuel, 0)
    :drover => max(drove - @tally, 0)
  }
}
