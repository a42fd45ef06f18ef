// The best that a person has done on each moor.
import json { Json }
import ./rosettes { Landing, Rosette }
import ./survey { MoorNumber }

// The rosettes and the two bests may each have come from a different landing.
pub data Entry { is_thrifty: Bool, is_drover: Bool, best_fuel: Int, best_tally: Int }
pub Entry is Json

// Only a moor that has been landed on has an entry.
pub type Logbook { pub readonly entries: Map<MoorNumber, Entry> }
pub Logbook is Json

pub fn Logbook.new() -> Logbook { Logbook { entries: Map() } }

pub fn Logbook.has_won(self, moor: MoorNumber, rosette: Rosette) -> Bool {
  entry = @entries.get(moor) else return false
  match rosette {
    :landed => true
    :thrifty => entry.is_thrifty
    :drover => entry.is_drover
  }
}

pub fn Logbook.enter(edit self, moor: MoorNumber, landing: Landing) {
  // It gains what this landing won on this moor, and nothing else.
  claim every other: MoorNumber {
    other == moor or @entries.get(other) == (old @entries).get(other)
  }

  claim every rosette: Rosette {
    @has_won(moor, rosette) == ((old self).has_won(moor, rosette) or landing.wins(rosette))
  }

  claim @entries.get(moor) is some(now) and match (old @entries).get(moor) {
    some(earlier) => now.best_fuel == max(earlier.best_fuel, landing.fuel)
      and now.best_tally == max(earlier.best_tally, landing.tally)
    none => now.best_fuel == landing.fuel and now.best_tally == landing.tally
  }

  // However poor the landing is, it takes nothing away.
  claim every other, earlier in old @entries {
    @entries.get(other) is some(now) and is_no_worse(now, earlier)
  }

  edit entry = @entries.get_or_insert(moor, Entry {
    is_thrifty: false,
    is_drover: false,
    best_fuel: landing.fuel,
    best_tally: landing.tally,
  })

  if landing.wins(:thrifty) { entry.is_thrifty = true }
  if landing.wins(:drover) { entry.is_drover = true }
  entry.best_fuel = max(entry.best_fuel, landing.fuel)
  entry.best_tally = max(entry.best_tally, landing.tally)
}

spec fn is_no_worse(now: Entry, earlier: Entry) -> Bool {
  (now.is_thrifty or not earlier.is_thrifty)
    and (now.is_drover or not earlier.is_drover)
    and now.best_fuel >= earlier.best_fuel
    and now.best_tally >= earlier.best_tally
}

pub fn Logbook.first_unlanded(self) -> MoorNumber {
  claim not @entries.has(result)
  claim every moor: MoorNumber { moor >= result or @entries.has(moor) }

  var moor: MoorNumber = 1
  while @entries.has(moor) { moor += 1 }
  moor
}

// Each moor that has been landed on, and the first that hasn't, in order.
pub fn Logbook.listed(self) -> List<MoorNumber> {
  claim is_permutation(result, @entries.keys() + [@first_unlanded()])
  claim every k in 1..result.size { result[k - 1] <= result[k] }

  (@entries.keys() + [@first_unlanded()]).sorted()
}
