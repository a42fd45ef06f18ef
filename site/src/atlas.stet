// Which moor the page is on. That's kept in its address, so that a moor can be shared.
import router
import worker
import ./records
import ./rules/survey { MoorNumber, Survey, survey }

// The lists' sizes have no common factor, so every pair comes up before any repeats.
const first_words: List<Text> = [
  "Stubborn", "Nether Cud", "Mutton", "Great Dawdle", "Woolly", "Bleat", "Long Chew", "Heedless",
  "Old Tup", "Standfast", "Little Budge",
]

const second_words: List<Text> = ["Moor", "Fell", "Rigg", "Moss", "Bottom", "Common", "Knowe"]

pub live number = number_in(router.query("moor") else "") else @opening_number
pub live name = name_of(@number)
pub live surveyed: Survey? = @surveys.get(@number)

// It's settled as the page opens, so that a landing doesn't change the moor.
var opening_number = records.logbook.first_unlanded()
var surveys = Map<MoorNumber, Survey>()

pub fn number_in(text: Str) -> MoorNumber? { MoorNumber.of(try text.to_int()) }

pub fn name_of(moor: MoorNumber) -> Text {
  "{first_words[(moor - 1) % first_words.size]} {second_words[(moor - 1) % second_words.size]}"
}

fn after(moor: MoorNumber) -> MoorNumber { MoorNumber.of(Int(moor) + 1) else 1 }

pub fn turn_to(moor: MoorNumber) { router.replace("?moor={moor}") }

pub fn turn_to_next() { turn_to(after(@number)) }

// A survey takes a second or more, so the next moor's is made while this one is being flown.
task survey_ahead {
  restart on @number

  // The page finishes loading first. A test's tab has no workers, and only thirty seconds to load.
  await sleep(1ms)
  for moor in [@number, after(@number)] {
    if @surveys.has(moor) { continue }
    found = await worker.run(() => survey(moor)) else survey(moor)
    @surveys[moor] = found
    await sleep(15s)
  }
}
