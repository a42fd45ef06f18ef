import json
import test_tabs { BrowserTab, css, wait }
import ../rules/logbook { Logbook }
import ../rules/rosettes { Landing }
import ../testing/onlooker { Onlooker }
import ../testing/readings { instruments_in }

with test_tabs

// On moor 1 there are three landings, of which no two are best at the same thing.
fn well_thumbed() -> Logbook {
  var logbook = Logbook()
  for (moor, fuel, tally) in [(7, 20, -3), (1, 16, 40), (2, 8, 260), (1, 9, 215), (1, 5, 0)] {
    logbook.enter(MoorNumber(moor), Landing { fuel, tally, par: 14 })
  }

  logbook
}

fn lines_in(tab: BrowserTab) -> List<Text> {
  tab.texts(css("dialog tbody td")).chunks(5).map(cells => cells.join(" | "))
}

test "the logbook lists each moor that's been landed on and the first that hasn't, and flies them" {
  set_time_limit(15m)
  tab = Onlooker().tab
  tab.click("Open the logbook")
  expect lines_in(tab) == ["1 | Stubborn Moor | – | – | –"]

  tab.store(:local, "logbook", json.encode(well_thumbed()))
  tab.reload()
  wait(300ms)
  expect tab.is_visible("Mutton Rigg No. 3")

  tab.press("b")
  expect lines_in(tab) == [
    "1 | Stubborn Moor | Landed Thrifty Drover | 16 s | 215",
    "2 | Nether Cud Fell | Landed Drover | 8 s | 260",
    "3 | Mutton Rigg | – | – | –",
    "7 | Long Chew Knowe | Landed Thrifty | 20 s | 0",
  ]

  tab.resize(360, 640)
  cells = tab.bounding_boxes(css("dialog tbody td"))
  expect cells.size == 20 and cells.all(cell => cell.x + cell.width < 360)

  tab.double_click("Fly Nether Cud Fell, No. 2")
  wait(2s)
  expect tab.address() == "/?moor=2" and tab.is_visible("60 s") and tab.is_disabled("Land")

  tab.visit("/?moor=7")
  wait(300ms)
  expect tab.is_visible("Long Chew Knowe No. 7")
}

test "the logbook pauses the flight, refuses what isn't a moor's number, and sets up any that is" {
  set_time_limit(15m)
  tab = Onlooker().tab
  tab.press("left")
  wait(2s)
  at_first = instruments_in(tab)
  tab.press("b")
  for typed in ["0", "abc", "", "-1", "1.5", "4294967296"] {
    tab.type("Any moor's number", typed)
    tab.click("Fly")
    wait(1s)
    expect tab.is_visible("Type a whole number from 1 to 4,294,967,295.")
  }

  tab.click("Carry on")
  expect instruments_in(tab) == at_first and tab.address() == "/"
  wait(1s)
  expect tab.is_visible("72 s")

  tab.press("b")
  tab.type("Any moor's number", " 12")
  tab.press("enter")
  wait(2s)
  expect tab.is_visible("Stubborn Bottom No. 12") and not tab.is_visible("Logbook")
  expect tab.is_visible("40 s") and tab.is_disabled("Land")
}

test "the pages of a long logbook can be turned" {
  set_time_limit(15m)
  tab = Onlooker().tab
  var logbook = Logbook()
  for moor in 1..=131 {
    logbook.enter(MoorNumber(moor), Landing { fuel: 9, tally: 9, par: 14 })
  }

  tab.store(:local, "logbook", json.encode(logbook))
  tab.press("b")
  expect tab.is_visible("Fly Stubborn Moor, No. 1")
  tab.click("Next page")
  expect lines_in(tab).size > 0 and not tab.is_visible("Fly Stubborn Moor, No. 1")
}
