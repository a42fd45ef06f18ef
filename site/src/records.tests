import test_tabs { BrowserTab, css, wait }
import ./rules/logbook { Entry }
import ./testing/onlooker { Onlooker }
import ./testing/readings { instruments_in }

with test_tabs

fn stored_in(tab: BrowserTab) -> Logbook {
  json.try_decode<Logbook>(tab.stored(:local, name) else "") else panic("there's no logbook")
}

test "nonsense for a logbook is reported, and a landing is still logged, as soon as it's made" {
  set_time_limit(60m)
  var onlooker = Onlooker()
  tab = copy onlooker.tab
  tab.store(:local, name, "baa")
  tab.reload()
  wait(200ms)
  expect tab.is_visible("The logbook couldn't be read.") and tab.is_visible("Stubborn Moor No. 1")

  onlooker.fly_and_land()
  expect not tab.is_visible("The booster has landed")
  tab.press("r")
  wait(200ms)
  expect tab.is_visible("Stubborn Moor No. 1")
    and not tab.is_visible("The logbook couldn't be read.")
  expect stored_in(tab).entries.get(1)
    == Entry { is_thrifty: true, is_drover: false, best_fuel: 49, best_tally: -1 }
}

test "two tabs keep each other's landings, and the page then opens on the next moor" {
  set_time_limit(60m)
  var second = Onlooker(moor: 2)
  second.start_again()
  var first = Onlooker()
  first.fly_and_land()
  first.start_again()
  second.fly_and_land()

  for tab in [first.tab, second.tab] { tab.reload() }
  wait(200ms)
  expect stored_in(first.tab).entries.keys() == [1, 2]
  expect first.tab.is_visible("Mutton Rigg No. 3")
    and second.tab.is_visible("Nether Cud Fell No. 2")
}

test "a landing that can't be saved is reported, and is saved with the next, beside another tab's" {
  set_time_limit(60m)
  var onlooker = Onlooker(moor: 2)
  tab = copy onlooker.tab
  tab.set_storage_full(true)
  onlooker.fly_and_land()
  onlooker.wait(3s)
  expect tab.is_visible("The logbook couldn't be saved.")
    and tab.is_visible("The booster has landed")

  var other = Logbook()
  other.enter(9, Landing { fuel: 3, tally: 4, par: 18 })
  tab.set_storage_full(false)
  tab.store(:local, name, json.encode(other))
  onlooker.skip_to_next_moor()
  onlooker.fly_and_land()
  expect stored_in(tab).listed() == [1, 2, 3, 9]
  expect not tab.is_visible("The logbook couldn't be saved.")
}

test "a landing wins Drover, and is logged, with the tally that the gate was shut on" {
  set_time_limit(60m)
  var onlooker = Onlooker()
  tab = copy onlooker.tab
  onlooker.start_again()
  onlooker.drive_through_the_gate()
  tally = instruments_in(tab).tally()
  onlooker.shut_gate()
  onlooker.clear_a_ring_and_land([9, 12, 0, 7])
  onlooker.wait(3s)
  expect tab.texts(css(".rosettes .won b")) == ["Landed", "Drover"]
  expect tab.is_visible("{tally} of 200, shut")
    and stored_in(tab).entries.get(1)?.best_tally == tally

  onlooker.wait(14s)
  expect instruments_in(tab).sheep_below > 40
  expect tab.has_text(css(".radio"), "That leg cost four million")
}
