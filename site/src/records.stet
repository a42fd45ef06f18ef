// Keeps the logbook in the browser, where every tab shares it.
import json
import storage
import ./rules/logbook { Logbook }
import ./rules/rosettes { Landing }
import ./rules/survey { MoorNumber }

const name = "logbook"

live saved = storage.slot(name, Logbook(), shows_notice: false)

pub live logbook = @saved.value

pub live trouble: Text? = if @saved.has_failed {
  "The logbook couldn't be saved."
} else if @saved.is_unreadable {
  "The logbook couldn't be read."
} else {
  none
}

var landings_in_this_tab = List<(MoorNumber, Landing)>()

// Once a save has failed, a slot's own `change` stops following the other tabs. So this starts from
// what's really stored, and enters this tab's earlier landings again, which otherwise does nothing.
pub fn log(moor: MoorNumber, landing: Landing) {
  @landings_in_this_tab.push((moor, landing))
  var newest = json.try_decode<Logbook>(Storage.get(:local, name) else "") else copy @saved.value
  for (number, made) in @landings_in_this_tab { newest.enter(number, made) }
  @saved.set(newest)
}
