// The logbook, open.
import fields
import icons { Icon }
import extra/data_table { column }
import ../atlas
import ../records
import ../rules/rosettes { Rosette }
import ../rules/survey { MoorNumber }
import ../session
import ./booklet { BookletDialog }

data Line { number: MoorNumber, name: Text, best_fuel: Text, best_tally: Text }
Line is fields.Fields

const columns = [
  column("number", "No.", sortable: false),
  column("name", "Moor", sortable: false),
  column("rosettes", "Rosettes", sortable: false, has_data: false),
  column("best_fuel", "Best fuel", sortable: false, numeric: true),
  column("best_tally", "Best tally", sortable: false, numeric: true),
]

// As on the instruments, a negative tally is shown as 0.
fn line_for(number: MoorNumber) -> Line {
  entry = records.logbook.entries.get(number)
  Line {
    number,
    name: atlas.name_of(number),
    best_fuel: entry.map(it => "{it.best_fuel} s") else "–",
    best_tally: entry.map(it => "{max(it.best_tally, 0)}") else "–",
  }
}

pub view LogbookDialog() {
  live lines = records.logbook.listed().map(line_for)
  live table = data_table.table(@lines, line => "{line.number}", columns)

  <BookletDialog class="logbook" aria-label="Logbook" heading="Logbook">
    if records.trouble is some(trouble) { <p class="trouble">{trouble}</p> }
    <data_table.Table table={@table} label="Moors" cards={false} style.max-height="50dvh">
      view cell(line, field) {
        match field {
          "name" => <button
            class="link"
            aria-label="Fly {line.name}, No. {line.number}"
            on.click={session.fly_moor(line.number)}
          >
            {line.name}
          </button>
          "rosettes" => <Winnings moor={line.number}/>
          else => "{@table.cell_text(line, field)}"
        }
      }
    </data_table.Table>
    if @table.page_count > 1 { <data_table.Footer table={@table}/> }
    <AnyMoor/>
  </BookletDialog>
}

view Winnings(moor: MoorNumber) {
  live won = Rosette.all.filter(rosette => records.logbook.has_won(moor, rosette))

  if @won.is_empty() { "–" }
  for rosette in @won {
    <span class="ribbon rosette-{rosette.name}">
      <Icon name={icons.award}/>
      {rosette.label}
    </span>
    " "
  }
}

view AnyMoor() {
  var typed = ""
  var is_refused = false

  fn fly() {
    if atlas.number_in(@typed.trim()) is some(moor) {
      session.fly_moor(moor)
    } else {
      @is_refused = true
    }
  }

  <form on.submit={fly()}>
    <label>
      "Any moor's number"
      <input
        inputmode="numeric"
        autocomplete="off"
        value={edit @typed}
        on.input={@is_refused = false}
      />
    </label>
    <button class="primary">"Fly"</button>
    <button type="button" on.click={session.set_booklet(none)}>"Carry on"</button>
  </form>
  if @is_refused {
    <p class="trouble" role="alert">"Type a whole number from 1 to 4,294,967,295."</p>
  }
}
