// The evening report, which opens a moment after the last bale has come to rest.
import fields
import extra/data_table
import widgets/dialog
import ./game
import ./keys
import ./rules/fences { repair_fee }
import ./rules/report { Report, dry_price, soggy_price }
import ./stars { StarRow }
import ./strays
import ./words

type Stage = unread | open | closed

var stage = Stage.unread

pub fn open() { @stage = :open }

fn close() {
  @stage = :closed
  strays.stop_shielding()
}

task open_at_dusk {
  restart on game.is_evening

  @stage = :unread
  if not game.is_evening { return strays.stop_shielding() }
  await sleep(900ms)
  if @stage != :unread { return }
  open()
  strays.shield_report()
}

pub data Entry { item: Text, details: Text, amount: Text }
pub Entry is fields.Fields

fn entries(report: Report) -> List<Entry> {
  ponds = report.ponds_visited
  fences = report.sections_charged
  [
    Entry {
      item: "Hay delivered: {report.delivered()} of {report.bales}",
      details: hay_details(report),
      amount: words.money(report.hay_value()),
    },
    Entry {
      item: "Fences flattened: {fences}",
      details: if fences == 0 { "All standing" } else { "{words.money(repair_fee)} a section" },
      amount: words.money(-report.repairs),
    },
    Entry {
      item: "Ponds visited: {ponds.size}",
      details: if ponds.is_empty() { "Ducks undisturbed" } else { ponds.join(", ") },
      amount: "",
    },
  ]
}

fn hay_details(report: Report) -> Text {
  dry = "{report.delivered_dry} dry at {words.money(dry_price)}"
  soggy = "{report.delivered_soggy} soggy at {words.money(soggy_price)}"
  match (report.delivered_dry, report.delivered_soggy) {
    (0, 0) => "Not a wisp"
    (_, 0) => dry
    (0, _) => soggy
    else => "{dry}, {soggy}"
  }
}

pub view EveningReport() {
  if @stage == :open and game.is_evening {
    <dialog.Dialog
      class="evening light"
      aria-label="Evening report"
      on.close={close()}
      on.keydown={keys.press_in_report(event)}
    >
      <div class="dusk">
        <p>{game.place.title}</p>
        <h2>"Evening report"</h2>
        <StarRow earned={game.tally.stars()}/>
      </div>
      <div class="accounts">
        <Accounts report={game.tally}/>
        <p class="verdict">{words.verdict(game.tally.stars())}</p>
        <Choices/>
      </div>
    </dialog.Dialog>
  }
}

view Accounts(report: Report) {
  live columns = [
    data_table.column("item", "Item", sortable: false, cell_class: "wrap"),
    data_table.column("amount", "Amount", sortable: false, numeric: true),
  ]
  live table = data_table.table(entries(report), entry => entry.item, @columns)

  <data_table.Table table={@table} label="The day's accounts" cards={false}>
    view cell(entry, field) {
      if field == "amount" {
        "{entry.amount}"
      } else {
        <b>"{entry.item} "</b>
        <small class="details muted">{entry.details}</small>
      }
    }
  </data_table.Table>
  <p class="total">"Takings " <b>{words.money(report.takings())}</b></p>
}

// The main button moves on after a good day, and tries again after a poor one.
view Choices() {
  live moves_on = game.tally.stars() >= 2 and game.place.next() is not none

  <footer>
    <button class="ghost" on.click={close()}>"See the field"</button>
    <button on.click={game.take_back()}>"Take back"</button>
    <button class.primary={not @moves_on} autofocus={not @moves_on} on.click={game.start_over()}>
      "Try again"
    </button>
    if game.place.next() is some(next) {
      <button class.primary={@moves_on} autofocus={@moves_on} on.click={game.go_to(next)}>
        "Next field"
      </button>
    }
  </footer>
}
