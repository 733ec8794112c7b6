// The logbook's list. Choosing a row sets the dials.
import fields
import extra/data_table
import ../game
import ../rules/entry { Entry }
import ../rules/gait { Gait }
import ../rules/setup { Setup }
import ../rules/units { in_meters, in_seconds }
import ./colors { gait_class }

data Row { setup: Setup, ended: Text, steps: Int, gait: Gait?, distance: Text, time: Text }
Row is fields.Fields

fn row_of(entry: Entry) -> Row {
  Row {
    setup: entry.setup,
    ended: entry.outcome.word(),
    steps: entry.steps,
    gait: entry.gait,
    distance: in_meters(entry.decimeters),
    time: entry.time().map(in_seconds) else "",
  }
}

// The order is the logbook's own, so no column sorts.
const columns = [
  data_table.column("dials", "Dials", has_data: false),
  data_table.column("ended", "Ended", sortable: false),
  data_table.column("steps", "Steps", sortable: false),
  data_table.column("gait", "Gait", sortable: false),
  data_table.column("distance", "Distance", sortable: false, numeric: true),
  data_table.column("time", "Time", sortable: false, numeric: true),
]

// `listed` is none while the logbook is opening.
pub view Entries(listed: List<Entry>?, empty: Str) {
  live rows = listed.map(entries => entries.map(row_of))
  live table = data_table.table(@rows, row => row.setup.figures(), columns, is_paged: false)

  <data_table.Table table={@table} label="Entries" class="entries" empty={empty} cards={false}>
    view cell(row, field) {
      match field {
        "dials" => <button
          class="plain row-link"
          aria-label="Set the dials to {row.setup.figures()}"
          aria-current={if row.setup == game.setup { some("true") } else { none }}
          on.click={game.turn_to(row.setup)}
        >
          {row.setup.figures()}
        </button>
        "gait" => <span class="named {gait_class(row.gait)}">{row.gait?.title else "—"}</span>
        else => "{@table.cell_text(row, field)}"
      }
    }
  </data_table.Table>
}
