// The dialog that lists every school that's been won.
import extra/data_table
import widgets/dialog
import ../play/card { Row }
import ../play/dialogs
import ../play/saving
import ../play/session

// The card has an order of its own, so no column sorts.
const columns = [
  data_table.column("scale", "School", sortable: false, width: 210),
  data_table.column("par", "Par", sortable: false, width: 56),
  data_table.column("best.grade", "Grade", sortable: false, width: 72, numeric: true),
  data_table.column("best.leaps", "Leaps", sortable: false, width: 72),
  data_table.column("best.steps", "Steps", sortable: false, width: 72),
  data_table.column("mapped", "Mapped", sortable: false, width: 84),
  data_table.actions_column("Replay", width: 120),
]

fn title_of(row: Row) -> Text { row.fresh_game().title() }

pub view ReportCard() {
  live table = data_table.table(saving.report_card.rows, title_of, columns, is_paged: false)

  action play_again(row: Row) {
    skip if running

    if session.is_under_way {
      is_sure = await dialog.confirm(
        "Play {title_of(row)} again?",
        detail: "This ends your game in {session.journal.title()}.",
        accept: "End it and play",
      )
      if not is_sure { return }
    }

    saving.start_school(row.scale, row.number)
  }

  <dialog.Dialog class="report-card" aria-label="Report card" on.close={dialogs.close()}>
    <h2 tabindex="-1" autofocus>"Report card"</h2>
    if saving.report_card.rows.is_empty() {
      <p class="empty">
        "Nothing here yet. Win a school to get it onto the card: find all the equipment, and then stand side by side."
      </p>
    } else {
      <data_table.Table table={@table} label="Schools won" class="schools">
        view cell(row, field) {
          match field {
            "scale" => "{title_of(row)}"
            "best.grade" => <strong>{row.best.grade.title}</strong>
            "mapped" => "{row.mapped}%"
            "actions" => <button
              class="small"
              aria-label="Play again: {title_of(row)}"
              on.click={play_again(row)}
            >
              "Play again"
            </button>
            else => "{@table.cell_text(row, field)}"
          }
        }
      </data_table.Table>
    }
    <footer><button on.click={dialogs.close()}>"Close"</button></footer>
  </dialog.Dialog>
}
