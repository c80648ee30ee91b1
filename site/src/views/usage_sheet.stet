// All the usage as a spreadsheet, to type or paste into.
import browser
import fields
import extra/data_table
import extra/data_table/cells
import extra/data_table/clipboard_text
import extra/data_table/grid
import widgets/dialog
import ../rules/scenario { Servers }
import ../rules/words
import ../state
import ./toolbar { UndoButtons }

// A cell that has been cleared is none, and is saved as 0.
type Cell = Servers?

// The grid edits a record's fields and not a list's items, so each position has a lettered field.
data HourRow { hour: Int, a: Cell, b: Cell, c: Cell, d: Cell, e: Cell, f: Cell, g: Cell, h: Cell }
HourRow is fields.Fields

const letters: List<Text> = ["a", "b", "c", "d", "e", "f", "g", "h"]

fn HourRow.cells(self) -> List<Cell> { [@a, @b, @c, @d, @e, @f, @g, @h] }

fn row_for(hour: Int) -> HourRow {
  cells = List.filled_by(letters.size, at => Servers.of((try state.divisions.get(at)).usage[hour]))
  [a, b, c, d, e, f, g, h] = cells else panic("there's a cell for each letter")
  HourRow { hour, a, b, c, d, e, f, g, h }
}

fn columns() -> List<data_table.Column> {
  var all: List<data_table.Column> = [data_table.column("hour", "Hour, UTC", sortable: false)]
  for position, division in state.divisions {
    // A long name gets the room to fit on two lines, since a taller heading would hide the cursor.
    length = division.name.char_count()
    width = if length > 24 { data_table.Width.of(5 * length + 24) } else { none }
    all.push(data_table.column(letters[position], division.name, sortable: false, width: width))
  }

  all
}

// Only the edited cells are written, since another tab may have changed the rest of their rows.
fn save(edits: [grid.Edit<HourRow>]) {
  state.change(it => {
    for edited in edits {
      for position, servers in edited.after.cells() {
        if not edited.fields.has(letters[position]) { continue }
        it.divisions[position].usage[edited.after.hour] = servers else 0
      }
    }
  })
}

// The hour column drops what's pasted on it, so a block there has to begin with its times.
fn has_time_column(pasted: Str) -> Bool {
  clipboard_text.read(pasted).all(row => row.size == 1 + state.divisions.size)
}

pub view UsageSheet(on.close) {
  var is_paste_misplaced = false

  live rows = List.filled_by(state.current.hours(), hour => row_for(hour))
  live table = data_table.table(@rows, row => "{row.hour}", columns(), is_paged: false)
  live cursor =
    grid.cursor(@table, can_edit: (_, field) => field != "hour", on.edit: take_edits(value))

  fn take_edits(edits: [grid.Edit<HourRow>]) {
    @is_paste_misplaced = false
    save(edits)
  }

  // The dialog would otherwise start at the box that scrolls.
  task start_at_the_first_division {
    @cursor.go_to(cells.Cell { line: 0, column: 1 })
    Window.focus(@cursor.id)
  }

  // This hears a paste before the grid does.
  fn check_paste(event: ClipboardEvent) {
    pasted = event.clipboard_data?.get_data("text/plain") else ""
    is_on_hour_column = @cursor.editing is none and @cursor.block?.left == 0
    @is_paste_misplaced = is_on_hour_column and not has_time_column(pasted)
    if not @is_paste_misplaced { return }
    event.stop_propagation()

    // This takes down the grid's word of what it last changed.
    @cursor.cancel()
  }

  // A cell that can't be saved holds the sheet open, until it's mended or abandoned with Escape.
  fn finish() {
    if @cursor.editing is none or @cursor.keep() {
      on.close()
    } else {
      Window.focus(@cursor.editor_id)
    }
  }

  <dialog.Dialog
    class="usage-sheet"
    aria-label="Hourly usage"
    on.close={finish()}
    on.keydown={toolbar.run_shortcut(event)}
  >
    <hgroup>
      <h2>"Hourly usage"</h2>
      <p>
        "Type how many servers each division runs, or paste a block from a spreadsheet. A block with times goes on the hour column."
      </p>
    </hgroup>
    if @is_paste_misplaced {
      <p class="alert warning" role="alert">
        "Nothing was pasted. The hour column only takes a block with one column for the times and one for each division. Paste a block with no times on its first division's column."
      </p>
    }
    <grid.Grid
      table={@table}
      cursor={@cursor}
      label="Servers in each hour"
      class="pin-first"
      style.max-height="60dvh"
      on.mount={element.on_paste(event => check_paste(event), capture: true)}
    >
      view cell(row, field) {
        if field == "hour" {
          "{words.hour_name(row.hour, @rows.size)}"
        } else {
          "{@table.cell_text(row, field)}"
        }
      }
    </grid.Grid>
    <footer>
      <UndoButtons/>
      <button class="primary" on.click={finish()}>"Done"</button>
    </footer>
  </dialog.Dialog>
}
