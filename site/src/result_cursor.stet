// The cursor of the open release's grid: where it starts, what it may edit and open, and how it's
// kept from sending a number to the wrong case.
import browser
import router
import extra/data_table
import extra/data_table/cells { Cell }
import extra/data_table/grid
import widgets/toasts
import ./result_rows { ResultColumn, ResultRow }

// `on.trace` asks to see where a row's result was loaded from.
pub helper result_cursor(
  table: data_table.table<ResultRow>,
  may_edit: Bool,
  on.edit: List<grid.Edit<ResultRow>>,
  on.trace: ResultRow,
) {
  pub live in_grid = grid.cursor(
    table,
    can_edit: (_, field) => may_edit and ResultColumn.from_name(field) is some(:value),
    on.edit: on.edit(value),
    on.open: open_cell(value),
  )

  live column = @in_grid.cell.map(cell => ResultColumn.at(cell.column))
  live row = @in_grid.cell.map(cell => table.records[cell.line])

  // Nothing reads this. It listens for presses for as long as the cursor lasts.
  live _pointer = steady_pointer(@in_grid)

  fn open_cell(opened: ResultRow) {
    match @column {
      some(:name) => router.push("/cases/{opened.case_id}")
      some(:origin) if opened.source is not none => on.trace(opened)
      else => {}
    }
  }

  // The cursor starts on the first result, and not on its case's name.
  task begin_at_results {
    @in_grid.go_to(Cell { line: 0, column: ResultColumn.value.position() })
  }

  // If the cursor's case is retired, the grid leaves the cursor on the next case's result. So it's
  // moved to the Previous column, which takes no typing.
  task leave_retired_case {
    run while may_edit

    loop {
      await until @row is not none
      ResultRow { case_id, name, .. } = @row else continue
      await until @row?.case_id != case_id
      if @in_grid.cell is some(cell)
          and @column is some(:value)
          and not table.records.any(it => it.case_id == case_id) {
        @in_grid.go_to(Cell { ..cell, column: ResultColumn.previous.position() })
        toasts.show(
          "“{name}” has been retired, so it takes no more results.",
          kind: :warning,
          duration: 0s,
        )
      }
    }
  }
}

// ## Presses

// `x` and `y` are from the window's top left corner.
data Press { cell: Cell, x: F64, y: F64 }

// A hand may move this many pixels in a click.
const shake = 6.0

fn Press.is_near(self, event: MouseEvent) -> Bool {
  max((event.client_x - @x).abs(), (event.client_y - @y).abs()) <= shake
}

// It's none over the cell that's being typed in, where a press is for the text.
fn cell_under(event: MouseEvent) -> Cell? {
  found = try event.target_element?.closest("[role=grid] td:not(:has(input))")
  cell = try found.as<HTMLTableCellElement>()

  // ARIA counts rows from 1, and the first is the header.
  row_number = try cell.parent_element?.get_attribute("aria-rowindex")?.to_int()
  Cell { line: try Size.of(row_number - 2), column: try Size.of(cell.cell_index) }
}

// Keeps the cursor on the result that was picked, and keeps what was typed there.
//
// A press can itself move the table: the cell that it picks is scrolled into view, and the result
// that it saves can make the words above taller. Left alone, the grid would take that for a drag,
// and the second half of a double click for a new pick.
helper steady_pointer(cursor: grid.cursor<ResultRow>) {
  // The last press, if that was on a cell.
  var latest: Press? = none
  var is_finger = false

  // These hear the whole page, since the table may have moved from under the pointer.
  task listen {
    document.on_pointerdown(event => @is_finger = event.pointer_type == "touch")
    document.on_mousedown(event => before_grid_picks(event), capture: true)

    // The grid's own drag would follow a table that moves, and outlast a tap.
    document.on_mousedown(_ => cursor.end_drag())
    document.on_mousemove(event => drag(event))

    // The grid wants a double click, but a finger expects one tap to bring up the keyboard.
    document.on_click(_ => if @is_finger { open_field() })
    document.on_dblclick(_ => open_to_replace())

    // A field that goes with its screen never loses the focus, so the grid wouldn't save it.
    window.on_popstate(_ => leave_field(), capture: true)
    window.on_beforeunload(_ => leave_field(), capture: true)
    await until false
  }

  fn before_grid_picks(event: MouseEvent) {
    if event.detail > 1
        and @latest is some(first)
        and first.is_near(event)
        and first.cell == cursor.cell {
      event.prevent_default()
      event.stop_propagation()
      return
    }

    @latest = cell_under(event).map(cell => Press { cell, x: event.client_x, y: event.client_y })
    if @latest is none { return }
    leave_field()

    // The grid would scroll the page as it took the focus.
    document.get_element_by_id(cursor.id)?.focus(prevent_scroll: true)
  }

  fn drag(event: MouseEvent) {
    press = @latest else return
    if event.buttons != 1 or press.is_near(event) or cursor.editing is not none { return }
    if cell_under(event) is some(cell) { cursor.go_to(cell, extend: true) }
  }

  fn open_field() {
    if @latest is not none and cursor.editing is none { _ = cursor.begin() }
  }

  // What's typed after a double click replaces the result, as it does after a click.
  action open_to_replace() {
    restart if running

    if @latest is none { return }
    open_field()
    await next_draw()
    document.get_element_by_id(cursor.editor_id)?.as<HTMLInputElement>()?.select()
  }

  // The grid would tell of a refusal under the table, which may be out of view, and only until the
  // next field opens.
  fn leave_field() {
    typed = cursor.editing?.text else return
    if cursor.keep() { return }
    cursor.cancel()
    toasts.show("“{typed}” wasn't kept.", kind: :error, duration: 0s)
  }
}
