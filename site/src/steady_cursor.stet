// Keeps a grid's cursor on the result that was picked, and keeps what was typed there.
//
// A press can itself move the table: the cell that it picks is scrolled into view, and the result
// that it saves can make the words above taller. Left alone, the grid would take that for a drag,
// and the second half of a double click for a new pick.
import browser
import extra/data_table/cells { Cell }
import extra/data_table/grid
import widgets/toasts
import ./result_rows { ResultRow }

// `x` and `y` are from the window's top left corner.
data Press { cell: Cell, x: F64, y: F64 }

// A hand may move this many pixels in a click.
const shake = 6.0

fn Press.is_near(self, event: MouseEvent) -> Bool {
  max((event.client_x - @x).abs(), (event.client_y - @y).abs()) <= shake
}

// It's none over the cell that's being typed in, where a press is for the text.
fn cell_under(event: MouseEvent) -> Cell? {
  found = try event.target_element?.closest("[role=grid] td:not(:has(input))")
  cell = try found.as<HTMLTableCellElement>()

  // ARIA counts rows from 1, and the first is the header.
  row_number = try cell.parent_element?.get_attribute("aria-rowindex")?.to_int()
  Cell { line: try Size.of(row_number - 2), column: try Size.of(cell.cell_index) }
}

pub view SteadyCursor(cursor: grid.cursor<ResultRow>) {
  // The last press, if that was on a cell.
  var latest: Press? = none
  var is_finger = false

  // These hear the whole page, since the table may have moved from under the pointer.
  task listen {
    document.on_pointerdown(event => @is_finger = event.pointer_type == "touch")
    document.on_mousedown(event => before_grid_picks(event), capture: true)

    // The grid's own drag would follow a table that moves, and outlast a tap.
    document.on_mousedown(_ => cursor.end_drag())
    document.on_mousemove(event => drag(event))

    // The grid wants a double click, but a finger expects one tap to bring up the keyboard.
    document.on_click(_ => if @is_finger { open_field() })
    document.on_dblclick(_ => open_to_replace())

    // A field that goes with its screen never loses the focus, so the grid wouldn't save it.
    window.on_popstate(_ => leave_field(), capture: true)
    window.on_beforeunload(_ => leave_field(), capture: true)
    await until false
  }

  fn before_grid_picks(event: MouseEvent) {
    if event.detail > 1
        and @latest is some(first)
        and first.is_near(event)
        and first.cell == cursor.cell {
      event.prevent_default()
      event.stop_propagation()
      return
    }

    @latest = cell_under(event).map(cell => Press { cell, x: event.client_x, y: event.client_y })
    if @latest is none { return }
    leave_field()

    // The grid would scroll the page as it took the focus.
    document.get_element_by_id(cursor.id)?.focus(prevent_scroll: true)
  }

  fn drag(event: MouseEvent) {
    press = @latest else return
    if event.buttons != 1 or press.is_near(event) or cursor.editing is not none { return }
    if cell_under(event) is some(cell) { cursor.go_to(cell, extend: true) }
  }

  fn open_field() {
    if @latest is not none and cursor.editing is none { _ = cursor.begin() }
  }

  // What's typed after a double click replaces the result, as it does after a click.
  action open_to_replace() {
    restart if running

    if @latest is none { return }
    open_field()
    await next_draw()
    document.get_element_by_id(cursor.editor_id)?.as<HTMLInputElement>()?.select()
  }

  // The grid would tell of a refusal under the table, which may be out of view, and only until the
  // next field opens.
  fn leave_field() {
    typed = cursor.editing?.text else return
    if cursor.keep() { return }
    cursor.cancel()
    toasts.show("“{typed}” wasn't kept.", kind: :error, duration: 0s)
  }
}
