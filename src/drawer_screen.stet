// Shows the drawer: a list of the saved scarves, and the chosen one laid out flat.
import extra/term_ui as ui
import extra/tui { Frame, Style }
import ./drawer { Drawer }
import ./loops { Loop }
import ./stream { max_width }
import ./yarn { loop_columns }

const rows_per_scroll = 4

const columns = [
  ui.TableColumn { title: "Pattern", width: :fixed(10) },
  ui.TableColumn { title: "Pace", width: :fixed(8) },
  ui.TableColumn { title: "Place", width: :fixed(6), align: :right },
  ui.TableColumn { title: "Score", width: :fixed(8), align: :right },
  ui.TableColumn { title: "Rows", width: :fixed(8), align: :right },
  ui.TableColumn { title: "Holes", width: :fixed(8), align: :right },
]

pub data Position { selected: Size = 0, first_row: Size = 0 }

// Returns the position after any key that moves it.
pub fn show(drawer: Drawer, open_at: Position) -> Position {
  var position = open_at
  if drawer.entries.is_empty() {
    ui.text(" The drawer is empty. Whatever passes the doorstep is kept here.")
    ui.spacer()
  } else {
    scarf_list(drawer, edit position)
    ui.separator()
    flat_scarf(drawer.entries[position.selected].scarf.loops, edit position.first_row)
  }

  if not drawer.unreadable.is_empty() {
    ui.label(" Couldn't read {drawer.unreadable.join(", ")}", style: Style { color: :red })
  }

  position
}

fn scarf_list(drawer: Drawer, edit position: Position) {
  entries = drawer.entries
  selected = ui.table_list("scarves", columns, entries.size, position.selected, (at, column) => {
    entry = entries[at]
    text: Text = match column {
      0 => entry.scarf.pair.pattern.title
      1 => entry.scarf.pair.pace.title
      2 => "{drawer.place(at)}"
      3 => "{entry.score}"
      4 => "{row_count(entry.scarf.loops)}"
      else => "{entry.scarf.loops.count(each => not each.is_knitted())}"
    }

    ui.label(text, align: columns[column].align)
  })

  if selected != position.selected { position = Position { selected } }
}

fn flat_scarf(scarf: [Loop], edit first_row: Size) {
  if ui.is_pressed(:left, help: "newer rows") { first_row = max(first_row - rows_per_scroll, 0) }
  if ui.is_pressed(:right, help: "older rows") and first_row + rows_per_scroll < row_count(scarf) {
    first_row += rows_per_scroll
  }

  ui.canvas(height: :fixed(max_width), (edit frame) => draw_flat(edit frame, scarf, first_row))
}

// The newest row is on the left, as it was on the floor.
pub fn draw_flat(edit frame: Frame, scarf: [Loop], first_row: Size) {
  var x = (row_count(scarf) - first_row) * loop_columns, first = 0
  for row in scarf.chunks_by(each => each.row) {
    x -= loop_columns
    top = yarn.row_top(max_width / 2, scarf, first, first + row.size)
    first += row.size
    for lane, each in row { yarn.draw_loop(edit frame, x, top + lane, each, :usual) }
  }
}

fn row_count(scarf: [Loop]) -> Size { scarf.chunks_by(each => each.row).size }
