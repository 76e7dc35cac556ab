// The keyboard's stand-in for the pointer. It moves the same hovered cell, and uses the same tools.
import ./rules/hexes { Cell }
import ./scene/layout
import ./stage
import ./tools

// Returns false if the key isn't one of the cursor's.
pub fn press(event: KeyEvent) -> Bool {
  if event.shift or event.ctrl or event.alt or event.meta { return false }
  match event.key {
    "ArrowLeft" => move(-1, 0)
    "ArrowRight" => move(1, 0)
    "ArrowUp" => move(0, -1)
    "ArrowDown" => move(0, 1)
    "Enter" | " " => if not event.repeat { use_tool() }
    "Escape" => tools.cancel_drag()
    else => return false
  }

  true
}

// The first press only shows the cursor.
fn move(across: Int, down: Int) {
  from = tools.hovered else return put_on(starting_cell())
  put_on(hexes.find(hexes.column_of(from) + across, hexes.row_of(from) + down) else from)
}

fn starting_cell() -> Cell {
  shown = stage.camera.shown()
  tools.draft?.cells.last() else layout.nearest_cell(shown.top_left + shown.size * 0.5)
}

fn put_on(cell: Cell) {
  tools.hover(:cursor(cell))
  tools.drag_on()
  stage.move_view(stage.camera.motion_to_show(layout.center(cell)))
}

// A road takes one press at each end.
fn use_tool() {
  cell = tools.hovered else return put_on(starting_cell())
  match tools.tool {
    :look => tools.pick_caravan(layout.center(cell))
    :road => if tools.draft is none { tools.begin_drag() } else { tools.end_drag() }
    else => tools.give_hovered_order()
  }
}
