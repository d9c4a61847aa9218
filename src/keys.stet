// What each key does. The view runs many times for each key, and only one of those sees it pressed.
import extra/term_ui as ui
import extra/tui { Key }
import ./app { App }
import ./cell { Cell, Side }
import ./pose

table arrow(side: Side) -> Key {
  :north => :up
  :east  => :right
  :south => :down
  :west  => :left
}

fn is_typed(letter: Char, help: Str = "") -> Bool { ui.is_pressed(:char(letter), help: help) }

pub fn handle(edit app: App) {
  for side in Side.all {
    if ui.is_pressed(arrow(side)) { app.move(side) }
  }

  handle_tile(edit app)
  if is_typed('z', "zoom") { app.next_zoom() }
  if is_typed('q', "quit") { ui.quit() }
}

fn handle_tile(edit app: App) {
  for cell in Cell.all {
    if is_typed(Char(u8(Int(cell)) + '0')) { app.paint(cell) }
  }

  if is_typed(' ') or ui.is_pressed(:backspace) or ui.is_pressed(:delete) { app.paint(:blank) }
  if is_typed('t', "turn") { app.pose_cell(pose.quarter_turn) }
  if is_typed('m', "mirror") { app.pose_cell(pose.mirror) }
  if is_typed('+', "bigger") { app.grow_tile(1) }
  if is_typed('-', "smaller") { app.grow_tile(-1) }
  if is_typed('x', "clear") { app.clear_tile() }
}
