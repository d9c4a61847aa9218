// What each key does. The view runs many times for each key, and only one of those sees it pressed.
import extra/term_ui as ui
import extra/tui { Key }
import ./app { App }
import ./cell { Cell, Side }
import ./pose

table arrow(side: Side) -> Key {
  :north => :up
  :east  => :right
  :south => :down
  :west  => :left
}

fn is_typed(letter: Char, help: Str = "") -> Bool { ui.is_pressed(:char(letter), help: help) }

pub fn handle(edit app: App) {
  for side in Side.all {
    if ui.is_pressed(arrow(side)) { app.move(side) }
  }

  match app.focus {
    :tile => handle_tile(edit app)
    :layout => handle_layout(edit app)
    :wall => if is_typed(' ', "ride the ribbon") { app.ride() }
  }

  if ui.is_pressed(:tab, help: "panel") { app.shift_focus(1) }
  if ui.is_pressed(:tab, mods: :shift) { app.shift_focus(-1) }
  if is_typed('p', "preset") { app.next_preset() }
  if is_typed('c', "challenge") { app.list_challenges() }
  if is_typed('u', "undo") { app.undo() }
  if is_typed('r', "redo") { app.redo() }
  if is_typed('z', "zoom") { app.next_zoom() }
  if is_typed('q', "quit") { ui.quit() }
}

fn handle_tile(edit app: App) {
  for cell in Cell.all {
    if is_typed(Char(u8(Int(cell)) + '0')) { app.paint(cell) }
  }

  if is_typed(' ') or ui.is_pressed(:backspace) or ui.is_pressed(:delete) { app.paint(:blank) }
  if is_typed('t', "turn") { app.pose_cell(pose.quarter_turn) }
  if is_typed('m', "mirror") { app.pose_cell(pose.mirror) }
  if is_typed('+', "bigger") { app.grow_tile(1) }
  if is_typed('-', "smaller") { app.grow_tile(-1) }
  if is_typed('x', "clear") { app.clear_tile() }
}

fn handle_layout(edit app: App) {
  if is_typed('t', "turn") { app.pose_tile(pose.quarter_turn) }
  if is_typed('m', "mirror") { app.pose_tile(pose.mirror) }
  if is_typed('+', "wider") { app.grow_layout(1, 0) }
  if is_typed('-', "narrower") { app.grow_layout(-1, 0) }
  if is_typed(']', "taller") { app.grow_layout(0, 1) }
  if is_typed('[', "shorter") { app.grow_layout(0, -1) }
}
