// What each key does. The view runs many times for each key, and only one of those sees it pressed.
import extra/term_ui as ui
import extra/tui { Key }
import ./app { App, Focus }
import ./cell { Cell, Side }
import ./editor { Editor }
import ./pose

// In a line of help, commas separate the keys, and a colon follows each key's name.
pub const common_help = "tab:panel,p:preset,z:zoom,u:undo,r:redo,c:challenge,s:save,o:open,q:quit"

// w works in every panel, but the common line has no room for it in 80 columns.
pub table panel_help(focus: Focus, is_measured: Bool) -> Str {
  :tile   | _     => "arrows:move,0-8:paint,t:turn,m:mirror,+/-:size,x:clear tile,w:wall size"
  :layout | false => "arrows:move,t:turn,m:mirror,+/-:columns,]/[:rows,w:wall size"
  :layout | true  => "arrows:move,t:turn,m:mirror,+/-:columns,]/[:rows,f:first tile,w:wall size"
  :wall   | false => "arrows:move,space:ride along the ribbon,w:wall size"
  :wall   | true  => "arrows:move,space:ride along the ribbon,e:next corner,w:wall size"
}

table arrow(side: Side) -> Key {
  :north => :up
  :east  => :right
  :south => :down
  :west  => :left
}

fn is_typed(letter: Char) -> Bool { ui.is_pressed(:char(letter)) }

pub fn handle(edit app: App, folder: Path) {
  // A notice stays until the next key, which then does what it always does.
  ui.intercept_keys(_ => {
    app.notice = none
    false
  })

  for side in Side.all {
    if ui.is_pressed(arrow(side)) { app.move(side) }
  }

  match app.focus {
    :tile => handle_tile(edit app.editor)
    :layout => handle_layout(edit app.editor)
    :wall => handle_wall(edit app.editor)
  }

  if ui.is_pressed(:tab) { app.shift_focus(1) }
  if ui.is_pressed(:tab, mods: :shift) { app.shift_focus(-1) }
  if is_typed('p') { app.editor.next_preset() }
  if is_typed('c') { app.list_challenges() }
  if is_typed('w') { app.ask_for_measurements() }
  if is_typed('u') { app.editor.undo() }
  if is_typed('r') { app.editor.redo() }
  if is_typed('z') { app.next_zoom() }
  if is_typed('s') { app.ask_for_name() }
  if is_typed('o') { app.ask_to_leave(folder, :to_list) }
  if is_typed('q') { app.ask_to_leave(folder, :to_quit) }
}

fn handle_tile(edit editor: Editor) {
  for cell in Cell.all {
    if is_typed(Char(u8(Int(cell)) + '0')) { editor.paint(cell) }
  }

  if is_typed(' ') or ui.is_pressed(:backspace) or ui.is_pressed(:delete) { editor.paint(:blank) }
  if is_typed('t') { editor.pose_cell(pose.quarter_turn) }
  if is_typed('m') { editor.pose_cell(pose.mirror) }
  if is_typed('+') { editor.grow_tile(1) }
  if is_typed('-') { editor.grow_tile(-1) }
  if is_typed('x') { editor.clear_tile() }
}

fn handle_layout(edit editor: Editor) {
  if is_typed('t') { editor.pose_tile(pose.quarter_turn) }
  if is_typed('m') { editor.pose_tile(pose.mirror) }
  if is_typed('+') { editor.grow_layout(1, 0) }
  if is_typed('-') { editor.grow_layout(-1, 0) }
  if is_typed(']') { editor.grow_layout(0, 1) }
  if is_typed('[') { editor.grow_layout(0, -1) }
  if is_typed('f') { editor.choose_first() }
}

fn handle_wall(edit editor: Editor) {
  if is_typed(' ') { editor.ride() }
  if is_typed('e') { editor.visit_corner() }
}
