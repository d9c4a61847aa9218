// One window: its editor, the panel in focus, any box that's open and what was last saved.
part app/leaving, app/saving

import colors { ColorSupport }
import ./brush { Zoom }
import ./cell { Side }
import ./challenge { Challenge }
import ./design { Design, opening_design }
import ./editor { Editor }
import ./form { Form }
import ./shelf { Consent, Name }
import ./site { Measurements }

// The panel that the arrow keys move in.
pub type Focus = tile | layout | wall

pub type Dialog =
  | closed
  | challenges(selected: Size)
  | measurements(form: Form)
  | unsaved(leaving: Leaving)
  | name(purpose: Purpose, typed: Text)
  | replace(Question)
  | open(names: List<Name>, selected: Size, has_discarded: Bool)

// It's in doubt once its file has been found not to hold it, or a later save under that name has
// failed.
pub data Saved { name: Name, design: Design, is_in_doubt: Bool = false }

pub data Notice { text: Text, is_error: Bool = false }

pub type App {
  pub editor: Editor,
  pub readonly palette: ColorSupport,
  pub readonly zoom: Zoom = :near,
  pub readonly focus: Focus = :tile,
  pub dialog: Dialog = :closed,
  pub notice: Notice? = none,
  // What was last opened or saved.
  pub readonly saved: Saved? = none,
  pub readonly has_quit: Bool = false,
}

pub fn App.new(palette: ColorSupport) -> App { App { editor: Editor.new(), palette } }

pub fn App.design(self) -> read Design { @editor.wall.design }

pub fn App.shift_focus(edit self, panels: Int) {
  @focus = Focus.all[(Int(@focus) + panels).floor_mod(Focus.all.size)]
}

pub fn App.next_zoom(edit self) { @zoom = Zoom.all[(Int(@zoom) + 1) % Zoom.all.size] }

pub fn App.move(edit self, side: Side) {
  match @focus {
    :tile => @editor.move_tile_cursor(side)
    :layout => @editor.move_layout_cursor(side)
    :wall => @editor.move_marker(side)
  }
}

pub fn App.ask_for_measurements(edit self) {
  @dialog = :measurements(Form.of(@design().site?.measurements else site.usual))
}

pub fn App.set_measurements(edit self, measurements: Measurements?) {
  @editor.set_measurements(measurements)
  @dialog = :closed
}

pub fn App.list_challenges(edit self) {
  @dialog = :challenges(if @editor.progress.chosen is some(current) { Int(current) + 1 } else { 1 })
}

pub fn App.choose_challenge(edit self, challenge: Challenge?) {
  @editor.choose_challenge(challenge)
  @dialog = :closed
}

pub fn App.complain(edit self, text: Str) { @notice = Notice { text, is_error: true } }
