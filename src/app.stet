// What the painter is working on, and what she can do to it.
import colors { ColorSupport }
import io
import json
import unicode
import ./brush { Zoom }
import ./cell { Side }
import ./challenge { Challenge }
import ./design { Design, opening_design }
import ./editor { Editor }
import ./form { Form }
import ./shelf { Consent, Name }
import ./site { Measurements }

const bad_name = "A name can't be empty, begin with a dot or have a slash."

// The panel that the arrow keys move in.
pub type Focus = tile | layout | wall

// The steps that may leave a design behind.
pub type Leaving = to_list | to_open(Name) | to_quit

// The design that's selected in the list. If the painter chose to discard on her way there, she
// isn't asked again until she leaves the list.
pub data Pick { name: Name, has_discarded: Bool = false }

// What a name is typed for. A save may be a step on the way to leaving the design.
pub type Purpose = save(then: Leaving?) | rename(Pick)

// Asks whether something that's saved as `name` may be lost. A yes gives `consent`.
pub data Question { purpose: Purpose, typed: Text, name: Name, consent: Consent }

pub type Dialog =
  | closed
  | challenges(selected: Size)
  | measurements(form: Form)
  | unsaved(leaving: Leaving)
  | name(purpose: Purpose, typed: Text)
  | replace(Question)
  | open(names: List<Name>, selected: Size, has_discarded: Bool)

// It's in doubt once its file has been found not to hold it, or a later save under that name has
// failed.
pub data Saved { name: Name, design: Design, is_in_doubt: Bool = false }

pub data Notice { text: Text, is_error: Bool = false }

pub type App {
  pub editor: Editor,
  pub readonly palette: ColorSupport,
  pub readonly zoom: Zoom = :near,
  pub readonly focus: Focus = :tile,
  pub dialog: Dialog = :closed,
  pub notice: Notice? = none,
  // What was last opened or saved.
  pub readonly saved: Saved? = none,
  pub readonly has_quit: Bool = false,
}

pub fn App.new(palette: ColorSupport = :true_color) -> App { App { editor: Editor.new(), palette } }

pub fn App.design(self) -> read Design { @editor.wall.design }

pub fn App.shift_focus(edit self, panels: Int) {
  @focus = Focus.all[(Int(@focus) + panels).floor_mod(Focus.all.size)]
}

pub fn App.next_zoom(edit self) { @zoom = Zoom.all[(Int(@zoom) + 1) % Zoom.all.size] }

pub fn App.move(edit self, side: Side) {
  match @focus {
    :tile => @editor.move_tile_cursor(side)
    :layout => @editor.move_layout_cursor(side)
    :wall => @editor.move_marker(side)
  }
}

pub fn App.ask_for_measurements(edit self) {
  @dialog = :measurements(Form.of(@design().site?.measurements else site.usual))
}

pub fn App.set_measurements(edit self, measurements: Measurements?) {
  @editor.set_measurements(measurements)
  @dialog = :closed
}

pub fn App.list_challenges(edit self) {
  @dialog = :challenges(if @editor.progress.chosen is some(current) { Int(current) + 1 } else { 1 })
}

pub fn App.choose_challenge(edit self, challenge: Challenge?) {
  @editor.choose_challenge(challenge)
  @dialog = :closed
}

pub fn App.has_unsaved_changes(self) -> Bool {
  last = @saved else return @design() != opening_design
  last.is_in_doubt or @design() != last.design
}

// Puts a saved design in doubt if its file has been replaced or removed since the save.
pub fn App.check_file(edit self, folder: Path) {
  if @has_unsaved_changes() { return }
  edit last = @saved else return
  last.is_in_doubt = not shelf.holds(folder, last.name, last.design)
}

pub fn App.ask_to_leave(edit self, folder: Path, leaving: Leaving) {
  // With unsaved changes, all that happens is that the painter is asked.
  claim if (old self).has_unsaved_changes() {
    identical(self, App { ..old self, dialog: :unsaved(leaving) })
  }

  // A design that was saved is only left unasked once it has been read back from its file.
  claim before App.leave(_, _, _, _) { was_read_back(old self) }

  @check_file(folder)
  if @has_unsaved_changes() {
    @dialog = :unsaved(leaving)
  } else {
    @leave(folder, leaving, :unasked)
  }
}

spec fn was_read_back(app: App) -> Bool {
  if app.saved is some(last) {
    any shelf.load(name: name) returned found { name == last.name and found == app.design() }
  } else {
    true
  }
}

// Enter in the list keeps the same two rules, unless the painter has already chosen to discard.
pub fn App.open_pick(edit self, folder: Path, pick: Pick) {
  claim if not pick.has_discarded and (old self).has_unsaved_changes() {
    identical(self, App { ..old self, dialog: :unsaved(:to_open(pick.name)) })
  }

  claim before App.open(_, _, _) { pick.has_discarded or was_read_back(old self) }

  if pick.has_discarded {
    @open(folder, pick.name)
  } else {
    @ask_to_leave(folder, :to_open(pick.name))
  }
}

pub fn App.discard(edit self, folder: Path, leaving: Leaving) {
  @leave(folder, leaving, :discarded)
}

// How the painter answered "Save first?".
type Answer = unasked | saved | discarded

fn App.leave(edit self, folder: Path, leaving: Leaving, answer: Answer) {
  match (leaving, answer) {
    (:to_quit, _) => @has_quit = true
    (:to_list, _) => @list_designs(folder, has_discarded: answer is :discarded)
    (:to_open(name), :unasked) => @open(folder, name)
    (:to_open(name), :saved) => @list_designs(folder, name)
    (:to_open(name), :discarded) => {
      // If the design can't be opened, the list is there to say why.
      @list_designs(folder, name)
      @open(folder, name)
    }
  }
}

pub fn App.ask_for_name(edit self, then: Leaving? = none) {
  @dialog = :name(:save(then), @saved?.name else "")
}

pub fn App.enter_name(edit self, folder: Path, purpose: Purpose, typed: Str) {
  match purpose {
    :save(then) => @save_as(folder, typed, then)
    :rename(pick) => @rename(folder, pick, typed)
  }
}

pub fn App.agree(edit self, folder: Path, question: Question) {
  match question.purpose {
    :save(then) => @save(folder, question.name, question.consent, then)
    :rename(pick) => {
      // If the rename is refused after all, the box is there to say why.
      @dialog = :name(question.purpose, question.typed)
      @rename(folder, pick, question.typed, question.consent)
    }
  }
}

// Another name would spare another design, but only giving up spares a chart's notes.
pub fn App.decline(edit self, folder: Path, question: Question) {
  if question.consent.replaces_another() {
    @dialog = :name(question.purpose, question.typed)
  } else {
    @give_up(folder, question.purpose)
  }
}

pub fn App.give_up(edit self, folder: Path, purpose: Purpose) {
  match purpose {
    :save(_) => @dialog = :closed
    :rename(pick) => @return_to_list(folder, pick)
  }
}

// Saves under a name that's free, or that holds what this window last saw there. Otherwise it asks.
fn App.save_as(edit self, folder: Path, typed: Str, then: Leaving? = none) {
  name = Name.of(unicode.trim(typed)) else return @complain(bad_name)
  consent = if @saved is some(last) and last.name == name {
    Consent { replacing: :only(last.design) }
  } else {
    Consent {}
  }

  @save(folder, name, consent, then)
}

fn App.save(edit self, folder: Path, name: Name, consent: Consent, then: Leaving? = none) {
  claim @design() == (old self).design()

  // Unless the shelf took the design, the program stays open and unsaved changes stay unsaved.
  claim shelf.save returned _
    or (@has_quit == old @has_quit
      and (@has_unsaved_changes() or not (old self).has_unsaved_changes()))

  // A link or a chart's notes say nothing about what the design's file holds, but the rest do.
  shelf.save(folder, name, @editor.wall, consent) catch e {
    match e {
      shelf.Linked { file } => @complain("Not saved: {file} is a link. Try another name.")
      shelf.Unasked { consent: needed } => {
        if needed.replaces_another() { @doubt_file(name) }
        @dialog = :replace(Question { purpose: :save(then), typed: name, name, consent: needed })
      }
      io.Error(reason) => {
        @doubt_file(name)
        @complain("Not saved: {reason.unquoted()}")
      }
    }

    return
  }

  @saved = Saved { name, design: @design() }
  files = "{shelf.design_file(name)} and {shelf.chart_file(name)}"
  @notice = Notice { text: "Saved {files} in {folder.display()}" }
  @dialog = :closed
  if then is some(leaving) { @leave(folder, leaving, :saved) }
}

fn App.doubt_file(edit self, name: Name) {
  if edit @saved is some(last) and last.name == name { last.is_in_doubt = true }
}

fn App.list_designs(edit self, folder: Path, selecting: Name? = none, has_discarded: Bool = false) {
  @dialog = :closed
  names = shelf.names(folder) catch e { return @complain("Can't list the designs: {e.unquoted()}") }
  if names.is_empty() {
    return @complain("No designs are saved in {folder.display()} yet.")
  }

  @dialog = :open(names, names.find_where(name => name == selecting) else 0, has_discarded)
}

fn App.return_to_list(edit self, folder: Path, pick: Pick) {
  @list_designs(folder, pick.name, pick.has_discarded)
}

// Goes back to the list, unless the design couldn't be given that name.
fn App.rename(edit self, folder: Path, pick: Pick, typed: Str, consent: Consent = Consent {}) {
  // The wall, its history and whether it counts as saved all stay as they were.
  claim identical(self, App { ..old self, dialog: @dialog, notice: @notice, saved: @saved })
  claim @has_unsaved_changes() == (old self).has_unsaved_changes()

  // Another design's name is left alone.
  claim if (old self).saved?.name != pick.name { @saved == (old self).saved }

  // A file that was named by hand may have spaces around its present name.
  (from, trimmed) = (pick.name, unicode.trim(typed))
  if typed == from or trimmed == from { return @return_to_list(folder, pick) }
  to = Name.of(trimmed) else return @complain(bad_name)

  notice = {
    shelf.rename(folder, from, to, consent)
    Notice { text: "Renamed {from} to {to}." }
  } catch e {
    match e {
      shelf.Unasked { consent: needed } => {
        @dialog = :replace(Question { purpose: :rename(pick), typed, name: from, consent: needed })
        return
      }
      shelf.Taken(_) => return @complain("Something else is saved as {to}.")
      json.Error(reason) => return @complain("Not renamed, since it can't be opened: {reason}")
      io.Error(reason) => return @complain("Not renamed: {reason.unquoted()}")
      shelf.Unfinished { cause } => Notice {
        text: "Renamed, but the old chart may be left: {cause.unquoted()}",
        is_error: true,
      }
    }
  }

  @notice = notice
  if edit @saved is some(last) and last.name == from { last.name = to }
  @return_to_list(folder, Pick { ..pick, name: to })
}

fn App.open(edit self, folder: Path, name: Name) {
  design = shelf.load(folder, name) catch e { return @complain("Can't open {name}: {e}") }
  @saved = Saved { name, design }
  @editor.open(design)
  @dialog = :closed
}

pub fn App.complain(edit self, text: Str) { @notice = Notice { text, is_error: true } }
