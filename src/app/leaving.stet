// Leaving a design, by quitting or by opening another, and asking first about unsaved work.
part of app

// The steps that may leave a design behind.
pub type Leaving = to_list | to_open(Name) | to_quit

// How the painter answered "Save first?".
type Answer = unasked | saved | discarded

// The design that's selected in the list. If the painter chose to discard on her way there, she
// isn't asked again until she leaves the list.
pub data Pick { name: Name, has_discarded: Bool = false }

pub fn App.has_unsaved_changes(self) -> Bool {
  last = @saved else return @design() != opening_design
  last.is_in_doubt or @design() != last.design
}

// Puts a saved design in doubt if its file has been replaced or removed since the save.
fn App.check_file(edit self, folder: Path) {
  if @has_unsaved_changes() { return }
  edit last = @saved else return
  last.is_in_doubt = not shelf.holds(folder, last.name, last.design)
}

pub fn App.ask_to_leave(edit self, folder: Path, leaving: Leaving) {
  // With unsaved changes, all that happens is that the painter is asked.
  claim if (old self).has_unsaved_changes() {
    identical(self, App { ..old self, dialog: :unsaved(leaving) })
  }

  // A design that was saved is only left unasked once it has been read back from its file.
  claim before App.leave(_, _, _, _) { was_read_back(old self) }

  @check_file(folder)
  if @has_unsaved_changes() {
    @dialog = :unsaved(leaving)
  } else {
    @leave(folder, leaving, :unasked)
  }
}

spec fn was_read_back(app: App) -> Bool {
  if app.saved is some(last) {
    any shelf.load(name: name) returned found { name == last.name and found == app.design() }
  } else {
    true
  }
}

// Enter in the list keeps the same two rules, unless the painter has already chosen to discard.
pub fn App.open_pick(edit self, folder: Path, pick: Pick) {
  claim if not pick.has_discarded and (old self).has_unsaved_changes() {
    identical(self, App { ..old self, dialog: :unsaved(:to_open(pick.name)) })
  }

  claim before App.open(_, _, _) { pick.has_discarded or was_read_back(old self) }

  if pick.has_discarded {
    @open(folder, pick.name)
  } else {
    @ask_to_leave(folder, :to_open(pick.name))
  }
}

pub fn App.discard(edit self, folder: Path, leaving: Leaving) {
  @leave(folder, leaving, :discarded)
}

fn App.leave(edit self, folder: Path, leaving: Leaving, answer: Answer) {
  match (leaving, answer) {
    (:to_quit, _) => @has_quit = true
    (:to_list, _) => @list_designs(folder, has_discarded: answer is :discarded)
    (:to_open(name), :unasked) => @open(folder, name)
    (:to_open(name), :saved) => @list_designs(folder, name)
    (:to_open(name), :discarded) => {
      // If the design can't be opened, the list is there to say why.
      @list_designs(folder, name)
      @open(folder, name)
    }
  }
}

fn App.list_designs(edit self, folder: Path, selecting: Name? = none, has_discarded: Bool = false) {
  @dialog = :closed
  names = shelf.names(folder) catch e { return @complain("Can't list the designs: {e.unquoted()}") }
  if names.is_empty() {
    return @complain("No designs are saved in {folder.display()} yet.")
  }

  @dialog = :open(names, names.find_where(name => name == selecting) else 0, has_discarded)
}

fn App.return_to_list(edit self, folder: Path, pick: Pick) {
  @list_designs(folder, pick.name, pick.has_discarded)
}

fn App.open(edit self, folder: Path, name: Name) {
  design = shelf.load(folder, name) catch e { return @complain("Can't open {name}: {e}") }
  @saved = Saved { name, design }
  @editor.open(design)
  @dialog = :closed
}

// Whether there's unsaved work that the painter was never asked about.
pub fn App.needs_rescue(self) -> Bool { not @has_quit and @has_unsaved_changes() }

// Saves any such work under a free name, and returns that name.
pub fn App.rescue(edit self, folder: Path) -> Name? {
  if not @has_quit { @check_file(folder) }
  if not @needs_rescue() { return none }
  name = shelf.rescue(folder, @editor.wall)
  @saved = Saved { name, design: @design() }
  name
}
