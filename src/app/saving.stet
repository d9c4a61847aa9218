// Saving and renaming, and asking first about what those would lose.
part of app

import io
import json
import unicode

const bad_name = "A name can't be empty, begin with a dot or have a slash."

// What a name is typed for. A save may be a step on the way to leaving the design.
pub type Purpose = save(then: Leaving?) | rename(Pick)

// Asks whether something that's saved as `name` may be lost. A yes gives `consent`.
pub data Question { purpose: Purpose, typed: Text, name: Name, consent: Consent }

pub fn App.ask_for_name(edit self, then: Leaving? = none) {
  @dialog = :name(:save(then), @saved?.name else "")
}

pub fn App.enter_name(edit self, folder: Path, purpose: Purpose, typed: Str) {
  match purpose {
    :save(then) => @save_as(folder, typed, then)
    :rename(pick) => @rename(folder, pick, typed)
  }
}

pub fn App.agree(edit self, folder: Path, question: Question) {
  match question.purpose {
    :save(then) => @save(folder, question.name, question.consent, then)
    :rename(pick) => {
      // If the rename is refused after all, the box is there to say why.
      @dialog = :name(question.purpose, question.typed)
      @rename(folder, pick, question.typed, question.consent)
    }
  }
}

// Another name would spare another design, but only giving up spares a chart's notes.
pub fn App.decline(edit self, folder: Path, question: Question) {
  if question.consent.replaces_another() {
    @dialog = :name(question.purpose, question.typed)
  } else {
    @give_up(folder, question.purpose)
  }
}

pub fn App.give_up(edit self, folder: Path, purpose: Purpose) {
  match purpose {
    :save(_) => @dialog = :closed
    :rename(pick) => @return_to_list(folder, pick)
  }
}

// Saves under a name that's free, or that holds what this window last saw there. Otherwise it asks.
fn App.save_as(edit self, folder: Path, typed: Str, then: Leaving? = none) {
  name = Name.of(unicode.trim(typed)) else return @complain(bad_name)
  consent = if @saved is some(last) and last.name == name {
    Consent { replacing: :only(last.design) }
  } else {
    Consent {}
  }

  @save(folder, name, consent, then)
}

fn App.save(edit self, folder: Path, name: Name, consent: Consent, then: Leaving? = none) {
  claim @design() == (old self).design()

  // Unless the shelf took the design, the program stays open and unsaved changes stay unsaved.
  claim shelf.save returned _
    or (@has_quit == old @has_quit
      and (@has_unsaved_changes() or not (old self).has_unsaved_changes()))

  // A link or a chart's notes say nothing about what the design's file holds, but the rest do.
  shelf.save(folder, name, @editor.wall, consent) catch e {
    match e {
      shelf.Linked { file } => @complain("Not saved: {file} is a link. Try another name.")
      shelf.Unasked { consent: needed } => {
        if needed.replaces_another() { @doubt_file(name) }
        @dialog = :replace(Question { purpose: :save(then), typed: name, name, consent: needed })
      }
      io.Error(reason) => {
        @doubt_file(name)
        @complain("Not saved: {reason.unquoted()}")
      }
    }

    return
  }

  @saved = Saved { name, design: @design() }
  files = "{shelf.design_file(name)} and {shelf.chart_file(name)}"
  @notice = Notice { text: "Saved {files} in {folder.display()}" }
  @dialog = :closed
  if then is some(leaving) { @leave(folder, leaving, :saved) }
}

fn App.doubt_file(edit self, name: Name) {
  if edit @saved is some(last) and last.name == name { last.is_in_doubt = true }
}

// Goes back to the list, unless the design couldn't be given that name.
fn App.rename(edit self, folder: Path, pick: Pick, typed: Str, consent: Consent = Consent {}) {
  // The wall, its history and whether it counts as saved all stay as they were.
  claim identical(self, App { ..old self, dialog: @dialog, notice: @notice, saved: @saved })
  claim @has_unsaved_changes() == (old self).has_unsaved_changes()

  // Another design's name is left alone.
  claim if (old self).saved?.name != pick.name { @saved == (old self).saved }

  // A file that was named by hand may have spaces around its present name.
  (from, trimmed) = (pick.name, unicode.trim(typed))
  if typed == from or trimmed == from { return @return_to_list(folder, pick) }
  to = Name.of(trimmed) else return @complain(bad_name)

  notice = {
    shelf.rename(folder, from, to, consent)
    Notice { text: "Renamed {from} to {to}." }
  } catch e {
    match e {
      shelf.Unasked { consent: needed } => {
        @dialog = :replace(Question { purpose: :rename(pick), typed, name: from, consent: needed })
        return
      }
      shelf.Taken(_) => return @complain("Something else is saved as {to}.")
      json.Error(reason) => return @complain("Not renamed, since it can't be opened: {reason}")
      io.Error(reason) => return @complain("Not renamed: {reason.unquoted()}")
      shelf.Unfinished { cause } => Notice {
        text: "Renamed, but the old chart may be left: {cause.unquoted()}",
        is_error: true,
      }
    }
  }

  @notice = notice
  if edit @saved is some(last) and last.name == from { last.name = to }
  @return_to_list(folder, Pick { ..pick, name: to })
}
