// The folder of saved designs. Each is a file NAME.json, with its chart beside it in
// NAME.chart.txt.
import file_details
import io
import json
import system { FileKind }
import tasks
import ./chart
import ./design { Design }
import ./wall { Wall }

pub type Name = Text where is_name(it)

fn is_name(text: Str) -> Bool {
  not text.is_empty()
    and not text.starts_with(".")
    and not text.chars.any(char => char is '/' | '\\' or char.is_unsafe_to_print())
}

// Which design a save may overwrite. `only` holds the one that this window last opened or saved.
pub type Replacing = nothing | only(Design) | anything

// All that a save or a rename may lose. A rename never replaces a design, whatever this says.
pub data Consent { replacing: Replacing = :nothing, drops_notes: Bool = false }

pub fn Consent.replaces_another(self) -> Bool { @replacing is :anything }

// More would be lost than the painter has agreed to. This is what to ask her for.
pub data Unasked { consent: Consent }

// Something already has the name that a rename would give.
pub data Taken {}

// One of the name's files is a link, which a save would replace.
pub data Linked { file: Text }

// The design has its new name, but the rename then failed, so its old chart may be left.
pub data Unfinished { cause: io.Error }

// The screen is frozen while a save or a rename waits for another window's.
const max_lock_wait = 5s

const design_ending = ".json"

pub fn design_file(name: Name) -> Text { "{name}{design_ending}" }
pub fn chart_file(name: Name) -> Text { "{name}.chart.txt" }

fn design_path(folder: Path, name: Name) -> Path { "{folder}/{design_file(name)}" }
fn chart_path(folder: Path, name: Name) -> Path { "{folder}/{chart_file(name)}" }

pub fn encode(design: Design) -> Text {
  claim json.try_decode<Design>(result) == design

  json.encode(design)
}

fn file_names(folder: Path) -> List<Text> {
  io.list_names(folder) catch io.Error { reason: :missing, .. } { [] }
}

pub fn names(folder: Path) -> List<Name> {
  file_names(folder).filter_map(file => Name.of(try file.strip_suffix(design_ending)))
}

pub fn load(folder: Path, name: Name) -> Design {
  json.decode_saved<Design>(io.read(design_path(folder, name)))
}

// Whether this design would come back from the shelf. It wouldn't if its file can't be read.
pub fn holds(folder: Path, name: Name, design: Design) -> Bool {
  found = load(folder, name) catch _ { return false }
  found == design
}

pub fn save(folder: Path, name: Name, wall: Wall, consent: Consent = Consent {}) {
  claim before write_files(_, _, _) {
    refuse_links returned _
      and may_write returned true
      and (consent.drops_notes or has_notes returned false)
  }

  claim never uses files except [files.read, io.make_folders, io.lock, write_files]

  io.make_folders(folder)
  _lock = io.lock("{folder}/", wait: max_lock_wait)
  refuse_links(folder, name)
  found = look_up(folder, name)
  is_noted = has_notes(folder, name, found.charted(consent.replacing))
  if not may_write(found, wall.design, consent.replacing) {
    // One question covers both the design and the notes.
    fail Unasked { consent: Consent { replacing: :anything, drops_notes: is_noted } }
  }

  if is_noted and not consent.drops_notes {
    fail Unasked { consent: Consent { ..consent, drops_notes: true } }
  }

  // A signal mustn't stop it while the old chart is set aside.
  tasks.uncanceled(forever, () => write_files(folder, name, wall))
}

// What a save finds in place of a name's design.
type Found = nothing | just_a_chart | design(Design) | other_text | unreadable(io.Error)

fn look_up(folder: Path, name: Name) -> Found {
  contents = read_if_there(design_path(folder, name)) catch e { return :unreadable(e) }
  bytes = contents else {
    return if io.exists(chart_path(folder, name)) { :just_a_chart } else { :nothing }
  }

  :design(json.decode_saved<Design>(bytes) catch _ { return :other_text })
}

// Returns the design that the name's chart should show. If its file is gone, that's the one that
// this window last saw there.
fn Found.charted(self, replacing: Replacing) -> Design? {
  match (self, replacing) {
    (:design(design), _) | (:just_a_chart, :only(design)) => design
    else => none
  }
}

fn may_write(found: Found, design: Design, replacing: Replacing) -> Bool {
  if replacing is :anything { return true }
  match found {
    :nothing => true
    :just_a_chart => replacing is :only(_)

    // The file already has this design if an earlier try got that far and then failed.
    :design(there) => there == design or (replacing is :only(known) and there == known)
    :other_text => false
    :unreadable(cause) => fail cause
  }
}

// Whether there's a chart that can't be read, or isn't the one that this design would get.
fn has_notes(folder: Path, name: Name, charted: Design?) -> Bool {
  if not io.exists(chart_path(folder, name)) { return false }
  design = charted else return true
  found = io.read(chart_path(folder, name)) catch _ { return true }
  found != chart.write(name, Wall.new(design)).bytes
}

fn refuse_links(folder: Path, name: Name) {
  if kind_at(design_path(folder, name)) == :link { fail Linked { file: design_file(name) } }
  if kind_at(chart_path(folder, name)) == :link { fail Linked { file: chart_file(name) } }
}

fn kind_at(path: Path) -> FileKind? { file_details.metadata(path, follow: false)?.kind }

// The new chart is written first, in case there's no room for it. The old one is then set aside, so
// that a crash can't leave it beside a design that it doesn't show. It comes back if the design
// isn't replaced after all.
fn write_files(folder: Path, name: Name, wall: Wall) {
  claim never uses files except [files.read, io.save, io.rename, io.remove]

  (design_at, chart_at) = (design_path(folder, name), chart_path(folder, name))
  (new_chart, old_chart): (Path, Path) = ("{folder}/.new-chart", "{folder}/.old-chart")
  old_design = read_if_there(design_at)
  chart_kind = kind_at(chart_at)
  if chart_kind == :folder { fail io.error(chart_at, :is_folder) }

  {
    io.save(new_chart, chart.write(name, wall))
    if chart_kind is not none { io.rename(chart_at, old_chart) }
    io.save(design_at, encode(wall.design))
  } catch e {
    is_set_aside = chart_kind is not none and not io.exists(chart_at)
    if is_set_aside and read_if_there(design_at) == old_design { io.rename(old_chart, chart_at) }

    io.remove(new_chart)
    fail e
  }

  io.rename(new_chart, chart_at)
  io.remove(old_chart, durable: false)
}

fn read_if_there(path: Path) -> List<u8>? {
  io.read(path) catch io.Error { reason: :missing, .. } { none }
}

// Moves a design's file to a name that's free, and writes its chart afresh. The new chart comes
// first and the old one goes last, so that a crash can't leave the design without one.
pub fn rename(folder: Path, from: Name, to: Name, consent: Consent = Consent {}) {
  // No file is written over, and all that's ever removed is a chart under one of the two names.
  claim never uses files except [files.read, io.lock, io.save_new, io.rename_new, io.remove]
  claim before io.remove(removed, _) {
    chart_path(name: from) returned removed or chart_path(name: to) returned removed
  }

  claim before io.remove(_, _) { consent.drops_notes or has_notes(name: from) returned false }
  claim if succeeds { io.rename_new returned _ }

  _lock = io.lock("{folder}/", wait: max_lock_wait)
  (old_file, new_file) = (design_path(folder, from), design_path(folder, to))
  chart_at = chart_path(folder, to)
  design = load(folder, from)
  new_chart = chart.write(to, Wall.new(design))

  // This very chart is already there if an earlier try got that far.
  has_chart = io.exists(chart_at)
  if io.exists(new_file) or (has_chart and read_if_there(chart_at) != new_chart.bytes) {
    fail Taken {}
  }

  if not consent.drops_notes and has_notes(folder, from, design) {
    fail Unasked { consent: Consent { ..consent, drops_notes: true } }
  }

  {
    if not has_chart { io.save_new(chart_at, new_chart) }
    io.rename_new(old_file, new_file)
  } catch e {
    // Either call may have made its change before it failed.
    if io.exists(new_file) and not io.exists(old_file) { fail Unfinished { cause: e } }
    if not has_chart and read_if_there(chart_at) == new_chart.bytes { io.remove(chart_at) }
    fail e
  }

  io.remove(chart_path(folder, from)) catch e { fail Unfinished { cause: e } }
}

// Saves under the first free name of unsaved, unsaved-2 and so on, and returns that name.
pub fn rescue(folder: Path, wall: Wall) -> Name {
  files = file_names(folder)
  var number = 1
  loop {
    name: Name = if number == 1 { "unsaved" } else { "unsaved-{number}" }
    number += 1
    if files.has(design_file(name)) or files.has(chart_file(name)) { continue }

    // Another window may have taken the name since the folder was listed.
    save(folder, name, wall) catch e {
      io.Error(cause) = e else continue

      // A save needs room for the chart too, but here the design alone is worth having.
      if cause.reason is :full | :too_large {
        io.save_new(design_path(folder, name), encode(wall.design))
      }

      fail cause
    }

    return name
  }
}
