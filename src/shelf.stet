// The folder of saved designs. Each is a file NAME.json, with its chart beside it in
// NAME.chart.txt.
import file_details
import io
import json
import system { FileKind }
import tasks
import ./chart
import ./design { Design }
import ./wall { Wall }

pub type Name = Text where is_name(it)

fn is_name(text: Str) -> Bool {
  not text.is_empty()
    and not text.starts_with(".")
    and not text.chars.any(char => char is '/' | '\\' or char.is_unsafe_to_print())
}

// What a save may overwrite. `only` holds the design that this window last opened or saved.
pub type Replacing = nothing | only(Design) | anything

// The name already holds something that the painter hasn't agreed to replace. A save also says
// whether the chart there may have notes, so that one question can cover both.
pub data Taken { has_notes: Bool = false }

// All that's in the way is a chart that may have notes, which the painter hasn't agreed to drop.
pub data HasNotes {}

// One of the name's files is a link, which a save would replace.
pub data Linked { file: Text }

// The design has its new name, but the rename then failed, so its old chart may be left.
pub data Unfinished { cause: io.Error }

// The screen is frozen while a save or a rename waits for another window's.
const max_lock_wait = 5s

fn design_path(folder: Path, name: Name) -> Path { "{folder}/{name}.json" }
fn chart_path(folder: Path, name: Name) -> Path { "{folder}/{name}.chart.txt" }

pub fn encode(design: Design) -> Text {
  claim json.try_decode<Design>(result) == design

  json.encode(design)
}

fn file_names(folder: Path) -> List<Text> {
  io.list_names(folder) catch io.Error { reason: :missing, .. } { [] }
}

pub fn names(folder: Path) -> List<Name> {
  file_names(folder).filter_map(file => Name.of(try file.strip_suffix(".json")))
}

pub fn load(folder: Path, name: Name) -> Design {
  json.decode_saved<Design>(io.read(design_path(folder, name)))
}

// Whether this design would come back from the shelf. It wouldn't if its file can't be read.
pub fn holds(folder: Path, name: Name, design: Design) -> Bool {
  found = load(folder, name) catch _ { return false }
  found == design
}

pub fn save(folder: Path, name: Name, wall: Wall, replacing: Replacing, drops_notes: Bool = false) {
  claim before write_files(_, _, _) {
    refuse_links returned _
      and may_write returned true
      and (drops_notes or has_notes returned false)
  }

  claim never uses files except [files.read, io.make_folders, io.lock, write_files]

  io.make_folders(folder)
  _lock = io.lock("{folder}/", wait: max_lock_wait)
  refuse_links(folder, name)
  known = if replacing is :only(design) { design } else { none }
  is_noted = has_notes(folder, name, known)
  if not may_write(folder, name, wall.design, replacing) { fail Taken { has_notes: is_noted } }
  if is_noted and not drops_notes { fail HasNotes {} }

  // A signal mustn't stop it while the old chart is set aside.
  tasks.uncanceled(forever, () => write_files(folder, name, wall))
}

fn refuse_links(folder: Path, name: Name) {
  if kind_at(design_path(folder, name)) == :link { fail Linked { file: "{name}.json" } }
  if kind_at(chart_path(folder, name)) == :link { fail Linked { file: "{name}.chart.txt" } }
}

fn kind_at(path: Path) -> FileKind? { file_details.metadata(path, follow: false)?.kind }

// The new chart is written first, in case there's no room for it. The old one is then set aside, so
// that a crash can't leave it beside a design that it doesn't show. It comes back if the design
// isn't replaced after all.
fn write_files(folder: Path, name: Name, wall: Wall) {
  claim never uses files except [files.read, io.save, io.rename, io.remove]

  (design_file, chart_file) = (design_path(folder, name), chart_path(folder, name))
  (new_chart, old_chart): (Path, Path) = ("{folder}/.new-chart", "{folder}/.old-chart")
  old_design = read_if_there(design_file)
  chart_kind = kind_at(chart_file)
  if chart_kind == :folder { fail io.error(chart_file, :is_folder) }

  {
    io.save(new_chart, chart.write(name, wall))
    if chart_kind is not none { io.rename(chart_file, old_chart) }
    io.save(design_file, encode(wall.design))
  } catch e {
    is_set_aside = chart_kind is not none and not io.exists(chart_file)
    if is_set_aside and read_if_there(design_file) == old_design {
      io.rename(old_chart, chart_file)
    }

    io.remove(new_chart)
    fail e
  }

  io.rename(new_chart, chart_file)
  io.remove(old_chart, durable: false)
}

fn read_if_there(path: Path) -> List<u8>? {
  io.read(path) catch io.Error { reason: :missing, .. } { none }
}

// Moves a design's file to a name that's free, and writes its chart afresh. The new chart comes
// first and the old one goes last, so that a crash can't leave the design without one.
pub fn rename(folder: Path, from: Name, to: Name, drops_notes: Bool = false) {
  // No file is written over, and all that's ever removed is a chart under one of the two names.
  claim never uses files except [files.read, io.lock, io.save_new, io.rename_new, io.remove]
  claim before io.remove(removed, _) {
    chart_path(name: from) returned removed or chart_path(name: to) returned removed
  }

  claim before io.remove(_, _) { drops_notes or has_notes(name: from) returned false }
  claim if succeeds { io.rename_new returned _ }

  _lock = io.lock("{folder}/", wait: max_lock_wait)
  (old_file, new_file) = (design_path(folder, from), design_path(folder, to))
  chart_file = chart_path(folder, to)
  new_chart = chart.write(to, Wall.new(load(folder, from)))

  // This very chart is already there if an earlier try got that far.
  has_chart = io.exists(chart_file)
  if io.exists(new_file) or (has_chart and read_if_there(chart_file) != new_chart.bytes) {
    fail Taken {}
  }

  if not drops_notes and has_notes(folder, from) { fail HasNotes {} }

  {
    if not has_chart { io.save_new(chart_file, new_chart) }
    io.rename_new(old_file, new_file)
  } catch e {
    // Either call may have made its change before it failed.
    if io.exists(new_file) and not io.exists(old_file) { fail Unfinished { cause: e } }
    if not has_chart and read_if_there(chart_file) == new_chart.bytes { io.remove(chart_file) }
    fail e
  }

  io.remove(chart_path(folder, from)) catch e { fail Unfinished { cause: e } }
}

// Saves under the first free name of unsaved, unsaved-2 and so on, and returns that name.
pub fn rescue(folder: Path, wall: Wall) -> Name {
  files = file_names(folder)
  var number = 1
  loop {
    name: Name = if number == 1 { "unsaved" } else { "unsaved-{number}" }
    number += 1
    if files.has("{name}.json") or files.has("{name}.chart.txt") { continue }

    // Another window may have taken the name since the folder was listed.
    save(folder, name, wall, :nothing) catch e {
      io.Error(cause) = e else continue

      // A save needs room for the chart too, but here the design alone is worth having.
      if cause.reason is :full | :too_large {
        io.save_new(design_path(folder, name), encode(wall.design))
      }

      fail cause
    }

    return name
  }
}

fn may_write(folder: Path, name: Name, design: Design, replacing: Replacing) -> Bool {
  if replacing is :anything { return true }
  bytes = read_if_there(design_path(folder, name))
    else return replacing is :only(_) or not io.exists(chart_path(folder, name))

  // The file already has this design if an earlier try got that far and then failed.
  found = json.decode_saved<Design>(bytes) catch _ { return false }
  found == design or (replacing is :only(known) and found == known)
}

// Whether there's a chart that can't be read, or isn't the one that the design beside it would get.
// If that design's file is gone, `known` stands in for it.
fn has_notes(folder: Path, name: Name, known: Design? = none) -> Bool {
  if not io.exists(chart_path(folder, name)) { return false }
  found = io.read(chart_path(folder, name)) catch _ { return true }
  design = if io.exists(design_path(folder, name)) {
    load(folder, name) catch _ { return true }
  } else {
    known else return true
  }

  found != chart.write(name, Wall.new(design)).bytes
}
