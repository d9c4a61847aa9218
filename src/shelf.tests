import file_trees
import sim
import system { FakeDisk, FakeLog }
import ./disk { Spoil, note, spoil }
import ./samples { Sample }
import ./site { Site }

with Fs, Disk, FileInfo, FileControl = FakeDisk.new(), Log = FakeLog.new()

fn rings() -> Wall { Wall.new(Design.of("╭╮ ╰╯", "A↑")) }
fn weave() -> Wall { Wall.new(Design.of("┿", "A↑,A→")) }
fn stripes() -> Wall { Wall.new(Design.of("─", "B↓")) }

const over_anything = Consent { replacing: :anything }

fn over(wall: Wall) -> Consent { Consent { replacing: :only(wall.design) } }

// What a name's files hold of a design. It's wrong if either of them holds anything else.
type Holding = no_design | no_chart | whole | wrong

fn holding(name: Str, wall: Wall) -> Holding {
  saved = Fs.files.get("shelf/{name}.json") else return :no_design
  if saved != encode(wall.design) { return :wrong }
  found = Fs.files.get("shelf/{name}.chart.txt") else return :no_chart
  if found == chart.write(name, wall) { :whole } else { :wrong }
}

fn file_count() -> Size { io.list_names("shelf").size }

test "a design comes back as it was saved, and has its chart" (sample: Sample) {
  wall = Wall.new(sample.design())
  save("shelf", "lâle 1", wall)
  expect names("shelf") == ["lâle 1"]
  expect load("shelf", "lâle 1") == wall.design
  expect io.read_text("shelf/lâle 1.chart.txt") == chart.write("lâle 1", wall)
}

test "a design comes back with its measurements, first tile and chart" (
  sample: Sample,
  real: Site,
) {
  wall = Wall.new(sample.design_for(real))
  save("shelf", "a", wall)
  expect load("shelf", "a") == wall.design
  expect io.read_text("shelf/a.chart.txt") == chart.write("a", Wall.new(load("shelf", "a")))
}

const unmeasured_file =
  `{"tile":{"rows":[["across"]]},"layout":{"rows":[[{"is_mirrored":true,"turns":2}]]}}`

test "a file from before there were measurements opens without any, and is saved as it was" {
  io.make_folders("shelf")
  io.save("shelf/a.json", unmeasured_file)
  expect load("shelf", "a") == stripes().design and load("shelf", "a").site is none
  expect encode(stripes().design) == unmeasured_file
}

test "a file with a bad measurement, or a first tile that isn't in its table, is refused" {
  (good, bad) = each(
    (`"tile_side":200`, `"tile_side":0`),
    (`"width":2000`, `"width":20001`),
    (`"height":1000`, `"height":99`),
    (`"joint":3`, `"joint":-1`),
    (`"joint":3,`, ""),
    (`"spare_percent":10`, `"spare_percent":51`),
    (`"both"`, `"middle"`),
    (`"column":0`, `"column":1`),
    (`"row":0`, `"row":1`),
    (`"row":0`, `"row":-1`),
  )
  io.make_folders("shelf")
  io.save("shelf/a.json", encode(stripes().design.with_measurements(site.usual)).replace(good, bad))
  expect load("shelf", "a") fails json.Error { .. }
  expect save("shelf", "a", rings()) fails Unasked {
    consent: Consent { replacing: :anything, drops_notes: false },
  }
}

test "a name can't leave the folder, hide a file or upset the terminal" {
  expect Name.of(each("", "..", ".a", "a/b", "a\\b", "a\x1b[2J", "a\n")) is none
}

test "a save replaces only what the painter has agreed to" {
  expect names("shelf").is_empty()
  save("shelf", "a", rings())
  expect save("shelf", "a", weave()) fails Unasked {
    consent: Consent { replacing: :anything, drops_notes: false },
  }

  expect save("shelf", "a", weave(), over(stripes())) fails Unasked {
    consent: Consent { replacing: :anything, drops_notes: false },
  }

  expect load("shelf", "a") == rings().design

  save("shelf", "a", weave(), over(rings()))
  save("shelf", "a", stripes(), over_anything)
  expect load("shelf", "a") == stripes().design
}

test "a file that isn't a design is refused, and left alone" {
  text = each(
    "shopping list",
    `{"tile":{"rows":[]},"layout":{"rows":[[{}]]}}`,
    `{"tile":{"rows":[["blank","blank"]]},"layout":{"rows":[[{}]]}}`,
    `{"tile":{"rows":[["blank"]]},"layout":{"rows":[]}}`,
    `{"tile":{"rows":[["blank"]]},"layout":{"rows":[[{}],[]]}}`,
    `{"tile":{"rows":[["blank"]]},"layout":{"rows":[[{"turns":4}]]}}`,
    `{"tile":{"rows":[["blank"]]},"layout":{"rows":[[{}]]},"glaze":"blue"}`,
  )
  io.make_folders("shelf")
  io.save("shelf/a.json", text)
  expect load("shelf", "a") fails json.Error { .. }
  expect save("shelf", "a", rings()) fails Unasked {
    consent: Consent { replacing: :anything, drops_notes: false },
  }

  expect io.read_text("shelf/a.json") == text
}

test "a chart whose design is gone isn't replaced without asking" {
  save("shelf", "a", rings())
  spoil("a.json", :removed)
  expect save("shelf", "a", weave()) fails Unasked {
    consent: Consent { replacing: :anything, drops_notes: true },
  }

  // The window that saved it may put it back.
  save("shelf", "a", weave(), over(rings()))
  expect holding("a", weave()) is :whole
}

test "a save that stopped before its chart is finished by the next, which doesn't ask" {
  save("shelf", "a", rings())
  spoil("a.chart.txt", :removed)
  save("shelf", "a", rings())
  expect io.read_text("shelf/a.chart.txt") == chart.write("a", rings())
}

test "a design that's read-only, or is a link, keeps its chart when a save is refused" {
  save("shelf", "a", rings())
  wall = each(rings(), weave())
  if each(true, false) {
    spoil("a.json", :read_only)
    expect save("shelf", "a", wall, over(rings())) fails io.Error { reason: :denied, .. }
  } else {
    io.rename("shelf/a.json", "shelf/approved.json")
    file_details.make_symlink("approved.json", "shelf/a.json")
    expect save("shelf", "a", wall, over(rings())) fails Linked { file: "a.json" }
  }

  expect io.read_text("shelf/a.chart.txt") == chart.write("a", rings())
}

test "whichever call fails, a save that leaves the old design leaves its chart as it was" {
  save("shelf", "a", rings())
  noted = chart.write("a", rings()) + note
  io.save("shelf/a.chart.txt", noted)

  passing_calls = each(0..=140)
  Fs.failing_calls = [passing_calls]
  is_saved = is_saved_over_rings(weave(), drops_notes: true)

  // The last failure comes too late for the save, so each of its calls has had a turn.
  if passing_calls == 140 { expect not Fs.failing_calls.is_empty() }
  Fs.failing_calls = []
  if load("shelf", "a") == rings().design {
    expect not is_saved and io.read_text("shelf/a.chart.txt") == noted
  } else {
    expect holding("a", weave()) is :no_chart | :whole
  }
}

// What may be in the way where one of a name's files would go.
fn each_obstacle() -> Spoil {
  each(
    :holding("shopping list"),
    :holding(encode(rings().design)),
    :noted_and_unreadable,
    :empty_folder,
    :broken_link,
  )
}

test "a rescue goes past whatever has its name, and leaves that alone" {
  spoil(each("unsaved.json", "unsaved.chart.txt"), each_obstacle())
  before = copy Fs.files
  expect rescue("shelf", rings()) == "unsaved-2" and load("shelf", "unsaved-2") == rings().design
  expect before.all((file, bytes) => Fs.files.get(file) == bytes)
}

test "a rescue keeps the design even if there's no room for its chart" {
  room = encode(rings().design).size
  if each(true, false) { Fs.free_bytes = room } else { Fs.max_file_size = room }
  expect rescue("shelf", rings()) fails io.Error { .. }
  expect load("shelf", "unsaved") == rings().design
}

test "whatever fails, the design is the old one or the new one, and never has the wrong chart" {
  save("shelf", "a", rings())
  always(
    () => [rings(), weave()].any(wall => holding("a", wall) is :no_chart | :whole),
    () => {
      simulate(() => sim.with_crashes(() => {
        save("shelf", "a", weave(), over(rings())) catch _ {}
      }))

      Disk.restart(Sim.below(9))
    },
  )
}

fn is_saved_over_rings(wall: Wall, drops_notes: Bool = false) -> Bool {
  save("shelf", "a", wall, Consent { ..over(rings()), drops_notes }) catch _ { return false }
  true
}

test "of two windows that save over the same design at once, only one does" {
  save("shelf", "a", rings())
  walls = [weave(), stripes()]
  saved = simulate(() => tasks.map(walls, wall => is_saved_over_rings(wall)))
  expect not (saved[0] and saved[1])
  for i, wall in walls {
    if saved[i] { expect holding("a", wall) is :whole }
  }
}

test "two windows that are rescued at once get different names" {
  walls = [weave(), stripes()]
  rescued = simulate(only: [], () => tasks.map(walls, wall => rescue("shelf", wall)))
  for i, wall in walls { expect load("shelf", rescued[i]) == wall.design }
}

test "a renamed design opens as it did, with the chart that a save would write" (
  sample: Sample,
  real: Site?,
) {
  wall = Wall.new(if real is some(given) { sample.design_for(given) } else { sample.design() })
  long_name: Name = "çini ".repeat(20) + "2"
  save("shelf", "a", wall)
  steps: List<(Name, Name)> = [("a", long_name), (long_name, "b")]
  for (from, to) in steps {
    rename("shelf", from, to)
    expect holding(to, wall) is :whole and file_count() == 2 and load("shelf", to) == wall.design
  }
}

test "a rename gives the design its own chart, whatever it had" {
  save("shelf", "a", rings())
  spoil("a.chart.txt", :removed)
  if each(none, chart.write("by hand", rings()), chart.write("a", weave())) is some(text) {
    io.save("shelf/a.chart.txt", text)
    expect rename("shelf", "a", "b") fails Unasked {
      consent: Consent { replacing: :nothing, drops_notes: true },
    }
  }

  rename("shelf", "a", "b", Consent { drops_notes: true })
  expect holding("b", rings()) is :whole and file_count() == 2
}

test "a rename keeps a design's bytes, and a file that's read-only or a link stays so" {
  io.make_folders("shelf")
  io.save("shelf/approved", unmeasured_file + "\n")
  is_read_only = each(true, false)
  if is_read_only {
    io.rename("shelf/approved", "shelf/a.json")
    spoil("a.json", :read_only)
  } else {
    file_details.make_symlink("approved", "shelf/a.json")
  }

  rename("shelf", "a", "b")
  expect names("shelf") == ["b"] and io.read_text("shelf/b.json") == unmeasured_file + "\n"
  if is_read_only {
    expect save("shelf", "b", rings(), over_anything) fails io.Error { reason: :denied, .. }
  } else {
    expect save("shelf", "b", rings(), over_anything) fails Linked { file: "b.json" }
  }
}

type Outcome = renamed | unfinished | refused

fn try_rename(from: Name, to: Name) -> Outcome {
  rename("shelf", from, to) catch e {
    return if e is Unfinished(_) { :unfinished } else { :refused }
  }

  :renamed
}

test "a rename is refused if anything has the new name, and changes nothing" {
  save("shelf", "a", rings())
  spoil(each("b.json", "b.chart.txt"), each_obstacle())
  before = (copy Fs.files, io.list_names("shelf"))
  expect try_rename("a", "b") == :refused and (Fs.files, io.list_names("shelf")) == before
}

test "on a disk that ignores case, a change of case is refused, and loses nothing" {
  Fs.ignores_case = true
  save("shelf", "lale", rings())
  expect rename("shelf", "lale", "Lale") fails Taken {}
  expect holding("lale", rings()) is :whole and file_count() == 2
}

test "a design that's gone or damaged isn't renamed" {
  save("shelf", "a", rings())
  spoil("a.json", each(:removed, :damaged))
  before = copy Fs.files
  expect try_rename("a", "b") == :refused and Fs.files == before
}

test "a rename that stopped after the new chart is finished by the next" {
  save("shelf", "a", rings())
  io.save("shelf/b.chart.txt", chart.write("b", rings()))
  rename("shelf", "a", "b")
  expect holding("b", rings()) is :whole and file_count() == 2
}

fn rings_as_a_and_b() -> (Holding, Holding) { (holding("a", rings()), holding("b", rings())) }

test "whichever call fails, a rename says which name the design has" {
  save("shelf", "a", rings())
  passing_calls = each(0..=80)
  Fs.failing_calls = [passing_calls]
  outcome = try_rename("a", "b")

  // The last failure comes too late for the rename, so each of its calls has had a turn.
  if passing_calls == 80 { expect not Fs.failing_calls.is_empty() }
  Fs.failing_calls = []
  match outcome {
    :renamed => expect holding("b", rings()) is :whole and file_count() == 2
    :unfinished => expect rings_as_a_and_b() is (:no_design, :whole)
    :refused => {
      // A failing disk can leave the hidden file that io writes a chart to first.
      left = io.list_names("shelf").filter(file => not file_trees.is_unfinished(file))
      expect rings_as_a_and_b() is (:whole, :no_design) and left == ["a.chart.txt", "a.json"]
    }
  }
}

test "whatever fails in a rename, the design has just one of the names, and its chart" {
  save("shelf", "a", rings())
  always(
    () => rings_as_a_and_b() is (:whole, :no_design) | (:no_design, :whole),
    () => {
      simulate(() => sim.with_crashes(() => { _ = try_rename("a", "b") }))
      Disk.restart(Sim.below(9))
    },
  )
}

test "of two windows that rename to the same name at once, only one does" {
  (walls, old_names): (List<Wall>, List<Name>) = ([weave(), stripes()], ["a", "b"])
  for i, wall in walls { save("shelf", old_names[i], wall) }
  outcomes = simulate(only: [], () => tasks.map(old_names, name => try_rename(name, "c")))
  expect outcomes.count(outcome => outcome == :renamed) == 1 and io.list_names("shelf").size == 4
  for i, wall in walls {
    name: Name = if outcomes[i] == :renamed { "c" } else { old_names[i] }
    expect load("shelf", name) == wall.design
    expect io.read_text("shelf/{name}.chart.txt") == chart.write(name, wall)
  }
}

test "a design that's saved while another window renames it is kept, with its own chart" {
  save("shelf", "a", rings())
  done = simulate(only: [], () => tasks.map_index(2, i => {
    if i == 0 { try_rename("a", "b") == :renamed } else { is_saved_over_rings(weave()) }
  }))

  expect done == [true, true]
  expect names("shelf").any(name => load("shelf", name) == weave().design)
  for name in names("shelf") {
    wall = Wall.new(load("shelf", name))
    expect io.read_text("shelf/{name}.chart.txt") == chart.write(name, wall)
  }
}
