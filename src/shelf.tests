import file_details
import sim
import system { FakeDisk, FakeLog }
import tasks
import ./samples { Sample }
import ./site { Site }

with Fs, Disk, FileInfo, FileControl = FakeDisk.new(), Log = FakeLog.new()

fn rings() -> Wall { Wall.new(Design.of("╭╮ ╰╯", "A↑")) }
fn weave() -> Wall { Wall.new(Design.of("┿", "A↑,A→")) }
fn stripes() -> Wall { Wall.new(Design.of("─", "B↓")) }

test "a design comes back as it was saved, and has its chart" (sample: Sample) {
  wall = Wall.new(sample.design())
  save("shelf", "lâle 1", wall, :nothing)
  expect names("shelf") == ["lâle 1"]
  expect load("shelf", "lâle 1") == wall.design
  expect io.read_text("shelf/lâle 1.chart.txt") == chart.write("lâle 1", wall)
}

test "a design comes back with its measurements, first tile and chart" (
  sample: Sample,
  real: Site,
) {
  wall = Wall.new(sample.design_for(real))
  save("shelf", "a", wall, :nothing)
  expect load("shelf", "a") == wall.design
  expect io.read_text("shelf/a.chart.txt") == chart.write("a", Wall.new(load("shelf", "a")))
}

const unmeasured_file =
  `{"tile":{"rows":[["across"]]},"layout":{"rows":[[{"is_mirrored":true,"turns":2}]]}}`

test "a file from before there were measurements opens without any, and is saved as it was" {
  io.make_folders("shelf")
  io.save("shelf/a.json", unmeasured_file)
  expect load("shelf", "a") == stripes().design and load("shelf", "a").site is none
  expect encode(stripes().design) == unmeasured_file
}

test "a file with a bad measurement, or a first tile that isn't in its table, is refused" {
  (good, bad) = each(
    (`"tile_side":200`, `"tile_side":0`),
    (`"width":2000`, `"width":20001`),
    (`"height":1000`, `"height":99`),
    (`"joint":3`, `"joint":-1`),
    (`"joint":3,`, ""),
    (`"spare_percent":10`, `"spare_percent":51`),
    (`"both"`, `"middle"`),
    (`"column":0`, `"column":1`),
    (`"row":0`, `"row":1`),
    (`"row":0`, `"row":-1`),
  )
  io.make_folders("shelf")
  io.save("shelf/a.json", encode(stripes().design.with_measurements(site.usual)).replace(good, bad))
  expect load("shelf", "a") fails json.Error { .. }
  expect save("shelf", "a", rings(), :nothing) fails Taken {}
}

test "a name can't leave the folder, hide a file or upset the terminal" {
  expect Name.of(each("", "..", ".a", "a/b", "a\\b", "a\x1b[2J", "a\n")) is none
}

test "a save replaces only what the painter has agreed to" {
  expect names("shelf").is_empty()
  save("shelf", "a", rings(), :nothing)
  expect save("shelf", "a", weave(), :nothing) fails Taken {}
  expect save("shelf", "a", weave(), :only(stripes().design)) fails Taken {}
  expect load("shelf", "a") == rings().design

  save("shelf", "a", weave(), :only(rings().design))
  save("shelf", "a", stripes(), :anything)
  expect load("shelf", "a") == stripes().design
}

test "a file that isn't a design is refused, and left alone" {
  text = each(
    "shopping list",
    `{"tile":{"rows":[]},"layout":{"rows":[[{}]]}}`,
    `{"tile":{"rows":[["blank","blank"]]},"layout":{"rows":[[{}]]}}`,
    `{"tile":{"rows":[["blank"]]},"layout":{"rows":[]}}`,
    `{"tile":{"rows":[["blank"]]},"layout":{"rows":[[{}],[]]}}`,
    `{"tile":{"rows":[["blank"]]},"layout":{"rows":[[{"turns":4}]]}}`,
    `{"tile":{"rows":[["blank"]]},"layout":{"rows":[[{}]]},"glaze":"blue"}`,
  )
  io.make_folders("shelf")
  io.save("shelf/a.json", text)
  expect load("shelf", "a") fails json.Error { .. }
  expect save("shelf", "a", rings(), :nothing) fails Taken {}
  expect io.read_text("shelf/a.json") == text
}

test "a chart whose design is gone isn't replaced without asking" {
  save("shelf", "a", rings(), :nothing)
  io.remove("shelf/a.json")
  expect save("shelf", "a", weave(), :nothing) fails Taken {}

  // The window that saved it may put it back.
  save("shelf", "a", weave(), :only(rings().design))
  expect holds_one_of([weave()])
}

test "a save that stopped before its chart is finished by the next, which doesn't ask" {
  save("shelf", "a", rings(), :nothing)
  io.remove("shelf/a.chart.txt")
  save("shelf", "a", rings(), :nothing)
  expect io.read_text("shelf/a.chart.txt") == chart.write("a", rings())
}

test "a design that's read-only, or is a link, keeps its chart when a save is refused" {
  save("shelf", "a", rings(), :nothing)
  if each(true, false) {
    file_details.chmod("shelf/a.json", 0o444)
  } else {
    io.rename("shelf/a.json", "shelf/approved.json")
    file_details.make_symlink("approved.json", "shelf/a.json")
  }

  wall = each(rings(), weave())
  expect save("shelf", "a", wall, :only(rings().design)) fails io.Error { reason: :denied, .. }
  expect io.read_text("shelf/a.chart.txt") == chart.write("a", rings())
}

test "whichever call fails, a save that leaves the old design leaves its chart as it was" {
  save("shelf", "a", rings(), :nothing)
  noted = chart.write("a", rings()) + "Start at the door."
  io.save("shelf/a.chart.txt", noted)

  passing_calls = each(0..=80)
  Fs.failing_calls = [passing_calls]
  is_saved = is_saved_over_rings(weave())

  // The last failure comes too late for the save, so each of its calls has had a turn.
  if passing_calls == 80 { expect not Fs.failing_calls.is_empty() }
  Fs.failing_calls = []
  if load("shelf", "a") == rings().design {
    expect not is_saved and io.read_text("shelf/a.chart.txt") == noted
  } else {
    expect holds_one_of([weave()])
  }
}

type Obstacle = other_text | same_design | unreadable | folder | broken_link

test "a rescue goes past whatever has its name, and leaves that alone" {
  path: Path = if each(true, false) { "shelf/unsaved.json" } else { "shelf/unsaved.chart.txt" }
  io.make_folders("shelf")
  match each(Obstacle.all) {
    :other_text => io.save(path, "shopping list")
    :same_design => io.save(path, encode(rings().design))
    :unreadable => {
      io.save(path, "private")
      file_details.chmod(path, 0)
    }
    :folder => io.make_folders(path)
    :broken_link => file_details.make_symlink("gone", path)
  }

  before = copy Fs.files
  expect rescue("shelf", rings()) == "unsaved-2" and load("shelf", "unsaved-2") == rings().design
  expect before.all((file, bytes) => Fs.files.get(file) == bytes)
}

// Whether the design is whole and is one of these, and any chart beside it is its own.
fn holds_one_of(walls: [Wall]) -> Bool {
  saved = Fs.files.get("shelf/a.json") else return false
  wall = walls.first_where(each => saved == encode(each.design)) else return false
  found = Fs.files.get("shelf/a.chart.txt") else return true
  found == chart.write("a", wall)
}

test "whatever fails, the design is the old one or the new one, and never has the wrong chart" {
  save("shelf", "a", rings(), :nothing)
  always(
    () => holds_one_of([rings(), weave()]),
    () => {
      simulate(() => sim.with_crashes(() => {
        save("shelf", "a", weave(), :only(rings().design)) catch _ {}
      }))

      Disk.restart(Sim.below(9))
    },
  )
}

fn is_saved_over_rings(wall: Wall) -> Bool {
  save("shelf", "a", wall, :only(rings().design)) catch _ { return false }
  true
}

test "of two windows that save over the same design at once, only one does" {
  save("shelf", "a", rings(), :nothing)
  walls = [weave(), stripes()]
  saved = simulate(() => tasks.map(walls, wall => is_saved_over_rings(wall)))
  expect not (saved[0] and saved[1])
  for i, wall in walls {
    if saved[i] { expect holds_one_of([wall]) }
  }
}

test "two windows that are rescued at once get different names" {
  walls = [weave(), stripes()]
  rescued = simulate(only: [], () => tasks.map(walls, wall => rescue("shelf", wall)))
  for i, wall in walls { expect load("shelf", rescued[i]) == wall.design }
}
