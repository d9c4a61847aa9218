// The tile setter's chart, as text that prints in 80 columns.
import ./cell { Cell }
import ./pose { Pose }
import ./tile { Tile }
import ./wall { Kind, Wall }

// The picture of the finished wall has as many whole repeats as fit in this many cells, or else
// one.
const picture_width = 32
const picture_height = 16

pub fn write(name: Str, wall: Wall) -> Text {
  tile = wall.design.tile
  poses = wall.design.layout.rows.map(row => row.map(wanted => tile.cheapest_pose(wanted)))
  sections: List<List<Text>> = [
    ["Setter's chart: {name}"],
    tiles_to_paint(tile, poses.flat_map(row => row)),
    setting_plan(tile, poses),
    finished_wall(wall),
  ]

  sections.flat_map(lines => lines + [""]).map(line => line.trim_end()).join("\n")
}

fn tiles_to_paint(tile: Tile, poses: [Pose]) -> List<Text> {
  var lines: List<Text> = [
    "1. THE TILES",
    "Mark each tile's top edge on its back. At ┿ the ribbon that runs across is on",
    "top, and at ╂ the upright one is.",
  ]

  for (face, title) in [(Pose {}, "Tile A"), (pose.mirror, "Tile B, the mirror image")] {
    count = poses.count(each => each.is_mirrored == face.is_mirrored)
    if count == 0 { continue }
    lines.append(["", "{title}: {count} in each repeat"])
    lines.append(framed(tile.posed(face), "top"))
  }

  lines
}

fn setting_plan(tile: Tile, poses: [List<Pose>]) -> List<Text> {
  var lines: List<Text> = [
    "2. ONE REPEAT, {poses[0].size} across and {poses.size} down",
    "Turn each tile so that its top edge faces the way of the arrow. Lay this block",
    "again and again, side by side and one below another.",
  ]

  for row in poses {
    frames = row.map(each => framed(tile.posed(each), each.label()))
    lines.push("")
    lines.append(List.filled_by(frames[0].size, y => frames.map(frame => frame[y]).join(" ")))
  }

  lines
}

fn finished_wall(wall: Wall) -> List<Text> {
  design = wall.design
  width = max(picture_width / design.repeat_width(), 1) * design.repeat_width()
  height = max(picture_height / design.repeat_height(), 1) * design.repeat_height()
  counts = Kind.all.map(kind => wall.count_text(kind)).join(", ")
  var lines: List<Text> = ["3. THE FINISHED WALL", "Each repeat has {counts}.", ""]
  for y in 0..height {
    lines.push(sketch(List.filled_by(width, x => design.cell_at(x, y))).replace("·", " "))
  }

  lines
}

// Returns the tile in a frame with a label above it, as lines of one width.
fn framed(tile: Tile, label: Str) -> List<Text> {
  width = 2 * tile.size() + 3
  edge = "+{"-".repeat(width - 2)}+"
  var lines: List<Text> = [(" ".repeat(tile.size()) + label).pad_end(width), edge]
  for row in tile.rows { lines.push(":{sketch(row)}:") }
  lines.push(edge)
  lines
}

// Each cell gets two characters, which makes it about square.
fn sketch(row: [Cell]) -> Text {
  var line: Text = if row[0].touches(:west) { "─" } else { " " }
  for cell in row {
    line.add(cell.symbol + if cell.touches(:east) { "─" } else { " " })
  }

  line
}
