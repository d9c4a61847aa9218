// The tile setter's chart, as text that prints in 80 columns.
import ./area { Area }
import ./cell { Cell }
import ./design { Design }
import ./fit { Cut, End }
import ./plan { Border, Face, Plan }
import ./pose { Pose }
import ./site { Direction, cut_name }
import ./tile { Tile }
import ./wall { Kind, Wall }

const page_width = 80

// The picture of the finished wall has as many whole repeats as fit in this many cells, or else
// one.
const picture_width = 32
const picture_height = 16

pub fn write(name: Str, wall: Wall) -> Text {
  title = "Setter's chart: {name}"
  sections = match Plan.of(wall.design) {
    some(plan) => for_real_wall(title, wall, plan)
    none => for_any_wall(title, wall)
  }

  sections.flat_map(lines => lines + [""]).map(line => line.trim_end()).join("\n")
}

fn for_any_wall(title: Str, wall: Wall) -> List<List<Text>> {
  tile = wall.design.tile
  poses = wall.design.layout.map(wanted => tile.cheapest_pose(wanted)).rows
  [
    [title],
    ["1. THE TILES"] + tiles_to_paint(tile, face => {
      count = poses.sum(row => row.count(each => each.is_mirrored == face.is_mirrored))
      if count > 0 { "{count} in each repeat" } else { none }
    }),
    one_repeat(tile, poses),
    finished_wall(wall),
  ]
}

// Every part is made from the plan, or begins where it does, so that none can contradict it.
fn for_real_wall(title: Str, wall: Wall, plan: Plan) -> List<List<Text>> {
  tile = wall.design.tile
  [
    title.char_list().chunks(page_width).map(chars => chars.map(char => "{char}").join("")),
    measurements(plan),
    ["2. THE TILES"] + tiles_to_paint(tile, face => {
      order = plan.order(face)
      if order.used == 0 { return none }
      "paint {order.total()} ({order.used} to lay and {order.spares} spare)"
    }),
    first_tiles(wall.design, plan),
    edges(plan),
    every_tile(plan),
    finished_corner(wall),
  ]
}

fn measurements(plan: Plan) -> List<Text> {
  given = plan.measurements
  (across, down) = (cut_edges(:across, given.cut_across), cut_edges(:down, given.cut_down))
  [
    "1. THE WALL, {plan.size_text()}",
    "The wall is {given.width} mm wide and {given.height} mm high.",
    "A tile's side is {given.tile_side} mm, and a joint is {given.joint} mm.",
    "Any cuts or gaps are at {across}, and at {down}.",
    "{plan.order_text()}, with {given.spare_percent}% spares.",
    "Columns and rows are numbered from 1 at the top left.",
  ]
}

fn cut_edges(direction: Direction, cut: Cut) -> Text {
  if cut is not :both { return "the {cut_name(direction, cut)}" }
  "both {cut_name(direction, :start)} and {cut_name(direction, :end)}"
}

// `amount` says how many of a face to paint, or is none if it isn't needed.
fn tiles_to_paint(tile: Tile, amount: fn(Face) -> Text?) -> List<Text> {
  var lines: List<Text> = [
    "Mark each tile's top edge on its back. At ┿ the ribbon that runs across is on",
    "top, and at ╂ the upright one is.",
  ]

  for face in Face.all {
    needed = amount(face) else continue
    lines.append(["", "{face.title}: {needed}"])
    lines.append(framed(tile.posed(Pose { is_mirrored: face.is_mirrored }), "top"))
  }

  lines
}

fn one_repeat(tile: Tile, poses: [List<Pose>]) -> List<Text> {
  [
    "2. ONE REPEAT, {poses[0].size} across and {poses.size} down",
    "Turn each tile so that its top edge faces the way of the arrow. Lay this block",
    "again and again, side by side and one below another.",
  ] + framed_block(tile, poses)
}

// This is one repeat, or as much of it as the wall has.
fn first_tiles(design: Design, plan: Plan) -> List<Text> {
  columns = min(design.layout.width(), plan.columns())
  rows = min(design.layout.height(), plan.rows())
  poses = List.filled_by(rows, y => List.filled_by(columns, x => plan.pose_at(x, y)))
  [
    "3. THE FIRST TILES, {columns} across and {rows} down",
    "Turn each tile so that its top edge faces the way of the arrow. These go at the",
    "wall's top left, and are shown before any cutting.",
  ] + framed_block(design.tile, poses)
}

fn framed_block(tile: Tile, poses: [List<Pose>]) -> List<Text> {
  var lines = List<Text>()
  for row in poses {
    frames = row.map(each => framed(tile.posed(each), each.label()))
    lines.push("")
    lines.append(List.filled_by(frames[0].size, y => frames.map(frame => frame[y]).join(" ")))
  }

  lines
}

fn edges(plan: Plan) -> List<Text> {
  [
    "4. THE EDGES",
    "Turn a tile to its arrow before cutting it. Then cut the side that faces the",
    "wall's edge. Each piece uses up a whole tile.",
    "",
  ]
    + Border.all.map(border => edge_line(plan, border))
    + plan.sliver_warnings().map(warning => "Warning! {warning}")
}

fn edge_line(plan: Plan, border: Border) -> Text {
  fit = plan.fit_at(border)
  tiles =
    "{if border.direction is :across { "column" } else { "row" }} {fit.index_at(border.end) + 1}"
  is_cut_twice = fit.count() == 1 and End.all.all(end => fit.edge(end) is :cut(_, _))
  when = if is_cut_twice { " after both cuts" } else { "" }
  instruction = match fit.edge(border.end) {
    :flush => "{tiles} meets the edge, with no cut and no gap"
    :gap(size) => "leave a gap of {size} mm for grout"
    :cut(lost, kept) => "cut {lost} mm off {tiles}, which leaves {kept} mm{when}"
  }

  "At the {border.name}, {instruction}."
}

fn every_tile(plan: Plan) -> List<Text> {
  (columns, rows) = (plan.columns(), plan.rows())
  margin = "{rows}".size + 1

  // A tile's label has two characters, and its column's number may have three.
  width = max("{columns}".size, 2) + 1
  in_strip = (page_width - margin) / width
  var lines: List<Text> = ["5. THE PLAN"]
  for from in 0..columns by in_strip {
    to = min(from + in_strip, columns)
    lines.append(["", "Columns {from + 1} to {to}"])
    numbers = List.filled_by(to - from, x => "{from + x + 1}".pad_start(width))
    lines.push(" ".repeat(margin) + numbers.join(""))
    for y in 0..rows {
      labels = List.filled_by(to - from, x => plan.pose_at(from + x, y).label().pad_start(width))
      lines.push("{y + 1}:".pad_start(margin) + labels.join(""))
    }
  }

  lines
}

fn finished_wall(wall: Wall) -> List<Text> {
  (width, height) = picture_size(wall.design)
  ["3. THE FINISHED WALL", ribbon_counts(wall), ""]
    + picture(wall.design, Area { left: 0, top: 0, right: width - 1, bottom: height - 1 })
}

fn finished_corner(wall: Wall) -> List<Text> {
  whole = Area.of(wall.design) else panic("a design with a plan has measurements")
  (width, height) = picture_size(wall.design)
  (right, bottom) = whole.nearest(whole.left + width - 1, whole.top + height - 1)
  shown = Area { ..whole, right, bottom }
  extent = if shown == whole { "the whole wall" } else { "the wall's top left corner" }
  [
    "6. THE FINISHED WALL",
    ribbon_counts(wall),
    "Those are counted in the endless pattern, before the wall's edges cut it.",
    "This is {extent}, without the cells that are wholly cut off.",
    "",
  ] + picture(wall.design, shown)
}

fn ribbon_counts(wall: Wall) -> Text {
  "Each repeat has {Kind.all.map(kind => wall.count_text(kind)).join(", ")}."
}

fn picture_size(design: Design) -> (Int, Int) {
  (
    max(picture_width / design.repeat_width(), 1) * design.repeat_width(),
    max(picture_height / design.repeat_height(), 1) * design.repeat_height(),
  )
}

fn picture(design: Design, area: Area) -> List<Text> {
  List.filled_by(area.bottom - area.top + 1, y => {
    cells =
      List.filled_by(area.right - area.left + 1, x => design.cell_at(area.left + x, area.top + y))
    sketch(cells).replace("·", " ")
  })
}

// Returns the tile in a frame with a label above it, as lines of one width.
fn framed(tile: Tile, label: Str) -> List<Text> {
  width = 2 * tile.size() + 3
  edge = "+{"-".repeat(width - 2)}+"
  var lines: List<Text> = [(" ".repeat(tile.size()) + label).pad_end(width), edge]
  for row in tile.rows { lines.push(":{sketch(row)}:") }
  lines.push(edge)
  lines
}

// Each cell gets two characters, which makes it about square.
fn sketch(row: [Cell]) -> Text {
  var line: Text = if row[0].touches(:west) { "─" } else { " " }
  for cell in row {
    line.add(cell.symbol + if cell.touches(:east) { "─" } else { " " })
  }

  line
}
