// The design that the painter is changing, with its history and all that follows each change.
import ./cell { Cell, Side }
import ./challenge { Challenge }
import ./design { Design, opening_design }
import ./layout { Entry, Layout, LayoutSize }
import ./marker { Marker }
import ./pose { Pose }
import ./progress { Progress }
import ./site { Measurements }
import ./tile { Tile, TileSize }
import ./wall { Wall }

// A place in the tile.
pub data Cursor { x: Size = 0, y: Size = 0 }

// A cursor that leaves its grid comes back on the other side, as a ribbon does.
fn Cursor.moved(self, side: Side, size: TileSize) -> Cursor {
  Cursor { x: (@x + side.dx).floor_mod(size), y: (@y + side.dy).floor_mod(size) }
}

fn Cursor.kept_within(self, size: TileSize) -> Cursor {
  Cursor { x: min(@x, size - 1), y: min(@y, size - 1) }
}

pub type Editor {
  pub readonly wall: Frozen<Wall>,
  pub readonly tile_cursor: Cursor = Cursor {},
  pub readonly layout_cursor: Entry = layout.top_left,
  pub readonly marker: Marker = Marker.new(),
  pub readonly progress: Progress = Progress.new(),
  // All of this is copied for each key, so the designs in its history are shared.
  earlier: List<Frozen<Design>> = [],
  undone: List<Frozen<Design>> = [],
}
  claim @marker.is_on(@wall.design)

pub fn Editor.new() -> Editor { Editor { wall: Frozen.of(Wall.new(opening_design)) } }

pub fn Editor.design(self) -> read Design { @wall.design }

// Every change to the design comes through here, so that the wall is never out of date.
fn Editor.show(edit self, take design: Design, is_opened: Bool = false) {
  @marker.carry_over(@wall.design, design, is_opened)
  @tile_cursor = @tile_cursor.kept_within(design.tile.size())
  @layout_cursor = design.layout.nearest(@layout_cursor)
  @wall = Frozen.of(Wall.new(design))
  @progress.judge(@wall)
}

// Starts afresh from a design that was opened, with no history.
pub fn Editor.open(edit self, take design: Design) {
  @earlier.clear()
  @undone.clear()
  @show(design, is_opened: true)
}

fn Editor.change(edit self, take design: Design) {
  if design == @design() { return }
  @earlier.push(Frozen.of(@design()))
  @undone.clear()
  @show(design)
}

pub fn Editor.undo(edit self) {
  design = @earlier.pop() else return
  @undone.push(Frozen.of(@design()))
  @show(design.value)
}

pub fn Editor.redo(edit self) {
  design = @undone.pop() else return
  @earlier.push(Frozen.of(@design()))
  @show(design.value)
}

fn Editor.change_tile(edit self, take tile: Tile) { @change(Design { ..@design(), tile }) }

fn Editor.change_layout(edit self, take layout: Layout) { @change(@design().with_layout(layout)) }

pub fn Editor.move_tile_cursor(edit self, side: Side) {
  @tile_cursor = @tile_cursor.moved(side, @design().tile.size())
}

pub fn Editor.paint(edit self, cell: Cell) {
  @change_tile(@design().tile.with_cell(@tile_cursor.x, @tile_cursor.y, cell))
}

// Turns or mirrors the cell at the cursor.
pub fn Editor.pose_cell(edit self, move: Pose) {
  @paint(move.cell(@design().tile.at(@tile_cursor.x, @tile_cursor.y)))
}

pub fn Editor.grow_tile(edit self, cells: Int) {
  size = TileSize.of(@design().tile.size() + cells) else return
  @change_tile(@design().tile.resized(size))
}

pub fn Editor.clear_tile(edit self) { @change_tile(Tile.of("·").resized(@design().tile.size())) }

pub fn Editor.move_layout_cursor(edit self, side: Side) {
  Entry { column, row } = @layout_cursor
  @layout_cursor = @design().layout.entry_for(column + side.dx, row + side.dy)
}

// Turns or mirrors the table's tile at the cursor, from the way that it lies now.
pub fn Editor.pose_tile(edit self, move: Pose) {
  moved = @design().layout.at(@layout_cursor).then(move)
  @change_layout(@design().layout.with_pose(@layout_cursor, moved))
}

pub fn Editor.grow_layout(edit self, columns: Int, rows: Int) {
  width = LayoutSize.of(@design().layout.width() + columns) else return
  height = LayoutSize.of(@design().layout.height() + rows) else return
  @change_layout(@design().layout.resized(width, height))
}

// Starts the real wall from the table's entry at the cursor.
pub fn Editor.choose_first(edit self) { @change(@design().starting_from(@layout_cursor)) }

pub fn Editor.next_preset(edit self) { @change_layout(@design().layout.next_preset()) }

pub fn Editor.set_measurements(edit self, measurements: Measurements?) {
  @change(@design().with_measurements(measurements))
}

pub fn Editor.move_marker(edit self, side: Side) { @marker.move(@wall.design, side) }

pub fn Editor.visit_corner(edit self) { @marker.visit_corner(@wall.design) }

pub fn Editor.ride(edit self) { @marker.ride(@wall.design) }

pub fn Editor.choose_challenge(edit self, challenge: Challenge?) {
  @progress.choose(challenge, @wall)
}
