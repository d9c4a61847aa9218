// The table that says how neighboring tiles are turned or mirrored.
import json { Json }
import ./pose { Pose }

pub const max_size = 4

pub type LayoutSize = Int where 1 <= it <= max_size

pub type Layout { pub readonly rows: List<List<Pose>> }
  where 1 <= rows.size <= max_size
      and 1 <= rows[0].size <= max_size
      and rows.all(row => row.size == rows[0].size), "a table is a rectangle of 1 to 4 tiles a side"

pub Layout is Json

// A place in the table.
pub data Entry { column: EntryIndex, row: EntryIndex }
pub type EntryIndex = Int where 0 <= it < max_size

pub const top_left = Entry { column: 0, row: 0 }

// Makes a table from a picture such as "A↑,B↑ B↓,A↓", which has a word of labels for each row.
pub fn Layout.of(picture: Str) -> Layout {
  Layout { rows: picture.words().map(word => word.split(',').map(pose_labeled)) }
}

fn pose_labeled(label: Str) -> Pose {
  pose.all().first_where(each => each.label() == label) else panic("it isn't a pose's label")
}

pub fn Layout.width(self) -> LayoutSize { @rows[0].size }
pub fn Layout.height(self) -> LayoutSize { @rows.size }

pub fn Layout.has(self, entry: Entry) -> Bool { entry.column < @width() and entry.row < @height() }

// Returns the entry for any column and row of tiles, since the table repeats in every direction.
pub fn Layout.entry_for(self, column: Int, row: Int) -> Entry {
  Entry { column: column.floor_mod(@width()), row: row.floor_mod(@height()) }
}

pub fn Layout.nearest(self, entry: Entry) -> Entry {
  Entry { column: min(entry.column, @width() - 1), row: min(entry.row, @height() - 1) }
}

pub fn Layout.at(self, entry: Entry) -> Pose {
  require @has(entry)

  @rows[entry.row][entry.column]
}

pub fn Layout.with_pose(self, entry: Entry, pose: Pose) -> Layout {
  require @has(entry)

  var rows = @rows
  rows[entry.row][entry.column] = pose
  Layout { rows }
}

// New rows and columns repeat the table as it is now, and those that no longer fit are removed.
pub fn Layout.resized(self, width: LayoutSize, height: LayoutSize) -> Layout {
  Layout {
    rows: List.filled_by(
      height,
      y => List.filled_by(width, x => @rows[y % @height()][x % @width()]),
    ),
  }
}

// Returns the same pattern, with this entry at its top left.
pub fn Layout.starting_from(self, first: Entry) -> Layout {
  Layout {
    rows: List.filled_by(@height(), y => List.filled_by(@width(), x => {
      @rows[(first.row + y) % @height()][(first.column + x) % @width()]
    })),
  }
}

pub fn Layout.map(self, change: fn(Pose) -> Pose) -> Layout {
  Layout { rows: @rows.map(row => row.map(each => change(each))) }
}

// The usual ways to set a tile.
pub table Preset | picture: Str {
  straight       | "A↑"
  facing         | "A↑,B↑"
  mirrored       | "A↑,B↑ B↓,A↓"
  pinwheel       | "A↑,A→ A←,A↓"
  tumbling       | "A↑,A↓ A↓,A↑"
  footsteps      | "A↑,B↓"
  whirlpools     | "A↑,A→,B←,B↑ A←,A↓,B↓,B→ B←,B↑,A↑,A→ B↓,B→,A←,A↓"
}

pub fn Layout.preset(self) -> Preset? {
  Preset.all.first_where(each => Layout.of(each.picture) == self)
}

// Returns the preset after this one, or the first for a table that the painter made herself.
pub fn Layout.next_preset(self) -> Layout {
  index = if @preset() is some(current) { (Int(current) + 1) % Preset.all.size } else { 0 }
  Layout.of(Preset.all[index].picture)
}

expect Layout.of("A↑,B→").resized(3, 2) == Layout.of("A↑,B→,A↑ A↑,B→,A↑")
expect Layout.of("A↑,B→ A↓,A←").resized(1, 1) == Layout.of("A↑")
expect Layout.of("A↑,B→").rows == [[Pose {}, Pose { is_mirrored: true, turns: 1 }]]
