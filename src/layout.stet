// The table that says how neighboring tiles are turned or mirrored.
import ./pose { Pose }

pub const max_size = 4

pub type LayoutSize = Int where 1 <= it <= max_size

pub type Layout { pub readonly rows: List<List<Pose>> }
  where 1 <= rows.size <= max_size
      and 1 <= rows[0].size <= max_size
      and rows.all(row => row.size == rows[0].size), "a table is a rectangle of 1 to 4 tiles a side"

// Makes a table from a picture such as "A↑,B↑ B↓,A↓", which has a word of labels for each row.
pub fn Layout.of(picture: Str) -> Layout {
  Layout { rows: picture.words().map(word => word.split(',').map(pose_labeled)) }
}

fn pose_labeled(label: Str) -> Pose {
  pose.all().first_where(each => each.label() == label) else panic("it isn't a pose's label")
}

pub fn Layout.width(self) -> LayoutSize { @rows[0].size }
pub fn Layout.height(self) -> LayoutSize { @rows.size }

expect Layout.of("A↑,B→").rows == [[Pose {}, Pose { is_mirrored: true, turns: 1 }]]
