// The real wall that a design is for. Lengths are in millimeters.
import ./fit { Cut, Fit, Joint, TileSide, WallLength }
import ./layout { Entry }

pub type SparePercent = Int where 0 <= it <= 50

pub data Measurements {
  width: WallLength,
  height: WallLength,
  tile_side: TileSide,
  joint: Joint,
  spare_percent: SparePercent,
  cut_across: Cut,
  cut_down: Cut,
}

// What the painter is offered for a design that has no measurements.
pub const usual = Measurements {
  width: 2000,
  height: 1000,
  tile_side: 200,
  joint: 3,
  spare_percent: 10,
  cut_across: :both,
  cut_down: :start,
}

pub fn Measurements.across(self) -> Fit {
  Fit { length: @width, side: @tile_side, joint: @joint, cut: @cut_across }
}

pub fn Measurements.down(self) -> Fit {
  Fit { length: @height, side: @tile_side, joint: @joint, cut: @cut_down }
}

pub type Direction = across | down

// What the painter and the setter call the edge that a cut is at.
pub table cut_name(direction: Direction, cut: Cut) -> Str {
  :across | :start => "left"
  :across | :end   => "right"
  :down   | :start => "top"
  :down   | :end   => "bottom"
  _       | :both  => "both"
}

// `first` is the table's entry that the wall's top left tile follows.
pub data Site { measurements: Measurements, first: Entry }
