// The colors that ribbons are drawn in, and all that's done for a terminal of only 16 colors.
import colors { ColorSupport }
import extra/tui { Color }

pub data Rgb { red: u8, green: u8, blue: u8 }

pub fn rgb(red: u8, green: u8, blue: u8) -> Rgb { Rgb { red, green, blue } }
pub fn Rgb.color(self) -> Color { :rgb(@red, @green, @blue) }

pub fn Rgb.halfway_to(self, other: Rgb) -> Rgb {
  rgb(mean(@red, other.red), mean(@green, other.green), mean(@blue, other.blue))
}

fn mean(a: u8, b: u8) -> u8 { u8((Int(a) + b) / 2) }

// The symbols are for the four bends, in Cell's order, and then for across and upright.
pub table Line | symbols: [Str; 6] {
  round        | ["╭", "╮", "╰", "╯", "─", "│"]
  double       | ["╔", "╗", "╚", "╝", "═", "║"]
  dashed       | ["┌", "┐", "└", "┘", "╌", "╎"]
  heavy        | ["┏", "┓", "┗", "┛", "━", "┃"]
}

pub const white = rgb(255, 255, 255)

// With 16 colors, a mixture may come out as the ground or as another kind of ribbon. So `dark`
// stands in for a shade there whenever that's faded or in shadow.
pub table Shade | color: Rgb         | dark: Rgb {
  turquoise     | rgb(56, 208, 200)  | dark_cyan
  ice           | rgb(196, 228, 255) | dark_cyan
  cobalt        | rgb(84, 148, 255)  | dark_cyan
  green         | rgb(104, 216, 128) | dark_cyan
  gold          | rgb(255, 200, 64)  | dark_yellow
  cream         | rgb(255, 240, 168) | dark_yellow
  ocher         | rgb(216, 168, 32)  | dark_yellow
  red           | rgb(226, 68, 60)   | dark_red
  coral         | rgb(255, 120, 112) | dark_red
  plum          | rgb(200, 48, 104)  | dark_red
  white         | white              | gray
}

const dark_cyan = rgb(0, 170, 170)
const dark_yellow = rgb(170, 170, 0)
const dark_red = rgb(170, 0, 0)
const gray = rgb(128, 128, 128)

table among_16(shade: Shade) -> Shade {
  :cobalt => :turquoise  // It would come out as a blue like the ground's.
  :plum   => :red        // It would come out as the dark red.
  else    => shade
}

// How to draw the ribbon at one side of a cell. `tip` is the color of its last pixels there. An ink
// that has a `dark` is never mixed with another color.
pub data Ink { color: Rgb, tip: Rgb, line: Line, dark: Rgb? = none }

pub fn Ink.new(shade: Shade, line: Line, palette: ColorSupport) -> Ink {
  if palette is not :ansi16 { return Ink { color: shade.color, tip: shade.color, line } }
  color = among_16(shade).color
  Ink { color, tip: color, line, dark: shade.dark }
}

pub fn Ink.with_loose_end(self) -> Ink {
  if @dark is none { Ink { ..self, tip: @color.halfway_to(white) } } else { self }
}

pub fn Ink.faded(self, ground: Rgb) -> Ink {
  Ink { ..self, color: @dark else fade(@color, ground), tip: @dark else fade(@tip, ground) }
}

fn fade(color: Rgb, ground: Rgb) -> Rgb {
  color.halfway_to(color.halfway_to(ground)).halfway_to(ground)
}

// Returns what one of its colors becomes under another ribbon.
pub fn Ink.in_shadow(self, color: Rgb, ground: Rgb) -> Rgb { @dark else color.halfway_to(ground) }
