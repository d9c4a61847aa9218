// Reads back what was drawn on a frame, as someone who looks at the terminal would see it.
import extra/tui { Color, Frame, Style }

// Returns each row's characters, with their styles.
pub fn glyphs(frame: Frame) -> List<List<(Char, Style)>> {
  frame.runs().map(row => row.flat_map(run => run.text.char_list().map(char => (char, run.style))))
}

// Returns the color of each pixel, in two rows for each row of half blocks.
pub fn pixels(frame: Frame) -> List<List<Color>> {
  glyphs(frame).flat_map(row => [half_of(row, '▀'), half_of(row, '▄')])
}

fn half_of(row: [(Char, Style)], half_block: Char) -> List<Color> {
  row.map(((char, style)) => if char == half_block or char == '█' {
    style.color
  } else {
    style.background
  })
}
