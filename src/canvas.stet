// A picture that's painted in layers. A figure keeps the color of whatever it stands in front of,
// which a terminal's own cells can't do.
import extra/tui { Color, Frame, Style }

data Cell { glyph: Char, ink: Color, paper: Color }

// `left` and `top` are the coordinates of the first cell, so the picture can be a part of a larger
// scene. Whatever is painted outside it is left out.
pub type Canvas {
  pub readonly left: Int,
  pub readonly top: Int,
  pub readonly columns: Size,
  pub readonly rows: Size,
  cells: List<Cell>,
}

pub fn Canvas.new(left: Int, top: Int, columns: Size, rows: Size) -> Canvas {
  blank = Cell { glyph: ' ', ink: :usual, paper: :usual }
  Canvas { left, top, columns, rows, cells: List.filled(columns * rows, blank) }
}

// Paints text over the background that's already there, unless `paper` gives another.
pub fn Canvas.paint(edit self, column: Int, row: Int, text: Str, ink: Color, paper: Color? = none) {
  y = row - @top
  var x = column - @left
  for glyph in text.chars {
    if 0 <= x < @columns and 0 <= y < @rows {
      edit cell = @cells[y * @columns + x]
      cell = Cell { glyph, ink, paper: paper else cell.paper }
    }

    x += 1
  }
}

pub fn Canvas.fill_row(edit self, row: Int, paper: Color) {
  @paint(@left, row, " ".repeat(@columns), :usual, paper)
}

// Copies the picture to a frame, with its first cell at this column and row.
pub fn Canvas.show(self, edit frame: Frame, column: Int, row: Int) {
  for at, cell in @cells {
    style = Style { color: cell.ink, background: cell.paper }
    frame.put(column + at % @columns, row + at / @columns, "{cell.glyph}", style)
  }
}

test "what's painted outside the picture is left out, and text keeps the background" {
  var canvas = Canvas.new(-1, 5, 3, 2), frame = Frame.new((3, 2))
  canvas.fill_row(6, :blue)
  for row in [4, 6, 7] { canvas.paint(-2, row, "abcde", :red) }
  canvas.show(edit frame, 0, 0)
  expect frame.text().trim() == "bcd"
  expect frame.runs()[1][0].style == Style { color: :red, background: :blue }
}
