// Paints the tower and the city around it, in the tower's own columns and rows.
import ./canvas { Canvas }
import ./palette
import ./platform { Platform }
import ./route
import ./shift { Shift }
import ./tower { Spot, Tower }

// The scene runs from the sky above the roof down to the road.
pub const top = -4
pub const bottom = tower.height + 2

// Paints the sky, the lower buildings behind the tower, and the street, which is at row `ground`.
pub fn paint_city(edit canvas: Canvas, ground: Int) {
  for row in canvas.top..ground {
    canvas.fill_row(row, palette.sky((max(row - top, 0) * 100) / (ground - top)))
  }

  for column in canvas.left..canvas.left + canvas.columns {
    block = column.floor_div(7)
    storeys = 2 + (block * block * 5 + block * 3).floor_mod(7)
    for row in ground - storeys..ground {
      is_lit = column.floor_mod(7) % 2 == 1 and (column * 7 + row * row * 3).floor_mod(5) < 2
      canvas.paint(column, row, if is_lit { "▪" } else { " " }, palette.lamp, palette.skyline)
    }
  }

  canvas.fill_row(ground, palette.pavement)
  canvas.fill_row(ground + 1, palette.road)
  for column in canvas.left..canvas.left + canvas.columns by 6 {
    canvas.paint(column, ground + 1, "──", palette.lamp)
  }
}

pub fn paint_roof(edit canvas: Canvas) {
  canvas.paint(0, -1, "▄".repeat(tower.width), palette.ledge)
  canvas.paint(tower.width / 2 - 4, -1, "████████▄", palette.ledge)
  canvas.paint(tower.width / 2 - 2, -2, "▄┃▄", palette.ledge)
  canvas.paint(tower.width / 2 - 1, -3, "╻", palette.drip)
}

// Paints the glass of a pane whose top left corner is at this column and row.
fn paint_pane(edit canvas: Canvas, column: Int, row: Int) {
  canvas.paint(column, row, "  // ", palette.glint, palette.glass)
  canvas.paint(column, row + 1, " /   ", palette.glint, palette.glass)
}

// A ledge's marks come from the rule that drips follow, so they can't mislead the player.
fn paint_ledge(edit canvas: Canvas, shape: Tower, row: tower.Row) {
  for column in 0..tower.width {
    match route.step_from(shape, Spot { column, row }) {
      :down => canvas.paint(column, row, "▽", palette.text, palette.upright)
      :left => canvas.paint(column, row, "«", palette.ledge_mark, palette.ledge)
      :right => canvas.paint(column, row, "»", palette.ledge_mark, palette.ledge)
      :wait => canvas.paint(column, row, "=", palette.ledge_mark, palette.ledge)
    }
  }
}

fn paint_face(edit canvas: Canvas, shape: Tower) {
  for row in 0..tower.height {
    if tower.is_ledge(row) {
      paint_ledge(edit canvas, shape, row)
    } else {
      canvas.paint(0, row, " ".repeat(tower.width), palette.upright, palette.upright)
    }
  }

  for pane in 0..tower.pane_count {
    corner = tower.corner(pane)
    paint_pane(edit canvas, corner.column, corner.row)
  }
}

fn paint_platform(edit canvas: Canvas, shape: Tower, deck: Platform) {
  for column in [0, tower.width - 1] {
    canvas.paint(column, -1, "◙", palette.deck)
    for row in 0..deck.deck_at(column).0 { canvas.paint(column, row, "│", palette.text) }
  }

  // The deck doesn't hide a gap, since that's what the player aims the bucket at.
  for column in 0..tower.width {
    (row, third) = deck.deck_at(column)
    if tower.is_ledge(row) and shape.gaps_below(row).has(column) { continue }
    canvas.paint(column, row, ["▀", "━", "▄"][third], palette.deck)
  }

  hand = deck.hand()
  canvas.paint(hand.column, hand.row - 1, "☻", palette.skin, palette.overalls)
  canvas.paint(hand.column - 1, hand.row, `/█\`, palette.overalls)
  (middle, level) = deck.mouth()
  canvas.paint(middle - 2, level, `\___/`, palette.text, palette.bucket)
}

// The first row to show. There's more to see below the platform, where the drips go.
fn camera_top(deck: Platform, rows: Size) -> Int {
  wanted = deck.deck_at(tower.width / 2).0 - rows * 2 / 5
  min(max(wanted, top), bottom - rows)
}

pub fn paint(work: Shift, columns: Size, rows: Size) -> Canvas {
  var canvas =
    Canvas.new((tower.width - columns) / 2, camera_top(work.platform, rows), columns, rows)
  paint_city(edit canvas, tower.height)
  paint_roof(edit canvas)
  paint_face(edit canvas, work.tower)
  paint_platform(edit canvas, work.tower, work.platform)
  canvas
}
