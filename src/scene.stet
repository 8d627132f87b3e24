// Paints the tower and the city around it, in the tower's own columns and rows.
import ./canvas { Canvas }
import ./palette
import ./pane { Pane }
import ./platform { Mouth, Platform }
import ./route
import ./shift { Shift }
import ./tower { PaneId, Spot, Tower }
import ./wall { Drip, Wall }
import ./wind { Wind }

// The scene runs from the sky above the roof down to the road.
pub const top = -4
pub const bottom = tower.height + 2

// Paints the sky, the lower buildings behind the tower, and the street, which is at row `ground`.
pub fn paint_city(edit canvas: Canvas, ground: Int, now: Int) {
  daylight = now * 100 / shift.deadline
  for row in canvas.top..ground {
    canvas.fill_row(row, palette.sky((max(row - top, 0) * 100) / (ground - top), daylight))
  }

  for column in canvas.left..canvas.left + canvas.columns {
    block = column.floor_div(7)
    storeys = 2 + (block * block * 5 + block * 3).floor_mod(7)
    for row in ground - storeys..ground {
      is_lit = column.floor_mod(7) % 2 == 1 and (column * 7 + row * row * 3).floor_mod(5) < 2
      canvas.paint(column, row, if is_lit { "▪" } else { " " }, palette.lamp, palette.skyline)
    }
  }

  canvas.fill_row(ground, palette.pavement)
  canvas.fill_row(ground + 1, palette.road)
  for column in canvas.left..canvas.left + canvas.columns by 6 {
    canvas.paint(column, ground + 1, "──", palette.lamp)
  }
}

pub fn paint_roof(edit canvas: Canvas) {
  canvas.paint(0, -1, "▄".repeat(tower.width), palette.ledge)
  canvas.paint(tower.width / 2 - 4, -1, "████████▄", palette.ledge)
  canvas.paint(tower.width / 2 - 2, -2, "▄┃▄", palette.ledge)
  canvas.paint(tower.width / 2 - 1, -3, "╻", palette.drip)
}

pub const streak = "║"

// Paints the glass of a pane whose top left corner is at this column and row. Its film of grime is
// thicker if it needs more than one wipe.
pub fn paint_pane(edit canvas: Canvas, glass: Pane, column: Int, row: Int) {
  if glass.is_clean() {
    canvas.paint(column, row, "  // ", palette.glint, palette.glass)
    canvas.paint(column, row + 1, " /   ", palette.glint, palette.glass)
    return
  }

  film = if glass.grime == 0 { " " } else if glass.wipes_needed() == 1 { "░" } else { "▒" }
  paper = if glass.grime == 0 { palette.smeared_glass } else { palette.dirty_glass }
  for y in row..row + tower.pane_height {
    for lane, is_streaked in glass.streaks {
      if is_streaked {
        canvas.paint(column + lane, y, streak, palette.streak, palette.rust)
      } else {
        canvas.paint(column + lane, y, film, palette.grime, paper)
      }
    }
  }
}

pub fn paint_drip(edit canvas: Canvas, drip: Drip, row: Int) {
  glyph = if drip.is_poured { "◆" } else if drip.load > 1 { "●" } else { "•" }
  ink = if drip.is_poured { palette.poured } else { palette.drip }
  canvas.paint(drip.spot.column, row, glyph, ink, palette.runoff)
}

// The puddle spreads from the middle of the pavement, by a column for each two units.
pub fn paint_puddle(edit canvas: Canvas, dirt: Size, ground: Int) {
  columns = dirt.ceil_div(2)
  canvas.paint(
    (tower.width - columns) / 2,
    ground,
    "≈".repeat(columns),
    palette.drip,
    palette.runoff,
  )
}

// A ledge's marks come from the rule that drips follow, so they can't mislead the player.
fn paint_ledge(edit canvas: Canvas, shape: Tower, row: tower.Row) {
  for column in 0..tower.width {
    match route.step_from(shape, Spot { column, row }) {
      :down => canvas.paint(column, row, "▽", palette.text, palette.upright)
      :left => canvas.paint(column, row, "«", palette.ledge_mark, palette.ledge)
      :right => canvas.paint(column, row, "»", palette.ledge_mark, palette.ledge)
      :wait => canvas.paint(column, row, "=", palette.ledge_mark, palette.ledge)
    }
  }

  for gap in shape.gaps_below(row) {
    if not shape.open_gaps(row).has(gap) {
      canvas.paint(gap, row, "X", palette.text, palette.alarm)
    }
  }
}

// The light comes on first, as a warning, and then the sash swings out. Both have marks at each
// side, since the washer may be standing in front of the middle.
fn paint_visitor(edit canvas: Canvas, work: Shift) {
  visitor = work.visitor else return
  corner = tower.corner(visitor.pane)
  lines = if work.tower.is_open(visitor.pane) { [`/‾‾‾\`, `\ ☺ /`] } else { ["!   !", "! ☺ !"] }
  for row, line in lines {
    canvas.paint(corner.column, corner.row + row, line, palette.visitor, palette.office_light)
  }
}

fn paint_face(edit canvas: Canvas, shape: Tower, dirt: Wall) {
  for row in 0..tower.height {
    if tower.is_ledge(row) {
      paint_ledge(edit canvas, shape, row)
    } else {
      canvas.paint(0, row, " ".repeat(tower.width), palette.upright, palette.upright)
    }
  }

  for id, glass in dirt.deposits.panes {
    corner = tower.corner(id)
    paint_pane(edit canvas, glass, corner.column, corner.row)
  }
}

fn paint_platform(edit canvas: Canvas, shape: Tower, deck: Platform, lit_pane: PaneId?) {
  for column in [0, tower.width - 1] {
    canvas.paint(column, -1, "◙", palette.deck)
    for row in 0..deck.deck_at(column).0 { canvas.paint(column, row, "│", palette.text) }
  }

  // The deck doesn't hide a gap, since that's what the player aims the bucket at.
  for column in 0..tower.width {
    (row, is_low) = deck.deck_at(column)
    if row < tower.height and tower.is_ledge(row) and shape.gaps_below(row).has(column) { continue }

    // With 16 colors, the deck's usual yellow would be lost against a lit window.
    is_backlit = lit_pane is some(lit) and row < tower.height and Spot { column, row }.pane() == lit
    ink = if is_backlit { palette.backlit_deck } else { palette.deck }
    canvas.paint(column, row, if is_low { "▄" } else { "▀" }, ink)
  }
}

// The amount is written on the bucket, so a catch or a slop shows where the player is looking.
fn paint_bucket(edit canvas: Canvas, mouth: Mouth, face: Wall) {
  if face.is_bucket_full() {
    return canvas.paint(mouth.column - 2, mouth.row, "FULL!", palette.text, palette.alarm)
  }

  dirt = face.deposits.bucket
  canvas.paint(mouth.column - 2, mouth.row, `\___/`, palette.text, palette.bucket)
  if dirt > 0 {
    canvas.paint(mouth.column - 1, mouth.row, "{dirt}".pad_start(3, '~'), palette.drip)
  }
}

// Brackets show which pane a wipe would clean, since a tilted deck can straddle two floors.
fn paint_washer(edit canvas: Canvas, work: Shift) {
  corner = tower.corner(work.target())
  for row, (left, right) in [("┌", "┐"), ("└", "┘")] {
    canvas.paint(corner.column - 1, corner.row + row, left, palette.text)
    canvas.paint(corner.column + tower.pane_width, corner.row + row, right, palette.text)
  }

  hand = work.platform.hand()
  canvas.paint(hand.column, hand.row - 1, "☻", palette.skin, palette.overalls)
  canvas.paint(hand.column - 1, hand.row, `/#\`, palette.text, palette.overalls)
  if work.stroke > 0 {
    is_early = work.stroke > shift.ticks_per_wipe / 2
    canvas.paint(hand.column + if is_early { -1 } else { 1 }, hand.row - 1, "┳", palette.text)
  }
}

// Wisps cross the sky while a gust is rising, and the tower too once it blows.
fn paint_wind(edit canvas: Canvas, weather: Wind, now: Int) {
  (heading, is_blowing) = match weather {
    :calm => return
    :rising(heading) => (heading, false)
    :blowing(heading) => (heading, true)
  }

  drift = now * heading.push / if is_blowing { 1 } else { 2 }
  for row in canvas.top..min(canvas.top + canvas.rows, tower.height) {
    for column in canvas.left..canvas.left + canvas.columns {
      is_wisp = (column - drift + row * row * 7).floor_mod(41) < 3
      if is_wisp
          and (not 0 <= column < tower.width
            or is_blowing and not tower.is_ledge(row.floor_mod(tower.floor_height))) {
        canvas.paint(column, row, "~", palette.text)
      }
    }
  }

  arrows = if heading == :left { "◄◄◄" } else { "►►►" }
  banner = " {arrows} {if is_blowing { "GUST!" } else { "Gust coming" }} {arrows} "
  canvas.paint(
    (tower.width - banner.char_count()) / 2,
    canvas.top,
    banner,
    palette.text,
    palette.alarm,
  )
}

// The first row to show. There's more to see below the platform, where the drips go.
fn camera_top(deck: Platform, rows: Size) -> Int {
  wanted = deck.deck_at(tower.width / 2).0 - rows * 2 / 5
  min(max(wanted, top), bottom - rows)
}

pub fn paint(work: Shift, columns: Size, rows: Size) -> Canvas {
  var canvas =
    Canvas.new((tower.width - columns) / 2, camera_top(work.platform, rows), columns, rows)
  paint_city(edit canvas, tower.height, work.now)
  paint_roof(edit canvas)
  paint_face(edit canvas, work.tower, work.wall)
  paint_visitor(edit canvas, work)
  paint_puddle(edit canvas, work.wall.deposits.street, tower.height)
  paint_wind(edit canvas, work.wind(), work.now)
  paint_platform(edit canvas, work.tower, work.platform, work.visitor?.pane)
  paint_bucket(edit canvas, work.platform.mouth(), work.wall)
  paint_washer(edit canvas, work)
  for drip in work.wall.drips { paint_drip(edit canvas, drip, drip.spot.row) }
  canvas
}
