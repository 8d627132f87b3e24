// The final picture: the whole face at nine o'clock, with nothing in front of it.
import ./canvas { Canvas }
import ./palette
import ./scene
import ./shift
import ./tower
import ./wall { Deposits, Drip }

// The fewest rows that hold the roof, two for each floor, and the pavement.
pub const min_rows = 1 + tower.floors * tower.pane_height + 1

pub fn paint(deposits: Deposits, drips: [Drip], columns: Size, rows: Size) -> Canvas {
  // On a short screen, a ledge takes the lower half of its floor's second row of glass.
  is_squeezed = rows < scene.bottom - scene.top
  pitch = if is_squeezed { tower.pane_height } else { tower.floor_height }
  ground = tower.floors * pitch
  road_rows = if rows > min_rows { 1 } else { 0 }
  var canvas = Canvas.new((tower.width - columns) / 2, ground + 1 + road_rows - rows, columns, rows)
  scene.paint_city(edit canvas, ground, shift.deadline)
  scene.paint_roof(edit canvas)
  scene.paint_puddle(edit canvas, deposits.street, ground)
  for row in 0..ground {
    canvas.paint(0, row, " ".repeat(tower.width), palette.upright, palette.upright)
  }

  for id, glass in deposits.panes {
    scene.paint_pane(edit canvas, glass, tower.corner(id).column, id / tower.bays * pitch)
  }

  // A squeezed ledge has glass behind it, and with 16 colors its usual gray would be lost against
  // a dirty pane.
  ledge = (if is_squeezed { "▄" } else { "█" }).repeat(tower.width)
  for floor in 1..=tower.floors {
    canvas.paint(0, floor * pitch - 1, ledge, palette.pale_ledge)
  }

  // A drip that's still running is shown on its floor's ledge, where it can't hide a streak.
  for drip in drips {
    scene.paint_drip(edit canvas, drip, (drip.spot.row / tower.floor_height + 1) * pitch - 1)
  }

  canvas
}
