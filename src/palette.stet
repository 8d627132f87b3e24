// The game's colors. Glyphs alone say all that a player needs, so it works without them too.
// A terminal with 16 colors rounds many of these to the same one, and palette.tests checks that no
// glyph is lost by that.
import extra/tui { Color }

pub const upright: Color = :rgb(36, 38, 46)
pub const ledge: Color = :rgb(128, 128, 138)
pub const pale_ledge: Color = :rgb(180, 180, 188)  // With 16 colors, `ledge` is `dirty_glass`.
pub const ledge_mark: Color = :rgb(44, 44, 48)
pub const glass: Color = :rgb(95, 175, 235)
pub const glint: Color = :rgb(235, 245, 255)
pub const smeared_glass: Color = :rgb(135, 165, 175)
pub const dirty_glass: Color = :rgb(85, 90, 85)
pub const grime: Color = :rgb(165, 135, 85)
pub const streak: Color = :rgb(44, 32, 24)
pub const runoff: Color = :rgb(70, 35, 5)
pub const rust: Color = :rgb(175, 80, 10)
pub const drip: Color = :rgb(255, 175, 0)
pub const poured: Color = :rgb(255, 135, 255)
pub const deck: Color = :rgb(255, 225, 60)
pub const backlit_deck: Color = :rgb(205, 165, 20)  // With 16 colors, `deck` is `office_light`.
pub const overalls: Color = :rgb(200, 30, 45)
pub const skin: Color = :rgb(255, 225, 190)
pub const bucket: Color = :rgb(0, 125, 85)
pub const alarm: Color = :rgb(235, 70, 60)
pub const skyline: Color = :rgb(38, 38, 62)
pub const lamp: Color = :rgb(215, 175, 95)
pub const office_light: Color = :rgb(255, 245, 175)
pub const visitor: Color = :rgb(44, 32, 24)
pub const pavement: Color = :rgb(88, 88, 92)
pub const road: Color = :rgb(38, 38, 40)
pub const text: Color = :rgb(238, 238, 238)

// The color that's `part` of `whole` steps from one color to another.
fn blend(from: (u8, u8, u8), to: (u8, u8, u8), part: Int, whole: Int) -> (u8, u8, u8) {
  require 0 <= part <= whole and whole > 0

  (
    between(from.0, to.0, part, whole),
    between(from.1, to.1, part, whole),
    between(from.2, to.2, part, whole),
  )
}

fn between(from: Int, to: Int, part: Int, whole: Int) -> u8 {
  u8(from + (to - from) * part / whole)
}

// `depth` goes from 0 overhead to 100 at the horizon, and `daylight` from 0 at dawn to 100.
pub fn sky(depth: Int, daylight: Int) -> Color {
  overhead = blend((15, 15, 105), (45, 105, 195), daylight, 100)
  horizon = blend((215, 95, 115), (250, 215, 165), daylight, 100)
  (red, green, blue) = blend(overhead, horizon, depth, 100)
  :rgb(red, green, blue)
}
