// The dirt on one pane of glass.
import ./tower { Lane }

// The most dirt that one wipe takes off.
pub const wipe_strength = 3

// `grime` was there at dawn, and `runoff` was left by drips, in the lanes that `streaks` marks.
pub type Pane {
  pub readonly grime: Size,
  pub readonly runoff: Size = 0,
  pub readonly streaks: [Bool; tower.pane_width] = [false; tower.pane_width],
}
  // No runoff is invisible, and a clean pane has no streak.
  claim (@runoff > 0) == @streaks.has(true)

pub fn Pane.new(grime: Size) -> Pane {
  claim result.dirt() == grime

  Pane { grime }
}

pub fn Pane.dirt(self) -> Int { @grime + @runoff }

pub fn Pane.is_clean(self) -> Bool { @dirt() == 0 }

// Adds the unit that a drip leaves as it crosses.
pub fn Pane.stain(edit self, lane: Lane) {
  claim @dirt() == old @dirt() + 1
  claim every other in 0..tower.pane_width {
    @streaks[other] == (other == lane or (old @streaks)[other])
  }

  @runoff += 1
  @streaks[lane] = true
}

// Returns how much dirt came off. Streaks come off last, and all together.
pub fn Pane.wipe(edit self) -> Size {
  claim result == min(old @dirt(), wipe_strength)
  claim @dirt() == old @dirt() - result
  claim @is_clean() or @streaks == old @streaks

  from_grime = min(@grime, wipe_strength)
  from_runoff = min(@runoff, wipe_strength - from_grime)
  @grime -= from_grime
  @runoff -= from_runoff
  if @runoff == 0 { @streaks = [false; tower.pane_width] }
  from_grime + from_runoff
}

test "a streak lasts until its pane is clean" {
  var pane = Pane.new(3)
  pane.stain(1)
  expect pane.wipe() == 3 and pane.streaks == [false, true, false, false, false]
  expect pane.wipe() == 1 and pane == Pane.new(0)
  expect pane.wipe() == 0
}
