// The dirt on one pane of glass.
import ./tower { Lane }

// The most grime that one wipe takes off.
pub const wipe_strength = 3

// `grime` was there at dawn, and `runoff` was left by drips, in the lanes that `streaks` marks.
pub type Pane {
  pub readonly grime: Size,
  pub readonly runoff: Size = 0,
  pub readonly streaks: [Bool; tower.pane_width] = [false; tower.pane_width],
}
  // No runoff is invisible, and a clean pane has no streak.
  claim (@runoff > 0) == @streaks.has(true)

pub fn Pane.new(grime: Size) -> Pane {
  claim result.dirt() == grime

  Pane { grime }
}

pub fn Pane.dirt(self) -> Int { @grime + @runoff }

pub fn Pane.is_clean(self) -> Bool { @dirt() == 0 }

// Adds the unit that a drip leaves as it crosses.
pub fn Pane.stain(edit self, lane: Lane) {
  claim @dirt() == old @dirt() + 1 and @grime == old @grime
  claim every other in 0..tower.pane_width {
    @streaks[other] == (other == lane or (old @streaks)[other])
  }

  @runoff += 1
  @streaks[lane] = true
}

// How much the next wipe takes off. Runoff comes off after the grime, and only a unit at a time.
// Were it as easy as grime, chasing it down the tower would be quicker than catching it.
pub fn Pane.next_wipe(self) -> Size {
  claim result <= @dirt() and (result == 0) == @is_clean()

  if @grime > 0 { min(@grime, wipe_strength) } else { min(@runoff, 1) }
}

pub fn Pane.wipes_needed(self) -> Int { @grime.ceil_div(wipe_strength) + @runoff }

// Returns how much dirt came off. The streaks go with the last of it.
pub fn Pane.wipe(edit self) -> Size {
  claim result == (old self).next_wipe()
  claim @wipes_needed() == max((old self).wipes_needed() - 1, 0)
  claim @dirt() == old @dirt() - result
  claim @is_clean() or @streaks == old @streaks

  removed = @next_wipe()
  if @grime > 0 { @grime -= removed } else { @runoff -= removed }
  if @runoff == 0 { @streaks = [false; tower.pane_width] }
  removed
}

test "runoff comes off a unit at a time, and its streak lasts until the pane is clean" {
  var pane = Pane.new(4)
  for _ in 0..2 { pane.stain(1) }
  expect pane.wipes_needed() == 4
  for removed in [3, 1, 1] {
    expect pane.wipe() == removed and pane.streaks == [false, true, false, false, false]
  }

  expect pane.wipe() == 1 and pane == Pane.new(0)
  expect pane.wipe() == 0
}
