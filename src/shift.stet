// One morning's work on one tower. It goes forward a tick at a time, and never reads a clock.
import random
import ./platform { Direction, Platform, Winches }
import ./tower { Tower }

pub const ticks_per_second = 20

// A tower's number is the seed of all that's random about it.
pub type Shift {
  pub readonly number: u32,
  pub readonly tower: Tower,
  pub readonly platform: Platform,
}

pub fn Shift.new(number: u32) -> Shift {
  var rng = random.new(number)
  Shift { number, tower: Tower.generate(edit rng), platform: Platform.new(tower.pane_height) }
}

pub fn Shift.crank(edit self, winches: Winches, direction: Direction) {
  @platform.crank(winches, direction)
}

pub fn Shift.tick(edit self) { @platform.tick() }
