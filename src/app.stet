// The state of the interface. This module knows nothing about the screen.
import random
import ./tower { Tower }

// A tower's number is the seed of all that's random about it.
pub type App { pub readonly number: u32, pub readonly tower: Tower }

pub fn App.new(number: u32) -> App {
  var rng = random.new(number)
  App { number, tower: Tower.generate(edit rng) }
}
