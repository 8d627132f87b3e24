// The state of the interface. This module knows nothing about the screen.
import ./shift { Shift }

pub data App { shift: Shift }

pub fn App.new(number: u32) -> App { App { shift: Shift.new(number) } }
