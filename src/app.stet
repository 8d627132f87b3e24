// The state of the interface. This module knows nothing about the screen.
import ./shift { Shift }

pub type Stage = briefing | working | paused | finished

pub type App { pub shift: Shift, has_begun: Bool = false, is_paused: Bool = false }

pub fn App.new(number: u32) -> App { App { shift: Shift.new(number) } }

pub fn App.stage(self) -> Stage {
  if @shift.is_over() { return :finished }
  if not @has_begun { return :briefing }
  if @is_paused { :paused } else { :working }
}

pub fn App.resume(edit self) { (@has_begun, @is_paused) = (true, false) }

pub fn App.pause(edit self) { @is_paused = true }

// Lets the rest of the morning go by with no more work. Drips still run, so stopping early can't
// save a pane that they'd have spoiled.
pub fn App.knock_off(edit self) {
  claim @shift.is_over()

  while not @shift.is_over() { @shift.tick() }
}

pub fn App.retry(edit self) { self = App.new(@shift.number) }

// The last tower is followed by the first.
pub fn App.next_tower(edit self) { self = App.new(@shift.number +% 1) }
