// The terms that wall.stet's claims are written in. They describe the rules a second time, so that
// a slip in the code shows. Don't merge one with the code that it checks, however alike they look.
part of wall

// ---- Amounts

spec fn Deposits.total(self) -> Int {
  @panes.sum(each => each.grime + each.runoff) + @bucket + @street
}

// No amount can overflow, since all the dirt together fits in a Size.
spec fn Deposits.has_room_for(self, drip: Drip) -> Bool { @total() + drip.load <= 1 << 56 }

spec fn load_of(drip: Drip?) -> Int {
  if drip is some(running) { running.load } else { 0 }
}

// ---- Wiping, slopping and pouring

// What a wipe from this spot does to a drip that's running.
spec fn drip_after_wipe(drip: Drip, hand: Spot) -> Drip {
  is_pushed = drip.spot.pane() is not none and drip.spot.pane() == hand.nearest_pane()
  if is_pushed { Drip { ..drip, spot: drip.spot.on_ledge(), age: 0 } } else { drip }
}

// The drip that this much dirt makes at a spot, unless there's none.
spec fn released(load: Size, spot: Spot, is_poured: Bool) -> [Drip] {
  if load == 0 { [] } else { [Drip { spot, load, is_poured }] }
}

// ---- Catching

// Whether the bucket takes this drip, if it has room.
pub spec fn is_in_reach(drip: Drip, shape: Tower, mouth: Mouth) -> Bool {
  Spot { column, row } = drip.spot
  is_creeping = tower.is_ledge(row) and not shape.open_gaps(row).has(column)
  not is_creeping
    and not drip.is_poured
    and mouth.column - 2 <= column <= mouth.column + 2
    and mouth.row - 2 <= row <= mouth.row
}

spec fn load_in_reach(drips: [Drip], shape: Tower, mouth: Mouth) -> Int {
  drips.sum(drip => if is_in_reach(drip, shape, mouth) { drip.load } else { 0 })
}

// What the bucket holds once it has been offered these drips.
spec fn Wall.filled(self, drips: [Drip], shape: Tower, mouth: Mouth) -> Int {
  offered = @deposits.bucket + load_in_reach(drips, shape, mouth)
  if @bucket_size is some(size) { min(offered, size) } else { offered }
}

// What the bucket leaves of the oldest `count` drips. Each gets the room that those before it have
// left, and what doesn't fit is the same drip with a smaller load.
spec fn Wall.uncaught(self, count: Int, shape: Tower, mouth: Mouth) -> [Drip] {
  decreases count

  if not 1 <= count <= @drips.size { return [] }
  (older, drip) = (@uncaught(count - 1, shape, mouth), @drips[count - 1])
  caught = @filled(@drips[..count], shape, mouth) - @filled(@drips[..count - 1], shape, mouth)
  if 0 <= caught < drip.load { older + [Drip { ..drip, load: drip.load - caught }] } else { older }
}

// The drips that get past the bucket in the coming tick.
spec fn Wall.past_bucket(self, shape: Tower, mouth: Mouth) -> [Drip] {
  @uncaught(@drips.size, shape, mouth)
}

spec fn is_rest_of(before: Drip, rest: Drip) -> Bool {
  rest == Drip { ..before, load: rest.load } and rest.load <= before.load
}

// ---- Running

spec fn has_waited(drip: Drip, shape: Tower) -> Bool {
  drip.age >= ticks_at_spot(tower.is_ledge(drip.spot.row), route.step_from(shape, drip.spot)) - 1
}

// What's left of a drip after the coming tick, once it's past the bucket. It pays a unit for each
// pane that it runs onto.
spec fn drip_after_tick(drip: Drip, shape: Tower) -> Drip? {
  if not has_waited(drip, shape) { return Drip { ..drip, age: drip.age + 1 } }
  next = try route.next_spot(shape, drip.spot)
  if next.pane() is none or next.pane() == drip.spot.pane() {
    return Drip { ..drip, spot: next, age: 0 }
  }

  if drip.load == 1 { none } else { Drip { ..drip, spot: next, load: drip.load - 1, age: 0 } }
}

// What a drip puts on the street in the coming tick. The only way there is an open gap in the
// ground floor's ledge.
spec fn fallen_load(drip: Drip, shape: Tower) -> Int {
  is_at_last_gap =
    drip.spot.row == tower.height - 1 and shape.gaps[tower.floors - 1].has(drip.spot.column)
  if is_at_last_gap and has_waited(drip, shape) { drip.load } else { 0 }
}

// Whether the drip runs onto this pane in the coming tick, if it gets past the bucket.
pub spec fn runs_onto(id: Int, drip: Drip, shape: Tower) -> Bool {
  has_waited(drip, shape)
    and route.next_spot(shape, drip.spot) is some(next)
    and next.pane() is some(entered)
    and entered == id
    and drip.spot.pane() != some(entered)
}

// Whether it does so in this lane, which is the one under the gap that it falls through.
spec fn runs_down(id: PaneId, lane: Int, drip: Drip, shape: Tower) -> Bool {
  runs_onto(id, drip, shape) and drip.spot.column == tower.corner(id).column + lane
}

pub spec fn is_at_most_a_step_on(before: Drip, after: Drip) -> Bool {
  fall = after.spot.row - before.spot.row
  fall >= 0
    and fall + (after.spot.column - before.spot.column).abs() <= 1
    and after.load <= before.load
}
