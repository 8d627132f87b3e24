// All of the dirt, and the only code that moves it.
import ./pane { Pane }
import ./platform { Mouth }
import ./route { Step }
import ./tower { PaneId, Spot, Tower }

const max_slop = 6

type Load = Size where it >= 1

// `age` is how many ticks the drip has been at this spot.
pub data Drip { spot: Spot, load: Load, age: Size = 0, is_poured: Bool = false }

// Dirt that has come to rest.
pub data Deposits { panes: List<Pane>, bucket: Size = 0, street: Size = 0 }
  where panes.size == tower.pane_count

// `drips` is in the order that they were let go. A bucket that has no size never fills.
pub type Wall {
  pub readonly deposits: Deposits,
  pub readonly drips: List<Drip> = [],
  pub readonly dirt_at_dawn: Size,
  pub readonly bucket_size: Size? = none,
}
  // **Dirt is never made or lost.**
  claim @deposits.total() + @drips.sum(drip => drip.load) == @dirt_at_dawn
  // **The bucket never holds more than its size.**
  claim if @bucket_size is some(size) { @deposits.bucket <= size }
  claim every method {
    @dirt_at_dawn == old @dirt_at_dawn and @bucket_size == old @bucket_size
  }

spec fn Deposits.total(self) -> Int {
  @panes.sum(each => each.grime + each.runoff) + @bucket + @street
}

// No amount can overflow, since all the dirt together fits in a Size.
spec fn Deposits.has_room_for(self, drip: Drip) -> Bool { @total() + drip.load <= 1 << 56 }

spec fn load_of(drip: Drip?) -> Int {
  if drip is some(running) { running.load } else { 0 }
}

// `grime` has an amount for each pane.
pub fn Wall.new(grime: [Size], bucket_size: Size? = none) -> Wall {
  require grime.size == tower.pane_count

  panes = grime.map(amount => Pane.new(amount))
  Wall { deposits: Deposits { panes }, dirt_at_dawn: panes.sum(each => each.dirt()), bucket_size }
}

pub fn Wall.pane(self, id: PaneId) -> Pane { @deposits.panes[id] }

pub fn Wall.is_bucket_full(self) -> Bool { @bucket_size == some(@deposits.bucket) }

pub fn Wall.clean_panes(self) -> Int { @deposits.panes.count(each => each.is_clean()) }

pub fn Wall.is_spotless(self) -> Bool {
  claim result == every glass in @deposits.panes { glass.grime == 0 and glass.runoff == 0 }

  @clean_panes() == tower.pane_count
}

pub fn Wall.streaks(self) -> Int {
  @deposits.panes.sum(each => each.streaks.count(is_streaked => is_streaked))
}

// A drip that's still running counts as on the glass.
pub fn Wall.on_glass(self) -> Int {
  claim result + @deposits.bucket + @deposits.street == @dirt_at_dawn

  @deposits.panes.sum(each => each.dirt()) + @drips.sum(drip => drip.load)
}

// What a wipe from this spot does to a drip that's running.
spec fn after_wipe(drip: Drip, hand: Spot) -> Drip {
  is_pushed = drip.spot.pane() is not none and drip.spot.pane() == hand.nearest_pane()
  if is_pushed { Drip { ..drip, spot: drip.spot.on_ledge(), age: 0 } } else { drip }
}

// The drip that this much dirt makes at a spot, unless there's none.
spec fn released(load: Size, spot: Spot, is_poured: Bool) -> [Drip] {
  if load == 0 { [] } else { [Drip { spot, load, is_poured }] }
}

// Wipes the pane that's in reach from this spot. What comes off lands on the ledge below, as a
// drip.
pub fn Wall.wipe(edit self, hand: Spot) {
  require hand.nearest_pane() is not none

  claim every id in 0..tower.pane_count {
    before = (old self).pane(id)
    if hand.nearest_pane() == some(id) {
      @pane(id).dirt() == before.dirt() - before.next_wipe()
        and @pane(id).grime == max(before.grime - pane.wipe_strength, 0)
        and (@pane(id).is_clean() or @pane(id).streaks == before.streaks)
    } else {
      @pane(id) == before
    }
  }

  claim @deposits.bucket == old @deposits.bucket and @deposits.street == old @deposits.street

  // It moves only the drips that are on the wiped pane.
  claim hand.nearest_pane() is some(wiped)
    and @drips
      == (old @drips).map(drip => after_wipe(drip, hand))
        + released((old self).pane(wiped).next_wipe(), hand.on_ledge(), is_poured: false)

  id = hand.nearest_pane() else never
  load = @deposits.panes[id].wipe()

  // The squeegee pushes running drips off too, or one would finish crossing and leave no streak.
  for edit drip in @drips {
    if drip.spot.pane() == some(id) { drip = Drip { ..drip, spot: drip.spot.on_ledge(), age: 0 } }
  }

  if load > 0 { @drips.push(Drip { spot: hand.on_ledge(), load }) }
}

// How many ticks a drip stays at a spot. It creeps along a ledge, and swells at a gap before it
// falls, which gives the player time to answer.
table ticks_at_spot(is_ledge: Bool, step: Step) -> Size {
  false | _     => 6
  true  | :down => 70
  true  | _     => 10
}

// Moves a drip to its next spot. Returns what's left of it, if any.
fn Deposits.advance(edit self, drip: Drip, shape: Tower) -> Drip? {
  proved require @has_room_for(drip)

  claim never panics
  claim @total() + load_of(result) == old @total() + drip.load
  claim if result is some(moved) { some(moved.spot) == route.next_spot(shape, drip.spot) }

  // **It dirties each pane that it crosses,** by one unit as it gets there, and no other pane.
  claim every id in 0..tower.pane_count {
    if route.next_spot(shape, drip.spot) is some(next)
        and next.pane() == some(id)
        and drip.spot.pane() != some(id) {
      @panes[id].dirt() == (old @panes)[id].dirt() + 1 and @panes[id].streaks[next.lane()]
    } else {
      @panes[id] == (old @panes)[id]
    }
  }

  next = route.next_spot(shape, drip.spot) else {
    @street += drip.load
    return none
  }

  if tower.is_ledge(drip.spot.row) and next.pane() is some(id) {
    @panes[id].stain(next.lane())
    return Drip { ..drip, spot: next, load: try Load.of(drip.load - 1), age: 0 }
  }

  Drip { ..drip, spot: next, age: 0 }
}

// The bucket is five columns wide, and takes a drip that's hanging or falling up to two rows above
// its mouth. So on a level deck, it can serve the gaps of whichever floor the washer is at. A drip
// that was poured out of it is never in its reach.
pub spec fn is_in_reach(drip: Drip, shape: Tower, mouth: Mouth) -> Bool {
  Spot { column, row } = drip.spot
  is_creeping = tower.is_ledge(row) and not shape.open_gaps(row).has(column)
  not is_creeping
    and not drip.is_poured
    and mouth.column - 2 <= column <= mouth.column + 2
    and mouth.row - 2 <= row <= mouth.row
}

fn can_catch(drip: Drip, shape: Tower, mouth: Mouth) -> Bool {
  claim result == is_in_reach(drip, shape, mouth)

  not drip.is_poured
    and route.step_from(shape, drip.spot) == :down
    and (drip.spot.column - mouth.column).abs() <= 2
    and 0 <= mouth.row - drip.spot.row <= 2
}

spec fn load_in_reach(drips: [Drip], shape: Tower, mouth: Mouth) -> Int {
  drips.sum(drip => if is_in_reach(drip, shape, mouth) { drip.load } else { 0 })
}

// What the bucket holds once it has been offered these drips.
spec fn Wall.filled(self, drips: [Drip], shape: Tower, mouth: Mouth) -> Int {
  offered = @deposits.bucket + load_in_reach(drips, shape, mouth)
  if @bucket_size is some(size) { min(offered, size) } else { offered }
}

// What the bucket leaves of the oldest `count` drips. Each gets the room that those before it have
// left, and what doesn't fit is the same drip with a smaller load.
spec fn Wall.uncaught(self, count: Int, shape: Tower, mouth: Mouth) -> [Drip] {
  decreases count

  if not 1 <= count <= @drips.size { return [] }
  (older, drip) = (@uncaught(count - 1, shape, mouth), @drips[count - 1])
  caught = @filled(@drips[..count], shape, mouth) - @filled(@drips[..count - 1], shape, mouth)
  if 0 <= caught < drip.load { older + [Drip { ..drip, load: drip.load - caught }] } else { older }
}

// The drips that get past the bucket in the coming tick.
spec fn Wall.past_bucket(self, shape: Tower, mouth: Mouth) -> [Drip] {
  @uncaught(@drips.size, shape, mouth)
}

spec fn is_rest_of(before: Drip, rest: Drip) -> Bool {
  rest == Drip { ..before, load: rest.load } and rest.load <= before.load
}

fn Wall.catch_drips(edit self, shape: Tower, mouth: Mouth) {
  claim never panics
  claim @deposits.bucket == (old self).filled(old @drips, shape, mouth)
  claim @drips == (old self).past_bucket(shape, mouth)
  claim @deposits.panes == old @deposits.panes and @deposits.street == old @deposits.street

  // What's left of a drip is where it was, and it's out of reach unless the bucket is full.
  claim every drip in @drips {
    any before in old @drips { is_rest_of(before, drip) }
  }

  claim @is_bucket_full() or every drip in @drips { not is_in_reach(drip, shape, mouth) }

  var missed = List<Drip>()
  for at, drip in @drips {
    invariant @deposits.panes == old @deposits.panes and @deposits.street == old @deposits.street
    invariant @deposits.bucket == (old self).filled(@drips[..at], shape, mouth)
    invariant @deposits.bucket + missed.sum(each => each.load)
      == old @deposits.bucket + @drips[..at].sum(each => each.load)
    invariant missed == (old self).uncaught(at, shape, mouth)
    invariant every rest in missed {
      any before in @drips { is_rest_of(before, rest) }
    }

    invariant @bucket_size == some(@deposits.bucket)
      or every rest in missed { not is_in_reach(rest, shape, mouth) }

    offered = if can_catch(drip, shape, mouth) { drip.load } else { 0 }
    caught = if @bucket_size is some(size) {
      min(offered, size - @deposits.bucket)
    } else {
      offered
    }

    @deposits.bucket += caught
    if Load.of(drip.load - caught) is some(load) { missed.push(Drip { ..drip, load }) }
  }

  @drips = missed
}

spec fn has_waited(drip: Drip, shape: Tower) -> Bool {
  drip.age >= ticks_at_spot(tower.is_ledge(drip.spot.row), route.step_from(shape, drip.spot)) - 1
}

fn is_due_to_move(drip: Drip, shape: Tower) -> Bool {
  claim result == has_waited(drip, shape)

  drip.age + 1 >= ticks_at_spot(tower.is_ledge(drip.spot.row), route.step_from(shape, drip.spot))
}

// What's left of a drip after the coming tick, once it's past the bucket. It pays a unit for each
// pane that it runs onto.
spec fn after_tick(drip: Drip, shape: Tower) -> Drip? {
  if not has_waited(drip, shape) { return Drip { ..drip, age: drip.age + 1 } }
  next = try route.next_spot(shape, drip.spot)
  if next.pane() is none or next.pane() == drip.spot.pane() {
    return Drip { ..drip, spot: next, age: 0 }
  }

  if drip.load == 1 { none } else { Drip { ..drip, spot: next, load: drip.load - 1, age: 0 } }
}

// What a drip puts on the street in the coming tick. The only way there is an open gap in the
// ground floor's ledge.
spec fn fallen_load(drip: Drip, shape: Tower) -> Int {
  is_at_last_gap =
    drip.spot.row == tower.height - 1 and shape.gaps[tower.floors - 1].has(drip.spot.column)
  if is_at_last_gap and has_waited(drip, shape) { drip.load } else { 0 }
}

// Whether the drip runs onto this pane in the coming tick, if it gets past the bucket.
pub spec fn runs_onto(id: Int, drip: Drip, shape: Tower) -> Bool {
  has_waited(drip, shape)
    and route.next_spot(shape, drip.spot) is some(next)
    and next.pane() is some(entered)
    and entered == id
    and drip.spot.pane() != some(entered)
}

// Whether it does so in this lane, which is the one under the gap that it falls through.
spec fn runs_down(id: PaneId, lane: Int, drip: Drip, shape: Tower) -> Bool {
  runs_onto(id, drip, shape) and drip.spot.column == tower.corner(id).column + lane
}

fn Deposits.run(edit self, drip: Drip, shape: Tower) -> Drip? {
  proved require @has_room_for(drip)

  claim never panics
  claim @total() + load_of(result) == old @total() + drip.load
  claim @bucket == old @bucket
  claim @street == old @street + fallen_load(drip, shape)
  claim result == after_tick(drip, shape)
  claim if result is some(moved) {
    moved.spot == drip.spot or some(moved.spot) == route.next_spot(shape, drip.spot)
  }

  claim every id in 0..tower.pane_count {
    @panes[id].dirt() == (old @panes)[id].dirt() + if runs_onto(id, drip, shape) { 1 } else { 0 }
  }

  claim every id in 0..tower.pane_count { @panes[id].grime == (old @panes)[id].grime }
  claim every id in 0..tower.pane_count {
    every lane in 0..tower.pane_width {
      @panes[id].streaks[lane]
        == ((old @panes)[id].streaks[lane] or runs_down(id, lane, drip, shape))
    }
  }

  if is_due_to_move(drip, shape) {
    @advance(drip, shape)
  } else {
    Drip { ..drip, age: drip.age + 1 }
  }
}

pub spec fn is_at_most_a_step_on(before: Drip, after: Drip) -> Bool {
  fall = after.spot.row - before.spot.row
  fall >= 0
    and fall + (after.spot.column - before.spot.column).abs() <= 1
    and after.load <= before.load
}

pub fn Wall.tick(edit self, shape: Tower, mouth: Mouth) {
  spec missed = (old self).past_bucket(shape, mouth)

  claim never panics

  // **Only drips spoil a pane,** and each one that runs onto it does.
  claim every id in 0..tower.pane_count {
    @pane(id).dirt()
      == (old self).pane(id).dirt() + missed.count(drip => runs_onto(id, drip, shape))
  }

  // What they leave is runoff, with a streak in each one's lane. No other streak comes or goes.
  claim every id in 0..tower.pane_count { @pane(id).grime == (old self).pane(id).grime }
  claim every id in 0..tower.pane_count {
    every lane in 0..tower.pane_width {
      @pane(id).streaks[lane]
        == ((old self).pane(id).streaks[lane]
          or missed.any(drip => runs_down(id, lane, drip, shape)))
    }
  }

  // The bucket gains all that's in its reach, or as much as fits, and nothing else.
  claim @deposits.bucket == (old self).filled(old @drips, shape, mouth)

  // The street gains only what falls through the lowest ledge.
  claim @deposits.street == old @deposits.street + missed.sum(drip => fallen_load(drip, shape))

  // **Each drip keeps to its route,** until it is caught, spent or on the street.
  claim @drips == missed.filter_map(drip => after_tick(drip, shape))

  // No drip that's in the bucket's reach spoils a pane while there's room for it.
  claim every id in 0..tower.pane_count {
    if @pane(id).dirt() > (old self).pane(id).dirt() {
      any drip in old @drips {
        runs_onto(id, drip, shape) and (@is_bucket_full() or not is_in_reach(drip, shape, mouth))
      }
    }
  }

  // Whatever the route is, no drip climbs, jumps or grows.
  claim every drip in @drips {
    any before in old @drips { is_at_most_a_step_on(before, drip) }
  }

  @catch_drips(shape, mouth)
  spec settled = @deposits
  var running = List<Drip>()
  for at, drip in @drips {
    invariant @deposits.total() + running.sum(each => each.load)
      == settled.total() + @drips[..at].sum(each => each.load)

    // The prover can find this one itself, but only by a long search.
    invariant every id in 0..tower.pane_count {
      every lane in 0..tower.pane_width {
        @deposits.panes[id].streaks[lane]
          == (settled.panes[id].streaks[lane]
            or @drips[..at].any(each => runs_down(id, lane, each, shape)))
      }
    }

    if @deposits.run(drip, shape) is some(moved) { running.push(moved) }
  }

  @drips = running
}

// Tips some of the bucket's dirt out, onto the ledge of this spot's floor.
pub fn Wall.slop(edit self, spot: Spot) {
  claim @deposits.bucket == max(old @deposits.bucket - max_slop, 0)
  claim @deposits.panes == old @deposits.panes and @deposits.street == old @deposits.street
  claim @drips
    == old @drips + released(min(old @deposits.bucket, max_slop), spot.on_ledge(), is_poured: false)

  load = Load.of(min(@deposits.bucket, max_slop)) else return
  @deposits.bucket -= load
  @drips.push(Drip { spot: spot.on_ledge(), load })
}

// Empties the bucket onto the ledge of this spot's floor, as one drip.
pub fn Wall.pour(edit self, spot: Spot) {
  claim @deposits.bucket == 0
  claim @deposits.panes == old @deposits.panes and @deposits.street == old @deposits.street
  claim @drips == old @drips + released(old @deposits.bucket, spot.on_ledge(), is_poured: true)

  load = Load.of(@deposits.bucket) else return
  @deposits.bucket = 0
  @drips.push(Drip { spot: spot.on_ledge(), load, is_poured: true })
}
