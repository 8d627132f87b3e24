// All of the dirt, and the only code that moves it. The terms in its claims are in wall_spec.stet.
part wall_spec

import ./pane { Pane }
import ./platform { Mouth }
import ./route { Step }
import ./tower { PaneId, Spot, Tower }

const max_slop = 6

type Load = Size where it >= 1

// `age` is how many ticks the drip has been at this spot.
pub data Drip { spot: Spot, load: Load, age: Size = 0, is_poured: Bool = false }

// Dirt that has come to rest.
pub data Deposits { panes: List<Pane>, bucket: Size = 0, street: Size = 0 }
  where panes.size == tower.pane_count

// `drips` is in the order that they were let go. A bucket that has no size never fills.
pub type Wall {
  pub readonly deposits: Deposits,
  pub readonly drips: List<Drip> = [],
  pub readonly dirt_at_dawn: Size,
  pub readonly bucket_size: Size? = none,
}
  // **Dirt is never made or lost.**
  claim @deposits.total() + @drips.sum(drip => drip.load) == @dirt_at_dawn
  // **The bucket never holds more than its size.**
  claim if @bucket_size is some(size) { @deposits.bucket <= size }
  claim every method {
    @dirt_at_dawn == old @dirt_at_dawn and @bucket_size == old @bucket_size
  }

// `grime` has an amount for each pane.
pub fn Wall.new(grime: [Size], bucket_size: Size? = none) -> Wall {
  require grime.size == tower.pane_count

  panes = grime.map(amount => Pane.new(amount))
  Wall { deposits: Deposits { panes }, dirt_at_dawn: panes.sum(each => each.dirt()), bucket_size }
}

pub fn Wall.pane(self, id: PaneId) -> Pane { @deposits.panes[id] }

pub fn Wall.is_bucket_full(self) -> Bool { @bucket_size == some(@deposits.bucket) }

pub fn Wall.clean_panes(self) -> Int { @deposits.panes.count(each => each.is_clean()) }

pub fn Wall.is_spotless(self) -> Bool {
  claim result == every glass in @deposits.panes { glass.grime == 0 and glass.runoff == 0 }

  @clean_panes() == tower.pane_count
}

pub fn Wall.streaks(self) -> Int {
  @deposits.panes.sum(each => each.streaks.count(is_streaked => is_streaked))
}

// A drip that's still running counts as on the glass.
pub fn Wall.on_glass(self) -> Int {
  claim result + @deposits.bucket + @deposits.street == @dirt_at_dawn

  @deposits.panes.sum(each => each.dirt()) + @drips.sum(drip => drip.load)
}

// Wipes the pane that's in reach from this spot. What comes off lands on the ledge below, as a
// drip.
pub fn Wall.wipe(edit self, hand: Spot) {
  require hand.nearest_pane() is not none

  claim every id in 0..tower.pane_count {
    before = (old self).pane(id)
    if hand.nearest_pane() == some(id) {
      @pane(id).dirt() == before.dirt() - before.next_wipe()
        and @pane(id).grime == max(before.grime - pane.wipe_strength, 0)
        and (@pane(id).is_clean() or @pane(id).streaks == before.streaks)
    } else {
      @pane(id) == before
    }
  }

  claim @deposits.bucket == old @deposits.bucket and @deposits.street == old @deposits.street

  // It moves only the drips that are on the wiped pane.
  claim hand.nearest_pane() is some(wiped)
    and @drips
      == (old @drips).map(drip => drip_after_wipe(drip, hand))
        + released((old self).pane(wiped).next_wipe(), hand.on_ledge(), is_poured: false)

  id = hand.nearest_pane() else never
  load = @deposits.panes[id].wipe()

  // The squeegee pushes running drips off too, or one would finish crossing and leave no streak.
  for edit drip in @drips {
    if drip.spot.pane() == some(id) { drip = Drip { ..drip, spot: drip.spot.on_ledge(), age: 0 } }
  }

  if load > 0 { @drips.push(Drip { spot: hand.on_ledge(), load }) }
}

// Tips some of the bucket's dirt out, onto the ledge of this spot's floor.
pub fn Wall.slop(edit self, spot: Spot) {
  claim @deposits.bucket == max(old @deposits.bucket - max_slop, 0)
  claim @deposits.panes == old @deposits.panes and @deposits.street == old @deposits.street
  claim @drips
    == old @drips + released(min(old @deposits.bucket, max_slop), spot.on_ledge(), is_poured: false)

  load = Load.of(min(@deposits.bucket, max_slop)) else return
  @deposits.bucket -= load
  @drips.push(Drip { spot: spot.on_ledge(), load })
}

// Empties the bucket onto the ledge of this spot's floor, as one drip.
pub fn Wall.pour(edit self, spot: Spot) {
  claim @deposits.bucket == 0
  claim @deposits.panes == old @deposits.panes and @deposits.street == old @deposits.street
  claim @drips == old @drips + released(old @deposits.bucket, spot.on_ledge(), is_poured: true)

  load = Load.of(@deposits.bucket) else return
  @deposits.bucket = 0
  @drips.push(Drip { spot: spot.on_ledge(), load, is_poured: true })
}

// The bucket catches what it can, and then each drip that's left waits or moves on.
pub fn Wall.tick(edit self, shape: Tower, mouth: Mouth) {
  spec missed = (old self).past_bucket(shape, mouth)

  claim never panics

  // **Only drips spoil a pane,** and each one that runs onto it does.
  claim every id in 0..tower.pane_count {
    @pane(id).dirt()
      == (old self).pane(id).dirt() + missed.count(drip => runs_onto(id, drip, shape))
  }

  // What they leave is runoff, with a streak in each one's lane. No other streak comes or goes.
  claim every id in 0..tower.pane_count { @pane(id).grime == (old self).pane(id).grime }
  claim every id in 0..tower.pane_count {
    every lane in 0..tower.pane_width {
      @pane(id).streaks[lane]
        == ((old self).pane(id).streaks[lane]
          or missed.any(drip => runs_down(id, lane, drip, shape)))
    }
  }

  // The bucket gains all that's in its reach, or as much as fits, and nothing else.
  claim @deposits.bucket == (old self).filled(old @drips, shape, mouth)

  // The street gains only what falls through the lowest ledge.
  claim @deposits.street == old @deposits.street + missed.sum(drip => fallen_load(drip, shape))

  // **Each drip keeps to its route,** until it is caught, spent or on the street.
  claim @drips == missed.filter_map(drip => drip_after_tick(drip, shape))

  // No drip that's in the bucket's reach spoils a pane while there's room for it.
  claim every id in 0..tower.pane_count {
    if @pane(id).dirt() > (old self).pane(id).dirt() {
      any drip in old @drips {
        runs_onto(id, drip, shape) and (@is_bucket_full() or not is_in_reach(drip, shape, mouth))
      }
    }
  }

  // Whatever the route is, no drip climbs, jumps or grows.
  claim every drip in @drips {
    any before in old @drips { is_at_most_a_step_on(before, drip) }
  }

  @catch_drips(shape, mouth)
  spec settled = @deposits
  var running = List<Drip>()
  for at, drip in @drips {
    invariant @deposits.total() + running.sum(each => each.load)
      == settled.total() + @drips[..at].sum(each => each.load)

    // The prover can find this one itself, but only by a long search.
    invariant every id in 0..tower.pane_count {
      every lane in 0..tower.pane_width {
        @deposits.panes[id].streaks[lane]
          == (settled.panes[id].streaks[lane]
            or @drips[..at].any(each => runs_down(id, lane, each, shape)))
      }
    }

    if @deposits.run(drip, shape) is some(moved) { running.push(moved) }
  }

  @drips = running
}

// The bucket is five columns wide, and takes a drip that's hanging or falling up to two rows above
// its mouth. So on a level deck, it can serve the gaps of whichever floor the washer is at. A drip
// that was poured out of it is never in its reach.
fn can_catch(drip: Drip, shape: Tower, mouth: Mouth) -> Bool {
  claim result == is_in_reach(drip, shape, mouth)

  not drip.is_poured
    and route.step_from(shape, drip.spot) == :down
    and (drip.spot.column - mouth.column).abs() <= 2
    and 0 <= mouth.row - drip.spot.row <= 2
}

fn Wall.catch_drips(edit self, shape: Tower, mouth: Mouth) {
  claim never panics
  claim @deposits.bucket == (old self).filled(old @drips, shape, mouth)
  claim @drips == (old self).past_bucket(shape, mouth)
  claim @deposits.panes == old @deposits.panes and @deposits.street == old @deposits.street

  // What's left of a drip is where it was, and it's out of reach unless the bucket is full.
  claim every drip in @drips {
    any before in old @drips { is_rest_of(before, drip) }
  }

  claim @is_bucket_full() or every drip in @drips { not is_in_reach(drip, shape, mouth) }

  var missed = List<Drip>()
  for at, drip in @drips {
    invariant @deposits.panes == old @deposits.panes and @deposits.street == old @deposits.street
    invariant @deposits.bucket == (old self).filled(@drips[..at], shape, mouth)
    invariant @deposits.bucket + missed.sum(each => each.load)
      == old @deposits.bucket + @drips[..at].sum(each => each.load)
    invariant missed == (old self).uncaught(at, shape, mouth)
    invariant every rest in missed {
      any before in @drips { is_rest_of(before, rest) }
    }

    invariant @bucket_size == some(@deposits.bucket)
      or every rest in missed { not is_in_reach(rest, shape, mouth) }

    offered = if can_catch(drip, shape, mouth) { drip.load } else { 0 }
    caught = if @bucket_size is some(size) {
      min(offered, size - @deposits.bucket)
    } else {
      offered
    }

    @deposits.bucket += caught
    if Load.of(drip.load - caught) is some(load) { missed.push(Drip { ..drip, load }) }
  }

  @drips = missed
}

// How many ticks a drip stays at a spot. It creeps along a ledge, and swells at a gap before it
// falls, which gives the player time to answer.
table ticks_at_spot(is_ledge: Bool, step: Step) -> Size {
  false | _     => 6
  true  | :down => 70
  true  | _     => 10
}

fn is_due_to_move(drip: Drip, shape: Tower) -> Bool {
  claim result == has_waited(drip, shape)

  drip.age + 1 >= ticks_at_spot(tower.is_ledge(drip.spot.row), route.step_from(shape, drip.spot))
}

// Gives one drip its tick. Returns what's left of it, if any.
fn Deposits.run(edit self, drip: Drip, shape: Tower) -> Drip? {
  proved require @has_room_for(drip)

  claim never panics
  claim @total() + load_of(result) == old @total() + drip.load
  claim @bucket == old @bucket
  claim @street == old @street + fallen_load(drip, shape)
  claim result == drip_after_tick(drip, shape)
  claim if result is some(moved) {
    moved.spot == drip.spot or some(moved.spot) == route.next_spot(shape, drip.spot)
  }

  claim every id in 0..tower.pane_count {
    @panes[id].dirt() == (old @panes)[id].dirt() + if runs_onto(id, drip, shape) { 1 } else { 0 }
  }

  claim every id in 0..tower.pane_count { @panes[id].grime == (old @panes)[id].grime }
  claim every id in 0..tower.pane_count {
    every lane in 0..tower.pane_width {
      @panes[id].streaks[lane]
        == ((old @panes)[id].streaks[lane] or runs_down(id, lane, drip, shape))
    }
  }

  if is_due_to_move(drip, shape) {
    @advance(drip, shape)
  } else {
    Drip { ..drip, age: drip.age + 1 }
  }
}

// Moves a drip to its next spot. Returns what's left of it, if any.
fn Deposits.advance(edit self, drip: Drip, shape: Tower) -> Drip? {
  proved require @has_room_for(drip)

  claim never panics
  claim @total() + load_of(result) == old @total() + drip.load
  claim if result is some(moved) { some(moved.spot) == route.next_spot(shape, drip.spot) }

  // **It dirties each pane that it crosses,** by one unit as it gets there, and no other pane.
  claim every id in 0..tower.pane_count {
    if route.next_spot(shape, drip.spot) is some(next)
        and next.pane() == some(id)
        and drip.spot.pane() != some(id) {
      @panes[id].dirt() == (old @panes)[id].dirt() + 1 and @panes[id].streaks[next.lane()]
    } else {
      @panes[id] == (old @panes)[id]
    }
  }

  next = route.next_spot(shape, drip.spot) else {
    @street += drip.load
    return none
  }

  if tower.is_ledge(drip.spot.row) and next.pane() is some(id) {
    @panes[id].stain(next.lane())
    return Drip { ..drip, spot: next, load: try Load.of(drip.load - 1), age: 0 }
  }

  Drip { ..drip, spot: next, age: 0 }
}
