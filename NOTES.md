# Notes

## Open questions
- **What is the "lowest open route"?** SPEC.md gives ledges no heights. Here it's the route that gets lower soonest: straight down if that's open, or else along the ledge to its nearest open gap. A tie goes left.
- **Where is a running drip's dirt counted?** SPEC.md names three places. A drip is still on the face of the tower, so it counts as on the glass. It can't make dirt, so it leaves one of its own units on each pane that it crosses, and ends when it has none left.
- **May a slop land above the bucket?** SPEC.md has no slops. One lands on the ledge that the bucket is serving, which is level with its mouth or up to two rows above it. So dirt that was caught just under a ledge can be put back on it. A slop is a new drip, so this isn't taken as a drip that climbs.
- **May the bucket catch a drip through a ledge?** It reaches two rows above its mouth, whatever is between. So from just under a solid ledge, it takes a drip off the bottom of the pane above, before that drip has crept to a gap. Otherwise it would have to be under the gap.
- **Does "every streak" include those that were wiped off?** Here the final picture shows only the streaks that are on the glass at the deadline. Otherwise it would keep a record of each one, even on a pane that scores.

## Rules that must always hold
1. Dirt is never made or lost. Every unit is on the glass, in the bucket or on the street.
2. A drip always takes the lowest open route, and never climbs.
3. A drip dirties each pane that it crosses, unless my bucket catches it first. Nothing else spoils a pane that I've finished.
4. Only panes that are clean at the deadline score, and nothing changes after it.
5. Each winch moves only its own end. The platform never leaves the tower or tips over, and the washer and the bucket never fall off it.
6. The final picture shows every streak.

## Other rules
- Each pane starts with 2 to 4 units of grime. A wipe takes half a second, and removes up to 3 units of grime, or if there's none, 1 unit of runoff. A pane's streaks go with its last unit.
- One wipe that's asked for during another is made when that one ends. Wiping a clean pane does nothing.
- A wipe pushes any drip that's running over the pane down to the ledge, and moves no other.
- A drip creeps two columns a second, and hangs at a gap for 3.5 seconds before it falls, at 0.3 seconds a row. Wind doesn't move it, and drips don't merge.
- Every ledge has two gaps, both over glass and neither in an end bay.
- The bucket catches a hanging or falling drip within two columns of its middle, and up to two rows above its mouth. It never fills. It doesn't scoop drips that are creeping along a ledge.
- The bucket slops up to 6 units, as a new drip, when it hits a stop at the speed that takes three rows of slope. A gust counts toward that slope. The drip starts in the bucket's column.
- A winch takes orders at most three rows ahead. If T or G can't turn both winches, it turns neither.
- A gust comes every 22 to 38 seconds, gives 3 seconds' warning and blows for 2.
- A window opens every 16 to 28 seconds, on the washer's floor or under one of its gaps (the ground floor's have none). It gives 2 seconds' warning and stays open for 7. It doesn't stop the deck or the bucket, and it scores if it's clean. The washer can't slide onto it, even down a slope from the floor above, but a winch can take him to it and he can slide off it.
- A drip that's still on a ledge at the deadline spoils nothing. Skipping to the deadline lets the drips run first.
- The clock stops during the briefing, in a pause, and while the terminal is too small. On a machine that can't keep up, the clock slows with the game.
- Nothing is saved.
