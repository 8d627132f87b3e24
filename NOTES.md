# Notes

## Rules that must always hold
1. Dirt is never made or lost, not even by filling or pouring the bucket. Every unit is on the glass, in the bucket or on the street.
2. A drip always takes the lowest open route, and never climbs.
3. A drip dirties each pane that it crosses, unless my bucket catches all of it first. Nothing else spoils a pane that I've finished.
4. Only panes that are clean at the deadline score, and nothing changes after it.
5. Each winch moves only its own end. The platform never leaves the tower or tips over, and the washer and the bucket never fall off it.
6. The final picture shows every streak that's on the glass at the deadline, and none that was wiped off.
7. The bucket never holds more than its size.
8. I can't play a day until I've passed the one before.
9. A saved best score never goes down or gets lost, even if the game is killed while saving, or two games are open. When I quit, each best score that I've earned is saved, or I'm told that it isn't.
10. A shift never ends by itself before nine while any pane is dirty. Finishing early always scores 70, and on a day that's saved at once, like any other score.
11. Once I've paused, no key that I work with starts the clock again.

## Other rules
These are the rules that neither SPEC.md nor README.md gives.

### Panes and drips
- Each pane starts with 2 to 4 units of grime. A wipe takes half a second, and removes up to 3 units of grime, or if there's none, 1 unit of runoff. A pane's streaks go with its last unit.
- One wipe that's asked for during another is made when that one ends. Wiping a clean pane does nothing.
- A wipe pushes any drip that's running over the pane down to the ledge, and moves no other.
- Gaps are over glass, never in an end bay, and never two in one bay. A single tower has two in each ledge.
- A drip that's as near to two open gaps goes left. If no gap is open, it stays where it is.
- A drip creeps two columns a second, and hangs at a gap for 3.5 seconds before it falls, at 0.3 seconds a row. Wind doesn't move it, and drips don't merge.
- A running drip counts as on the glass. The unit that it leaves on each pane is one of its own, and it ends when it has none left. One that's still on a ledge at the deadline spoils nothing.

### The bucket
- The bucket catches a hanging or falling drip within two columns of its middle, and up to two rows above its mouth, even through a ledge. It doesn't scoop drips that are creeping or waiting on a ledge.
- What doesn't fit in a day's bucket carries on from the same spot, with its wait unchanged. Of several drips in reach, the one that was let go first goes in first. A single tower's bucket never fills.
- The bucket slops up to 6 units, as a new drip, when it hits a stop at the speed that takes three rows of slope. A gust counts toward that slope.
- A slop or a pour starts in the bucket's column, on the ledge that's level with its mouth or up to two rows above it.
- A poured drip can't be caught even after a wipe has pushed it, but what it leaves on a pane is ordinary runoff. Pouring an empty bucket does nothing.

### Winches, gusts and windows
- A winch moves a third of a row in each twentieth of a second, and takes orders at most three rows ahead. If T or G can't turn both winches, it turns neither.
- A gust comes every 22 to 38 seconds, gives 3 seconds' warning and blows for 2.
- A window opens every 16 to 28 seconds, on the washer's floor or under any one of its gaps (the ground floor's have none). It gives 2 seconds' warning and stays open for 7. It doesn't stop the deck or the bucket, and it scores if it's clean. The washer can't slide onto it, even down a slope from the floor above, but a winch can take him to it and he can slide off it.

### The clock and the screen
- The clock stops during the briefing, while the terminal is too small, and in a pause, where the working keys do nothing. It slows with the game on a machine that can't keep up, but runs on while the terminal is frozen.
- Esc pauses however soon another key follows, so Alt and a letter count as Esc and then that letter. But Esc, then `[` or a capital O, then a third key, each within 50 ms, are read as one special key such as an arrow.
- Skipping to nine lets the drips run first. It never counts as finishing early, even if a wipe that was waiting cleans the last pane.
- A shift finishes early once all 70 panes are clean, before nine, and would still be at nine with no more keys, whatever gusts are to come. Until then a spotless tower shows its warning, paused or not, and that displaces nothing and shows at no other time. The result has the picture and the dirt as at nine, and the time at which the work ended, which isn't saved.
- No glyph in the scene or the final picture has its background's color, with 16 colors, 256 or true color.

### The week's record
- Each day is always the same tower.
- Skipping a day saves its score too. A shift that's quit or restarted records nothing, and a single tower reads and writes no record.
- A day's first score is a new best, even 0. A tie isn't, even a quicker 70, and nor is a score that another open game has already beaten. A game learns of the other's scores when it saves.
- An empty record is damaged, and so is one with a score that no game could have saved. A record that's damaged, unreadable or linked out of the usual folder is left alone, even if `--save` names the link. If it gets that way during a game, the save fails.
- The record's folder under the home folder is made at the first save, but a folder that `--save` names isn't. With no HOME and no `--save`, a week doesn't start, and the game exits with 1.
- A save waits up to 3 seconds for another game's, and then fails. A score that isn't saved still counts, and goes into the next save that works. Leaving by Ctrl-C or a signal such as SIGTERM makes the same last try as Q, but keeps its own exit code. With no failed save outstanding, leaving writes nothing.
- `--week` with `--tower`, or `--save` without `--week`, is bad usage, and exits with 2.
