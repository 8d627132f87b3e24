# Notes

## Open questions
- Is it all right that two rare kinds of linked record miss the rule for links? The game may not look outside the record's folder, and the runtime prints its paragraph for programmers whenever it's asked to follow a link out. So the game goes by the names in the folder.
  - A link that leaves the folder and comes back by another link works only if the name that it ends in is also in the folder. Otherwise it's refused as if it led out, and `--save` with the real file works.
  - A link that does lead out, to a name that something else in the folder also has, gets the paragraph before its one line.

## Rules that must always hold
1. Dirt is never made or lost, not even by filling or pouring the bucket. Every unit is on the glass, in the bucket or on the street.
2. A drip always takes the lowest open route, and never climbs.
3. A drip dirties each pane that it crosses, unless my bucket catches all of it first. Nothing else spoils a pane that I've finished.
4. Only panes that are clean at the deadline score, and nothing changes after it.
5. Each winch moves only its own end. The platform never leaves the tower or tips over, and the washer and the bucket never fall off it.
6. The final picture shows every streak that's on the glass at the deadline.
7. The bucket never holds more than its size.
8. I can't play a day until I've passed the one before.
9. A saved best score never goes down or gets lost, even if the game is killed while saving, or two games are open.
10. A shift never ends by itself before nine while any pane is dirty.
11. Finishing early always scores 70, and on a day that's saved at once, like any other score.
12. When I quit, each best score that I've earned is saved, or I'm told that it isn't.
13. Once I've paused, no key that I work with starts the clock again.

## Other rules
- Each pane starts with 2 to 4 units of grime. A wipe takes half a second, and removes up to 3 units of grime, or if there's none, 1 unit of runoff. A pane's streaks go with its last unit.
- One wipe that's asked for during another is made when that one ends. Wiping a clean pane does nothing.
- A wipe pushes any drip that's running over the pane down to the ledge, and moves no other.
- The lowest open route is the one that gets lower soonest: straight down if that's open, or else along the ledge to its nearest open gap. A tie goes left. If no gap is open, a drip stays where it is.
- A running drip counts as on the glass. It leaves one of its own units on each pane that it crosses, and ends when it has none left.
- A drip creeps two columns a second, and hangs at a gap for 3.5 seconds before it falls, at 0.3 seconds a row. Wind doesn't move it, and drips don't merge.
- Gaps are over glass, never in an end bay, and never two in one bay. A single tower has two in each ledge, and a day has as many as its terms say.
- The bucket catches a hanging or falling drip within two columns of its middle, and up to two rows above its mouth, even through a ledge. It doesn't scoop drips that are creeping or waiting on a ledge.
- A day's bucket takes as much of a drip as fits, and the rest carries on from the same spot with its wait unchanged. Of several in reach, the one that was let go first goes in first. A single tower's bucket never fills.
- On a day, B pours the whole bucket out as one drip, which lands where a slop would. The bucket never catches that drip, even after a wipe has pushed it. What it leaves on a pane is ordinary runoff. Pouring an empty bucket does nothing.
- The bucket slops up to 6 units, as a new drip, when it hits a stop at the speed that takes three rows of slope. A gust counts toward that slope. The drip starts in the bucket's column, on the ledge that's level with its mouth or up to two rows above it.
- A winch takes orders at most three rows ahead. If T or G can't turn both winches, it turns neither.
- A gust comes every 22 to 38 seconds, gives 3 seconds' warning and blows for 2.
- A window opens every 16 to 28 seconds, on the washer's floor or under any one of its gaps (the ground floor's have none). It gives 2 seconds' warning and stays open for 7. It doesn't stop the deck or the bucket, and it scores if it's clean. The washer can't slide onto it, even down a slope from the floor above, but a winch can take him to it and he can slide off it.
- A drip that's still on a ledge at the deadline spoils nothing. Skipping to the deadline lets the drips run first.
- A shift finishes early once all 70 panes are clean and would be at nine with no more keys. A drip that the bucket will catch, or that won't reach a pane by nine, doesn't hold it up. A slop that a later gust would send over a pane does.
- While all 70 are clean and the shift goes on, paused or not, the sidebar warns "A drip or slop is coming". It does so at no other time, and displaces nothing.
- After an early finish, the picture and the amounts of dirt are those at nine, as after a skip. The time that's shown is the working clock's when the shift ended. It isn't saved, so a quicker 70 is a tie.
- A shift that's skipped to nine didn't finish early, even if a wipe that was waiting cleans the last pane. Nor did one whose last pane comes clean just as the clock reaches nine.
- No glyph in the scene or the final picture has its background's color, with 16 colors, 256 or true color.
- A streak that was wiped off isn't in the final picture.
- Esc pauses however soon another key follows. In the pause, Space, B and the winches' keys do nothing, and only P or Esc goes on.
- Alt and a letter count as Esc and then that letter, since a terminal sends the same bytes. Likewise Esc, then `[` or a capital O, then a third key, each within 50 ms, are read as one special key such as an arrow.
- The clock stops during the briefing, in a pause, and while the terminal is too small. On a machine that can't keep up, the clock slows with the game. It runs on while the terminal is frozen, as in a stalled SSH session.
- Each day is always the same tower. A scripted player can pass all five at four keys a second, and without pouring fails Thursday and Friday.
- A day's best score is saved as soon as a shift reaches nine, also by skipping or finishing early. A shift that's quit or restarted records nothing, and a single tower reads and writes no record.
- A day that's started by mistake is left by quitting, which records nothing.
- A day's first score is a new best, even 0. A tie isn't, and nor is a score that another open game has already beaten. A game learns of the other's scores when it saves.
- No record means a fresh week. One that can't be read or is damaged is named and left alone, and the game exits with 1. An empty file is damaged, and so is a score that no game could have saved.
- A record in the usual folder that's a symbolic link out of it is left alone, even if `--save` names the link. At the start, the game prints one line that says to give the real file to `--save`, and exits with 1. During a game, the save fails.
- While the latest save has failed, the result and the board say "Not saved", and why. The score still counts, and goes into the next save that works.
- Leaving then, by Q, Ctrl-C or a signal such as SIGTERM, tries the save once more. If that fails too, one line on standard error names the record and gives the reason, and Q exits with 1. Ctrl-C and signals keep their own exits. With no failed save outstanding, leaving writes nothing.
- The record's folder under the home folder is made at the first save, but a folder that `--save` names isn't. With no HOME and no `--save`, a week doesn't start, and the game exits with 1.
- A save waits up to 3 seconds for another game's, and then counts as failed.
- `--week` with `--tower`, or `--save` without `--week`, is bad usage, and exits with 2.
