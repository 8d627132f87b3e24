# Drips on the Tower

A terminal game. You have four minutes to wash one side of a tower from a hanging platform, and your only way to get about is to tilt it. Every wipe lets go a drip, which creeps along the ledge to a gap and streaks the panes below, unless your bucket is there. Each of the 70 panes that's clean when the offices open is a point.

    stet build
    tmp/main              # a random tower
    tmp/main --tower 7    # the same gaps, dirt and gusts each time
    tmp/main --week       # five harder and harder mornings

It needs a UTF-8 terminal of at least 72 by 22.

| Key | What it does |
|-|-|
| W, S | Raise or lower the left end by a row |
| I, K, or Up, Down | Raise or lower the right end |
| T, G | Turn both winches at once |
| Space | Wipe the pane that's in brackets |
| B | Pour the bucket out, in a week only |
| P, Q or Esc | Pause. From there, P or Esc goes on, F skips to the deadline, R starts again and Q quits |

A tilt of one row rolls the bucket alone, and two slide you as well. Three is faster, but the bucket slops when it hits the end. A gust pushes like two rows of tilt. An open window can't be wiped or slid past, and it plugs the gap above it, so drips take another, or wait if there's none.

To begin, press W and K, and tap Space as you slide. When drips gather at a gap `▽`, ease off to one row and roll the bucket under it.

A spotless tower ends the shift. Once all 70 panes are clean you go straight to the final picture, which says when you finished and how many seconds you had to spare. That's only for show, and isn't saved. If a drip, or a slop from a tilted deck, would still spoil a pane before nine, the sidebar warns "A drip or slop is coming", and the shift goes on until you've dealt with it.

## The week
`--week` opens a board of five days. Keys 1 to 5 start one, and passing a day opens the next. Beside a day's final picture, R plays it again and N goes back to the board.

| Day | Gaps in each ledge | Bucket holds | Score to pass |
|-|-|-|-|
| Monday | 1 | 60 | 40 |
| Tuesday | 2 | 50 | 50 |
| Wednesday | 2 | 40 | 56 |
| Thursday | 3 | 30 | 60 |
| Friday | 3 | 20 | 63 |

In a week the bucket fills, and then it reads `FULL!` and catches nothing. B pours it out as one drip `◆`, which streaks a pane on each floor below for as long as it lasts, and can't be caught.

Each day's best score is saved as soon as the shift ends, in `~/.local/share/drips/week.json`, or in FILE with `--week --save FILE`. Delete that file for a fresh week. If it's damaged or can't be read, the game names it and exits with 1.

The usual record can't be a symbolic link that leads out of its folder: the game says so and exits with 1. To keep it somewhere else, such as a synced folder, give the real file to `--save`, or make the whole `drips` folder the link. The game can't look outside that folder, so it misjudges two rare kinds of link. One that leaves and comes back by a second link is refused, unless it ends in a name that the folder has. One that leads out to a name that the folder also has gets a long message before the usual line.

If a save fails, the result and the board say "Not saved" until one works. Leaving tries once more, and if that fails too, the game says so on standard error, and Q exits with 1.

## What's proved
These hold for every wipe, pour and winch order in a shift, and for every tick, which is a twentieth of a second. None of those can panic, though that isn't proved of the save at the end of a day.

- Dirt is never made or lost: the amounts on the glass, in the bucket and on the street always add up to what was there at dawn.
- Each drip, when its wait at a spot is up, moves one spot: straight down if that's open, and otherwise toward its ledge's nearest open gap. If there's no open gap, it stays. It never climbs, or goes through a ledge into an open window. Only a wipe of the pane that it's on moves it faster, down to that pane's ledge. How long it waits, and which window is open, are only tested.
- Dirt reaches the street only in a drip that falls through a gap in the lowest ledge.
- A pane gains one unit from each drip that runs onto it, and a streak in that drip's lane. It gains dirt or streaks in no other way.
- A pane loses dirt only to a wipe, when the washer is at it and it isn't open. What comes off is a drip on its ledge, and its streaks stay until it's clean. How much a wipe takes off, how long it lasts, and that a second one is kept waiting, are only tested.
- The bucket never holds more than its size. It catches as much as fits of each drip that's hanging or falling within two columns of its middle, from the row of its mouth to two rows above, and the oldest goes in first. The rest of a drip carries on with its wait unchanged. It catches no other drip, and never a poured one.
- The bucket loses dirt only when it slams into a stop or is poured. Either makes one drip in the bucket's column, on the ledge that's within its reach. A pour empties it, and does nothing on a single tower. How hard a slam has to be, and the limit of six units, are only tested.
- The score is the number of panes with no grime and no streak. There's none before the deadline, and the shift doesn't change after it. That the deadline is four minutes in is only tested.
- A shift finishes early as soon as every pane is clean and skipping to nine would score 70, and at no other time. So finishing early always scores 70, and the finishing time is that moment's. A skip from the pause never counts as finishing early. That a skip ends the same way as waiting for nine is only tested.
- An order goes only to the winches that it names. It's taken unless it would pass the roof or the pavement, tilt the deck by more than three rows, or get more than three rows ahead. Each end then moves toward its own goal, a third of a row in each tick.
- The deck stays between the roof and the pavement, and never tilts by more than three rows. The washer and the bucket stay between its ropes.
- While both winches are still, the washer never slides onto an open window. He shouldn't while one turns either, but that isn't fully proved.

These hold for the week.

- A day can be played only if the game's record has every earlier day at or above its pass mark, and starting such a day always works. The board gets its locked, open and passed from the same rule.
- While a game runs, none of its best scores goes down or gets lost.
- When a day's shift ends, that day's best is at least the shift's score. That a best is never higher than you've earned is only tested.
- When the game records a score, it either saves it or keeps the reason why it couldn't, for the result to show.
- The last try at a failed save is one save of all the game's best scores, and it keeps the reason if that fails too. With no failed save outstanding, it saves nothing. That every way of leaving makes that try, and prints the reason, is only tested.
- Given the file's scores and the game's, a save makes a record that reads back, with each day's score at least as high as in both. Nothing but a save changes a file.

## What's only tested
- All that's drawn, including that the final picture shows every streak, and the score, the finishing time and the warnings on the screen. So is that no glyph has its background's color, with 16 colors, 256 or true color. The drawing's arithmetic is partly checked at run time.
- The keys, the pause and the pace of the clock.
- How the washer and the bucket slide, when gusts blow and windows open, and that a window stops the washer only when it's in his way.
- Where a new tower's gaps are, and how much grime it has.
- Each day's terms, and what counts as a new best.
- Reading and writing the record's file: that a game starts with the saved scores, that a save takes in those that are already there, and that a damaged file, or a link out of the usual folder, is refused and left alone. So it's only tested that a saved score survives a restart, a kill, a power cut or another game's save.

A scripted player, at four keys a second, checks that minding the bucket can score 70 and that ignoring it does worse. He passes all five days, and fails Thursday and Friday if he doesn't pour.
