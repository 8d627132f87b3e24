# Drips on the Tower

This is a terminal game about racing your own dirty water down a skyscraper. You have four minutes to wash one side of the tower from a hanging platform, and you get about by raising and lowering its two ends. Every wipe lets go a drip, which creeps along the ledge to a gap and streaks the panes below, unless your bucket is there. Each of the 70 panes that's clean when the offices open at nine is a point.

## Your first shift
You need the Stet toolchain, and a UTF-8 terminal of at least 72 by 22. Build the game in this folder, and start it on tower 7:

    stet build
    tmp/main --tower 7

Press Space to leave the briefing, and then twice more to wipe the first pane. Two seconds later, the top of the screen looks like this:

                                                   Tower 7
                         ╻                         5:02 am       238 s left
                        ▄┃▄                        ░░░░░░░░░░░░░░░░░░░░░░░░
     ◙▄▄▄▄▄▄▄▄▄▄▄▄▄▄▄▄████████▄▄▄▄▄▄▄▄▄▄▄▄▄▄▄▄▄◙
     ┌  ☻/ ┐░░░░░ ░░░░░ ░░░░░ ░░░░░ ░░░░░ ▒▒▒▒▒│   Clean panes      1 of 70
     └ /#\ ┘░░░░░ ░░░░░ ░░░░░ ░░░░░ ░░░░░ ▒▒▒▒▒│   ► ▇▇ :: :: :: :: :: ::
     ▀▀▀▀▀▀•●▀▀▀▀▀▀▽▀▀▀▀▀▀▀▀▀▀▀▀▀▀▀▀▀▀▀▀▽▀▀▀▀▀▀▀     :: :: :: :: :: :: ::
      ▒▒▒▒▒ \___/ ▒▒▒▒▒ ░░░░░ ▒▒▒▒▒ ░░░░░ ▒▒▒▒▒      :: :: :: :: :: :: ::

You are the `☻`, and your two drips `•●` are creeping past the bucket `\___/` toward the gap `▽`. Press P and then F to skip to nine. You score 1 of 70, and the final picture shows the three streaks `║` that those drips left.

Now press R and Space to play it properly. Press W and K to tilt the deck, and tap Space as you slide. When drips gather at a gap, ease off to one row of tilt and roll the bucket under it. Then press G three times to go down a floor.

A tower's number always gives the same gaps, dirt and gusts. Plain `tmp/main` picks a tower at random.

## How to play
| Key | What it does |
|-|-|
| W, S | Raise or lower the left end by a row |
| I, K, or Up, Down | Raise or lower the right end |
| T, G | Raise or lower both ends at once |
| Space | Wipe the pane that's in brackets |
| B | Pour the bucket out, in a week only |
| P, Q or Esc | Pause. From there, P or Esc goes on, F skips to nine, R starts again and Q quits |

A tilt of one row rolls the bucket alone, and two rows slide you as well. Three rows are faster, but the bucket slops when it hits the end. A gust pushes like two rows of tilt. An open window can't be wiped or slid past, and it plugs the gap above it, so drips take another.

Once all 70 panes are clean you finish early, and the result says how many seconds you had to spare. But if a drip or a slop would still spoil a pane before nine, the sidebar warns "A drip or slop is coming", and the shift goes on until you've dealt with it.

## The week
`tmp/main --week` opens a board of five harder and harder mornings. Keys 1 to 5 start one, and passing a day opens the next. After a day, R plays it again and N goes back to the board.

| Day | Gaps in each ledge | Bucket holds | Score to pass |
|-|-|-|-|
| Monday | 1 | 60 | 40 |
| Tuesday | 2 | 50 | 50 |
| Wednesday | 2 | 40 | 56 |
| Thursday | 3 | 30 | 60 |
| Friday | 3 | 20 | 63 |

In a week the bucket fills, and then it reads `FULL!` and catches nothing. B pours it out as one drip `◆`, which streaks a pane on each floor below for as long as it lasts, and can't be caught.

Each day's best score is saved as soon as the shift ends, in `~/.local/share/drips/week.json`, or in FILE with `--week --save FILE`. Delete that record for a fresh week. If it's damaged or can't be read, the game names it and exits with 1.

If a save fails, the result and the board say "Not saved", and why, until one works. Leaving tries once more. If that fails too, one line on standard error names the record and the reason, and Q exits with 1.

The usual record can't be a symbolic link that leads out of its folder: the game says so in one line and exits with 1. To keep it somewhere else, give the real file to `--save`, or make the whole `drips` folder the link. Two rare kinds of link are misjudged. One that leaves the folder and comes back by a second link is refused, unless it ends in a name that the folder has. One that leads out to a name that the folder also has gets a long message before that line.

## What's proved
`stet prove` shows that these rules hold however you play.

- Dirt is never made or lost. The amounts on the glass, in the bucket and on the street always add up to what was there at dawn.
- A drip goes straight down if it can, and otherwise toward its ledge's nearest open gap. It never climbs.
- A pane gains a unit of dirt and a streak from each drip that runs onto it, and gets dirty in no other way. Only a wipe cleans it.
- The bucket catches as much as fits of each drip in its reach, and never holds more than its size. It loses dirt only by a slop or a pour.
- Each winch moves only its own end. The deck stays on the tower and never tilts by more than three rows, and nothing falls off it.
- While both winches are still, the washer never slides onto an open window.
- The score is the number of panes that are clean at nine, and the shift doesn't change after that.
- A shift finishes early just when every pane is clean and skipping to nine would score 70.
- No wipe, pour, winch order or tick of the clock can cause a panic in the shift itself.
- A day can be played exactly when every earlier day is passed.
- While a game runs, none of its best scores goes down, and a day's best is at least each score that it has ended with.
- When the game records a score, or tries a failed save again, either the save works or the game keeps the reason.
- Given the file's scores and the game's, a save makes a record with each day's score at least as high as in both. Nothing but a save changes a file.

## What's only tested
`stet test --scripts` checks the rest by examples, generated play and simulated faults.

- Everything on the screen is only tested, including that the final picture shows every streak. So are the keys, the pause and the pace of the clock.
- So are the game's amounts and timings, such as what a wipe takes off, how long a drip waits, how things slide, and when the bucket slops.
- So are a new tower's gaps and grime, when gusts blow and windows open, and that a window stops the washer while a winch turns.
- So are each day's terms, what counts as a new best, that a best is never higher than you've earned, and that a skip ends as waiting for nine would.
- So is all reading and writing of the record's file: that it doesn't panic, that a saved score survives a restart, a kill, a power cut or another game's save, that a damaged or linked record is left alone, and that every way of leaving retries a failed save and reports it.

A scripted player, at four keys a second, checks that minding the bucket can score 70 and that ignoring it does worse. He passes all five days, and fails Thursday and Friday if he doesn't pour.
