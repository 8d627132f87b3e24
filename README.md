# Drips on the Tower

A terminal game. You have four minutes to wash one side of a tower from a hanging platform, and your only way to get about is to tilt it. Every wipe lets go a drip, which creeps along the ledge to a gap and streaks the panes below, unless your bucket is there. Each of the 70 panes that's clean when the offices open is a point.

    stet build
    tmp/main              # a random tower
    tmp/main --tower 7    # the same gaps, dirt and gusts each time

It needs a UTF-8 terminal of at least 72 by 22.

| Key | What it does |
|-|-|
| W, S | Raise or lower the left end by a row |
| I, K, or Up, Down | Raise or lower the right end |
| T, G | Turn both winches at once |
| Space | Wipe the pane that's in brackets |
| P, Q or Esc | Pause. From there, F skips to the deadline, R starts again and Q quits |

A tilt of one row rolls the bucket alone, and two slide you as well. Three is faster, but the bucket slops when it hits the end. A gust pushes like two rows of tilt. An open window can't be wiped or slid past, and it plugs the gap above it, so drips take the other.

To begin, press W and K, and tap Space as you slide. When drips gather at a gap `▽`, ease off to one row and roll the bucket under it.

## What's proved
- Dirt is never made or lost: the amounts on the glass, in the bucket and on the street always add up to what was there at dawn.
- A drip's next spot is straight down if that's open, and otherwise toward its ledge's nearest open gap. It's never higher, and never through a ledge into an open window.
- A pane gains one unit, and a streak, from each drip that runs onto it, and gains dirt in no other way. A caught drip goes whole into the bucket. When a drip moves, and whether the bucket is in reach, are only tested.
- The score is the number of panes with no grime and no streak. There's none before the deadline, and the shift doesn't change after it.
- A winch never moves the other end, and the deck never tilts by more than three rows. That the winches do turn is only tested.

The types of their positions keep the platform on the tower and its load on the deck. Where the compiler can't show that, it's checked at run time.

## What's only tested
The keys, the sliding, gusts, the opening of windows, and all that's drawn, including that the final picture shows every streak. Two scripted players check that minding the bucket can score 70, and that ignoring it does worse.
