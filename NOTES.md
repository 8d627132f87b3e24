# Notes

## Open questions
- **What is the "lowest open route"?** SPEC.md gives ledges no heights. Here it's the route that gets lower soonest: straight down if that's open, or else along the ledge to its nearest open gap. A tie goes left.
- **Where is a running drip's dirt counted?** SPEC.md names three places. A drip is still on the face of the tower, so it counts as on the glass. It can't make dirt, so it leaves one of its own units on each pane that it crosses, and ends when it has none left.

## Rules that must always hold
1. Dirt is never made or lost. Every unit is on the glass, in the bucket or on the street.
2. A drip always takes the lowest open route, and never climbs.
3. A drip dirties each pane that it crosses, unless my bucket catches it first. Nothing else spoils a pane that I've finished.
4. Only panes that are clean at the deadline score, and nothing changes after it.
5. Each winch moves only its own end. The platform never leaves the tower or tips over, and the washer and the bucket never fall off it.
6. The final picture shows every streak.
