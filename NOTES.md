# Notes

## Rules that must always hold
1. No two standing tiles overlap.
2. Apart from the one that I push, a tile falls only after a tile within reach has struck it.
3. No falling tile can set off another branch, or cut a corner of its own.
4. The plan never uses more of a color than I own.
5. Zigzags go only on branches that would arrive early.
6. If the finales don't land together, I'm told by how much.
7. Tiles are only spaced within the range of gaps that I measured.
8. Slowing a branch never makes it land after the latest one as drawn.
9. The times in the setup list are the ones at which the picture's tiles fall.
10. A run never changes a file but the picture that I named, and that name ends in .svg. The design
    itself is never replaced, even if its own name does.
11. Repeating a path's start or leaving it out gives the same list and the same picture, or the same
    refusal.
12. With spacers, every gap but those that close a path is exactly one of my spacers, and the list's
    times are those that its spacers and closing gaps give. All the rules above hold with them too.
13. A fixed path has no zigzag, and its spacing never depends on my stock or on when the other
    branches arrive.
14. Paths that cross never get a plan, whatever my stock, speeds, spacers or fixed paths.
15. Owning more tiles never turns a plan that finishes together into one that doesn't. But paths
    that graze are judged at the spacing that's chosen, even if a larger stock then gets a refusal.

## Other rules
- The picture's name may be a link. It's followed, but refused if it leads to an existing file whose
  name doesn't end in .svg. A link to a missing file makes that file, whatever its name.
- A finale is reached when its last tile is struck.
- The latest branch sets the time. Paths start at the fastest measured gap, and all start wider only
  if the stock is too small for that, or if it gives a smaller timing gap, or else borrows fewer
  tiles. "As drawn" is the arrival with each fixed path at its own gap, and the others at that
  starting gap.
- A fixed gap outside those that I measured is a mistake on its `fix` line, as rule 7 asks, wherever
  the `speed` lines are. With spacers, so is one that isn't among them, as rule 12 asks.
- Where a narrow gap is slow, an early path is packed tighter before it gets a zigzag. If that
  leaves a timing gap or borrows tiles, the plan also tries zigzags in place of packing, on every
  path that has room for them, and takes the better.
- A stock that's only just enough may be told that it's a few tiles short, if it would only land
  by luck, with a plan that a larger stock could miss. Rule 15 comes first.
- An early path gets one gap if that comes near enough, and otherwise a fast stretch and a slow one.
- A delay that several finales need goes on the path that they share, though their own paths are
  respaced before that one gets a zigzag. If that leaves a finale early, and it isn't fixed, they're
  only respaced enough to land with each other, and the shared path takes all the rest.
- A fixed finale is slowed on the paths before it. The last of those that isn't fixed takes all the
  delay that its finales share, even if that needs a zigzag which the others could do without. If it
  has no room, a path further back may have lost its chance to another branch's spacing.
- "About N more tiles" counts none for a fixed path.
- A tooth never spans two paths, so stripes that are each too short for one get no zigzag.
- A zigzag stands back to back with a neighbor only if the open straights aren't enough. It keeps
  clear of the paths before and after its own only if that leaves a smaller timing gap, or borrows
  fewer tiles.
- Spare tiles that can't close the gap are shared among the early branches, so that they land about
  equally early. The shares are estimates, so a few tiles may be left.
- With a short stock, "about N more tiles" is counted in a plan that a larger stock would give, so
  that many are enough and a few less may be. It's estimated where room is short too, and beyond a
  million more.
- The search may stop short, so long as every gap that's left is reported. It doesn't try the
  branches in another order, move a tooth that's in the way, or use the floor that a neighbor's
  zigzag has bypassed. Spacing alone comes in steps of a few milliseconds.
- A color that runs out borrows from the first in the file that has tiles to spare, and the list
  says so. A design is refused for its stock only when the whole of it is too small.
- A path repeats its start only if the numbers are equal, however they're written. A first point
  that's only near the start is a point like any other. The same point twice in a row on one line
  is a mistake, even if it's the start.
- A fork is a wedge of rows of 2, 3 and so on, which stands beyond its path's last point and has
  that path's color.
- Every bend has one radius, which comes from the tile and the measured gaps. It's 83 mm for the
  usual tile with gaps of 10 to 32 mm. A corner with no room for it is refused.
- A tile reaches as far as it's tall, across its own width.
- Middle lines that just touch count as crossing. A fork's middle lines run from its path's last
  point to each tile of its last row, and belong to that path. Of several crossings, the first in
  the file is named. Only a mistake in the file or a corner with no room is reported ahead of it.
- Paths that are drawn too close together are refused with the place, and never moved. Ones that
  only graze are judged at the spacing that's chosen, so they may pass at one and not at another.
- Finales tie for earliest only if they arrive in the same microsecond.
- A timing gap is rounded up to a tenth of a millisecond, and the tolerance down to one.
- Coordinates are within 1 km of 0,0, and a color has at most 10 million tiles. A tile is wider than
  it's thick and no wider than it's tall, and taller than any measured gap.

## Other rules, with spacers
- Of two spacers that are equally fast, the wider comes first, in a path as in a fork.
- The closing gaps are the fewest that any count of the last run's spacer leaves, with the runs
  before it as they are. As a last resort, if nothing else lands it in time, a zigzag's path may
  have extra ones: its run stops a little sooner, and the fewest equal gaps close what's then left.
- A timing gap that my speeds can't close is acceptable if it's reported. Where every tile takes
  much the same time, whatever its gap, less than one tile's time may be left despite room and
  stock.
- An early path gets a third spacer only if two don't land it within the tolerance. One closing gap
  is preferred to several that would do as well. A path may be slowed just by a tile less and a
  wider closing gap.
- A zigzag may add only a few millimeters, where the time that's needed falls between those that the
  spacers give.
- A closing gap that's exactly the last run's spacer is part of that run.
- Spacers are listed to a hundredth of a millimeter, and planned with as they're written.
