# Notes

## Rules that must always hold
1. No two standing tiles overlap.
2. Apart from the one that I push, a tile falls only after a tile within reach has struck it.
3. No falling tile can set off another branch, or cut a corner of its own.
4. The plan never uses more of a color than I own.
5. Zigzags go only on branches that would arrive early.
6. If the finales don't land together, I'm told by how much.
7. Tiles are only spaced within the range of gaps that I measured.
8. Slowing a branch never makes it land after the latest one as drawn.
9. The times in the setup list are those that its gaps give, and the picture's tiles fall at them.
10. A run never changes a file but the picture that I named, and that name ends in .svg. The design
    itself is never replaced, even if its own name does.
11. Repeating a path's start or leaving it out gives the same list and the same picture, or the same
    refusal.
12. With spacers, every gap but those that close a path is exactly one of my spacers.
13. A fixed path has no zigzag, and its spacing never depends on my stock or on when the other
    branches arrive.
14. Paths that cross never get a plan, whatever my stock, speeds, spacers or fixed paths.
15. Owning more tiles never turns a plan that finishes together into one that doesn't. But paths
    that graze are judged at the spacing that's chosen, even if a larger stock then gets a refusal.

## Other rules
These are the ones that neither SPEC.md nor README.md gives.

### Reading a design
- A fixed gap that I haven't measured around, or that isn't one of my spacers, is a mistake on its
  `fix` line, wherever the `speed` and `spacers` lines are.
- A path repeats its start only if the numbers are equal, however they're written. A first point
  that's only near the start is a point like any other. The same point twice in a row on one line is
  a mistake, even if it's the start.

### The floor
- A tile reaches as far as it's tall, across its own width.
- A fork is a wedge of rows of 2, 3 and so on, which stands beyond its path's last point. It has
  that path's color, and that path's middle line runs on to each tile of its last row.
- Middle lines that just touch count as crossing. Of several crossings, the first in the file is
  named. Only a mistake in the file or a corner with no room is reported ahead of it.

### Slowing a branch
- Without spacers, an early path gets one gap if that comes near enough, and otherwise a fast
  stretch and a slow one. Spacing alone comes in steps of a few milliseconds.
- Where a narrow gap is slow, an early path is packed tighter before it gets a zigzag. If that
  leaves a timing gap or borrows tiles, the plan also tries zigzags in place of packing, on every
  path that has room for them, and takes the better.
- A delay that several finales need goes on the path that they share, though their own paths are
  respaced before that one gets a zigzag. If that leaves a finale early, and it isn't fixed, they're
  only respaced enough to land with each other, and the shared path takes all the rest. Before a
  fixed finale, the last path that isn't fixed takes all the delay that its finales share, even if
  that needs a zigzag which the others could do without.
- A zigzag stands back to back with a neighbor only if the open straights aren't enough. It keeps
  clear of the paths before and after its own only if that leaves a smaller timing gap, or borrows
  fewer tiles. It never moves a tooth that's in its way, or uses the floor that a neighbor's zigzag
  has bypassed.

### Timing gaps
- The early branches' shares of a short stock are estimates, so a few tiles may be left.
- "About N more tiles" counts none for a fixed path. With a short stock, it's counted in a plan that
  a larger one would give, so that many are enough and a few less may be. It's estimated where room
  is short too, and beyond a million more.
- A timing gap is rounded up to a tenth of a millisecond, and the tolerance down to one. But finales
  tie for earliest only if they arrive in the same microsecond.

### Spacers
- Spacers are listed to a hundredth of a millimeter, and planned with as they're written. Of two
  that are equally fast, the wider comes first, in a path as in a fork.
- The closing gaps are the fewest that any count of the last run's spacer leaves, with the runs
  before it as they are. One that's exactly that spacer is part of the run. Where a zigzag's path
  needs extra ones, its run stops a little sooner, and the fewest equal gaps close what's then left.
- An early path gets a third spacer only if two don't land it within the tolerance. One closing gap
  is preferred to several that would do as well. A path may be slowed just by a tile less and a
  wider closing gap.
- A zigzag may add only a few millimeters, where the time that's needed falls between those that the
  spacers give.
