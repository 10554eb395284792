# Notes

## Open questions about the spec
- **What if one color runs out while others are left?** The spec only forbids using more than she
  owns. The plan borrows from another color and says so, and is refused only when the whole stock
  is too small.
- **Is a curve as fast as a straight?** She measures speed by spacing alone, so the plan takes the
  speed along the middle of a curve, and through a fork, to be that of a straight with the same gap.
- **When is a finale reached?** At the moment that the last tile of its branch is struck.

## Rules that must always hold
1. No two standing tiles overlap.
2. Apart from the one that I push, a tile falls only after a tile within reach has struck it.
3. No falling tile can set off another branch, or cut a corner of its own.
4. The plan never uses more of a color than I own.
5. Zigzags go only on branches that would arrive early.
6. If the finales don't land together, I'm told by how much.
7. Tiles are only spaced within the range of gaps that I measured.
