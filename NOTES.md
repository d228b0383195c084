# Notes

## Open questions about the spec
None.

## Rules that must always hold
1. A cell is called trapped exactly when its liquid can't leave by moving sideways or downward. It
   never passes between cubes that meet only at an edge or a corner.
2. No cut harms my model. No drain hole, widening or vent takes a cube that I marked as visible,
   splits a piece or removes one whole. That holds after each, if they're made in the listed order.
3. The volume that's reported after drilling is what's really trapped in the model with those holes.
4. Liquid is left inside only if no further allowed hole leads from it to a place that drains.
5. With `--vents`, a chamber that drains, and isn't reported as unvented, would still be open to the
   outside if I plugged every drain hole.
6. With any side down, asking for vents never leaves more resin inside.
7. No resin stays in a widened hole.
8. A hole or vent without the sentence about the drill can be reached in a straight line from
   outside, in the listed order.
9. With `--wide`, a drain hole that isn't called narrow has lost every cube along its sides, but for
   those underneath it.

## Other rules
These are the ones that neither SPEC.md nor README.md gives.

### The model and its file
- Only cubes that share a face hold together, and a model may start in several pieces. Any hidden
  part of a piece may be cut away, as long as the rest holds together.
- Everything outside the model's box is open air, below it too, as if it stood on supports.
- A cell that has any way out counts as drained. Surface tension and air pressure are ignored, so a
  chamber that's left unvented counts as drained too.
- Spaces may end a row, but not begin one.
- Lines end with LF or CR LF. A CR in the middle of a line is refused, even in a comment.
- A wrong symbol, a stray CR and a comment between rows are reported in the file's order, and before
  uneven sizes. Of several comment lines between two rows, the first is given.

### Drain holes
- A drain hole is chosen as a straight row of hidden cubes, one cube wide, that leads sideways or
  downward. Trapped resin flows into its first cube, and from its last to a cell that drains, by any
  face that liquid can use. So it needn't cross a whole wall, it may open out at its side, and it
  may lead into a pocket that's already drained.
- A drain hole of one cube is said to point the way that it comes out: downward if it can, and
  otherwise to the first such side in the table's order.
- The lowest resin that a hole can reach is drained first, even where a hole higher up would be
  shorter, or some of the pocket has to stay below it. Within a level the shortest hole wins, and
  then one that points down. Ties go to the first cube that's earliest in the file, and then to the
  table's earliest direction.

### Vents
- Open air is every empty cell that's joined to the outside by faces, in the model with the vents so
  far but no drain holes. Each sealed chamber of the undrilled model from which any resin drains
  needs a vent, until its cells are open air.
- A vent's first cube shares a face with the chamber, and no later cube with any chamber that isn't
  vented. Its last cube, and no earlier one, shares a face with open air.
- A vent shares no face with an earlier hole or vent, but a later drain hole may touch it.
- A vent of one cube points to the first side, in the table's order, that has open air.
- Drain holes are chosen until none is allowed, then vents until none is allowed, and so on until
  nothing is added.
- Among all the chambers' vents, the next is one whose last cube has a face on air that was open in
  the undrilled model, whichever way it points. Then comes the highest first cube, the shortest
  vent, the first cube that's farthest from the chamber's lowest cell (adding the differences in
  layer, row and column), the one that's earliest in the file, and the table's earliest direction.
- A vent whose first cube touches several chambers that need one opens them all, and is measured
  from the one whose lowest cell is farthest.

### Wide holes
- Widening cuts the cubes that share a face with the hole's long sides, but not those beyond its
  ends, nor those underneath a sideways hole. A hole of one cube goes by the way it's said to point.
- If the hidden cubes can all go under rule 2, they do. Otherwise they're taken one at a time, from
  the hole's first cube to its last and in the table's order of sides, and then in the reverse
  order, until no more can go.
- The further cubes are part of the drain hole when the drain holes are plugged, and as something
  that a later vent mustn't touch. A chamber that drains only by way of them needs a vent like any
  other.
