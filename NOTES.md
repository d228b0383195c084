# Notes

## Open questions about the spec
None.

## Rules that must always hold
1. A cell is called trapped exactly when its liquid can't leave by moving sideways or downward.
2. Liquid never passes between cubes that meet only at an edge or a corner.
3. No hole passes through a surface that I marked as visible, even when it's widened.
4. No hole splits my model in two, even when it's widened.
5. The volume that's reported after drilling is what's really trapped in the model with those holes.
6. Liquid is left inside only if no further allowed hole leads from it to a place that drains.
7. With `--vents`, a chamber that drains, and isn't reported as unvented, would still be open to the
   outside if I plugged every drain hole.
8. No vent cuts a visible cube or splits my model, in the listed order.
9. With any side down, asking for vents never leaves more resin inside.
10. No resin stays in a widened hole.
11. A hole or vent without the sentence about the drill can be reached in a straight line from
    outside, in the listed order.
12. With `--wide`, a drain hole that isn't called narrow has lost every cube along its sides, but for
    those underneath it.

## Other rules
- A whole cube is marked as visible, which protects all six of its faces.
- A drill's reach plays no part in choosing the holes or the best side. A hole may cross an inner
  wall, or open out at its side, and its line says so if no drill reaches it.
- There's no limit on a hole's length unless the user sets one.
- The plan needn't be the best possible. Holes are chosen one at a time, and never taken back.
- Any hidden part may be cut away, as long as the rest holds together.
- Everything outside the model's box is open air, below it too, as if it stood on supports.
- A cell that has any way out counts as drained. Surface tension and air pressure are ignored, so a
  chamber that's left unvented counts as drained too.
- A drain hole is chosen as a straight row of cubes, one cube wide, that leads sideways or downward.
  Trapped resin flows into its first cube, and from its last to a cell that drains, by any face that
  liquid can use. So it needn't cross a whole wall, and it may lead into a pocket that's already
  drained.
- A drain hole of one cube is said to point the way that it comes out: downward if it can, and
  otherwise to the first such side in the table's order.
- The lowest resin is drained first, even where a hole higher up would be shorter. Within a level
  the shortest hole wins, and then one that points down. Ties go to the first cube that's earliest in
  the file, and then to the table's earliest direction.
- If the lowest resin in a pocket can't be reached, a hole higher up drains as much as it can.
- Only cubes that share a face hold together. A model may start in several pieces, and no hole
  splits one or removes one whole. That holds after each hole, if they're made in the listed order.
- Orientations that tie on resin left, on unvented chambers and on holes are ranked by cubes cut,
  then by resin trapped before drilling, and then by their order in the table.
- Slices leave out the layers that have no resin, no hole and no vent.
- Spaces may end a row, but not begin one.
- A wrong symbol, a stray CR and a comment between rows are reported in the file's order, and before
  uneven sizes. Of several comment lines between two rows, the first is given.
- Lines end with LF or CR LF. A CR in the middle of a line is refused, even in a comment.

With `--vents`:
- Open air is every empty cell that's joined to the outside by faces, in the model with the vents so
  far but no drain holes. Each sealed chamber of the undrilled model from which any resin drains
  needs a vent, until its cells are open air. So a vent may end in a cup, or a vented chamber, that
  still holds resin.
- A vent is a straight row of hidden cubes, in any direction, that obeys `--max-length`, and neither
  splits a piece nor removes one whole. It shares no face with an earlier hole or vent, and once
  it's cut, its own cells drain.
- Its first cube shares a face with the chamber, and no later cube with any chamber that isn't
  vented. Its last cube, and no earlier one, shares a face with open air.
- A vent of one cube points to the first side, in the table's order, that has open air.
- Drain holes are chosen until none is allowed, then vents until none is allowed, and so on until
  nothing is added. A later drain hole may touch a vent.
- Among all the chambers' vents, the next is one whose last cube has a face on air that was open in
  the undrilled model, whichever way it points. Then comes the highest first cube, the shortest
  vent, the first cube that's farthest from the chamber's lowest cell (adding the differences in
  layer, row and column), the one that's earliest in the file, and the table's earliest direction.
- A vent whose first cube touches several chambers that need one opens them all, and is measured
  from the one whose lowest cell is farthest.

With `--wide`:
- Each drain hole is chosen as a narrow one, and widened at once. The next hole or vent is chosen on
  the model as that leaves it. Vents aren't widened, and `--max-length` limits only a hole's length.
- Widening cuts the cubes that share a face with the hole's long sides, but not those beyond its
  ends, nor those underneath a sideways hole. A hole of one cube goes by the way it's said to point.
- A visible cube stays, and so does one whose loss would split a piece or remove the last of it. The
  hole is still made. If the hidden cubes can all go, they do.
- Otherwise they're taken one at a time, from the hole's first cube to its last and in the table's
  order of sides, and then in the reverse order, until no more can go.
- "Still narrow" counts the cubes that stay as they stand once that hole is widened, even if a later
  hole or vent removes them.
- The further cubes are part of the drain hole: in the slices, in "Cubes cut" and the choice of the
  best side, when the drain holes are plugged, and as something that a later vent mustn't touch.
- A chamber that drains only by way of the further cubes needs a vent like any other.
