# Notes

## Open questions about the spec
- **How is a surface marked as visible?** The spec doesn't say. Here a whole cube is marked, which
  protects all six of its faces.
- **Does a drill have to reach each hole from outside?** Here it doesn't. A hole may cross an inner
  wall, or open out at its side, and then has to be cut in the model before it's printed.
- **Does a sealed chamber need a second hole to let air in?** A real one often does. The spec's
  liquid needs only a way out, so no air vents are proposed.
- **How short is a short hole?** The spec gives no length, so there's no limit unless the user sets
  one. A long hole is proposed where no shorter one drains the same level.
- **Should the plan be the best possible?** Here holes are chosen one at a time and never taken
  back. In about 3 of 100 small random plans, a later hole makes an earlier one needless. Far more
  rarely, an early hole rules out a later one, and leaves resin that another plan would drain. The
  alternative is a slower search among whole plans.
- **How much of a part may be cut away?** Here there's no limit, as long as what's left holds
  together. So a run of holes can whittle down a thin hidden rod, a cube at a time. Marking it
  visible protects it. The alternative is to keep holes apart, which would leave more resin.

## Rules that must always hold
1. A cell is called trapped exactly when its liquid can't leave by moving sideways or downward.
2. Liquid never passes between cubes that meet only at an edge or a corner.
3. No hole passes through a surface that I marked as visible.
4. No hole splits my model in two.
5. The volume that's reported after drilling is what's really trapped in the model with those holes.
6. Liquid is left inside only if no further allowed hole leads from it to a place that drains.

## Other rules
- Everything outside the model's box is open air, below it too, as if it stood on supports.
- A cell that has any way out counts as drained. Surface tension and air pressure are ignored.
- A hole is a straight row of cubes, one cube wide, that leads sideways or downward. Trapped resin
  flows into its first cube, and from its last to a cell that drains, by any face that liquid can
  use. So it needn't cross a whole wall, and it may lead into a pocket that an earlier hole drained.
- A hole of one cube is said to point the way that it comes out, and downward if it can.
- The lowest resin is drained first, even where a hole higher up would be shorter. Within a level
  the shortest hole wins, and then one that points down.
- If the lowest resin in a pocket can't be reached, a hole higher up drains as much as it can.
- Only cubes that share a face hold together. A model may start in several pieces, and no hole
  splits one or removes one whole. That holds after each hole, if they're made in the listed order.
- Orientations that tie on resin left and on holes are ranked by cubes cut, then by resin trapped
  before drilling, and then by their order in the table.
- Slices leave out the layers that have no resin and no hole.
- A line with only a comment doesn't start a new layer. Spaces may end a row, but not begin one.
- Lines end with LF or CR LF. A CR in the middle of a line is refused, even in a comment.
