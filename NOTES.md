# Notes

## Open questions about the spec
- **How is a surface marked as visible?** The spec doesn't say. Here a whole cube is marked, which
  protects all six of its faces.
- **Does a drill have to reach each hole from outside?** Here it doesn't. A hole may cross an inner
  wall, and then has to be cut in the model before it's printed.
- **Does a sealed chamber need a second hole to let air in?** A real one often does. The spec's
  liquid needs only a way out, so no air vents are proposed.
- **How short is a short hole?** The spec gives no length, so there's no limit unless the user sets
  one. A long hole is proposed where no shorter one drains the same level.

## Rules that must always hold
1. A cell is called trapped exactly when its liquid can't leave by moving sideways or downward.
2. Liquid never passes between cubes that meet only at an edge or a corner.
3. No hole passes through a surface that I marked as visible.
4. No hole splits my model in two.
5. The volume that's reported after drilling is what's really trapped in the model with those holes.
6. Liquid is left inside only if no further allowed hole leads from it to a place that drains.
