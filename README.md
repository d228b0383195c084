# drain
Finds where liquid resin stays trapped in a model that's built of cubes, and proposes drain holes.
