# Reviews

## 2027-01-09, at 94cc292
I found no wrong answer, and one bug of speed.

### What I tried
- A separate planner, written in Python from NOTES.md, on 78,000 random models of up to 9 cubes a
  side, with any side down, with and without `--vents`, `--wide` and `--max-length`. Every hole,
  widening, vent, pocket, slice and the chosen side's figures agreed.
- The 16 given cases, and the README's examples.
- Odd files (empty, no cubes, CR, CR LF, a byte order mark, UTF-16, tabs, uneven rows, a model twice
  over, a report piped back in, a link, a folder) and odd options.
- Sixteen shapes of 100 cubes a side, such as shells, a ring, infills and porous blocks, with and
  without `--vents` and `--wide`, and several of 200 a side.

### Bug: a model with many inner walls or bubbles takes minutes
Both inputs come from this shell function, in which `s` says that the cell is on the surface:

    draw() {
      awk -v n=200 "BEGIN { for (z = 0; z < n; z++) { for (y = 0; y < n; y++) { r = \"\"
        for (x = 0; x < n; x++) { s = !(x % (n-1) && y % (n-1) && z % (n-1)); r = r ($1) }
        print r }; print \"\" } }"
    }

| Input | Time and memory | With `--max-length 1` |
|-|-|-|
| A hollow box with ribs: `draw 's ? (z ? "V" : "#") : (x % 5 && y % 5) ? "." : "#"'` | 84 to 97 s, 1.2 GB | 28 s, 430 MB |
| A block with 1% bubbles: `draw 's ? "V" : rand() < 0.01 ? "." : "#"'` | 372 s, 2.4 GB | 9 s, 710 MB |

The right answer is the same report in seconds. README.md says that a hollow model of this size
takes 10 to 25 seconds and up to 650 MB, and a hollow ball did take 11. Its exception is for holes
that would cut a part loose, and these are plain grid infill and a block that can have no hole at
all. `--max-length 1` prints the very same report for the box, and for the block only adds the limit
to its reasons. The box takes 161 s with `--vents`, and the block 27 s at only 100 cubes a side.

### For the owner to decide
These follow README.md or NOTES.md, but could cost a user a print. In the models, a space ends a row
and `|` ends a layer. All but the first are run with `--down bottom`.

1. **Comments between layers give a false all-clear.** Put `; next layer` on each blank line of
   examples/knob.txt. It's read as one flat layer, and "traps no resin, and needs no holes", though
   the knob holds 22 cells. The only sign is "25 deep and 1 high" in the first line. Should it warn?
2. **A hole that stays narrow isn't pointed out.** With `--wide`,
   `VVV V#V VVV | ### ### ### | VVV V.V VVV | VVV VVV VVV` gets "and 4 more to widen it", but its
   mouth is still one cube wide, so thick resin crawls as before. Only the slices show that.
3. **`--wide` can cost a vent, or leave more resin.** With `--vents`,
   `##V VV. #VV | .V. #.# #V. | #V# ##. ..#` is vented, and with `--wide` too it isn't. README.md
   warns only of the resin, as in `V..# .#.V V### .V.V | .V#V V.V. #V.# #V#V | VVV. .#.V #VV. .V.#`,
   which then keeps 1 cell and otherwise none. The report doesn't say that narrow holes do better.
4. **"Holes to drill" may be out of a drill's reach.** In
   `VVVVV V#VVV VVVVV | VVVVV V.#.V VVVVV | VVVVV VVVVV VVVVV`, hole 2 is in an inner wall, and has
   to be cut before printing. NOTES.md allows that, but neither the report nor README.md says so.
5. **"No hole can be made" means no straight one.** In
   `VVV V#V VVV VVV | VVV V#V V#V VVV | VVV VVV V#V VVV | VVV VVV V#V VVV | VVV VVV V.V VVV | VVV VVV VVV VVV`
   a channel with a bend would drain the chamber through hidden cubes.
6. **A bottle counts as drained.** Without `--vents`, the knob's sealed chamber gets one hole and
   "traps no resin", with no hint that it needs air to empty.
