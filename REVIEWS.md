# Reviews

## 2027-01-09, at 94cc292
I found no wrong answer, and one bug of speed.

### What I tried
- A separate planner, written in Python from NOTES.md, on 78,000 random models of up to 9 cubes a
  side, with any side down, with and without `--vents`, `--wide` and `--max-length`. Every hole,
  widening, vent, pocket, slice and the chosen side's figures agreed.
- The 16 given cases, and the README's examples.
- Odd files (empty, no cubes, CR, CR LF, a byte order mark, UTF-16, tabs, uneven rows, a model twice
  over, a report piped back in, a link, a folder) and odd options.
- Sixteen shapes of 100 cubes a side, such as shells, a ring, infills and porous blocks, with and
  without `--vents` and `--wide`, and several of 200 a side.

### Bug: a model with many inner walls or bubbles takes minutes
Both inputs come from this shell function, in which `s` says that the cell is on the surface:

    draw() {
      awk -v n=200 "BEGIN { for (z = 0; z < n; z++) { for (y = 0; y < n; y++) { r = \"\"
        for (x = 0; x < n; x++) { s = !(x % (n-1) && y % (n-1) && z % (n-1)); r = r ($1) }
        print r }; print \"\" } }"
    }

| Input | Time and memory | With `--max-length 1` |
|-|-|-|
| A hollow box with ribs: `draw 's ? (z ? "V" : "#") : (x % 5 && y % 5) ? "." : "#"'` | 84 to 97 s, 1.2 GB | 28 s, 430 MB |
| A block with 1% bubbles: `draw 's ? "V" : rand() < 0.01 ? "." : "#"'` | 372 s, 2.4 GB | 9 s, 710 MB |

The right answer is the same report in seconds. README.md says that a hollow model of this size
takes 10 to 25 seconds and up to 650 MB, and a hollow ball did take 11. Its exception is for holes
that would cut a part loose, and these are plain grid infill and a block that can have no hole at
all. `--max-length 1` prints the very same report for the box, and for the block only adds the limit
to its reasons. The box takes 161 s with `--vents`, and the block 27 s at only 100 cubes a side.

### For the owner to decide
These follow README.md or NOTES.md, but could cost a user a print. In the models, a space ends a row
and `|` ends a layer. All but the first are run with `--down bottom`.

1. **Comments between layers give a false all-clear.** Put `; next layer` on each blank line of
   examples/knob.txt. It's read as one flat layer, and "traps no resin, and needs no holes", though
   the knob holds 22 cells. The only sign is "25 deep and 1 high" in the first line. Should it warn?
2. **A hole that stays narrow isn't pointed out.** With `--wide`,
   `VVV V#V VVV | ### ### ### | VVV V.V VVV | VVV VVV VVV` gets "and 4 more to widen it", but its
   mouth is still one cube wide, so thick resin crawls as before. Only the slices show that.
3. **`--wide` can cost a vent, or leave more resin.** With `--vents`,
   `##V VV. #VV | .V. #.# #V. | #V# ##. ..#` is vented, and with `--wide` too it isn't. README.md
   warns only of the resin, as in `V..# .#.V V### .V.V | .V#V V.V. #V.# #V#V | VVV. .#.V #VV. .V.#`,
   which then keeps 1 cell and otherwise none. The report doesn't say that narrow holes do better.
4. **"Holes to drill" may be out of a drill's reach.** In
   `VVVVV V#VVV VVVVV | VVVVV V.#.V VVVVV | VVVVV VVVVV VVVVV`, hole 2 is in an inner wall, and has
   to be cut before printing. NOTES.md allows that, but neither the report nor README.md says so.
5. **"No hole can be made" means no straight one.** In
   `VVV V#V VVV VVV | VVV V#V V#V VVV | VVV VVV V#V VVV | VVV VVV V#V VVV | VVV VVV V.V VVV | VVV VVV VVV VVV`
   a channel with a bend would drain the chamber through hidden cubes.
6. **A bottle counts as drained.** Without `--vents`, the knob's sealed chamber gets one hole and
   "traps no resin", with no hint that it needs air to empty.

## 2027-01-09, at 109a38e
A second review, of what the first left out. I found no wrong answer, and one new bug of speed. The
first review's bug is still open.

### What I tried
- About 2,400 random blocks of 10 to 48 cubes a side, with cavities, channels and visible patches,
  and a random mix of `--vents`, `--wide` and `--max-length`. A separate script recounted all six
  rows of the table from the model, the holes and the slices, and checked the best side. An empty
  margin changed no figure, and two copies side by side doubled each one.
- The same models against builds from before each ticket. Without `--wide`, and without either
  option, the reports were the same to the byte.
- The vents ticket (in commit 9627431), read against NOTES.md and the code.
- Input that arrives slowly or by a pipe, a FIFO or `/dev/stdin`; pipes that don't block; closed
  input and output; odd file names; options before the file; and the knob cut short at every byte.
- 20 shapes of 100 cubes a side and 14 of 200, such as thick walls, solid cores, nested shells,
  lattices and gyroid infill, nearly all of them timed with and without `--vents`.

### Bug: `--vents` takes four to six times as long on a hollow model with a solid core
With `draw` from the first review, this is a thin shell round a core that's held by one rod:

    draw 's || (x > 1 && x < 198 && y > 1 && y < 198 && z > 1 && z < 198) || (x == 99 && y == 99) ? "#" : "."'

In three runs it took 9 to 12 s without `--vents`, and 42 to 54 s with it. The plan is right: a hole
of one cube, and a vent of one cube. The right time is under about 30 s, since the vents ticket says
that a large model "should take no more than about three times as long with vents as without".
README.md says up to about 2.5 times for hollow boxes, and its only exception is a chain of beads.
An empty box with walls 10 cubes thick took 1.5 times as long.

### More inputs for the first review's bug
These too are hollow, 200 cubes a side, and beyond README.md's 25 s and 650 MB, with no option:

| Input | Time and memory |
|-|-|
| One chamber round a core: `draw 's ? (z ? "V" : "#") : (x > 2 && x < 197 && y > 2 && y < 197 && z < 197) ? "#" : "."'` | 29 s, 1.4 GB |
| Nested hidden boxes, with walls and gaps 2 cubes thick | 98 s, 1 GB |
| Gyroid infill that repeats every 20 cubes, under a visible skin with a hidden base | 54 s, 1 GB |

### For the owner to decide
These follow README.md or NOTES.md, but could cost a user a print. The models are written as in the
first review, and numbered on from its list. Those written out are run with `--down bottom`.

7. **A bottle that's already drawn gets no vent and no warning.** Put `.` for the two `#` in
   examples/knob.txt, as a user would who cuts the planned hole and checks the model again. With
   `--vents` it now has 0 unvented and "needs no holes". Yet it's the same upturned bottle that was
   listed under "No vent can be made for". Should a hollow whose only opening is below it count?
8. **A vent may be in the floor, under the resin.** With `--vents`,
   `VVVVV V#V#V VVVVV | VVVVV V...V VVVVV | VVVVV V...V VVVVV | VVVVV VVVVV VVVVV` gets a hole and a
   vent side by side in its floor, so no air comes in above the resin. Bottom is called best, though
   with its left down the vent would be at the top of the chamber, for the same cubes cut.
9. **"No vent can be made" may be the drain hole's doing.** With `--vents`,
   `VVVV V##V V#VV VVVV | VVVV V..V V.VV VVVV | VVVV VVVV VVVV VVVV` has its hole in the corner of
   the hidden L, which leaves no room for a vent. Its mirror image gets a hole and a vent, one at
   each end. The report doesn't say that moving the hole would do.
10. **Widening may leave a neck of one cube, without a word.** With `--wide`,
    `VVVV V.VV VVVV VVVV | .... .##. .##. .... | VVVV V.VV VVVV VVVV | VVVV VVVV VVVV VVVV` loses
    three of the four cubes that join its head to its base. Only the slices show that.
11. **A hole may block a later one.** The model
    `V.VV V#VV VVVV .V#V | .V.# V.V# .V.. #.## | .VVV #V## #.#. ##.V | .VV# V.#V .V## ##.. | ##V. .VVV #.V# V#.V`
    keeps 1 cell, and its mirror image none. That's rare: it came up twice in 55,000 small models
    full of gaps.
12. **A file that's cut short at the end of a layer gives a false all-clear.** The knob without its
    last layer is read as a cup, and without `--down` "traps no resin, and needs no holes". So does
    any part of its first layer that ends with a row. Only the size in the first line shows it, as
    the format has no mark for its end.

## Since these reviews
Both bugs of speed are fixed. The file of case 1 is now refused, and the report warns of cases 2
and 4. The owner has settled the other cases as they stand.
