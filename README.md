# drain
Finds where liquid resin stays trapped in a model that's built of cubes. It compares the six ways to
stand the model on the printer, proposes short drain holes, and draws the resin before and after
drilling.

Build it with `stet build`, which writes tmp/main, and run it:

    tmp/main examples/knob.txt
    tmp/main examples/knob.txt --down left --max-length 2

- `--down SIDE` gives the plan for that side down, in place of the best one. The sides are bottom,
  top, left, right, front and back.
- `--max-length CUBES` allows no longer hole or vent. Without it, they may have any length.
- `--vents` also plans [vents](#vents), which let air into the chambers that drain.
- `--wide` [widens](#wide-holes) each drain hole, for thick resin.
- `-` in place of the file reads standard input.

It exits with 0 after a report, even if resin is left. It exits with 1 for a mistake in the model,
with 2 for a wrong option or a file that can't be read, and with 3 if the report can't be written.

## Drawing a model
Draw each layer as seen from above, with its back row first. Start with the bottom layer, and leave
a blank line between layers. All the layers have to be the same size.

| Symbol | Meaning |
|-|-|
| `#` | a hidden cube, which a hole may pass through |
| `V` | a cube with a visible surface, which is never cut |
| `.` | an empty cell |
| `;` | the start of a comment, to the end of the line |

A comment doesn't end a layer. If two rows have comment lines between them but no blank line, the
file is refused, with exit code 1:

    drain: line 4: a comment between rows needs a blank line beside it, or belongs at the end of a row

## The report
This is the report on [examples/knob.txt](examples/knob.txt):

    The model is 7 wide, 5 deep and 5 high, with 79 cubes (77 visible) in 1 piece.

    Side down  Chambers  Cups  Trapped  Holes  Cubes cut  Still trapped
    bottom            1     0       22      1          2              0  best
    top               1     0       22      0          0             22
    left              1     0       22      1          2              8
    right             1     0       22      1          2              8
    front             1     0       22      1          2              6
    back              1     0       22      1          2              6

    Printed with its bottom down, it traps 22 cells of resin:
      A sealed chamber of 22 cells, lowest at layer 3, row 2, column 3.

    Holes to drill, in this order:
      1. Cut 2 cubes from layer 2, row 3, column 4, toward the bottom (downward).

    Recounted, the drilled model traps no resin.

    Slices, laid out as in the model's file:
      # hidden cube   V visible cube   . air   ~ trapped resin   o hole

    Layer 1
      before    after
      .......   .......
      ..VVV..   ..VVV..
      ..V#V..   ..VoV..
      ..VVV..   ..VVV..
      .......   .......

    Layer 2
      before    after
      .......   .......
      .VVVVV.   .VVVVV.
      .VV#VV.   .VVoVV.
      .VVVVV.   .VVVVV.
      .......   .......

    Layers 3 to 4
      before    after
      .VVVVV.   .VVVVV.
      VV~~~VV   VV...VV
      V~~~~~V   V.....V
      VV~~~VV   VV...VV
      .VVVVV.   .VVVVV.

Volumes are in cells. A *sealed chamber* has no opening, and a *cup* has only ways out that lead
upward. The best orientation leaves the least resin after drilling, and then needs the fewest holes.
Places and slices always follow the file, counting from 1, whichever side is down. The slices leave
out the layers that have no resin, no hole and no vent.

## Holes that no drill reaches
Holes and the best side are chosen without regard to a drill, so a hole or vent may be in an inner
wall. Its line then says so:

    2. Cut 1 cube from layer 2, row 2, column 3, toward the left (sideways). No drill reaches it: cut it before printing.

A drill *reaches* a hole or vent if, with the earlier ones made and widened, its row, carried on
straight from either end, leaves the model's box without meeting a cube. For a row of one cube, any
of the six directions will do. Its own widening doesn't count.

Reach means only a clear straight line, of any length. Your drill may be too short or too thick for
it, and it says nothing of the cubes that widen a hole.

## Vents
A sealed chamber with one hole holds its resin like an upturned bottle. With `--vents`, each sealed
chamber from which any resin drains also gets a vent, so that it would be open to the outside even
with every drain hole plugged. Cups need none.

    tmp/main examples/stopper.txt --vents --down bottom

The report on [examples/stopper.txt](examples/stopper.txt) then has these parts:

    Side down  Chambers  Cups  Trapped  Holes  Cubes cut  Still trapped  Unvented
    bottom            1     0        6      2          3              0         0

    Holes to drill, in this order:
      1. Cut 1 cube from layer 1, row 2, column 2, toward the bottom (downward).
      2. Cut 2 cubes from layer 4, row 2, column 3, toward the top (vent).

    Layers 4 to 5
      before   after
      VVVVV    VVVVV
      VV#VV    VV*VV
      VVVVV    VVVVV

A vent is a straight row of hidden cubes, in any direction, from the chamber to open air. It may end
in a cup, or in a chamber that's already vented, even one that still holds resin. It touches no
earlier hole or vent, and holds no resin itself. One that needn't go through another chamber is
preferred, then the highest, the shortest, and the farthest from the chamber's lowest cell. If it
touches several chambers, it's measured from the one whose lowest cell is farthest. A vent may make
further drain holes possible, and those are listed after it. [NOTES.md](NOTES.md) has the exact
rules.

Slices draw a vent as `*`, and "Holes" and "Cubes cut" include the vents. "Unvented" counts the
chambers that drain but can't be given one. The best orientation leaves the least resin, then the
fewest of those, and then needs the fewest holes. The knob has only its foot to cut, so its report
says this, and the exit code is still 0:

    No vent can be made for:
      A sealed chamber of 22 cells, lowest at layer 3, row 2, column 3.

## Wide holes
Thick resin crawls through a hole that's one cube wide. With `--wide`, each drain hole also takes
the cubes that share a face with its long sides, but not those underneath a sideways hole. So in
solid material a downward hole loses four more cubes for each of its own, and a sideways hole three.

    tmp/main examples/button.txt --wide --down bottom

The report on [examples/button.txt](examples/button.txt) then has these parts:

    Side down  Chambers  Cups  Trapped  Holes  Cubes cut  Still trapped
    bottom            1     0        1      1          9              0

    Holes to drill, in this order:
      1. Cut 2 cubes from layer 2, row 3, column 3, toward the bottom (downward), and 7 more to widen it. Still narrow: 1 cube must stay.

    Layer 1
      before   after
      VVVVV    VVVVV
      V###V    V#o#V
      V##VV    VooVV
      V###V    V#o#V
      VVVVV    VVVVV

    Layer 2
      before   after
      VVVVV    VVVVV
      V###V    V#o#V
      V###V    VoooV
      V###V    V#o#V
      VVVVV    VVVVV

That's 7 more and not 8, because widening never cuts a visible cube. Nor does it cut one that holds
a piece together, or is the last of it. "Still narrow" counts the cubes that have to stay, as they
stand once that hole is widened. It appears even if no further cube is cut, and comes before any
sentence about the drill.

Slices draw the further cubes as `o`. "Cubes cut" includes them, also in choosing the best side, and
"Holes" counts the hole once. `--max-length` limits only its length. Vents aren't widened, and are
never called narrow.

Each hole is widened before the next hole or vent is chosen, so the plan may differ from the one
without `--wide`. It may need fewer holes, or now and then leave more resin, where the cubes that
are left have to hold the model together.

## What's proved and what's tested
Proved, for every model, orientation and limit on length, with or without `--vents` and `--wide`:
- A cell is counted as trapped exactly when it's empty and has no way out by moves sideways or
  downward, between empty cells that share a face. So liquid never passes an edge or a corner.
- The resin that's left is found by that same rule, on the model with exactly the planned holes and
  vents. The volumes before and after drilling count each trapped cell once.
- No visible cube is cut, and no cube is cut twice.
- After each hole with its widening, and each vent, in the listed order, no piece of the model is
  split or gone. One shared face is enough to hold a piece together, so this says nothing of its
  strength.
- Each drain hole, before any widening, is a straight row, sideways or downward, that's no longer
  than the limit. With the earlier holes made, it leads from trapped resin to a place that drains.
- A hole or vent is found to be out of a drill's reach exactly when, with the earlier ones made and
  widened, no clear straight line leads along its row to the outside.
- Resin is only left where no one further drain hole could safely let it out. A channel with a bend,
  or a different plan, might still do so.
- With `--wide`, a drain hole's further cubes are all along its sides, and none is underneath it. A
  cube along its sides stays only if it's visible, or if cutting it too would split a piece or
  remove the last of it. No vent is widened, and without `--wide` no hole is.
- With `--wide`, a drain hole is found to be still narrow exactly when, once it's widened, a cube is
  left along its sides, other than underneath it. No vent is, and without `--wide` no hole is. How
  many cubes are left is only tested.
- No resin stays in a hole, widened or not, or in a vent.
- Each vent is a straight row that's no longer than the limit, and resin can run out of it as soon
  as it's cut. Without `--vents`, the plan has no vent.
- With `--vents`, a chamber is listed as unvented exactly when some of its resin drains from a cell
  that wouldn't be open to the outside with every drain hole plugged.
- With any side down, asking for vents never leaves more resin inside. Asking for wide holes can.
- Of the six plans, the best leaves the least resin. Ties go to the fewest unvented chambers, the
  fewest holes, the fewest cubes cut, the least resin before drilling, and then the earlier row of
  the table.

The proofs begin with the model as it was read, and end with the plans and their warnings before
they're put into words. They cover the runs that finish: that the program always ends, and never
crashes, is only tested.

As a second guard, every run checks before it prints that only hidden cubes are cut, and that no
piece is split or gone. That check's way of counting the pieces is only tested.

Only tested, with examples and against a slow, plain version on random models, with any side down:
- Reading the file: which drawings are refused, and where each cube and its visible mark land.
- The order of the drain holes: the one that drains the lowest resin comes first, then the shortest,
  and then one that points down. No shorter part of a hole would safely drain as much. They're
  chosen one at a time and never taken back, so another plan may need fewer.
- Which way a hole of one cube points, which decides the sides on which it's widened.
- That widening takes all the hidden cubes along a hole's sides if they can safely go together, and
  otherwise which of them stay.
- Choosing the vents: where each starts and ends, what it touches, their order, their turns with the
  drain holes, and that a chamber is only left unvented where no vent is allowed.
- Telling chambers from cups, each one's volume and lowest cell, and that none is listed twice.
- The report: its table, its figures and places, "downward", "sideways" and "vent", that each
  warning is on its hole's line, the reasons that it gives for resin that's left, and the slices.

The options and exit codes are tested with examples.

## Speed
These models are 200 cubes a side. Times on one machine vary by up to about twice from run to run.

| Model | Seconds | With `--vents` | MB |
|-|-|-|-|
| Empty box | 7 | 11 | 590 |
| Block with 1% bubbles, and a visible skin | 9 | 11 | 710 |
| The same with a hidden skin, so that 80,000 bubbles get holes | 14 | 39 | 770 |
| Nested boxes | 11 | 34 | 590 |
| Box with ribs | 17 | 34 | 550 |
| Gyroid infill | 10 | 33 | 560 |
| One chamber round a core | 3 | 6 | 650 |
| Thin shell round a core that's held by a rod | 3 | 7 | 650 |

The memory is the greater of the two runs'. `--wide` adds up to about a third to the time, and
100 MB. `stet build && slow/speed.sh` compares most of these with the empty box, and the gate's tests
check how much memory planning asks for in small ones.

These shapes are still slow:
- **Hundreds of thousands of holes.** At 200 cubes a side, a foam of a million bubbles takes about
  40 seconds and 1.2 GB, and a block that's a fifth gaps about 50 seconds and 930 MB.
- **Many holes that would cut a part loose.** A brush of 5,000 rods that meet only at their edges,
  100 cubes long, takes about 4 seconds, and one of 9,800 rods, 140 cubes long, about 13.
- **Chains of hollow beads.** If any hole would break the chain, 500 beads take about a second. If
  only their best vents would, or widening their holes, 400 take about half a second with that
  option. In each case, twice as many take four times as long.
- **A very long hidden bar with holes all along it,** and resin at its end that can't use them.
  One of 40,000 cubes beside 20,000 holes takes about 12 seconds, and twice that four times as long.
