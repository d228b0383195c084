# drain
A hollow part that's printed from liquid resin, such as a replacement knob or key, can come off the
printer with resin caught inside it. `drain` is a command that tells you where that will happen, and
what to do about it.

You draw the part as small cubes in a text file, and mark the ones that will be seen. `drain`
compares the six ways to stand it on the printer, proposes short drain holes that spare the marked
cubes and keep the part whole, and draws the resin before and after drilling.

## Running it
These commands build the program, and run it on a hollow drawer knob, which is drawn in
[examples/knob.txt](examples/knob.txt):

    stet build
    tmp/main examples/knob.txt

The second prints this report:

    The model is 7 wide, 5 deep and 5 high, with 79 cubes (77 visible) in 1 piece.

    Side down  Chambers  Cups  Trapped  Holes  Cubes cut  Still trapped
    bottom            1     0       22      1          2              0  best
    top               1     0       22      0          0             22
    left              1     0       22      1          2              8
    right             1     0       22      1          2              8
    front             1     0       22      1          2              6
    back              1     0       22      1          2              6

    Printed with its bottom down, it traps 22 cells of resin:
      A sealed chamber of 22 cells, lowest at layer 3, row 2, column 3.

    Holes to drill, in this order:
      1. Cut 2 cubes from layer 2, row 3, column 4, toward the bottom (downward).

    Recounted, the drilled model traps no resin.

    Slices, laid out as in the model's file:
      # hidden cube   V visible cube   . air   ~ trapped resin   o hole

    Layer 1
      before    after
      .......   .......
      ..VVV..   ..VVV..
      ..V#V..   ..VoV..
      ..VVV..   ..VVV..
      .......   .......

    Layer 2
      before    after
      .......   .......
      .VVVVV.   .VVVVV.
      .VV#VV.   .VVoVV.
      .VVVVV.   .VVVVV.
      .......   .......

    Layers 3 to 4
      before    after
      .VVVVV.   .VVVVV.
      VV~~~VV   VV...VV
      V~~~~~V   V.....V
      VV~~~VV   VV...VV
      .VVVVV.   .VVVVV.

So the knob should be printed as it's drawn, with one hole through its foot.

Volumes are in cells. Resin drains by moving sideways or downward, so it stays in a *sealed
chamber*, which has no opening, and in a *cup*, whose only ways out lead upward. Places and slices
always follow the file, counting from 1, whichever side is down. The slices leave out the layers
that have no resin, no hole and no vent.

The best side is the one that leaves the least resin after drilling. Ties go to the fewest
[unvented](#vents) chambers, the fewest holes, the fewest cubes cut, the least resin before
drilling, and then the earlier row of the table.

### Options and exit codes
- `--down SIDE` gives the plan for that side down, in place of the best one. The sides are bottom,
  top, left, right, front and back.
- `--max-length CUBES` allows no longer hole or vent. Without it, they may have any length.
- `--vents` also plans [vents](#vents), which let air into the chambers that drain.
- `--wide` [widens](#wide-holes) each drain hole, for thick resin.
- `-` in place of the file reads standard input.

The program exits with 0 after a report, even if resin is left. It exits with 1 for a mistake in the
model, with 2 for a wrong option or a file that can't be read, and with 3 if the report can't be
written.

## Drawing a model
Draw each layer as seen from above, with its back row first. Start with the bottom layer, and leave
a blank line between layers. All the layers have to be the same size.

| Symbol | Meaning |
|-|-|
| `#` | a hidden cube, which a hole may pass through |
| `V` | a cube with a visible surface, which is never cut |
| `.` | an empty cell |
| `;` | the start of a comment, to the end of the line |

A comment doesn't end a layer. If two rows have comment lines between them but no blank line, the
file is refused, with exit code 1:

    drain: line 4: a comment between rows needs a blank line beside it, or belongs at the end of a row

## Holes that no drill reaches
Holes and the best side are chosen without regard to a drill, so a hole or vent may be in an inner
wall. Its line then says so:

    2. Cut 1 cube from layer 2, row 2, column 3, toward the left (sideways). No drill reaches it: cut it before printing.

A drill *reaches* a hole or vent if, with the earlier ones made and widened, its row, carried on
straight from either end, leaves the model's box without meeting a cube. For a row of one cube, any
of the six directions will do. Its own widening doesn't count.

## Vents
A sealed chamber with one hole holds its resin like an upturned bottle. With `--vents`, each sealed
chamber from which any resin drains also gets a vent, so that it would be open to the outside even
with every drain hole plugged. Cups need none.

    tmp/main examples/stopper.txt --vents --down bottom

The report on [examples/stopper.txt](examples/stopper.txt) then has these parts:

    Side down  Chambers  Cups  Trapped  Holes  Cubes cut  Still trapped  Unvented
    bottom            1     0        6      2          3              0         0

    Holes to drill, in this order:
      1. Cut 1 cube from layer 1, row 2, column 2, toward the bottom (downward).
      2. Cut 2 cubes from layer 4, row 2, column 3, toward the top (vent).

    Layers 4 to 5
      before   after
      VVVVV    VVVVV
      VV#VV    VV*VV
      VVVVV    VVVVV

A vent is a straight row of hidden cubes, in any direction, from the chamber to open air. It may end
in a cup, or in a chamber that's already vented, even one that still holds resin, but it holds no
resin itself. It may make further drain holes possible, and those are listed after it.
[NOTES.md](NOTES.md) says exactly how holes and vents are chosen.

Slices draw a vent as `*`, and "Holes" and "Cubes cut" include the vents. "Unvented" counts the
chambers that drain but can't be given one. The knob has only its foot to cut, so with `--vents` its
report says this, and the exit code is still 0:

    No vent can be made for:
      A sealed chamber of 22 cells, lowest at layer 3, row 2, column 3.

## Wide holes
Thick resin crawls through a hole that's one cube wide. With `--wide`, each drain hole also takes
the cubes along its sides. In solid material a downward hole loses four more cubes for each of its
own, and a sideways hole three, since it keeps its floor.

    tmp/main examples/button.txt --wide --down bottom

The report on [examples/button.txt](examples/button.txt) then has these parts:

    Side down  Chambers  Cups  Trapped  Holes  Cubes cut  Still trapped
    bottom            1     0        1      1          9              0

    Holes to drill, in this order:
      1. Cut 2 cubes from layer 2, row 3, column 3, toward the bottom (downward), and 7 more to widen it. Still narrow: 1 cube must stay.

    Layer 1
      before   after
      VVVVV    VVVVV
      V###V    V#o#V
      V##VV    VooVV
      V###V    V#o#V
      VVVVV    VVVVV

    Layer 2
      before   after
      VVVVV    VVVVV
      V###V    V#o#V
      V###V    VoooV
      V###V    V#o#V
      VVVVV    VVVVV

That's 7 more and not 8, because widening never cuts a visible cube. Nor does it cut one that holds
a piece together, or is the last of it. The hole is still made, and "Still narrow" counts the cubes
that have to stay, as they stand once it's widened, even if a later hole or vent removes them. That
sentence appears even if no further cube is cut, and comes before any about the drill.

Slices draw the further cubes as `o`. "Cubes cut" includes them, also in choosing the best side, and
"Holes" counts the hole once. `--max-length` limits only its length. Vents aren't widened, and are
never called narrow.

Each hole is chosen as a narrow one, and is widened before the next hole or vent is chosen. So the
plan may differ from the one without `--wide`, and may need fewer holes.

## Limits to know before you print
- A hollow that's drawn with an opening already gets no vent and no warning, though it may hold
  resin like an upturned bottle. That includes a model in which you've drawn the planned holes.
- A vent may be in the floor, where no air comes in above the resin.
- Holes are chosen one at a time and never taken back, so another plan may do better. A drain hole
  may take the only place for a vent, or block a later hole.
- Holes are straight. Where none can be made, a channel with a bend might still drain the resin.
- `--wide` can cost a vent, and now and then leaves more resin. It can also leave a neck of one
  cube, since one shared face counts as holding a piece together. Nothing here judges its strength.
- Reach means only a clear straight line, of any length. Your drill may be too short or too thick
  for it, and it says nothing of the cubes that widen a hole.
- A file that's cut short at the end of a layer can't be told from a whole one, so check the size in
  the report's first line.

## What's proved and what's tested
These things are proved for every model, with any side down and any options:
- **The resin is counted rightly.** A cell is counted as trapped, once, exactly when it's empty and
  has no way out by moves sideways or downward between cells that share a face. What's left is
  counted by that same rule, on the model with exactly the planned cuts.
- **No cut harms the model.** No visible cube is cut, and no cube is cut twice. After each hole with
  its widening, and after each vent, in the listed order, no piece is split or gone.
- **The drain holes work, and none is missed.** Before any widening, each is a straight row,
  sideways or downward and within the limit, that leads from trapped resin to a place that drains
  once the earlier ones are made. No resin stays in it, widened or not. Resin is only left where no
  one further drain hole could safely let it out.
- **Vents are made only with `--vents`, and hold no resin.** Each is a straight row within the
  limit. Asking for them never leaves more resin inside.
- **Only drain holes are widened, and only with `--wide`.** Widening takes the cubes along a hole's
  sides, and none underneath it. One stays only if it's visible, or if cutting it too would split a
  piece or remove the last of it.
- **Each warning is found exactly when it applies.** That covers a hole or vent that no drill
  reaches, a wide hole that's still narrow, and, with `--vents`, a chamber that drains but wouldn't
  be open to the outside with every drain hole plugged.
- **The best side is the best of the six plans,** by the order that's given above.

The proofs begin with the model as it was read, and end with the plans and their warnings before
they're put into words. They cover the runs that finish. That the program always ends, and never
crashes, is only tested. As a second guard, every run checks before it prints that only hidden cubes
are cut, and that no piece is split or gone. That check's way of counting pieces is only tested.

The rest is only tested, with examples and against a slow, plain version on random models:
- The tests check which drawings are refused, and where each cube and its visible mark land.
- They check which allowed drain hole is chosen next, which way it points, and that no shorter part
  of it would safely drain as much.
- They check which cubes stay when widening can't take them all, and how many.
- They check where each vent starts and ends, what it touches and when its turn comes, and that a
  chamber is only left unvented where no vent is allowed.
- They check that chambers are told from cups, and are each listed once with the right volume and
  lowest cell.
- They check the printed report: its table, its figures and places, its words for each hole, its
  reasons for resin that's left, and its slices.

Reading the command line, and the exit codes, are tested with examples alone. To run the proofs and
the tests, use `stet prove --thorough` and `stet test --thorough --scripts`.

## Speed
These models are 200 cubes a side. Times on one machine vary by up to about twice from run to run.

| Model | Seconds | With `--vents` | MB |
|-|-|-|-|
| Empty box | 7 | 11 | 590 |
| Block with 1% bubbles, and a visible skin | 9 | 11 | 710 |
| The same with a hidden skin, so that 80,000 bubbles get holes | 14 | 39 | 770 |
| Nested boxes | 11 | 34 | 590 |
| Box with ribs | 17 | 34 | 550 |
| Gyroid infill | 10 | 33 | 560 |
| One chamber round a core | 3 | 6 | 650 |
| Thin shell round a core that's held by a rod | 3 | 7 | 650 |

The memory is the greater of the two runs'. `--wide` adds up to about a third to the time, and 100
MB. `stet build && slow/speed.sh` compares most of these with the empty box, and the gate's tests
check how much memory planning asks for in small ones.

These shapes are still slow:
- **Hundreds of thousands of holes.** At 200 cubes a side, a foam of a million bubbles takes about
  40 seconds and 1.2 GB, and a block that's a fifth gaps about 50 seconds and 930 MB.
- **Many holes that would cut a part loose.** A brush of 5,000 rods that meet only at their edges,
  100 cubes long, takes about 4 seconds, and one of 9,800 rods, 140 cubes long, about 13.
- **Chains of hollow beads.** If any hole would break the chain, 500 beads take about a second. If
  only their best vents would, or widening their holes, 400 take about half a second with that
  option. In each case, twice as many take four times as long.
- **A very long hidden bar with holes all along it,** and resin at its end that can't use them.
  One of 40,000 cubes beside 20,000 holes takes about 12 seconds, and twice that four times as long.

## Finding your way in the code
`main` reads the model with `model_file`, and prints what `report` composes from the six `outcomes`.
Each outcome has a plan from `planner`, in which `drains` and `vents` propose holes, and `drafts`
checks and cuts them. `rules` says what an allowed hole is, for the claims.

The tests' slow version is src/plain.tests, and `replay` compares a plan with it. The whole reports
that the tests expect are in src/reports.
