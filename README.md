# drain
Finds where liquid resin stays trapped in a model that's built of cubes. It compares the six ways to
stand the model on the printer, proposes short drain holes, and draws the resin before and after
drilling.

Build it with `stet build`, which writes tmp/main, and run it:

    tmp/main examples/knob.txt
    tmp/main examples/knob.txt --down left --max-length 2

- `--down SIDE` gives the plan for that side down, in place of the best one. The sides are bottom,
  top, left, right, front and back.
- `--max-length CUBES` allows no longer hole.
- `-` in place of the file reads standard input.

It exits with 0 after a report, even if resin is left. It exits with 1 for a mistake in the model,
with 2 for a wrong option or a file that can't be read, and with 3 if the report can't be written.

## Drawing a model
Draw each layer as seen from above, with its back row first. Start with the bottom layer, and leave
a blank line between layers. All the layers have to be the same size.

| Symbol | Meaning |
|-|-|
| `#` | a hidden cube, which a hole may pass through |
| `V` | a cube with a visible surface, which is never cut |
| `.` | an empty cell |
| `;` | the start of a comment, to the end of the line |

## The report
This is the report on [examples/knob.txt](examples/knob.txt):

    The model is 7 wide, 5 deep and 5 high, with 79 cubes (77 visible) in 1 piece.

    Side down  Chambers  Cups  Trapped  Holes  Cubes cut  Still trapped
    bottom            1     0       22      1          2              0  best
    top               1     0       22      0          0             22
    left              1     0       22      1          2              8
    right             1     0       22      1          2              8
    front             1     0       22      1          2              6
    back              1     0       22      1          2              6

    Printed with its bottom down, it traps 22 cells of resin:
      A sealed chamber of 22 cells, lowest at layer 3, row 2, column 3.

    Holes to drill, in this order:
      1. Cut 2 cubes from layer 2, row 3, column 4, toward the bottom (downward).

    Recounted, the drilled model traps no resin.

    Slices, laid out as in the model's file:
      # hidden cube   V visible cube   . air   ~ trapped resin   o hole

    Layer 1
      before    after
      .......   .......
      ..VVV..   ..VVV..
      ..V#V..   ..VoV..
      ..VVV..   ..VVV..
      .......   .......

    Layer 2
      before    after
      .......   .......
      .VVVVV.   .VVVVV.
      .VV#VV.   .VVoVV.
      .VVVVV.   .VVVVV.
      .......   .......

    Layers 3 to 4
      before    after
      .VVVVV.   .VVVVV.
      VV~~~VV   VV...VV
      V~~~~~V   V.....V
      VV~~~VV   VV...VV
      .VVVVV.   .VVVVV.

Volumes are in cells. A *sealed chamber* has no opening, and a *cup* has only ways out that lead
upward. The best orientation leaves the least resin after drilling, and then needs the fewest holes.
Places and slices always follow the file, counting from 1, whichever side is down.

## What's proved and what's tested
Proved, for every model and orientation:
- A cell is counted as trapped exactly when it's empty and has no way out by moves sideways or
  downward, between empty cells that share a face. So liquid never passes an edge or a corner.
- The resin that's left is found by that same rule, on the model with exactly the planned holes.
- The drilled model has every visible cube. That's because drilling checks each cube on every run,
  and would stop the program. That the planner never proposes such a hole is only tested.

Checked on every run, before anything is printed: the holes split no piece of the model, and remove
none whole. That check is only tested.

Only tested, with examples and against a slow, plain version on random models: reading the file,
telling chambers from cups, choosing the holes and the orientation, leaving resin only where no
allowed hole is left, and the printed figures, places and slices. The holes are chosen one at a
time, so they aren't always the fewest possible.

## Speed
A hollow model of 200 cubes a side takes about 6 seconds and 450 MB. The slowest models have
thousands of thin parts that meet only at their edges: a brush of 1,800 such rods, 60 cubes long,
also takes about 6 seconds, and that grows steeply with its size.
