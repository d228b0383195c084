import sim
import ./geometry { Point }
import ./plain
import ./replay { check_plan }
import ./samples { Filling, ShortLimit, at, draw, filled_box, random_hollow_model, random_model }

// Returns the hole that leads straight away from a trapped cell.
fn straight(inlet: Point, toward: Side, length: Int) -> Hole {
  Hole { first: inlet.step(toward), toward, length }
}

fn cubes_cut(model: Model, max_length: Int?) -> List<List<Point>> {
  plan(model, :bottom, Options { max_length }).map(hole => hole.cubes())
}

test "a chamber gets one hole, and it's in the floor if no wall is thinner" {
  model = draw(["#### #### #### ####", "#### #..# #..# ####", "#### #### #### ####"])
  expect plan(model, :bottom) == [straight(at(1, 1, 1), :bottom, 1)]
  expect plan(model, :right) == [straight(at(2, 1, 1), :right, 1)]
}

test "a thin wall beats a thick floor" {
  model = draw([
    "VVV VVV VVV VVV",
    "V#V V#V V.# VVV",
    "VVV VVV VVV VVV",
  ])
  expect plan(model, :bottom) == [straight(at(1, 1, 2), :right, 1)]
}

test "a longer hole that drains everything beats a shorter one higher up, within the limit" {
  model = draw(samples.thick_floored_chamber)
  expect plan(model, :bottom, Options { max_length: each(none, 2) })
    == [straight(at(1, 1, 2), :bottom, 2)]
  expect plan(model, :bottom, Options { max_length: 1 }) == [straight(at(1, 1, 3), :right, 1)]
}

test "a pocket with no way to the outside drains through its neighbor" {
  model = draw([
    "VVVVV VVVVV VVVVV",
    "VVV#V V.#.V VVVVV",
    "VVVVV VVVVV VVVVV",
  ])
  expect plan(model, :bottom)
    == [straight(at(3, 1, 1), :bottom, 1), straight(at(1, 1, 1), :right, 1)]
}

test "no hole leads into a pocket that can't drain" {
  model = draw([
    "VVVVV VVVVV VVVVV",
    "VVVVV V.#.V VVVVV",
    "VVVVV VVVVV VVVVV",
  ])
  expect plan(model, each(Side.all)).is_empty()
}

test "the shortest hole is passed over if a part hangs from its cube" {
  // The cup's floor holds on only by the cube at its left, which holds on only by the left wall.
  model = draw([
    ".... VVVV",
    "VV.. #.##",
    ".... VVVV",
  ])
  expect cubes_cut(model, none) == [[at(2, 1, 1)]]

  // Here the cube at the far left hangs on, and the only other way out is longer.
  longer = draw([
    "..VVV ..VVV ..VVV",
    ".VVVV V#.## ..VVV",
    "..VVV .VVVV ..VVV",
  ])
  expect plan(longer, :bottom) == [straight(at(2, 1, 1), :right, 2)]
}

test "a hole goes on past where it breaks out, if the rest of its row would fall off" {
  model = draw([
    "VVV.. VVV.. VVV..",
    "VVV.. V.### VVV..",
    "VV... VV... VV...",
  ])
  expect plan(model, :bottom) == [straight(at(1, 1, 1), :right, 3)]
  expect plan(model, :bottom, Options { max_length: 2 }).is_empty()
}

test "a low hole is made as soon as it's safe, which saves a hole higher up" {
  // The lowest hole would cut loose the cube above it, until another hole has removed that cube.
  model = draw(["VVVVV VVVVV VVVV. VVV..", "VVVVV V...# V.V.# #.V..", "VVVVV VVVVV VVVV. VVV.."])
  expect plan(model, :bottom)
    == [straight(at(3, 1, 2), :right, 1), straight(at(3, 1, 1), :right, 1)]
}

test "a longer hole is made as soon as the part that hangs from its first cube is gone" {
  model = draw([
    "VVVVVV VVVVVV VVVV.. VVV...",
    "VVVVVV V...## V.V.#. #.V...",
    "VVVVVV VVVVVV VVVV.. VVV...",
  ])
  expect cubes_cut(model, none) == [[at(4, 1, 2)], [at(4, 1, 1), at(5, 1, 1)]]
}

test "a hole takes the whole of a pin that would otherwise fall into the chamber" {
  model = draw([
    "VVVVV VVVVV VVVVV VVVVV VVVVV",
    "VVVVV V...V V...V V...V VVVVV",
    "VVVVV V...V V.### V...V VVVVV",
    "VVVVV V...V V...V V...V VVVVV",
    "VVVVV VVVVV VVVVV VVVVV VVVVV",
  ])
  expect cubes_cut(model, none) == [[at(2, 2, 2), at(3, 2, 2), at(4, 2, 2)]]
}

test "a key's five chambers get one hole each, in the floor, whichever side is down" {
  wall = "################"
  hollow = "#..#..#..#..#..#"
  key = draw([
    "{wall} {wall} {wall} {wall}",
    "{wall} {hollow} {hollow} {wall}",
    "{wall} {hollow} {hollow} {wall}",
    "{wall} {wall} {wall} {wall}",
  ])
  down = each(Side.all)
  expect plan(key, down).map(hole => (hole.toward, hole.length)) == List.filled(5, (down, 1))
}

test "a hole may open out at its side, where a visible cube is straight ahead" {
  model = draw(["VVVV VVVV VVVV", "VV.V V.#V VVVV", "VVVV VVVV VVVV"])
  expect cubes_cut(model, none) == [[at(2, 1, 1)]]
}

test "a hole may start at the resin's side, as it does in a stem that's off center" {
  model = draw(["VVVV VVVV VVVV", "VV#V V.#V VVVV", "VVVV VVVV VVVV"])
  expect cubes_cut(model, none) == [[at(2, 1, 1), at(2, 1, 0)]]
}

test "a hole ends where it breaks out, and doesn't go on as a groove along the surface" {
  model = draw(["VVVVVV VVVVVV VVVVVV", "VV.... V.#### VVVVVV", "VVVVVV VVVVVV VVVVVV"])
  expect cubes_cut(model, each(none, 1)) == [[at(2, 1, 1)]]
}

test "each hole is the best that's allowed and drains its inlet, and no allowed hole is left" (
  seed: u64,
  down: Side,
  max_length: ShortLimit?,
) {
  check_plan(random_model(seed), down, Options { max_length })
}

// A quick run may draw only a few models for the test above, and those may need no holes.
test "each hole is the best that's allowed in many models, with each side down" {
  down = each(Side.all)
  for seed in 0..40 { check_plan(random_model(u64(seed)), down) }
}

test "a hole that's refused at first is made once another has made it safe" {
  // A search found these models.
  check_plan(random_model(1173), :right)
  check_plan(random_model(13549), :top)

  // In these, it has to come before a hole that's higher up.
  check_plan(random_model(5434), :bottom)
  check_plan(random_model(20226), :front)
  check_plan(random_model(29445), :right)
}

test "the order holds where a growing hole meets other resin, or another hole" {
  // A search found these models. In the first, the hole passes under higher resin.
  check_plan(random_model(404), :right)

  // Another hole gives it a way out.
  check_plan(random_model(1814), :bottom)

  // Another hole drains its lowest inlet, but not the one above it.
  check_plan(random_model(74251), :bottom)
}

test "a hole that takes several turns to grow ends at the nearest hole that's made beside it" {
  // A hidden spine leads from the chamber at the right, past the holes of two others.
  length = each(30..36)
  (skin, spine) = ("V".repeat(length), "#".repeat(length))
  wall = "VVVV{skin}VV"
  model = draw([
    "{wall} {wall} {wall}",
    "{wall} V.V.{skin}VV {wall}",
    "V#V#{skin}VV V#V#{skin}VV {wall}",
    "{wall} V###{spine}.V {wall}",
    "{wall} {wall} {wall}",
  ])
  expect plan(model, :bottom).map(hole => (hole.first, hole.length))
    == [(at(1, 2, 1), 2), (at(3, 2, 1), 2), (at(length + 3, 3, 1), length + 1)]
}

test "a wide hole may drain another pocket, which then needs no hole of its own" {
  model = draw(["VVVV VVVV VVVV VVVV", "VVVV V.## VV#V VV.V", "VVVV VVVV VVVV VVVV"])
  expect plan(model, :bottom).size == 2
  expect plan(model, :bottom, Options { is_wide: true })
    == [Hole { ..straight(at(1, 1, 1), :right, 2), widening: [at(2, 1, 2)] }]
}

test "each wide hole is the best that's allowed once the earlier ones are widened" (
  seed: u64,
  down: Side,
  max_length: ShortLimit?,
) {
  check_plan(random_model(seed), down, Options { max_length, is_wide: true })
  check_plan(random_hollow_model(seed), down, Options { max_length, is_wide: true })
}

test "each wide hole is the best that's allowed in many models, with each side down" {
  down = each(Side.all)
  for seed in 0..20 {
    check_plan(random_model(u64(seed)), down, Options { is_wide: true })
  }
}

// The tests below don't say what a hole is. They cut rows of cubes, and see what runs out.

fn shorter_parts(row: [Point]) -> List<List<Point>> {
  var parts = List<List<Point>>()
  for size in 1..row.size {
    for start in 0..=row.size - size { parts.push(copy row[start..start + size]) }
  }

  parts
}

fn check_nothing_is_missed_or_wasted(model: Model, down: Side, max_length: Int?) {
  var shape = plain.shape_of(model)
  for cut in plan(model, down, Options { max_length }).map(hole => hole.cubes()) {
    left = shape.without(cut).trapped(down)
    for part in shorter_parts(cut) {
      expect shape.without(part).trapped(down) != left or not shape.stays_whole(part)
    }

    shape = shape.without(cut)
  }

  wet = shape.trapped(down)
  for row in shape.hidden_rows() {
    if row.size > (max_length else row.size) or not shape.is_drained_by(row, wet, down) { continue }
    has_spare_cubes = shorter_parts(row).any(part => shape.is_drained_by(part, wet, down))
    expect has_spare_cubes or not shape.stays_whole(row)
  }
}

test "no hole is longer than it needs to be, and no other row of cubes would safely drain more" (
  seed: u64,
  down: Side,
  max_length: ShortLimit?,
) {
  check_nothing_is_missed_or_wasted(random_model(seed), down, max_length)
}

test "nothing is missed or wasted in many models, with each side down" {
  down = each(Side.all)
  for seed in 0..40 {
    check_nothing_is_missed_or_wasted(random_model(u64(seed)), down, none)
  }
}

// A model of 200 cubes a side has to fit in 1 GB, which is 125 bytes a cell. Freed memory counts
// here too, so this also notices repeated work, and unlike a clock it gives the same answer each
// time.
test "planning asks for at most 125 bytes a cell, whatever is inside the model" {
  model = filled_box(each(Filling.all), u64(each(0..6)))
  for down in [Side.bottom, Side.top, Side.left] {
    expect sim.bytes_allocated(() => { _ = plan(model, down) }) <= 125 * model.bounds().volume()
  }
}
