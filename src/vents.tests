import sim
import ./planner { plan }
import ./replay { check_plan }
import ./samples { Filling, ShortLimit, at, draw, filled_box, random_hollow_model, random_model }

// Returns the vents of the plan with the bottom down, as their first cubes, directions and lengths.
fn vents_in(lines: [Str], max_length: Int? = none) -> List<(Point, Side, Int)> {
  plan(draw(lines), :bottom, Options { max_length, with_vents: true })
    .filter(hole => hole.is_vent)
    .map(vent => (vent.first, vent.toward, vent.length))
}

test "a high vent beats a short one, within the limit" {
  lines = ["VVV VVV VVV VVV VVV", "V#V V.V V.# V#V V#V", "VVV VVV VVV VVV VVV"]
  expect vents_in(lines, each(none, 2)) == [(at(1, 1, 3), :top, 2)]
  expect vents_in(lines, 1) == [(at(2, 1, 2), :right, 1)]
}

test "a vent straight to the outside beats a higher one through a vented chamber" {
  wall = "VVVVV VVVVV VVVVV VVVVV VVVVV"
  expect vents_in([wall, "V#V#V V.V.# V.V.V V.#.V V#VVV", wall])
    == [(at(1, 1, 4), :top, 1), (at(4, 1, 1), :right, 1)]
}

test "one vent opens both of the chambers that its first cube touches" {
  wall = "VVVVV VVVVV VVVVV"
  expect vents_in([wall, "V#V#V V.#.V VV#VV", wall]) == [(at(2, 1, 1), :top, 2)]
}

test "no vent is made where it would fill with resin" {
  // The only row that leads up to open air starts beside resin that no hole can reach.
  wall = "VVVVV VVVVV VVVVV VVVVV VVVVV"
  expect vents_in([wall, "VVVVV V..#V V.V#V #.V#V VVV#V", wall]).is_empty()

  // With a hole in the floor, that resin is gone.
  expect vents_in([wall, "V#VVV V..#V V.V#V V.V#V VVV#V", wall]) == [(at(3, 1, 1), :top, 4)]
}

test "holes and vents take turns for as long as each makes another possible" {
  wall = "VVVVVVVVVV VVVVVVVVVV VVVVVVVVVV"
  model = draw([wall, "VVVVVVVVVV .##.###.#V VVVV#VVV#V", wall])
  expect plan(model, :bottom, Options { max_length: 2, with_vents: true })
      .map(hole => (hole.first.column, hole.is_vent))
    == [(2, false), (4, true), (6, false), (8, true)]
  check_plan(model, :bottom, Options { max_length: 2, with_vents: true })
}

test "the order holds where several vents come between two runs of drain holes" {
  // A search found this model.
  check_plan(
    draw([
      "VVVVVV VVVVVV VVVVVV",
      "VVVVVV V..#.# VVVVVV",
      "V#V#VV V#..#V VVV#VV",
      "VVVVVV #.###V VVVVVV",
      "VVVVVV V###.V VVVVVV",
      "VVVVVV V#VVVV VVVVVV",
    ]),
    :front,
    Options { with_vents: true },
  )
}

test "each hole and vent is the best that's allowed in its turn, and none is left" (
  seed: u64,
  down: Side,
  max_length: ShortLimit?,
) {
  check_plan(random_hollow_model(seed), down, Options { max_length, with_vents: true })
  check_plan(random_model(seed), down, Options { max_length, with_vents: true })
}

test "each hole and vent is the best in its turn in many models, with each side down" {
  down = each(Side.all)
  for seed in 0..10 {
    check_plan(random_hollow_model(u64(seed)), down, Options { with_vents: true })
  }
}

test "a vent isn't widened, and keeps clear of the cubes that widen a hole" {
  wall = "VVVVVVV VVVVVVV VVVVVVV"
  model = draw([wall, "V####VV V...VVV VVVVVVV", wall])
  expect plan(model, :bottom, Options { with_vents: true }).map(hole => hole.cubes())
    == [[at(1, 1, 0)], [at(3, 1, 0)]]
  expect plan(model, :bottom, Options { with_vents: true, is_wide: true }).map(hole => hole.cubes())
    == [[at(1, 1, 0), at(2, 1, 0)]]

  longer = draw([wall, "V#####V V....VV VVVVVVV", wall])
  expect plan(longer, :bottom, Options { with_vents: true, is_wide: true })
      .map(hole => hole.cubes())
    == [[at(1, 1, 0), at(2, 1, 0)], [at(4, 1, 0)]]
}

test "each wide hole and each vent is the best that's allowed in its turn, and none is left" (
  seed: u64,
  down: Side,
  max_length: ShortLimit?,
) {
  options = Options { max_length, with_vents: true, is_wide: true }
  check_plan(random_hollow_model(seed), down, options)
}

test "each wide hole and each vent is the best in its turn in many models, with each side down" {
  down = each(Side.all)
  for seed in 0..10 {
    check_plan(random_hollow_model(u64(seed)), down, Options { with_vents: true, is_wide: true })
  }
}

// That's three times what planner.tests allows without vents, and it notices repeated work too.
test "planning with vents asks for at most 375 bytes a cell, whatever is inside the model" {
  model = filled_box(each(Filling.all), u64(each(0..6)))
  for down in [Side.bottom, Side.top, Side.left] {
    expect sim.bytes_allocated(() => { _ = plan(model, down, Options { with_vents: true }) })
      <= 375 * model.bounds().volume()
  }
}
