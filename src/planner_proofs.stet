part of planner

proof fn whole_at_first(model: Model) {
  claim holes.keep_it_whole(model, [])

  spec cubes = model.cubes.points()
  joints.whole_uncut(cubes)
  joints.whole_if_equal(cubes, cubes, cubes, holes.cubes_left(model, []))
}

proof fn same_cut(model: Model, hole: Hole, cut: [Point]) {
  spec cubes = model.cubes.points()
  spec left = holes.cubes_left(model, [hole])

  require every point: Point { cut.has(point) == hole.passes_through(point) }

  claim joints.stays_whole(cubes, left) == joints.stays_whole(cubes, joints.without(cubes, cut))

  if joints.stays_whole(cubes, left) {
    joints.whole_if_equal(cubes, left, cubes, joints.without(cubes, cut))
  } else if joints.stays_whole(cubes, joints.without(cubes, cut)) {
    joints.whole_if_equal(cubes, joints.without(cubes, cut), cubes, left)
  }
}

proof fn whole_after_one_more(original: Model, chosen: [Hole], drilled: Model, hole: Hole) {
  require holes.keep_it_whole(original, chosen), holes.is_drilled(drilled, original, chosen)
  require holes.is_whole_with(drilled, [hole])
  claim holes.keep_it_whole(original, chosen + [hole])

  spec before = holes.cubes_left(original, chosen[..chosen.size])
  spec after = holes.cubes_left(original, chosen + [hole])
  joints.whole_if_equal(drilled.cubes.points(), holes.cubes_left(drilled, [hole]), before, after)
  prove holes.is_whole_with(original, chosen[..chosen.size])
  joints.whole_after_both(original.cubes.points(), before, after)
  prove every count in 0..=chosen.size { (chosen + [hole])[..count] == chosen[..count] }
}
