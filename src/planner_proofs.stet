part of planner

// `drill` makes its own copy of the drilled model, which has to be the same as the planner's.
proof fn same_in_any_copy(
  original: Model,
  down: Side,
  max_length: Int?,
  chosen: [Hole],
  drilled: Model,
) {
  require holes.is_drilled(drilled, original, chosen), has_no_hole_left(drilled, down, max_length)
  require all_run_dry(drilled, down, chosen)
  claim every other: Model {
    if holes.is_drilled(other, original, chosen) {
      has_no_hole_left(other, down, max_length) and all_run_dry(other, down, chosen)
    }
  } by {
    model.same_cells(other, drilled)
  }
}
