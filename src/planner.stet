// Chooses the drain holes, and any vents. A DrainFinder and a VentFinder propose them, a Draft
// holds them to the rules and makes them, and this module decides whose turn it is.
//
// Liquid never rises, so the planner works from the lowest level up. A hole there also drains all
// that flows down to it, and gives the pockets beside and above it somewhere to drain to. Within a
// level, it takes the shortest hole from a trapped cell to one that drains, again and again.
import ./drafts { Draft }
import ./drains { DrainFinder, is_needed }
import ./geometry { Side }
import ./holes { Hole }
import ./model { Model }
import ./options { Options }
import ./rules {
  adds_drain_holes, all_run_dry, are_allowed, has_no_hole_left, has_no_vent, have_their_widths,
  may_come_next, starts_with,
}
import ./vents { VentFinder }

part planner_proofs

type Planner { draft: Draft, drain_finder: DrainFinder, vent_finder: VentFinder? = none }

// Returns the holes in the order in which to make them.
pub fn plan(model: Model, down: Side, options: Options = Options {}) -> List<Hole> {
  // No hole passes through a visible cube.
  claim holes.can_be_cut(model, result)

  // No hole splits the model.
  claim holes.keep_it_whole(model, result)

  // Each hole is allowed, and liquid is only left where no further one is.
  claim are_allowed(model, down, options.max_length, result)
  claim every drilled: Model {
    if holes.is_drilled(drilled, model, result) {
      has_no_hole_left(drilled, down, options.max_length)
    }
  }

  // If asked for, each drain hole is widened as far as it safely can be. No other hole is.
  claim have_their_widths(model, down, options.is_wide, result)

  // No liquid stays in a hole, even where it's widened.
  claim every drilled: Model {
    if holes.is_drilled(drilled, model, result) { all_run_dry(drilled, down, result) }
  }

  // Asking for vents only adds to the plan.
  claim starts_with(
    result,
    drained_without_vents(model, down, options.without_vents()).draft.chosen,
  )
  claim if not options.with_vents {
    result == drained_without_vents(model, down, options.without_vents()).draft.chosen
      and has_no_vent(result)
  }

  // The first drain holes are chosen without knowing whether vents will follow.
  var planner = drained_without_vents(model, down, options.without_vents())
  if options.with_vents { planner.let_air_in(model) }

  proof same_in_any_copy(model, down, options.max_length, planner.draft.chosen, planner.draft.model)
  planner.draft.chosen
}

fn drained_without_vents(model: Model, down: Side, options: Options) -> Planner {
  claim identical(result.draft.original, model)
    and result.draft.down == down
    and result.draft.options == options
  claim has_no_hole_left(result.draft.model, down, options.max_length)
  claim has_no_vent(result.draft.chosen)

  var planner = Planner {
    draft: Draft(model, down, options),
    drain_finder: DrainFinder(model.bounds()),
  }

  planner.add_drain_holes()
  planner
}

// Adds vents, then the drain holes that they make possible, and so on until nothing is added.
fn Planner.let_air_in(edit self, undrilled: Model) {
  proved require has_no_hole_left(@draft.model, @draft.down, @draft.options.max_length)
  claim has_no_hole_left(@draft.model, @draft.down, @draft.options.max_length)
  claim starts_with(@draft.chosen, old @draft.chosen)

  @vent_finder = VentFinder(undrilled, @draft.trapped, @draft.down, @draft.options)
  var has_seen_every_wall = true
  loop {
    // The proof can do without this line, but it says why the loop may end where it does.
    invariant if has_seen_every_wall {
      has_no_hole_left(@draft.model, @draft.down, @draft.options.max_length)
    }

    if @add_vents() {
      // Each vent has started the holes beside it again, so there's no need for a whole round.
      @add_proposed_drain_holes()
      has_seen_every_wall = false
    } else if has_seen_every_wall {
      return
    } else {
      // This last look is what shows that no hole is left.
      @add_drain_holes()
      has_seen_every_wall = true
    }
  }
}

// Returns whether it added any.
fn Planner.add_vents(edit self) -> Bool {
  claim starts_with(@draft.chosen, old @draft.chosen)
  claim result or identical(@draft.model, old @draft.model)

  count = @draft.chosen.size
  while edit @vent_finder is some(finder) and finder.propose(@draft.model) is some(vent) {
    if @draft.allows(vent) { @choose(vent) }
  }

  @draft.chosen.size > count
}

fn Planner.add_drain_holes(edit self) {
  claim has_no_hole_left(@draft.model, @draft.down, @draft.options.max_length)
  claim adds_drain_holes(@draft.chosen, old @draft.chosen)

  // A round starts by looking at every wall, so one that adds nothing shows that no hole is left.
  loop {
    count = @draft.chosen.size
    @run_round()
    if @draft.chosen.size == count { return }
  }
}

// No hole starts above the level that the round has got to, since most of that liquid will have
// drained by then.
fn Planner.run_round(edit self) {
  claim adds_drain_holes(@draft.chosen, old @draft.chosen)
  claim if @draft.chosen.size == old @draft.chosen.size {
    has_no_hole_left(@draft.model, @draft.down, @draft.options.max_length)
  }

  down = @draft.down
  var walls = @draft.wet_walls()
  walls.sort_by_int(cube => cube.height(down))
  for done, first in walls {
    invariant if @draft.chosen.size == old @draft.chosen.size {
      identical(@draft, old @draft) and every needed: Hole {
        if is_needed(@draft, needed) and walls[..done].has(needed.first) {
          @drain_finder.will_try(needed, down)
        }
      }
    }

    // No hole from this wall or a later one could come before these.
    @add_proposed_drain_holes(below: first.height(down))
    @drain_finder.start_at(@draft, first)
  }

  @add_proposed_drain_holes()
  proof if @draft.chosen.size == old @draft.chosen.size { drains.none_left_if_none_needed(@draft) }
}

// Makes the holes that grow from the walls so far, or only those that are below a level.
fn Planner.add_proposed_drain_holes(edit self, below: Int? = none) {
  claim adds_drain_holes(@draft.chosen, old @draft.chosen)
  claim if below is none { @drain_finder.has_none_to_try() }
  claim if @draft.chosen.size == old @draft.chosen.size {
    identical(@draft, old @draft) and @drain_finder.has_lost_no_hole(old @drain_finder, @draft)
  }

  while @drain_finder.propose(@draft, below) is some(hole) { @choose(hole) }
}

fn Planner.choose(edit self, hole: Hole) {
  proved require may_come_next(@draft.model, @draft.down, @draft.options.max_length, hole)
  claim @draft.chosen.size == old @draft.chosen.size + 1
  claim starts_with(@draft.chosen, old @draft.chosen)
  claim @draft.chosen[@draft.chosen.size - 1].narrow() == hole

  drained = @draft.add(hole)
  if edit @vent_finder is some(finder) { finder.note_cut(hole, drained) }
  @drain_finder.note_drained(@draft, drained)
}
