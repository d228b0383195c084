// Chooses the drain holes.
//
// Liquid never rises, so the planner works from the lowest level up. A hole there also drains all
// that flows down to it, and gives the pockets beside and above it somewhere to drain to. Within a
// level, it takes the shortest hole from a trapped cell to one that drains, again and again.
import ./cell_set { CellSet }
import ./drainage
import ./geometry { Point, Side }
import ./holes { Hole }
import ./joints
import ./model { Model }
import ./pieces

part planner_proofs

// The model and its trapped cells are as the holes so far have left them.
type Planner {
  original: ProofOnly<Model>,
  model: Model,
  trapped: CellSet,
  down: Side,
  max_length: Int?,
  candidates: Heap<Hole> = Heap(),
  // The holes that would have split the model, listed under each of their cubes.
  refused: Map<Point, List<Hole>> = Map(),
  chosen: List<Hole> = [],
}
  claim holes.can_be_cut(@original, @chosen)
  claim holes.keep_it_whole(@original, @chosen)
  claim holes.is_drilled(@model, @original, @chosen)
  claim are_allowed(@original, @down, @max_length, @chosen)
  claim drainage.holds_the_trapped_cells(@trapped, @model, @down)

// Returns the holes in the order in which to make them.
pub fn plan(model: Model, down: Side, max_length: Int?) -> List<Hole> {
  // No hole passes through a visible cube.
  claim holes.can_be_cut(model, result)

  // No hole splits the model.
  claim holes.keep_it_whole(model, result)

  // Each hole is allowed, and liquid is only left where no further one is.
  claim are_allowed(model, down, max_length, result)
  claim every drilled: Model {
    if holes.is_drilled(drilled, model, result) { has_no_hole_left(drilled, down, max_length) }
  }

  proof whole_at_first(model)
  var planner = Planner {
    original: proof_only(model),
    model,
    trapped: drainage.trapped_cells(model, down),
    down,
    max_length,
  }

  // A round starts by looking at every wall, so one that adds nothing shows that no hole is left.
  loop {
    count = planner.chosen.size
    planner.run_round()
    if planner.chosen.size == count {
      proof none_left_in_any_copy(model, down, max_length, planner.chosen, planner.model)
      return planner.chosen
    }
  }
}

fn Planner.run_round(edit self) {
  claim if @chosen.size == old @chosen.size { has_no_hole_left(@model, @down, @max_length) }

  @offer_every_wall()
  down = @down
  while @candidates.pop((a, b) => rank(a, down) < rank(b, down)) is some(hole) {
    invariant if @chosen.size == old @chosen.size {
      every allowed: Hole {
        if is_allowed(@model, @down, @max_length, allowed) { @candidates.items().has(allowed) }
      }
    }

    // Since it was offered, another hole may have drained its inlet or crossed its path.
    is_current = @would_drain(hole) and holes.through_wall(@model, hole.inlet, hole.toward) == hole
    if not is_current { continue }
    if is_safe(@model, hole) { @choose(hole) } else { @refuse(hole) }
  }
}

fn Planner.offer_every_wall(edit self) {
  claim identical(self, Planner { ..old self, candidates: @candidates })
  claim every hole: Hole {
    if is_allowed(@model, @down, @max_length, hole) { @candidates.items().has(hole) }
  }

  flows = drainage.downstream(@down)
  inlets = @trapped.filter(cell => flows.any(side => @model.cubes.has(cell.step(side))))
  prove every hole: Hole {
    if is_allowed(@model, @down, @max_length, hole) { inlets.has(hole.inlet) }
  } by {
    prove @trapped.has(hole.inlet) and flows.has(hole.toward)
    prove hole.passes_through(hole.inlet.step(hole.toward))
    prove @model.cubes.has(hole.inlet.step(hole.toward))
  }

  for done, inlet in inlets {
    invariant identical(self, Planner { ..old self, candidates: @candidates })
    invariant every hole: Hole {
      if is_allowed(@model, @down, @max_length, hole) and inlets[..done].has(hole.inlet) {
        @candidates.items().has(hole)
      }
    }

    for at, side in flows {
      invariant identical(self, Planner { ..old self, candidates: @candidates })
      invariant every hole: Hole {
        if is_allowed(@model, @down, @max_length, hole)
            and (inlets[..done].has(hole.inlet)
              or (hole.inlet == inlet and flows[..at].has(hole.toward))) {
          @candidates.items().has(hole)
        }
      }

      if holes.through_wall(@model, inlet, side) is some(hole) { @offer(hole) }
    }
  }
}

fn is_safe(model: Model, hole: Hole) -> Bool {
  proved require holes.crosses_wall(model, hole)
  claim result == holes.is_whole_with(model, [hole])

  cut = hole.cubes()
  proof same_cut(model, hole, cut)
  pieces.survives_cut(model.cubes, cut)
}

// Returns whether the hole is short enough, and would drain something.
fn Planner.would_drain(self, hole: Hole) -> Bool {
  claim if holes.crosses_wall(@model, hole) { result == is_drain(@model, @down, @max_length, hole) }

  if @max_length is some(limit) and hole.length > limit { return false }
  hole.toward != @down.opposite() and @trapped.has(hole.inlet) and not @trapped.has(hole.outlet())
}

fn Planner.offer(edit self, hole: Hole) {
  claim identical(self, Planner { ..old self, candidates: @candidates })
  claim every other in (old @candidates).items() { @candidates.items().has(other) }
  claim if is_allowed(@model, @down, @max_length, hole) { @candidates.items().has(hole) }

  if not @would_drain(hole) { return }

  down = @down
  @candidates.push(hole, (a, b) => rank(a, down) < rank(b, down))
}

fn Planner.choose(edit self, hole: Hole) {
  proved require is_allowed(@model, @down, @max_length, hole)

  proof whole_after_one_more(@original, @chosen, @model, hole)
  proof one_more_is_allowed(@original, @down, @max_length, @chosen, @model, hole)
  @chosen.push(hole)
  holes.cut(edit @model, hole)
  cubes = hole.cubes()
  proof hole_runs_dry(old @model, @model, @down, @max_length, hole, cubes, hole.outlet(), 0)
  drained =
    drainage.drain_through(edit @trapped, cubes, @down, proof_only(old @model), proof_only(@model))

  // Each cell that drains with the hole can be another hole's outlet.
  sources = drainage.upstream(@down)
  for outlet in drained {
    for side in sources {
      if holes.through_wall(@model, outlet, side) is some(hole_back) {
        @offer(hole_back.reversed())
      }
    }
  }

  @reconsider_beside(cubes)
}

fn Planner.refuse(edit self, hole: Hole) {
  for cube in hole.cubes() { @refused.get_or_insert(cube, []).push_unique(hole) }
}

// A hole that would have cut a part loose is safe once other holes have removed that part. The last
// of them takes a cube that's next to it.
fn Planner.reconsider_beside(edit self, cut: [Point]) {
  for cube in cut {
    for side in Side.all {
      if @refused.swap_remove(cube.step(side)) is some(waiting) {
        for hole in waiting { @offer(hole) }
      }
    }
  }
}

// The lowest hole comes first, then the shortest, and then one that points down. The rest only
// breaks ties, in the order of the model's file.
fn rank(hole: Hole, down: Side) -> (Int, Int, Bool, (Int, Int, Int, Int)) {
  inlet = hole.inlet
  place = (inlet.layer, inlet.row, inlet.column, Int(hole.toward))
  (inlet.height(down), hole.length, hole.toward != down, place)
}

// The rules for a hole, as the notes word them.

pub spec fn is_allowed(model: Model, down: Side, max_length: Int?, hole: Hole) -> Bool {
  holes.crosses_wall(model, hole)
    and is_drain(model, down, max_length, hole)
    and holes.is_whole_with(model, [hole])
}

// The hole is short enough, and leads sideways or downward from trapped liquid to a place that
// drains.
pub spec fn is_drain(model: Model, down: Side, max_length: Int?, hole: Hole) -> Bool {
  hole.length <= (max_length else hole.length)
    and hole.toward != down.opposite()
    and not model.cubes.has(hole.inlet)
    and not drainage.can_drain(model, down, hole.inlet)
    and every outlet: Point {
      if hole.comes_out_at(outlet) { drainage.can_drain(model, down, outlet) }
    }
}

// Each hole is allowed in the model as the earlier ones have left it.
pub spec fn are_allowed(model: Model, down: Side, max_length: Int?, planned: [Hole]) -> Bool {
  every index, hole in planned {
    every drilled: Model {
      if holes.is_drilled(drilled, model, planned[..index]) {
        is_allowed(drilled, down, max_length, hole)
      }
    }
  }
}

pub spec fn has_no_hole_left(model: Model, down: Side, max_length: Int?) -> Bool {
  every hole: Hole { not is_allowed(model, down, max_length, hole) }
}
