// Chooses the drain holes.
//
// Liquid never rises, so the planner works from the lowest level up. A hole there also drains all
// that flows down to it, and gives the pockets beside and above it somewhere to drain to. Within a
// level, it takes the shortest hole from a trapped cell to one that drains, again and again.
import ./cell_set { CellSet }
import ./drainage
import ./geometry { Point, Side }
import ./holes { Hole }
import ./joints
import ./model { Model }
import ./pieces

part planner_proofs

// The model and its trapped cells are as the holes so far have left them.
type Planner {
  original: ProofOnly<Model>,
  model: Model,
  trapped: CellSet,
  down: Side,
  max_length: Int?,
  candidates: Heap<Hole> = Heap(),
  // The holes that would have split the model, listed under each of their cubes.
  refused: Map<Point, List<Hole>> = Map(),
  chosen: List<Hole> = [],
}
  claim holes.can_be_cut(@original, @chosen)
  claim holes.keep_it_whole(@original, @chosen)
  claim holes.is_drilled(@model, @original, @chosen)

// Returns the holes in the order in which to make them.
pub fn plan(model: Model, down: Side, max_length: Int?) -> List<Hole> {
  // No hole passes through a visible cube.
  claim holes.can_be_cut(model, result)

  // No hole splits the model.
  claim holes.keep_it_whole(model, result)

  proof whole_at_first(model)
  var planner = Planner {
    original: proof_only(model),
    model,
    trapped: drainage.trapped_cells(model, down),
    down,
    max_length,
  }

  // A round starts by looking at every wall, so one that adds nothing shows that no hole is left.
  loop {
    count = planner.chosen.size
    planner.run_round()
    if planner.chosen.size == count { return planner.chosen }
  }
}

fn Planner.run_round(edit self) {
  flows = drainage.downstream(@down)
  for inlet in @trapped.filter(cell => flows.any(side => @model.cubes.has(cell.step(side)))) {
    for side in flows {
      if holes.through_wall(@model, inlet, side) is some(hole) { @offer(hole) }
    }
  }

  down = @down
  while @candidates.pop((a, b) => rank(a, down) < rank(b, down)) is some(hole) {
    // Since it was offered, another hole may have drained its inlet or crossed its path.
    is_current =
      @trapped.has(hole.inlet) and holes.through_wall(@model, hole.inlet, hole.toward) == hole
    if not is_current { continue }
    if is_safe(@model, hole) { @choose(hole) } else { @refuse(hole) }
  }
}

fn is_safe(model: Model, hole: Hole) -> Bool {
  proved require holes.crosses_wall(model, hole)
  claim if result { holes.is_whole_with(model, [hole]) }

  cut = hole.cubes()
  proof same_cut(model, hole, cut)
  pieces.survives_cut(model.cubes, cut)
}

// Makes the hole a candidate, if it's short enough and would drain something.
fn Planner.offer(edit self, hole: Hole) {
  if @max_length is some(limit) and hole.length > limit { return }
  if not @trapped.has(hole.inlet) or @trapped.has(hole.outlet()) { return }

  down = @down
  @candidates.push(hole, (a, b) => rank(a, down) < rank(b, down))
}

fn Planner.choose(edit self, hole: Hole) {
  proved require holes.crosses_wall(@model, hole)
  proved require holes.is_whole_with(@model, [hole])

  proof whole_after_one_more(@original, @chosen, @model, hole)
  @chosen.push(hole)
  holes.cut(edit @model, hole)
  cubes = hole.cubes()
  for cube in cubes { @trapped.add(cube) }

  // The hole fills and runs dry, and each cell that drains with it can be another hole's outlet.
  sources = drainage.upstream(@down)
  for outlet in @trapped.remove_reachable(cubes, sources) {
    for side in sources {
      if holes.through_wall(@model, outlet, side) is some(hole_back) {
        @offer(hole_back.reversed())
      }
    }
  }

  @reconsider_beside(cubes)
}

fn Planner.refuse(edit self, hole: Hole) {
  for cube in hole.cubes() { @refused.get_or_insert(cube, []).push_unique(hole) }
}

// A hole that would have cut a part loose is safe once other holes have removed that part. The last
// of them takes a cube that's next to it.
fn Planner.reconsider_beside(edit self, cut: [Point]) {
  for cube in cut {
    for side in Side.all {
      if @refused.swap_remove(cube.step(side)) is some(waiting) {
        for hole in waiting { @offer(hole) }
      }
    }
  }
}

// The lowest hole comes first, then the shortest, and then one that points down. The rest only
// breaks ties, in the order of the model's file.
fn rank(hole: Hole, down: Side) -> (Int, Int, Bool, (Int, Int, Int, Int)) {
  inlet = hole.inlet
  place = (inlet.layer, inlet.row, inlet.column, Int(hole.toward))
  (inlet.height(down), hole.length, hole.toward != down, place)
}
