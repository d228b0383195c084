// Chooses the drain holes, and any vents.
//
// Liquid never rises, so the planner works from the lowest level up. A hole there also drains all
// that flows down to it, and gives the pockets beside and above it somewhere to drain to. Within a
// level, it takes the shortest hole from a trapped cell to one that drains, again and again.
//
// A hole starts at each hidden cube that trapped liquid would flow into, and grows by many cubes in
// each of its turns, until it breaks out safely or another hole has drained that liquid. None
// starts above the level that the planner has got to, since most of that liquid will have drained
// by then. Any widening comes after a hole is chosen.
import ./cell_set { CellSet }
import ./drainage
import ./geometry { Point, Side, share_a_face }
import ./holes { Hole }
import ./joints
import ./model { Model }
import ./pieces
import ./rules {
  adds_drain_holes, all_run_dry, are_allowed, flows_back, flows_onward, has_its_width,
  has_no_hole_left, has_no_vent, have_their_widths, is_allowed, is_drain, is_dry_vent, is_fed,
  leads_out, may_come_next, starts_with,
}
import ./vents { VentFinder }
import ./widening

part planner_proofs

// The model and its trapped cells are as the holes so far have left them.
type Planner {
  original: ProofOnly<Model>,
  model: Model,
  trapped: CellSet,
  down: Side,
  max_length: Int?,
  is_wide: Bool,
  candidates: Heap<Candidate> = Heap(),
  // The cubes from which holes have started, and for each side, the later cubes that a hole toward
  // it has gone on from. They lead back to the holes that have to start again when a cell drains.
  started: CellSet,
  grown_through: List<CellSet>,
  chosen: List<Hole> = [],
  vent_finder: VentFinder? = none,
}
  claim holes.can_be_cut(@original, @chosen)
  claim holes.keep_it_whole(@original, @chosen)
  claim holes.is_drilled(@model, @original, @chosen)
  claim are_allowed(@original, @down, @max_length, @chosen)
  claim have_their_widths(@original, @down, @is_wide, @chosen)
  claim all_run_dry(@model, @down, @chosen)
  claim drainage.holds_the_trapped_cells(@trapped, @model, @down)

// A narrow drain hole. It doesn't hold a Hole, whose list would slow the heap down.
// `level` is the height of the lowest trapped cell that flowed into the hole when it was offered.
data Candidate { first: Point, toward: Side, length: Int, level: Int }

fn Candidate.hole(self) -> Hole { Hole { first: @first, toward: @toward, length: @length } }

// Returns the holes in the order in which to make them.
pub fn plan(
  model: Model,
  down: Side,
  max_length: Int?,
  with_vents: Bool = false,
  is_wide: Bool = false,
) -> List<Hole> {
  // No hole passes through a visible cube.
  claim holes.can_be_cut(model, result)

  // No hole splits the model.
  claim holes.keep_it_whole(model, result)

  // Each hole is allowed, and liquid is only left where no further one is.
  claim are_allowed(model, down, max_length, result)
  claim every drilled: Model {
    if holes.is_drilled(drilled, model, result) { has_no_hole_left(drilled, down, max_length) }
  }

  // If asked for, each drain hole is widened as far as it safely can be. No other hole is.
  claim have_their_widths(model, down, is_wide, result)

  // No liquid stays in a hole, even where it's widened.
  claim every drilled: Model {
    if holes.is_drilled(drilled, model, result) { all_run_dry(drilled, down, result) }
  }

  // Asking for vents only adds to the plan.
  claim starts_with(result, drained_without_vents(model, down, max_length, is_wide).chosen)
  claim if not with_vents {
    result == drained_without_vents(model, down, max_length, is_wide).chosen and has_no_vent(result)
  }

  var planner = drained_without_vents(model, down, max_length, is_wide)
  if with_vents { planner.let_air_in(model) }

  proof same_in_any_copy(model, down, max_length, planner.chosen, planner.model)
  planner.chosen
}

fn drained_without_vents(model: Model, down: Side, max_length: Int?, is_wide: Bool) -> Planner {
  claim identical(result.original, model)
    and result.down == down
    and result.max_length == max_length
    and result.is_wide == is_wide
  claim has_no_hole_left(result.model, down, max_length) and has_no_vent(result.chosen)

  proof whole_at_first(model)
  var planner = Planner {
    original: proof_only(model),
    model,
    trapped: drainage.trapped_cells(model, down),
    down,
    max_length,
    is_wide,
    started: CellSet(model.bounds()),
    grown_through: Side.all.map(_ => CellSet(model.bounds())),
  }

  planner.add_drain_holes()
  planner
}

// Adds vents, then the drain holes that they make possible, and so on until nothing is added.
fn Planner.let_air_in(edit self, undrilled: Model) {
  proved require has_no_hole_left(@model, @down, @max_length)
  claim has_no_hole_left(@model, @down, @max_length)
  claim starts_with(@chosen, old @chosen)

  @vent_finder = VentFinder(undrilled, @trapped, @down, @max_length)
  while @add_vents() {
    // Each vent has offered the holes beside it, so there's no need to look at every wall each
    // time.
    loop {
      @take_turns()
      if not @add_vents() { break }
    }

    // This last look is what shows that no hole is left.
    @add_drain_holes()
  }
}

// Returns whether it added any.
fn Planner.add_vents(edit self) -> Bool {
  claim starts_with(@chosen, old @chosen)
  claim result or identical(@model, old @model)

  count = @chosen.size
  while edit @vent_finder is some(finder) and finder.propose(@model) is some(vent) {
    if @would_run_dry(vent) and is_safe(@model, vent) { @choose(vent) }
  }

  @chosen.size > count
}

// Returns whether the vent is short enough, cuts only hidden cubes, and would hold no liquid.
fn Planner.would_run_dry(self, vent: Hole) -> Bool {
  claim result == is_dry_vent(@model, @down, @max_length, vent)

  vent.is_vent
    and vent.widening.is_empty()
    and vent.length >= 1
    and vent.length <= (@max_length else vent.length)
    and ((vent.toward != @down and @way_out(vent.first) is not none)
      or (vent.toward != @down.opposite() and @way_out(vent.last()) is not none))
    and vent.row().all(cube => @model.at(cube) is :hidden)
}

fn Planner.add_drain_holes(edit self) {
  claim has_no_hole_left(@model, @down, @max_length)
  claim adds_drain_holes(@chosen, old @chosen)

  // A round starts by looking at every wall, so one that adds nothing shows that no hole is left.
  loop {
    count = @chosen.size
    @run_round()
    if @chosen.size == count { return }
  }
}

fn Planner.run_round(edit self) {
  claim adds_drain_holes(@chosen, old @chosen)
  claim if @chosen.size == old @chosen.size { has_no_hole_left(@model, @down, @max_length) }

  down = @down
  var walls = @wet_walls()
  walls.sort_by_int(cube => cube.height(down))
  for done, first in walls {
    invariant if @chosen.size == old @chosen.size {
      identical(@model, old @model) and every needed: Hole {
        if is_needed(@model, @down, @max_length, needed) and walls[..done].has(needed.first) {
          will_try(@candidates.items(), needed, @down)
        }
      }
    }

    // No hole from this wall or a later one could come before these.
    @take_turns(below: first.height(down))
    @started.add(first)
    @offer_from(first)
  }

  @take_turns()
  proof if @chosen.size == old @chosen.size { none_left_if_none_needed(@model, @down, @max_length) }
}

// Gives the candidates their turns, or only those that are below a level.
fn Planner.take_turns(edit self, below: Int? = none) {
  claim adds_drain_holes(@chosen, old @chosen)
  claim if below is none { @candidates.is_empty() }
  claim if @chosen.size == old @chosen.size { @has_lost_no_hole(old self) }

  down = @down
  while @candidates.peek() is some(next) {
    invariant if @chosen.size == old @chosen.size { @has_lost_no_hole(old self) }

    if below is some(level) and next.level >= level { return }
    candidate =
      @candidates.pop((a, b) => comes_before(a, b, down)) else panic("the heap isn't empty")
    @take_turn(candidate)
  }
}

fn Planner.offer_from(edit self, first: Point) {
  claim @only_offered(old self)
  claim every needed: Hole {
    if is_needed(@model, @down, @max_length, needed) and needed.first == first {
      will_try(@candidates.items(), needed, @down)
    }
  }

  if @inlet_level(first) is none { return }
  @offer_alone(first)
  for done, toward in Side.all {
    invariant every needed: Hole {
      if is_needed(@model, @down, @max_length, needed)
          and needed.first == first
          and (needed.length == 1 or Side.all[..done].has(needed.toward)) {
        will_try(@candidates.items(), needed, @down)
      }
    }

    if toward != @down.opposite() { @offer(Hole { first, toward, length: 2 }) }
  }
}

// Returns the hidden cubes that share a face with a trapped cell.
fn Planner.wet_walls(self) -> List<Point> {
  claim every cube: Point {
    if @model.at(cube) is :hidden and is_fed(@model, @down, cube) { result.has(cube) }
  }

  inlets = @trapped.filter(cell => cell.neighbors().any(cube => @model.cubes.has(cube)))
  var walls = CellSet(@model.bounds())
  for done, inlet in inlets {
    invariant every cube: Point {
      if @model.at(cube) is :hidden and any cell in inlets[..done] { share_a_face(cell, cube) } {
        walls.has(cube)
      }
    }

    spec before = walls
    neighbors = inlet.neighbors()
    for at, cube in neighbors {
      invariant every other: Point {
        if before.has(other) or (@model.at(other) is :hidden and neighbors[..at].has(other)) {
          walls.has(other)
        }
      }

      if @model.at(cube) is :hidden { walls.add(cube) }
    }
  }

  walls.filter(_ => true)
}

// Offers a hole of just this cube, which points the way that it comes out.
fn Planner.offer_alone(edit self, cube: Point) {
  claim @only_offered(old self)
  claim every needed: Hole {
    if is_needed(@model, @down, @max_length, needed)
        and needed.first == cube
        and needed.length == 1 {
      will_try(@candidates.items(), needed, @down)
    }
  }

  if @way_out(cube) is some(toward) { @offer(Hole { first: cube, toward, length: 1 }) }
}

// A hole waits for its turn once it's this many times as long as at its last, so that starting a
// long one again costs little while shorter ones keep winning.
const max_growth = 16

// Grows the hole until it breaks out or has grown enough, and then has it wait for its turn.
fn Planner.offer(edit self, hole: Hole) {
  claim @only_offered(old self)
  claim every needed: Hole {
    if is_needed(@model, @down, @max_length, needed) and grows_into(hole, needed, @down) {
      will_try(@candidates.items(), needed, @down)
    }
  }

  level = @inlet_level(hole.first) else return
  var grown = hole
  loop {
    invariant every needed: Hole {
      if is_needed(@model, @down, @max_length, needed) and grows_into(hole, needed, @down) {
        grows_into(grown, needed, @down)
      }
    }

    last = grown.last()
    if grown.length > (@max_length else grown.length) or @model.at(last) is not :hidden { return }

    // Most cubes touch no empty cell, which is quicker to test.
    if not last.neighbors().all(next => @model.cubes.has(next)) {
      if @could_start_later(grown, level) {
        proof nothing_longer_is_needed(@model, @down, @max_length, grown)
        return
      }

      if @way_out(last) is not none { break }
    }

    if grown.length >= hole.length * max_growth { break }
    prove not leads_out(@model, @down, last)
    prove every needed: Hole {
      if needed.length == grown.length and grows_into(grown, needed, @down) { needed.ends_at(last) }
    }

    @grown_through[Int(hole.toward)].add(last)
    grown.length += 1
  }

  down = @down
  candidate = Candidate { first: hole.first, toward: hole.toward, length: grown.length, level }
  @candidates.push(candidate, (a, b) => comes_before(a, b, down))
}

fn Planner.take_turn(edit self, candidate: Candidate) {
  claim adds_drain_holes(@chosen, old @chosen)
  claim @chosen.size > old @chosen.size or @only_offered(old self)
  claim if @chosen.size == old @chosen.size {
    every needed: Hole {
      if is_needed(@model, @down, @max_length, needed)
          and grows_into(candidate.hole(), needed, @down) {
        will_try(@candidates.items(), needed, @down)
      }
    }
  }

  hole = candidate.hole()

  // Since it was offered, another hole may have drained its lowest inlet.
  if @inlet_level(hole.first) != candidate.level {
    @offer(hole)
    return
  }

  if @would_drain(hole) and is_safe(@model, hole) {
    @choose(hole)
  } else {
    proof same_cubes_are_refused(@model, @down, @max_length, hole)
    if hole.length == 1 { return }
    @grown_through[Int(hole.toward)].add(hole.last())
    @offer(Hole { ..hole, length: hole.length + 1 })
  }
}

// Returns whether the hole has reached liquid that's as low as its own, so that one from there
// would be better. It isn't if the first cube is a tip, which that hole would cut loose.
fn Planner.could_start_later(self, hole: Hole, level: Int) -> Bool {
  claim if result {
    hole.length > 1 and is_held(@model, hole) and every last: Point {
      if hole.ends_at(last) { is_fed(@model, @down, last) }
    }
  }

  second = hole.first.step(hole.toward)
  hole.length > 1
    and @inlet_level(hole.last()) is some(later)
    and later <= level
    and hole.first.neighbors().any(cube => cube != second and @model.cubes.has(cube))
}

// Returns the height of the lowest trapped cell that would flow into this cube, if it were cut.
fn Planner.inlet_level(self, cube: Point) -> Int? {
  claim (result is not none) == is_fed(@model, @down, cube)

  level = cube.height(@down)
  if cube.neighbors().any(cell => @trapped.has(cell) and cell.height(@down) == level) {
    return level
  }

  if @trapped.has(cube.step(@down, -1)) { level + 1 } else { none }
}

// Returns a side by which liquid would drain from this cube if it were cut, and down if it can.
fn Planner.way_out(self, cube: Point) -> Side? {
  claim (result is not none) == leads_out(@model, @down, cube)
  claim result != @down.opposite()

  if @drains(cube.step(@down)) { return @down }
  Side.all.first_where(side => side != @down.opposite() and @drains(cube.step(side)))
}

fn Planner.drains(self, cell: Point) -> Bool {
  not @model.cubes.has(cell) and not @trapped.has(cell)
}

fn is_safe(model: Model, hole: Hole) -> Bool {
  proved require hole.length >= 1, hole.widening.is_empty(), holes.is_hidden(model, hole)
  claim result == holes.is_whole_with(model, [hole])

  cut = hole.row()
  proof same_cut(model, hole, cut)
  pieces.survives_cut(model.cubes, cut)
}

// Returns whether the hole is short enough, cuts only hidden cubes, and would drain something.
fn Planner.would_drain(self, hole: Hole) -> Bool {
  proved require hole.widening.is_empty()
  claim result == is_drain(@model, @down, @max_length, hole)

  hole.length >= 1
    and hole.length <= (@max_length else hole.length)
    and hole.toward != @down.opposite()
    and @inlet_level(hole.first) is not none
    and @way_out(hole.last()) is not none
    and hole.row().all(cube => @model.at(cube) is :hidden)
}

fn Planner.choose(edit self, narrow: Hole) {
  proved require may_come_next(@model, @down, @max_length, narrow)
  claim @chosen.size == old @chosen.size + 1 and starts_with(@chosen, old @chosen)
  claim @chosen[@chosen.size - 1].narrow() == narrow

  hole = cut_out(edit @model, @down, narrow, @is_wide)
  proof whole_after_one_more(@original, @chosen, old @model, hole)
  proof one_more_is_allowed(@original, @down, @max_length, @chosen, old @model, hole)
  proof one_more_has_its_width(@original, @down, @is_wide, @chosen, old @model, hole)
  @chosen.push(hole)
  cubes = hole.cubes()
  proof drainage.still_drains(old @model, @model, cubes, @down)
  drained =
    drainage.drain_through(edit @trapped, cubes, @down, proof_only(old @model), proof_only(@model))

  if edit @vent_finder is some(finder) { finder.note_cut(hole, drained) }

  // Beside a cell that drains with the hole, another hole may now break out, or grow further. One
  // that would have cut a part loose is safe if this hole has removed the last of that part.
  for cell in drained {
    for cube in cell.neighbors() {
      if @model.at(cube) is :hidden { @reconsider(cube) }
    }
  }
}

// Cuts the hole, widens it if it should be, and returns it as it was cut.
fn cut_out(edit model: Model, down: Side, narrow: Hole, is_wide: Bool) -> Hole {
  proved require narrow.widening.is_empty(), narrow.length >= 1, holes.is_hidden(model, narrow)
  proved require holes.is_whole_with(model, [narrow])
  proved require flows_onward(model, down, narrow) or flows_back(model, down, narrow)
  claim result.narrow() == narrow and has_its_width(old model, down, is_wide, result)
  claim holes.is_hidden(old model, result) and result.cuts_each_cube_once()
  claim holes.is_drilled(model, old model, [result]) and holes.is_whole_with(old model, [result])
  claim all_run_dry(model, down, [result])

  holes.cut(edit model, narrow)
  spec row = narrow.row()
  proof if flows_onward(old model, down, narrow) {
    hole_runs_dry(old model, model, down, narrow, row, 0)
  } else {
    vent_runs_back(old model, model, down, narrow, row, row.size)
  }

  // The row drains before it's widened, and the further cubes drain into it.
  prove every cube: Point {
    if narrow.passes_through(cube) { drainage.can_drain(model, down, cube) }
  }

  if not is_wide or narrow.is_vent { return narrow }

  spec before = model
  wide = Hole { ..narrow, widening: widening.widen(edit model, down, narrow) }
  proof widening.is_one_cut(old model, before, model, wide)
  proof widening.runs_dry(before, model, down, wide)
  proof widened_in_any_copy(old model, model, down, wide)
  wide
}

// Starts again each hole that has grown as far as this cube.
fn Planner.reconsider(edit self, cube: Point) {
  claim @only_offered(old self)

  if @started.has(cube) { @offer_from(cube) }
  for toward in Side.all {
    if toward == @down.opposite() { continue }
    var first = cube.step(toward, -1)
    loop {
      if @started.has(first) { @offer(Hole { first, toward, length: 2 }) }
      if not @grown_through[Int(toward)].has(first) { break }
      @grown_through[Int(toward)].remove(first)
      first = first.step(toward, -1)
    }
  }
}

// The lowest hole comes first, then the shortest, and then one that points down. The rest only
// breaks ties, in the order of the model's file.
inline fn comes_before(a: Candidate, b: Candidate, down: Side) -> Bool {
  if a.level != b.level { return a.level < b.level }
  if a.length != b.length { return a.length < b.length }
  tie_breaker(a, down) < tie_breaker(b, down)
}

fn tie_breaker(hole: Candidate, down: Side) -> (Bool, Int, Int, Int, Int) {
  (hole.toward != down, hole.first.layer, hole.first.row, hole.first.column, Int(hole.toward))
}
