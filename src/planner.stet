// Chooses the drain holes, and any vents.
//
// Liquid never rises, so the planner works from the lowest level up. A hole there also drains all
// that flows down to it, and gives the pockets beside and above it somewhere to drain to. Within a
// level, it takes the shortest hole from a trapped cell to one that drains, again and again.
//
// A hole starts at each hidden cube that trapped liquid would flow into, and grows by many cubes in
// each of its turns, until it breaks out safely or another hole has drained that liquid. None
// starts above the level that the planner has got to, since most of that liquid will have drained
// by then. Any widening comes after a hole is chosen.
import ./cell_set { CellSet }
import ./drafts { Draft }
import ./geometry { Point, Side, share_a_face }
import ./holes { Hole }
import ./joints
import ./model { Model }
import ./pieces
import ./rules {
  adds_drain_holes, all_run_dry, are_allowed, flows_back, flows_onward, has_its_width,
  has_no_hole_left, has_no_vent, have_their_widths, is_allowed, is_drain, is_dry_vent, is_fed,
  leads_out, may_come_next, starts_with,
}
import ./vents { VentFinder }
import ./widening

part planner_proofs

type Planner {
  draft: Draft,
  candidates: Heap<Candidate> = Heap(),
  // The cubes from which holes have started, and for each side, the later cubes that a hole toward
  // it has gone on from. They lead back to the holes that have to start again when a cell drains.
  started: CellSet,
  grown_through: List<CellSet>,
  vent_finder: VentFinder? = none,
}

// A narrow drain hole. It doesn't hold a Hole, whose list would slow the heap down.
// `level` is the height of the lowest trapped cell that flowed into the hole when it was offered.
data Candidate { first: Point, toward: Side, length: Int, level: Int }

fn Candidate.hole(self) -> Hole { Hole { first: @first, toward: @toward, length: @length } }

// Returns the holes in the order in which to make them.
pub fn plan(
  model: Model,
  down: Side,
  max_length: Int?,
  with_vents: Bool = false,
  is_wide: Bool = false,
) -> List<Hole> {
  // No hole passes through a visible cube.
  claim holes.can_be_cut(model, result)

  // No hole splits the model.
  claim holes.keep_it_whole(model, result)

  // Each hole is allowed, and liquid is only left where no further one is.
  claim are_allowed(model, down, max_length, result)
  claim every drilled: Model {
    if holes.is_drilled(drilled, model, result) { has_no_hole_left(drilled, down, max_length) }
  }

  // If asked for, each drain hole is widened as far as it safely can be. No other hole is.
  claim have_their_widths(model, down, is_wide, result)

  // No liquid stays in a hole, even where it's widened.
  claim every drilled: Model {
    if holes.is_drilled(drilled, model, result) { all_run_dry(drilled, down, result) }
  }

  // Asking for vents only adds to the plan.
  claim starts_with(result, drained_without_vents(model, down, max_length, is_wide).draft.chosen)
  claim if not with_vents {
    result == drained_without_vents(model, down, max_length, is_wide).draft.chosen
      and has_no_vent(result)
  }

  var planner = drained_without_vents(model, down, max_length, is_wide)
  if with_vents { planner.let_air_in(model) }

  proof same_in_any_copy(model, down, max_length, planner.draft.chosen, planner.draft.model)
  planner.draft.chosen
}

fn drained_without_vents(model: Model, down: Side, max_length: Int?, is_wide: Bool) -> Planner {
  claim identical(result.draft.original, model)
    and result.draft.down == down
    and result.draft.max_length == max_length
    and result.draft.is_wide == is_wide
  claim has_no_hole_left(result.draft.model, down, max_length) and has_no_vent(result.draft.chosen)

  var planner = Planner {
    draft: Draft(model, down, max_length, is_wide),
    started: CellSet(model.bounds()),
    grown_through: Side.all.map(_ => CellSet(model.bounds())),
  }

  planner.add_drain_holes()
  planner
}

// Adds vents, then the drain holes that they make possible, and so on until nothing is added.
fn Planner.let_air_in(edit self, undrilled: Model) {
  proved require has_no_hole_left(@draft.model, @draft.down, @draft.max_length)
  claim has_no_hole_left(@draft.model, @draft.down, @draft.max_length)
  claim starts_with(@draft.chosen, old @draft.chosen)

  @vent_finder = VentFinder(undrilled, @draft.trapped, @draft.down, @draft.max_length)
  while @add_vents() {
    // Each vent has offered the holes beside it, so there's no need to look at every wall each
    // time.
    loop {
      @take_turns()
      if not @add_vents() { break }
    }

    // This last look is what shows that no hole is left.
    @add_drain_holes()
  }
}

// Returns whether it added any.
fn Planner.add_vents(edit self) -> Bool {
  claim starts_with(@draft.chosen, old @draft.chosen)
  claim result or identical(@draft.model, old @draft.model)

  count = @draft.chosen.size
  while edit @vent_finder is some(finder) and finder.propose(@draft.model) is some(vent) {
    if @draft.allows(vent) { @choose(vent) }
  }

  @draft.chosen.size > count
}

fn Planner.add_drain_holes(edit self) {
  claim has_no_hole_left(@draft.model, @draft.down, @draft.max_length)
  claim adds_drain_holes(@draft.chosen, old @draft.chosen)

  // A round starts by looking at every wall, so one that adds nothing shows that no hole is left.
  loop {
    count = @draft.chosen.size
    @run_round()
    if @draft.chosen.size == count { return }
  }
}

fn Planner.run_round(edit self) {
  claim adds_drain_holes(@draft.chosen, old @draft.chosen)
  claim if @draft.chosen.size == old @draft.chosen.size {
    has_no_hole_left(@draft.model, @draft.down, @draft.max_length)
  }

  down = @draft.down
  var walls = @draft.wet_walls()
  walls.sort_by_int(cube => cube.height(down))
  for done, first in walls {
    invariant if @draft.chosen.size == old @draft.chosen.size {
      identical(@draft.model, old @draft.model) and every needed: Hole {
        if is_needed(@draft.model, @draft.down, @draft.max_length, needed)
            and walls[..done].has(needed.first) {
          will_try(@candidates.items(), needed, @draft.down)
        }
      }
    }

    // No hole from this wall or a later one could come before these.
    @take_turns(below: first.height(down))
    @started.add(first)
    @offer_from(first)
  }

  @take_turns()
  proof if @draft.chosen.size == old @draft.chosen.size {
    none_left_if_none_needed(@draft.model, @draft.down, @draft.max_length)
  }
}

// Gives the candidates their turns, or only those that are below a level.
fn Planner.take_turns(edit self, below: Int? = none) {
  claim adds_drain_holes(@draft.chosen, old @draft.chosen)
  claim if below is none { @candidates.is_empty() }
  claim if @draft.chosen.size == old @draft.chosen.size { @has_lost_no_hole(old self) }

  down = @draft.down
  while @candidates.peek() is some(next) {
    invariant if @draft.chosen.size == old @draft.chosen.size { @has_lost_no_hole(old self) }

    if below is some(level) and next.level >= level { return }
    candidate =
      @candidates.pop((a, b) => comes_before(a, b, down)) else panic("the heap isn't empty")
    @take_turn(candidate)
  }
}

fn Planner.offer_from(edit self, first: Point) {
  claim @only_offered(old self)
  claim every needed: Hole {
    if is_needed(@draft.model, @draft.down, @draft.max_length, needed) and needed.first == first {
      will_try(@candidates.items(), needed, @draft.down)
    }
  }

  if @draft.inlet_level(first) is none { return }
  @offer_alone(first)
  for done, toward in Side.all {
    invariant every needed: Hole {
      if is_needed(@draft.model, @draft.down, @draft.max_length, needed)
          and needed.first == first
          and (needed.length == 1 or Side.all[..done].has(needed.toward)) {
        will_try(@candidates.items(), needed, @draft.down)
      }
    }

    if toward != @draft.down.opposite() { @offer(Hole { first, toward, length: 2 }) }
  }
}

// Offers a hole of just this cube, which points the way that it comes out.
fn Planner.offer_alone(edit self, cube: Point) {
  claim @only_offered(old self)
  claim every needed: Hole {
    if is_needed(@draft.model, @draft.down, @draft.max_length, needed)
        and needed.first == cube
        and needed.length == 1 {
      will_try(@candidates.items(), needed, @draft.down)
    }
  }

  if @draft.way_out(cube) is some(toward) { @offer(Hole { first: cube, toward, length: 1 }) }
}

// A hole waits for its turn once it's this many times as long as at its last, so that starting a
// long one again costs little while shorter ones keep winning.
const max_growth = 16

// Grows the hole until it breaks out or has grown enough, and then has it wait for its turn.
fn Planner.offer(edit self, hole: Hole) {
  claim @only_offered(old self)
  claim every needed: Hole {
    if is_needed(@draft.model, @draft.down, @draft.max_length, needed)
        and grows_into(hole, needed, @draft.down) {
      will_try(@candidates.items(), needed, @draft.down)
    }
  }

  level = @draft.inlet_level(hole.first) else return
  var grown = hole
  loop {
    invariant every needed: Hole {
      if is_needed(@draft.model, @draft.down, @draft.max_length, needed)
          and grows_into(hole, needed, @draft.down) {
        grows_into(grown, needed, @draft.down)
      }
    }

    last = grown.last()
    if grown.length > (@draft.max_length else grown.length)
        or @draft.model.at(last) is not :hidden {
      return
    }

    // Most cubes touch no empty cell, which is quicker to test.
    if not last.neighbors().all(next => @draft.model.cubes.has(next)) {
      if @could_start_later(grown, level) {
        proof nothing_longer_is_needed(@draft.model, @draft.down, @draft.max_length, grown)
        return
      }

      if @draft.way_out(last) is not none { break }
    }

    if grown.length >= hole.length * max_growth { break }
    prove not leads_out(@draft.model, @draft.down, last)
    prove every needed: Hole {
      if needed.length == grown.length and grows_into(grown, needed, @draft.down) {
        needed.ends_at(last)
      }
    }

    @grown_through[Int(hole.toward)].add(last)
    grown.length += 1
  }

  down = @draft.down
  candidate = Candidate { first: hole.first, toward: hole.toward, length: grown.length, level }
  @candidates.push(candidate, (a, b) => comes_before(a, b, down))
}

fn Planner.take_turn(edit self, candidate: Candidate) {
  claim adds_drain_holes(@draft.chosen, old @draft.chosen)
  claim @draft.chosen.size > old @draft.chosen.size or @only_offered(old self)
  claim if @draft.chosen.size == old @draft.chosen.size {
    every needed: Hole {
      if is_needed(@draft.model, @draft.down, @draft.max_length, needed)
          and grows_into(candidate.hole(), needed, @draft.down) {
        will_try(@candidates.items(), needed, @draft.down)
      }
    }
  }

  hole = candidate.hole()

  // Since it was offered, another hole may have drained its lowest inlet.
  if @draft.inlet_level(hole.first) != candidate.level {
    @offer(hole)
    return
  }

  if @draft.allows(hole) {
    @choose(hole)
  } else {
    proof same_cubes_are_refused(@draft.model, @draft.down, @draft.max_length, hole)
    if hole.length == 1 { return }
    @grown_through[Int(hole.toward)].add(hole.last())
    @offer(Hole { ..hole, length: hole.length + 1 })
  }
}

// Returns whether the hole has reached liquid that's as low as its own, so that one from there
// would be better. It isn't if the first cube is a tip, which that hole would cut loose.
fn Planner.could_start_later(self, hole: Hole, level: Int) -> Bool {
  claim if result {
    hole.length > 1 and is_held(@draft.model, hole) and every last: Point {
      if hole.ends_at(last) { is_fed(@draft.model, @draft.down, last) }
    }
  }

  second = hole.first.step(hole.toward)
  hole.length > 1
    and @draft.inlet_level(hole.last()) is some(later)
    and later <= level
    and hole.first.neighbors().any(cube => cube != second and @draft.model.cubes.has(cube))
}

fn Planner.choose(edit self, hole: Hole) {
  proved require may_come_next(@draft.model, @draft.down, @draft.max_length, hole)
  claim @draft.chosen.size == old @draft.chosen.size + 1
    and starts_with(@draft.chosen, old @draft.chosen)
  claim @draft.chosen[@draft.chosen.size - 1].narrow() == hole

  drained = @draft.add(hole)
  if edit @vent_finder is some(finder) { finder.note_cut(hole, drained) }

  // Beside a cell that drains with the hole, another hole may now break out, or grow further. One
  // that would have cut a part loose is safe if this hole has removed the last of that part.
  for cell in drained {
    for cube in cell.neighbors() {
      if @draft.model.at(cube) is :hidden { @reconsider(cube) }
    }
  }
}

// Starts again each hole that has grown as far as this cube.
fn Planner.reconsider(edit self, cube: Point) {
  claim @only_offered(old self)

  if @started.has(cube) { @offer_from(cube) }
  for toward in Side.all {
    if toward == @draft.down.opposite() { continue }
    var first = cube.step(toward, -1)
    loop {
      if @started.has(first) { @offer(Hole { first, toward, length: 2 }) }
      if not @grown_through[Int(toward)].has(first) { break }
      @grown_through[Int(toward)].remove(first)
      first = first.step(toward, -1)
    }
  }
}

// The lowest hole comes first, then the shortest, and then one that points down. The rest only
// breaks ties, in the order of the model's file.
inline fn comes_before(a: Candidate, b: Candidate, down: Side) -> Bool {
  if a.level != b.level { return a.level < b.level }
  if a.length != b.length { return a.length < b.length }
  tie_breaker(a, down) < tie_breaker(b, down)
}

fn tie_breaker(hole: Candidate, down: Side) -> (Bool, Int, Int, Int, Int) {
  (hole.toward != down, hole.first.layer, hole.first.row, hole.first.column, Int(hole.toward))
}
