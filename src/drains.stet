// Proposes drain holes, best first.
//
// A hole starts at each hidden cube that trapped liquid would flow into, and grows in a straight
// line. It waits in a queue for its turns. In each, it's proposed if it's allowed as it stands, and
// otherwise it grows on. It's dropped once no length of it could be of use.
//
// A cut may give a way out to a hole that has already grown past it, or has been dropped. So each
// hole leaves a trail, which leads from any of its cubes back to where it can start again.
import ./cell_set { CellSet }
import ./drafts { Draft }
import ./geometry { Bounds, Point, Side, share_a_face }
import ./holes { Hole }
import ./joints
import ./model { Model }
import ./rules { is_allowed, is_drain, is_fed, leads_out }

part drains_proofs

pub type DrainFinder {
  candidates: Heap<Candidate> = Heap(),
  // The first cubes of the trails. They're kept when one of the planner's rounds ends, because
  // vents are cut between rounds, and the trails find the holes that those make possible without a
  // new look at every wall. A cube whose liquid has drained may stay, since nothing grows from it.
  started: CellSet,
  // The rest of the trails: for each side, the later cubes that a hole toward it has gone on from.
  grown_through: List<CellSet>,
}

// A narrow drain hole. It doesn't hold a Hole, whose list would slow the heap down.
// `level` is the height of the lowest trapped cell that flowed into the hole when it was offered.
data Candidate { first: Point, toward: Side, length: Int, level: Int }

fn Candidate.hole(self) -> Hole { Hole { first: @first, toward: @toward, length: @length } }

pub fn DrainFinder.new(bounds: Bounds) -> DrainFinder {
  DrainFinder { started: CellSet(bounds), grown_through: Side.all.map(_ => CellSet(bounds)) }
}

// Starts the holes that have this as their first cube.
pub fn DrainFinder.start_at(edit self, draft: Draft, first: Point) {
  claim @has_lost_no_hole(old self, draft)
  claim every needed: Hole {
    if is_needed(draft, needed) and needed.first == first { @will_try(needed, draft.down) }
  }

  @started.add(first)
  @offer_from(draft, first)
}

// Gives the candidates their turns until one is allowed, and returns it. With `below`, only those
// under that level get a turn.
pub fn DrainFinder.propose(edit self, draft: Draft, below: Int?) -> Hole? {
  claim if result is some(hole) {
    is_allowed(draft.model, draft.down, draft.options.max_length, hole) and not hole.is_vent
  } else {
    @has_lost_no_hole(old self, draft) and (below is not none or @has_none_to_try())
  }

  down = draft.down
  while @candidates.peek() is some(next) {
    invariant @has_lost_no_hole(old self, draft)

    if below is some(level) and next.level >= level { return none }
    candidate =
      @candidates.pop((a, b) => comes_before(a, b, down)) else panic("the heap isn't empty")
    if @take_turn(draft, candidate) { return candidate.hole() }
  }

  none
}

// Returns whether the hole should be made now. If not, it's offered again where that could help.
fn DrainFinder.take_turn(edit self, draft: Draft, candidate: Candidate) -> Bool {
  claim @only_offered(old self)
  claim if result {
    is_allowed(draft.model, draft.down, draft.options.max_length, candidate.hole())
  } else {
    @will_try_all_from(candidate.hole(), draft)
  }

  hole = candidate.hole()

  // Since it was offered, another hole may have drained its lowest inlet.
  if draft.inlet_level(hole.first) != candidate.level {
    @offer(draft, hole)
    return false
  }

  if draft.allows(hole) { return true }

  // It hasn't broken out yet, or it would cut loose a part that a longer hole may take with it.
  proof same_cubes_are_refused(draft, hole)
  if hole.length > 1 {
    longer = @lengthen(hole)
    @offer(draft, longer)
  }

  false
}

// Offers a hole of just this cube, and one that grows from it in each direction but up.
fn DrainFinder.offer_from(edit self, draft: Draft, first: Point) {
  claim @only_offered(old self)
  claim every needed: Hole {
    if is_needed(draft, needed) and needed.first == first { @will_try(needed, draft.down) }
  }

  if draft.inlet_level(first) is none { return }

  // A hole of one cube points the way that it comes out, so it isn't the start of a longer one.
  if draft.way_out(first) is some(toward) { @offer(draft, Hole { first, toward, length: 1 }) }
  for done, toward in Side.all {
    invariant every needed: Hole {
      if is_needed(draft, needed)
          and needed.first == first
          and (needed.length == 1 or Side.all[..done].has(needed.toward)) {
        @will_try(needed, draft.down)
      }
    }

    if toward != draft.down.opposite() { @offer(draft, Hole { first, toward, length: 2 }) }
  }
}

// Grows the hole, and has it wait for its turn if it could still be of use.
fn DrainFinder.offer(edit self, draft: Draft, hole: Hole) {
  claim @only_offered(old self) and @will_try_all_from(hole, draft)

  level = draft.inlet_level(hole.first) else return
  length = @grow(draft, hole, level) else return
  down = draft.down
  candidate = Candidate { first: hole.first, toward: hole.toward, length, level }
  @candidates.push(candidate, (a, b) => comes_before(a, b, down))
}

// A hole waits for its turn once it's this many times as long as at its last, so that starting a
// long one again costs little while shorter ones keep winning.
const max_growth = 16

// Returns the length at which the hole breaks out or has grown enough, or none at a dead end.
fn DrainFinder.grow(edit self, draft: Draft, hole: Hole, level: Int) -> Int? {
  claim @only_offered(old self)
  claim every needed: Hole {
    if is_needed(draft, needed) and grows_into(hole, needed, draft.down) {
      result is some(length) and grows_into(Hole { ..hole, length }, needed, draft.down)
    }
  }

  var grown = hole
  loop {
    invariant every needed: Hole {
      if is_needed(draft, needed) and grows_into(hole, needed, draft.down) {
        grows_into(grown, needed, draft.down)
      }
    }

    match progress_of(draft, grown, level) {
      :dead_end => return none
      :broken_out => return grown.length
      :still_inside => if grown.length >= hole.length * max_growth { return grown.length }
    }

    grown = @lengthen(grown)
  }
}

// Returns the hole with one more cube, and adds the one that it goes on from to its trail.
fn DrainFinder.lengthen(edit self, take hole: Hole) -> Hole {
  @grown_through[Int(hole.toward)].add(hole.last())
  Hole { ..hole, length: hole.length + 1 }
}

// Where a growing hole has got to. At a dead end, neither it nor a longer one is of use.
type Progress = still_inside | broken_out | dead_end

fn progress_of(draft: Draft, hole: Hole, level: Int) -> Progress {
  claim every needed: Hole {
    if is_needed(draft, needed) and grows_into(hole, needed, draft.down) {
      result is :broken_out or (result is :still_inside and needed.length > hole.length)
    }
  }

  last = hole.last()
  if not draft.options.allows_length(hole.length) or draft.model.at(last) is not :hidden {
    return :dead_end
  }

  prove every needed: Hole {
    if needed.length == hole.length and grows_into(hole, needed, draft.down) {
      needed.ends_at(last)
    }
  }

  // Most cubes touch no empty cell, which is quicker to test.
  if last.neighbors().all(next => draft.model.cubes.has(next)) {
    prove not leads_out(draft.model, draft.down, last)
    return :still_inside
  }

  if could_start_later(draft, hole, level) {
    proof nothing_longer_is_needed(draft, hole)
    return :dead_end
  }

  if draft.way_out(last) is none { :still_inside } else { :broken_out }
}

// Returns whether the hole has reached liquid that's as low as its own, so that one from there
// would be better. It isn't if the first cube is a tip, which that hole would cut loose.
fn could_start_later(draft: Draft, hole: Hole, level: Int) -> Bool {
  claim if result {
    hole.length > 1 and is_held(draft.model, hole) and every last: Point {
      if hole.ends_at(last) { is_fed(draft.model, draft.down, last) }
    }
  }

  second = hole.first.step(hole.toward)
  hole.length > 1
    and draft.inlet_level(hole.last()) is some(later)
    and later <= level
    and hole.first.neighbors().any(cube => cube != second and draft.model.cubes.has(cube))
}

// Takes account of the cells that have drained with a hole or a vent.
//
// Beside such a cell, another hole may now break out, or grow further. One that would have cut a
// part loose is safe if this cut has removed the last of that part.
pub fn DrainFinder.note_drained(edit self, draft: Draft, drained: [Point]) {
  for cell in drained {
    for cube in cell.neighbors() {
      if draft.model.at(cube) is :hidden { @restart_holes_through(draft, cube) }
    }
  }
}

// Starts again each hole that has grown as far as this cube, by walking back along the trails.
//
// The walk rubs a trail out as it goes. The holes that left it have then all started again, and
// each leaves a new one as far as it gets. If the old one stayed, every cell that drains beside it
// would send another walk down all of it, to start the same holes once more.
fn DrainFinder.restart_holes_through(edit self, draft: Draft, cube: Point) {
  claim @only_offered(old self)

  if @started.has(cube) { @offer_from(draft, cube) }
  for toward in Side.all {
    if toward == draft.down.opposite() { continue }
    var first = cube.step(toward, -1)
    loop {
      if @started.has(first) { @offer(draft, Hole { first, toward, length: 2 }) }
      if not @grown_through[Int(toward)].has(first) { break }
      @grown_through[Int(toward)].remove(first)
      first = first.step(toward, -1)
    }
  }
}

// The lowest hole comes first, then the shortest, and then one that points down. The rest only
// breaks ties, in the order of the model's file.
inline fn comes_before(a: Candidate, b: Candidate, down: Side) -> Bool {
  if a.level != b.level { return a.level < b.level }
  if a.length != b.length { return a.length < b.length }
  tie_breaker(a, down) < tie_breaker(b, down)
}

fn tie_breaker(hole: Candidate, down: Side) -> (Bool, Int, Int, Int, Int) {
  (hole.toward != down, hole.first.layer, hole.first.row, hole.first.column, Int(hole.toward))
}
