// Works out what would happen in each orientation, and picks the best.
import ./air
import ./cell_set { CellSet }
import ./drainage
import ./geometry { Point, Side }
import ./holes { Hole }
import ./joints
import ./model { Model }
import ./options { Options }
import ./planner
import ./pockets { Pocket }
import ./rules

// A model, and the liquid that stays in it.
pub type Survey {
  pub readonly model: Model,
  pub readonly trapped: CellSet,
  pub readonly pockets: List<Pocket>,
}

fn Survey.new(take model: Model, down: Side) -> Survey {
  trapped = drainage.trapped_cells(model, down)
  found = pockets.find(model, trapped, down)
  Survey { model, trapped, pockets: found }
}

pub fn Survey.volume(self) -> Int {
  claim result == @trapped.points().size()

  @trapped.count()
}

// What comes of printing the model with one side down, before and after it's drilled.
pub type Outcome {
  pub readonly down: Side,
  pub readonly options: Options,
  pub readonly before: Survey,
  pub readonly holes: List<Hole>,
  pub readonly after: Survey,
  // The chambers that still need a vent, if vents were asked for.
  pub readonly unvented: List<Pocket>,
}
  claim drainage.holds_the_trapped_cells(@before.trapped, @before.model, @down)
  // What's left is counted on the model that has exactly these holes.
  claim drainage.holds_the_trapped_cells(@after.trapped, @after.model, @down)
  claim holes.is_drilled(@after.model, @before.model, @holes)
  // No visible cube is cut.
  claim every point: Point {
    if @before.model.at(point) is :visible { @after.model.at(point) is :visible }
  }
  // No hole splits the model, or removes a piece of it whole.
  claim holes.keep_it_whole(@before.model, @holes)
  claim @options.with_vents or (rules.has_no_vent(@holes) and @unvented.is_empty())
  // No resin stays in a hole, however wide, or in a vent.
  claim rules.all_run_dry(@after.model, @down, @holes)
  // Each cell that the holes drain is open to the air with the drain holes plugged, unless its
  // chamber is listed as unvented.
  claim if @options.with_vents {
    every cell: Point {
      if drains_without_air(@before, @after, @holes, cell) {
        pockets.is_in_one_of(@unvented, @before.trapped, cell)
      }
    }
  }
  // No other is listed.
  claim every chamber in @unvented {
    @before.pockets.has(chamber) and any cell: Point {
      chamber.holds(@before.trapped, cell) and drains_without_air(@before, @after, @holes, cell)
    }
  }

spec fn drains_without_air(before: Survey, after: Survey, planned: [Hole], cell: Point) -> Bool {
  before.trapped.has(cell)
    and not after.trapped.has(cell)
    and not air.is_open(before.model, planned, cell)
}

pub fn Outcome.new(model: Model, down: Side, options: Options = Options {}) -> Outcome {
  claim result.down == down and result.before.model == model and result.options == options
  claim result.holes == planner.plan(model, down, options)
  claim rules.are_allowed(model, down, options.max_length, result.holes)
  claim rules.have_their_widths(model, down, options.is_wide, result.holes)
  claim rules.has_no_hole_left(result.after.model, down, options.max_length)

  planned = planner.plan(model, down, options)

  // The drilled model is surveyed afresh, so no figure comes from the planner's own bookkeeping.
  after = Survey(holes.drill(model, planned), down)
  before = Survey(model, down)
  unvented: List<Pocket> = if options.with_vents {
    air.unvented(before.pockets, air.sealed_cells(model, planned), before.trapped, after.trapped)
  } else {
    []
  }

  prove every chamber in unvented {
    every cell: Point {
      if chamber.holds(before.trapped, cell) { before.trapped.has(cell) }
    }
  } by {
    joints.joins_both_ways(before.trapped.points(), before.trapped.points(), chamber.lowest, cell)
  }

  Outcome { down, options, before, holes: planned, after, unvented }
}

// With any side down, asking for vents never leaves more resin inside.
pub proof fn vents_leave_no_more_resin(model: Model, down: Side, options: Options) {
  claim if Outcome(model, down, Options { ..options, with_vents: true }) returns vented {
    if Outcome(model, down, Options { ..options, with_vents: false }) returns plain {
      vented.after.trapped.points().size() <= plain.after.trapped.points().size()
    }
  }

  if Outcome(model, down, Options { ..options, with_vents: true }) returns vented {
    if Outcome(model, down, Options { ..options, with_vents: false }) returns plain {
      more_holes_leave_no_more(plain, vented)
    }
  }
}

// The further holes hold no resin themselves, and all that drained without them still does.
proof fn more_holes_leave_no_more(fewer: Outcome, more: Outcome) {
  require fewer.down == more.down, fewer.before.model == more.before.model
  require rules.starts_with(more.holes, fewer.holes)
  claim more.after.trapped.points().size() <= fewer.after.trapped.points().size()

  spec further = fewer.after.model.cubes.points().filter(cube => holes.is_cut(more.holes, cube))
  prove every cube: Point {
    if holes.is_cut(fewer.holes, cube) { holes.is_cut(more.holes, cube) }
  }

  drainage.still_drains(fewer.after.model, more.after.model, further.keys(), more.down)

  pigeonhole(more.after.trapped.points().keys(), cell => cell, fewer.after.trapped.points().keys())
}

pub fn Outcome.cubes_cut(self) -> Int { @holes.sum(hole => hole.length + hole.widening.size) }

// Returns an outcome for each side, in the order of `Side.all`.
pub fn compare(model: Model, options: Options = Options {}) -> List<Outcome> {
  claim result.size == Side.all.size
  claim every index, outcome in result {
    outcome.down == Side.all[index] and outcome.before.model == model and outcome.options == options
  }

  claim every outcome in result {
    rules.are_allowed(model, outcome.down, options.max_length, outcome.holes)
      and rules.have_their_widths(model, outcome.down, options.is_wide, outcome.holes)
      and rules.has_no_hole_left(outcome.after.model, outcome.down, options.max_length)
  }

  claim every outcome in result { outcome.holes == planner.plan(model, outcome.down, options) }

  Side.all.map(down => Outcome(model, down, options))
}

pub fn best(outcomes: [Outcome]) -> read Outcome {
  // None is better, and a tie goes to the earlier outcome.
  claim every other in outcomes { not is_better(other, result) }
  claim any index, outcome in outcomes {
    outcome == result and every earlier in outcomes[..index] { is_better(result, earlier) }
  }

  outcomes.min_by(outcome => {
    (
      outcome.after.volume(),
      outcome.unvented.size,
      outcome.holes.size,
      outcome.cubes_cut(),
      outcome.before.volume(),
    )
  }) else panic("there's an outcome for each side")
}

// Less liquid left is better, then fewer unvented chambers, fewer holes, fewer cubes cut, and less
// liquid to drain.
pub spec fn is_better(a: Outcome, b: Outcome) -> Bool {
  if a.after.volume() != b.after.volume() { return a.after.volume() < b.after.volume() }
  if a.unvented.size != b.unvented.size { return a.unvented.size < b.unvented.size }
  if a.holes.size != b.holes.size { return a.holes.size < b.holes.size }
  cut_by_a = a.holes.sum(hole => hole.length + hole.widening.size)
  cut_by_b = b.holes.sum(hole => hole.length + hole.widening.size)
  if cut_by_a != cut_by_b { return cut_by_a < cut_by_b }
  a.before.volume() < b.before.volume()
}
