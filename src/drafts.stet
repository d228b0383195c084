// Keeps a plan while it's being made. The searches only propose holes and vents. It's here that
// each is held to the rules, and then cut and widened.
import ./cell_set { CellSet }
import ./drainage
import ./geometry { Point, Side, share_a_face }
import ./holes { Hole }
import ./joints
import ./model { Model }
import ./options { Options }
import ./pieces
import ./rules {
  all_run_dry, are_allowed, flows_back, flows_onward, has_its_width, have_their_widths, is_fed,
  leads_out, may_come_next, starts_with,
}
import ./widening

part drafts_proofs

// The model and its trapped cells are as the holes so far have left them.
pub type Draft {
  pub readonly original: ProofOnly<Model>,
  pub readonly model: Model,
  pub readonly trapped: CellSet,
  pub readonly down: Side,
  pub readonly options: Options,
  pub readonly chosen: List<Hole> = [],
}
  claim holes.can_be_cut(@original, @chosen)
  claim holes.keep_it_whole(@original, @chosen)
  claim holes.is_drilled(@model, @original, @chosen)
  claim are_allowed(@original, @down, @options.max_length, @chosen)
  claim have_their_widths(@original, @down, @options.is_wide, @chosen)
  claim all_run_dry(@model, @down, @chosen)
  claim drainage.holds_the_trapped_cells(@trapped, @model, @down)

pub fn Draft.new(model: Model, down: Side, options: Options) -> Draft {
  proof whole_at_first(model)
  trapped = drainage.trapped_cells(model, down)
  Draft { original: proof_only(model), model, trapped, down, options }
}

// Returns whether this drain hole or vent, which isn't widened yet, may be the next.
pub fn Draft.allows(self, hole: Hole) -> Bool {
  claim result == may_come_next(@model, @down, @options.max_length, hole)

  hole.widening.is_empty()
    and hole.length >= 1
    and @options.allows_length(hole.length)
    and (if hole.is_vent { @would_run_dry(hole) } else { @would_drain(hole) })
    and hole.row().all(cube => @model.at(cube) is :hidden)
    and is_safe(@model, hole)
}

// Returns whether trapped liquid would flow into the hole, along it and out of its end.
fn Draft.would_drain(self, hole: Hole) -> Bool {
  hole.toward != @down.opposite()
    and @inlet_level(hole.first) is not none
    and @way_out(hole.last()) is not none
}

// Returns whether liquid would run out of the vent, at one end or the other.
fn Draft.would_run_dry(self, vent: Hole) -> Bool {
  (vent.toward != @down and @way_out(vent.first) is not none)
    or (vent.toward != @down.opposite() and @way_out(vent.last()) is not none)
}

fn is_safe(model: Model, hole: Hole) -> Bool {
  proved require hole.length >= 1, hole.widening.is_empty(), holes.is_hidden(model, hole)
  claim result == holes.is_whole_with(model, [hole])

  cut = hole.row()
  proof same_cut(model, hole, cut)
  pieces.survives_cut(model.cubes, cut)
}

// Makes a hole or a vent, and returns the cells that drain with it, its own among them.
pub fn Draft.add(edit self, narrow: Hole) -> List<Point> {
  proved require may_come_next(@model, @down, @options.max_length, narrow)
  claim @chosen.size == old @chosen.size + 1 and starts_with(@chosen, old @chosen)
  claim @chosen[@chosen.size - 1].narrow() == narrow

  hole = cut_out(edit @model, @down, narrow, @options.is_wide)
  proof whole_after_one_more(@original, @chosen, old @model, hole)
  proof one_more_is_allowed(@original, @down, @options.max_length, @chosen, old @model, hole)
  proof one_more_has_its_width(@original, @down, @options.is_wide, @chosen, old @model, hole)
  @chosen.push(hole)
  cubes = hole.cubes()
  proof drainage.still_drains(old @model, @model, cubes, @down)
  drainage.drain_through(edit @trapped, cubes, @down, proof_only(old @model), proof_only(@model))
}

// Cuts the hole, widens it if it should be, and returns it as it was cut.
fn cut_out(edit model: Model, down: Side, narrow: Hole, is_wide: Bool) -> Hole {
  proved require narrow.widening.is_empty(), narrow.length >= 1, holes.is_hidden(model, narrow)
  proved require holes.is_whole_with(model, [narrow])
  proved require flows_onward(model, down, narrow) or flows_back(model, down, narrow)
  claim result.narrow() == narrow and has_its_width(old model, down, is_wide, result)
  claim holes.is_hidden(old model, result) and result.cuts_each_cube_once()
  claim holes.is_drilled(model, old model, [result]) and holes.is_whole_with(old model, [result])
  claim all_run_dry(model, down, [result])

  holes.cut(edit model, narrow)
  spec row = narrow.row()
  proof if flows_onward(old model, down, narrow) {
    hole_runs_dry(old model, model, down, narrow, row, 0)
  } else {
    vent_runs_back(old model, model, down, narrow, row, row.size)
  }

  // The row drains before it's widened, and the further cubes drain into it.
  prove every cube: Point {
    if narrow.passes_through(cube) { drainage.can_drain(model, down, cube) }
  }

  if not is_wide or narrow.is_vent { return narrow }

  spec before = model
  wide = Hole { ..narrow, widening: widening.widen(edit model, down, narrow) }
  proof widening.is_one_cut(old model, before, model, wide)
  proof widening.runs_dry(before, model, down, wide)
  proof widened_in_any_copy(old model, model, down, wide)
  wide
}

// Returns the hidden cubes that share a face with a trapped cell.
pub fn Draft.wet_walls(self) -> List<Point> {
  claim every cube: Point {
    if @model.at(cube) is :hidden and is_fed(@model, @down, cube) { result.has(cube) }
  }

  inlets = @trapped.filter(cell => cell.neighbors().any(cube => @model.cubes.has(cube)))
  var walls = CellSet(@model.bounds())
  for done, inlet in inlets {
    invariant every cube: Point {
      if @model.at(cube) is :hidden and any cell in inlets[..done] { share_a_face(cell, cube) } {
        walls.has(cube)
      }
    }

    spec before = walls
    neighbors = inlet.neighbors()
    for at, cube in neighbors {
      invariant every other: Point {
        if before.has(other) or (@model.at(other) is :hidden and neighbors[..at].has(other)) {
          walls.has(other)
        }
      }

      if @model.at(cube) is :hidden { walls.add(cube) }
    }
  }

  walls.list()
}

// Returns the height of the lowest trapped cell that would flow into this cube, if it were cut.
pub fn Draft.inlet_level(self, cube: Point) -> Int? {
  claim (result is not none) == is_fed(@model, @down, cube)

  level = cube.height(@down)
  if cube.neighbors().any(cell => @trapped.has(cell) and cell.height(@down) == level) {
    return level
  }

  if @trapped.has(cube.step(@down, -1)) { level + 1 } else { none }
}

// Returns a side by which liquid would drain from this cube if it were cut, and down if it can.
pub fn Draft.way_out(self, cube: Point) -> Side? {
  claim (result is not none) == leads_out(@model, @down, cube)
  claim result != @down.opposite()

  if @drains(cube.step(@down)) { return @down }
  Side.all.first_where(side => side != @down.opposite() and @drains(cube.step(side)))
}

fn Draft.drains(self, cell: Point) -> Bool { not @model.cubes.has(cell) and not @trapped.has(cell) }
