// Proposes vents, best first. The planner decides whether each is safe and would run dry.
//
// Only a vent's two ends touch empty cells. So when a cell drains or is vented, it's enough to look
// again at the rows that end beside it. Nothing else can make a vent possible: a part that it would
// cut loose can only be removed by a hole that touches it.
import ./air
import ./cell_set { CellSet }
import ./geometry { Point, Side }
import ./holes { Hole }
import ./model { Model }
import ./options { Options }
import ./pockets

pub type VentFinder {
  undrilled: CellSet,
  buried: CellSet,  // the hidden cubes that touched no empty cell, before any drilling
  down: Side,
  options: Options,
  chambers: List<Chamber> = [],
  // For each cell of the box, the position in `chambers` of any whose lining it's in.
  chamber_numbers: List<u32?>,
  // The cubes whose rows have to be looked at again, as a list and as a set.
  changed: List<Point> = [],
  is_changed: CellSet,
  candidates: Heap<Candidate> = Heap(),
  changes_since_sweep: Int = 0,
}

// `lining` is the cells that touch a cube.
type Chamber { lowest: Point, lining: List<Point>, state: ChamberState = :full }

// A chamber is full until any of its resin drains. From then on it needs a vent, until it has one.
type ChamberState = full | needs_vent | has_vent

// What's in a cell, as far as a vent is concerned.
type Space =
  | cube
  | cut  // an earlier hole or vent
  | sealed_chamber
  | vented_chamber
  | original_air  // air that was open to the outside before any drilling

// It doesn't hold a Hole, whose list would slow the heap down.
// `distance` is from the first cube to the chamber's lowest cell.
data Candidate {
  first: Point,
  toward: Side,
  length: Int,
  ends_at_original_air: Bool,
  distance: Int,
}

fn Candidate.vent(self) -> Hole {
  Hole { first: @first, toward: @toward, length: @length, is_vent: true }
}

// Starts from a model that has drain holes but no vents, and the cells that are still trapped in
// it.
pub fn VentFinder.new(
  undrilled: Model,
  trapped: CellSet,
  down: Side,
  options: Options,
) -> VentFinder {
  bounds = undrilled.bounds()
  var finder = VentFinder {
    undrilled: undrilled.cubes,
    buried: buried_cubes(undrilled),
    down,
    options,
    chamber_numbers: List.filled(bounds.volume(), none),
    is_changed: CellSet(bounds),
  }

  for cells in air.sealed_cells(undrilled, []).groups() {
    number = finder.chambers.size
    lining = cells.filter(cell => cell.neighbors().any(next => undrilled.cubes.has(next)))
    for cell in lining {
      finder.chamber_numbers[cell_set.index_of(bounds, cell)] = u32(number)
    }

    finder.chambers.push(Chamber { lowest: pockets.lowest_cell(cells, down), lining })
    if lining.any(cell => not trapped.has(cell)) { finder.set_state(number, :needs_vent) }
  }

  finder
}

fn buried_cubes(model: Model) -> CellSet {
  bounds = model.bounds()
  var buried = CellSet(bounds)
  for layer in 0..bounds.layers {
    for row in 0..bounds.rows {
      for column in 0..bounds.columns {
        cube = Point { column, row, layer }
        if model.at(cube) is :hidden and cube.neighbors().all(next => model.cubes.has(next)) {
          buried.add(cube)
        }
      }
    }
  }

  buried
}

// Takes account of a hole or a vent, and of the cells that drained with it.
pub fn VentFinder.note_cut(edit self, hole: Hole, drained: [Point]) {
  if hole.is_vent {
    for cell in hole.first.neighbors() {
      if @chamber_at(cell) is some(number) { @set_state(number, :has_vent) }
    }
  }

  for cell in drained {
    @note_change(cell)
    if @chamber_at(cell) is some(number) and @chambers[number].state is :full {
      @set_state(number, :needs_vent)
    }
  }
}

fn VentFinder.chamber_at(self, cell: Point) -> Size? {
  bounds = @undrilled.bounds
  if bounds.has(cell) { try @chamber_numbers[cell_set.index_of(bounds, cell)] } else { none }
}

fn VentFinder.set_state(edit self, number: Size, state: ChamberState) {
  if @chambers[number].state == state { return }
  @chambers[number].state = state
  for cell in copy @chambers[number].lining { @note_change(cell) }
}

fn VentFinder.note_change(edit self, cell: Point) {
  for cube in cell.neighbors() {
    if @undrilled.has(cube) and not @is_changed.has(cube) {
      @is_changed.add(cube)
      @changed.push(cube)
    }
  }
}

// Returns the best vent that hasn't been proposed since its surroundings last changed.
pub fn VentFinder.propose(edit self, model: Model) -> Hole? {
  @sweep_if_due(model)
  for cube in replace(edit @changed, []) {
    @is_changed.remove(cube)
    if model.at(cube) is :hidden { @offer_rows_ending_at(model, cube) }
  }

  down = @down
  while @candidates.pop((a, b) => a.rank(down) < b.rank(down)) is some(candidate) {
    // Since it was offered, it may have been ruled out, or offered again with another rank.
    if @assess(model, candidate.vent()) == candidate { return candidate.vent() }
  }

  none
}

// One vent rules out all the others for its chamber, and popping each of those would be slow.
fn VentFinder.sweep_if_due(edit self, model: Model) {
  @changes_since_sweep += @changed.size
  if @changes_since_sweep <= @candidates.size { return }
  @changes_since_sweep = 0
  standing = @candidates.unordered().filter(offered => @assess(model, offered.vent()) == offered)
  down = @down
  @candidates = Heap.of(standing, (a, b) => a.rank(down) < b.rank(down))
}

fn VentFinder.offer_rows_ending_at(edit self, model: Model, end: Point) {
  to_air = Side.all.first_where(side => @space(model, end.step(side)).is_open_air())
  is_start = @distance_from_chamber(end) is not none
  if is_start and to_air is some(toward) { @offer(model, end, toward, 1) }

  // A longer vent has a chamber that needs it at one end, and open air only at the other.
  if is_start == (to_air is not none) { return }
  for toward in Side.all {
    length = @length_through_buried(end, toward)
    if is_start {
      @offer(model, end, toward, length)
    } else {
      @offer(model, end.step(toward, length - 1), toward.opposite(), length)
    }
  }
}

// Returns the length of the row that leads from this cube to the next cell that isn't buried.
fn VentFinder.length_through_buried(self, first: Point, toward: Side) -> Int {
  var length = 2, last = first.step(toward)
  while @buried.has(last) {
    length += 1
    last = last.step(toward)
  }

  length
}

fn VentFinder.offer(edit self, model: Model, first: Point, toward: Side, length: Int) {
  if not @options.allows_length(length) { return }
  candidate = @assess(model, Hole { first, toward, length, is_vent: true }) else return
  down = @down
  @candidates.push(candidate, (a, b) => a.rank(down) < b.rank(down))
}

// Returns none unless the row leads from a chamber that needs a vent to open air, and touches
// nothing that a vent mustn't.
fn VentFinder.assess(self, model: Model, vent: Hole) -> Candidate? {
  distance = try @distance_from_chamber(vent.first)
  var ends_at_air = false, ends_at_original_air = false

  // Most rows are ruled out by their last cube, so that comes first.
  for index in reverse 0..vent.length {
    cube = vent.first.step(vent.toward, index)
    if model.at(cube) is not :hidden { return none }
    for next in cube.neighbors() {
      match @space(model, next) {
        :cube => {}
        :cut => return none
        :sealed_chamber => if index > 0 { return none }
        :vented_chamber | :original_air if index < vent.length - 1 => return none
        :vented_chamber => ends_at_air = true
        :original_air => (ends_at_air, ends_at_original_air) = (true, true)
      }
    }
  }

  if not ends_at_air { return none }
  Candidate {
    first: vent.first,
    toward: vent.toward,
    length: vent.length,
    ends_at_original_air,
    distance,
  }
}

// Returns how far the cube is from the lowest cell of a chamber that it touches and that needs a
// vent. Of several, the farthest counts.
fn VentFinder.distance_from_chamber(self, cube: Point) -> Int? {
  var farthest: Int? = none
  for cell in cube.neighbors() {
    chamber = @chambers[@chamber_at(cell) else continue]
    if chamber.state is not :needs_vent { continue }
    distance = cube.distance_to(chamber.lowest)
    farthest = max(distance, farthest else distance)
  }

  farthest
}

// The cell has to be a cube's neighbor.
fn VentFinder.space(self, model: Model, cell: Point) -> Space {
  if model.cubes.has(cell) { return :cube }
  if @undrilled.has(cell) { return :cut }
  number = @chamber_at(cell) else return :original_air
  if @chambers[number].state is :has_vent { :vented_chamber } else { :sealed_chamber }
}

fn Space.is_open_air(self) -> Bool { self is :vented_chamber | :original_air }

// The smallest comes first.
inline fn Candidate.rank(self, down: Side) -> (Bool, Int, Int, Int, Int, Int, Int, Int) {
  (
    not @ends_at_original_air,
    -@first.height(down),
    @length,
    -@distance,
    @first.layer,
    @first.row,
    @first.column,
    Int(@toward),
  )
}
