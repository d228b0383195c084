// Proposes vents, best first. The planner decides whether each is safe and would run dry.
//
// Only a vent's two ends touch empty cells. So when a cell drains or is vented, it's enough to look
// again at the rows that end beside it. Nothing else can make a vent possible: a part that it would
// cut loose can only be removed by a hole that touches it.
import ./air
import ./cell_set { CellSet }
import ./geometry { Point, Side }
import ./holes { Hole }
import ./model { Model }
import ./pockets

pub type VentFinder {
  undrilled: CellSet,
  down: Side,
  max_length: Int?,
  chambers: List<Chamber> = [],
  // The position in `chambers` for each of their cells that touches a cube.
  chamber_at: Map<Point, Size> = Map(),
  // The hidden cubes whose rows have to be looked at again.
  changed: Set<Point> = Set(),
  candidates: Heap<Candidate> = Heap(),
}

// `lining` is the cells that touch a cube.
type Chamber { lowest: Point, lining: List<Point>, state: State = :full }
type State = full | needs_vent | vented

// What's in a cell, as far as a vent is concerned. `cut` is an earlier hole or vent.
type Space = cube | cut | sealed | vented | always_open

// `distance` is from the first cube to the chamber's lowest cell.
data Candidate { vent: Hole, ends_at_old_air: Bool, distance: Int }

// Starts from a model that has drain holes but no vents, and the cells that are still trapped in
// it.
pub fn VentFinder.new(
  undrilled: Model,
  trapped: CellSet,
  down: Side,
  max_length: Int?,
) -> VentFinder {
  var finder = VentFinder { undrilled: undrilled.cubes, down, max_length }
  for cells in air.sealed_cells(undrilled, []).groups() {
    number = finder.chambers.size
    lining = cells.filter(cell => cell.neighbors().any(next => undrilled.cubes.has(next)))
    for cell in lining { finder.chamber_at[cell] = number }
    finder.chambers.push(Chamber { lowest: pockets.lowest_cell(cells, down), lining })
    if lining.any(cell => not trapped.has(cell)) { finder.set_state(number, :needs_vent) }
  }

  finder
}

// Takes account of a hole or a vent, and of the cells that drained with it.
pub fn VentFinder.note_cut(edit self, hole: Hole, drained: [Point]) {
  if hole.is_vent {
    for cell in hole.first.neighbors() {
      if @chamber_at.get(cell) is some(number) { @set_state(number, :vented) }
    }
  }

  for cell in drained {
    @note_change(cell)
    if @chamber_at.get(cell) is some(number) and @chambers[number].state is :full {
      @set_state(number, :needs_vent)
    }
  }
}

fn VentFinder.set_state(edit self, number: Size, state: State) {
  if @chambers[number].state == state { return }
  @chambers[number].state = state
  for cell in copy @chambers[number].lining { @note_change(cell) }
}

fn VentFinder.note_change(edit self, cell: Point) {
  for cube in cell.neighbors() {
    if @undrilled.has(cube) { @changed.add(cube) }
  }
}

// Returns the best vent that hasn't been proposed since its surroundings last changed.
pub fn VentFinder.propose(edit self, model: Model) -> Hole? {
  for cube in replace(edit @changed, Set()) {
    if model.at(cube) is :hidden { @offer_rows_ending_at(model, cube) }
  }

  down = @down
  while @candidates.pop((a, b) => a.rank(down) < b.rank(down)) is some(candidate) {
    // Since it was offered, it may have been ruled out, or offered again with another rank.
    if @assess(model, candidate.vent) == candidate { return candidate.vent }
  }

  none
}

fn VentFinder.offer_rows_ending_at(edit self, model: Model, end: Point) {
  if Side.all.first_where(side => @space(model, end.step(side)).is_open_air()) is some(toward) {
    @offer(model, end, toward, 1)
  }

  for toward in Side.all {
    length = length_to_empty_cell(model, end, toward) else continue
    @offer(model, end, toward, length)
    @offer(model, end.step(toward, length - 1), toward.opposite(), length)
  }
}

// Returns the length of the row of hidden cubes that leads from this one to the next that touches
// an empty cell.
fn length_to_empty_cell(model: Model, first: Point, toward: Side) -> Int? {
  var length = 2
  loop {
    last = first.step(toward, length - 1)
    if model.at(last) is not :hidden { return none }
    if last.neighbors().any(next => not model.cubes.has(next)) { return length }
    length += 1
  }
}

fn VentFinder.offer(edit self, model: Model, first: Point, toward: Side, length: Int) {
  if length > (@max_length else length) { return }
  candidate = @assess(model, Hole { first, toward, length, is_vent: true }) else return
  down = @down
  @candidates.push(candidate, (a, b) => a.rank(down) < b.rank(down))
}

// Returns none unless the row leads from a chamber that needs a vent to open air, and touches
// nothing that a vent mustn't.
fn VentFinder.assess(self, model: Model, vent: Hole) -> Candidate? {
  distance = try vent.first.neighbors().filter_map(cell => @distance_by_way_of(cell, vent)).max()
  var ends_at_air = false, ends_at_old_air = false
  for index, cube in vent.row() {
    if model.at(cube) is not :hidden { return none }
    for next in cube.neighbors() {
      match @space(model, next) {
        :cube => {}
        :cut => return none
        :sealed => if index > 0 { return none }
        :vented | :always_open if index < vent.length - 1 => return none
        :vented => ends_at_air = true
        :always_open => (ends_at_air, ends_at_old_air) = (true, true)
      }
    }
  }

  if ends_at_air { Candidate { vent, ends_at_old_air, distance } } else { none }
}

// Returns how far the vent starts from the lowest cell of this cell's chamber, if that needs a
// vent.
fn VentFinder.distance_by_way_of(self, cell: Point, vent: Hole) -> Int? {
  if @undrilled.has(cell) { return none }
  chamber = @chambers[try @chamber_at.get(cell)]
  if chamber.state is :needs_vent { vent.first.distance_to(chamber.lowest) } else { none }
}

// The cell has to be a cube's neighbor.
fn VentFinder.space(self, model: Model, cell: Point) -> Space {
  if model.cubes.has(cell) { return :cube }
  if @undrilled.has(cell) { return :cut }
  number = @chamber_at.get(cell) else return :always_open
  if @chambers[number].state is :vented { :vented } else { :sealed }
}

fn Space.is_open_air(self) -> Bool { self is :vented | :always_open }

// The smallest comes first.
fn Candidate.rank(self, down: Side) -> (Bool, Int, Int, Int, Int, Int, Int, Int) {
  first = @vent.first
  (
    not @ends_at_old_air,
    -first.height(down),
    @vent.length,
    -@distance,
    first.layer,
    first.row,
    first.column,
    Int(@vent.toward),
  )
}
