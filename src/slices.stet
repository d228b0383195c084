// Draws the trapped liquid in the layers of the model's file, before and after drilling. The layers
// aren't turned with the model, so that a place in a slice is the same place in the file.
import ./geometry { Point }
import ./holes
import ./outcomes { Outcome, Survey }

const resin: u8 = '~'
const hole: u8 = 'o'
const vent: u8 = '*'

const legend = "# hidden cube   V visible cube   . air   ~ trapped resin   o hole"
const vent_legend = "   * vent"
const before_title = "before"
const gap = "   "

// Neighboring layers that look the same, counted from 1.
type Run { first: Int, last: Int, picture: Text }

// Leaves out the layers that have no resin, no hole and no vent.
pub fn draw(outcome: Outcome) -> Text {
  vents = Set.of(holes.vent_cubes(outcome.holes))
  var runs = List<Run>()
  for layer in 0..outcome.before.model.bounds().layers {
    picture = draw_layer(outcome, vents, layer)
    if not picture.has(resin) and not picture.has(hole) and not picture.has(vent) { continue }
    if edit runs.last() is some(run) and run.last == layer and run.picture == picture {
      run.last += 1
    } else {
      runs.push(Run { first: layer + 1, last: layer + 1, picture })
    }
  }

  var text = "Slices, laid out as in the model's file:\n  {legend}"
  if outcome.options.with_vents { text.add(vent_legend) }
  text.add("\n")
  titles = side_by_side(outcome, before_title, "after")
  for run in runs { text.add("\n{run.title()}\n{titles}{run.picture}") }
  text
}

fn Run.title(self) -> Text {
  if @first == @last { "Layer {@first}" } else { "Layers {@first} to {@last}" }
}

fn draw_layer(outcome: Outcome, vents: Set<Point>, layer: Int) -> Text {
  bounds = outcome.before.model.bounds()
  var picture = ""
  for row in 0..bounds.rows {
    var before = "", after = ""
    for column in 0..bounds.columns {
      point = Point { column, row, layer }
      before.push(symbol_at(outcome.before, point))
      is_hole = outcome.before.model.cubes.has(point) and not outcome.after.model.cubes.has(point)
      after.push(
        if not is_hole {
          symbol_at(outcome.after, point)
        } else if vents.has(point) {
          vent
        } else {
          hole
        }
      )
    }

    picture.add(side_by_side(outcome, before, after))
  }

  picture
}

fn symbol_at(survey: Survey, point: Point) -> u8 {
  if survey.trapped.has(point) { resin } else { survey.model.at(point).symbol }
}

fn side_by_side(outcome: Outcome, before: Str, after: Str) -> Text {
  width = max(outcome.before.model.bounds().columns, before_title.size)
  "  {before.pad_end(width)}{gap}{after}\n"
}
