// Models for the tests.
import random
import ./geometry { Bounds, Point }
import ./model { Model }
import ./model_file

// Builds a model from a drawing that has its layers side by side, with the bottom one on the left.
pub fn draw(lines: [Str]) -> Model { model_file.parse(file_of(lines)) }

pub fn file_of(lines: [Str]) -> Text {
  layers = List.filled_by(lines[0].words().count(), layer => {
    lines.map(line => line.words().list()[layer]).join("\n")
  })

  layers.join("\n\n")
}

pub fn at(column: Int, row: Int, layer: Int) -> Point { Point { column, row, layer } }

// The files that README.md uses.
pub const knob: [u8] = embed "../examples/knob.txt"
pub const stopper: [u8] = embed "../examples/stopper.txt"
pub const button: [u8] = embed "../examples/button.txt"

// Drawings that the tests of several modules use.

// The cubes meet only at their edges, round one empty cell.
pub const six_loose_cubes: List<Text> = ["... .#. ...", ".#. #.# .#.", "... .#. ..."]

// The three hidden cubes in its floor have room for a hole and a vent only at the ends of the L.
pub const chamber_over_an_l: List<Text> = [
  "VVVV VVVV VVVV",
  "V##V V..V VVVV",
  "V#VV V..V VVVV",
  "VVVV VVVV VVVV",
]

// It has a hidden floor that's two cubes thick, and one hidden cube in the wall of its upper cell.
pub const thick_floored_chamber: List<Text> = [
  "VVV VVV VVV VVV VVV",
  "V#V V#V V.V V.# VVV",
  "VVV VVV VVV VVV VVV",
]

// Returns a small model that's riddled with holes. Some are dense enough to have sealed chambers,
// and some are sparse enough to have thin necks and loose pieces.
pub fn random_model(seed: u64) -> Model {
  var rng = random.new(seed)
  bounds = Bounds { columns: rng.between(3, 6), rows: rng.between(3, 6), layers: rng.between(2, 6) }
  solid = rng.between(45, 90)
  visible = [0, 15, 40, 70][rng.below(4)]
  scatter_cubes(edit rng, bounds, Percentages { solid_inside: solid, solid_skin: solid, visible })
}

// Returns a small model with a nearly closed skin, so that it usually has several sealed chambers.
pub fn random_hollow_model(seed: u64) -> Model {
  var rng = random.new(seed)
  bounds = Bounds { columns: rng.between(4, 7), rows: rng.between(3, 6), layers: rng.between(3, 6) }
  solid_inside = rng.between(55, 85)
  solid_skin = [75, 95, 100][rng.below(3)]
  visible = [0, 20, 40, 60][rng.below(4)]
  scatter_cubes(edit rng, bounds, Percentages { solid_inside, solid_skin, visible })
}

// How likely a cell is to have a cube, and a cube to be visible.
type Percentages { solid_inside: Int, solid_skin: Int, visible: Int }

fn scatter_cubes(edit rng: random.Rng, bounds: Bounds, percent: Percentages) -> Model {
  var model = Model(bounds)
  for layer in 0..bounds.layers {
    for row in 0..bounds.rows {
      for column in 0..bounds.columns {
        point = at(column, row, layer)
        solid = if bounds.is_on_surface(point) { percent.solid_skin } else { percent.solid_inside }
        if rng.below(100) < solid { model.add_cube(point, rng.below(100) < percent.visible) }
      }
    }
  }

  model
}

// Some tests name a seed whose model a search found. They would still pass on another model, so
// nothing else would notice if the numbers were drawn in another order.
test "a seed always gives the same model" {
  expect random_model(1173)
    == draw(["..V ##. .#. ...", "### ..# #VV #.#", "... ### .#V ..#", "##. #.# #.. ..V"])
  expect random_hollow_model(0) == draw([
    "V#V#VV #VV#VV #VVVV#",
    "VV#V## #V##V# VV#V#V",
    "VV#VV# VV.V#V V##VV#",
    "V##### ##.VV# V#VVVV",
    "VVVVV# #VV### VV##V#",
  ])
}

// A limit on a hole's length that's low enough to matter in a random model.
pub type ShortLimit = Int where 1 <= it <= 3

pub type Filling = nothing | bubbles | boxes | ribs | core

// Returns a box that has a hidden base and this inside it. The seed chooses the thickness of its
// parts, the gaps between them, and whether the rest of its skin is visible.
pub fn filled_box(filling: Filling, seed: u64) -> Model {
  var rng = random.new(seed)
  (wall, gap, has_visible_skin) = (rng.between(1, 3), rng.between(1, 4), rng.below(2) == 0)
  size = 32
  var model = Model(Bounds { columns: size, rows: size, layers: size })
  for layer in 0..size {
    for row in 0..size {
      for column in 0..size {
        depth = [column, row, layer].map(n => min(n, size - 1 - n)).min() else panic("it has three")
        is_solid = match filling {
          :nothing => false
          :bubbles => rng.below(100) > 0
          :boxes => depth % (wall + gap) < wall
          :ribs => column % (wall + gap) < wall or row % (wall + gap) < wall
          :core => depth > gap or (column == size / 2 and row == size / 2)
        }

        if depth == 0 or is_solid {
          model.add_cube(at(column, row, layer), has_visible_skin and depth == 0 and layer > 0)
        }
      }
    }
  }

  model
}
