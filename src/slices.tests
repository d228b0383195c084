import ./geometry { Bounds, Side }
import ./options { Options }
import ./plain { Shape }
import ./samples

test "only layers with resin or a hole are drawn, and those that look the same are drawn once" {
  model = samples.draw([
    "VVV VVV VVV VVV VVV VVV VVV VVV",
    "V#V V.V V.V VVV V.V V.V V.# VVV",
    "VVV VVV VVV VVV VVV VVV VVV VVV",
  ])
  expected = """
    Slices, laid out as in the model's file:
      # hidden cube   V visible cube   . air   ~ trapped resin   o hole

    Layer 1
      before   after
      VVV      VVV
      V#V      VoV
      VVV      VVV

    Layers 2 to 3
      before   after
      VVV      VVV
      V~V      V.V
      VVV      VVV

    Layers 5 to 6
      before   after
      VVV      VVV
      V~V      V~V
      VVV      VVV

    Layer 7
      before   after
      VVV      VVV
      V~#      V.o
      VVV      VVV

    """
  expect draw(Outcome(model, :bottom)) == expected
}

test "layers that look the same aren't merged across one that's left out" {
  model = samples.draw(["VVV VVV VVV VVV", "VVV V.V VVV V.V", "VVV VVV VVV VVV"])
  titles = draw(Outcome(model, :bottom)).lines().filter(line => line.starts_with("Layer"))
  expect titles == ["Layer 2", "Layer 4"]
}

// A layer's rows, as they're drawn before and after drilling. One that's left out has none.
type DrawnLayer { before: List<Text> = [], after: List<Text> = [] }

// Draws the slices, and reads them back as one for each layer of the model.
fn read_back(outcome: Outcome) -> List<DrawnLayer> {
  var layers = List.filled(outcome.before.model.bounds().layers, DrawnLayer {}), first = 0, last = 0
  for line in draw(outcome).lines()[2..] {
    match line.words().list() {
      [] | ["before", "after"] => {}
      ["Layer", only] => (first, last) = (number(only), number(only))
      ["Layers", from, "to", to] => (first, last) = (number(from), number(to))
      [left, right] => for edit layer in layers[first - 1..last] {
        layer.before.push(left)
        layer.after.push(right)
      }
      else => panic("an unexpected line")
    }
  }

  layers
}

fn number(text: Str) -> Int { text.to_int() else panic("a layer's number") }

test "the slices show every cell of resin and every cube that's cut" (seed: u64, down: Side) {
  outcome = Outcome(samples.random_model(seed), down)
  drawn = read_back(outcome)
  before = drawn.flat_map(layer => layer.before).join("")
  after = drawn.flat_map(layer => layer.after).join("")
  expect (before.count("~"), after.count("~")) == (outcome.before.volume(), outcome.after.volume())
  expect after.count("o") == outcome.cubes_cut()
}

// Returns a layer's rows as they should be drawn.
fn plain_rows(shape: Shape, cut: [Point], down: Side, bounds: Bounds, layer: Int) -> List<Text> {
  wet = shape.without(cut).trapped(down)
  List.filled_by(bounds.rows, row => {
    List
      .filled_by(bounds.columns, column => {
        point = Point { column, row, layer }
        if cut.has(point) { return "o" }
        if wet.has(point) { return "~" }
        if shape.visible.has(point) { "V" } else if shape.cubes.has(point) { "#" } else { "." }
      })
      .join("")
  })
}

test "each cell of a slice is drawn in its place in the file" (seed: u64, down: Side) {
  model = samples.random_model(seed)
  outcome = Outcome(model, down, Options { is_wide: each(false, true) })
  shape = plain.shape_of(model)
  cut = outcome.holes.flat_map(hole => hole.cubes())
  for layer, drawn in read_back(outcome) {
    before = plain_rows(shape, [], down, model.bounds(), layer)
    after = plain_rows(shape, cut, down, model.bounds(), layer)
    if before.any(row => row.has('~')) or after.any(row => row.has('o')) {
      expect drawn == DrawnLayer { before, after }
    } else {
      expect drawn == DrawnLayer {}
    }
  }
}

test "the slices show every cube of a vent, and only those, as a vent" (seed: u64, down: Side) {
  outcome = Outcome(samples.random_hollow_model(seed), down, Options { with_vents: true })
  var shown = Set<Point>()
  for layer, drawn in read_back(outcome) {
    for row, symbols in drawn.after {
      for column, symbol in symbols.bytes {
        if symbol == '*' { shown.add(Point { column, row, layer }) }
      }
    }
  }

  expect shown == Set.of(outcome.holes.filter(cut => cut.is_vent).flat_map(cut => cut.cubes()))
}
