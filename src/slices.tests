import ./geometry { Bounds, Side }
import ./options { Options }
import ./plain { Shape }
import ./samples

test "only layers with resin or a hole are drawn, and those that look the same are drawn once" {
  model = samples.draw([
    "VVV VVV VVV VVV VVV VVV VVV VVV",
    "V#V V.V V.V VVV V.V V.V V.# VVV",
    "VVV VVV VVV VVV VVV VVV VVV VVV",
  ])
  expected = """
    Slices, laid out as in the model's file:
      # hidden cube   V visible cube   . air   ~ trapped resin   o hole

    Layer 1
      before   after
      VVV      VVV
      V#V      VoV
      VVV      VVV

    Layers 2 to 3
      before   after
      VVV      VVV
      V~V      V.V
      VVV      VVV

    Layers 5 to 6
      before   after
      VVV      VVV
      V~V      V~V
      VVV      VVV

    Layer 7
      before   after
      VVV      VVV
      V~#      V.o
      VVV      VVV

    """
  expect draw(Outcome(model, :bottom)) == expected
}

test "layers that look the same aren't merged across one that's left out" {
  model = samples.draw(["VVV VVV VVV VVV", "VVV V.V VVV V.V", "VVV VVV VVV VVV"])
  titles = draw(Outcome(model, :bottom)).lines().filter(line => line.starts_with("Layer"))
  expect titles == ["Layer 2", "Layer 4"]
}

test "the slices show every cell of resin and every cube that's cut" (seed: u64, down: Side) {
  outcome = Outcome(samples.random_model(seed), down)
  var layers = 0, before = 0, after = 0, cut = 0
  for line in draw(outcome).lines()[2..] {
    match line.words().list() {
      [] | ["before", "after"] => {}
      ["Layer", _] => layers = 1
      ["Layers", first, "to", last] => layers = number(last) - number(first) + 1
      [left, right] => {
        before += left.count("~") * layers
        after += right.count("~") * layers
        cut += right.count("o") * layers
      }
      else => panic("an unexpected line")
    }
  }

  expect (before, after) == (outcome.before.volume(), outcome.after.volume())
  expect cut == outcome.cubes_cut()
}

// Returns a layer's rows as they should be drawn.
fn plain_rows(shape: Shape, cut: [Point], down: Side, bounds: Bounds, layer: Int) -> List<Text> {
  wet = shape.without(cut).trapped(down)
  List.filled_by(bounds.rows, row => {
    List
      .filled_by(bounds.columns, column => {
        point = Point { column, row, layer }
        if cut.has(point) { return "o" }
        if wet.has(point) { return "~" }
        if shape.visible.has(point) { "V" } else if shape.cubes.has(point) { "#" } else { "." }
      })
      .join("")
  })
}

test "each cell of a slice is drawn in its place in the file" (seed: u64, down: Side) {
  model = samples.random_model(seed)
  outcome = Outcome(model, down, Options { is_wide: each(false, true) })
  var drawn = List.filled(model.bounds().layers, List<(Text, Text)>()), first = 0, last = 0
  for line in draw(outcome).lines()[2..] {
    match line.words().list() {
      [] | ["before", "after"] => {}
      ["Layer", only] => (first, last) = (number(only), number(only))
      ["Layers", from, "to", to] => (first, last) = (number(from), number(to))
      [left, right] => for edit rows in drawn[first - 1..last] { rows.push((left, right)) }
      else => panic("an unexpected line")
    }
  }

  shape = plain.shape_of(model)
  for layer, rows in drawn {
    before = plain_rows(shape, [], down, model.bounds(), layer)
    after =
      plain_rows(shape, outcome.holes.flat_map(hole => hole.cubes()), down, model.bounds(), layer)
    if before.any(row => row.has('~')) or after.any(row => row.has('o')) {
      expect rows.map(row => row.0) == before and rows.map(row => row.1) == after
    } else {
      expect rows.is_empty()
    }
  }
}

test "the slices show every cube of a vent, and only those, as a vent" (seed: u64, down: Side) {
  outcome = Outcome(samples.random_hollow_model(seed), down, Options { with_vents: true })
  var drawn = Set<Point>(), first = 0, last = 0, row = 0
  for line in draw(outcome).lines()[2..] {
    match line.words().list() {
      [] | ["before", "after"] => row = 0
      ["Layer", only] => (first, last) = (number(only), number(only))
      ["Layers", from, "to", to] => (first, last) = (number(from), number(to))
      [_, right] => {
        for column, symbol in right.bytes {
          if symbol != '*' { continue }
          for layer in first - 1..last { drawn.add(Point { column, row, layer }) }
        }

        row += 1
      }
      else => panic("an unexpected line")
    }
  }

  expect drawn == Set.of(outcome.holes.filter(cut => cut.is_vent).flat_map(cut => cut.cubes()))
}

fn number(text: Str) -> Int { text.to_int() else panic("a layer's number") }
