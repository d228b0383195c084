import ./geometry { Side }
import ./samples

test "only layers with resin or a hole are drawn, and those that look the same are drawn once" {
  model = samples.draw([
    "VVV VVV VVV VVV VVV VVV VVV VVV",
    "V#V V.V V.V VVV V.V V.V V.# VVV",
    "VVV VVV VVV VVV VVV VVV VVV VVV",
  ])
  expected = """
    Slices, laid out as in the model's file:
      # hidden cube   V visible cube   . air   ~ trapped resin   o hole

    Layer 1
      before   after
      VVV      VVV
      V#V      VoV
      VVV      VVV

    Layers 2 to 3
      before   after
      VVV      VVV
      V~V      V.V
      VVV      VVV

    Layers 5 to 6
      before   after
      VVV      VVV
      V~V      V~V
      VVV      VVV

    Layer 7
      before   after
      VVV      VVV
      V~#      V.o
      VVV      VVV

    """
  expect draw(Outcome(model, :bottom, none)) == expected
}

test "layers that look the same aren't merged across one that's left out" {
  model = samples.draw(["VVV VVV VVV VVV", "VVV V.V VVV V.V", "VVV VVV VVV VVV"])
  titles = draw(Outcome(model, :bottom, none)).lines().filter(line => line.starts_with("Layer"))
  expect titles == ["Layer 2", "Layer 4"]
}

test "the slices show every cell of resin and every cube that's cut" (seed: u64, down: Side) {
  outcome = Outcome(samples.random_model(seed), down, none)
  var layers = 0, before = 0, after = 0, cut = 0
  for line in draw(outcome).lines()[2..] {
    match line.words().list() {
      [] | ["before", "after"] => {}
      ["Layer", _] => layers = 1
      ["Layers", first, "to", last] => layers = number(last) - number(first) + 1
      [left, right] => {
        before += left.count("~") * layers
        after += right.count("~") * layers
        cut += right.count("o") * layers
      }
      else => panic("an unexpected line")
    }
  }

  expect (before, after) == (outcome.before.volume(), outcome.after.volume())
  expect cut == outcome.cubes_cut()
}

fn number(text: Str) -> Int { text.to_int() else panic("a layer's number") }
