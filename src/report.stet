// Words the results for the user.
import unicode
import ./drainage
import ./geometry { Point, Side }
import ./model { Model }
import ./pockets { Pocket }

pub fn describe_model(model: Model) -> Text {
  bounds = model.bounds()
  size = "{bounds.columns} wide, {bounds.rows} deep and {bounds.layers} high"
  cubes = "{model.cubes.count().with_noun("cube")} ({model.visible.count().with_commas()} visible)"
  "The model is {size}, with {cubes}.\n"
}

pub fn compare_orientations(model: Model) -> Text {
  var rows: List<List<Text>> = [["Side down", "Chambers", "Cups", "Trapped"]]
  for down in Side.all {
    trapped = drainage.trapped_cells(model, down)
    found = pockets.find(model, trapped, down)
    counts = [
      found.count(pocket => pocket.kind is :chamber),
      found.count(pocket => pocket.kind is :cup),
      trapped.count(),
    ]
    rows.push([down.name] + counts.map(count => count.with_commas()))
  }

  unicode.format_table(rows, [:left, :right, :right, :right])
}

pub fn list_pockets(found: [Pocket]) -> Text {
  var text = ""
  for pocket in found {
    text.add("  A {pocket.kind.noun} of {pocket.volume.with_noun("cell")}")
    text.add(", lowest at {place(pocket.lowest)}.\n")
  }

  text
}

// The user counts from 1.
fn place(point: Point) -> Text {
  "layer {point.layer + 1}, row {point.row + 1}, column {point.column + 1}"
}
