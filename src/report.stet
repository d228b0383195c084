// Words the results for the user.
import unicode
import ./drainage
import ./geometry { Side }
import ./model { Model }

pub fn describe_model(model: Model) -> Text {
  bounds = model.bounds()
  size = "{bounds.columns} wide, {bounds.rows} deep and {bounds.layers} high"
  cubes = "{model.cubes.count().with_noun("cube")} ({model.visible.count().with_commas()} visible)"
  "The model is {size}, with {cubes}.\n"
}

pub fn compare_orientations(model: Model) -> Text {
  var rows: List<List<Text>> = [["Side down", "Trapped"]]
  for down in Side.all {
    rows.push([down.name, drainage.trapped_cells(model, down).count().with_commas()])
  }

  unicode.format_table(rows, [:left, :right])
}
