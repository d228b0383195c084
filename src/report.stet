// Words the results for the user.
import ./model { Model }

pub fn describe_model(model: Model) -> Text {
  bounds = model.bounds()
  size = "{bounds.columns} wide, {bounds.rows} deep and {bounds.layers} high"
  cubes = "{model.cubes.count().with_noun("cube")} ({model.visible.count().with_commas()} visible)"
  "The model is {size}, with {cubes}.\n"
}
