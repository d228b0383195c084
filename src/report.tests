import ./plain
import ./samples { at, random_model }

// Returns the numbers in a line, in order.
fn numbers(line: Str) -> List<Int> {
  line.words().filter_map(word => word.trim_chars(ascii_set(".,")).to_int())
}

// Returns the cubes that a user would cut, on reading a line of the list of holes.
fn cubes_to_cut(line: Str) -> List<Point> {
  [_, length, layer, row, column] = numbers(line) else panic("a hole has five numbers")
  first = at(column - 1, row - 1, layer - 1)
  side = Side.all.first_where(side => line.contains("toward the {side.name} "))
    else panic("a hole has a direction")
  var cubes: List<Point> = [first]
  while cubes.size < length {
    next = plain.neighbors(cubes[cubes.size - 1]).min_by(point => plain.height(point, side))
    cubes.push(next else panic("a cell has neighbors"))
  }

  cubes
}

// Returns the volume in the line that starts with these words. "No resin" has no number.
fn volume_after(report: Str, words: Str) -> Int {
  line = report.lines().first_where(line => line.starts_with(words)) else panic("a line is missing")
  numbers(line).sum()
}

test "a user who follows the printed holes does no harm, and gets the printed volume" (
  seed: u64,
  down: Side,
) {
  model = random_model(seed)
  report = write(model, down, none)
  var shape = plain.shape_of(model)
  trapped = shape.trapped(down).size
  expect volume_after(report, "Printed with its {down.name} down") == trapped
  if trapped == 0 { return }

  for line in report.lines().filter(line => line.contains(". Cut ")) {
    cubes = cubes_to_cut(line)
    expect cubes.all(cube => shape.cubes.has(cube) and not shape.visible.has(cube))
    expect shape.stays_whole(cubes)
    shape = shape.without(cubes)
  }

  expect volume_after(report, "Recounted") == shape.trapped(down).size
}
