import random

test "layers are read from the bottom up, and rows from the back" {
  model = parse("#..\n...\n\n...\n..V\n")
  expect model.bounds() == Bounds { columns: 3, rows: 2, layers: 2 }
  expect model.at(Point { column: 0, row: 0, layer: 0 }) == :hidden
  expect model.at(Point { column: 2, row: 1, layer: 1 }) == :visible
  expect model.at(Point { column: 1, row: 0, layer: 0 }) == :empty
  expect model.cubes.count() == 2
}

test "comments, spare blank lines and an editor's habits change nothing" {
  expect parse("\u{FEFF}; a key\r\n\r\n#. ; back\r\n.V\r\n; its end\r\n \r\n\r\n..\t\r\n##")
    == parse("#.\n.V\n\n..\n##\n")
}

test "a mistake is reported with its place" {
  expect parse(each("", "\n\n", "; only a comment")) fails :no_layers
  expect parse("##\n#v\n") fails :unknown_symbol(2, 2)
  expect parse("##\n #\n") fails :unknown_symbol(2, 1)
  expect parse("##\n\n###\n") fails :uneven_row(3, 3, 2)
  expect parse("#\n#\n\n#\n") fails :uneven_layer(4, 1, 2)
}

test "a comment between rows is reported in the file's order, and before uneven sizes" {
  expect parse("#\n; a\n ; b\n#\n; c\n#\n") fails :comment_between_rows(2)
  expect parse(each("#\n;\nx", "#\n;\n#\r#", "#\n;\n;\r#\n#")) fails :comment_between_rows(2)
  expect parse("x\n;\n#") fails :unknown_symbol(1, 1)
  expect parse("#\n;\n;\r#\n\n#") fails :bare_carriage_return(3, 2)
  expect parse("#\n##\n\n#\n;\n#") fails :comment_between_rows(5)
}

test "rows that end in a bare carriage return aren't lost in a comment" {
  expect parse("### ; the floor\r###\r\r###\r#.#\r") fails :bare_carriage_return(1, 16)
}

table Piece | text: Str {
  hidden    | "#"
  visible   | "V"
  empty     | "."
  newline   | "\n"
  space     | " "
}

test "any drawing is refused, or read with every one of its cubes" (pieces: List<Piece>) {
  model = parse(pieces.map(piece => piece.text).join("")) catch _ { return }
  expect model.cubes.count() == pieces.count(piece => piece is :hidden | :visible)
  expect model.visible.count() == pieces.count(piece => piece is :visible)
}

// Returns the model's symbols, by layer and then by row.
fn rows_of(model: Model) -> List<List<Text>> {
  bounds = model.bounds()
  List.filled_by(bounds.layers, layer => List.filled_by(bounds.rows, row => {
    List
      .filled_by(bounds.columns, column => match model.at(Point { column, row, layer }) {
        :hidden => "#"
        :visible => "V"
        :empty => "."
      })
      .join("")
  }))
}

// Splits a drawing that has no comments into layers, or returns none if they don't make up a box.
fn plain_layers(drawing: Str) -> List<List<Text>>? {
  lines: List<Text> = drawing.lines().map(line => "{line.trim_end()}")
  layers = lines.split_where(line => line.is_empty()).filter(rows => not rows.is_empty())
  first = try layers.first()
  is_box = layers.all(rows => {
    rows.size == first.size and rows.all(row => row.size == first[0].size and not row.has(' '))
  })

  if is_box { layers.map(rows => copy rows) } else { none }
}

test "a drawing is read if it's a box, with each cell in its place, and is otherwise refused" (
  pieces: List<Piece>,
) {
  drawing = pieces.map(piece => piece.text).join("")
  if plain_layers(drawing) is some(layers) {
    expect rows_of(parse(drawing)) == layers
  } else {
    expect parse(drawing) fails _
  }
}

type Extent = Int where 1 <= it <= 7

// Few of the drawings above are boxes with more than one row or layer.
test "every cell of a box lands in its place, whatever comments and spaces are around it" (
  columns: Extent,
  rows: Extent,
  layers: Extent,
  seed: u64,
) {
  var rng = random.new(seed)
  drawn = List.filled_by(layers, _ => List.filled_by(rows, _ => {
    List.filled_by(columns, _ => ["#", "V", "."][rng.below(3)]).join("")
  }))

  var file: Text = ["", "\u{FEFF}", "\n", "; #V.\n\n"][rng.below(4)]
  for layer in drawn {
    for row in layer {
      file.add(row + ["\n", "\r\n", " \t\n", ";V\n", " ; #; #\n"][rng.below(5)])
    }

    file.add(["\n", "\r\n", " \n\n", "\n; ##\n", " ; ..\n\n"][rng.below(5)])
  }

  expect rows_of(parse(file)) == drawn
  expect rows_of(parse(file.trim_end())) == drawn
}

table LineEnd | text: Str {
  unix        | "\n"
  windows     | "\r\n"
  old_mac     | "\r"
}

test "however its lines end, a drawing is refused or read with all its rows" (
  first: (Bool, LineEnd),
  rest: List<(Bool, LineEnd)>,
) {
  rows = [first] + rest
  file = rows.map(((has_comment, end)) => "#{if has_comment { " ; a row" } else { "" }}{end.text}")
  model = parse(file.join("")) catch _ {
    expect rows.any(((_, end)) => end is :old_mac)
    return
  }

  expect model.cubes.count() == rows.size
}

table Line    | text: Str   | is_comment: Bool {
  short_row   | "#"         | false
  long_row    | "#V ; ends" | false
  wrong_row   | "x"         | false
  blank       | " "         | false
  comment     | " ; #"      | true
  cut_comment | ";\r#"      | true
}

// Returns every file that has this many lines.
fn files_of(size: Int) -> List<List<Line>> {
  if size == 0 { return [[]] }
  files_of(size - 1).flat_map(start => Line.all.map(line => start + [line]))
}

fn text_of(lines: [Line]) -> Text { lines.map(line => line.text).join("\n") }

test "a file that's accepted is the same model, whether or not its comments were meant to end layers" {
  for lines in files_of(each(1..=5)) {
    model = parse(text_of(lines)) catch _ { continue }
    expect parse(text_of(lines.filter(line => not line.is_comment))) == model
    expect parse(text_of(lines.map(line => if line.is_comment { :blank } else { line }))) == model
  }
}

test "a comment that's refused would have changed the number of layers, as a blank line" {
  for lines in files_of(each(1..=5)) {
    _ = parse(text_of(lines)) catch mistake {
      :comment_between_rows(number) = mistake else continue
      expect lines[number - 1].is_comment
      blanked: List<Line> = lines[..number - 1] + [Line.blank] + lines[number..]
      expect count_layers(blanked) == count_layers(lines) + 1
    }
  }
}

fn count_layers(lines: [Line]) -> Int {
  lines
    .filter(line => not line.is_comment)
    .split_where(line => line is :blank)
    .count(rows => not rows.is_empty())
}
