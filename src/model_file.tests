test "layers are read from the bottom up, and rows from the back" {
  model = parse("#..\n...\n\n...\n..V\n")
  expect model.bounds() == Bounds { columns: 3, rows: 2, layers: 2 }
  expect model.at(Point { column: 0, row: 0, layer: 0 }) == :hidden
  expect model.at(Point { column: 2, row: 1, layer: 1 }) == :visible
  expect model.at(Point { column: 1, row: 0, layer: 0 }) == :empty
  expect model.cubes.count() == 2
}

test "comments, spare blank lines and an editor's habits change nothing" {
  expect parse("\u{FEFF}; a key\r\n\r\n#. ; back\r\n; no new layer\r\n.V\r\n \r\n\r\n..\t\r\n##")
    == parse("#.\n.V\n\n..\n##\n")
}

test "a mistake is reported with its place" {
  expect parse(each("", "\n\n", "; only a comment")) fails :no_layers
  expect parse("##\n#v\n") fails :unknown_symbol(2, 2)
  expect parse("##\n #\n") fails :unknown_symbol(2, 1)
  expect parse("##\n\n###\n") fails :uneven_row(3, 3, 2)
  expect parse("#\n#\n\n#\n") fails :uneven_layer(4, 1, 2)
}

table Piece | text: Str {
  hidden    | "#"
  visible   | "V"
  empty     | "."
  newline   | "\n"
  space     | " "
}

test "any drawing is refused, or read with every one of its cubes" (pieces: List<Piece>) {
  model = parse(pieces.map(piece => piece.text).join("")) catch _ { return }
  expect model.cubes.count() == pieces.count(piece => piece is :hidden | :visible)
  expect model.visible.count() == pieces.count(piece => piece is :visible)
}
