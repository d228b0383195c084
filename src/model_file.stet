// Reads a model that's drawn as text: a block of rows for each layer, from the bottom up, with
// blank lines between the layers.
import ./geometry { Bounds, Point }
import ./model { Cell, Model }

// Lines and columns are counted from 1.
pub type Mistake =
  | no_layers
  | unknown_symbol(line: Int, column: Int)
  | bare_carriage_return(line: Int, column: Int)
  | comment_between_rows(line: Int)
  | uneven_row(line: Int, columns: Int, expected: Int)
  | uneven_layer(line: Int, rows: Int, expected: Int)

pub fn Mistake.message(self) -> Text {
  match self {
    :no_layers => "the model has no layers"
    :unknown_symbol(line, column) => "line {line}, column {column}: expected #, V or ."
    :bare_carriage_return(line, column) =>
      "line {line}, column {column}: lines have to end with LF or CR LF, and not CR alone"
    :comment_between_rows(line) => "line {line}: a comment between rows needs a blank line beside it, or belongs at the end of a row"
    :uneven_row(line, columns, expected) =>
      "line {line}: this row has {columns.with_noun("cell")}, but the first has {expected}"
    :uneven_layer(line, rows, expected) =>
      "line {line}: this layer has {rows.with_noun("row")}, but the first has {expected}"
  }
}

type Row { line: Int, cells: List<Cell> }

const byte_order_mark: [u8] = [0xEF, 0xBB, 0xBF]

pub fn parse(file: [u8]) -> Model {
  layers = read_layers(file.strip_prefix(byte_order_mark) else file)
  var model = Model(measure(layers))
  for layer, rows in layers {
    for row, drawn in rows {
      for column, cell in drawn.cells {
        if cell is not :empty {
          model.add_cube(Point { column, row, layer }, cell is :visible)
        }
      }
    }
  }

  model
}

// Every layer that this returns has at least one row.
fn read_layers(file: [u8]) -> List<List<Row>> {
  lines = file.split('\n').list()
  var layers = List<List<Row>>(), previous = LineKind.blank
  for index, text in lines {
    line = index + 1

    // An editor may show this as the end of a line, so a comment mustn't run on past it.
    if text.trim_end().find('\r') is some(at) { fail Mistake.bare_carriage_return(line, at + 1) }

    kind = kind_of(text)
    if kind is :row {
      if previous is not :row { layers.push([]) }
      layers[layers.size - 1].push(read_row(symbols_in(text), line))
    } else if kind is :comment and previous is :row and goes_on_with_a_row(lines[index..]) {
      // There's no telling whether it was meant to end the layer.
      fail Mistake.comment_between_rows(line)
    }

    previous = kind
  }

  layers
}

type LineKind = row | comment | blank

fn kind_of(text: [u8]) -> LineKind {
  if not symbols_in(text).is_empty() { :row } else if text.has(';') { :comment } else { :blank }
}

fn symbols_in(text: [u8]) -> [u8] { text.cut(';').0.trim_end() }

// Returns whether the first of these lines that isn't a comment is a row.
fn goes_on_with_a_row(lines: [[u8]]) -> Bool {
  lines.first_where(text => kind_of(text) is not :comment) is some(next) and kind_of(next) is :row
}

fn read_row(symbols: [u8], line: Int) -> Row {
  var cells = List<Cell>()
  for index, symbol in symbols {
    cell = Cell.all.first_where(cell => cell.symbol == symbol)
      else fail Mistake.unknown_symbol(line, index + 1)
    cells.push(cell)
  }

  Row { line, cells }
}

// Fails unless the rows make up a whole box.
fn measure(layers: [List<Row>]) -> Bounds {
  first = layers.first() else fail Mistake.no_layers
  bounds = Bounds { columns: first[0].cells.size, rows: first.size, layers: layers.size }
  for rows in layers {
    if rows.size != bounds.rows {
      fail Mistake.uneven_layer(rows[0].line, rows.size, bounds.rows)
    }

    for row in rows {
      if row.cells.size != bounds.columns {
        fail Mistake.uneven_row(row.line, row.cells.size, bounds.columns)
      }
    }
  }

  bounds
}
