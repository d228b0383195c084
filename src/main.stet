import cli
import io
import system
import ./drainage
import ./model_file
import ./pockets
import ./report

// Finds where resin stays trapped in a model that's built of cubes, and proposes drain holes.
data Options {
  file: cli.FileOrDash,  // the model, or - for standard input
}

Options is cli.Cli { file as "MODEL" }

fn main() -> u8 {
  options = cli.read<Options>("drain") catch e { return cli.report(e) }
  file = io.reader_or_stdin(options.file.path()).read_all() catch e {
    return io.report(2, "drain: {e}")
  }

  model = model_file.parse(file) catch mistake {
    return io.report(1, "drain: {system.unquoted_line(mistake.message())}")
  }

  found = pockets.find(model, drainage.trapped_cells(model, :bottom), :bottom)
  text = "{report.describe_model(model)}\n{report.compare_orientations(model)}"
    + "\nWith the bottom down:\n{report.list_pockets(found)}"
  io.write_stdout(text) catch e { return io.report(3, "drain: the report is incomplete: {e}") }

  0
}
