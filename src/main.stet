import cli
import io
import system
import ./geometry { Side }
import ./model_file
import ./report

// Finds where resin stays trapped in a model that's built of cubes, and proposes drain holes.
data Options {
  file: cli.FileOrDash,  // the model, or - for standard input
  down: Side?,           // plan for this side down, in place of the best one
  max_length: Length?,   // allow no hole through more cubes than this
  vents: Bool,           // also plan vents, which let air into the chambers that drain
  wide: Bool,            // widen each drain hole, for thick resin
}

type Length = Int where it >= 1, "must be at least 1"

Options is cli.Cli {
  file as "MODEL", down as "--down SIDE", max_length as "--max-length CUBES"
}

fn main() -> u8 {
  options = cli.read<Options>("drain") catch e { return cli.report(e) }
  file = io.reader_or_stdin(options.file.path()).read_all() catch e {
    return io.report(2, "drain: {e}")
  }

  model = model_file.parse(file) catch mistake {
    return io.report(1, "drain: {system.unquoted_line(mistake.message())}")
  }

  text = report.write(model, options.down, options.max_length, options.vents, options.wide)
  io.write_stdout(text) catch e { return io.report(3, "drain: the report is incomplete: {e}") }

  0
}
