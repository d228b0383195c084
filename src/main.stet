import cli
import io
import system
import ./geometry { Side }
import ./model_file
import ./options { Options }
import ./report

// Finds where resin stays trapped in a model that's built of cubes, and proposes drain holes.
data CommandLine {
  file: cli.FileOrDash,  // the model, or - for standard input
  down: Side?,           // plan for this side down, in place of the best one
  max_length: Length?,   // allow no hole through more cubes than this
  vents: Bool,           // also plan vents, which let air into the chambers that drain
  wide: Bool,            // widen each drain hole, for thick resin
}

type Length = Int where it >= 1, "must be at least 1"

CommandLine is cli.Cli {
  file as "MODEL", down as "--down SIDE", max_length as "--max-length CUBES"
}

fn main() -> u8 {
  given = cli.read<CommandLine>("drain") catch e { return cli.report(e) }
  file = io.reader_or_stdin(given.file.path()).read_all() catch e {
    return io.report(2, "drain: {e}")
  }

  model = model_file.parse(file) catch mistake {
    return io.report(1, "drain: {system.unquoted_line(mistake.message())}")
  }

  options = Options { max_length: given.max_length, with_vents: given.vents, is_wide: given.wide }
  text = report.compose(model, given.down, options)
  io.write_stdout(text) catch e { return io.report(3, "drain: the report is incomplete: {e}") }

  0
}
