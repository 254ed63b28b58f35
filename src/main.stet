// shortfall [FILE]
//
// Reads a grid from the named file, or from standard input if there's none, and writes its plan.
import cli
import io
import ./grid
import ./report

// Simulates a week of breakdowns many times, and drafts a rotation of areas for the expected cuts.
data Options { file: cli.File? }

Options is cli.Cli { file as "FILE" }

fn main() -> u8 {
  options = cli.read<Options>("shortfall") catch e { return cli.report(e) }
  source = io.reader_or_stdin(options.file?.path()).read_all() catch e {
    return io.report(2, "shortfall: {e}")
  }

  power_grid = grid.parse(source) catch e { return io.report(1, "shortfall: {e}") }
  io.with_stdout(add => add(report.summary(power_grid))) catch e {
    return io.report(3, "shortfall: the output is incomplete: {e}")
  }

  0
}
