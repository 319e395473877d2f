// The command: reads the options and the census, and writes the results.
import cli
import csv
import io
import system
import ./census { Census }
import ./plot { Meters, Plot }

type Length = Meters where 0 < it <= 10_000_000, "must be from 0.01 to 10,000,000 meters"

// Shows where a plot's tree species cluster or avoid each other. CENSUS is a CSV file, or - for
// standard input, with the columns species, x and y, in meters from the plot's corner.
data Options {
  census: cli.FileOrDash,
  width: Length,   // the plot's size along x
  height: Length,  // the plot's size along y
}

Options is cli.Cli {
  census as "CENSUS", width as "--width METERS", height as "--height METERS"
}

table Trouble | exit_code: u8 {
  bad_census  | 1
  bad_usage   | 2
  lost_output | 3
}

type Failure { trouble: Trouble, message: Text }

fn read_census(file: cli.FileOrDash, plot: Plot) -> Census {
  bytes = io.reader_or_stdin(file.path()).read_all() catch e {
    fail Failure { trouble: :bad_usage, message: "{e}" }
  }

  text = bytes.utf8() else fail Failure { trouble: :bad_census, message: "the census isn't UTF-8" }
  census.parse(text, plot) catch e {
    message: Text = match e {
      census.Problem(problem) => problem.message()
      csv.ParseError(problem) => "{problem}"
    }

    fail Failure { trouble: :bad_census, message }
  }
}

fn run(options: Options) {
  plot = Plot { width: options.width.units, height: options.height.units }
  forest = read_census(options.census, plot)
  io.with_stdout(add => for each in forest.species { add("{each.name} {each.stems}\n") }) catch e {
    fail Failure { trouble: :lost_output, message: "the report is incomplete: {e}" }
  }
}

fn main() -> u8 {
  options = cli.read<Options>("trees") catch e { return cli.report(e) }
  run(options) catch failure {
    return io.report(failure.trouble.exit_code, "trees: {system.unquoted_line(failure.message)}")
  }

  0
}
