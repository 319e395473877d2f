// The command: reads the options and the census, and writes the results.
import cli
import csv
import file_details
import io
import system
import ./band
import ./census { Census, Dbh }
import ./distances
import ./pairs { Layout }
import ./plot { Centimeters, Meters, Plot }
import ./report
import ./sheet
import ./study { Against, Settings }

type Length = Meters where 0 < it <= 10_000_000, "must be from 0.01 to 10,000,000 meters"
type MinDbh = Dbh where it > 0, "must be above 0"

// The lowest and the highest forest are equally extreme, so 1 in 20 has to cover both.
type Shuffles = Int where 39 <= it <= 1_000_000_000
type MinStems = Int where 2 <= it <= 1_000_000_000

// Any number of shuffles that's accepted can show a pattern at a single distance.
claim every shuffles: Shuffles { shuffles >= band.shuffles_needed(1) }

// Shows where a plot's tree species cluster or avoid each other. CENSUS is a CSV file, or - for
// standard input, with the columns species, x and y, in meters from the plot's corner.
data Options {
  census: cli.FileOrDash,
  width: Length,  // the plot's size along x
  height: Length,  // the plot's size along y
  up_to: Length?,  // the largest distance (default: 25, or a quarter of the shorter side if less)
  step: Length?,  // the gap between distances (default: a round number that gives up to 25)
  against: Against = :shuffles,  // compare with shuffled labels, or with N scatters and N shifts
  shuffles: Shuffles = 999,  // how many times to shuffle the species labels
  seed: Int = 1,  // another seed gives other shuffles
  min_stems: MinStems = 30,  // species with fewer stems get no verdict
  // study only stems of at least this diameter, by the column dbh, in centimeters
  min_dbh: MinDbh?,
  chart: List<Text>,  // chart these species and their pairs (default: the 3 commonest)
  csv: cli.File?,     // also save every count and K to this file
}

Options is cli.Cli {
  census as "CENSUS",
  width as "--width METERS",
  height as "--height METERS",
  up_to as "--up-to METERS",
  step as "--step METERS",
  against as "--against",
  min_dbh as "--min-dbh CM",
  chart as "--chart SPECIES"
}

table Trouble | exit_code: u8 {
  bad_census  | 1
  bad_usage   | 2
  lost_output | 3
}

type Failure { trouble: Trouble, message: Text }

// Reads the census, unless --csv might overwrite it.
fn read_input(options: Options) -> List<u8> {
  output = options.csv else return io.reader_or_stdin(options.census.path()).read_all()
  input = if options.census.path() is some(path) { some(io.open(path)) } else { io.open_stdin() }
  spare_the_census(input?.stat(), output.path())
  if input is some(file) { file.read_all() } else { io.read_stdin() }
}

fn spare_the_census(source: io.Stat?, output: Path) {
  target = io.stat(output) else return
  if source is some(stat) and stat.is_same_file(target) {
    fail Failure { trouble: :bad_usage, message: "--csv would overwrite the census" }
  }

  // A pipe doesn't say which file it was filled from, and may have changed the text on the way.
  if source?.kind != :file and has_contents(target) and sheet.form_of(io.open(output)) is none {
    message = "--csv would overwrite a file that may be the census. Give it another name"
    fail Failure { trouble: :bad_usage, message }
  }
}

fn has_contents(stat: io.Stat) -> Bool { stat.kind == :file and stat.size > 0 }

fn read_census(options: Options, plot: Plot) -> Census {
  bytes = read_input(options) catch io.Error(e) {
    fail Failure { trouble: :bad_usage, message: "{e}" }
  }

  text = bytes.utf8() else {
    before = bytes.split('\n').list().find_where(line => line.utf8() is none)
      else panic("a line break can't be part of another character")
    fail Failure { trouble: :bad_census, message: "line {before + 1}: the census isn't UTF-8" }
  }

  census.parse(text, plot, options.min_dbh) catch e {
    message: Text = match e {
      census.Problem(problem) => problem.message()
      csv.ParseError(problem) => "{problem}"
    }

    fail Failure { trouble: :bad_census, message }
  }
}

// Returns the positions of the species to chart.
fn charted_species(stand: Census, options: Options) -> List<Size> {
  if options.chart.is_empty() { return [0, 1, 2] }

  options.chart.map(name => {
    position = stand.species.find_where(species => species.name == name)
      else fail Failure { trouble: :bad_usage, message: "--chart: no species is named \"{name}\"" }
    if stand.species[position].stems < options.min_stems {
      fail Failure { trouble: :bad_usage, message: "--chart: {name} has too few stems to judge" }
    }

    position
  })
}

fn limit_rows(rows: Int) {
  if rows <= sheet.most_rows { return }

  limit = sheet.most_rows.with_commas()
  message = "--csv would have {rows.with_commas()} rows, but the limit is {limit}. "
    + "Check the species column, or give a larger --step"
  fail Failure { trouble: :bad_usage, message }
}

// Refuses a --csv that's the file which the report goes to. A pipe or a device can take both.
fn spare_the_report(output: cli.File) {
  path = output.path()
  is_shared = (io.stat(path)?.kind == :file and io.is_same_file(path, "/dev/stdout")) catch e {
    fail Failure { trouble: :bad_usage, message: "{e}" }
  }

  if is_shared and not is_stream(output, stdout_names) {
    fail Failure { trouble: :bad_usage, message: "--csv would overwrite the report" }
  }
}

// Refuses a --csv that would replace anything but earlier results. A stream is only added to.
fn spare_other_files(output: cli.File) {
  if is_stream(output, stdout_names + stderr_names) { return }

  path = output.path()
  is_taken = holds_other_data(path) catch e { fail Failure { trouble: :bad_usage, message: "{e}" } }
  if is_taken {
    message = "--csv would overwrite \"{output.text()}\", which isn't just earlier results. "
      + "Give it another name"
    fail Failure { trouble: :bad_usage, message }
  }
}

fn holds_other_data(path: Path) -> Bool {
  io.stat(path) is some(stat) and has_contents(stat) and not sheet.is_only_results(io.open(path))
}

const stdout_names: List<Text> = ["/dev/stdout", "/dev/fd/1", "/proc/self/fd/1"]
const stderr_names: List<Text> = ["/dev/stderr", "/dev/fd/2", "/proc/self/fd/2"]

// Whether this names a stream itself and not its file, so that the CSV replaces nothing.
fn is_stream(output: cli.File, names: [Text]) -> Bool {
  if names.has(output.text()) { return true }

  // What can't be read as a link isn't known to be safe, whatever the reason.
  target = file_details.link_target(output.path()) catch _ { return false }
  names.any(name => name.bytes == target)
}

fn run(options: Options) {
  // A run that's refused changes no file.
  claim if fails Failure { trouble: :bad_census | :bad_usage, .. } { io.save_or_print never called }
  claim never uses files except [files.read, io.save_or_print]

  // Nothing is saved until the check for other data has passed.
  claim before io.save_or_print(_, _) { spare_other_files returned _ }

  // A run succeeds only if each output that was asked for has been written without a failure.
  claim if succeeds { io.with_stdout returned _ and io.with_stdout never failed }
  claim if succeeds and options.csv is not none { io.save_or_print returned _ }

  plot = Plot { width: options.width.units, height: options.height.units }
  up_to = options.up_to.map(length => Centimeters(length.units))
  step = options.step.map(length => Centimeters(length.units))
  radii = distances.choose(plot, up_to, step) catch e {
    fail Failure { trouble: :bad_usage, message: e.message() }
  }

  stand = read_census(options, plot)
  charted = charted_species(stand, options)
  if options.csv is some(file) {
    limit_rows(sheet.row_count(stand.species.size, radii.size))
    spare_the_report(file)
    spare_other_files(file)
  }

  layout = Layout.new(stand.plot, stand.points, radii)
  settings = Settings {
    shuffles: options.shuffles,
    seed: options.seed,
    min_stems: options.min_stems,
    against: options.against,
  }

  findings = study.run(stand, layout, settings)

  // The file comes first, since a reader that closes the report early ends the program.
  if options.csv is some(file) {
    io.save_or_print(
      file.path(),
      add => sheet.write(stand, layout, options.against, findings, add),
    ) catch e {
      fail Failure { trouble: :lost_output, message: "{e}" }
    }
  }

  text = report.summary(stand, radii, settings, findings)
    + report.charts(stand, options.against, findings, charted)
  io.with_stdout(add => add(text)) catch e {
    fail Failure { trouble: :lost_output, message: "the report is incomplete: {e}" }
  }
}

fn main() -> u8 {
  options = cli.read<Options>("trees") catch e { return cli.report(e) }
  run(options) catch failure {
    return io.report(failure.trouble.exit_code, "trees: {system.unquoted_line(failure.message)}")
  }

  0
}
