// The command: reads the options and the census, and writes the results.
import cli
import csv
import io
import system
import ./band
import ./census { Census }
import ./diameter { Dbh }
import ./distances
import ./overwrite
import ./pairs { Layout }
import ./plot { Centimeters, Meters, Plot, Radii }
import ./report
import ./sheet
import ./study { Against, Settings }

type Length = Meters where 0 < it <= 10_000_000, "must be from 0.01 to 10,000,000 meters"
type MinDbh = Dbh where it > 0, "must be above 0"

// The lowest and the highest forest are equally extreme, so 1 in 20 has to cover both.
type Shuffles = Int where 39 <= it <= 1_000_000_000
type MinStems = Int where 2 <= it <= 1_000_000_000

// Any number of shuffles that's accepted can show a pattern at a single distance.
claim every shuffles: Shuffles { shuffles >= band.other_forests_needed(1) }

// Shows where a plot's tree species cluster or avoid each other. CENSUS is a CSV file, or - for
// standard input, with the columns species, x and y, in meters from the plot's corner.
data Options {
  census: cli.FileOrDash,
  width: Length,  // the plot's size along x
  height: Length,  // the plot's size along y
  up_to: Length?,  // the largest distance (default: 25, or a quarter of the shorter side if less)
  step: Length?,  // the gap between distances (default: a round number that gives up to 25)
  against: Against = :shuffles,  // compare with shuffled labels, or with N scatters and N shifts
  shuffles: Shuffles = 999,  // how many times to shuffle the species labels
  seed: Int = 1,  // another seed gives other shuffles
  min_stems: MinStems = 30,  // species with fewer stems get no verdict
  // study only stems of at least this diameter, by the column dbh, in centimeters
  min_dbh: MinDbh?,
  chart: List<Text>,  // chart these species and their pairs (default: the 3 commonest)
  csv: cli.File?,     // also save every count and K to this file
}

Options is cli.Cli {
  census as "CENSUS",
  width as "--width METERS",
  height as "--height METERS",
  up_to as "--up-to METERS",
  step as "--step METERS",
  against as "--against",
  min_dbh as "--min-dbh CM",
  chart as "--chart SPECIES"
}

table Trouble | exit_code: u8 {
  bad_census  | 1
  bad_usage   | 2
  lost_output | 3
}

type Failure { trouble: Trouble, message: Text }

fn bad_census(message: Str) -> Failure { Failure { trouble: :bad_census, message } }
fn bad_usage(message: Str) -> Failure { Failure { trouble: :bad_usage, message } }
fn lost_output(message: Str) -> Failure { Failure { trouble: :lost_output, message } }

// What a run works on, once nothing can refuse it.
data Job { stand: Census, radii: Radii, charted: List<Size> }

// Every refusal of a run comes from here, in this order.
fn prepare(options: Options) -> Job {
  claim if succeeds and options.csv is not none {
    sheet.row_count(result.stand.species.size, result.radii.size) <= sheet.most_rows
  }

  plot = Plot { width: options.width.units, height: options.height.units }
  up_to = options.up_to.map(length => Centimeters(length.units))
  step = options.step.map(length => Centimeters(length.units))
  radii = distances.choose(plot, up_to, step)

  bytes = match options.csv {
    none => io.reader_or_stdin(options.census.path()).read_all()
    some(output) => {
      source = open_census(options.census)
      overwrite.check_before_reading(output, source?.stat())
      if source is some(file) { file.read_all() } else { io.read_stdin() }
    }
  }

  stand = census.parse(census.decode(bytes), plot, options.min_dbh)
  charted = charted_species(stand, options)
  if options.csv is some(output) {
    overwrite.check_before_counting(output, sheet.row_count(stand.species.size, radii.size))
  }

  Job { stand, radii, charted }
}

// Returns none for standard input that can only be read in order, such as a pipe.
fn open_census(input: cli.FileOrDash) -> io.File? {
  if input.path() is some(path) { some(io.open(path)) } else { io.open_stdin() }
}

type BadChart = unknown(name: Text) | too_few_stems(name: Text)

fn BadChart.message(self) -> Text {
  match self {
    :unknown(name) => "--chart: no species is named \"{name}\""
    :too_few_stems(name) => "--chart: {name} has too few stems to judge"
  }
}

// Returns the positions of the species to chart.
fn charted_species(stand: Census, options: Options) -> List<Size> {
  if options.chart.is_empty() { return [0, 1, 2] }

  options.chart.map(name => {
    position =
      stand.species.find_where(species => species.name == name) else fail BadChart.unknown(name)
    if stand.species[position].stems < options.min_stems { fail BadChart.too_few_stems(name) }
    position
  })
}

fn run(options: Options) {
  // A run that's refused changes no file.
  claim if fails Failure { trouble: :bad_census | :bad_usage, .. } { io.save_or_print never called }
  claim never uses files except [files.read, io.save_or_print]

  // Nothing is saved until the check for other data has passed.
  claim before io.save_or_print(_, _) { overwrite.spare_other_files returned _ }

  // A run succeeds only if each output that was asked for has been written without a failure.
  claim if succeeds { io.with_stdout returned _ and io.with_stdout never failed }
  claim if succeeds and options.csv is not none { io.save_or_print returned _ }

  Job { stand, radii, charted } = prepare(options) catch e {
    fail match e {
      census.Problem(problem) => bad_census(problem.message())
      diameter.Problem(problem) => bad_census(problem.message())
      csv.ParseError(problem) => bad_census("{problem}")
      distances.Problem(problem) => bad_usage(problem.message())
      BadChart(problem) => bad_usage(problem.message())
      overwrite.Refusal(refusal) => bad_usage(refusal.message())
      io.Error(problem) => bad_usage("{problem}")
    }
  }

  layout = Layout.new(stand.plot, stand.points, radii)
  settings = Settings {
    other_forests: options.shuffles,
    seed: options.seed,
    min_stems: options.min_stems,
    against: options.against,
  }

  findings = study.run(stand, layout, settings)

  // The file comes first, since a reader that closes the report early ends the program.
  if options.csv is some(file) {
    io.save_or_print(
      file.path(),
      add => sheet.write(stand, layout, options.against, findings, add),
    ) catch e {
      fail lost_output("{e}")
    }
  }

  text = report.summary(stand, radii, settings, findings)
    + report.charts(stand, options.against, findings, charted)
  io.with_stdout(add => add(text)) catch e { fail lost_output("the report is incomplete: {e}") }
}

fn main() -> u8 {
  options = cli.read<Options>("trees") catch e { return cli.report(e) }
  run(options) catch failure {
    return io.report(failure.trouble.exit_code, "trees: {system.unquoted_line(failure.message)}")
  }

  0
}
