// Decides whether --csv may be written. It may replace only an empty file or earlier results.
//
// The rule has two halves, and the census is read between them. Neither half changes a file.
import cli
import file_details
import io
import ./sheet

// A run gets the first of these that applies. A bad census comes after `may_be_the_census`.
pub type Refusal =
  | is_the_census
  | may_be_the_census
  | too_many_rows(Int)
  | is_the_report
  | holds_other_data(name: Text)

pub fn Refusal.message(self) -> Text {
  match self {
    :is_the_census => "--csv would overwrite the census"
    :may_be_the_census =>
      "--csv would overwrite a file that may be the census. Give it another name"
    :too_many_rows(rows) => "--csv would have {rows.with_commas()} rows, "
      + "but the limit is {sheet.most_rows.with_commas()}. "
      + "Check the species column, or give a larger --step"
    :is_the_report => "--csv would overwrite the report"
    :holds_other_data(name) =>
      "--csv would overwrite \"{name}\", which isn't just earlier results. Give it another name"
  }
}

// `source` is what the census will be read from, or none if standard input doesn't say.
pub fn check_before_reading(output: cli.File, source: io.Stat?) {
  target = io.stat(output.path()) else return
  if source is some(stat) and stat.is_same_file(target) { fail Refusal.is_the_census }

  // A pipe doesn't say which file it was filled from, and may have changed the text on the way.
  // This can't be left to `spare_other_files`, which lets a stream add to any file, and so would
  // allow `cat plot.csv | trees - --csv /dev/stdout >> plot.csv`. It asks only for the header,
  // which no census has, so that a stream can still add to a log of earlier CSVs and reports.
  is_piped = source?.kind != :file
  if is_piped and has_contents(target) and not sheet.begins_with_header(io.open(output.path())) {
    fail Refusal.may_be_the_census
  }
}

// `rows` is how many the CSV would have below its header.
pub fn check_before_counting(output: cli.File, rows: Int) {
  limit_rows(rows)
  spare_the_report(output)
  spare_other_files(output)
}

fn limit_rows(rows: Int) {
  if rows > sheet.most_rows { fail Refusal.too_many_rows(rows) }
}

// A pipe, a device or standard output itself can take both the CSV and the report.
fn spare_the_report(output: cli.File) {
  path = output.path()
  is_shared = io.stat(path)?.kind == :file and io.is_same_file(path, "/dev/stdout")
  if is_shared and not is_stream(output, stdout_names) { fail Refusal.is_the_report }
}

// A stream is only added to. A file is replaced, so a header isn't enough, and every row counts.
fn spare_other_files(output: cli.File) {
  if is_stream(output, stdout_names + stderr_names) { return }

  target = io.stat(output.path()) else return
  if has_contents(target) and not sheet.is_only_results(io.open(output.path())) {
    fail Refusal.holds_other_data(output.text())
  }
}

fn has_contents(stat: io.Stat) -> Bool { stat.kind == :file and stat.size > 0 }

const stdout_names: List<Text> = ["/dev/stdout", "/dev/fd/1", "/proc/self/fd/1"]
const stderr_names: List<Text> = ["/dev/stderr", "/dev/fd/2", "/proc/self/fd/2"]

// Whether this names a stream itself and not its file, so that the CSV replaces nothing.
fn is_stream(output: cli.File, names: [Text]) -> Bool {
  if names.has(output.text()) { return true }

  // What can't be read as a link isn't known to be safe, whatever the reason.
  target = file_details.link_target(output.path()) catch _ { return false }
  names.any(name => name.bytes == target)
}
