// Writes the findings for a person to read.
import printf
import unicode
import ./band { Side }
import ./census { Census }
import ./chart
import ./diameter
import ./finding { Finding }
import ./plot { Centimeters, Radii, in_meters }
import ./ripley { Pair }
import ./study { Against, Settings }
import ./warnings

pub fn summary(census: Census, radii: Radii, settings: Settings, findings: [Finding]) -> Text {
  sections = [
    introduction(census, radii, settings),
    warning_lines(census, radii, settings.against, findings),
    species_table(census, radii, settings, findings.filter(each => each.pair.a == each.pair.b)),
    pair_table(
      census,
      radii,
      settings.against,
      findings.filter(each => each.pair.a != each.pair.b),
    ),
    cautions(census, radii, settings, findings),
  ]

  sections.filter(section => not section.is_empty()).join("\n")
}

// Charts each of these species, and each pair of them, under its verdict.
pub fn charts(census: Census, against: Against, findings: [Finding], species: [Size]) -> Text {
  shown = findings.filter(finding => species.has(finding.pair.a) and species.has(finding.pair.b))
  if shown.is_empty() { return "" }

  var text = "\n{chart.legend}"
  for finding in shown.sorted_by(each => each.pair.a != each.pair.b) {
    text.add("\n{title(census, finding.pair)}: {verdict(finding, against)}\n")
    text.add(chart.draw(finding.readings))
  }

  text
}

// Names a species or a pair, in a way that's safe to print.
fn title(census: Census, pair: Pair) -> Text {
  (a, b) = (census.species[pair.a].name, census.species[pair.b].name)
  printf.replace_control_chars(if pair.a == pair.b { a } else { "{a} & {b}" })
}

fn introduction(census: Census, radii: Radii, settings: Settings) -> Text {
  stems = census.points.size.with_noun("stem")
  size = "{in_meters(census.plot.width)} m by {in_meters(census.plot.height)} m"
  (kind, than) = match settings.against {
    :shuffles => ("shuffles", "than in the shuffles")
    :independence => ("scatters and shifts", "than by chance alone")
  }

  forests = "{settings.other_forests.with_commas()} {kind} (seed {settings.seed})"
  headline = "{stems} of {census.species.size} species in {size}, against {forests}.\n"
  key = """
    Each mark is a distance, {span(radii[0], radii[radii.size - 1])} m in steps of {in_meters(radii[0])} m. Within it there are:
      +  more neighbors {than}   .  about as many
      -  fewer neighbors                       ?  too few centers to say

    """

  headline + left_out_line(census) + key
}

fn left_out_line(census: Census) -> Text {
  min_dbh = census.min_dbh else return ""
  "Left out: {census.left_out.with_noun("stem")} with a dbh under {diameter.with_unit(min_dbh)}.\n"
}

// There are findings just if some species has enough stems for a verdict.
fn warning_lines(census: Census, radii: Radii, against: Against, findings: [Finding]) -> Text {
  if findings.is_empty() { return "" }
  warnings.find(census, against, radii[0]).map(warning => "Warning: {warning.message()}\n").join("")
}

fn species_table(census: Census, radii: Radii, settings: Settings, findings: [Finding]) -> Text {
  var rows: List<List<Text>> = [["Species", "Stems", ruler(radii), "Verdict"]]
  for position, species in census.species {
    (strip, words) = match findings.first_where(finding => finding.pair.a == position) {
      some(finding) => (marks(finding, radii), verdict(finding, settings.against))
      none => ("", "no verdict: fewer than {settings.min_stems} stems")
    }

    rows.push([species.name, species.stems.with_commas(), strip, words])
  }

  unicode.format_table(rows, [:left, :right])
}

// A large plot has hundreds of pairs, so those that don't stand out are only counted. That can't be
// said of a pair unless it was judged at every distance.
fn pair_table(census: Census, radii: Radii, against: Against, findings: [Finding]) -> Text {
  if findings.is_empty() { return "" }

  listed = findings.filter(finding => finding.stands_out() or finding.readings.size < radii.size)
  var rows: List<List<Text>> = [["Pair", ruler(radii), "Verdict"]]
  for finding in listed {
    rows.push([title(census, finding.pair), marks(finding, radii), verdict(finding, against)])
  }

  var text = if listed.is_empty() { "" } else { unicode.format_table(rows, []) }
  if listed.size < findings.size {
    text.add("Pairs that don't stand out: {findings.size - listed.size} of {findings.size}.\n")
  }

  text
}

fn cautions(census: Census, radii: Radii, settings: Settings, findings: [Finding]) -> Text {
  if findings.is_empty() { return "" }

  is_shuffled = settings.against is :shuffles
  if is_shuffled and census.species.size == 1 {
    return "With only one species, a shuffle changes nothing.\n"
  }

  var text = "Even with no pattern, up to 1 in {band.odds} species and pairs stand out by luck.\n"
  if is_shuffled and findings.any(each => each.pair.a == each.pair.b and each.stands_out()) {
    text.add("A species with a strong pattern of its own can make its pairs stand out too.\n")
    text.add("To allow for that, give --against independence.\n")
  }

  needed = band.other_forests_needed(radii.size)
  if settings.other_forests < needed {
    text.add("A pattern at only a few distances may be missed with under {needed} shuffles.\n")
  }

  text
}

// Labels the two ends of a row of marks, if there's room.
fn ruler(radii: Radii) -> Text {
  (first, last) = ("{in_meters(radii[0])} m", "{in_meters(radii[radii.size - 1])} m")
  if first.size + last.size >= radii.size { return "Marks" }
  first + last.pad_start(radii.size - first.size)
}

table mark(side: Side) -> Str {
  :below  => "-"
  :within => "."
  :above  => "+"
}

fn marks(finding: Finding, radii: Radii) -> Text {
  finding.readings.map(reading => mark(reading.side())).join("").pad_end(radii.size, '?')
}

table pattern(side: Side, is_one_species: Bool) -> Str? {
  :above  | true  => "clusters"
  :above  | false => "cluster together"
  :below  | true  => "avoids itself"
  :below  | false => "avoid each other"
  :within | _     => none
}

table no_pattern(against: Against, is_one_species: Bool) -> Str {
  :shuffles     | _     => "like the shuffles"
  :independence | true  => "like random scatter"
  :independence | false => "like the shifts"
}

// Says at what distances a finding stands out, as in "clusters at 1-8, 12 m (p = 0.004)".
fn verdict(finding: Finding, against: Against) -> Text {
  if finding.readings.is_empty() { return "no verdict: too few centers away from the edge" }

  var spans = Map<Text, List<Text>>()
  for run in finding.readings.chunks_by(reading => reading.side()) {
    words = pattern(run[0].side(), finding.pair.a == finding.pair.b) else continue
    spans.get_or_insert(words, []).push(span(run[0].distance, run[run.size - 1].distance))
  }

  if spans.is_empty() { return no_pattern(against, finding.pair.a == finding.pair.b) }
  p = if finding.p_value < 0.001 { "p < 0.001" } else { "p = {finding.p_value.to_fixed(3)}" }
  "{spans.map((words, each) => "{words} at {each.join(", ")} m").join("; ")} ({p})"
}

fn span(from: Centimeters, to: Centimeters) -> Text {
  if from == to { in_meters(from) } else { "{in_meters(from)}-{in_meters(to)}" }
}
