// What --csv saves, and which files it may replace.
import csv
import server/scenarios { CommandResult, run_command }
import /src/main { with_tool }
import /src/study { Against }
import ./samples { groves, size, three_stems, two_groves }
import ./wording { independence_header, refusal, shuffles_header, shuffles_key }

test "--csv saves the counts, but never over the census" with scenarios {
  with_tool(() => {
    expect run_command("plot.csv {size} --step 1 --csv k.csv")
      == run_command("plot.csv {size} --step 1")
    expect scenarios.read_file("k.csv")?.lines().get(1) == "oak,oak,1,2,2,2,2,100,,,,"
    expect run_command("plot.csv {size} --csv ./plot.csv")
      == refusal(2, "--csv would overwrite the census")
    expect scenarios.read_file("plot.csv") == three_stems
    expect run_command("plot.csv {size} --csv lost/k.csv").exit_code == 3
  })
}

test "--csv /dev/stdout gives the CSV and then the report" with scenarios {
  input = "species|x|y|note\noak, red|5|5|\"leaning\nhollow\"\noak, red|8|9|\noak, red|4.99|10|\n"
    + "ash|5|7.5|\nash|2.5|5|\n"
  rows_and_report = """
    "oak, red","oak, red",2.5,3,3,0,0,0,,,,
    "oak, red","oak, red",5,2,2,3,3,225,,,,
    "oak, red",ash,2.5,3,2,2,2,100,,,,
    "oak, red",ash,5,2,1,3,3,257.14285,,,,
    ash,ash,2.5,2,2,0,0,0,,,,
    ash,ash,5,1,1,1,1,300,,,,
    5 stems of 2 species in 20 m by 15 m, against 999 shuffles (seed 1).
    {shuffles_key("2.5-5", "2.5")}

    Species   Stems  Marks  Verdict
    oak, red      3         no verdict: fewer than 30 stems
    ash           2         no verdict: fewer than 30 stems

    """

  stdout = shuffles_header + rows_and_report
  with_tool(() => {
    scenarios.write_file("plot.csv", input)
    expect run_command("plot.csv --width 20 --height 15 --up-to 7 --step 2.5 --csv /dev/stdout")
      == CommandResult { exit_code: 0, stdout }
  })
}

test "--csv spares a census that came through a pipe" with scenarios {
  with_tool(() => {
    result = run_command("- {size} --csv plot.csv", input: three_stems)
    expect scenarios.read_file("plot.csv") == three_stems
    expect result.exit_code == 2
  })
}

test "with a census from a pipe, either form of the CSV counts as earlier results" with scenarios {
  (earlier, later) = (each(Against.all), each(Against.all))
  with_tool(() => {
    command = "- {size} --csv k.csv --against"
    expect run_command("{command} {earlier.name}", input: three_stems).exit_code == 0
    expect run_command("{command} {later.name}", input: three_stems).exit_code == 0
    expect (scenarios.read_file("k.csv")?.starts_with(independence_header) == true)
      == (later is :independence)

    scenarios.write_file("k.csv", independence_header.replace("against", "species,x,y"))
    expect run_command("{command} {later.name}", input: three_stems).exit_code == 2
  })
}

const north = "species,x,y\nash,1,1\nash,2,2\n"

test "--csv spares another plot's census" with scenarios {
  with_tool(() => {
    scenarios.write_file("north.csv", north)
    result = run_command("plot.csv {size} --csv north.csv")
    expect scenarios.read_file("north.csv") == north
    expect result.exit_code == 2 and result.stdout == ""
    expect result.stderr.contains("would overwrite")
  })
}

test "a bad row is reported after a --csv over its own census, but before one over another"
    with scenarios {
  with_tool(() => {
    scenarios.write_file("plot.csv", "species,x,y\noak,10.004,1\noak,10.005,1\n")
    scenarios.write_file("north.csv", north)
    expect run_command("plot.csv {size} --csv ./plot.csv")
      == refusal(2, "--csv would overwrite the census")
    expect run_command("plot.csv {size} --csv north.csv")
      == refusal(1, "line 3: the stem at x = 10.005, y = 1 is outside the plot")
  })
}

// What a student may have put in a file.
table Work    | contents: Str {
  nothing     | ""
  census      | "species,x,y\nash,1,1\n"
  wide_census | "ash,red,1,2,3,4,5,6,7,8,9,10\n"
  note        | "Ask about the yews"
  open_quote  | "\"Ask about\nthe yews\n"
}

test "--csv replaces a file just if none of the student's own work is in it" (
  earlier: Against?,
  later: Against,
  work: Work,
  line: u8,
  is_piped: Bool,
) with scenarios {
  with_tool(() => {
    var lines = List<Text>()
    if earlier is some(against) {
      command = "{groves} --against {against.name} --csv k.csv"
      expect run_command(command, input: two_groves()).exit_code == 0
      saved = scenarios.read_file("k.csv") else panic("that run saved it")
      lines = saved.lines().map(each => "{each}\n")
    }

    lines.insert(Int(line) % (lines.size + 1), work.contents)
    scenarios.write_file("k.csv", lines.join(""))
    command = "{if is_piped { "-" } else { "plot.csv" }} {size} --against {later.name} --csv"
    result = run_command("{command} k.csv", input: three_stems)
    if work is :nothing {
      expect result.exit_code == 0
        and result == run_command("{command} new.csv", input: three_stems)
      expect scenarios.read_file("k.csv") == scenarios.read_file("new.csv")
    } else {
      expect scenarios.read_file("k.csv") == lines.join("")
      expect result.exit_code == 2 and result.stderr.contains("would overwrite")
    }
  })
}

test "--csv spares results that have a note below them" with scenarios {
  noted = shuffles_header + "ash,ash,1,1,1,0,0,,,,,\nash,ash,2,0,0,0,0,,,,,\nRemap the ashes\n"
  message = `--csv would overwrite "k.csv", which isn't just earlier results. Give it another name`
  with_tool(() => {
    scenarios.write_file("plot.csv", "species,x,y\noak,5,5\noak,5,6\n")
    scenarios.write_file("k.csv", noted)
    expect run_command("plot.csv {size} --csv k.csv") == refusal(2, message)
    expect scenarios.read_file("k.csv") == noted
  })
}

test "--csv spares results with a note in any cell but a name, or beside a row" with scenarios {
  var cells = "ash,ash,1,1,1,0,0,,,,,,".split(',').map(cell => Text(cell))
  column = each(2..=13)
  cells.grow_to(column + 1, "")
  cells[column] = "check this"
  noted = independence_header + cells.join(",") + "\n"
  message = `--csv would overwrite "k.csv", which isn't just earlier results. Give it another name`
  with_tool(() => {
    scenarios.write_file("k.csv", noted)
    expect run_command("plot.csv {size} --csv k.csv") == refusal(2, message)
    expect scenarios.read_file("k.csv") == noted
  })
}

test "--csv spares results with a note in a name, in just one of its pair's rows" with scenarios {
  row = each(0..3)
  names = each("Ask about the yewsash,ash", "ash,ash (check)")
  rows = [0, 1, 2].map(at => "{if at == row { names } else { "ash,ash" }},{at + 1},1,1,0,0,,,,,,\n")
  with_tool(() => {
    scenarios.write_file("k.csv", independence_header + rows.join(""))
    expect run_command("plot.csv {size} --csv k.csv").exit_code == 2
    expect scenarios.read_file("k.csv") == independence_header + rows.join("")
  })
}

test "--csv replaces results with rows deleted, numbers changed or a pair renamed throughout"
    with scenarios {
  (from, to) = each(("oak,oak,1,2,2,2,2,100,,,,\n", ""), (",100,", ",99,"), ("oak,pine", "oak,fir"))
  command = "plot.csv {size} --step 1 --csv k.csv"
  with_tool(() => {
    expect run_command(command).exit_code == 0
    saved = scenarios.read_file("k.csv") else panic("that run saved it")
    expect saved.contains(from)
    scenarios.write_file("k.csv", saved.replace(from, to))
    expect run_command(command).exit_code == 0 and scenarios.read_file("k.csv") == saved
  })
}

test "--csv knows its own results, whatever a species is called" (name: Text, against: Against)
    with scenarios {
  // A name that has both commas and line breaks may be refused, as a swallowed row.
  (no_commas, one_line) = (name.replace(",", ""), name.replace("\n", ""))
  var writer = csv.Writer.for_programs(',')
  for species in ["a{no_commas}z", "={one_line}", "red\r\n\n\"oak\", old"] {
    writer.write_row([species, "5", "5"])
  }

  input = three_stems + writer.take_text()
  command = "- {size} --step 1 --min-stems 2 --shuffles 39 --against {against.name} --csv k.csv"
  with_tool(() => {
    for _ in 0..2 { expect run_command(command, input: input).exit_code == 0 }
  })
}

// With tags in the species column, each stem is a species of its own.
fn tags(stems: Size) -> Text {
  "species,x,y\n" + List.filled_by(stems, tag => "t{tag},{2 * tag},{2 * tag}\n").join("")
}

test "a CSV of over 50,000,000 rows is refused, but a bad census comes first" with scenarios {
  command = "tags.csv --width 200 --height 200 --up-to 100 --step 0.01"
  message = "--csv would have 50,500,000 rows, but the limit is 50,000,000. "
    + "Check the species column, or give a larger --step"
  with_tool(() => {
    scenarios.write_file("k.csv", "earlier results")
    scenarios.write_file("tags.csv", tags(100))
    expect run_command("{command} --csv k.csv") == refusal(2, message)
    expect run_command(command).exit_code == 0

    scenarios.write_file("tags.csv", tags(100) + " ,1,1\n")
    expect run_command("{command} --csv k.csv") == refusal(1, "line 102: the species is blank")
    expect scenarios.read_file("k.csv") == "earlier results"
  })
}
