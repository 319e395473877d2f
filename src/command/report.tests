// Which pairs the report lists, and which species it charts.
import server/scenarios { run_command }
import /src/main { with_tool }
import ./samples { groves, rows_of, two_distances, two_groves }
import ./wording { refusal }

test "a pair that's judged at only some distances is listed, and not counted" with scenarios {
  var input = "species,x,y\n"
  for n in 0..30 {
    input.add("maple,{20 + n % 6 * 30},{20 + n / 6 * 40}\n")
    input.add("sumac,1,{10 + 6 * n}\nprivet,199,{10 + 6 * n}\n")
  }

  tables = """
    Species  Stems  Marks  Verdict
    maple       30  ...    like the shuffles
    privet      30  .??    like the shuffles
    sumac       30  .??    like the shuffles

    Pair            Marks  Verdict
    privet & sumac  .??    like the shuffles
    Pairs that don't stand out: 2 of 3.

    Even with no pattern
    """

  with_tool(() => {
    result = run_command("- --width 200 --height 200 --up-to 3 --step 1", input: input)
    expect result.exit_code == 0 and result.stdout.contains(tables)
  })
}

test "if every pair is listed, there's no count of pairs that don't stand out" with scenarios {
  input = "species,x,y\n" + rows_of("sumac", "1,2 1,18") + rows_of("privet", "19,2 19,18")
  with_tool(() => {
    result = run_command("{two_distances} --width 20 --min-stems 2", input: input)
    expect result.exit_code == 0
    expect result.stdout.contains("Verdict\nprivet & sumac  .?     like the shuffles\n\nEven with")
  })
}

// Returns the name over each chart.
fn charted(options: Str) -> List<Text> {
  report = run_command("{groves} {options}", input: two_groves()).stdout
  charts = report.cut_text("below it\n\n").1 else return []
  charts.split_text("\n\n").map(chart => Text(chart.cut(':').0))
}

test "--chart picks the species, and their pairs come too" with scenarios {
  with_tool(() => {
    expect charted("") == ["oak", "pine", "oak & pine"]
    expect charted("--chart pine") == ["pine"]
    expect charted("--chart yew --chart oak --min-stems 2") == ["oak", "yew", "oak & yew"]
    expect charted("--min-stems 37").is_empty()
    expect run_command("{groves} --chart elm", input: two_groves())
      == refusal(2, "--chart: no species is named \"elm\"")
    expect run_command("{groves} --chart yew", input: two_groves())
      == refusal(2, "--chart: yew has too few stems to judge")
  })
}
