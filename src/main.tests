// These tests run the real main on a simulated machine.
import server/scenarios { CommandResult, run_command }

const three_stems = "species,x,y\noak,5,5\noak,5,6\npine,1,5\n"
const size = "--width 10 --height 10"

fn with_tool(scene: fn()) {
  scenarios.run(main, autostart: false, files: [("plot.csv", three_stems)], scene)
}

fn refusal(exit_code: u8, message: Str) -> CommandResult {
  CommandResult { exit_code, stderr: "trees: {message}\n" }
}

test "the census comes from a file or standard input" with scenarios {
  with_tool(() => {
    expect run_command("plot.csv {size}") == CommandResult { stdout: "oak 2\npine 1\n" }
    expect run_command("- {size}", input: three_stems) == run_command("plot.csv {size}")
  })
}

test "a bad census exits with 1" with scenarios {
  with_tool(() => {
    expect run_command("plot.csv --width 10 --height 5.5")
      == refusal(1, "line 3: the stem at x = 5, y = 6 is outside the plot")
    expect run_command("- {size}", input: "species,x,y\noak,1\n").exit_code == 1
    scenarios.write_file("latin1.csv", [u8(0xe9)])
    expect run_command("latin1.csv {size}") == refusal(1, "the census isn't UTF-8")
  })
}

test "a bad command line exits with 2" with scenarios {
  with_tool(() => {
    expect run_command("lost.csv {size}") == refusal(2, "\"lost.csv\": no such file or folder")
    expect run_command("plot.csv --width 10").exit_code == 2
    expect run_command("plot.csv --width 10 --height 0").exit_code == 2
  })
}
