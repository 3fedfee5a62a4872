// These tests run the real main on a simulated machine.
import server/scenarios { CommandResult, run_command }

fn with_tool(scene: fn()) {
  scenarios.run(main, autostart: false, files: [("corners", "o.\n.o\n")], scene)
}

fn refusal(message: Str) -> CommandResult {
  CommandResult { exit_code: 2, stderr: "tilt: {message}\n" }
}

test "the tray comes from a file or from standard input" with scenarios {
  with_tool(() => {
    expected = CommandResult { stdout: "o.\n.o\n" }
    expect run_command("corners") == expected
    expect run_command(each("", "-"), input: "o.\n.o\n") == expected
  })
}

test "bad input is refused" with scenarios {
  with_tool(() => {
    expect run_command("x") == refusal("\"x\": no such file or folder")
    expect run_command("", input: "") == refusal("the drawing is empty")
    expect run_command("", input: "o.\n.")
      == refusal("row 2 is 1 wide, but the first row is 2 wide")
    expect run_command("", input: "ox")
      == refusal("row 1, column 2: expected one of # . o ~ @ ^ v < >")
    expect run_command("", input: "..")
      == refusal("there are no droplets: draw some as o, or use --fill")
  })
}
