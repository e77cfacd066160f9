// These tests run the real main on a simulated machine.
import server/scenarios { CommandResult, run_command, start_command }

const bent: Str = embed "../examples/bent.frame"
const bent_sheets: Str = embed "../examples/bent.sheets"
const collision: Str = embed "../examples/collision.frame"

fn with_tool(scene: fn()) {
  scenarios.run(main, autostart: false, files: [("bent", bent), ("collision", collision)], scene)
}

test "a frame is read from a file or from standard input" with scenarios {
  with_tool(() => {
    expect run_command("bent") == CommandResult { stdout: bent_sheets }
    expect run_command("-", input: bent) == CommandResult { stdout: bent_sheets }
  })
}

test "a file from Windows gives the same sheets" with scenarios {
  input = "\u{feff}" + bent.trim_end().replace("\n", "\r\n")
  with_tool(() => {
    expect run_command("-", input: input) == CommandResult { stdout: bent_sheets }
  })
}

test "a collision names both joints, and gives no sheets" with scenarios {
  stderr = "collision:7: joints J1 (line 6) and J2 collide inside post corner: "
    + "their mortises overlap by 30 east-west, 30 north-south, 200 vertically\n"
  with_tool(() => {
    expect run_command("collision") == CommandResult { exit_code: 1, stderr }
  })
}

test "mistakes at the very end give no sheets" with scenarios {
  stderr = """
    <stdin>:16: expected the joint's name, but the line ends
    <stdin>:17: expected `post`, `beam` or `joint`, but found `peg`

    """

  with_tool(() => {
    expect run_command("-", input: "{bent}joint\npeg") == CommandResult { exit_code: 1, stderr }
  })
}

test "a file that can't be read, and a wrong command line" with scenarios {
  with_tool(() => {
    expect run_command("x")
      == CommandResult { exit_code: 2, stderr: "joinery: \"x\": no such file or folder\n" }
    expect run_command("").exit_code == 2
    expect run_command("--help").stdout.contains("joint J tenon B into P")
  })
}

test "sheets that can't be written aren't reported as a success" with scenarios {
  with_tool(() => {
    process = start_command("bent")
    process.close_output()
    expect process.wait_for_exit(1m) == 3
  })
}
