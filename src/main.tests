// These tests run the real main on a simulated machine.
import server/scenarios { CommandResult, run_command, start_command }

const bent: Str = embed "../examples/bent.frame"
const bent_sheets: Str = embed "../examples/bent.sheets"
const collision: Str = embed "../examples/collision.frame"

fn with_tool(scene: fn()) {
  scenarios.run(main, autostart: false, files: [("bent", bent), ("collision", collision)], scene)
}

test "a frame is read from a file or from standard input" with scenarios {
  with_tool(() => {
    expect run_command("bent") == CommandResult { stdout: bent_sheets }
    expect run_command("-", input: bent) == CommandResult { stdout: bent_sheets }
  })
}

test "a metric frame's sheets say millimeters" with scenarios {
  input = """
    units mm
    post P at 0 0 0 size 200 200 3000 end bottom faces south west
    beam B at 200 0 2000 size 3000 150 200 end west faces top south
    joint J tenon B into P length 100 from south 40 to 80 from top 0 to 200
    """

  stdout = """
    ========================================================================
    post P (sheet 1 of 2, in millimeters)
    ========================================================================
    Length      3000 overall
    Marked end  bottom
    Face A      south, 200 wide
    Face B      west, 200 wide
    Look along it from the marked end with face A up: face B is on the left.

    J: mortise in the face opposite B, for the tenon of B
      from marked end  2000  to  2200    200  long
      from face A        40  to    80     40  wide
      from face B       100  to   200    100  deep

    ========================================================================
    beam B (sheet 2 of 2, in millimeters)
    ========================================================================
    Length      3100 overall, 3000 without tenons
    Marked end  west
    Face A      top, 150 wide
    Face B      south, 200 wide
    Look along it from the marked end with face A up: face B is on the right.

    J: tenon on the marked end, into P
      from marked end   0  to  100    100  long, shoulder at 100
      from face A       0  to  200    200  across
      from face B      40  to   80     40  across

    """

  with_tool(() => {
    expect run_command("-", input: input) == CommandResult { stdout }
  })
}

test "a file from Windows gives the same sheets" with scenarios {
  input = "\u{feff}" + bent.trim_end().replace("\n", "\r\n")
  with_tool(() => {
    expect run_command("-", input: input) == CommandResult { stdout: bent_sheets }
  })
}

test "a collision names both joints, and gives no sheets" with scenarios {
  stderr = "collision:7: joints J1 (line 6) and J2 collide inside post corner: "
    + "their mortises overlap by 30 east-west, 30 north-south, 200 vertically\n"
  with_tool(() => {
    expect run_command("collision") == CommandResult { exit_code: 1, stderr }
  })
}

test "mistakes at the very end give no sheets" with scenarios {
  stderr = """
    <stdin>:16: expected the joint's name, but the line ends
    <stdin>:17: expected the peg's name, but the line ends
    <stdin>:18: expected `post`, `beam`, `joint` or `peg`, but found `nail`

    """

  with_tool(() => {
    expect run_command("-", input: "{bent}joint\npeg\nnail")
      == CommandResult { exit_code: 1, stderr }
  })
}

test "a sill with the wrong end gets no sheet" with scenarios {
  input = """
    units mm
    beam sill at 0 0 0 size 4000 200 200 end south faces top west
    post P at 1000 0 200 size 200 200 2400 end bottom faces south west
    joint foot tenon P into sill length 75 from south 40 to 80 from west 0 to 200
    """

  stderr = "<stdin>:2: beam sill is 200 long but 4000 wide: check its end and size\n"
  with_tool(() => {
    expect run_command("-", input: input) == CommandResult { exit_code: 1, stderr }
  })
}

test "a short block gets its sheet if its tenons make it as long as it's wide" with scenarios {
  input = """
    units mm
    post P at 0 0 0 size 200 200 3000 end bottom faces south west
    post Q at 300 0 0 size 200 200 3000 end bottom faces south east
    beam block at 200 0 1000 size 100 150 250 end west faces top south
    joint L tenon block into P length 75 from south 40 to 80 from top 0 to 250
    joint R tenon block into Q length 75 from south 40 to 80 from top 0 to 250 depth 80
    """

  stdout = """
    ========================================================================
    post P (sheet 1 of 3, in millimeters)
    ========================================================================
    Length      3000 overall
    Marked end  bottom
    Face A      south, 200 wide
    Face B      west, 200 wide
    Look along it from the marked end with face A up: face B is on the left.

    L: mortise in the face opposite B, for the tenon of block
      from marked end  1000  to  1250    250  long
      from face A        40  to    80     40  wide
      from face B       125  to   200     75  deep

    ========================================================================
    post Q (sheet 2 of 3, in millimeters)
    ========================================================================
    Length      3000 overall
    Marked end  bottom
    Face A      south, 200 wide
    Face B      east, 200 wide
    Look along it from the marked end with face A up: face B is on the right.

    R: mortise in the face opposite B, for the tenon of block
      from marked end  1000  to  1250    250  long
      from face A        40  to    80     40  wide
      from face B       120  to   200     80  deep

    ========================================================================
    beam block (sheet 3 of 3, in millimeters)
    ========================================================================
    Length      250 overall, 100 without tenons
    Marked end  west
    Face A      top, 150 wide
    Face B      south, 250 wide
    Look along it from the marked end with face A up: face B is on the right.

    L: tenon on the marked end, into P
      from marked end   0  to   75     75  long, shoulder at 75
      from face A       0  to  250    250  across
      from face B      40  to   80     40  across

    R: tenon on the far end, into Q
      from marked end  175  to  250     75  long, shoulder at 175
      from face A        0  to  250    250  across
      from face B       40  to   80     40  across

    """

  stderr = "<stdin>:4: beam block is 249.999 long but 250 wide: check its end and size\n"
  with_tool(() => {
    expect run_command("-", input: input) == CommandResult { stdout }
    expect run_command("-", input: input.replace("Q length 75", "Q length 74.999"))
      == CommandResult { exit_code: 1, stderr }
  })
}

test "inches may be just under 12 after feet, and any number without them" with scenarios {
  input = """
    units in
    post P at 162 66" 0 size 8 8 8'11-63/64" end bottom faces south west
    """

  stdout = """
    ========================================================================
    post P (sheet 1 of 1, in inches)
    ========================================================================
    Length      107-63/64 overall
    Marked end  bottom
    Face A      south, 8 wide
    Face B      west, 8 wide
    Look along it from the marked end with face A up: face B is on the left.

    No joints.

    """

  with_tool(() => {
    expect run_command("-", input: input) == CommandResult { stdout }
  })
}

test "a file that can't be read, and a wrong command line" with scenarios {
  with_tool(() => {
    expect run_command("x")
      == CommandResult { exit_code: 2, stderr: "joinery: \"x\": no such file or folder\n" }
    expect run_command("").exit_code == 2
    expect run_command("--help").stdout.contains("joint J tenon B into P")
  })
}

test "sheets that can't be written aren't reported as a success" with scenarios {
  with_tool(() => {
    process = start_command("bent")
    process.close_output()
    expect process.wait_for_exit(1m) == 3
  })
}

table Damage | word: Str {
  missing    | ""
  zero       | "0"
  tiny       | "0.000125"
  largest    | "1000000000"
  smallest   | "-1000000000"
  too_large  | "9223372036854775807"
  end        | "top"
  face       | "east"
  timber     | "left"
  line_break | "\n"
  comment    | "#"
}

// Whatever a description says, it gives sheets or mistakes on its own lines, and doesn't panic.
fn check_outcome(input: [u8]) {
  lines = input.split('\n').map(line => copy line)
  _ = convert(lines) catch rejected {
    expect not rejected.mistakes.is_empty()
    expect rejected.mistakes.all(mistake => 1 <= mistake.line <= lines.size)
    return
  }
}

test "any one word can be wrong" {
  set_time_limit(120s)
  words = bent.replace("\n", " \n ").split(' ').filter(word => not word.is_empty())
  for index in 0..words.size {
    for damage in Damage.all {
      check_outcome((words[..index] + [damage.word] + words[index + 1..]).join(" "))
    }
  }
}

test "any bytes can be wrong" (changes: List<(u16, u8)>) {
  var input = copy bent.bytes
  for (position, byte) in changes { input[Int(position) % input.size] = byte }
  check_outcome(input)
}
