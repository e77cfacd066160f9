// Tests the whole command. All but the last group run the real main on a simulated machine.
import server/scenarios { CommandResult, run_command, start_command }
import ./samples { lines_of, mistakes_of, one_joint, post_and_beam, tie_and_girt, twins }

const bent: Str = embed "../examples/bent.frame"
const bent_sheets: Str = embed "../examples/bent.sheets"
const pegged: Str = embed "../examples/pegged.frame"
const pegged_sheets: Str = embed "../examples/pegged.sheets"
const collision: Str = embed "../examples/collision.frame"
const expected_sheets = embed "../test/sheets/"

fn with_tool(scene: fn()) {
  scenarios.run(main, autostart: false, files: [("bent", bent), ("collision", collision)], scene)
}

// Compares the whole output with a file in test/sheets/. `showing` has the parts of it that the
// test is about.
fn expect_sheets(input: Str, file: Str, showing: [Str]) {
  (_, bytes) = expected_sheets.first_where(((name, _)) => name == file) else panic("no {file}")
  stdout = bytes.utf8() else panic("{file} isn't UTF-8")
  with_tool(() => {
    expect run_command("-", input: input) == CommandResult { stdout }
  })

  for part in showing { expect stdout.contains(part) }
}

// Expects no sheets, and just these mistakes, each as "LINE: MESSAGE" on a line of its own.
fn expect_refusal(input: Str, mistakes: Str) {
  stderr = mistakes.lines().map(mistake => "<stdin>:{mistake}\n").join("")
  with_tool(() => {
    expect run_command("-", input: input) == CommandResult { exit_code: 1, stderr }
  })
}

// Files, streams and the command line

test "a frame is read from a file or from standard input" with scenarios {
  with_tool(() => {
    expect run_command("bent") == CommandResult { stdout: bent_sheets }
    expect run_command("-", input: bent) == CommandResult { stdout: bent_sheets }
  })
}

test "README.md's example gives its sheets" with scenarios {
  with_tool(() => {
    expect run_command("-", input: pegged) == CommandResult { stdout: pegged_sheets }
  })
}

test "a file from Windows gives the same sheets" with scenarios {
  input = "\u{feff}" + bent.trim_end().replace("\n", "\r\n")
  with_tool(() => {
    expect run_command("-", input: input) == CommandResult { stdout: bent_sheets }
  })
}

test "a file that can't be read, and a wrong command line" with scenarios {
  with_tool(() => {
    expect run_command("x")
      == CommandResult { exit_code: 2, stderr: "joinery: \"x\": no such file or folder\n" }
    expect run_command("").exit_code == 2
    expect run_command("--help").stdout.contains("joint J tenon B into P")
  })
}

test "sheets that can't be written aren't reported as a success" with scenarios {
  with_tool(() => {
    process = start_command("bent")
    process.close_output()
    expect process.wait_for_exit(1m) == 3
  })
}

// Units, lengths and mistakes in a line

test "a metric frame's sheets say millimeters" with scenarios {
  expect_sheets(one_joint, "one-joint.sheets", showing: ["(sheet 1 of 2, in millimeters)"])
}

test "inches may be just under 12 after feet, and any number without them" with scenarios {
  input = """
    units in
    post P at 162 66" 0 size 8 8 8'11-63/64" end bottom faces south west
    """

  expect_sheets(input, "no-joints.sheets", showing: ["107-63/64 overall"])
}

test "mistakes at the very end give no sheets" with scenarios {
  mistakes = """
    16: expected the joint's name, but the line ends
    17: expected the peg's name, but the line ends
    18: expected `post`, `beam`, `joint` or `peg`, but found `nail`
    """

  expect_refusal("{bent}joint\npeg\nnail", mistakes)
}

test "a title is blamed, and so is a second units line, but not the first" with scenarios {
  mistakes = """
    1: expected `units mm` or `units in` first, but found `Barn`
    5: `units` must be given just once, before anything else
    """

  expect_refusal("Barn frame\n{post_and_beam}\nunits in\n", mistakes)
}

test "a units line that's refused for its comment still gives the units" with scenarios {
  input = post_and_beam.replace("units mm", "units mm # \u{0}").replace("3000 end", "9' end")
  mistakes = """
    1: the comment has a NUL in it, so the file may be damaged
    2: expected the height, but `9'` is in feet or inches, but the units are mm
    """

  expect_refusal(input, mistakes)
}

test "a NUL in a statement is named before one in its comment" with scenarios {
  expect_refusal(
    one_joint.replace("joint J", "joint J\u{0}") + " # \u{0}\n",
    "4: the line has a control character in it",
  )
}

test "a file whose joints were overwritten by NULs gets no sheets" with scenarios {
  expect_refusal(
    "{post_and_beam}\n# {"\u{0}".repeat(20)}",
    "4: the comment has a NUL in it, so the file may be damaged",
  )
}

// Timbers and joints

test "a sill with the wrong end gets no sheet" with scenarios {
  input = """
    units mm
    beam sill at 0 0 0 size 4000 200 200 end south faces top west
    post P at 1000 0 200 size 200 200 2400 end bottom faces south west
    joint foot tenon P into sill length 75 from south 40 to 80 from west 0 to 200
    """

  expect_refusal(input, "2: beam sill is 200 long but 4000 wide: check its end and size")
}

test "a short block gets its sheet if its tenons make it as long as it's wide" with scenarios {
  input = """
    units mm
    post P at 0 0 0 size 200 200 3000 end bottom faces south west
    post Q at 300 0 0 size 200 200 3000 end bottom faces south east
    beam block at 200 0 1000 size 100 150 250 end west faces top south
    joint L tenon block into P length 75 from south 40 to 80 from top 0 to 250
    joint R tenon block into Q length 75 from south 40 to 80 from top 0 to 250 depth 80
    """

  expect_sheets(input, "short-block.sheets", showing: ["250 overall, 100 without tenons"])
  expect_refusal(
    input.replace("Q length 75", "Q length 74.999"),
    "4: beam block is 249.999 long but 250 wide: check its end and size",
  )
}

test "a collision names both joints, and gives no sheets" with scenarios {
  stderr = "collision:7: joints J1 (line 6) and J2 collide inside post corner: "
    + "their mortises overlap by 30 east-west, 30 north-south, 200 vertically\n"
  with_tool(() => {
    expect run_command("collision") == CommandResult { exit_code: 1, stderr }
  })
}

test "mortises from opposite faces collide if they meet in the middle" with scenarios {
  input = """
    {post_and_beam}
    beam C at -3000 0 2000 size 3000 150 200 end east faces top south
    joint J tenon B into P length 100 from south 40 to 80 from top 0 to 200
    joint K tenon C into P length 100 from south 40 to 80 from top 0 to 200
    """

  expect_refusal(
    input,
    "6: joints J (line 5) and K collide inside post P: "
      + "their mortises meet with no wood between them",
  )
}

// Pegs and drawbores

const peg_a = "peg a in J diameter 25 from shoulder 40 from top 50"

test "pegs are on both sheets, and only the tenon's hole has drawbore" with scenarios {
  input = """
    {one_joint}
    {peg_a} drawbore 3
    peg b in J diameter 25 from shoulder 40 from bottom 50
    """

  expect_sheets(input, "drawbore.sheets", showing: [
    "Peg a: 25 diameter, square to face A\n",
    "Peg a: 25 diameter, square to face B, drawbore of 3 included\n",
  ])
}

test "a peg's lines come after those that say where its mortise breaks out" with scenarios {
  input = """
    units in
    peg J in J diameter 3/4 from shoulder 1-1/2 from east 2-1/2 drawbore 1/16
    beam plate at 0 0 0 size 12' 8 8 end east faces bottom north
    beam joist at 3' -10' 2 size 6 10' 6 end south faces west top
    joint J tenon joist into plate length 8 from top 0 to 2 from west 0 to 6
    """

  expect_sheets(input, "peg-in-open-mortise.sheets", showing: ["through to face B.\n  Peg J: "])
}

test "a peg that's drawn up to the shoulder gets no sheets" with scenarios {
  expect_refusal(
    "{one_joint}\npeg a in J diameter 25 from shoulder 15.5 from top 50 drawbore 3",
    "5: peg a needs wood all round it in the tenon of joint J",
  )
}

test "a drawbore with nothing to pull against gets no sheets" with scenarios {
  input = """
    {post_and_beam}
    joint J tenon B into P length 100 from south 0 to 150 from top 0 to 200 depth 110
    peg pin7 in J diameter 25 from shoulder 40 from top 50 drawbore 3
    """

  expect_refusal(
    input,
    "5: peg pin7: its drawbore has nothing to pull against, "
      + "since the tenon of joint J has no shoulder on post P, and its tip doesn't bear",
  )
}

test "another mortise may chop away a drawbored tenon's shoulder, but not its root" with scenarios {
  input = """
    units mm
    post P at 0 0 0 size 200 200 2200 end bottom faces south west
    beam B at 200 0 2000 size 3000 200 200 end west faces top south
    beam T at -500 0 2200 size 3000 200 200 end west faces top south
    joint J tenon B into P length 200 from south 0 to 100 from top 0 to 200
    joint K tenon P into T length 100 from south 100 to 200 from west 0 to 200 depth 110
    peg a in K diameter 25 from shoulder 40 from west 100 drawbore 3
    """

  expect_sheets(input, "shoulder-chopped-away.sheets", showing: ["drawbore of 3 included"])
  expect_refusal(
    input.replace("south 100 to", "south 99.999 to"),
    "5: the mortise of joint J would cut under the tenon of joint K (line 6) on post P",
  )
}

test "twin tenons share a peg" with scenarios {
  expect_sheets(twins, "twins.sheets", showing: ["100  deep\n  Peg a: ", "120  deep\n  Peg a: "])
}

test "a peg that doesn't fit a twin tenon gets no sheets" with scenarios {
  expect_refusal(
    twins.replace("length 100", "length 60"),
    "6: peg a of joint K runs into the mortise of joint J (line 4) inside beam sill",
  )
}

test "a peg through another joint's mortise gets no sheets" with scenarios {
  expect_refusal(
    tie_and_girt.replace("west 1-1/2 to 3", "west 4-1/2 to 6"),
    "7: peg t of joint T runs into the mortise of joint G (line 6) inside post left",
  )
}

test "pegs that touch inside a post get no sheets" with scenarios {
  expect_refusal(
    "{tie_and_girt}\npeg g in G diameter 1 from shoulder 1-1/2 from bottom 3",
    "8: pegs t (line 7) and g collide inside post left",
  )
}

test "pegs that just clear each other get their sheets" with scenarios {
  input = "{tie_and_girt}\npeg g in G diameter 1 from shoulder 1-1/2 from bottom 3-1/64 drawbore 0"
  expect_sheets(input, "pegs-just-clear.sheets", showing: ["center 86 ", "center 87-1/64 "])
}

// Blind pegs

// Its mortise is open at the post's south face, which is face A.
const open_joint: Text = one_joint.replace("south 40 to 80", "south 0 to 80")

// Tenon J is 40 to 80 from the south, and its twin is beyond it.
const twin_joints: Text = """
  {one_joint}
  joint K tenon B into P length 100 from south 110 to 140 from top 0 to 200
  """

test "a blind hole's depth and face are in its mortise's entry" with scenarios {
  input = """
    {one_joint}
    {peg_a} drawbore 3 blind 120 from south
    peg b in J diameter 25 from shoulder 40 from bottom 50 blind 185 from north
    peg c in J diameter 25 from shoulder 40 from top 100
    """

  expect_sheets(input, "blind-holes.sheets", showing: [
    "Peg a: 25 diameter, square to face A, 120 deep from face A\n",
    "Peg b: 25 diameter, square to face A, 185 deep from the face opposite A\n",
    "Peg c: 25 diameter, square to face A\n",
  ])
}

test "a blind hole from a mortise's open side has its depth once that's cut, too" with scenarios {
  input = "{open_joint}\n{peg_a} blind 150 from south"
  expect_sheets(input, "blind-from-open-side.sheets", showing: [
    "150 deep from face A (70 deep once mortise J is cut)",
  ])
}

test "that depth names the twin that's open, under every mortise that lists the peg"
    with scenarios {
  input = """
    units in
    post left at 0 0 0 size 8 8 9' end top faces east south
    beam tie at 8 0 7' size 128 8 10 end west faces top north
    joint inner tenon tie into left length 4 from north 3-1/2 to 5 from top 0 to 10
    joint outer tenon tie into left length 4 from north 0 to 1-1/2 from top 0 to 10
    peg t in inner diameter 1 from shoulder 1-1/2 from bottom 2 drawbore 1/8 blind 6-3/4 from north
    peg u in inner diameter 1 from shoulder 1-1/2 from top 2 blind 5-1/2 from south
    """

  expect_sheets(input, "blind-from-open-twin.sheets", showing: [
    "6-3/4 deep from the face opposite B (5-1/4 deep once mortise outer is cut)",
  ])
}

test "a blind hole that can't be bored gets no sheets" with scenarios {
  input = "{one_joint}\npeg pin7 in J diameter 25 from shoulder 40 from top 50 blind"
  (hole, message) = each(
    (
      "200 from south",
      "peg pin7: a blind hole that deep would break out of the north face of post P",
    ),
    (
      "120 from west",
      "peg pin7: it isn't square to the west of post P, so bore it from south or north",
    ),
    ("120", "expected `from`, but the line ends"),
  )

  expect_refusal("{input} {hole}\n", "5: {message}")
}

test "a blind peg whose mortise is open at the far side gets no sheets" with scenarios {
  expect_refusal(
    "{open_joint}\npeg pin7 in J diameter 25 from shoulder 40 from top 50 blind 150 from north",
    "5: peg pin7: the mortise of joint J is open at the south, "
      + "so a blind hole from the north has no wood to end in",
  )
}

test "one that's too deep as well is refused for breaking out" with scenarios {
  expect_refusal(
    "{open_joint}\n{peg_a} blind 200 from north",
    "5: peg a: a blind hole that deep would break out of the south face of post P",
  )
}

test "a blind peg that doesn't get past its tenon gets no sheets" with scenarios {
  input = """
    {one_joint}
    peg pin7 in J diameter 25 from shoulder 40 from top 50 blind {each("40.001", "80")} from south
    """

  expect_refusal(
    input,
    "5: peg pin7: its blind hole doesn't get past the tenon of joint J, into wood beyond",
  )
}

test "a hole just past its tenon, and a drawbore on a tip that bears, get sheets" with scenarios {
  input = """
    {one_joint}
    {peg_a} blind 80.001 from south
    beam C at 200 25 1000 size 3000 150 200 end west faces top south
    joint K tenon C into P length 100 from south 0 to 150 from top 0 to 200
    peg c in K diameter 25 from shoulder 40 from top 50 drawbore 3
    """

  expect_sheets(input, "just-past-and-tip-bears.sheets", showing: [
    "Peg a: 25 diameter, square to face A, 80.001 deep from face A\n",
    "Peg c: 25 diameter, square to face B, drawbore of 3 included\n",
  ])
}

test "a blind peg that doesn't get past a twin tenon runs into its mortise" with scenarios {
  expect_refusal(
    "{twin_joints}\n{peg_a} blind 140 from south",
    "6: peg a of joint J runs into the mortise of joint K (line 5) inside post P",
  )
}

test "blind pegs in line may each hold one twin tenon, and all but meet" with scenarios {
  input = """
    {twin_joints}
    {peg_a} drawbore 3 blind 95 from south
    peg b in K diameter 25 from shoulder 40 from top 50 blind 104.999 from north
    """

  expect_sheets(input, "blind-in-line.sheets", showing: [
    "Peg a: 25 diameter, square to face A, 95 deep from face A\n",
    "Peg b: 25 diameter, square to face A, 104.999 deep from the face opposite A\n",
  ])
}

test "a blind peg may stop just short of another joint's mortise" with scenarios {
  input = """
    {one_joint}
    beam C at 50 200 2000 size 150 3000 200 end south faces top east
    joint K tenon C into P length 70 from east 30 to 70 from top 0 to 200
    {peg_a} blind 129.5 from south
    """

  expect_sheets(input, "blind-short-of-mortise.sheets", showing: ["129.5 deep from face A"])
  expect_refusal(
    input.replace("129.5", "130"),
    "7: peg a of joint J runs into the mortise of joint K (line 6) inside post P",
  )
}

test "pegs that would cross get their sheets if one stops short" with scenarios {
  input = """
    units in
    post left at 0 0 0 size 8 8 9' end top faces south east
    beam tie at 8 0 7' size 128 6 10 end west faces top south
    beam girt at 0 8 7' size 6 10' 8 end north faces top west
    joint T tenon tie into left length 4 from south 1-1/2 to 3 from top 0 to 10
    joint G tenon girt into left length 4 from west 1-1/2 to 3 from top 0 to 8
    peg t in T diameter 1 from shoulder 1-1/2 from bottom 2 drawbore 1/8 blind 6 from south
    peg g in G diameter 1 from shoulder 1-1/2 from bottom 2 blind 5-1/2" from west
    """

  expect_sheets(input, "blind-short-of-peg.sheets", showing: ["5-1/2 deep from the face opposite"])
  expect_refusal(input.replace(`5-1/2"`, "6"), "8: pegs t (line 7) and g collide inside post left")
}

// Damaged files

table Damage | word: Str {
  missing    | ""
  zero       | "0"
  tiny       | "0.000125"
  largest    | "1000000000"
  smallest   | "-1000000000"
  too_large  | "9223372036854775807"
  end        | "top"
  face       | "east"
  timber     | "left"
  line_break | "\n"
  comment    | "#"
}

// Whatever a description says, it gives sheets or mistakes on its own lines, and doesn't panic.
fn check_outcome(input: [u8]) {
  lines = input.split('\n').map(line => copy line)
  _ = convert(lines) catch rejected {
    expect not rejected.mistakes.is_empty()
    expect rejected.mistakes.all(mistake => 1 <= mistake.line <= lines.size)
    return
  }
}

const pegged_bent: Text = bent + """
  peg tie   in tie-left   diameter 1    from shoulder 1-1/2  from bottom 2  drawbore 1/8
  peg girt  in girt-left  diameter 3/4  from shoulder 1-1/2  from top 2
  peg stub  in tie-right  diameter 1    from shoulder 1-1/2  from top 2  blind 6 from south
  """

expect convert(lines_of(pegged_bent)).count("  Peg ") == 6

test "any one word can be wrong" {
  set_time_limit(120s)
  words = pegged_bent.replace("\n", " \n ").split(' ').filter(word => not word.is_empty())
  for index in 0..words.size {
    for damage in Damage.all {
      check_outcome((words[..index] + [damage.word] + words[index + 1..]).join(" "))
    }
  }
}

test "a NUL in place of any one byte is a mistake on its line" {
  for position in 0..pegged_bent.size {
    var input = copy pegged_bent.bytes
    input[position] = 0
    line = input[..position].count(byte => byte == '\n') + 1
    mistakes = mistakes_of(() => convert(input.split('\n').map(each => copy each)))
    expect mistakes.any(mistake => mistake.starts_with("{line}: "))
  }
}

test "any bytes can be wrong" (changes: List<(u16, u8)>) {
  var input = copy pegged_bent.bytes
  for (position, byte) in changes { input[Int(position) % input.size] = byte }
  check_outcome(input)
}
