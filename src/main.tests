// These tests run the real main on a simulated machine.
import server/scenarios { CommandResult, run_command, start_command }
import ./samples { mistakes_of }

const bent: Str = embed "../examples/bent.frame"
const bent_sheets: Str = embed "../examples/bent.sheets"
const collision: Str = embed "../examples/collision.frame"

fn with_tool(scene: fn()) {
  scenarios.run(main, autostart: false, files: [("bent", bent), ("collision", collision)], scene)
}

test "a frame is read from a file or from standard input" with scenarios {
  with_tool(() => {
    expect run_command("bent") == CommandResult { stdout: bent_sheets }
    expect run_command("-", input: bent) == CommandResult { stdout: bent_sheets }
  })
}

test "a metric frame's sheets say millimeters" with scenarios {
  input = """
    units mm
    post P at 0 0 0 size 200 200 3000 end bottom faces south west
    beam B at 200 0 2000 size 3000 150 200 end west faces top south
    joint J tenon B into P length 100 from south 40 to 80 from top 0 to 200
    """

  stdout = """
    ========================================================================
    post P (sheet 1 of 2, in millimeters)
    ========================================================================
    Length      3000 overall
    Marked end  bottom
    Face A      south, 200 wide
    Face B      west, 200 wide
    Look along it from the marked end with face A up: face B is on the left.

    J: mortise in the face opposite B, for the tenon of B
      from marked end  2000  to  2200    200  long
      from face A        40  to    80     40  wide
      from face B       100  to   200    100  deep

    ========================================================================
    beam B (sheet 2 of 2, in millimeters)
    ========================================================================
    Length      3100 overall, 3000 without tenons
    Marked end  west
    Face A      top, 150 wide
    Face B      south, 200 wide
    Look along it from the marked end with face A up: face B is on the right.

    J: tenon on the marked end, into P
      from marked end   0  to  100    100  long, shoulder at 100
      from face A       0  to  200    200  across
      from face B      40  to   80     40  across

    """

  with_tool(() => {
    expect run_command("-", input: input) == CommandResult { stdout }
  })
}

test "a file from Windows gives the same sheets" with scenarios {
  input = "\u{feff}" + bent.trim_end().replace("\n", "\r\n")
  with_tool(() => {
    expect run_command("-", input: input) == CommandResult { stdout: bent_sheets }
  })
}

test "a collision names both joints, and gives no sheets" with scenarios {
  stderr = "collision:7: joints J1 (line 6) and J2 collide inside post corner: "
    + "their mortises overlap by 30 east-west, 30 north-south, 200 vertically\n"
  with_tool(() => {
    expect run_command("collision") == CommandResult { exit_code: 1, stderr }
  })
}

test "mistakes at the very end give no sheets" with scenarios {
  stderr = """
    <stdin>:16: expected the joint's name, but the line ends
    <stdin>:17: expected the peg's name, but the line ends
    <stdin>:18: expected `post`, `beam`, `joint` or `peg`, but found `nail`

    """

  with_tool(() => {
    expect run_command("-", input: "{bent}joint\npeg\nnail")
      == CommandResult { exit_code: 1, stderr }
  })
}

test "a sill with the wrong end gets no sheet" with scenarios {
  input = """
    units mm
    beam sill at 0 0 0 size 4000 200 200 end south faces top west
    post P at 1000 0 200 size 200 200 2400 end bottom faces south west
    joint foot tenon P into sill length 75 from south 40 to 80 from west 0 to 200
    """

  stderr = "<stdin>:2: beam sill is 200 long but 4000 wide: check its end and size\n"
  with_tool(() => {
    expect run_command("-", input: input) == CommandResult { exit_code: 1, stderr }
  })
}

test "a short block gets its sheet if its tenons make it as long as it's wide" with scenarios {
  input = """
    units mm
    post P at 0 0 0 size 200 200 3000 end bottom faces south west
    post Q at 300 0 0 size 200 200 3000 end bottom faces south east
    beam block at 200 0 1000 size 100 150 250 end west faces top south
    joint L tenon block into P length 75 from south 40 to 80 from top 0 to 250
    joint R tenon block into Q length 75 from south 40 to 80 from top 0 to 250 depth 80
    """

  stdout = """
    ========================================================================
    post P (sheet 1 of 3, in millimeters)
    ========================================================================
    Length      3000 overall
    Marked end  bottom
    Face A      south, 200 wide
    Face B      west, 200 wide
    Look along it from the marked end with face A up: face B is on the left.

    L: mortise in the face opposite B, for the tenon of block
      from marked end  1000  to  1250    250  long
      from face A        40  to    80     40  wide
      from face B       125  to   200     75  deep

    ========================================================================
    post Q (sheet 2 of 3, in millimeters)
    ========================================================================
    Length      3000 overall
    Marked end  bottom
    Face A      south, 200 wide
    Face B      east, 200 wide
    Look along it from the marked end with face A up: face B is on the right.

    R: mortise in the face opposite B, for the tenon of block
      from marked end  1000  to  1250    250  long
      from face A        40  to    80     40  wide
      from face B       120  to   200     80  deep

    ========================================================================
    beam block (sheet 3 of 3, in millimeters)
    ========================================================================
    Length      250 overall, 100 without tenons
    Marked end  west
    Face A      top, 150 wide
    Face B      south, 250 wide
    Look along it from the marked end with face A up: face B is on the right.

    L: tenon on the marked end, into P
      from marked end   0  to   75     75  long, shoulder at 75
      from face A       0  to  250    250  across
      from face B      40  to   80     40  across

    R: tenon on the far end, into Q
      from marked end  175  to  250     75  long, shoulder at 175
      from face A        0  to  250    250  across
      from face B       40  to   80     40  across

    """

  stderr = "<stdin>:4: beam block is 249.999 long but 250 wide: check its end and size\n"
  with_tool(() => {
    expect run_command("-", input: input) == CommandResult { stdout }
    expect run_command("-", input: input.replace("Q length 75", "Q length 74.999"))
      == CommandResult { exit_code: 1, stderr }
  })
}

test "inches may be just under 12 after feet, and any number without them" with scenarios {
  input = """
    units in
    post P at 162 66" 0 size 8 8 8'11-63/64" end bottom faces south west
    """

  stdout = """
    ========================================================================
    post P (sheet 1 of 1, in inches)
    ========================================================================
    Length      107-63/64 overall
    Marked end  bottom
    Face A      south, 8 wide
    Face B      west, 8 wide
    Look along it from the marked end with face A up: face B is on the left.

    No joints.

    """

  with_tool(() => {
    expect run_command("-", input: input) == CommandResult { stdout }
  })
}

test "pegs are on both sheets, and only the tenon's hole has drawbore" with scenarios {
  input = """
    units mm
    post P at 0 0 0 size 200 200 3000 end bottom faces south west
    beam B at 200 0 2000 size 3000 150 200 end west faces top south
    joint J tenon B into P length 100 from south 40 to 80 from top 0 to 200
    peg a in J diameter 25 from shoulder 40 from top 50 drawbore 3
    peg b in J diameter 25 from shoulder 40 from bottom 50
    """

  stdout = """
    ========================================================================
    post P (sheet 1 of 2, in millimeters)
    ========================================================================
    Length      3000 overall
    Marked end  bottom
    Face A      south, 200 wide
    Face B      west, 200 wide
    Look along it from the marked end with face A up: face B is on the left.

    J: mortise in the face opposite B, for the tenon of B
      from marked end  2000  to  2200    200  long
      from face A        40  to    80     40  wide
      from face B       100  to   200    100  deep
      Peg a: 25 diameter, square to face A
        center 2150 from marked end, 160 from face B
      Peg b: 25 diameter, square to face A
        center 2050 from marked end, 160 from face B

    ========================================================================
    beam B (sheet 2 of 2, in millimeters)
    ========================================================================
    Length      3100 overall, 3000 without tenons
    Marked end  west
    Face A      top, 150 wide
    Face B      south, 200 wide
    Look along it from the marked end with face A up: face B is on the right.

    J: tenon on the marked end, into P
      from marked end   0  to  100    100  long, shoulder at 100
      from face A       0  to  200    200  across
      from face B      40  to   80     40  across
      Peg a: 25 diameter, square to face B, drawbore of 3 included
        center 63 from marked end, 50 from face A
      Peg b: 25 diameter, square to face B
        center 60 from marked end, 150 from face A

    """

  with_tool(() => {
    expect run_command("-", input: input) == CommandResult { stdout }
  })
}

test "a peg's lines come after those that say where its mortise breaks out" with scenarios {
  input = """
    units in
    peg J in J diameter 3/4 from shoulder 1-1/2 from east 2-1/2 drawbore 1/16
    beam plate at 0 0 0 size 12' 8 8 end east faces bottom north
    beam joist at 3' -10' 2 size 6 10' 6 end south faces west top
    joint J tenon joist into plate length 8 from top 0 to 2 from west 0 to 6
    """

  stdout = """
    ========================================================================
    beam plate (sheet 1 of 2, in inches)
    ========================================================================
    Length      144 overall
    Marked end  east
    Face A      bottom, 8 wide
    Face B      north, 8 wide
    Look along it from the marked end with face A up: face B is on the left.

    J: mortise in the face opposite B, for the tenon of joist
      from marked end  102  to  108    6  long
      from face A        6  to    8    2  wide
      from face B        0  to    8    8  deep
      It is open at the face opposite A.
      It goes through to face B.
      Peg J: 3/4 diameter, square to face A
        center 104-1/2 from marked end, 6-1/2 from face B

    ========================================================================
    beam joist (sheet 2 of 2, in inches)
    ========================================================================
    Length      128 overall, 120 without tenons
    Marked end  south
    Face A      west, 6 wide
    Face B      top, 6 wide
    Look along it from the marked end with face A up: face B is on the right.

    J: tenon on the far end, into plate
      from marked end  120  to  128    8  long, shoulder at 120
      from face A        0  to    6    6  across
      from face B        0  to    2    2  across
      Peg J: 3/4 diameter, square to face B, drawbore of 1/16 included
        center 121-7/16 from marked end, 3-1/2 from face A

    """

  with_tool(() => {
    expect run_command("-", input: input) == CommandResult { stdout }
  })
}

test "twin tenons share a peg" with scenarios {
  input = """
    units mm
    beam sill at 0 0 -200 size 4000 250 200 end east faces north top
    post P at 1000 0 0 size 200 250 2400 end top faces east south
    joint J tenon P into sill length 100 from south 40 to 80 from west 0 to 200
    joint K tenon P into sill length 120 from north 40 to 80 from west 0 to 200
    peg a in K diameter 20 from shoulder 50 from west 60 drawbore 2.5
    """

  stdout = """
    ========================================================================
    beam sill (sheet 1 of 2, in millimeters)
    ========================================================================
    Length      4000 overall
    Marked end  east
    Face A      north, 200 wide
    Face B      top, 250 wide
    Look along it from the marked end with face A up: face B is on the left.

    J: mortise in face B, for the tenon of P
      from marked end  2800  to  3000    200  long
      from face A       170  to   210     40  wide
      from face B         0  to   100    100  deep
      Peg a: 20 diameter, square to face A
        center 2940 from marked end, 50 from face B

    K: mortise in face B, for the tenon of P
      from marked end  2800  to  3000    200  long
      from face A        40  to    80     40  wide
      from face B         0  to   120    120  deep
      Peg a: 20 diameter, square to face A
        center 2940 from marked end, 50 from face B

    ========================================================================
    post P (sheet 2 of 2, in millimeters)
    ========================================================================
    Length      2520 overall, 2400 without tenons
    Marked end  top
    Face A      east, 250 wide
    Face B      south, 200 wide
    Look along it from the marked end with face A up: face B is on the right.

    J: tenon on the far end, into sill
      from marked end  2400  to  2500    100  long, shoulder at 2400
      from face A         0  to   200    200  across
      from face B        40  to    80     40  across
      Peg a: 20 diameter, square to face B, drawbore of 2.5 included
        center 2447.5 from marked end, 140 from face A

    K: tenon on the far end, into sill
      from marked end  2400  to  2520    120  long, shoulder at 2400
      from face A         0  to   200    200  across
      from face B       170  to   210     40  across
      Peg a: 20 diameter, square to face B, drawbore of 2.5 included
        center 2447.5 from marked end, 140 from face A

    """

  with_tool(() => {
    expect run_command("-", input: input) == CommandResult { stdout }
  })
}

test "a peg that doesn't fit a twin tenon gets no sheets" with scenarios {
  input = """
    units mm
    beam sill at 0 0 -200 size 4000 250 200 end east faces north top
    post P at 1000 0 0 size 200 250 2400 end top faces east south
    joint J tenon P into sill length 60 from south 40 to 80 from west 0 to 200
    joint K tenon P into sill length 120 from north 40 to 80 from west 0 to 200
    peg a in K diameter 20 from shoulder 50 from west 60 drawbore 2.5
    """

  stderr =
    "<stdin>:6: peg a of joint K runs into the mortise of joint J (line 4) inside beam sill\n"
  with_tool(() => {
    expect run_command("-", input: input) == CommandResult { exit_code: 1, stderr }
  })
}

test "pegs that touch inside a post get no sheets" with scenarios {
  input = """
    units in
    post left at 0 0 0 size 8 8 9' end bottom faces south west
    beam tie at 8 0 7' size 128 6 10 end west faces top south
    beam girt at 0 8 7' size 6 10' 8 end north faces top west
    joint T tenon tie into left length 4 from south 1-1/2 to 3 from top 0 to 10 depth 4-1/8
    joint G tenon girt into left length 4 from west 1-1/2 to 3 from top 0 to 8 depth 4-1/8
    peg t in T diameter 1 from shoulder 1-1/2 from bottom 2
    peg g in G diameter 1 from shoulder 1-1/2 from bottom 3
    """

  stderr = "<stdin>:8: pegs t (line 7) and g collide inside post left\n"
  with_tool(() => {
    expect run_command("-", input: input) == CommandResult { exit_code: 1, stderr }
  })
}

test "pegs that just clear each other get their sheets" with scenarios {
  input = """
    units in
    post left at 0 0 0 size 8 8 9' end bottom faces south west
    beam tie at 8 0 7' size 128 6 10 end west faces top south
    beam girt at 0 8 7' size 6 10' 8 end north faces top west
    joint T tenon tie into left length 4 from south 1-1/2 to 3 from top 0 to 10 depth 4-1/8
    joint G tenon girt into left length 4 from west 1-1/2 to 3 from top 0 to 8 depth 4-1/8
    peg t in T diameter 1 from shoulder 1-1/2 from bottom 2
    peg g in G diameter 1 from shoulder 1-1/2 from bottom 3-1/64 drawbore 0
    """

  stdout = """
    ========================================================================
    post left (sheet 1 of 3, in inches)
    ========================================================================
    Length      108 overall
    Marked end  bottom
    Face A      south, 8 wide
    Face B      west, 8 wide
    Look along it from the marked end with face A up: face B is on the left.

    T: mortise in the face opposite B, for the tenon of tie
      from marked end     84  to  94       10  long
      from face A      1-1/2  to   3    1-1/2  wide
      from face B      3-7/8  to   8    4-1/8  deep
      Peg t: 1 diameter, square to face A
        center 86 from marked end, 6-1/2 from face B

    G: mortise in the face opposite A, for the tenon of girt
      from marked end     84  to  92        8  long
      from face A      3-7/8  to   8    4-1/8  deep
      from face B      1-1/2  to   3    1-1/2  wide
      Peg g: 1 diameter, square to face B
        center 87-1/64 from marked end, 6-1/2 from face A

    ========================================================================
    beam tie (sheet 2 of 3, in inches)
    ========================================================================
    Length      132 overall, 128 without tenons
    Marked end  west
    Face A      top, 6 wide
    Face B      south, 10 wide
    Look along it from the marked end with face A up: face B is on the right.

    T: tenon on the marked end, into left
      from marked end      0  to   4        4  long, shoulder at 4
      from face A          0  to  10       10  across
      from face B      1-1/2  to   3    1-1/2  across
      Peg t: 1 diameter, square to face B
        center 2-1/2 from marked end, 8 from face A

    ========================================================================
    beam girt (sheet 3 of 3, in inches)
    ========================================================================
    Length      124 overall, 120 without tenons
    Marked end  north
    Face A      top, 6 wide
    Face B      west, 8 wide
    Look along it from the marked end with face A up: face B is on the right.

    G: tenon on the far end, into left
      from marked end    120  to  124        4  long, shoulder at 120
      from face A          0  to    8        8  across
      from face B      1-1/2  to    3    1-1/2  across
      Peg g: 1 diameter, square to face B
        center 121-1/2 from marked end, 4-63/64 from face A

    """

  with_tool(() => {
    expect run_command("-", input: input) == CommandResult { stdout }
  })
}

test "a peg through another joint's mortise gets no sheets" with scenarios {
  input = """
    units in
    post left at 0 0 0 size 8 8 9' end bottom faces south west
    beam tie at 8 0 7' size 128 6 10 end west faces top south
    beam girt at 0 8 7' size 6 10' 8 end north faces top west
    joint T tenon tie into left length 4 from south 1-1/2 to 3 from top 0 to 10 depth 4-1/8
    joint G tenon girt into left length 4 from west 4-1/2 to 6 from top 0 to 8 depth 4-1/8
    peg t in T diameter 1 from shoulder 1-1/2 from bottom 2
    """

  stderr =
    "<stdin>:7: peg t of joint T runs into the mortise of joint G (line 6) inside post left\n"
  with_tool(() => {
    expect run_command("-", input: input) == CommandResult { exit_code: 1, stderr }
  })
}

test "a peg that's drawn up to the shoulder gets no sheets" with scenarios {
  input = """
    units mm
    post P at 0 0 0 size 200 200 3000 end bottom faces south west
    beam B at 200 0 2000 size 3000 150 200 end west faces top south
    joint J tenon B into P length 100 from south 40 to 80 from top 0 to 200
    peg a in J diameter 25 from shoulder 15.5 from top 50 drawbore 3
    """

  stderr = "<stdin>:5: peg a needs wood all round it in the tenon of joint J\n"
  with_tool(() => {
    expect run_command("-", input: input) == CommandResult { exit_code: 1, stderr }
  })
}

test "a blind hole's depth and face are in its mortise's entry" with scenarios {
  input = """
    units mm
    post P at 0 0 0 size 200 200 3000 end bottom faces south west
    beam B at 200 0 2000 size 3000 150 200 end west faces top south
    joint J tenon B into P length 100 from south 40 to 80 from top 0 to 200
    peg a in J diameter 25 from shoulder 40 from top 50 drawbore 3 blind 120 from south
    peg b in J diameter 25 from shoulder 40 from bottom 50 blind 185 from north
    peg c in J diameter 25 from shoulder 40 from top 100
    """

  stdout = """
    ========================================================================
    post P (sheet 1 of 2, in millimeters)
    ========================================================================
    Length      3000 overall
    Marked end  bottom
    Face A      south, 200 wide
    Face B      west, 200 wide
    Look along it from the marked end with face A up: face B is on the left.

    J: mortise in the face opposite B, for the tenon of B
      from marked end  2000  to  2200    200  long
      from face A        40  to    80     40  wide
      from face B       100  to   200    100  deep
      Peg a: 25 diameter, square to face A, 120 deep from face A
        center 2150 from marked end, 160 from face B
      Peg b: 25 diameter, square to face A, 185 deep from the face opposite A
        center 2050 from marked end, 160 from face B
      Peg c: 25 diameter, square to face A
        center 2100 from marked end, 160 from face B

    ========================================================================
    beam B (sheet 2 of 2, in millimeters)
    ========================================================================
    Length      3100 overall, 3000 without tenons
    Marked end  west
    Face A      top, 150 wide
    Face B      south, 200 wide
    Look along it from the marked end with face A up: face B is on the right.

    J: tenon on the marked end, into P
      from marked end   0  to  100    100  long, shoulder at 100
      from face A       0  to  200    200  across
      from face B      40  to   80     40  across
      Peg a: 25 diameter, square to face B, drawbore of 3 included
        center 63 from marked end, 50 from face A
      Peg b: 25 diameter, square to face B
        center 60 from marked end, 150 from face A
      Peg c: 25 diameter, square to face B
        center 60 from marked end, 100 from face A

    """

  with_tool(() => {
    expect run_command("-", input: input) == CommandResult { stdout }
  })
}

test "pegs that would cross get their sheets if one stops short" with scenarios {
  input = """
    units in
    post left at 0 0 0 size 8 8 9' end top faces south east
    beam tie at 8 0 7' size 128 6 10 end west faces top south
    beam girt at 0 8 7' size 6 10' 8 end north faces top west
    joint T tenon tie into left length 4 from south 1-1/2 to 3 from top 0 to 10
    joint G tenon girt into left length 4 from west 1-1/2 to 3 from top 0 to 8
    peg t in T diameter 1 from shoulder 1-1/2 from bottom 2 drawbore 1/8 blind 6 from south
    peg g in G diameter 1 from shoulder 1-1/2 from bottom 2 blind 5-1/2" from west
    """

  stdout = """
    ========================================================================
    post left (sheet 1 of 3, in inches)
    ========================================================================
    Length      108 overall
    Marked end  top
    Face A      south, 8 wide
    Face B      east, 8 wide
    Look along it from the marked end with face A up: face B is on the left.

    T: mortise in face B, for the tenon of tie
      from marked end     14  to  24       10  long
      from face A      1-1/2  to   3    1-1/2  wide
      from face B          0  to   4        4  deep
      Peg t: 1 diameter, square to face A, 6 deep from face A
        center 22 from marked end, 1-1/2 from face B

    G: mortise in the face opposite A, for the tenon of girt
      from marked end  16  to     24        8  long
      from face A       4  to      8        4  deep
      from face B       5  to  6-1/2    1-1/2  wide
      Peg g: 1 diameter, square to face B, 5-1/2 deep from the face opposite B
        center 22 from marked end, 6-1/2 from face A

    ========================================================================
    beam tie (sheet 2 of 3, in inches)
    ========================================================================
    Length      132 overall, 128 without tenons
    Marked end  west
    Face A      top, 6 wide
    Face B      south, 10 wide
    Look along it from the marked end with face A up: face B is on the right.

    T: tenon on the marked end, into left
      from marked end      0  to   4        4  long, shoulder at 4
      from face A          0  to  10       10  across
      from face B      1-1/2  to   3    1-1/2  across
      Peg t: 1 diameter, square to face B, drawbore of 1/8 included
        center 2-5/8 from marked end, 8 from face A

    ========================================================================
    beam girt (sheet 3 of 3, in inches)
    ========================================================================
    Length      124 overall, 120 without tenons
    Marked end  north
    Face A      top, 6 wide
    Face B      west, 8 wide
    Look along it from the marked end with face A up: face B is on the right.

    G: tenon on the far end, into left
      from marked end    120  to  124        4  long, shoulder at 120
      from face A          0  to    8        8  across
      from face B      1-1/2  to    3    1-1/2  across
      Peg g: 1 diameter, square to face B
        center 121-1/2 from marked end, 6 from face A

    """

  stderr = "<stdin>:8: pegs t (line 7) and g collide inside post left\n"
  with_tool(() => {
    expect run_command("-", input: input) == CommandResult { stdout }
    expect run_command("-", input: input.replace(`5-1/2"`, "6"))
      == CommandResult { exit_code: 1, stderr }
  })
}

test "a blind peg may stop just short of another joint's mortise" with scenarios {
  input = """
    units mm
    post P at 0 0 0 size 200 200 3000 end bottom faces south west
    beam B at 200 0 2000 size 3000 150 200 end west faces top south
    joint J tenon B into P length 100 from south 40 to 80 from top 0 to 200
    beam C at 50 200 2000 size 150 3000 200 end south faces top east
    joint K tenon C into P length 70 from east 30 to 70 from top 0 to 200
    peg a in J diameter 25 from shoulder 40 from top 50 blind 129.5 from south
    """

  stdout = """
    ========================================================================
    post P (sheet 1 of 3, in millimeters)
    ========================================================================
    Length      3000 overall
    Marked end  bottom
    Face A      south, 200 wide
    Face B      west, 200 wide
    Look along it from the marked end with face A up: face B is on the left.

    J: mortise in the face opposite B, for the tenon of B
      from marked end  2000  to  2200    200  long
      from face A        40  to    80     40  wide
      from face B       100  to   200    100  deep
      Peg a: 25 diameter, square to face A, 129.5 deep from face A
        center 2150 from marked end, 160 from face B

    K: mortise in the face opposite A, for the tenon of C
      from marked end  2000  to  2200    200  long
      from face A       130  to   200     70  deep
      from face B       130  to   170     40  wide

    ========================================================================
    beam B (sheet 2 of 3, in millimeters)
    ========================================================================
    Length      3100 overall, 3000 without tenons
    Marked end  west
    Face A      top, 150 wide
    Face B      south, 200 wide
    Look along it from the marked end with face A up: face B is on the right.

    J: tenon on the marked end, into P
      from marked end   0  to  100    100  long, shoulder at 100
      from face A       0  to  200    200  across
      from face B      40  to   80     40  across
      Peg a: 25 diameter, square to face B
        center 60 from marked end, 50 from face A

    ========================================================================
    beam C (sheet 3 of 3, in millimeters)
    ========================================================================
    Length      3070 overall, 3000 without tenons
    Marked end  south
    Face A      top, 150 wide
    Face B      east, 200 wide
    Look along it from the marked end with face A up: face B is on the right.

    K: tenon on the marked end, into P
      from marked end   0  to   70     70  long, shoulder at 70
      from face A       0  to  200    200  across
      from face B      30  to   70     40  across

    """

  stderr = "<stdin>:7: peg a of joint J runs into the mortise of joint K (line 6) inside post P\n"
  with_tool(() => {
    expect run_command("-", input: input) == CommandResult { stdout }
    expect run_command("-", input: input.replace("129.5", "130"))
      == CommandResult { exit_code: 1, stderr }
  })
}

test "a blind hole that can't be bored gets no sheets" with scenarios {
  input = """
    units mm
    post P at 0 0 0 size 200 200 3000 end bottom faces south west
    beam B at 200 0 2000 size 3000 150 200 end west faces top south
    joint J tenon B into P length 100 from south 40 to 80 from top 0 to 200
    peg pin7 in J diameter 25 from shoulder 40 from top 50 blind
    """

  (hole, message) = each(
    (
      "200 from south",
      "peg pin7: a blind hole that deep would break out of the north face of post P",
    ),
    (
      "120 from west",
      "peg pin7: it isn't square to the west of post P, so bore it from south or north",
    ),
    ("120", "expected `from`, but the line ends"),
  )

  with_tool(() => {
    expect run_command("-", input: "{input} {hole}\n")
      == CommandResult { exit_code: 1, stderr: "<stdin>:5: {message}\n" }
  })
}

test "a blind hole from a mortise's open side has its depth once that's cut, too" with scenarios {
  input = """
    units mm
    post P at 0 0 0 size 200 200 3000 end bottom faces south west
    beam B at 200 0 2000 size 3000 150 200 end west faces top south
    joint J tenon B into P length 100 from south 0 to 80 from top 0 to 200
    peg a in J diameter 25 from shoulder 40 from top 50 blind 150 from south
    """

  stdout = """
    ========================================================================
    post P (sheet 1 of 2, in millimeters)
    ========================================================================
    Length      3000 overall
    Marked end  bottom
    Face A      south, 200 wide
    Face B      west, 200 wide
    Look along it from the marked end with face A up: face B is on the left.

    J: mortise in the face opposite B, for the tenon of B
      from marked end  2000  to  2200    200  long
      from face A         0  to    80     80  wide
      from face B       100  to   200    100  deep
      It is open at face A.
      Peg a: 25 diameter, square to face A, 150 deep from face A (70 deep once mortise J is cut)
        center 2150 from marked end, 160 from face B

    ========================================================================
    beam B (sheet 2 of 2, in millimeters)
    ========================================================================
    Length      3100 overall, 3000 without tenons
    Marked end  west
    Face A      top, 150 wide
    Face B      south, 200 wide
    Look along it from the marked end with face A up: face B is on the right.

    J: tenon on the marked end, into P
      from marked end  0  to  100    100  long, shoulder at 100
      from face A      0  to  200    200  across
      from face B      0  to   80     80  across
      Peg a: 25 diameter, square to face B
        center 60 from marked end, 50 from face A

    """

  with_tool(() => {
    expect run_command("-", input: input) == CommandResult { stdout }
  })
}

test "that depth names the twin that's open, under every mortise that lists the peg"
    with scenarios {
  input = """
    units in
    post left at 0 0 0 size 8 8 9' end top faces east south
    beam tie at 8 0 7' size 128 8 10 end west faces top north
    joint inner tenon tie into left length 4 from north 3-1/2 to 5 from top 0 to 10
    joint outer tenon tie into left length 4 from north 0 to 1-1/2 from top 0 to 10
    peg t in inner diameter 1 from shoulder 1-1/2 from bottom 2 drawbore 1/8 blind 6-3/4 from north
    peg u in inner diameter 1 from shoulder 1-1/2 from top 2 blind 5-1/2 from south
    """

  stdout = """
    ========================================================================
    post left (sheet 1 of 2, in inches)
    ========================================================================
    Length      108 overall
    Marked end  top
    Face A      east, 8 wide
    Face B      south, 8 wide
    Look along it from the marked end with face A up: face B is on the right.

    inner: mortise in face A, for the tenon of tie
      from marked end  14  to     24       10  long
      from face A       0  to      4        4  deep
      from face B       3  to  4-1/2    1-1/2  wide
      Peg t: 1 diameter, square to face B, 6-3/4 deep from the face opposite B (5-1/4 deep once mortise outer is cut)
        center 22 from marked end, 1-1/2 from face A
      Peg u: 1 diameter, square to face B, 5-1/2 deep from face B
        center 16 from marked end, 1-1/2 from face A

    outer: mortise in face A, for the tenon of tie
      from marked end     14  to  24       10  long
      from face A          0  to   4        4  deep
      from face B      6-1/2  to   8    1-1/2  wide
      It is open at the face opposite B.
      Peg t: 1 diameter, square to face B, 6-3/4 deep from the face opposite B (5-1/4 deep once mortise outer is cut)
        center 22 from marked end, 1-1/2 from face A

    ========================================================================
    beam tie (sheet 2 of 2, in inches)
    ========================================================================
    Length      132 overall, 128 without tenons
    Marked end  west
    Face A      top, 8 wide
    Face B      north, 10 wide
    Look along it from the marked end with face A up: face B is on the left.

    inner: tenon on the marked end, into left
      from marked end      0  to   4        4  long, shoulder at 4
      from face A          0  to  10       10  across
      from face B      3-1/2  to   5    1-1/2  across
      Peg t: 1 diameter, square to face B, drawbore of 1/8 included
        center 2-5/8 from marked end, 8 from face A
      Peg u: 1 diameter, square to face B
        center 2-1/2 from marked end, 2 from face A

    outer: tenon on the marked end, into left
      from marked end  0  to      4        4  long, shoulder at 4
      from face A      0  to     10       10  across
      from face B      0  to  1-1/2    1-1/2  across
      Peg t: 1 diameter, square to face B, drawbore of 1/8 included
        center 2-5/8 from marked end, 8 from face A

    """

  with_tool(() => {
    expect run_command("-", input: input) == CommandResult { stdout }
  })
}

const post_and_beam = """
  units mm
  post P at 0 0 0 size 200 200 3000 end bottom faces south west
  beam B at 200 0 2000 size 3000 150 200 end west faces top south
  """

fn expect_refusal(input: Str, mistake: Str) {
  with_tool(() => {
    expect run_command("-", input: input)
      == CommandResult { exit_code: 1, stderr: "<stdin>:{mistake}\n" }
  })
}

test "a blind peg that doesn't get past its tenon gets no sheets" with scenarios {
  input = post_and_beam + "\n" + """
    joint J tenon B into P length 100 from south 40 to 80 from top 0 to 200
    peg pin7 in J diameter 25 from shoulder 40 from top 50 blind {each("40.001", "80")} from south
    """

  expect_refusal(
    input,
    "5: peg pin7: its blind hole doesn't get past the tenon of joint J, into wood beyond",
  )
}

test "a blind peg whose mortise is open at the far side gets no sheets" with scenarios {
  input = post_and_beam + "\n" + """
    joint J tenon B into P length 100 from south 0 to 80 from top 0 to 200
    peg pin7 in J diameter 25 from shoulder 40 from top 50 blind 150 from north
    """

  expect_refusal(
    input,
    "5: peg pin7: the mortise of joint J is open at the south, "
      + "so a blind hole from the north has no wood to end in",
  )
}

test "a blind peg that doesn't get past a twin tenon runs into its mortise" with scenarios {
  input = post_and_beam + "\n" + """
    joint J tenon B into P length 100 from south 40 to 80 from top 0 to 200
    joint K tenon B into P length 100 from south 110 to 140 from top 0 to 200
    peg a in J diameter 25 from shoulder 40 from top 50 blind 140 from south
    """

  expect_refusal(
    input,
    "6: peg a of joint J runs into the mortise of joint K (line 5) inside post P",
  )
}

test "a file whose joints were overwritten by NULs gets no sheets" with scenarios {
  expect_refusal(
    "{post_and_beam}\n# {"\u{0}".repeat(20)}",
    "4: the comment has a NUL in it, so the file may be damaged",
  )
}

test "a drawbore with nothing to pull against gets no sheets" with scenarios {
  input = post_and_beam + "\n" + """
    joint J tenon B into P length 100 from south 0 to 150 from top 0 to 200 depth 110
    peg pin7 in J diameter 25 from shoulder 40 from top 50 drawbore 3
    """

  expect_refusal(
    input,
    "5: peg pin7: its drawbore has nothing to pull against, "
      + "since the tenon of joint J has no shoulder on post P, and its tip doesn't bear",
  )
}

test "a hole just past its tenon, and a drawbore on a tip that bears, get sheets" with scenarios {
  input = """
    units mm
    post P at 0 0 0 size 200 200 3000 end bottom faces south west
    beam B at 200 0 2000 size 3000 150 200 end west faces top south
    joint J tenon B into P length 100 from south 40 to 80 from top 0 to 200
    peg a in J diameter 25 from shoulder 40 from top 50 blind 80.001 from south
    beam C at 200 25 1000 size 3000 150 200 end west faces top south
    joint K tenon C into P length 100 from south 0 to 150 from top 0 to 200
    peg c in K diameter 25 from shoulder 40 from top 50 drawbore 3
    """

  stdout = """
    ========================================================================
    post P (sheet 1 of 3, in millimeters)
    ========================================================================
    Length      3000 overall
    Marked end  bottom
    Face A      south, 200 wide
    Face B      west, 200 wide
    Look along it from the marked end with face A up: face B is on the left.

    K: mortise in the face opposite B, for the tenon of C
      from marked end  1000  to  1200    200  long
      from face A        25  to   175    150  wide
      from face B       100  to   200    100  deep
      Peg c: 25 diameter, square to face A
        center 1150 from marked end, 160 from face B

    J: mortise in the face opposite B, for the tenon of B
      from marked end  2000  to  2200    200  long
      from face A        40  to    80     40  wide
      from face B       100  to   200    100  deep
      Peg a: 25 diameter, square to face A, 80.001 deep from face A
        center 2150 from marked end, 160 from face B

    ========================================================================
    beam B (sheet 2 of 3, in millimeters)
    ========================================================================
    Length      3100 overall, 3000 without tenons
    Marked end  west
    Face A      top, 150 wide
    Face B      south, 200 wide
    Look along it from the marked end with face A up: face B is on the right.

    J: tenon on the marked end, into P
      from marked end   0  to  100    100  long, shoulder at 100
      from face A       0  to  200    200  across
      from face B      40  to   80     40  across
      Peg a: 25 diameter, square to face B
        center 60 from marked end, 50 from face A

    ========================================================================
    beam C (sheet 3 of 3, in millimeters)
    ========================================================================
    Length      3100 overall, 3000 without tenons
    Marked end  west
    Face A      top, 150 wide
    Face B      south, 200 wide
    Look along it from the marked end with face A up: face B is on the right.

    K: tenon on the marked end, into P
      from marked end  0  to  100    100  long, shoulder at 100
      from face A      0  to  200    200  across
      from face B      0  to  150    150  across
      Peg c: 25 diameter, square to face B, drawbore of 3 included
        center 63 from marked end, 50 from face A

    """

  with_tool(() => {
    expect run_command("-", input: input) == CommandResult { stdout }
  })
}

test "a file that can't be read, and a wrong command line" with scenarios {
  with_tool(() => {
    expect run_command("x")
      == CommandResult { exit_code: 2, stderr: "joinery: \"x\": no such file or folder\n" }
    expect run_command("").exit_code == 2
    expect run_command("--help").stdout.contains("joint J tenon B into P")
  })
}

test "sheets that can't be written aren't reported as a success" with scenarios {
  with_tool(() => {
    process = start_command("bent")
    process.close_output()
    expect process.wait_for_exit(1m) == 3
  })
}

table Damage | word: Str {
  missing    | ""
  zero       | "0"
  tiny       | "0.000125"
  largest    | "1000000000"
  smallest   | "-1000000000"
  too_large  | "9223372036854775807"
  end        | "top"
  face       | "east"
  timber     | "left"
  line_break | "\n"
  comment    | "#"
}

// Whatever a description says, it gives sheets or mistakes on its own lines, and doesn't panic.
fn check_outcome(input: [u8]) {
  lines = input.split('\n').map(line => copy line)
  _ = convert(lines) catch rejected {
    expect not rejected.mistakes.is_empty()
    expect rejected.mistakes.all(mistake => 1 <= mistake.line <= lines.size)
    return
  }
}

const pegged: Text = bent + """
  peg tie   in tie-left   diameter 1    from shoulder 1-1/2  from bottom 2  drawbore 1/8
  peg girt  in girt-left  diameter 3/4  from shoulder 1-1/2  from top 2
  peg stub  in tie-right  diameter 1    from shoulder 1-1/2  from top 2  blind 6 from south
  """

expect convert(pegged.lines().map(line => copy line.bytes)).count("  Peg ") == 6

test "any one word can be wrong" {
  set_time_limit(120s)
  words = pegged.replace("\n", " \n ").split(' ').filter(word => not word.is_empty())
  for index in 0..words.size {
    for damage in Damage.all {
      check_outcome((words[..index] + [damage.word] + words[index + 1..]).join(" "))
    }
  }
}

test "a NUL in place of any one byte is a mistake on its line" {
  for position in 0..pegged.size {
    var input = copy pegged.bytes
    input[position] = 0
    line = input[..position].count(byte => byte == '\n') + 1
    mistakes = mistakes_of(() => convert(input.split('\n').map(each => copy each)))
    expect mistakes.any(mistake => mistake.starts_with("{line}: "))
  }
}

test "any bytes can be wrong" (changes: List<(u16, u8)>) {
  var input = copy pegged.bytes
  for (position, byte) in changes { input[Int(position) % input.size] = byte }
  check_outcome(input)
}
