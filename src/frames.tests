import ./samples { frame_of, mistakes_in }

// Two beams meet a post from the east and the north, at the same height.
const two_beams = """
  units mm
  post P at 0 0 0 size 200 200 3000 end bottom faces south west
  beam E at 200 0 2000 size 3000 200 200 end west faces top south
  beam N at 0 200 2000 size 200 3000 200 end north faces bottom east
  joint JE tenon E into P length 100 from south 40 to 80 from top 0 to 200
  joint JN tenon N into P length 100 from west 40 to 80 from top 0 to 200
  """

test "a sound frame is assembled" {
  frame = frame_of(two_beams)
  expect frame.timbers.map(timber => timber.name) == ["P", "E", "N"]
  expect frame.joints.map(joint => (joint.name, joint.end)) == [("JE", :west), ("JN", :south)]
}

test "a joint may come before its timbers" {
  lines = two_beams.lines()
  expect mistakes_in("units mm\n" + lines[1..].reversed().join("\n")) == []
}

test "names are used once" {
  expect mistakes_in(two_beams.replace("beam N", "beam P").replace("JN", "JE")) == [
    "4: there's already a timber named P, on line 2",
    "6: there's already a joint named JE, on line 5",
  ]
}

test "a joint names two timbers that exist" {
  expect mistakes_in(two_beams.replace("tenon E", "tenon e").replace("N into P", "N into Q"))
    == ["5: joint JE: there's no timber named e", "6: joint JN: there's no timber named Q"]
  expect mistakes_in(two_beams.replace("tenon E", "tenon P"))
    == ["5: joint JE: a timber can't be joined to itself"]
}

test "timbers may touch, but not overlap" {
  prop = "post Q at 900 0 0 size 100 100 2000 end top faces north east"
  expect mistakes_in("{two_beams}\n{prop}") == []
  expect mistakes_in("{two_beams}\n{prop.replace("2000", "2000.001")}")
    == ["7: post Q overlaps beam E (line 3); sizes are from shoulder to shoulder, without tenons"]
}

// JE's mortise is 100 to 200 east and 40 to 80 north. JN's is 100 to 200 north.
test "mortises from adjacent faces collide, and both joints are named" {
  deeper = two_beams.replace("length 100 from west 40 to 80", "length 130 from west 90 to 130")
  expect mistakes_in(deeper) == [
    "6: joints JE (line 5) and JN collide inside post P: "
      + "their mortises overlap by 30 east-west, 10 north-south, 200 vertically",
  ]
  expect mistakes_in(deeper.replace("0 200 2000", "0 200 2201")) == []
}

test "mortises need some wood between them" {
  near = two_beams.replace("length 100 from west 40 to 80", "length LENGTH from west 90 to 130")
  expect mistakes_in(near.replace("LENGTH", "119.999")) == []
  expect mistakes_in(near.replace("LENGTH", "120")) == [
    "6: joints JE (line 5) and JN collide inside post P: "
      + "their mortises meet with no wood between them",
  ]
}

test "it's the mortise that collides, even where the tenon is too short to" {
  near = two_beams.replace("from west 40 to 80", "from west 90 to 130")
  expect mistakes_in(near) == []
  expect mistakes_in("{near} depth 125").size == 1
}

test "every pair that collides is reported" {
  crowded = two_beams.replace("length 100", "length 180") + "\n" + """
    beam W at -3000 0 2000 size 3000 200 200 end east faces top south
    joint JW tenon W into P length 100 from south 40 to 80 from top 0 to 200
    """

  expect mistakes_in(crowded).map(mistake => "{mistake.cut_text(" collide").0}") == [
    "6: joints JE (line 5) and JN",
    "8: joints JE (line 5) and JW",
    "8: joints JN (line 6) and JW",
  ]
}

test "mortises collide inside a beam too" {
  studs = """
    post U at 900 0 2200 size 100 200 500 end top faces north east
    post D at 900 0 0 size 100 200 2000 end top faces north east
    joint JU tenon U into E length 110 from south 40 to 80 from west 0 to 100
    joint JD tenon D into E length 110 from south 40 to 80 from west 0 to 100
    """

  expect mistakes_in("{two_beams}\n{studs}") == [
    "10: joints JU (line 9) and JD collide inside beam E: "
      + "their mortises overlap by 100 east-west, 40 north-south, 20 vertically",
  ]
}

test "a mortise may not cut under a tenon on the same timber" {
  // The post's shoulder is level with the top of JE's mortise, and clear of JN's.
  plated = two_beams.replace("200 200 3000 end", "200 200 2200 end") + "\n" + """
    beam T at -900 0 2200 size 2000 200 200 end west faces top south
    joint JT tenon P into T length 100 from south 40 to 80 from west 0 to 101
    """

  expect mistakes_in(plated)
    == ["5: the mortise of joint JE would cut under the tenon of joint JT (line 8) on post P"]
  expect mistakes_in(plated.replace("0 to 101", "0 to 100")) == []
  expect mistakes_in(plated.replace("top 0 to", "top 1 to")) == []
}

test "a timber may be as wide as it's long, but no wider on either face" {
  cube = "units in\n" + each(
    "post T at 0 0 0 size SIZE end top faces north east",
    "post T at 0 0 0 size SIZE end bottom faces west south",
  )

  expect mistakes_in(cube.replace("SIZE", "7.5 7.5 7.5")) == []
  expect mistakes_in(
    cube.replace("SIZE", each("7-33/64 1 7.5", "1 7-33/64 7.5", "7.501 7-33/64 7.5"))
  ) == ["2: post T is 7-1/2 long but 7-33/64 wide: check its end and size"]
}

test "only a timber's own longest tenon on an end adds to its length" {
  twin = "joint JF tenon E into P length 60 from south 120 to 160 from top 0 to 200 depth 110"
  frame = "{two_beams.replace("length 100 from west", "length 115 from west")}\n{twin}"
  expect mistakes_in(frame.replace("size 3000", "size 100")) == []
  expect mistakes_in(frame.replace("size 3000", "size 99"))
    == ["3: beam E is 199 long but 200 wide: check its end and size"]
}

test "wide timbers and collisions are named together, in the order of their lines" {
  frame = """
    units in
    post door at 20' 0 0 size 9' 8 8 end bottom faces south west
    post P at 0 0 0 size 8 8 9' end bottom faces south west
    beam B at 8 0 7' size 10' 6 8 end west faces top south
    joint J tenon B into P length 4 from south 1 to 3 from top 0 to 8
    joint K tenon B into P length 4 from south 2 to 4 from top 0 to 8
    """

  both: List<Text> = [
    "2: post door is 8 long but 108 wide: check its end and size",
    "6: joints J (line 5) and K collide inside post P: "
      + "their mortises overlap by 4 east-west, 1 north-south, 8 vertically",
  ]

  expect mistakes_in(frame) == both
  expect mistakes_in("{frame}\nbeam sill at 0 0 -8 size 12' 8 8 end south faces top west")
    == both + ["7: beam sill is 8 long but 144 wide: check its end and size"]
}

test "a timber isn't called too wide while its tenon can't be made" {
  expect mistakes_in(two_beams.replace("size 3000", "size 100").replace("E into P", "E into Q"))
    == ["5: joint JE: there's no timber named Q"]
}

const peg = "peg a in JE diameter 25 from shoulder 40 from top 50"

test "a peg's name is used once, though a joint or a timber may have it too" {
  expect mistakes_in("{two_beams}\n{peg.replace("peg a", each("peg JE", "peg P"))}") == []
  expect mistakes_in("{two_beams}\n{peg}\n{peg.replace("JE", "nothing")}")
    == ["8: there's already a peg named a, on line 7"]
}

test "a peg names a joint that exists, before it or after it" {
  expect mistakes_in(two_beams.replace("units mm", "units mm\n{peg}")) == []
  expect mistakes_in("{two_beams}\n{peg.replace("JE", "E")}")
    == ["7: peg a: there's no joint named E"]
}

test "a peg isn't blamed for a joint that can't be made, but those in other joints are checked" {
  frame = two_beams.replace("E into P", "E into Q") + "\n" + """
    peg a in JE diameter 25 from shoulder 400 from south 50
    peg b in JN diameter 25 from shoulder 400 from top 50
    peg c in JW diameter 25 from shoulder 40 from top 50
    """

  expect mistakes_in(frame) == [
    "5: joint JE: there's no timber named Q",
    "8: peg b needs wood all round it in the tenon of joint JN",
    "9: peg c: there's no joint named JW",
  ]
}
