import ./samples { frame_of, mistakes_in, tie_and_girt, twins }

test "pegs that cross inside a post collide, even if they only touch" {
  crossed = "{tie_and_girt}\npeg g in G diameter 1 from shoulder 1-1/2 from bottom HEIGHT"
  expect mistakes_in(crossed.replace("HEIGHT", each("1", "2", "3")))
    == ["8: pegs t (line 7) and g collide inside post left"]
  expect mistakes_in(crossed.replace("HEIGHT", each("63/64", "3-1/64"))) == []
}

test "half a tick of wood between two pegs is enough" {
  pair = "{tie_and_girt}\npeg u in T diameter SIZE from shoulder 1-1/2 from bottom 3"
  expect mistakes_in(pair.replace("SIZE", "0.999875")) == []
  expect mistakes_in(pair.replace("SIZE", "1.000125")).size == 1
}

test "a peg's room includes its drawbore" {
  pair = "{tie_and_girt}\npeg u in T diameter 1 from shoulder 2-3/4 from bottom 2 drawbore DRAWBORE"
  expect mistakes_in(pair.replace("DRAWBORE", "15/64")) == []
  expect mistakes_in(pair.replace("DRAWBORE", "1/4"))
    == ["8: pegs t (line 7) and u collide inside post left"]
}

// Peg t is 6 to 7 from the west.
test "a peg may not touch the mortise of a joint that it doesn't hold" {
  expect mistakes_in(tie_and_girt.replace("west 1-1/2 to 3", "west 4-1/2 to 5-63/64")) == []
  expect mistakes_in(tie_and_girt.replace("west 1-1/2 to 3", "west 4-1/2 to 6"))
    == ["7: peg t of joint T runs into the mortise of joint G (line 6) inside post left"]
}

test "a peg goes through a twin tenon only if it fits that one too" {
  hit: List<Text> = [
    "6: peg a of joint K runs into the mortise of joint J (line 4) inside beam sill",
  ]
  expect mistakes_in(twins.replace("length 100", "length 60.001")) == []
  expect mistakes_in(twins.replace("length 100", "length 60")) == hit

  // It misses this tenon, so all that matters is the mortise.
  short = twins.replace("length 100", "length 30")
  expect mistakes_in(short.replace("200\njoint K", "200 depth 37.499\njoint K")) == []
  expect mistakes_in(short.replace("200\njoint K", "200 depth 37.5\njoint K")) == hit
}

test "a peg doesn't hold another timber's tenon, though it would fit" {
  frame = twins.replace("200 250 2400", "200 125 2400").replace("J tenon P", "J tenon Q")
  expect mistakes_in("{frame}\npost Q at 1000 125 0 size 200 125 2400 end top faces east south")
    == ["6: peg a of joint K runs into the mortise of joint J (line 4) inside beam sill"]
}

test "pegs and mortises in timbers that are side by side don't collide" {
  frame = twins + "\n" + """
    beam next at 0 250 -200 size 4000 250 200 end east faces north top
    post Q at 1000 250 0 size 200 250 2400 end top faces east south
    joint L tenon Q into next length 100 from south 0 to 80 from west 0 to 200
    peg b in L diameter 20 from shoulder 50 from west 60
    """

  expect mistakes_in(frame) == []
}

test "every pair is named once, beside the round's other mistakes" {
  frame = twins.replace("length 100", "length 60") + "\n" + """
    peg b in K diameter 20 from shoulder 50 from west 60
    peg c in J diameter 20 from shoulder 30 from west 60
    joint L tenon P into sill length 10 from south 40 to 80 from west 0 to 200
    post door at 9000 0 0 size 900 200 200 end top faces east south
    """

  expect mistakes_in(frame) == [
    "6: peg a of joint K runs into the mortise of joint J (line 4) inside beam sill",
    "7: peg b of joint K runs into the mortise of joint J (line 4) inside beam sill",
    "7: pegs a (line 6) and b collide inside beam sill",
    "8: pegs a (line 6) and c collide inside beam sill",
    "8: pegs b (line 7) and c collide inside beam sill",
    "9: joints J (line 4) and L collide inside beam sill: "
      + "their mortises overlap by 200 east-west, 40 north-south, 10 vertically",
    "10: post door is 200 long but 900 wide: check its end and size",
  ]
}

test "collisions wait until every peg fits" {
  frame = tie_and_girt + "\n" + """
    peg g in G diameter 1 from shoulder 1-1/2 from bottom 2
    peg h in G diameter 1 from shoulder 4 from bottom 6
    """

  expect mistakes_in(frame) == ["9: peg h needs wood all round it in the tenon of joint G"]
}

// Each peg is 6 to 7 from the face that the other is bored from.
test "pegs that would cross are clear if either stops short of the other" {
  crossed = "{tie_and_girt}{each("", " blind 6 from south")}\n"
    + "peg g in G diameter 1 from shoulder 1-1/2 from bottom 2 blind DEPTH from west"
  expect mistakes_in(crossed.replace("DEPTH", "5.999875")) == []
  expect mistakes_in(crossed.replace("DEPTH", each("6", "7-1/2")))
    == ["8: pegs t (line 7) and g collide inside post left"]
}

// Mortise G begins 3-7/8 from the south.
test "a blind peg is clear of a mortise beyond it, unless they touch" {
  frame = tie_and_girt.replace("west 1-1/2 to 3", "west 4-1/2 to 6")
  expect mistakes_in("{frame} blind 3.874875 from south") == []
  expect mistakes_in("{frame} blind {each("3-7/8 from south", "7 from north")}")
    == ["7: peg t of joint T runs into the mortise of joint G (line 6) inside post left"]
}

// Tenon J is 170 to 210 from the north.
test "a blind peg holds a twin tenon only if it gets past it, and may not stop at it or in it" {
  (depth, is_held) = each(("169.999875", false), ("210.000125", true), ("230", true))
  frame = frame_of("{twins} blind {depth} from north")
  expect frame.joints.map(joint => frame.pegs[0].holds(joint)) == [is_held, true]
  expect mistakes_in("{twins} blind {each("170", "170.000125", "210")} from north")
    == ["6: peg a of joint K runs into the mortise of joint J (line 4) inside beam sill"]
}

test "a blind peg can't hold a twin whose mortise is open at the far side" {
  open = twins.replace("south 40 to 80", "south 0 to 80")
  expect mistakes_in("{open} blind 169.999875 from north") == []
  expect mistakes_in("{open} blind 249.999875 from north")
    == ["6: peg a of joint K runs into the mortise of joint J (line 4) inside beam sill"]
}

// Tenon K is 40 to 80 from the north, and each of these pegs only just gets past it.
test "blind pegs from opposite sides collide if their holes through one tenon do" {
  pair = "{twins} blind 80.000125 from north\n"
    + "peg b in {each("J", "K")} diameter 20 from shoulder 50 from west SPOT "
    + "blind 210.000125 from south"
  expect mistakes_in(pair.replace("SPOT", "80.000125")) == []
  expect mistakes_in(pair.replace("SPOT", each("60", "70", "80")))
    == ["7: pegs a (line 6) and b collide inside beam sill"]
}

test "blind pegs may be in line if each has a twin tenon to itself" {
  pair = "{twins} blind 125 from north\n"
    + "peg b in J diameter 20 from shoulder 50 from west 60 blind DEPTH from south"
  expect mistakes_in(pair.replace("DEPTH", "124.999875")) == []
  expect mistakes_in(pair.replace("DEPTH", "125"))
    == ["7: pegs a (line 6) and b collide inside beam sill"]
}
