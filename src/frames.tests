import ./description
import ./samples { lines_of, mistakes_of }

// Two beams meet a post from the east and the north, at the same height.
const corner = """
  units mm
  post P at 0 0 0 size 200 200 3000 end bottom faces south west
  beam E at 200 0 2000 size 3000 200 200 end west faces top south
  beam N at 0 200 2000 size 200 3000 200 end north faces bottom east
  joint JE tenon E into P length 100 from south 40 to 80 from top 0 to 200
  joint JN tenon N into P length 100 from west 40 to 80 from top 0 to 200
  """

fn mistakes_in(text: Str) -> List<Text> {
  mistakes_of(() => { _ = assemble(description.parse(lines_of(text))) })
}

test "a sound frame is assembled" {
  frame = assemble(description.parse(lines_of(corner)))
  expect frame.timbers.map(timber => timber.name) == ["P", "E", "N"]
  expect frame.joints.map(joint => (joint.name, joint.end)) == [("JE", :west), ("JN", :south)]
}

test "a joint may come before its timbers" {
  lines = corner.lines()
  expect mistakes_in("units mm\n" + lines[1..].reversed().join("\n")) == []
}

test "names are used once" {
  expect mistakes_in(corner.replace("beam N", "beam P").replace("JN", "JE")) == [
    "4: there's already a timber named P, on line 2",
    "6: there's already a joint named JE, on line 5",
  ]
}

test "a joint names two timbers that exist" {
  expect mistakes_in(corner.replace("tenon E", "tenon e").replace("N into P", "N into Q"))
    == ["5: joint JE: there's no timber named e", "6: joint JN: there's no timber named Q"]
  expect mistakes_in(corner.replace("tenon E", "tenon P"))
    == ["5: joint JE: a timber can't be joined to itself"]
}

test "timbers may touch, but not overlap" {
  prop = "post Q at 900 0 0 size 100 100 2000 end top faces north east"
  expect mistakes_in("{corner}\n{prop}") == []
  expect mistakes_in("{corner}\n{prop.replace("2000", "2000.001")}")
    == ["7: post Q overlaps beam E (line 3); sizes are from shoulder to shoulder, without tenons"]
}
