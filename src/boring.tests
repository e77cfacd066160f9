// Follows a blind peg's drill through a timber that's seven slices thick. Each slice is wood, or
// part of a mortise, so this tries every row of single, twin and open mortises that there's room
// for. It uses none of the program's geometry.
import ./mistakes { Rejected }
import ./samples { sheets_of }

const slices = 7
const slice_size = 2  // This lets a hole stop inside a slice, as well as between two.

// The peg runs between `low` and `high`, and `along` points along the mortised timber.
table Drill | low: Str | high: Str | along: Str {
  northward | "south"  | "north"   | "top"
  eastward  | "west"   | "east"    | "bottom"
  upward    | "bottom" | "top"     | "east"
}

table timbers_for(drill: Drill) -> Str {
  :northward => """
    post P at 0 0 0 size 20 14 99 end top faces south west
    beam B at 20 0 40 size 99 14 20 end west faces top south
    """
  :eastward  => """
    post P at 0 0 0 size 14 20 99 end bottom faces north east
    beam B at 0 20 40 size 14 99 20 end north faces top east
    """
  :upward    => """
    beam P at 0 0 0 size 99 20 14 end west faces top south
    beam B at 40 -99 0 size 20 99 14 end south faces top east
    """
}

// Where a mortise begins and ends, in from the face that the hole is bored from.
data Mortise { name: Text, near: Int, far: Int }

data Boring { drill: Drill, is_from_high: Bool, mortises: List<Mortise>, own: Int, depth: Int }

// Each run of set bits is a mortise.
fn mortises_for(bits: Int) -> List<Mortise> {
  var mortises = List<Mortise>()
  for slice in 0..slices {
    if ((bits >> slice) & 1) == 0 { continue }
    near = slice * slice_size
    if edit mortises.last() is some(last) and last.far == near {
      last.far += slice_size
    } else {
      mortises.push(Mortise { name: "J{mortises.size}", near, far: near + slice_size })
    }
  }

  mortises
}

fn every_boring() -> List<Boring> {
  var borings = List<Boring>()
  for drill in Drill.all {
    for is_from_high in [false, true] {
      for bits in 0..(1 << slices) {
        mortises = mortises_for(bits)
        for own in 0..mortises.size {
          for depth in 1..=slices * slice_size {
            borings.push(Boring { drill, is_from_high, mortises, own, depth })
          }
        }
      }
    }
  }

  borings
}

fn Boring.describe(self) -> Text {
  face = if @is_from_high { @drill.high } else { @drill.low }
  var text = "units mm\n{timbers_for(@drill)}\n"
  for mortise in @mortises {
    text += "joint {mortise.name} tenon B into P length 10 "
      + "from {face} {mortise.near} to {mortise.far} from {@drill.along} 0 to 20\n"
  }

  text
    + "peg a in {@mortises[@own].name} diameter 2 from shoulder 5 from {@drill.along} 10 "
    + "blind {@depth} from {face}\n"
}

// Returns the mortised timber's sheet, unless the frame is refused.
fn Boring.sheet(self) -> Text? {
  text = sheets_of(@describe()) catch Rejected(_) { return none }
  "{text.cut_text("(sheet 2 ").0}"
}

// Returns how far the drill goes before it meets wood, once these mortises are chopped.
fn first_wood(chopped: [Mortise]) -> Int {
  var distance = 0
  while chopped.any(mortise => mortise.near <= distance < mortise.far) { distance += 1 }
  distance
}

// Returns the depth that a hole's line gives a carpenter who has chopped these mortises.
fn depth_to_bore(line: Str, chopped: [Mortise]) -> Int {
  (first, note) = line.cut_text(" (")
  words = if note is some(later)
      and chopped.any(mortise => later.ends_with(" once mortise {mortise.name} is cut)")) {
    later
  } else {
    first.cut_last(',').1 else panic("the hole has no depth")
  }

  words.cut_text(" deep ").0.trim().to_int() else panic("`{words}` has no depth")
}

test "a blind hole ends where it was asked to, whichever mortises are chopped first" {
  set_time_limit(120s)
  var from_open_side = 0
  for boring in every_boring() {
    sheet = boring.sheet() else continue
    lines = sheet.lines().filter(line => line.starts_with("  Peg "))
    expect not lines.is_empty()
    for choice in 0..(1 << boring.mortises.size) {
      var chopped = List<Mortise>()
      for index, mortise in boring.mortises {
        if ((choice >> index) & 1) == 1 { chopped.push(mortise) }
      }

      for line in lines {
        expect first_wood(chopped) + depth_to_bore(line, chopped) == boring.depth
      }
    }

    if first_wood(boring.mortises) > 0 { from_open_side += 1 }
  }

  expect from_open_side >= 1000
}

test "a blind peg gets sheets just when it ends in wood beyond its tenon, and holds all it passes" {
  set_time_limit(120s)
  for boring in every_boring() {
    Boring { mortises, own, depth, .. } = boring
    ends_in_wood = depth < slices * slice_size
      and not mortises.any(mortise => mortise.near <= depth <= mortise.far)
    passed = mortises.filter(mortise => mortise.far < depth)
    sheet = boring.sheet()
    expect (sheet is not none) == (ends_in_wood and passed.has(mortises[own]))
    if sheet is some(text) {
      pegged = text.split_text("\n\n").filter(entry => entry.contains("  Peg a: "))
      expect pegged.map(entry => "{entry.cut(':').0}") == passed.map(mortise => mortise.name)
    }
  }
}
