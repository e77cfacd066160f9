// Tests the printed sheets against a plain model, which uses none of the program's geometry.
//
// The model makes up a frame as sets of points: a hub, with an arm against each of its four faces.
// It describes that to the program. Then it follows the sheets as a carpenter would, turns each
// timber into place, and expects to have cut just those points. peg_workshop.tests builds on this
// to do the same for pegs.
import ./mistakes { Rejected }
import ./samples { list_mistakes, sheets_of }

// Making up a frame

// A side's axis is half its index, and the odd ones are on the high side.
pub const side_names: List<Text> = ["west", "east", "south", "north", "bottom", "top"]

pub fn opposite(side: Int) -> Int { side ^ 1 }

pub type Triple = [Int; 3]
pub data Solid { low: Triple, high: Triple }

pub type AxisIndex = Int where 0 <= it <= 2
pub type FaceIndex = Int where 0 <= it <= 3
pub type Marking = Int where 0 <= it <= 15  // There are two ends, and eight ordered pairs of faces.
pub type Offset = Int where 0 <= it <= 5
pub type Extra = Int where 0 <= it <= 2
pub type Reach = Int where 1 <= it <= 7
pub type Stretch = Int where 0 <= it <= 3
pub type ArmLength = Int where 1 <= it <= 40

pub data Tenon {
  arm: FaceIndex,
  offsets: [Offset; 3],
  extras: [Extra; 3],  // These make it wider, or its mortise deeper.
  length: Reach,
  described_from: Marking,
}

pub data Plan {
  hub_axis: AxisIndex,
  hub_marking: Marking,
  arm_markings: [Marking; 4],
  tenons: List<Tenon>,
  hub_stretch: Stretch = 3,
  arm_lengths: [ArmLength; 4] = [40; 4],
}

// With the default lengths, every timber is longer than it's wide.
fn Plan.with_long_timbers(self) -> Plan {
  Plan { hub_axis, hub_marking, arm_markings, tenons, .. } = self
  Plan { hub_axis, hub_marking, arm_markings, tenons }
}

// This is the part of the hub that has the mortises.
pub const hub = Solid { low: [-4, 20, 100], high: [5, 30, 111] }

// It's stretched at its low end, since it's the high one that mortises can break out of.
pub fn Plan.whole_hub(self) -> Solid {
  var solid = hub
  solid.low[@hub_axis] -= @hub_stretch
  solid
}

fn Solid.points(self) -> Set<Triple> {
  var points = Set<Triple>()
  for x in @low[0]..=@high[0] {
    for y in @low[1]..=@high[1] {
      for z in @low[2]..=@high[2] { points.add([x, y, z]) }
    }
  }

  points
}

// Returns the marked end and the two reference faces.
fn marks_for(axis: Int, marking: Marking) -> Triple {
  across = [(axis + 1) % 3, (axis + 2) % 3]
  first = marking / 8
  [
    axis * 2 + marking % 2,
    across[first] * 2 + marking / 2 % 2,
    across[1 - first] * 2 + marking / 4 % 2,
  ]
}

// Returns the side of the hub that an arm is against.
pub fn Plan.side_of(self, arm: Int) -> Int { (@hub_axis * 2 + 2 + arm) % 6 }

// Returns the solid with its extent on the side's axis replaced. Distances go in from the hub's
// side.
fn against_hub(take solid: Solid, side: Int, near: Int, far: Int) -> Solid {
  axis = side / 2
  solid.low[axis] = if side % 2 == 0 { hub.low[axis] + near } else { hub.high[axis] - far }
  solid.high[axis] = solid.low[axis] + far - near
  solid
}

// An arm is a little slimmer than the hub, and has its tenons' length added if it's stock.
pub fn Plan.arm(self, arm: Int, tenon_length: Int = 0) -> Solid {
  section = Solid { low: [-3, 21, 101], high: hub.high }
  against_hub(section, @side_of(arm), -@arm_lengths[arm], tenon_length)
}

pub fn Plan.arm_stock(self, arm: Int) -> Solid {
  @arm(arm, @tenons.filter(tenon => tenon.arm == arm).map(tenon => tenon.length).max() else 0)
}

pub fn Plan.pocket(self, tenon: Tenon, depth: Int) -> Solid {
  var solid = hub
  for axis in 0..3 {
    solid.low[axis] += 1 + tenon.offsets[axis]
    solid.high[axis] = solid.low[axis] + 1 + tenon.extras[axis]
  }

  against_hub(solid, @side_of(tenon.arm), 0, depth)
}

fn Plan.depth(self, tenon: Tenon) -> Int { tenon.length + tenon.extras[@side_of(tenon.arm) / 2] }

pub fn Plan.mortise(self, tenon: Tenon) -> Solid { @pocket(tenon, @depth(tenon)) }

// Describing it

pub fn kind_along(axis: Int) -> Str {
  if axis == 2 { "post" } else { "beam" }
}

fn describe_timber(name: Str, body: Solid, axis: Int, marking: Marking) -> Text {
  marks = marks_for(axis, marking).map(side => side_names[side])
  corner = body.low.map(low => "{low}").join(" ")
  size = [0, 1, 2].map(each => "{body.high[each] - body.low[each]}").join(" ")
  "{kind_along(axis)} {name} at {corner} size {size} end {marks[0]} faces {marks[1]} {marks[2]}\n"
}

fn describe_extent(body: Solid, part: Solid, side: Int) -> Text {
  axis = side / 2
  near = if side % 2 == 0 {
    part.low[axis] - body.low[axis]
  } else {
    body.high[axis] - part.high[axis]
  }

  "from {side_names[side]} {near} to {near + part.high[axis] - part.low[axis]}"
}

// A description has the units, the hub, the four arms, the joints and then any pegs.
const hub_line = 2
pub const first_joint_line = hub_line + 5

pub fn joint_line(index: Int) -> Int { first_joint_line + index }

pub fn Plan.describe(self) -> Text {
  var text = "units mm\n" + describe_timber("hub", @whole_hub(), @hub_axis, @hub_marking)
  for arm, marking in @arm_markings {
    text += describe_timber("arm{arm}", @arm(arm), @side_of(arm) / 2, marking)
  }

  for index, tenon in @tenons {
    faces = marks_for(@side_of(tenon.arm) / 2, tenon.described_from)[1..]
    extents = faces.map(face => describe_extent(@arm(tenon.arm), @mortise(tenon), face)).join(" ")
    text += "joint J{index} tenon arm{tenon.arm} into hub length {tenon.length} {extents} depth {@depth(tenon)}\n"
  }

  text
}

// Foreseeing its mistakes

pub fn Plan.collisions(self) -> List<Text> {
  mortises = @tenons.map(tenon => @mortise(tenon).points())
  var found = List<Text>()
  for later, points in mortises {
    for earlier in 0..later {
      if points.has_any(mortises[earlier]) {
        found.push(
          "{joint_line(later)}: joints J{earlier} (line {joint_line(earlier)}) and J{later}"
        )
      }
    }
  }

  found
}

fn Plan.wide_timbers(self) -> List<Text> {
  var timbers: List<(Text, Solid, Int)> = [("hub", @whole_hub(), @hub_axis)]
  for arm in 0..4 {
    timbers.push(("arm{arm}", @arm_stock(arm), @side_of(arm) / 2))
  }

  var found = List<Text>()
  for index, (name, stock, axis) in timbers {
    sizes = [0, 1, 2].map(each => stock.high[each] - stock.low[each])
    width = max(sizes[(axis + 1) % 3], sizes[(axis + 2) % 3])
    if sizes[axis] >= width { continue }
    found.push(
      "{hub_line + index}: {kind_along(axis)} {name} is {sizes[axis]} long but {width} wide: "
        + "check its end and size"
    )
  }

  found
}

// Following the sheets

// Returns the words that follow `label` on its line.
pub fn words_after(text: Str, label: Str) -> List<Text> {
  rest = text.cut_text(label).1 else panic("the sheet has no `{label}`")
  rest.cut('\n').0.words().map(word => "{word.trim_chars(ascii_set(",."))}")
}

fn number(word: Str) -> Int { word.to_int() else panic("`{word}` isn't a number") }

pub fn side_after(sheet: Str, label: Str) -> Int {
  side_names.find(words_after(sheet, label)[0]) else panic("that's no side")
}

pub fn inward(side: Int) -> Triple {
  var direction: Triple = [0, 0, 0]
  direction[side / 2] = if side % 2 == 0 { 1 } else { -1 }
  direction
}

// Follows one sheet, and returns where a joint's cut is once the stock is in its place. Face B is
// found only by the hand that the sheet says it's on.
fn follow(sheet: Str, stock: Solid, joint: Str) -> Solid {
  end = side_after(sheet, "Marked end")
  face_a = side_after(sheet, "Face A")
  ahead = inward(end)
  down = inward(face_a)
  right = [0, 1, 2].map(axis => {
    down[(axis + 1) % 3] * ahead[(axis + 2) % 3] - down[(axis + 2) % 3] * ahead[(axis + 1) % 3]
  })

  left_face =
    [0, 1, 2, 3, 4, 5].find_where(side => inward(side)[..] == right[..]) else panic("no such face")
  face_b = if words_after(sheet, "face B is on the") == ["left"] {
    left_face
  } else {
    opposite(left_face)
  }

  expect side_after(sheet, "Face B") == face_b

  sizes = [
    words_after(sheet, "Length")[0],
    words_after(sheet, "Face B")[1],
    words_after(sheet, "Face A")[1],
  ]
  entry = sheet.cut_text("\n{joint}: ").1 else panic("the sheet has no `{joint}`")
  var cut = stock
  for index, (side, label) in [
    (end, "from marked end"),
    (face_a, "from face A"),
    (face_b, "from face B"),
  ] {
    axis = side / 2
    row = words_after(entry, label)
    (near, far) = (number(row[0]), number(row[2]))
    expect number(sizes[index]) == stock.high[axis] - stock.low[axis]
    expect number(row[3]) == far - near
    cut.low[axis] = if side % 2 == 0 { stock.low[axis] + near } else { stock.high[axis] - far }
    cut.high[axis] = cut.low[axis] + far - near
  }

  cut
}

pub fn Solid.level(self, side: Int) -> Int {
  if side % 2 == 0 { @low[side / 2] } else { @high[side / 2] }
}

// Returns what the sheet should call a side of its timber.
pub fn name_on(sheet: Str, side: Int) -> Str {
  for (label, near, far) in [
    ("Marked end", "the marked end", "the far end"),
    ("Face A", "face A", "the face opposite A"),
    ("Face B", "face B", "the face opposite B"),
  ] {
    if side == side_after(sheet, label) { return near }
    if side == opposite(side_after(sheet, label)) { return far }
  }

  panic("the marks leave out a side")
}

pub fn entry_lines(sheet: Str, joint: Str) -> List<Text> {
  entry = sheet.cut_text("\n{joint}: ").1 else panic("the sheet has no `{joint}`")
  entry.cut_text("\n\n").0.lines().map(line => "{line}")
}

// Checks the words around a mortise's numbers. It's chopped from the hub's side `mouth`.
fn check_mortise_words(sheet: Str, joint: Str, mate: Str, mortise: Solid, mouth: Int) {
  lines = entry_lines(sheet, joint)
  expect lines[0] == "mortise in {name_on(sheet, mouth)}, for the tenon of {mate}"
  expect lines[1].ends_with(" long")
  for (row, label) in [(2, "Face A"), (3, "Face B")] {
    expect lines[row].ends_with(
      if side_after(sheet, label) / 2 == mouth / 2 { " deep" } else { " wide" }
    )
  }

  var remarks = List<Text>()
  for side in 0..6 {
    if side == mouth or mortise.level(side) != hub.level(side) { continue }
    how = if side == opposite(mouth) { "goes through to" } else { "is open at" }
    remarks.push("  It {how} {name_on(sheet, side)}.")
  }

  expect lines[4..].sorted() == remarks.sorted()
}

// Checks the words around a tenon's numbers. It's on the side `end` of the arm's body.
fn check_tenon_words(sheet: Str, joint: Str, body: Solid, stock: Solid, end: Int) {
  lines = entry_lines(sheet, joint)
  marked = side_after(sheet, "Marked end")
  expect lines.size == 4 and lines[0] == "tenon on {name_on(sheet, end)}, into hub"
  expect lines[1].ends_with(" long, shoulder at {(body.level(end) - stock.level(marked)).abs()}")
  expect sheet.contains(" overall, {body.high[end / 2] - body.low[end / 2]} without tenons\n")
}

fn is_in_tape_order(sheet: Str) -> Bool {
  sheet.split_text("from marked end")
    .list()[1..]
    .map(rest => number(rest.words().list()[0]))
    .is_sorted()
}

// Runs a description, and expects it to have just these mistakes. A collision is compared only as
// far as its names. Returns the sheets, if it gets any.
pub fn run_expecting(input: Str, mistakes: [Text]) -> Text? {
  text = sheets_of(input) catch Rejected(rejected) {
    expect list_mistakes(rejected).map(mistake => "{mistake.cut_text(" collide").0}") == mistakes
    return none
  }

  expect mistakes == []
  text
}

// The hub's page is first, and the arms' follow it.
pub fn pages_of(text: Str) -> List<Str> { copy text.split_text("(sheet ").list()[1..] }

fn check_plan(plan: Plan) {
  text = run_expecting(plan.describe(), plan.wide_timbers() + plan.collisions()) else return
  pages = pages_of(text)
  expect pages.size == 5 and pages.all(page => is_in_tape_order(page))
  expect text.count(": tenon on") == plan.tenons.size
    and text.count(": mortise in") == plan.tenons.size
  for index, tenon in plan.tenons {
    expect follow(pages[0], plan.whole_hub(), "J{index}") == plan.mortise(tenon)
    expect follow(pages[1 + tenon.arm], plan.arm_stock(tenon.arm), "J{index}")
      == plan.pocket(tenon, tenon.length)

    mouth = plan.side_of(tenon.arm)
    check_mortise_words(pages[0], "J{index}", "arm{tenon.arm}", plan.mortise(tenon), mouth)
    check_tenon_words(
      pages[1 + tenon.arm],
      "J{index}",
      plan.arm(tenon.arm),
      plan.arm_stock(tenon.arm),
      opposite(mouth),
    )
  }
}

// The tests

test "a joint lines up for every way to turn and mark its two timbers" {
  set_time_limit(120s)
  for hub_axis in 0..3 {
    for arm in 0..4 {
      for hub_marking in 0..16 {
        for arm_marking in 0..16 {
          described_from = (hub_marking + arm_marking) % 16
          tenon = Tenon { arm, offsets: [1, 0, 2], extras: [1, 2, 0], length: 3, described_from }
          check_plan(Plan {
            hub_axis,
            hub_marking,
            arm_markings: [arm_marking; 4],
            tenons: [tenon],
          })
        }
      }
    }
  }
}

// The hub is narrowest from west to east, so that's where these mortises break out of it.
test "a mortise that breaks out says where, however its timber is turned and marked" {
  for hub_axis in 0..3 {
    for arm in 0..4 {
      for hub_marking in 0..16 {
        tenon = Tenon { arm, offsets: [5, 0, 2], extras: [2, 2, 0], length: 7, described_from: 0 }
        check_plan(Plan { hub_axis, hub_marking, arm_markings: [0; 4], tenons: [tenon] })
      }
    }
  }
}

test "a few joints either line up, or are named in their collisions" (
  plan: Plan,
  tenons: [Tenon; 3],
) {
  check_plan(Plan { ..plan, tenons: copy tenons[..] }.with_long_timbers())
}

test "so do any number of them" (plan: Plan) { check_plan(plan.with_long_timbers()) }

test "timbers of any length get sheets, or each that's too wide is named beside the collisions" (
  plan: Plan,
  tenons: [Tenon; 3],
) {
  check_plan(Plan { ..plan, tenons: copy tenons[..] })
}

// An arm's wider face is 9 or 10, and this one is from 8 to 11 long with its tenon.
test "a timber is refused just when it's wider than it's long, however it's turned and marked" {
  for hub_axis in 0..3 {
    for arm in 0..4 {
      tenon = Tenon { arm, offsets: [1, 0, 2], extras: [1, 2, 0], length: 3, described_from: 0 }
      for marking in 0..16 {
        for length in 5..=8 {
          var plan = Plan { hub_axis, hub_marking: 0, arm_markings: [marking; 4], tenons: [tenon] }
          plan.arm_lengths[arm] = length
          check_plan(plan)
        }
      }
    }
  }
}
