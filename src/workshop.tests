// Tests the printed sheets against a plain model, which uses none of the program's geometry.
//
// The model makes up a frame as sets of points: a hub, with an arm against each of its four faces.
// It describes that to the program. Then it follows the sheets as a carpenter would, turns each
// timber into place, and expects to have cut just those points.
import random
import ./mistakes { Rejected }
import ./samples { list_mistakes, sheets_of }

// A side's axis is half its index, and the odd ones are on the high side.
const side_names: List<Text> = ["west", "east", "south", "north", "bottom", "top"]

fn opposite(side: Int) -> Int { side ^ 1 }

type Triple = [Int; 3]
data Solid { low: Triple, high: Triple }

type AxisIndex = Int where 0 <= it <= 2
type FaceIndex = Int where 0 <= it <= 3
type Marking = Int where 0 <= it <= 15  // There are two ends, and eight ordered pairs of faces.
type Offset = Int where 0 <= it <= 5
type Extra = Int where 0 <= it <= 2
type Reach = Int where 1 <= it <= 7
type Stretch = Int where 0 <= it <= 3
type ArmLength = Int where 1 <= it <= 40

data Tenon {
  arm: FaceIndex,
  offsets: [Offset; 3],
  extras: [Extra; 3],  // These make it wider, or its mortise deeper.
  length: Reach,
  described_from: Marking,
}

data Plan {
  hub_axis: AxisIndex,
  hub_marking: Marking,
  arm_markings: [Marking; 4],
  tenons: List<Tenon>,
  hub_stretch: Stretch = 3,
  arm_lengths: [ArmLength; 4] = [40; 4],
}

// With the default lengths, every timber is longer than it's wide.
fn Plan.with_long_timbers(self) -> Plan {
  Plan { hub_axis, hub_marking, arm_markings, tenons, .. } = self
  Plan { hub_axis, hub_marking, arm_markings, tenons }
}

// This is the part of the hub that has the mortises.
const hub = Solid { low: [-4, 20, 100], high: [5, 30, 111] }

// It's stretched at its low end, since it's the high one that mortises can break out of.
fn Plan.whole_hub(self) -> Solid {
  var solid = hub
  solid.low[@hub_axis] -= @hub_stretch
  solid
}

fn Solid.points(self) -> Set<Triple> {
  var points = Set<Triple>()
  for x in @low[0]..=@high[0] {
    for y in @low[1]..=@high[1] {
      for z in @low[2]..=@high[2] { points.add([x, y, z]) }
    }
  }

  points
}

// Returns the marked end and the two reference faces.
fn marks_for(axis: Int, marking: Marking) -> Triple {
  across = [(axis + 1) % 3, (axis + 2) % 3]
  first = marking / 8
  [
    axis * 2 + marking % 2,
    across[first] * 2 + marking / 2 % 2,
    across[1 - first] * 2 + marking / 4 % 2,
  ]
}

// Returns the side of the hub that an arm is against.
fn Plan.side_of(self, arm: Int) -> Int { (@hub_axis * 2 + 2 + arm) % 6 }

// Returns the solid with its extent on the side's axis replaced. Distances go in from the hub's
// side.
fn against_hub(take solid: Solid, side: Int, near: Int, far: Int) -> Solid {
  axis = side / 2
  solid.low[axis] = if side % 2 == 0 { hub.low[axis] + near } else { hub.high[axis] - far }
  solid.high[axis] = solid.low[axis] + far - near
  solid
}

// An arm is a little slimmer than the hub, and has its tenons' length added if it's stock.
fn Plan.arm(self, arm: Int, tenon_length: Int = 0) -> Solid {
  section = Solid { low: [-3, 21, 101], high: hub.high }
  against_hub(section, @side_of(arm), -@arm_lengths[arm], tenon_length)
}

fn Plan.arm_stock(self, arm: Int) -> Solid {
  @arm(arm, @tenons.filter(tenon => tenon.arm == arm).map(tenon => tenon.length).max() else 0)
}

fn Plan.pocket(self, tenon: Tenon, depth: Int) -> Solid {
  var solid = hub
  for axis in 0..3 {
    solid.low[axis] += 1 + tenon.offsets[axis]
    solid.high[axis] = solid.low[axis] + 1 + tenon.extras[axis]
  }

  against_hub(solid, @side_of(tenon.arm), 0, depth)
}

fn Plan.depth(self, tenon: Tenon) -> Int { tenon.length + tenon.extras[@side_of(tenon.arm) / 2] }

fn Plan.mortise(self, tenon: Tenon) -> Solid { @pocket(tenon, @depth(tenon)) }

fn kind_along(axis: Int) -> Str {
  if axis == 2 { "post" } else { "beam" }
}

fn describe_timber(name: Str, body: Solid, axis: Int, marking: Marking) -> Text {
  marks = marks_for(axis, marking).map(side => side_names[side])
  corner = body.low.map(low => "{low}").join(" ")
  size = [0, 1, 2].map(each => "{body.high[each] - body.low[each]}").join(" ")
  "{kind_along(axis)} {name} at {corner} size {size} end {marks[0]} faces {marks[1]} {marks[2]}\n"
}

fn describe_extent(body: Solid, part: Solid, side: Int) -> Text {
  axis = side / 2
  near = if side % 2 == 0 {
    part.low[axis] - body.low[axis]
  } else {
    body.high[axis] - part.high[axis]
  }

  "from {side_names[side]} {near} to {near + part.high[axis] - part.low[axis]}"
}

// A description has the units, the hub, the four arms, the joints and then any pegs.
const hub_line = 2
const first_joint_line = hub_line + 5

fn joint_line(index: Int) -> Int { first_joint_line + index }

fn Plan.describe(self) -> Text {
  var text = "units mm\n" + describe_timber("hub", @whole_hub(), @hub_axis, @hub_marking)
  for arm, marking in @arm_markings {
    text += describe_timber("arm{arm}", @arm(arm), @side_of(arm) / 2, marking)
  }

  for index, tenon in @tenons {
    faces = marks_for(@side_of(tenon.arm) / 2, tenon.described_from)[1..]
    extents = faces.map(face => describe_extent(@arm(tenon.arm), @mortise(tenon), face)).join(" ")
    text += "joint J{index} tenon arm{tenon.arm} into hub length {tenon.length} {extents} depth {@depth(tenon)}\n"
  }

  text
}

// Returns the words that follow `label` on its line.
fn words_after(text: Str, label: Str) -> List<Text> {
  rest = text.cut_text(label).1 else panic("the sheet has no `{label}`")
  rest.cut('\n').0.words().map(word => "{word.trim_chars(ascii_set(",."))}")
}

fn number(word: Str) -> Int { word.to_int() else panic("`{word}` isn't a number") }

fn side_after(sheet: Str, label: Str) -> Int {
  side_names.find(words_after(sheet, label)[0]) else panic("that's no side")
}

fn inward(side: Int) -> Triple {
  var direction: Triple = [0, 0, 0]
  direction[side / 2] = if side % 2 == 0 { 1 } else { -1 }
  direction
}

// Follows one sheet, and returns where a joint's cut is once the stock is in its place. Face B is
// found only by the hand that the sheet says it's on.
fn follow(sheet: Str, stock: Solid, joint: Str) -> Solid {
  end = side_after(sheet, "Marked end")
  face_a = side_after(sheet, "Face A")
  ahead = inward(end)
  down = inward(face_a)
  right = [0, 1, 2].map(axis => {
    down[(axis + 1) % 3] * ahead[(axis + 2) % 3] - down[(axis + 2) % 3] * ahead[(axis + 1) % 3]
  })

  left_face =
    [0, 1, 2, 3, 4, 5].find_where(side => inward(side)[..] == right[..]) else panic("no such face")
  face_b = if words_after(sheet, "face B is on the") == ["left"] {
    left_face
  } else {
    opposite(left_face)
  }

  expect side_after(sheet, "Face B") == face_b

  sizes = [
    words_after(sheet, "Length")[0],
    words_after(sheet, "Face B")[1],
    words_after(sheet, "Face A")[1],
  ]
  entry = sheet.cut_text("\n{joint}: ").1 else panic("the sheet has no `{joint}`")
  var cut = stock
  for index, (side, label) in [
    (end, "from marked end"),
    (face_a, "from face A"),
    (face_b, "from face B"),
  ] {
    axis = side / 2
    row = words_after(entry, label)
    (near, far) = (number(row[0]), number(row[2]))
    expect number(sizes[index]) == stock.high[axis] - stock.low[axis]
    expect number(row[3]) == far - near
    cut.low[axis] = if side % 2 == 0 { stock.low[axis] + near } else { stock.high[axis] - far }
    cut.high[axis] = cut.low[axis] + far - near
  }

  cut
}

fn Solid.level(self, side: Int) -> Int {
  if side % 2 == 0 { @low[side / 2] } else { @high[side / 2] }
}

// Returns what the sheet should call a side of its timber.
fn name_on(sheet: Str, side: Int) -> Str {
  for (label, near, far) in [
    ("Marked end", "the marked end", "the far end"),
    ("Face A", "face A", "the face opposite A"),
    ("Face B", "face B", "the face opposite B"),
  ] {
    if side == side_after(sheet, label) { return near }
    if side == opposite(side_after(sheet, label)) { return far }
  }

  panic("the marks leave out a side")
}

fn entry_lines(sheet: Str, joint: Str) -> List<Text> {
  entry = sheet.cut_text("\n{joint}: ").1 else panic("the sheet has no `{joint}`")
  entry.cut_text("\n\n").0.lines().map(line => "{line}")
}

// Checks the words around a mortise's numbers. It's chopped from the hub's side `mouth`.
fn check_mortise_words(sheet: Str, joint: Str, mate: Str, mortise: Solid, mouth: Int) {
  lines = entry_lines(sheet, joint)
  expect lines[0] == "mortise in {name_on(sheet, mouth)}, for the tenon of {mate}"
  expect lines[1].ends_with(" long")
  for (row, label) in [(2, "Face A"), (3, "Face B")] {
    expect lines[row].ends_with(
      if side_after(sheet, label) / 2 == mouth / 2 { " deep" } else { " wide" }
    )
  }

  var remarks = List<Text>()
  for side in 0..6 {
    if side == mouth or mortise.level(side) != hub.level(side) { continue }
    how = if side == opposite(mouth) { "goes through to" } else { "is open at" }
    remarks.push("  It {how} {name_on(sheet, side)}.")
  }

  expect lines[4..].sorted() == remarks.sorted()
}

// Checks the words around a tenon's numbers. It's on the side `end` of the arm's body.
fn check_tenon_words(sheet: Str, joint: Str, body: Solid, stock: Solid, end: Int) {
  lines = entry_lines(sheet, joint)
  marked = side_after(sheet, "Marked end")
  expect lines.size == 4 and lines[0] == "tenon on {name_on(sheet, end)}, into hub"
  expect lines[1].ends_with(" long, shoulder at {(body.level(end) - stock.level(marked)).abs()}")
  expect sheet.contains(" overall, {body.high[end / 2] - body.low[end / 2]} without tenons\n")
}

fn is_in_tape_order(sheet: Str) -> Bool {
  sheet.split_text("from marked end")
    .list()[1..]
    .map(rest => number(rest.words().list()[0]))
    .is_sorted()
}

fn Plan.collisions(self) -> List<Text> {
  mortises = @tenons.map(tenon => @mortise(tenon).points())
  var found = List<Text>()
  for later, points in mortises {
    for earlier in 0..later {
      if points.has_any(mortises[earlier]) {
        found.push(
          "{joint_line(later)}: joints J{earlier} (line {joint_line(earlier)}) and J{later}"
        )
      }
    }
  }

  found
}

fn Plan.wide_timbers(self) -> List<Text> {
  var timbers: List<(Text, Solid, Int)> = [("hub", @whole_hub(), @hub_axis)]
  for arm in 0..4 {
    timbers.push(("arm{arm}", @arm_stock(arm), @side_of(arm) / 2))
  }

  var found = List<Text>()
  for index, (name, stock, axis) in timbers {
    sizes = [0, 1, 2].map(each => stock.high[each] - stock.low[each])
    width = max(sizes[(axis + 1) % 3], sizes[(axis + 2) % 3])
    if sizes[axis] >= width { continue }
    found.push(
      "{hub_line + index}: {kind_along(axis)} {name} is {sizes[axis]} long but {width} wide: "
        + "check its end and size"
    )
  }

  found
}

// Runs a description, and expects it to have just these mistakes. A collision is compared only as
// far as its names. Returns the sheets, if it gets any.
fn run_expecting(input: Str, mistakes: [Text]) -> Text? {
  text = sheets_of(input) catch Rejected(rejected) {
    expect list_mistakes(rejected).map(mistake => "{mistake.cut_text(" collide").0}") == mistakes
    return none
  }

  expect mistakes == []
  text
}

// The hub's page is first, and the arms' follow it.
fn pages_of(text: Str) -> List<Str> { copy text.split_text("(sheet ").list()[1..] }

fn check_plan(plan: Plan) {
  text = run_expecting(plan.describe(), plan.wide_timbers() + plan.collisions()) else return
  pages = pages_of(text)
  expect pages.size == 5 and pages.all(page => is_in_tape_order(page))
  expect text.count(": tenon on") == plan.tenons.size
    and text.count(": mortise in") == plan.tenons.size
  for index, tenon in plan.tenons {
    expect follow(pages[0], plan.whole_hub(), "J{index}") == plan.mortise(tenon)
    expect follow(pages[1 + tenon.arm], plan.arm_stock(tenon.arm), "J{index}")
      == plan.pocket(tenon, tenon.length)

    mouth = plan.side_of(tenon.arm)
    check_mortise_words(pages[0], "J{index}", "arm{tenon.arm}", plan.mortise(tenon), mouth)
    check_tenon_words(
      pages[1 + tenon.arm],
      "J{index}",
      plan.arm(tenon.arm),
      plan.arm_stock(tenon.arm),
      opposite(mouth),
    )
  }
}

test "a joint lines up for every way to turn and mark its two timbers" {
  set_time_limit(120s)
  for hub_axis in 0..3 {
    for arm in 0..4 {
      for hub_marking in 0..16 {
        for arm_marking in 0..16 {
          described_from = (hub_marking + arm_marking) % 16
          tenon = Tenon { arm, offsets: [1, 0, 2], extras: [1, 2, 0], length: 3, described_from }
          check_plan(Plan {
            hub_axis,
            hub_marking,
            arm_markings: [arm_marking; 4],
            tenons: [tenon],
          })
        }
      }
    }
  }
}

// The hub is narrowest from west to east, so that's where these mortises break out of it.
test "a mortise that breaks out says where, however its timber is turned and marked" {
  for hub_axis in 0..3 {
    for arm in 0..4 {
      for hub_marking in 0..16 {
        tenon = Tenon { arm, offsets: [5, 0, 2], extras: [2, 2, 0], length: 7, described_from: 0 }
        check_plan(Plan { hub_axis, hub_marking, arm_markings: [0; 4], tenons: [tenon] })
      }
    }
  }
}

test "a few joints either line up, or are named in their collisions" (
  plan: Plan,
  tenons: [Tenon; 3],
) {
  check_plan(Plan { ..plan, tenons: copy tenons[..] }.with_long_timbers())
}

test "so do any number of them" (plan: Plan) { check_plan(plan.with_long_timbers()) }

test "timbers of any length get sheets, or each that's too wide is named beside the collisions" (
  plan: Plan,
  tenons: [Tenon; 3],
) {
  check_plan(Plan { ..plan, tenons: copy tenons[..] })
}

// An arm's wider face is 9 or 10, and this one is from 8 to 11 long with its tenon.
test "a timber is refused just when it's wider than it's long, however it's turned and marked" {
  for hub_axis in 0..3 {
    for arm in 0..4 {
      tenon = Tenon { arm, offsets: [1, 0, 2], extras: [1, 2, 0], length: 3, described_from: 0 }
      for marking in 0..16 {
        for length in 5..=8 {
          var plan = Plan { hub_axis, hub_marking: 0, arm_markings: [marking; 4], tenons: [tenon] }
          plan.arm_lengths[arm] = length
          check_plan(plan)
        }
      }
    }
  }
}

// A peg for one of a plan's tenons. Its lengths are in eighths, and so are the solids below.
data Peg {
  tenon: Int,
  radius: Int,
  from_shoulder: Int,
  from_edge: Int,  // This is from the tenon's edge that's toward the hub's low end.
  drawbore: Int,
  is_described_from_high_end: Bool,
  blind_depth: Int? = none,
  is_bored_from_high_side: Bool = false,
}

fn Solid.in_eighths(self) -> Solid {
  var solid = self
  for axis in 0..3 {
    solid.low[axis] *= 8
    solid.high[axis] *= 8
  }

  solid
}

fn Solid.meets(self, other: Solid) -> Bool {
  [0, 1, 2].all(axis => @low[axis] <= other.high[axis] and other.low[axis] <= @high[axis])
}

fn decimal(eighths: Int) -> Text { "{F64(eighths) / 8.0}" }

fn Plan.mouth(self, peg: Peg) -> Int { @side_of(@tenons[peg.tenon].arm) }

fn Plan.drill_axis(self, peg: Peg) -> Int { 3 - @hub_axis - @mouth(peg) / 2 }

fn Plan.bored_from(self, peg: Peg) -> Int {
  @drill_axis(peg) * 2 + if peg.is_bored_from_high_side { 1 } else { 0 }
}

// Returns the center of a hole that's `nearer` the shoulder. It's at 0 along the drill's axis.
fn Plan.center(self, peg: Peg, nearer: Int) -> Triple {
  mouth = @mouth(peg)
  var center: Triple = [0, 0, 0]
  center[@hub_axis] = @mortise(@tenons[peg.tenon]).low[@hub_axis] * 8 + peg.from_edge
  center[mouth / 2] = hub.level(mouth) * 8 + inward(mouth)[mouth / 2] * (peg.from_shoulder - nearer)
  center
}

fn Plan.room(self, peg: Peg) -> Solid {
  var room = hub.in_eighths()
  for axis in [@hub_axis, @mouth(peg) / 2] {
    (first, second) = (@center(peg, 0)[axis], @center(peg, peg.drawbore)[axis])
    room.low[axis] = min(first, second) - peg.radius
    room.high[axis] = max(first, second) + peg.radius
  }

  if peg.blind_depth is some(depth) {
    axis = @drill_axis(peg)
    if peg.is_bored_from_high_side {
      room.low[axis] = room.high[axis] - depth
    } else {
      room.high[axis] = room.low[axis] + depth
    }
  }

  room
}

// The drill comes out of the far side of the tenon, and goes on if its hole is blind.
fn Plan.gets_past(self, peg: Peg, tenon: Tenon) -> Bool {
  depth = peg.blind_depth else return true
  face = @bored_from(peg)
  depth > (@mortise(tenon).level(opposite(face)) - hub.level(face)).abs() * 8
}

fn Plan.holds(self, peg: Peg, tenon: Tenon) -> Bool { @fits(peg, tenon) and @gets_past(peg, tenon) }

// A tenon is always bored right through.
fn Plan.meet_in_a_tenon(self, first: Peg, second: Peg) -> Bool {
  @tenons.any(tenon => @holds(first, tenon) and @holds(second, tenon))
    and @room(Peg { ..first, blind_depth: none }).meets(@room(Peg { ..second, blind_depth: none }))
}

fn Plan.fits(self, peg: Peg, tenon: Tenon) -> Bool {
  (room, wood) = (@room(peg), @pocket(tenon, tenon.length).in_eighths())
  tenon.arm == @tenons[peg.tenon].arm
    and [@hub_axis, @mouth(peg) / 2].all(
      axis => wood.low[axis] < room.low[axis] and room.high[axis] < wood.high[axis]
    )
}

fn Plan.describe_peg(self, index: Int, peg: Peg) -> Text {
  side = @hub_axis * 2 + if peg.is_described_from_high_end { 1 } else { 0 }
  face = @arm(@tenons[peg.tenon].arm).level(side) * 8
  from_side = (@center(peg, 0)[@hub_axis] - face) * inward(side)[@hub_axis]
  blind = if peg.blind_depth is some(depth) {
    " blind {decimal(depth)} from {side_names[@bored_from(peg)]}"
  } else {
    ""
  }

  "peg p{index} in J{peg.tenon} diameter {decimal(peg.radius * 2)} "
    + "from shoulder {decimal(peg.from_shoulder)} from {side_names[side]} {decimal(from_side)} "
    + "drawbore {decimal(peg.drawbore)}{blind}\n"
}

// Returns the first thing that's wrong with a peg's blind hole.
fn Plan.blind_fault(self, peg: Peg) -> Text? {
  depth = try peg.blind_depth
  (face, tenon) = (@bored_from(peg), @tenons[peg.tenon])
  if depth >= (hub.level(face) - hub.level(opposite(face))).abs() * 8 {
    "a blind hole that deep would break out of the {side_names[opposite(face)]} face "
      + "of {kind_along(@hub_axis)} hub"
  } else if @mortise(tenon).level(opposite(face)) == hub.level(opposite(face)) {
    "the mortise of joint J{peg.tenon} is open at the {side_names[opposite(face)]}, "
      + "so a blind hole from the {side_names[face]} has no wood to end in"
  } else if not @gets_past(peg, tenon) {
    "its blind hole doesn't get past the tenon of joint J{peg.tenon}, into wood beyond"
  } else {
    none
  }
}

// Returns the mistakes of the first round that has any. The pegs' lines follow the joints'.
fn Plan.peg_mistakes(self, pegs: [Peg]) -> List<Text> {
  first_line = first_joint_line + @tenons.size
  var misfits = List<Text>(), clashes = @collisions()
  for index, peg in pegs {
    line = first_line + index
    if not @fits(peg, @tenons[peg.tenon]) {
      misfits.push(
        "{line}: peg p{index} needs wood all round it in the tenon of joint J{peg.tenon}"
      )
    } else if @blind_fault(peg) is some(fault) {
      misfits.push("{line}: peg p{index}: {fault}")
    }

    for at, tenon in @tenons {
      if @holds(peg, tenon) or not @room(peg).meets(@mortise(tenon).in_eighths()) { continue }
      clashes.push(
        "{line}: peg p{index} of joint J{peg.tenon} runs into the mortise of joint J{at} "
          + "(line {joint_line(at)}) inside {kind_along(@hub_axis)} hub"
      )
    }

    for at, other in pegs[..index] {
      if @room(peg).meets(@room(other)) or @meet_in_a_tenon(peg, other) {
        clashes.push("{line}: pegs p{at} (line {first_line + at}) and p{index}")
      }
    }
  }

  if misfits.is_empty() { clashes } else { misfits }
}

// Follows a hole's second line, and returns where its center is once the stock is in its place.
fn follow_hole(sheet: Str, stock: Solid, line: Str) -> Triple {
  words = words_after(line, "    center")
  expect line == "    center {words[0]} from marked end, {words[4]} from face {words[7]}"

  var center: Triple = [0, 0, 0]
  for (label, word) in [("Marked end", words[0][..]), ("Face {words[7]}"[..], words[4][..])] {
    side = side_after(sheet, label)
    eighths = (word.to_float() else panic("`{word}` isn't a number")) * 8.0
    expect eighths == eighths.round()
    distance = eighths.to_int() else panic("`{word}` is too large")
    center[side / 2] = stock.level(side) * 8 + inward(side)[side / 2] * distance
  }

  center
}

// Returns what follows a blind hole's depth, if a mortise that the peg holds takes its face away.
fn Plan.once_cut(self, peg: Peg, depth: Int) -> Text {
  face = @bored_from(peg)
  for joint, tenon in @tenons {
    mortise = @mortise(tenon)
    if not @holds(peg, tenon) or mortise.level(face) != hub.level(face) { continue }
    width = mortise.high[face / 2] - mortise.low[face / 2]
    return " ({decimal(depth - width * 8)} deep once mortise J{joint} is cut)"
  }

  ""
}

// Checks that one half of a joint ends with a hole for each peg that holds it, and has no others.
fn Plan.check_holes(self, pegs: [Peg], joint: Int, sheet: Str, stock: Solid, is_tenon: Bool) {
  entry = entry_lines(sheet, "J{joint}")
  var lines = entry[entry.find_where(line => line.starts_with("  Peg ")) else entry.size..]
  for index, peg in pegs {
    if not @holds(peg, @tenons[joint]) { continue }
    nearer = if is_tenon { peg.drawbore } else { 0 }
    face = if side_after(sheet, "Face A") / 2 == @drill_axis(peg) { "A" } else { "B" }
    note = if nearer > 0 {
      ", drawbore of {decimal(nearer)} included"
    } else if not is_tenon and peg.blind_depth is some(depth) {
      ", {decimal(depth)} deep from {name_on(sheet, @bored_from(peg))}{@once_cut(peg, depth)}"
    } else {
      ""
    }

    expect lines[0]
      == "  Peg p{index}: {decimal(peg.radius * 2)} diameter, square to face {face}{note}"
    expect follow_hole(sheet, stock, lines[1]) == @center(peg, nearer)
    lines = lines[2..]
  }

  expect lines.is_empty()
}

// Returns the sheets, or else the mistakes.
fn check_pegs(plan: Plan, pegs: [Peg]) -> Text {
  var input = plan.describe()
  for index, peg in pegs { input += plan.describe_peg(index, peg) }
  mistakes = plan.peg_mistakes(pegs)
  text = run_expecting(input, mistakes) else return mistakes.join("\n")
  pages = pages_of(text)
  for joint, tenon in plan.tenons {
    plan.check_holes(pegs, joint, pages[0], plan.whole_hub(), is_tenon: false)
    plan.check_holes(pegs, joint, pages[1 + tenon.arm], plan.arm_stock(tenon.arm), is_tenon: true)
  }

  text
}

// It fits a tenon that's 3 long and 3 wide, and leaves room for another beside it.
const through_peg = Peg {
  tenon: 0,
  radius: 3,
  from_shoulder: 9,
  from_edge: 7,
  drawbore: 2,
  is_described_from_high_end: false,
}

test "a peg's holes line up for every way to turn and mark its two timbers" {
  set_time_limit(120s)
  other = Peg { ..through_peg, from_edge: 17, drawbore: 0, is_described_from_high_end: true }
  for hub_axis in 0..3 {
    for arm in 0..4 {
      tenon = Tenon { arm, offsets: [1, 0, 2], extras: [2, 2, 2], length: 3, described_from: 0 }
      for hub_marking in 0..16 {
        for arm_marking in 0..16 {
          plan = Plan { hub_axis, hub_marking, arm_markings: [arm_marking; 4], tenons: [tenon] }
          expect check_pegs(plan, [through_peg, other]).count("  Peg ") == 4
        }
      }
    }
  }
}

// The first two tenons are twins, and all three are at about the same place along the hub.
fn crowded_plan(edit rng: random.Rng) -> Plan {
  hub_axis = rng.below(3)
  twin_arm = rng.below(4)
  var tenons = List<Tenon>()
  for arm in [twin_arm, twin_arm, rng.below(4)] {
    var offsets: [Offset; 3] = [rng.below(6), rng.below(6), rng.below(6)]
    var extras: [Extra; 3] = [rng.below(2), rng.below(2), rng.below(2)]
    offsets[hub_axis] = rng.below(2)
    extras[hub_axis] = 2
    tenons.push(Tenon { arm, offsets, extras, length: 2 + rng.below(3), described_from: 0 })
  }

  Plan { hub_axis, hub_marking: rng.below(16), arm_markings: [rng.below(16); 4], tenons }
}

fn random_peg(edit rng: random.Rng) -> Peg {
  radius = 1 + rng.below(4)
  Peg {
    tenon: rng.below(3),
    radius,
    from_shoulder: 4 + rng.below(16),
    from_edge: 3 + rng.below(19),
    drawbore: rng.below(radius),
    is_described_from_high_end: rng.below(2) == 0,
  }
}

// Generated parameters would hardly ever give a peg that fits, so this draws its own.
test "crowded pegs either line up, or are named in their mistakes" {
  set_time_limit(120s)
  var rng = random.new(1), outcomes = List<Text>()
  for _ in 0..3000 {
    plan = crowded_plan(edit rng)
    pegs = [random_peg(edit rng), random_peg(edit rng), random_peg(edit rng)]
    outcomes.push(check_pegs(plan, pegs))
  }

  // Each outcome comes up often, including sheets on which twins share a peg.
  for words in ["needs wood", "runs into", ": pegs ", ": joints "] {
    expect outcomes.count(outcome => outcome.contains(words)) >= 50
  }

  expect outcomes.count(outcome => outcome.count("  Peg ") > 6) >= 50
}

test "a blind hole has its face and depth for every way to turn and mark its timber" {
  peg = Peg { ..through_peg, blind_depth: 71 }
  other = Peg { ..peg, from_edge: 17, blind_depth: 58, is_bored_from_high_side: true }
  for hub_axis in 0..3 {
    for arm in 0..4 {
      tenon = Tenon { arm, offsets: [1, 2, 3], extras: [2, 2, 2], length: 3, described_from: 0 }
      for hub_marking in 0..16 {
        plan = Plan { hub_axis, hub_marking, arm_markings: [15 - hub_marking; 4], tenons: [tenon] }
        expect check_pegs(plan, [peg, other]).count(" deep from ") == 2
      }
    }
  }
}

// Only the hub's east side can be open, and these are the arms whose pegs run toward it.
test "a blind hole from a mortise's open side has both depths, however its timber is marked" {
  peg = Peg { ..through_peg, blind_depth: 58, is_bored_from_high_side: true }
  for (hub_axis, arm) in [(1, 0), (1, 1), (2, 2), (2, 3)] {
    tenon = Tenon { arm, offsets: [5, 0, 2], extras: [2, 2, 2], length: 3, described_from: 0 }
    for hub_marking in 0..16 {
      plan = Plan { hub_axis, hub_marking, arm_markings: [15 - hub_marking; 4], tenons: [tenon] }
      expect check_pegs(plan, [peg]).contains(" (4.25 deep once mortise J0 is cut)\n")
    }
  }
}

// Its depth is within an eighth of a whole number, which is where faces and mortises' walls are.
fn random_blind_peg(edit rng: random.Rng) -> Peg {
  var peg = random_peg(edit rng)
  peg.from_shoulder = 7 + rng.below(5)
  peg.blind_depth = 8 * (3 + rng.below(7)) + rng.below(3) - 1
  peg.is_bored_from_high_side = rng.below(2) == 0
  peg
}

test "crowded blind pegs either line up, or are named in their mistakes" {
  set_time_limit(120s)
  var rng = random.new(2), outcomes = List<Text>(), twins_missed = 0
  for _ in 0..10_000 {
    var plan = crowded_plan(edit rng)
    if rng.below(4) == 0 {
      // This moves a mortise to the hub's east side, where it may be open.
      plan.tenons[2].offsets[0] = 5
      plan.tenons[2].extras[0] = 2
    }

    peg = random_blind_peg(edit rng)
    other = match rng.below(3) {
      0 => random_peg(edit rng)
      1 => random_blind_peg(edit rng)
      else => Peg {
        ..random_blind_peg(edit rng),
        tenon: peg.tenon,
        is_bored_from_high_side: not peg.is_bored_from_high_side,
      }
    }

    outcome = check_pegs(plan, [peg, other])
    if outcome.contains("  Peg ")
        and plan.tenons.any(tenon => plan.fits(peg, tenon) and not plan.holds(peg, tenon)) {
      twins_missed += 1
    }

    outcomes.push(outcome)
  }

  // Each outcome comes up, including sheets on which a peg stops short of a twin tenon.
  expect twins_missed >= 10
  for words in [" deep from ", "break out", "get past", "to end in", "runs into", ": pegs "] {
    expect outcomes.count(outcome => outcome.contains(words)) >= 10
  }
}
