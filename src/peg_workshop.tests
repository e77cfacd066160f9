// Adds pegs to the model in workshop.tests, and likewise uses none of the program's geometry.
//
// It works out which of a plan's pegs should be refused, and why. If none should, it follows each
// hole on the sheets as a carpenter would, and expects to have bored just where the peg goes.
import random
import ./workshop {
  Extra, Offset, Plan, Solid, Tenon, Triple, entry_lines, first_joint_line, hub, inward, joint_line,
  kind_along, name_on, opposite, pages_of, run_expecting, side_after, side_names, words_after,
}

// Where a peg goes

// A peg for one of a plan's tenons. Its lengths are in eighths, and so are the solids below.
data Peg {
  tenon: Int,
  radius: Int,
  from_shoulder: Int,
  from_edge: Int,  // This is from the tenon's edge that's toward the hub's low end.
  drawbore: Int,
  is_described_from_high_end: Bool,
  blind_depth: Int? = none,
  is_bored_from_high_side: Bool = false,
}

fn Solid.in_eighths(self) -> Solid {
  var solid = self
  for axis in 0..3 {
    solid.low[axis] *= 8
    solid.high[axis] *= 8
  }

  solid
}

fn Solid.meets(self, other: Solid) -> Bool {
  [0, 1, 2].all(axis => @low[axis] <= other.high[axis] and other.low[axis] <= @high[axis])
}

fn decimal(eighths: Int) -> Text { "{F64(eighths) / 8.0}" }

fn Plan.mouth(self, peg: Peg) -> Int { @side_of(@tenons[peg.tenon].arm) }

fn Plan.drill_axis(self, peg: Peg) -> Int { 3 - @hub_axis - @mouth(peg) / 2 }

fn Plan.bored_from(self, peg: Peg) -> Int {
  @drill_axis(peg) * 2 + if peg.is_bored_from_high_side { 1 } else { 0 }
}

// Returns the center of a hole that's `nearer` the shoulder. It's at 0 along the drill's axis.
fn Plan.center(self, peg: Peg, nearer: Int) -> Triple {
  mouth = @mouth(peg)
  var center: Triple = [0, 0, 0]
  center[@hub_axis] = @mortise(@tenons[peg.tenon]).low[@hub_axis] * 8 + peg.from_edge
  center[mouth / 2] = hub.level(mouth) * 8 + inward(mouth)[mouth / 2] * (peg.from_shoulder - nearer)
  center
}

fn Plan.room(self, peg: Peg) -> Solid {
  var room = hub.in_eighths()
  for axis in [@hub_axis, @mouth(peg) / 2] {
    (first, second) = (@center(peg, 0)[axis], @center(peg, peg.drawbore)[axis])
    room.low[axis] = min(first, second) - peg.radius
    room.high[axis] = max(first, second) + peg.radius
  }

  if peg.blind_depth is some(depth) {
    axis = @drill_axis(peg)
    if peg.is_bored_from_high_side {
      room.low[axis] = room.high[axis] - depth
    } else {
      room.high[axis] = room.low[axis] + depth
    }
  }

  room
}

// The drill comes out of the far side of the tenon, and goes on if its hole is blind.
fn Plan.gets_past(self, peg: Peg, tenon: Tenon) -> Bool {
  depth = peg.blind_depth else return true
  face = @bored_from(peg)
  depth > (@mortise(tenon).level(opposite(face)) - hub.level(face)).abs() * 8
}

fn Plan.holds(self, peg: Peg, tenon: Tenon) -> Bool { @fits(peg, tenon) and @gets_past(peg, tenon) }

// A tenon is always bored right through.
fn Plan.meet_in_a_tenon(self, first: Peg, second: Peg) -> Bool {
  @tenons.any(tenon => @holds(first, tenon) and @holds(second, tenon))
    and @room(Peg { ..first, blind_depth: none }).meets(@room(Peg { ..second, blind_depth: none }))
}

fn Plan.fits(self, peg: Peg, tenon: Tenon) -> Bool {
  (room, wood) = (@room(peg), @pocket(tenon, tenon.length).in_eighths())
  tenon.arm == @tenons[peg.tenon].arm
    and [@hub_axis, @mouth(peg) / 2].all(
      axis => wood.low[axis] < room.low[axis] and room.high[axis] < wood.high[axis]
    )
}

// Describing pegs, and foreseeing their mistakes

fn Plan.describe_peg(self, index: Int, peg: Peg) -> Text {
  side = @hub_axis * 2 + if peg.is_described_from_high_end { 1 } else { 0 }
  face = @arm(@tenons[peg.tenon].arm).level(side) * 8
  from_side = (@center(peg, 0)[@hub_axis] - face) * inward(side)[@hub_axis]
  blind = if peg.blind_depth is some(depth) {
    " blind {decimal(depth)} from {side_names[@bored_from(peg)]}"
  } else {
    ""
  }

  "peg p{index} in J{peg.tenon} diameter {decimal(peg.radius * 2)} "
    + "from shoulder {decimal(peg.from_shoulder)} from {side_names[side]} {decimal(from_side)} "
    + "drawbore {decimal(peg.drawbore)}{blind}\n"
}

// Returns the first thing that's wrong with a peg's blind hole.
fn Plan.blind_fault(self, peg: Peg) -> Text? {
  depth = try peg.blind_depth
  (face, tenon) = (@bored_from(peg), @tenons[peg.tenon])
  if depth >= (hub.level(face) - hub.level(opposite(face))).abs() * 8 {
    "a blind hole that deep would break out of the {side_names[opposite(face)]} face "
      + "of {kind_along(@hub_axis)} hub"
  } else if @mortise(tenon).level(opposite(face)) == hub.level(opposite(face)) {
    "the mortise of joint J{peg.tenon} is open at the {side_names[opposite(face)]}, "
      + "so a blind hole from the {side_names[face]} has no wood to end in"
  } else if not @gets_past(peg, tenon) {
    "its blind hole doesn't get past the tenon of joint J{peg.tenon}, into wood beyond"
  } else {
    none
  }
}

// Returns the mistakes of the first round that has any. The pegs' lines follow the joints'.
fn Plan.peg_mistakes(self, pegs: [Peg]) -> List<Text> {
  first_line = first_joint_line + @tenons.size
  var misfits = List<Text>(), clashes = @collisions()
  for index, peg in pegs {
    line = first_line + index
    if not @fits(peg, @tenons[peg.tenon]) {
      misfits.push(
        "{line}: peg p{index} needs wood all round it in the tenon of joint J{peg.tenon}"
      )
    } else if @blind_fault(peg) is some(fault) {
      misfits.push("{line}: peg p{index}: {fault}")
    }

    for at, tenon in @tenons {
      if @holds(peg, tenon) or not @room(peg).meets(@mortise(tenon).in_eighths()) { continue }
      clashes.push(
        "{line}: peg p{index} of joint J{peg.tenon} runs into the mortise of joint J{at} "
          + "(line {joint_line(at)}) inside {kind_along(@hub_axis)} hub"
      )
    }

    for at, other in pegs[..index] {
      if @room(peg).meets(@room(other)) or @meet_in_a_tenon(peg, other) {
        clashes.push("{line}: pegs p{at} (line {first_line + at}) and p{index}")
      }
    }
  }

  if misfits.is_empty() { clashes } else { misfits }
}

// Following the sheets

// Follows a hole's second line, and returns where its center is once the stock is in its place.
fn follow_hole(sheet: Str, stock: Solid, line: Str) -> Triple {
  words = words_after(line, "    center")
  expect line == "    center {words[0]} from marked end, {words[4]} from face {words[7]}"

  var center: Triple = [0, 0, 0]
  for (label, word) in [("Marked end", words[0][..]), ("Face {words[7]}"[..], words[4][..])] {
    side = side_after(sheet, label)
    eighths = (word.to_float() else panic("`{word}` isn't a number")) * 8.0
    expect eighths == eighths.round()
    distance = eighths.to_int() else panic("`{word}` is too large")
    center[side / 2] = stock.level(side) * 8 + inward(side)[side / 2] * distance
  }

  center
}

// Returns what follows a blind hole's depth, if a mortise that the peg holds takes its face away.
fn Plan.once_cut(self, peg: Peg, depth: Int) -> Text {
  face = @bored_from(peg)
  for joint, tenon in @tenons {
    mortise = @mortise(tenon)
    if not @holds(peg, tenon) or mortise.level(face) != hub.level(face) { continue }
    width = mortise.high[face / 2] - mortise.low[face / 2]
    return " ({decimal(depth - width * 8)} deep once mortise J{joint} is cut)"
  }

  ""
}

// Checks that one half of a joint ends with a hole for each peg that holds it, and has no others.
fn Plan.check_holes(self, pegs: [Peg], joint: Int, sheet: Str, stock: Solid, is_tenon: Bool) {
  entry = entry_lines(sheet, "J{joint}")
  var lines = entry[entry.find_where(line => line.starts_with("  Peg ")) else entry.size..]
  for index, peg in pegs {
    if not @holds(peg, @tenons[joint]) { continue }
    nearer = if is_tenon { peg.drawbore } else { 0 }
    face = if side_after(sheet, "Face A") / 2 == @drill_axis(peg) { "A" } else { "B" }
    note = if nearer > 0 {
      ", drawbore of {decimal(nearer)} included"
    } else if not is_tenon and peg.blind_depth is some(depth) {
      ", {decimal(depth)} deep from {name_on(sheet, @bored_from(peg))}{@once_cut(peg, depth)}"
    } else {
      ""
    }

    expect lines[0]
      == "  Peg p{index}: {decimal(peg.radius * 2)} diameter, square to face {face}{note}"
    expect follow_hole(sheet, stock, lines[1]) == @center(peg, nearer)
    lines = lines[2..]
  }

  expect lines.is_empty()
}

// Returns the sheets, or else the mistakes.
fn check_pegs(plan: Plan, pegs: [Peg]) -> Text {
  var input = plan.describe()
  for index, peg in pegs { input += plan.describe_peg(index, peg) }
  mistakes = plan.peg_mistakes(pegs)
  text = run_expecting(input, mistakes) else return mistakes.join("\n")
  pages = pages_of(text)
  for joint, tenon in plan.tenons {
    plan.check_holes(pegs, joint, pages[0], plan.whole_hub(), is_tenon: false)
    plan.check_holes(pegs, joint, pages[1 + tenon.arm], plan.arm_stock(tenon.arm), is_tenon: true)
  }

  text
}

// Pegs and plans to try

// It fits a tenon that's 3 long and 3 wide, and leaves room for another beside it.
const through_peg = Peg {
  tenon: 0,
  radius: 3,
  from_shoulder: 9,
  from_edge: 7,
  drawbore: 2,
  is_described_from_high_end: false,
}

// The first two tenons are twins, and all three are at about the same place along the hub.
fn crowded_plan(edit rng: random.Rng) -> Plan {
  hub_axis = rng.below(3)
  twin_arm = rng.below(4)
  var tenons = List<Tenon>()
  for arm in [twin_arm, twin_arm, rng.below(4)] {
    var offsets: [Offset; 3] = [rng.below(6), rng.below(6), rng.below(6)]
    var extras: [Extra; 3] = [rng.below(2), rng.below(2), rng.below(2)]
    offsets[hub_axis] = rng.below(2)
    extras[hub_axis] = 2
    tenons.push(Tenon { arm, offsets, extras, length: 2 + rng.below(3), described_from: 0 })
  }

  Plan { hub_axis, hub_marking: rng.below(16), arm_markings: [rng.below(16); 4], tenons }
}

fn random_peg(edit rng: random.Rng) -> Peg {
  radius = 1 + rng.below(4)
  Peg {
    tenon: rng.below(3),
    radius,
    from_shoulder: 4 + rng.below(16),
    from_edge: 3 + rng.below(19),
    drawbore: rng.below(radius),
    is_described_from_high_end: rng.below(2) == 0,
  }
}

// Its depth is within an eighth of a whole number, which is where faces and mortises' walls are.
fn random_blind_peg(edit rng: random.Rng) -> Peg {
  var peg = random_peg(edit rng)
  peg.from_shoulder = 7 + rng.below(5)
  peg.blind_depth = 8 * (3 + rng.below(7)) + rng.below(3) - 1
  peg.is_bored_from_high_side = rng.below(2) == 0
  peg
}

// The tests

test "a peg's holes line up for every way to turn and mark its two timbers" {
  set_time_limit(120s)
  other = Peg { ..through_peg, from_edge: 17, drawbore: 0, is_described_from_high_end: true }
  for hub_axis in 0..3 {
    for arm in 0..4 {
      tenon = Tenon { arm, offsets: [1, 0, 2], extras: [2, 2, 2], length: 3, described_from: 0 }
      for hub_marking in 0..16 {
        for arm_marking in 0..16 {
          plan = Plan { hub_axis, hub_marking, arm_markings: [arm_marking; 4], tenons: [tenon] }
          expect check_pegs(plan, [through_peg, other]).count("  Peg ") == 4
        }
      }
    }
  }
}

// Generated parameters would hardly ever give a peg that fits, so this draws its own.
test "crowded pegs either line up, or are named in their mistakes" {
  set_time_limit(120s)
  var rng = random.new(1), outcomes = List<Text>()
  for _ in 0..3000 {
    plan = crowded_plan(edit rng)
    pegs = [random_peg(edit rng), random_peg(edit rng), random_peg(edit rng)]
    outcomes.push(check_pegs(plan, pegs))
  }

  // Each outcome comes up often, including sheets on which twins share a peg.
  for words in ["needs wood", "runs into", ": pegs ", ": joints "] {
    expect outcomes.count(outcome => outcome.contains(words)) >= 50
  }

  expect outcomes.count(outcome => outcome.count("  Peg ") > 6) >= 50
}

test "a blind hole has its face and depth for every way to turn and mark its timber" {
  peg = Peg { ..through_peg, blind_depth: 71 }
  other = Peg { ..peg, from_edge: 17, blind_depth: 58, is_bored_from_high_side: true }
  for hub_axis in 0..3 {
    for arm in 0..4 {
      tenon = Tenon { arm, offsets: [1, 2, 3], extras: [2, 2, 2], length: 3, described_from: 0 }
      for hub_marking in 0..16 {
        plan = Plan { hub_axis, hub_marking, arm_markings: [15 - hub_marking; 4], tenons: [tenon] }
        expect check_pegs(plan, [peg, other]).count(" deep from ") == 2
      }
    }
  }
}

// Only the hub's east side can be open, and these are the arms whose pegs run toward it.
test "a blind hole from a mortise's open side has both depths, however its timber is marked" {
  peg = Peg { ..through_peg, blind_depth: 58, is_bored_from_high_side: true }
  for (hub_axis, arm) in [(1, 0), (1, 1), (2, 2), (2, 3)] {
    tenon = Tenon { arm, offsets: [5, 0, 2], extras: [2, 2, 2], length: 3, described_from: 0 }
    for hub_marking in 0..16 {
      plan = Plan { hub_axis, hub_marking, arm_markings: [15 - hub_marking; 4], tenons: [tenon] }
      expect check_pegs(plan, [peg]).contains(" (4.25 deep once mortise J0 is cut)\n")
    }
  }
}

test "crowded blind pegs either line up, or are named in their mistakes" {
  set_time_limit(120s)
  var rng = random.new(2), outcomes = List<Text>(), twins_missed = 0
  for _ in 0..10_000 {
    var plan = crowded_plan(edit rng)
    if rng.below(4) == 0 {
      // This moves a mortise to the hub's east side, where it may be open.
      plan.tenons[2].offsets[0] = 5
      plan.tenons[2].extras[0] = 2
    }

    peg = random_blind_peg(edit rng)
    other = match rng.below(3) {
      0 => random_peg(edit rng)
      1 => random_blind_peg(edit rng)
      else => Peg {
        ..random_blind_peg(edit rng),
        tenon: peg.tenon,
        is_bored_from_high_side: not peg.is_bored_from_high_side,
      }
    }

    outcome = check_pegs(plan, [peg, other])
    if outcome.contains("  Peg ")
        and plan.tenons.any(tenon => plan.fits(peg, tenon) and not plan.holds(peg, tenon)) {
      twins_missed += 1
    }

    outcomes.push(outcome)
  }

  // Each outcome comes up, including sheets on which a peg stops short of a twin tenon.
  expect twins_missed >= 10
  for words in [" deep from ", "break out", "get past", "to end in", "runs into", ": pegs "] {
    expect outcomes.count(outcome => outcome.contains(words)) >= 10
  }
}
