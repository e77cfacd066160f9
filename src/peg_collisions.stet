// Finds pegs that run into each other, or into the mortise of a joint that they don't hold.
import ./joints { Joint }
import ./mistakes { Mistake }
import ./pegs { Peg, is_held_by }
import ./space { Axis, Block, Point, is_in }

// Some point of one timber is in both pegs' boxes, or else their holes through one tenon meet.
spec fn run_together(first: Peg, second: Peg, joints: [Joint]) -> Bool {
  first.joint.mortised.name == second.joint.mortised.name
    and (share_point(first.box, second.box)
      or are_in_line(first, second)
        and any joint in joints { is_held_by(joint, first) and is_held_by(joint, second) })
}

spec fn share_point(first: Block, second: Block) -> Bool {
  any point: Point { is_in(point, first) and is_in(point, second) }
}

// Looking along the first peg, their boxes overlap or touch.
spec fn are_in_line(first: Peg, second: Peg) -> Bool {
  every axis: Axis {
    axis == first.axis
      or first.box.span(axis).low <= second.box.span(axis).high
        and second.box.span(axis).low <= first.box.span(axis).high
  }
}

// The peg's box overlaps or touches a mortise in its timber, and the peg doesn't hold that joint.
spec fn runs_into(peg: Peg, joint: Joint) -> Bool {
  peg.joint.mortised.name == joint.mortised.name
    and not is_held_by(joint, peg)
    and every axis: Axis {
      peg.box.span(axis).low <= 2 * joint.mortise.span(axis).high
        and 2 * joint.mortise.span(axis).low <= peg.box.span(axis).high
    }
}

pub spec fn are_clear(pegs: [Peg], joints: [Joint]) -> Bool {
  every later, peg in pegs {
    (every joint in joints { not runs_into(peg, joint) })
      and every earlier in 0..later { not run_together(pegs[earlier], peg, joints) }
  }
}

spec fn tells_of_mortise(mistake: Mistake, peg: Peg, joint: Joint) -> Bool {
  mistake.line == peg.line
    and mistake.message.starts_with(
      "peg {peg.name} of joint {peg.joint.name} runs into the mortise of joint {joint.name} "
    )
}

spec fn tells_of_pegs(mistake: Mistake, earlier: Peg, later: Peg) -> Bool {
  mistake.line == later.line
    and mistake.message.starts_with(
      "pegs {earlier.name} (line {earlier.line}) and {later.name} collide inside "
    )
}

pub spec fn names_every_collision(mistakes: [Mistake], pegs: [Peg], joints: [Joint]) -> Bool {
  every later, peg in pegs {
    names_mortises_hit(mistakes, peg, joints)
      and names_pegs_hit(mistakes, peg, pegs[..later], joints)
  }
}

spec fn names_mortises_hit(mistakes: [Mistake], peg: Peg, joints: [Joint]) -> Bool {
  every joint in joints {
    if runs_into(peg, joint) {
      any mistake in mistakes { tells_of_mortise(mistake, peg, joint) }
    }
  }
}

spec fn names_pegs_hit(mistakes: [Mistake], peg: Peg, earlier: [Peg], joints: [Joint]) -> Bool {
  every other in earlier {
    if run_together(other, peg, joints) {
      any mistake in mistakes { tells_of_pegs(mistake, other, peg) }
    }
  }
}

// The mistake is about a peg that really does run into what it says.
pub spec fn is_true_of(mistake: Mistake, pegs: [Peg], joints: [Joint]) -> Bool {
  any later, peg in pegs {
    (any joint in joints {
      runs_into(peg, joint) and tells_of_mortise(mistake, peg, joint)
    })
      or any other in pegs[..later] {
        run_together(other, peg, joints) and tells_of_pegs(mistake, other, peg)
      }
  }
}

// Reports each pair that collides, on the line of its peg, or of the later one.
pub fn clashes(pegs: [Peg], joints: [Joint]) -> List<Mistake> {
  claim result.is_empty() == are_clear(pegs, joints)
  claim names_every_collision(result, pegs, joints)
  claim every mistake in result { is_true_of(mistake, pegs, joints) }

  var mistakes = List<Mistake>()
  for later, peg in pegs {
    mistakes.append(mortises_hit(peg, joints))
    mistakes.append(pegs_hit(peg, pegs[..later], joints))
  }

  mistakes
}

fn mortises_hit(peg: Peg, joints: [Joint]) -> List<Mistake> {
  claim names_mortises_hit(result, peg, joints)
  claim every mistake in result {
    any joint in joints {
      runs_into(peg, joint) and tells_of_mortise(mistake, peg, joint)
    }
  }

  var mistakes = List<Mistake>()
  for joint in joints {
    if not hits_mortise(peg, joint) { continue }
    mistakes.push(Mistake {
      line: peg.line,
      message: "peg {peg.name} of joint {peg.joint.name} runs into the mortise of joint "
        + "{joint.name} (line {joint.line}) inside {joint.mortised.title()}",
    })
  }

  mistakes
}

fn hits_mortise(peg: Peg, joint: Joint) -> Bool {
  claim result == runs_into(peg, joint)

  peg.box.touches(joint.mortise.in_half_ticks())
    and peg.joint.mortised.name == joint.mortised.name
    and not peg.holds(joint)
}

// Only the claims use `joints`. They also count pegs whose holes meet in a tenon that both hold,
// and `collide` shows why the code needn't look for those. Claiming this for every list of joints
// instead makes the proof of `clashes` slow and unsteady.
fn pegs_hit(peg: Peg, earlier: [Peg], joints: [Joint]) -> List<Mistake> {
  claim names_pegs_hit(result, peg, earlier, joints)
  claim every mistake in result {
    any other in earlier {
      run_together(other, peg, joints) and tells_of_pegs(mistake, other, peg)
    }
  }

  var mistakes = List<Mistake>()
  for other in earlier {
    if not collide(other, peg) { continue }
    mistakes.push(Mistake {
      line: peg.line,
      message: "pegs {other.name} (line {other.line}) and {peg.name} collide inside "
        + peg.joint.mortised.title(),
    })
  }

  mistakes
}

// Pegs that hold one tenon both pass right through it, so if their holes there meet, so do they.
fn collide(first: Peg, second: Peg) -> Bool {
  claim every joints: List<Joint> { result == run_together(first, second, joints) }

  first.box.touches(second.box) and first.joint.mortised.name == second.joint.mortised.name
}
