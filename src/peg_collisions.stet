// Finds pegs that run into each other, or into the mortise of a joint that they don't hold.
import ./joints { Joint }
import ./mistakes { Mistake }
import ./pegs { Peg }

// Reports each such pair once.
pub fn clashes(pegs: [Peg], joints: [Joint]) -> List<Mistake> {
  var mistakes = List<Mistake>()
  for later, peg in pegs {
    mistakes.append(mortises_hit(peg, joints))
    mistakes.append(pegs_hit(peg, pegs[..later]))
  }

  mistakes
}

fn mortises_hit(peg: Peg, joints: [Joint]) -> List<Mistake> {
  var mistakes = List<Mistake>()
  for joint in joints {
    if not hits_mortise(peg, joint) { continue }
    mistakes.push(Mistake {
      line: peg.line,
      message: "peg {peg.name} of joint {peg.joint.name} runs into the mortise of joint "
        + "{joint.name} (line {joint.line}) inside {joint.mortised.title()}",
    })
  }

  mistakes
}

fn hits_mortise(peg: Peg, joint: Joint) -> Bool {
  peg.box.touches(joint.mortise.in_half_ticks())
    and peg.joint.mortised.name == joint.mortised.name
    and not peg.holds(joint)
}

fn pegs_hit(peg: Peg, earlier: [Peg]) -> List<Mistake> {
  var mistakes = List<Mistake>()
  for other in earlier {
    if not collide(other, peg) { continue }
    mistakes.push(Mistake {
      line: peg.line,
      message: "pegs {other.name} (line {other.line}) and {peg.name} collide inside "
        + peg.joint.mortised.title(),
    })
  }

  mistakes
}

fn collide(first: Peg, second: Peg) -> Bool {
  first.box.touches(second.box) and first.joint.mortised.name == second.joint.mortised.name
}
