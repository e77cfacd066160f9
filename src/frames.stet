// Puts a description's timbers, joints and pegs together, and checks them against each other.
part soundness

import ./collisions
import ./description { Description }
import ./joints { Joint, JointRequest }
import ./lengths { Units }
import ./mistakes { Mistake, Rejected, reject_if_any }
import ./peg_collisions
import ./pegs { Peg, PegRequest }
import ./space { share_volume }
import ./stocks
import ./timbers { Timber }

// A frame that has passed every check.
pub type Frame {
  pub readonly units: Units,
  pub readonly timbers: List<Timber>,
  pub readonly joints: List<Joint>,
  pub readonly pegs: List<Peg>,
}
  // Everything has its own name, and refers only to things in the frame.
  claim are_distinct(@timbers.map(timber => timber.name))
  claim are_distinct(@joints.map(joint => joint.name))
  claim are_distinct(@pegs.map(peg => peg.name))
  claim every joint in @joints { @timbers.has(joint.tenoned) and @timbers.has(joint.mortised) }
  claim every peg in @pegs { @joints.has(peg.joint) }

  // No timbers overlap, and none is wider than it's long.
  claim are_apart(@timbers)
  claim stocks.are_long_enough(@timbers, @joints)

  // There's wood between any two mortises in a timber, and every tenon stands on solid wood.
  claim collisions.are_clear(@joints)

  // There's wood between a peg and any other, or any mortise that it doesn't hold.
  claim peg_collisions.are_clear(@pegs, @joints)

// Fails with Rejected. Each round of checks has to pass before the next begins, so that one slip
// isn't reported again as everything that follows from it.
pub fn assemble(description: Description) -> Frame {
  // The frame has all that was described, and nothing else.
  claim if succeeds {
    result.units == description.units
      and result.timbers == description.timbers
      and fits_together(description, result.joints, result.pegs)
  }

  // Every sound frame is accepted.
  claim every fitted: List<Joint> {
    every placed: List<Peg> {
      if fits_together(description, fitted, placed)
          and can_be_cut(description.timbers, fitted, placed) {
        succeeds
      }
    }
  }

  // Once the joints and pegs fit, a frame that can't be cut is rejected with the true reasons.
  claim every fitted: List<Joint> {
    every placed: List<Peg> {
      if fits_together(description, fitted, placed)
          and not can_be_cut(description.timbers, fitted, placed) {
        fails Rejected(rejected)
          and tell_of_bad_cuts(rejected.mistakes, description.timbers, fitted, placed)
      }
    }
  }

  // A rejection gives a reason. If they don't fit, it blames only lines that are at fault.
  claim if fails Rejected(rejected) {
    not rejected.mistakes.is_empty()
      and ((every mistake in rejected.mistakes { is_at_fault(mistake.line, description) })
        or any fitted: List<Joint> {
          any placed: List<Peg> { fits_together(description, fitted, placed) }
        })
  }

  Description { units, timbers, joints: joint_requests, pegs: peg_requests } = description
  reject_if_any(
    repeated_names("timber", timbers.map(timber => (timber.name, timber.line)))
      + repeated_names("joint", joint_requests.map(request => (request.name, request.line)))
      + repeated_names("peg", peg_requests.map(request => (request.name, request.line)))
  )

  (fitted, misfits) = fit_joints(description)
  (placed, misplaced) = place_pegs(description, fitted)
  reject_if_any(misfits + misplaced)
  check_cuts(timbers, fitted, placed, units)
  Frame { units, timbers, joints: fitted, pegs: placed }
}

// Returns the joints that can be made. The mistakes are for the rest, and for timbers that overlap.
fn fit_joints(description: Description) -> (List<Joint>, List<Mistake>) {
  proved require are_distinct(description.timbers.map(timber => timber.name))
  proved require are_distinct(description.joints.map(request => request.name))
  claim if result.1.is_empty() { joints_fit(description, result.0) }
  claim every wanted: List<Joint> {
    if joints_fit(description, wanted) { result.1.is_empty() and result.0 == wanted }
  }

  claim every joint in result.0 { is_described(joint, description) }
  claim every mistake in result.1 { is_at_fault(mistake.line, description) }

  Description { units, timbers, joints: joint_requests, .. } = description
  var mistakes = overlapping_timbers(timbers), fitted = List<Joint>()
  for done, request in joint_requests {
    invariant if mistakes.is_empty() {
      are_apart(timbers)
        and fitted.size == done
        and every index, joint in fitted { is_made_for(joint, joint_requests[index], timbers) }
    }

    invariant every wanted: List<Joint> {
      if joints_fit(description, wanted) { mistakes.is_empty() and fitted == wanted[..done] }
    }

    fitted.push(fit_joint(request, timbers, units)) catch mistake { mistakes.push(mistake) }
  }

  (fitted, mistakes)
}

// Returns the pegs that can go in these joints, and the mistakes of those that are to blame.
fn place_pegs(description: Description, fitted: [Joint]) -> (List<Peg>, List<Mistake>) {
  proved require are_distinct(description.pegs.map(request => request.name))
  proved require every joint in fitted { is_described(joint, description) }
  claim if joints_fit(description, fitted) and result.1.is_empty() {
    pegs_fit(description.pegs, fitted, result.0)
  }

  claim every wanted: List<Peg> {
    if fits_together(description, fitted, wanted) { result.1.is_empty() and result.0 == wanted }
  }

  claim every mistake in result.1 { is_at_fault(mistake.line, description) }

  var placed = List<Peg>(), mistakes = List<Mistake>()
  for done, request in description.pegs {
    invariant if joints_fit(description, fitted) and mistakes.is_empty() {
      placed.size == done and every index, peg in placed {
        pegs.follows(peg, description.pegs[index]) and fitted.has(peg.joint)
      }
    }

    invariant every wanted: List<Peg> {
      if fits_together(description, fitted, wanted) {
        mistakes.is_empty() and placed == wanted[..done]
      }
    }

    if fitted.first_where(joint => joint.name == request.joint) is some(joint) {
      placed.push(pegs.place(request, joint)) catch mistake { mistakes.push(mistake) }
    } else if not description.joints.any(joint => joint.name == request.joint) {
      // A joint that exists but can't be made has its own mistake.
      mistakes.push(request.mistake("there's no joint named {request.joint}"))
    }
  }

  (placed, mistakes)
}

// Fails with Rejected if cuts or pegs clash, or a timber is wider than it's long.
fn check_cuts(timbers: [Timber], fitted: [Joint], placed: [Peg], units: Units) {
  proved require are_apart(timbers)
  proved require every joint in fitted {
    timbers.has(joint.tenoned) and timbers.has(joint.mortised)
  }

  claim succeeds == can_be_cut(timbers, fitted, placed)
  claim if fails Rejected(rejected) {
    not rejected.mistakes.is_empty()
      and tell_of_bad_cuts(rejected.mistakes, timbers, fitted, placed)
  }

  var mistakes = collisions.clashes(fitted, units)
  mistakes.append(peg_collisions.clashes(placed, fitted))
  prove peg_collisions.names_every_collision(mistakes, placed, fitted)
  mistakes.append(stocks.wide_timbers(timbers, fitted, units))

  // Sorting the mistakes loses none of the pegs' collisions.
  prove every sorted: List<Mistake> {
    if every mistake in mistakes { sorted.has(mistake) } {
      peg_collisions.names_every_collision(sorted, placed, fitted)
    }
  }

  reject_if_any(mistakes)
}

// `named` has each name with its line.
fn repeated_names(noun: Str, named: [(Text, Int)]) -> List<Mistake> {
  claim result.is_empty() == are_distinct(named.map(((name, _)) => name))
  claim every mistake in result { repeats_name(mistake.line, named) }

  var first_lines = Map<Text, Int>(), mistakes = List<Mistake>()
  for done, (name, line) in named {
    invariant every seen: Text {
      first_lines.has(seen) == any at in 0..done { named[at].0 == seen }
    }

    if first_lines.get(name) is some(first_line) {
      mistakes.push(Mistake {
        line,
        message: "there's already a {noun} named {name}, on line {first_line}",
      })
    } else {
      first_lines[name] = line
    }
  }

  mistakes
}

// Reports each timber that runs into an earlier one.
fn overlapping_timbers(timbers: [Timber]) -> List<Mistake> {
  claim result.is_empty() == are_apart(timbers)
  claim every mistake in result { overlaps_earlier(mistake.line, timbers) }

  var mistakes = List<Mistake>()
  for index, timber in timbers {
    other =
      timbers[..index].first_where(earlier => earlier.body.overlaps(timber.body)) else continue
    mistakes.push(Mistake {
      line: timber.line,
      message: "{timber.title()} overlaps {other.title()} (line {other.line}); "
        + "sizes are from shoulder to shoulder, without tenons",
    })
  }

  mistakes
}

fn fit_joint(request: JointRequest, timbers: [Timber], units: Units) -> Joint {
  proved require are_distinct(timbers.map(timber => timber.name))
  claim if succeeds { is_made_for(result, request, timbers) }
  claim every joint: Joint {
    if is_made_for(joint, request, timbers) { succeeds and result == joint }
  }

  claim if fails Mistake(mistake) { mistake.line == request.line }

  if request.tenoned == request.mortised {
    fail request.mistake("a timber can't be joined to itself")
  }

  tenoned = find_timber(request, request.tenoned, timbers)
  mortised = find_timber(request, request.mortised, timbers)
  joints.fit(request, tenoned, mortised, units)
}

fn find_timber(request: JointRequest, name: Str, timbers: [Timber]) -> Timber {
  proved require are_distinct(timbers.map(timber => timber.name))
  claim if succeeds { timbers.has(result) and result.name == name }
  claim every timber in timbers {
    if timber.name == name { succeeds and result == timber }
  }

  timbers.first_where(timber => timber.name == name)
    else fail request.mistake("there's no timber named {name}")
}
