// What makes a frame sound, and which lines are to blame if it isn't. This is only for claims.
part of frames

spec fn are_distinct(names: [Text]) -> Bool {
  every later in 0..names.size {
    every earlier in 0..later { names[earlier] != names[later] }
  }
}

spec fn are_apart(timbers: [Timber]) -> Bool {
  every later in 0..timbers.size {
    every earlier in 0..later { not share_volume(timbers[earlier].body, timbers[later].body) }
  }
}

// These are the joints and pegs that were described. All that can still be wrong is that they
// clash, or that a timber is wider than it's long.
pub spec fn fits_together(description: Description, fitted: [Joint], placed: [Peg]) -> Bool {
  joints_fit(description, fitted) and pegs_fit(description.pegs, fitted, placed)
}

// These are the joints that were described, between timbers that have their own names and places.
spec fn joints_fit(description: Description, fitted: [Joint]) -> Bool {
  are_distinct(description.timbers.map(timber => timber.name))
    and are_distinct(description.joints.map(request => request.name))
    and are_apart(description.timbers)
    and fitted.size == description.joints.size
    and every index, joint in fitted {
      is_made_for(joint, description.joints[index], description.timbers)
    }
}

spec fn pegs_fit(peg_requests: [PegRequest], fitted: [Joint], placed: [Peg]) -> Bool {
  are_distinct(peg_requests.map(request => request.name))
    and placed.size == peg_requests.size
    and every index, peg in placed {
      pegs.follows(peg, peg_requests[index]) and fitted.has(peg.joint)
    }
}

// No cuts or pegs clash, and no timber is wider than it's long.
spec fn can_be_cut(timbers: [Timber], fitted: [Joint], placed: [Peg]) -> Bool {
  collisions.are_clear(fitted)
    and peg_collisions.are_clear(placed, fitted)
    and stocks.are_long_enough(timbers, fitted)
}

// Every collision and every timber that's too wide is named, and nothing is reported that isn't so.
spec fn tell_of_bad_cuts(
  mistakes: [Mistake],
  timbers: [Timber],
  fitted: [Joint],
  placed: [Peg],
) -> Bool {
  collisions.names_every_collision(mistakes, fitted)
    and peg_collisions.names_every_collision(mistakes, placed, fitted)
    and stocks.names_every_wide_timber(mistakes, timbers, fitted)
    and every mistake in mistakes {
      collisions.is_true_of(mistake, fitted)
        or peg_collisions.is_true_of(mistake, placed, fitted)
        or stocks.is_true_of(mistake, timbers, fitted)
    }
}

spec fn is_made_for(joint: Joint, request: JointRequest, timbers: [Timber]) -> Bool {
  joints.follows(joint, request) and timbers.has(joint.tenoned) and timbers.has(joint.mortised)
}

// The line repeats a name, or has a timber that overlaps an earlier one, a joint that can't be
// made, or a peg that can't be placed.
pub spec fn is_at_fault(line: Int, description: Description) -> Bool {
  Description { timbers, joints: joint_requests, pegs: peg_requests, .. } = description
  repeats_name(line, timbers.map(timber => (timber.name, timber.line)))
    or repeats_name(line, joint_requests.map(request => (request.name, request.line)))
    or repeats_name(line, peg_requests.map(request => (request.name, request.line)))
    or overlaps_earlier(line, timbers)
    or (any request in peg_requests { request.line == line and is_misplaced(request, description) })
    or any request in joint_requests {
      request.line == line and every joint: Joint { not is_made_for(joint, request, timbers) }
    }
}

// The peg's joint doesn't exist, or else that joint can be made and the peg can't go in it.
spec fn is_misplaced(request: PegRequest, description: Description) -> Bool {
  (every named in description.joints { named.name != request.joint }) or any joint: Joint {
    joint.name == request.joint
      and is_described(joint, description)
      and every peg: Peg { not (pegs.follows(peg, request) and peg.joint == joint) }
  }
}

spec fn is_described(joint: Joint, description: Description) -> Bool {
  any request in description.joints { is_made_for(joint, request, description.timbers) }
}

spec fn repeats_name(line: Int, named: [(Text, Int)]) -> Bool {
  any later in 0..named.size {
    named[later].1 == line and any earlier in 0..later { named[earlier].0 == named[later].0 }
  }
}

spec fn overlaps_earlier(line: Int, timbers: [Timber]) -> Bool {
  any later in 0..timbers.size {
    timbers[later].line == line
      and any earlier in 0..later { share_volume(timbers[earlier].body, timbers[later].body) }
  }
}
