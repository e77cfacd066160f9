// Finds mortises that run into each other, or into the root of a tenon.
import ./joints { Joint }
import ./lengths { Units }
import ./mistakes { Mistake }
import ./space { Axis, Block, Point, Span, has_cube, is_in, level, share_volume, shared_corner }
import ./timbers { Timber }

// Two joints' positions in a list.
data Pair { earlier: Int, later: Int }

// Some point is in both mortises of one timber, so there's no wood between them there.
spec fn run_together(first: Joint, second: Joint) -> Bool {
  first.mortised.name == second.mortised.name
    and any point: Point { is_in(point, first.mortise) and is_in(point, second.mortise) }
}

// No mortise runs into another, or cuts under a tenon.
pub spec fn are_clear(joints: [Joint]) -> Bool {
  (every later in 0..joints.size {
    every earlier in 0..later { not run_together(joints[earlier], joints[later]) }
  })
    and every standing in joints {
      every cutting in joints { not cuts_under(cutting, standing) }
    }
}

// The mistake names both joints of a collision.
spec fn tells_of_collision(mistake: Mistake, earlier: Joint, later: Joint) -> Bool {
  mistake.line == later.line
    and mistake.message.starts_with(
      "joints {earlier.name} (line {earlier.line}) and {later.name} collide inside "
    )
}

spec fn tells_of_undercut(mistake: Mistake, cutting: Joint, standing: Joint) -> Bool {
  mistake.line == cutting.line
    and mistake.message.starts_with(
      "the mortise of joint {cutting.name} would cut under the tenon of joint {standing.name} "
    )
}

pub spec fn names_every_collision(mistakes: [Mistake], joints: [Joint]) -> Bool {
  every later in 0..joints.size {
    every earlier in 0..later {
      if run_together(joints[earlier], joints[later]) {
        any mistake in mistakes { tells_of_collision(mistake, joints[earlier], joints[later]) }
      }
    }
  }
}

// The mistake is about two joints that really do clash in the way that it says.
pub spec fn is_true_of(mistake: Mistake, joints: [Joint]) -> Bool {
  (any later in 0..joints.size {
    any earlier in 0..later {
      run_together(joints[earlier], joints[later])
        and tells_of_collision(mistake, joints[earlier], joints[later])
    }
  })
    or any standing in joints {
      any cutting in joints {
        cuts_under(cutting, standing) and tells_of_undercut(mistake, cutting, standing)
      }
    }
}

// Reports each pair of mortises that collide, and each mortise that cuts under a tenon.
pub fn clashes(joints: [Joint], units: Units) -> List<Mistake> {
  proved require every standing in joints {
    every cutting in joints { are_same_or_apart(cutting.mortised, standing.tenoned) }
  }

  claim result.is_empty() == are_clear(joints)
  claim names_every_collision(result, joints)
  claim every mistake in result { is_true_of(mistake, joints) }

  collided = find(joints).map(pair => explain(joints[pair.earlier], joints[pair.later], units))
  collided + undercuts(joints)
}

fn collide(first: Joint, second: Joint) -> Bool {
  claim result == run_together(first, second)

  first.mortise.touches(second.mortise) and first.mortised.name == second.mortised.name
}

fn find(joints: [Joint]) -> List<Pair> {
  // No collision is missed, and none is made up.
  claim every later in 0..joints.size {
    every earlier in 0..later {
      if run_together(joints[earlier], joints[later]) { result.has(Pair { earlier, later }) }
    }
  }

  claim every pair in result {
    0 <= pair.earlier < pair.later < joints.size
      and run_together(joints[pair.earlier], joints[pair.later])
  }

  var pairs = List<Pair>()
  for later in 0..joints.size { pairs.append(find_before(joints, later)) }

  pairs
}

fn find_before(joints: [Joint], later: Int) -> List<Pair> {
  require 0 <= later < joints.size
  claim every earlier in 0..later {
    if run_together(joints[earlier], joints[later]) { result.has(Pair { earlier, later }) }
  }

  var pairs = List<Pair>()
  for earlier in 0..later {
    if collide(joints[earlier], joints[later]) { pairs.push(Pair { earlier, later }) }
  }

  pairs
}

// Names both joints, and says how much their mortises share.
fn explain(earlier: Joint, later: Joint, units: Units) -> Mistake {
  claim tells_of_collision(result, earlier, later)

  how = if earlier.mortise.overlaps(later.mortise) {
    amounts = Axis.all.map(axis => {
      shared = earlier.mortise.span(axis).shared_with(later.mortise.span(axis))
      "{units.write(shared)} {axis.title}"
    })

    "overlap by {amounts.join(", ")}"
  } else {
    "meet with no wood between them"
  }

  Mistake {
    line: later.line,
    message: "joints {earlier.name} (line {earlier.line}) and {later.name} collide inside "
      + "{later.mortised.title()}: their mortises {how}",
  }
}

// One joint's mortise opens at a shoulder, and takes away wood that the other's tenon stands on.
spec fn cuts_under(cutting: Joint, standing: Joint) -> Bool {
  cutting.mortised == standing.tenoned
    and level(cutting.mortise, standing.end) == level(standing.tenoned.body, standing.end)
    and every axis: Axis {
      axis == standing.end.axis
        or cutting.mortise.span(axis).low < standing.tenon.span(axis).high
          and standing.tenon.span(axis).low < cutting.mortise.span(axis).high
    }
}

pub spec fn are_same_or_apart(first: Timber, second: Timber) -> Bool {
  first == second or not share_volume(first.body, second.body)
}

// Reports each mortise that cuts under a tenon.
fn undercuts(joints: [Joint]) -> List<Mistake> {
  proved require every standing in joints {
    every cutting in joints { are_same_or_apart(cutting.mortised, standing.tenoned) }
  }

  claim result.is_empty() == every standing in joints {
    every cutting in joints { not cuts_under(cutting, standing) }
  }

  claim every mistake in result {
    any standing in joints {
      any cutting in joints {
        cuts_under(cutting, standing) and tells_of_undercut(mistake, cutting, standing)
      }
    }
  }

  var mistakes = List<Mistake>()
  for standing in joints { mistakes.append(undercuts_of(standing, joints)) }

  mistakes
}

fn undercuts_of(standing: Joint, joints: [Joint]) -> List<Mistake> {
  proved require every cutting in joints { are_same_or_apart(cutting.mortised, standing.tenoned) }
  claim result.is_empty() == every cutting in joints { not cuts_under(cutting, standing) }
  claim every mistake in result {
    any cutting in joints {
      cuts_under(cutting, standing) and tells_of_undercut(mistake, cutting, standing)
    }
  }

  var mistakes = List<Mistake>()
  root = root_of(standing)
  for cutting in joints {
    if not cutting.mortise.overlaps(root) { continue }
    mistakes.push(Mistake {
      line: cutting.line,
      message: "the mortise of joint {cutting.name} would cut under the tenon of joint "
        + "{standing.name} (line {standing.line}) on {standing.tenoned.title()}",
    })
  }

  mistakes
}

// Returns the first tick of wood behind a tenon's shoulder.
fn root_of(standing: Joint) -> Block {
  // Timbers don't overlap, so a mortise that reaches it can only be in the tenon's own timber.
  claim every cutting: Joint {
    if are_same_or_apart(cutting.mortised, standing.tenoned) {
      share_volume(cutting.mortise, result) == cuts_under(cutting, standing)
    }
  }

  root = standing.tenoned.body.place(standing.tenon, standing.end, Span { low: 0, high: 1 })
  prove every corner: Point {
    if has_cube(root, corner) { has_cube(standing.tenoned.body, corner) }
  }

  prove every cutting: Joint {
    if cuts_under(cutting, standing) {
      has_cube(root, shared_corner(cutting.mortise, root))
        and has_cube(cutting.mortise, shared_corner(cutting.mortise, root))
    }
  }

  root
}
