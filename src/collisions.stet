// Finds mortises that run into each other, or into the root of a tenon.
import ./joints { Joint }
import ./lengths { Units }
import ./mistakes { Mistake }
import ./space { Axis, Point, Span, is_in }

// Two joints' positions in a list.
pub data Pair { earlier: Int, later: Int }

// Some point is in both mortises of one timber, so there's no wood between them there.
pub spec fn run_together(first: Joint, second: Joint) -> Bool {
  first.mortised.name == second.mortised.name
    and any point: Point { is_in(point, first.mortise) and is_in(point, second.mortise) }
}

fn collide(first: Joint, second: Joint) -> Bool {
  claim result == run_together(first, second)

  first.mortise.touches(second.mortise) and first.mortised.name == second.mortised.name
}

pub fn find(joints: [Joint]) -> List<Pair> {
  // No collision is missed, and none is made up.
  claim every later in 0..joints.size {
    every earlier in 0..later {
      if run_together(joints[earlier], joints[later]) { result.has(Pair { earlier, later }) }
    }
  }

  claim every pair in result {
    0 <= pair.earlier < pair.later < joints.size
      and run_together(joints[pair.earlier], joints[pair.later])
  }

  var pairs = List<Pair>()
  for later in 0..joints.size { pairs.append(find_before(joints, later)) }

  pairs
}

fn find_before(joints: [Joint], later: Int) -> List<Pair> {
  require 0 <= later < joints.size
  claim every earlier in 0..later {
    if run_together(joints[earlier], joints[later]) { result.has(Pair { earlier, later }) }
  }

  var pairs = List<Pair>()
  for earlier in 0..later {
    if collide(joints[earlier], joints[later]) { pairs.push(Pair { earlier, later }) }
  }

  pairs
}

// Names both joints, and says how much their mortises share.
pub fn explain(earlier: Joint, later: Joint, units: Units) -> Mistake {
  how = if earlier.mortise.overlaps(later.mortise) {
    amounts = Axis.all.map(axis => {
      shared = earlier.mortise.span(axis).shared_with(later.mortise.span(axis))
      "{units.write(shared)} {axis.title}"
    })

    "overlap by {amounts.join(", ")}"
  } else {
    "meet with no wood between them"
  }

  Mistake {
    line: later.line,
    message: "joints {earlier.name} (line {earlier.line}) and {later.name} collide inside "
      + "{later.mortised.title()}: their mortises {how}",
  }
}

// Reports each mortise that opens at a shoulder, and takes away wood that a tenon there stands on.
pub fn undercuts(joints: [Joint]) -> List<Mistake> {
  var mistakes = List<Mistake>()
  for standing in joints {
    // This is the first tick of wood behind the shoulder.
    root = standing.tenoned.body.place(standing.tenon, standing.end, Span { low: 0, high: 1 })
    for cutting in joints {
      // Timbers don't overlap, so such a mortise can only be in the tenon's own timber.
      if not cutting.mortise.overlaps(root) { continue }
      mistakes.push(Mistake {
        line: cutting.line,
        message: "the mortise of joint {cutting.name} would cut under the tenon of joint "
          + "{standing.name} (line {standing.line}) on {standing.tenoned.title()}",
      })
    }
  }

  mistakes
}
