// Works out a timber's stock, which is the piece of wood that it and its tenons are cut from, and
// finds the timbers whose stock is wider than it's long.
import ./joints { Joint }
import ./lengths { Units }
import ./mistakes { Mistake }
import ./space { Block, Side, level, thickness }
import ./timbers { Marks, Timber }

// The stock is the real timber. It's big enough for everything that's cut from it, its faces are
// the timber's own, and each end is at the tip of the longest tenon there, if there is one.
pub spec fn is_stock_of(stock: Block, timber: Timber, joints: [Joint]) -> Bool {
  stock.holds(timber.body)
    and (every joint in joints {
      if joint.tenoned == timber { stock.holds(joint.tenon) }
    })
    and every side: Side {
      level(stock, side) == level(timber.body, side)
        or side.axis == timber.marks.end.axis and any joint in joints {
          joint.tenoned == timber
            and joint.end == side
            and level(stock, side) == level(joint.tenon, side)
        }
    }
}

// The stock's overall length is no less than the width of either reference face.
pub spec fn is_long_enough(stock: Block, marks: Marks) -> Bool {
  thickness(stock, marks.end) >= thickness(stock, marks.face_a)
    and thickness(stock, marks.end) >= thickness(stock, marks.face_b)
}

pub fn stock_for(timber: Timber, tenoned: [Joint]) -> Block {
  proved require every joint in tenoned { joint.tenoned == timber }
  claim is_stock_of(result, timber, tenoned)

  var stock = timber.body
  for done, joint in tenoned {
    invariant is_stock_of(stock, timber, tenoned[..done])

    stock = stock.grown_to_hold(joint.tenon)
  }

  stock
}

spec fn is_too_wide(timber: Timber, joints: [Joint]) -> Bool {
  any stock: Block {
    is_stock_of(stock, timber, joints) and not is_long_enough(stock, timber.marks)
  }
}

pub spec fn are_long_enough(timbers: [Timber], joints: [Joint]) -> Bool {
  every timber in timbers { not is_too_wide(timber, joints) }
}

spec fn tells_of_width(mistake: Mistake, timber: Timber) -> Bool {
  mistake.line == timber.line
    and mistake.message.starts_with("{timber.kind().name} {timber.name} is ")
}

pub spec fn names_every_wide_timber(
  mistakes: [Mistake],
  timbers: [Timber],
  joints: [Joint],
) -> Bool {
  every timber in timbers {
    if is_too_wide(timber, joints) {
      any mistake in mistakes { tells_of_width(mistake, timber) }
    }
  }
}

// The mistake is about a timber that really is wider than it's long.
pub spec fn is_true_of(mistake: Mistake, timbers: [Timber], joints: [Joint]) -> Bool {
  any timber in timbers {
    is_too_wide(timber, joints) and tells_of_width(mistake, timber)
  }
}

// Reports each timber that's wider than it's long, with its tenons.
pub fn wide_timbers(timbers: [Timber], joints: [Joint], units: Units) -> List<Mistake> {
  claim result.is_empty() == are_long_enough(timbers, joints)
  claim names_every_wide_timber(result, timbers, joints)
  claim every mistake in result { is_true_of(mistake, timbers, joints) }

  timbers.filter_map(timber => width_mistake(timber, joints, units))
}

fn width_mistake(timber: Timber, joints: [Joint], units: Units) -> Mistake? {
  claim (result is not none) == is_too_wide(timber, joints)
  claim if result is some(mistake) { tells_of_width(mistake, timber) }

  Marks { end, face_a, face_b } = timber.marks
  width = max(timber.body.span(face_a.axis).size(), timber.body.span(face_b.axis).size())

  // Nearly every timber is long enough without its tenons, which saves a search of the joints.
  if timber.body.span(end.axis).size() >= width { return none }

  stock = stock_for(timber, joints.filter(joint => joint.tenoned == timber))
  length = stock.span(end.axis).size()
  if length >= width { return none }

  Mistake {
    line: timber.line,
    message: "{timber.title()} is {units.write(length)} long but {units.write(width)} wide: "
      + "check its end and size",
  }
}
