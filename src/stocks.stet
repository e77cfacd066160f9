// Works out a timber's stock, which is the piece of wood that it and its tenons are cut from.
import ./joints { Joint }
import ./space { Block, Side, level, thickness }
import ./timbers { Marks, Timber }

// The stock is the real timber. It's big enough for everything that's cut from it, its faces are
// the timber's own, and each end is at the tip of the longest tenon there, if there is one.
pub spec fn is_stock_of(stock: Block, timber: Timber, joints: [Joint]) -> Bool {
  stock.holds(timber.body)
    and (every joint in joints {
      if joint.tenoned == timber { stock.holds(joint.tenon) }
    })
    and every side: Side {
      level(stock, side) == level(timber.body, side)
        or side.axis == timber.marks.end.axis and any joint in joints {
          joint.tenoned == timber
            and joint.end == side
            and level(stock, side) == level(joint.tenon, side)
        }
    }
}

// The stock's overall length is no less than the width of either reference face.
pub spec fn is_long_enough(stock: Block, marks: Marks) -> Bool {
  thickness(stock, marks.end) >= thickness(stock, marks.face_a)
    and thickness(stock, marks.end) >= thickness(stock, marks.face_b)
}

pub fn stock_for(timber: Timber, tenoned: [Joint]) -> Block {
  proved require every joint in tenoned { joint.tenoned == timber }
  claim is_stock_of(result, timber, tenoned)

  var stock = timber.body
  for done, joint in tenoned {
    invariant is_stock_of(stock, timber, tenoned[..done])

    stock = stock.grown_to_hold(joint.tenon)
  }

  stock
}
