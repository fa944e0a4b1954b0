// The plant sends a report again whenever it isn't sure that it arrived. These test that a repeat
// is told from a report that's different or outdated.

import /ore/estimate { Estimate }
import /ore/pad { PileSpec, Point }
import /stockpile { Scoop, Tip, Yard }

const plan = PileSpec {
  cells_x: 40,
  cells_y: 20,
  cell_mm: 1000,
  kg_per_m3: 1800,
  repose_degrees: 37,
}

const middle = Point { x_mm: 10_000, y_mm: 10_000 }
const first_tip = Tip { load: 1, pile: 1, at: middle, kg: 90_000 }
const first_scoop = Scoop { pile: 1, at: middle, reach_mm: 2000, kg: 18_000 }

fn dug_yard() -> Yard {
  var yard = Yard()
  yard.add_pile(1, plan)
  yard.record_tip(first_tip)
  _ = yard.record_dig(1, 5, first_scoop)
  yard
}

test "an old result that's sent again doesn't undo its correction" {
  var yard = dug_yard()
  expect yard.record_result(1, 10, 4200).map(revision => revision.after.gold_grams()) == [75.6]
  expect yard.record_result(1, 20, 2100).map(revision => revision.after.gold_grams()) == [37.8]
  _ = yard.record_result(1, 10, 4200) catch _ {}
  expect yard.mill_feed(0, 10).gold_grams() == 37.8
  expect yard.pile_estimate(1) == Estimate { tested_kg: 72_000, gold_ug: 151_200_000 }
}
