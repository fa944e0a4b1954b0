// The yard that the tests of moves, write-offs, accounts and cancellations start from.

import /ore/estimate { Estimate }
import /ore/pad { PileSpec, Point }
import /stockpile { Move, Scoop, Survey, Tip, Yard }

pub const first_cell = Point { x_mm: 500, y_mm: 500 }
pub const second_cell = Point { x_mm: 1500, y_mm: 500 }
pub const between = Point { x_mm: 1000, y_mm: 500 }

// Pile 1 is one cell, with 6,000 kg of load 7 at 2 g/t under 4,000 kg of load 3, which is untested.
// Pile 2 is two bare cells.
pub fn two_piles() -> Yard {
  plan = PileSpec { cells_x: 1, cells_y: 1, cell_mm: 1000, kg_per_m3: 2000, repose_degrees: 45 }
  var yard = Yard()
  yard.add_pile(1, plan)
  yard.add_pile(2, PileSpec { ..plan, cells_x: 2 })
  yard.record_tip(Tip { load: 7, pile: 1, at: first_cell, kg: 6000 })
  yard.record_tip(Tip { load: 3, pile: 1, at: first_cell, kg: 4000 })
  _ = yard.record_result(7, 1, 2000)
  yard
}

// A move from pile 1 to the middle of pile 2.
pub fn across(kg: Int) -> Move {
  Move { scoop: Scoop { pile: 1, at: first_cell, reach_mm: 0, kg }, to_pile: 2, to: between }
}

// A move from both cells of pile 2 to pile 1.
pub fn back(kg: Int) -> Move {
  Move { scoop: Scoop { pile: 2, at: between, reach_mm: 500, kg }, to_pile: 1, to: first_cell }
}

// A move that puts ore down where it was lifted, on pile 1.
pub fn in_place(kg: Int) -> Move { Move { ..across(kg), to_pile: 1, to: first_cell } }

// The top 5,000 kg of pile 1.
pub const top_half = Estimate { tested_kg: 1000, untested_kg: 4000, gold_ug: 2_000_000 }

// A survey of pile 2's first cell alone, which leaves it 400 kg.
pub const low_spot = Survey { pile: 2, at: first_cell, reach_mm: 0, height_mm: 200 }

// The top half of pile 1 has been moved to pile 2, and 3,000 kg of that was milled at time 5.
pub fn moved_and_dug() -> Yard {
  var yard = two_piles()
  _ = yard.record_move(1, across(5000))
  _ = yard.record_dig(1, 5, Scoop { pile: 2, at: between, reach_mm: 1000, kg: 3000 })
  yard
}
