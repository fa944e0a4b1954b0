// The yard that the tests of moves, write-offs, accounts and cancellations start from.

import /ore/estimate { Estimate }
import /ore/ledger { Account }
import /ore/pad { PileSpec, Point }
import /stockpile { Move, Scoop, Survey, Tip, Yard }

pub const first_cell = Point { x_mm: 500, y_mm: 500 }
pub const second_cell = Point { x_mm: 1500, y_mm: 500 }
pub const between = Point { x_mm: 1000, y_mm: 500 }

// Pile 1 is one cell, with 6,000 kg of load 7 at 2 g/t under 4,000 kg of load 3, which is untested.
// Pile 2 is two bare cells.
pub fn two_piles() -> Yard {
  plan = PileSpec { cells_x: 1, cells_y: 1, cell_mm: 1000, kg_per_m3: 2000, repose_degrees: 45 }
  var yard = Yard()
  yard.add_pile(1, plan)
  yard.add_pile(2, PileSpec { ..plan, cells_x: 2 })
  yard.record_tip(Tip { load: 7, pile: 1, at: first_cell, kg: 6000 })
  yard.record_tip(Tip { load: 3, pile: 1, at: first_cell, kg: 4000 })
  _ = yard.record_result(7, 1, 2000)
  yard
}

// A move from pile 1 to the middle of pile 2.
pub fn across(kg: Int) -> Move {
  Move { scoop: Scoop { pile: 1, at: first_cell, reach_mm: 0, kg }, to_pile: 2, to: between }
}

// The top 5,000 kg of pile 1.
pub const top_half = Estimate { tested_kg: 1000, untested_kg: 4000, gold_ug: 2_000_000 }

// Returns a core's loads and weights, from the ground up.
pub fn layers(yard: Yard, pile: Int, at: Point) -> List<(Int, Int)> {
  yard.core(pile, at).map(stratum => (stratum.load, stratum.kg))
}

pub const wide = PileSpec {
  cells_x: 40,
  cells_y: 20,
  cell_mm: 1000,
  kg_per_m3: 1800,
  repose_degrees: 37,
}

// Returns the weight on each cell of a `wide` pile.
pub fn weights(yard: Yard, pile: Int) -> List<Int> {
  var found = List<Int>()
  for cell in 0..800 {
    at = Point { x_mm: cell % 40 * 1000, y_mm: cell / 40 * 1000 }
    found.push(yard.core(pile, at).sum(stratum => stratum.kg))
  }

  found
}

// A survey of pile 2's first cell alone, which leaves it 400 kg.
pub const low_spot = Survey { pile: 2, at: first_cell, reach_mm: 0, height_mm: 200 }

// The top half of pile 1 has been moved to pile 2, and 3,000 kg of that was milled at time 5.
pub fn moved_and_dug() -> Yard {
  var yard = two_piles()
  _ = yard.record_move(1, across(5000))
  _ = yard.record_dig(1, 5, Scoop { pile: 2, at: between, reach_mm: 1000, kg: 3000 })
  yard
}

pub fn ore(grams: Int, tested_kg: Int, untested_kg: Int = 0) -> Estimate {
  Estimate { tested_kg, untested_kg, gold_ug: i128(grams) * 1_000_000 }
}

pub const empty = Account {
  tipped: Estimate {},
  moved_in: Estimate {},
  moved_out: Estimate {},
  milled: Estimate {},
  written_off: Estimate {},
  remaining: Estimate {},
}
