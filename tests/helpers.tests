// Ways to write an expected answer, read a pile and send a report, for tests of any yard.

import /ore/estimate { Estimate }
import /ore/ledger { Account }
import /ore/pad { PileSpec, Point }
import /stockpile { Revision, Yard }

pub fn ore(grams: Int, tested_kg: Int, untested_kg: Int = 0) -> Estimate {
  Estimate { tested_kg, untested_kg, gold_ug: i128(grams) * 1_000_000 }
}

pub const empty = Account {
  tipped: Estimate {},
  moved_in: Estimate {},
  moved_out: Estimate {},
  milled: Estimate {},
  written_off: Estimate {},
  remaining: Estimate {},
}

// Returns a core's loads and weights, from the ground up.
pub fn layers(yard: Yard, pile: Int, at: Point) -> List<(Int, Int)> {
  yard.core(pile, at).map(stratum => (stratum.load, stratum.kg))
}

pub const wide = PileSpec {
  cells_x: 40,
  cells_y: 20,
  cell_mm: 1000,
  kg_per_m3: 1800,
  repose_degrees: 37,
}

// Returns the weight on each cell of a `wide` pile.
pub fn weights(yard: Yard, pile: Int) -> List<Int> {
  var found = List<Int>()
  for cell in 0..800 {
    at = Point { x_mm: cell % 40 * 1000, y_mm: cell / 40 * 1000 }
    found.push(yard.core(pile, at).sum(stratum => stratum.kg))
  }

  found
}

// One with no grade is a withdrawal.
pub data LabReport { load: Int, time: Int, grade: Int? }

pub fn LabReport.send(self, edit yard: Yard) -> List<Revision> {
  if @grade is some(ppb) {
    yard.record_result(@load, @time, ppb)
  } else {
    yard.withdraw_result(@load, @time)
  }
}
