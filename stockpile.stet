// Records the truckloads that are tipped onto ore piles, and the ore that's dug for the mill, moved
// or written off. It estimates the gold in each from the laboratory's results.

// The calls, each with its claims and its helpers.
part yard/piles, yard/tips, yard/cancellations, yard/digs, yard/moves, yard/write_offs
part yard/results, yard/accounts, yard/origins, yard/problems

// The terms that the claims use. They're kept apart from the code that they check.
part specs/answers, specs/changes, specs/reports, specs/weights

// The laws that follow from the claims, and the lemmas that the proofs need.
part proofs/books, proofs/cancellations, proofs/results

import ./ore/column { Layer }
import ./ore/estimate {
  Estimate, Grade, Grades, estimate, estimate_load, gold_ug, max_grade_ppb, new_result_is_seen,
  other_results_are_ignored, regrading_is_exact, same_estimate, tested_kg, untested_kg,
}
import ./ore/ledger { Account, Ledger }
import ./ore/mix { LoadId, Mix }
import ./ore/pad { Pad, PileSpec, Point }
import ./ore/pile { Pile, kg_in }

// The plant chooses these numbers, as it does a load's. Each kind is numbered separately.
pub type PileId = Int
pub type DigId = Int
pub type MoveId = Int
pub type WriteOffId = Int
pub type CancellationId = Int

// This is far more than any truck, and keeps the yard's totals within 64 bits.
export const max_load_kg = 1_000_000_000

// A weighed truckload, and where it was tipped.
pub data Tip { load: LoadId, pile: PileId, at: Point, kg: Int }

// A weight of ore from the top of a pile. It comes from the cell at `at`, and from the cells whose
// centers are within `reach_mm` of that point.
pub data Scoop { pile: PileId, at: Point, reach_mm: Int, kg: Int }

// A scoop that's carried to a point on its own pile or another, and not to the mill.
pub data Move { scoop: Scoop, to_pile: PileId, to: Point }

// A finding that there's no ore above `height_mm`, on the cells that a dig at `at` would reach.
pub data Survey { pile: PileId, at: Point, reach_mm: Int, height_mm: Int }

// How a laboratory result changed what's known of an earlier dig.
pub data Revision { dig: DigId, time: Int, before: Estimate, after: Estimate }

// How a load is divided. What remains covers all piles, and what's removed is milled or written
// off.
pub data Balance {
  tipped_kg: Int,
  remaining_kg: Int,
  removed_kg: Int,
  milled_kg: Int,
  written_off_kg: Int,
}

// The part of a dig or a pile that came from one load. An untested load has no grade.
pub data Origin { load: LoadId, kg: Int, grade_ppb: Grade? }

// A layer of one cell's column, with its heights above the ground.
pub data Stratum { load: LoadId, kg: Int, grade_ppb: Grade?, bottom_mm: F64, top_mm: F64 }

// A dig can hold hundreds of loads. It keeps its estimate so that a result needn't visit them all.
type Dig { time: Int, scoop: Scoop, mix: Mix, estimate: Estimate }

type WriteOff { time: Int, survey: Survey, mix: Mix }

// A plant's piles, and everything that has been tipped on them or dug from them.
pub type Yard {
  piles: Map<PileId, Pile> = Map(),
  ledgers: Map<PileId, Ledger> = Map(),
  tips: Map<LoadId, Tip> = Map(),
  digs: Map<DigId, Dig> = Map(),
  moves: Map<MoveId, Move> = Map(),
  write_offs: Map<WriteOffId, WriteOff> = Map(),
  cancellations: Map<CancellationId, LoadId> = Map(),
  // These are no longer in `tips`. They're kept so that a late repeat isn't taken for a correction,
  // and so that the laboratory can still report on their loads.
  cancelled_tips: Map<LoadId, Set<Tip>> = Map(),
  grades: Grades = Map(),
  // When the laboratory issued each load's latest report. With no grade, that was a withdrawal.
  issued: Map<LoadId, Int> = Map(),
  digs_by_load: Map<LoadId, Set<DigId>> = Map(),
}
  // Every load's kilograms are exactly divided between the piles, the digs and the write-offs.
  claim every id: LoadId {
    tipped_kg(@tips, id)
      == remaining_kg(@piles, id) + milled_kg(@digs, id) + written_off_kg(@write_offs, id)
  }
  // Each pile has a ledger, which accounts for what's in it and agrees with the reports on record.
  claim every id, _ in @ledgers { @piles.has(id) }
  claim every id, pile in @piles { @ledgers.get(id) is some(ledger) and ledger.leaves(pile.mix) }
  claim ledgers_match_tips(@ledgers, @tips)
  claim ledgers_match_digs(@ledgers, @digs)
  claim ledgers_match_write_offs(@ledgers, @write_offs)
  claim every id: LoadId {
    @ledgers.values().sum(ledger => ledger.written_off.kg_of(id)) == written_off_kg(@write_offs, id)
  }
  claim every load, tip in @tips { tip.load == load }
  claim every load, _ in @cancelled_tips { @has_cancellation_for(load) }
  // Only a load that has been tipped has a report, and only one with a report has a grade.
  claim every load, _ in @issued { @was_ever_tipped(load) }
  claim every load, _ in @grades { @issued.has(load) }
  // Only a tip adds a load, only the laboratory gives it a grade, and no report is forgotten.
  // These three are proved of each method, though the C header says that they aren't. So each call
  // also claims them for itself. `cancel_tip` claims just what it changes.
  claim every method except [record_tip, cancel_tip] { identical(@tips, old @tips) }
  claim every pub method except [record_result, withdraw_result] { @has_same_results(old self) }
  claim every method except [cancel_tip] { @remembers(old self) }
  // Only a move changes what an account has as moved in or out. This too is proved of each method.
  claim every method except [record_move] { @has_same_moved_totals(old self) }
  // Only the digs store an estimate, and theirs are never out of date.
  claim every _, dig in @digs { dig.estimate.describes(dig.mix, @grades) }
  // The index lists just the digs that contain each load, in the order that they were recorded.
  claim every load: LoadId {
    listed(@digs_by_load, load) == digs_with(@digs.entry_list(), load)
  }

export fn Yard.new() -> Yard { Yard {} }
