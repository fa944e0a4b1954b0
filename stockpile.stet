// Records the truckloads that are tipped onto ore piles, and the ore that's dug for the mill, moved
// or written off. It estimates the gold in each from the laboratory's results.

part yard/tips, yard/cancellations, yard/digs, yard/moves, yard/write_offs, yard/results
part specs/answers, specs/changes, specs/reports, specs/weights
part proofs/books, proofs/cancellations, proofs/results

import ./ore/column { Layer }
import ./ore/estimate {
  Estimate, Grade, Grades, estimate, estimate_load, gold_ug, max_grade_ppb, new_result_is_seen,
  other_results_are_ignored, regrading_is_exact, same_estimate, tested_kg, untested_kg,
}
import ./ore/ledger { Account, Ledger }
import ./ore/mix { LoadId, Mix }
import ./ore/pad { Pad, PileSpec, Point }
import ./ore/pile { Pile, kg_in }

// The plant chooses these numbers, as it does a load's. Each kind is numbered separately.
pub type PileId = Int
pub type DigId = Int
pub type MoveId = Int
pub type WriteOffId = Int
pub type CancellationId = Int

// This is far more than any truck, and keeps the yard's totals within 64 bits.
export const max_load_kg = 1_000_000_000

// A weighed truckload, and where it was tipped.
pub data Tip { load: LoadId, pile: PileId, at: Point, kg: Int }

// A weight of ore from the top of a pile. It comes from the cell at `at`, and from the cells whose
// centers are within `reach_mm` of that point.
pub data Scoop { pile: PileId, at: Point, reach_mm: Int, kg: Int }

// A scoop that's carried to a point on its own pile or another, and not to the mill.
pub data Move { scoop: Scoop, to_pile: PileId, to: Point }

// A finding that there's no ore above `height_mm`, on the cells that a dig at `at` would reach.
pub data Survey { pile: PileId, at: Point, reach_mm: Int, height_mm: Int }

// How a laboratory result changed what's known of an earlier dig.
pub data Revision { dig: DigId, time: Int, before: Estimate, after: Estimate }

// How a load is divided. What remains covers all piles, and what's removed is milled or written
// off.
pub data Balance {
  tipped_kg: Int,
  remaining_kg: Int,
  removed_kg: Int,
  milled_kg: Int,
  written_off_kg: Int,
}

// The part of a dig or a pile that came from one load. An untested load has no grade.
pub data Origin { load: LoadId, kg: Int, grade_ppb: Grade? }

// A layer of one cell's column, with its heights above the ground.
pub data Stratum { load: LoadId, kg: Int, grade_ppb: Grade?, bottom_mm: F64, top_mm: F64 }

// Why a call was refused. A call that's refused changes nothing. A problem's place here is its
// number in C, so a new one goes last.
pub type Problem =
  | bad_pile_spec
  | bad_weight
  | bad_reach
  | bad_grade
  | off_the_pile
  | unknown_pile
  | unknown_load
  | unknown_dig
  // Each of these three is exactly a report that was accepted before, and is safe to ignore.
  | duplicate_pile
  | duplicate_load
  | duplicate_dig
  // This holds the kilograms that are in reach.
  | not_enough_ore(Int)
  // The load has a result or a withdrawal that was issued later.
  | outdated_result
  // The load has one that was issued at the same time, and says something else.
  | conflicting_result
  // Each of these three has a number that was used for something different, and isn't on record.
  | conflicting_pile
  | conflicting_load
  | conflicting_dig
  // These four are as for a dig.
  | duplicate_move
  | conflicting_move
  | duplicate_write_off
  | conflicting_write_off
  | bad_height
  // These two are as for a dig.
  | duplicate_cancellation
  | conflicting_cancellation
  // Some of the load has been milled or written off, so its tip can't be cancelled.
  | ore_already_removed
  // Nor can it once some has been moved to another pile, even if that has come back.
  | ore_already_moved

// Says what went wrong, for an operator or a log.
export fn Problem.message(self) -> Text {
  match self {
    :bad_pile_spec => "the pile's size, density or angle of repose is out of range"
    :bad_weight => "the weight is out of range"
    :bad_reach => "the reach is negative"
    :bad_grade => "the grade is negative, or richer than pure gold"
    :off_the_pile => "that point is outside the pile's grid"
    :unknown_pile => "there's no such pile"
    :unknown_load => "no such load has been tipped"
    :unknown_dig => "no such dig has been recorded"
    :duplicate_pile => "that pile already exists"
    :duplicate_load => "that load has already been tipped"
    :duplicate_dig => "that dig has already been recorded"
    :not_enough_ore(kg) => "only {kg} kg is in reach"
    :outdated_result => "that load has a later report from the laboratory"
    :conflicting_result => "that load has a different report from the laboratory with the same time"
    :conflicting_pile => "that number was used for a different pile"
    :conflicting_load => "that number was used for a different load"
    :conflicting_dig => "that number was used for a different dig"
    :duplicate_move => "that move has already been recorded"
    :conflicting_move => "that number was used for a different move"
    :duplicate_write_off => "that write-off has already been recorded"
    :conflicting_write_off => "that number was used for a different write-off"
    :bad_height => "the height is negative"
    :duplicate_cancellation => "that cancellation has already been recorded"
    :conflicting_cancellation => "that number was used for a different cancellation"
    :ore_already_removed => "some of that load has already been milled or written off"
    :ore_already_moved => "some of that load has already been moved to another pile"
  }
}

// A dig can hold hundreds of loads. It keeps its estimate so that a result needn't visit them all.
type Dig { time: Int, scoop: Scoop, mix: Mix, estimate: Estimate }

type WriteOff { time: Int, survey: Survey, mix: Mix }

// A plant's piles, and everything that has been tipped on them or dug from them.
pub type Yard {
  piles: Map<PileId, Pile> = Map(),
  ledgers: Map<PileId, Ledger> = Map(),
  tips: Map<LoadId, Tip> = Map(),
  digs: Map<DigId, Dig> = Map(),
  moves: Map<MoveId, Move> = Map(),
  write_offs: Map<WriteOffId, WriteOff> = Map(),
  cancellations: Map<CancellationId, LoadId> = Map(),
  // These are no longer in `tips`. They're kept so that a late repeat isn't taken for a correction,
  // and so that the laboratory can still report on their loads.
  cancelled_tips: Map<LoadId, Set<Tip>> = Map(),
  grades: Grades = Map(),
  // When the laboratory issued each load's latest report. With no grade, that was a withdrawal.
  issued: Map<LoadId, Int> = Map(),
  digs_by_load: Map<LoadId, Set<DigId>> = Map(),
}
  // Every load's kilograms are exactly divided between the piles, the digs and the write-offs.
  claim every id: LoadId {
    tipped_kg(@tips, id)
      == remaining_kg(@piles, id) + milled_kg(@digs, id) + written_off_kg(@write_offs, id)
  }
  // Each pile has a ledger, which accounts for what's in it and agrees with the reports on record.
  claim every id, _ in @ledgers { @piles.has(id) }
  claim every id, pile in @piles { @ledgers.get(id) is some(ledger) and ledger.leaves(pile.mix) }
  claim books_tips(@ledgers, @tips)
  claim books_digs(@ledgers, @digs)
  claim books_write_offs(@ledgers, @write_offs)
  claim every id: LoadId {
    @ledgers.values().sum(ledger => ledger.written_off.kg_of(id)) == written_off_kg(@write_offs, id)
  }
  claim every load, tip in @tips { tip.load == load }
  claim every load, _ in @cancelled_tips { @was_cancelled(load) }
  // Only a load that has been tipped has a report, and only one with a report has a grade.
  claim every load, _ in @issued { @was_ever_tipped(load) }
  claim every load, _ in @grades { @issued.has(load) }
  // Only a tip adds a load, only the laboratory gives it a grade, and no report is forgotten.
  // These three are proved of each method, though the C header says that they aren't. So each call
  // also claims them for itself. `cancel_tip` claims just what it changes.
  claim every method except [record_tip, cancel_tip] { identical(@tips, old @tips) }
  claim every pub method except [record_result, withdraw_result] { @has_same_results(old self) }
  claim every method except [cancel_tip] { @remembers(old self) }
  // Only a move changes what an account has as moved in or out. This too is proved of each method.
  claim every method except [record_move] { @books_same_moves(old self) }
  // Only the digs store an estimate, and theirs are never out of date.
  claim every _, dig in @digs { dig.estimate.describes(dig.mix, @grades) }
  // The index lists just the digs that contain each load, in the order that they were recorded.
  claim every load: LoadId {
    listed(@digs_by_load, load) == digs_with(@digs.entry_list(), load)
  }

export fn Yard.new() -> Yard { Yard {} }

// Adds an empty pile.
export fn Yard.add_pile(edit self, id: PileId, plan: PileSpec) fails Problem {
  claim if fails { identical(self, old self) }
  claim succeeds == (not (old @piles).has(id) and plan.is_within_limits())
  claim (fails :duplicate_pile) == (old self).has_pile(id, plan)
  claim (fails :conflicting_pile) == ((old @piles).has(id) and not (old self).has_pile(id, plan))
  claim if succeeds {
    @piles.get(id) is some(pile) and pile.pad.plan == plan and pile.is_bare()
  }

  claim @only_changes_pile(old self, id) and @remembers(old self)
  claim identical(@tips, old @tips) and identical(@digs, old @digs) and @has_same_results(old self)

  if @piles.get(id) is some(known) {
    fail if known.pad.plan == plan { :duplicate_pile } else { :conflicting_pile }
  }

  pad = Pad.of(plan) else fail :bad_pile_spec
  @piles[id] = Pile(pad)
  @ledgers[id] = Ledger {}
}

// Returns what's known of the ore that's in a pile now.
export fn Yard.pile_estimate(self, id: PileId) -> Estimate fails Problem {
  claim succeeds == @piles.has(id)
  claim if succeeds { result.describes(@piles[id].mix, @grades) }

  pile = @piles.get(id) else fail :unknown_pile
  estimate(pile.mix, @grades)
}

// Returns what's known of all the ore that has come to a pile or left it, by all the results so
// far.
export fn Yard.pile_account(self, id: PileId) -> Account fails Problem {
  claim succeeds == @piles.has(id)
  claim if succeeds { result.describes(@ledgers[id], @piles[id].mix, @grades) }
  claim if succeeds { result.is_balanced() }

  pile = @piles.get(id) else fail :unknown_pile
  @ledgers[id].account(pile.mix, @grades)
}

// Returns where a load's ore is now.
export fn Yard.load_balance(self, load: LoadId) -> Balance fails Problem {
  claim succeeds == @tips.has(load)
  claim if succeeds {
    result.tipped_kg == @tips[load].kg
      and result.remaining_kg == remaining_kg(@piles, load)
      and result.milled_kg == milled_kg(@digs, load)
      and result.written_off_kg == written_off_kg(@write_offs, load)
      and result.removed_kg == result.milled_kg + result.written_off_kg
  }

  tip = @tips.get(load) else fail :unknown_load
  var remaining = 0, written_off = 0
  for _, pile in @piles { remaining += pile.mix.kg_of(load) }
  for _, ledger in @ledgers { written_off += ledger.written_off.kg_of(load) }

  prove remaining == remaining_kg(@piles, load)
  prove written_off == @ledgers.values().sum(ledger => ledger.written_off.kg_of(load))
  removed = tip.kg - remaining
  Balance {
    tipped_kg: tip.kg,
    remaining_kg: remaining,
    removed_kg: removed,
    milled_kg: removed - written_off,
    written_off_kg: written_off,
  }
}

// Returns the loads that a dig took ore from, in order of their numbers.
export fn Yard.dig_origins(self, id: DigId) -> List<Origin> fails Problem {
  claim succeeds == @digs.has(id)
  claim if succeeds { @are_origins(result, @digs[id].mix) }
  claim if succeeds { result.sum(origin => origin.kg) == @digs[id].mix.total_kg() }

  dig = @digs.get(id) else fail :unknown_dig
  @origins(dig.mix)
}

// Returns the loads that have ore in a pile now, in order of their numbers.
export fn Yard.pile_loads(self, id: PileId) -> List<Origin> fails Problem {
  claim succeeds == @piles.has(id)
  claim if succeeds { @are_origins(result, @piles[id].mix) }

  pile = @piles.get(id) else fail :unknown_pile
  @origins(pile.mix)
}

// Returns the layers under a point, from the ground up, as a drill would find them.
export fn Yard.core(self, id: PileId, at: Point) -> List<Stratum> fails Problem {
  claim succeeds == (@piles.get(id) is some(pile) and pile.pad.has(at))
  claim if succeeds {
    every cell, column in @piles[id].columns {
      if @piles[id].pad.covers(cell, at) { @are_strata(result, column.layers, @piles[id].pad) }
    }
  }

  pile = @piles.get(id) else fail :unknown_pile
  if not pile.pad.has(at) { fail :off_the_pile }

  pile.columns[pile.pad.cell_at(at)].layers.map(layer => Stratum {
    load: layer.load,
    kg: layer.top - layer.bottom,
    grade_ppb: @grades.get(layer.load),
    bottom_mm: F64(layer.bottom) / pile.pad.kg_per_mm(),
    top_mm: F64(layer.top) / pile.pad.kg_per_mm(),
  })
}

fn Yard.origins(self, mix: Mix) -> List<Origin> {
  claim @are_origins(result, mix) and result.sum(origin => origin.kg) == mix.total_kg()

  var origins = mix.parts.map((load, kg) => Origin { load, kg, grade_ppb: @grades.get(load) })
  origins.sort_by(origin => origin.load)
  origins
}
