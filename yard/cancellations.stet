// Tips that were entered by mistake.

part of stockpile

// Takes a tip that was entered by mistake out of its pile and account, and returns what was known
// of its ore. The ore above it sinks within its own cell. The load's number is then free for the
// corrected tip.
//
// It's too late once any of the load has been milled, written off or moved to another pile, since
// none of those is ever rewritten.
export fn Yard.cancel_tip(edit self, id: CancellationId, load: LoadId) -> Estimate fails Problem {
  spec is_new = not (old @cancellations).has(id)
  spec is_tipped = (old @tips).has(load)
  spec is_whole = milled_kg(old @digs, load) == 0 and written_off_kg(old @write_offs, load) == 0
  spec is_moved = any _, ledger in old @ledgers {
    ledger.moved_in.kg_of(load) > 0 or ledger.moved_out.kg_of(load) > 0
  }

  claim if fails { identical(self, old self) }
  claim succeeds == (is_new and is_tipped and is_whole and not is_moved)
  claim (fails :duplicate_cancellation) == ((old @cancellations).get(id) == load)
  claim (fails :conflicting_cancellation) == (not is_new and (old @cancellations).get(id) != load)
  claim (fails :unknown_load) == (is_new and not is_tipped)
  claim (fails :ore_already_removed) == (is_new and is_tipped and not is_whole)
  claim (fails :ore_already_moved) == (is_new and is_tipped and is_whole and is_moved)
  claim if succeeds {
    kg = (old @tips)[load].kg
    if @grades.get(load) is some(grade) {
      result.tested_kg == kg and result.untested_kg == 0 and result.gold_ug == kg * grade
    } else {
      result == Estimate { untested_kg: kg }
    }
  }

  // None of the load is left, and all other ore keeps its cell, its order and its grade.
  claim if succeeds { remaining_kg(@piles, load) == 0 }
  claim if succeeds { piles_are_rid_of(@piles, old @piles, load) }
  claim if succeeds { ledgers_are_rid_of(@ledgers, old @ledgers, load) }
  claim @has_same_results(old self)

  // No report is forgotten, not even the tip's.
  claim if succeeds {
    every other: LoadId {
      @tips.get(other) == if other == load { none } else { (old @tips).get(other) }
    }
  }

  claim if succeeds {
    every report: Tip {
      @is_cancelled_tip(report)
        == ((old self).is_cancelled_tip(report) or report == (old @tips)[load])
    }
  }

  claim if succeeds {
    @cancellations.get(id) == load and every other: CancellationId {
      other == id or @cancellations.get(other) == (old @cancellations).get(other)
    }
  }

  claim identical(@digs, old @digs) and identical(@write_offs, old @write_offs)
  claim identical(@moves, old @moves) and @has_same_moved_totals(old self)

  if @cancellations.get(id) is some(known) {
    fail if known == load { :duplicate_cancellation } else { :conflicting_cancellation }
  }

  tip = @tips.get(load) else fail :unknown_load
  prove milled_kg(@digs, load) >= 0 and written_off_kg(@write_offs, load) >= 0
  if @load_balance(load).removed_kg > 0 { fail :ore_already_removed }
  if @ledgers.any((_, ledger) => ledger.has_moved(load)) { fail :ore_already_moved }

  remove_from_piles(edit @piles, load)
  @ledgers[tip.pile].tipped.remove_load(load)
  prove every key, pile in @piles {
    @ledgers.get(key) is some(ledger) and ledger.leaves(pile.mix)
  } by {
    prove (old @piles).has(key)
    account_balances_without(old self, load, key, pile, @ledgers[key])
  }

  @tips.swap_remove(load)
  @cancelled_tips.get_or_insert(load, Set()).add(tip)
  @cancellations[id] = load
  estimate_load(tip.kg, @grades.get(load))
}

fn remove_from_piles(edit piles: Map<PileId, Pile>, load: LoadId) {
  claim piles_are_rid_of(piles, old piles, load)
  claim every id: LoadId {
    remaining_kg(piles, id) == if id == load { 0 } else { remaining_kg(old piles, id) }
  }

  for _, edit pile in piles { pile.remove_load(load) }
}
