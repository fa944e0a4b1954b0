// What a call may change in a yard, and what it has to leave alone.

part of stockpile

// Whether every pile's plan and every tip, dig, move and write-off is as it was in `earlier`, and
// so is each load's latest laboratory report, unless it has one that was issued later. The
// cancellations are just the same.
spec fn Yard.remembers(self, earlier: Yard) -> Bool {
  (every id, pile in earlier.piles { @has_pile(id, pile.pad.plan) })
    and (every load, tip in earlier.tips { @tips.get(load) == tip })
    and (every id, dig in earlier.digs { @digs.get(id) is some(now) and now.is_same_dig(dig) })
    and (every id, move in earlier.moves { @moves.get(id) == move })
    and (every id, loss in earlier.write_offs { identical(@write_offs.get(id), loss) })
    and identical(@cancellations, earlier.cancellations)
    and identical(@cancelled_tips, earlier.cancelled_tips)
    and every load, time in earlier.issued {
      @issued.get(load) is some(latest)
        and (latest > time or (latest == time and @grades.get(load) == earlier.grades.get(load)))
    }
}

// Whether nothing differs but the estimate, which follows from the ore and the results.
spec fn Dig.is_same_dig(self, earlier: Dig) -> Bool {
  @time == earlier.time and @scoop == earlier.scoop and identical(@mix, earlier.mix)
}

spec fn are_same_digs(digs: [MapEntry<DigId, Dig>], earlier: [MapEntry<DigId, Dig>]) -> Bool {
  digs.size == earlier.size and every i, dig in digs {
    dig.key == earlier[i].key and dig.value.is_same_dig(earlier[i].value)
  }
}

spec fn Yard.has_same_results(self, earlier: Yard) -> Bool {
  identical(@grades, earlier.grades) and identical(@issued, earlier.issued)
}

// Whether no ore has moved since `earlier`, and no estimate has changed but those of ore that
// contains the load.
spec fn Yard.only_regrades(self, earlier: Yard, load: LoadId) -> Bool {
  identical(@piles, earlier.piles)
    and identical(@tips, earlier.tips)
    and are_same_digs(@digs.entry_list(), earlier.digs.entry_list())
    and identical(@write_offs, earlier.write_offs)
    and identical(@ledgers, earlier.ledgers)
    and (every id: LoadId { id == load or @grades.get(id) == earlier.grades.get(id) })
    and (every id: LoadId { id == load or @issued.get(id) == earlier.issued.get(id) })
    and every mix: Mix { mix.has(load) or same_estimate(mix, earlier.grades, @grades) }
}

spec fn Yard.only_changes_pile(self, earlier: Yard, pile: PileId) -> Bool {
  differs_only_at(@piles, earlier.piles, pile)
}

spec fn differs_only_at(
  piles: Map<PileId, Pile>,
  earlier: Map<PileId, Pile>,
  pile: PileId,
) -> Bool {
  every id: PileId { id == pile or identical(piles.get(id), earlier.get(id)) }
}

// Whether one pile has been cut as a dig cuts it, and the other has only been added to.
spec fn Yard.is_carried_over(self, earlier: Yard, move: Move) -> Bool {
  Scoop { pile, at, reach_mm, .. } = move.scoop
  earlier.piles.get(pile) is some(source)
    and @piles.get(pile) is some(dug)
    and earlier.piles.get(move.to_pile) is some(ground)
    and @piles.get(move.to_pile) is some(built)
    and dug.is_dug_from(source, at, reach_mm)
    and dug.is_dug_highest_first(source, at, reach_mm)
    and built.is_built_on(ground)
}

// Whether the ledgers have no more ore as moved but out of `from` and into `to`. Since a ledger
// accounts for what's in its pile, that settles how much.
spec fn Yard.only_moves_between(self, earlier: Yard, from: PileId, to: PileId) -> Bool {
  every id, was in earlier.ledgers {
    @ledgers.get(id) is some(now)
      and (id == from or identical(now.moved_out, was.moved_out))
      and (id == to or identical(now.moved_in, was.moved_in))
  }
}

// Whether each ledger has just the ore as moved in and out that it had in `earlier`.
spec fn Yard.has_same_moved_totals(self, earlier: Yard) -> Bool {
  every id, was in earlier.ledgers {
    @ledgers.get(id) is some(now)
      and identical(now.moved_out, was.moved_out)
      and identical(now.moved_in, was.moved_in)
  }
}

spec fn piles_are_rid_of(
  piles: Map<PileId, Pile>,
  earlier: Map<PileId, Pile>,
  load: LoadId,
) -> Bool {
  piles.keys() == earlier.keys()
    and every id, was in earlier { piles.get(id) is some(now) and now.is_rid_of(was, load) }
}

spec fn ledgers_are_rid_of(
  ledgers: Map<PileId, Ledger>,
  earlier: Map<PileId, Ledger>,
  load: LoadId,
) -> Bool {
  ledgers.keys() == earlier.keys()
    and every id, was in earlier { ledgers.get(id) is some(now) and now.is_rid_of(was, load) }
}
