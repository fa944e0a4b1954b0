// Why the accounts still balance once a tip is cancelled.

part of stockpile

proof fn account_balances_without(
  earlier: Yard,
  load: LoadId,
  id: PileId,
  pile: Pile,
  ledger: Ledger,
) {
  require milled_kg(earlier.digs, load) == 0, written_off_kg(earlier.write_offs, load) == 0
  require earlier.piles.get(id) is some(was) and pile.mix.is_rid_of(was.mix, load)
  require earlier.ledgers.get(id) is some(before) and ledger.is_rid_of(before, load)
  require not ledger.has_moved(load)
  claim ledger.leaves(pile.mix)

  ledger_has_no_removal(earlier, id, load)
  prove earlier.ledgers[id].leaves(earlier.piles[id].mix)
}

// If none of a load is in a dig or a write-off, then no ledger has any of it as removed.
proof fn ledger_has_no_removal(yard: Yard, pile: PileId, load: LoadId) {
  require milled_kg(yard.digs, load) == 0, written_off_kg(yard.write_offs, load) == 0
  require yard.ledgers.has(pile)
  claim yard.ledgers[pile].milled.kg_of(load) == 0
  claim yard.ledgers[pile].written_off.kg_of(load) == 0

  prove milled_from_pile_kg(yard.digs, pile, load) <= milled_kg(yard.digs, load)
  prove written_off_from_pile_kg(yard.write_offs, pile, load)
    <= written_off_kg(yard.write_offs, load)
}
