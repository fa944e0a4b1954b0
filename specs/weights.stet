// Where a load's kilograms are, and what it means for the ledgers and the index to agree with that.

part of stockpile

spec fn tipped_kg(tips: Map<LoadId, Tip>, id: LoadId) -> Int {
  if tips.get(id) is some(tip) { tip.kg } else { 0 }
}

// This counts the layers themselves, and not the totals that the piles keep.
spec fn remaining_kg(piles: Map<PileId, Pile>, id: LoadId) -> Int {
  piles.values().sum(pile => kg_in(pile.columns, id))
}

spec fn milled_kg(digs: Map<DigId, Dig>, id: LoadId) -> Int {
  digs.values().sum(dig => dig.mix.kg_of(id))
}

spec fn milled_from_pile_kg(digs: Map<DigId, Dig>, pile: PileId, load: LoadId) -> Int {
  digs.values().sum(dig => if dig.scoop.pile == pile { dig.mix.kg_of(load) } else { 0 })
}

spec fn written_off_kg(write_offs: Map<WriteOffId, WriteOff>, id: LoadId) -> Int {
  write_offs.values().sum(loss => loss.mix.kg_of(id))
}

spec fn written_off_from_pile_kg(
  write_offs: Map<WriteOffId, WriteOff>,
  pile: PileId,
  load: LoadId,
) -> Int {
  write_offs.values().sum(loss => if loss.survey.pile == pile { loss.mix.kg_of(load) } else { 0 })
}

spec fn ledgers_match_tips(ledgers: Map<PileId, Ledger>, tips: Map<LoadId, Tip>) -> Bool {
  every id: PileId {
    every load: LoadId {
      (if ledgers.get(id) is some(ledger) { ledger.tipped.kg_of(load) } else { 0 })
        == if tips.get(load) is some(tip) and tip.pile == id { tip.kg } else { 0 }
    }
  }
}

spec fn ledgers_match_digs(ledgers: Map<PileId, Ledger>, digs: Map<DigId, Dig>) -> Bool {
  every id: PileId {
    every load: LoadId {
      (if ledgers.get(id) is some(ledger) { ledger.milled.kg_of(load) } else { 0 })
        == milled_from_pile_kg(digs, id, load)
    }
  }
}

spec fn ledgers_match_write_offs(
  ledgers: Map<PileId, Ledger>,
  losses: Map<WriteOffId, WriteOff>,
) -> Bool {
  every id: PileId {
    every load: LoadId {
      (if ledgers.get(id) is some(ledger) { ledger.written_off.kg_of(load) } else { 0 })
        == written_off_from_pile_kg(losses, id, load)
    }
  }
}

spec fn listed(index: Map<LoadId, Set<DigId>>, load: LoadId) -> [DigId] {
  if index.get(load) is some(digs) { digs.keys() } else { [] }
}

spec fn digs_with(digs: [MapEntry<DigId, Dig>], load: LoadId) -> [DigId] {
  digs.filter(dig => dig.value.mix.has(load)).map(dig => dig.key)
}
