// Where a pile's or a load's ore has gone.

part of stockpile

// Returns what's known of all the ore that has come to a pile or left it, by all the results so
// far.
export fn Yard.pile_account(self, id: PileId) -> Account fails Problem {
  claim succeeds == @piles.has(id)
  claim if succeeds { result.describes(@ledgers[id], @piles[id].mix, @grades) }
  claim if succeeds { result.is_balanced() }

  pile = @piles.get(id) else fail :unknown_pile
  @ledgers[id].account(pile.mix, @grades)
}

// Returns where a load's ore is now.
export fn Yard.load_balance(self, load: LoadId) -> Balance fails Problem {
  claim succeeds == @tips.has(load)
  claim if succeeds {
    result.tipped_kg == @tips[load].kg
      and result.remaining_kg == remaining_kg(@piles, load)
      and result.milled_kg == milled_kg(@digs, load)
      and result.written_off_kg == written_off_kg(@write_offs, load)
      and result.removed_kg == result.milled_kg + result.written_off_kg
  }

  tip = @tips.get(load) else fail :unknown_load
  var remaining = 0, written_off = 0
  for _, pile in @piles { remaining += pile.mix.kg_of(load) }
  for _, ledger in @ledgers { written_off += ledger.written_off.kg_of(load) }

  prove remaining == remaining_kg(@piles, load)
  prove written_off == @ledgers.values().sum(ledger => ledger.written_off.kg_of(load))
  removed = tip.kg - remaining
  Balance {
    tipped_kg: tip.kg,
    remaining_kg: remaining,
    removed_kg: removed,
    milled_kg: removed - written_off,
    written_off_kg: written_off,
  }
}
