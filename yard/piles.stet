// New piles, and the stock that's in each.

part of stockpile

// Adds an empty pile.
export fn Yard.add_pile(edit self, id: PileId, plan: PileSpec) fails Problem {
  claim if fails { identical(self, old self) }
  claim succeeds == (not (old @piles).has(id) and plan.is_within_limits())
  claim (fails :duplicate_pile) == (old self).has_pile(id, plan)
  claim (fails :conflicting_pile) == ((old @piles).has(id) and not (old self).has_pile(id, plan))
  claim if succeeds {
    @piles.get(id) is some(pile) and pile.pad.plan == plan and pile.is_bare()
  }

  claim @only_changes_pile(old self, id) and @remembers(old self)
  claim identical(@tips, old @tips) and identical(@digs, old @digs) and @has_same_results(old self)

  if @piles.get(id) is some(known) {
    fail if known.pad.plan == plan { :duplicate_pile } else { :conflicting_pile }
  }

  pad = Pad.of(plan) else fail :bad_pile_spec
  @piles[id] = Pile(pad)
  @ledgers[id] = Ledger {}
}

// Returns what's known of the ore that's in a pile now.
export fn Yard.pile_estimate(self, id: PileId) -> Estimate fails Problem {
  claim succeeds == @piles.has(id)
  claim if succeeds { result.describes(@piles[id].mix, @grades) }

  pile = @piles.get(id) else fail :unknown_pile
  estimate(pile.mix, @grades)
}
