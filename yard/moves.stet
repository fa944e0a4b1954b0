// Ore that's carried from one place to another.

part of stockpile

// Lifts just what a dig of the scoop would, and returns what's known of it so far. It lands
// blended, in the shape of a tip of its weight. It keeps its loads, and isn't mill feed.
//
// After its number, it's checked as that dig and then as that tip.
export fn Yard.record_move(edit self, id: MoveId, move: Move) -> Estimate fails Problem {
  spec from = move.scoop.pile

  claim if fails { identical(self, old self) }
  claim succeeds
    == (not (old @moves).has(id)
      and (old self).can_dig(move.scoop)
      and (old self).can_tip(move.to_pile, move.to, move.scoop.kg))
  claim (fails :duplicate_move) == ((old @moves).get(id) == move)
  claim (fails :conflicting_move) == ((old @moves).get(id) is some(known) and known != move)
  claim if fails :not_enough_ore(kg) { @falls_short(move.scoop, kg) }
  claim if succeeds { @moves.get(id) == move }
  claim if succeeds {
    if (old self).preview_dig(move.scoop) returns shown { shown == result }
  }

  claim if succeeds {
    lifted = (old @piles)[from].preview_dig(move.scoop.at, move.scoop.reach_mm, move.scoop.kg)
    result.describes(lifted, @grades) and every load: LoadId {
      (old @piles)[from].mix.kg_of(load) - @piles[from].mix.kg_of(load)
        == if from == move.to_pile { 0 } else { lifted.kg_of(load) }
    }
  }

  claim if succeeds and from != move.to_pile { @is_carried_over(old self, move) }
  claim if succeeds and from != move.to_pile { @only_moves_between(old self, from, move.to_pile) }
  claim if from == move.to_pile { identical(@ledgers, old @ledgers) }
  claim every other: PileId {
    other == from or other == move.to_pile or identical(@piles.get(other), (old @piles).get(other))
  }

  claim identical(@tips, old @tips) and identical(@digs, old @digs) and @has_same_results(old self)
  claim @remembers(old self)

  if @moves.get(id) is some(known) {
    fail if known == move { :duplicate_move } else { :conflicting_move }
  }

  scoop = move.scoop
  @check_scoop(scoop)
  @check_tip(move.to_pile, move.to, scoop.kg)

  mix = lift(edit @piles, scoop)
  found = estimate(mix, @grades)
  land(edit @piles, mix, move.to_pile, move.to)
  if move.to_pile != scoop.pile {
    @ledgers[scoop.pile].moved_out.add_all(mix)
    @ledgers[move.to_pile].moved_in.add_all(mix)
  }

  @moves[id] = move
  found
}

fn land(edit piles: Map<PileId, Pile>, mix: Mix, id: PileId, at: Point) {
  require piles.has(id)
  claim piles.has(id) and differs_only_at(piles, old piles, id)
  claim piles[id].is_built_on((old piles)[id])
  claim every load: LoadId {
    piles[id].mix.kg_of(load) == (old piles)[id].mix.kg_of(load) + mix.kg_of(load)
  }

  claim every load: LoadId {
    remaining_kg(piles, load) == remaining_kg(old piles, load) + mix.kg_of(load)
  }

  piles[id].land(mix, at)
}
