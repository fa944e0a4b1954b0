// Truckloads that are tipped onto a pile.

part of stockpile

// Spreads a load over its pile. It's untested until it has a result, unless it corrects a cancelled
// tip, whose latest laboratory report it keeps. An exact repeat of a cancelled tip is a duplicate.
export fn Yard.record_tip(edit self, tip: Tip) fails Problem {
  spec is_repeat = (old @tips).get(tip.load) == tip or (old self).is_cancelled_tip(tip)
  spec is_used = (old @tips).has(tip.load)

  claim if fails { identical(self, old self) }
  claim succeeds == (not is_repeat and not is_used and (old self).can_tip(tip.pile, tip.at, tip.kg))
  claim (fails :duplicate_load) == is_repeat
  claim (fails :conflicting_load) == (is_used and not is_repeat)
  claim if succeeds { @tips.get(tip.load) == tip }
  claim if succeeds and @grades.has(tip.load) { @has_cancellation_for(tip.load) }
  claim if succeeds {
    @piles[tip.pile].is_topped_with((old @piles)[tip.pile], tip.load)
  }

  claim @only_changes_pile(old self, tip.pile) and @remembers(old self)
  claim identical(@digs, old @digs) and @has_same_results(old self)
  claim every id: LoadId { id == tip.load or @tips.get(id) == (old @tips).get(id) }

  if @cancelled_tips.get(tip.load) is some(tips) and tips.has(tip) { fail :duplicate_load }
  if @tips.get(tip.load) is some(known) {
    fail if known == tip { :duplicate_load } else { :conflicting_load }
  }

  @check_tip(tip.pile, tip.at, tip.kg)

  // A new load has no ore anywhere, so it joins no layer that's already there.
  prove milled_kg(@digs, tip.load) >= 0 and written_off_kg(@write_offs, tip.load) >= 0
  prove remaining_kg(@piles, tip.load) == 0
  prove kg_in(@piles[tip.pile].columns, tip.load) <= remaining_kg(@piles, tip.load)
  @piles[tip.pile].tip(tip.load, tip.at, tip.kg)
  @ledgers[tip.pile].tipped.add(tip.load, tip.kg)
  @tips[tip.load] = tip
}

fn Yard.check_tip(self, id: PileId, at: Point, kg: Int) fails Problem {
  pile = @piles.get(id) else fail :unknown_pile
  if not pile.pad.has(at) { fail :off_the_pile }
  if not 1 <= kg <= max_load_kg { fail :bad_weight }
}
