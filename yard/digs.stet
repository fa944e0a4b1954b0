// Ore that's dug for the mill.

part of stockpile

// Returns what a dig would contain if it were made now.
export fn Yard.preview_dig(self, scoop: Scoop) -> Estimate fails Problem {
  claim succeeds == @can_dig(scoop)
  claim if fails :not_enough_ore(kg) { @falls_short(scoop, kg) }
  claim if succeeds { result.tested_kg + result.untested_kg == scoop.kg }

  @check_scoop(scoop)
  estimate(@piles[scoop.pile].preview_dig(scoop.at, scoop.reach_mm, scoop.kg), @grades)
}

// Takes ore from a pile to the mill, and returns what's known of it so far. The time is in any unit
// that the plant likes, such as Unix seconds.
export fn Yard.record_dig(edit self, id: DigId, time: Int, scoop: Scoop) -> Estimate fails Problem {
  claim if fails { identical(self, old self) }
  claim succeeds == (not (old @digs).has(id) and (old self).can_dig(scoop))
  claim (fails :duplicate_dig) == (old self).has_dig(id, time, scoop)
  claim (fails :conflicting_dig)
    == ((old @digs).has(id) and not (old self).has_dig(id, time, scoop))
  claim if fails :not_enough_ore(kg) { @falls_short(scoop, kg) }
  claim @only_changes_pile(old self, scoop.pile) and @remembers(old self)
  claim identical(@tips, old @tips) and @has_same_results(old self)
  claim if succeeds {
    @piles[scoop.pile].is_dug_from((old @piles)[scoop.pile], scoop.at, scoop.reach_mm)
  }

  claim if succeeds {
    @piles[scoop.pile].is_dug_highest_first((old @piles)[scoop.pile], scoop.at, scoop.reach_mm)
  }

  claim if succeeds {
    @has_dig(id, time, scoop) and @digs[id].mix.total_kg() == scoop.kg
  }

  // The digs are kept in the order that they were recorded, whatever their numbers and times.
  claim if succeeds { @digs.keys() == (old @digs).keys() + [id] }
  claim if succeeds { result.describes(@digs[id].mix, @grades) }
  claim if succeeds { (old self).preview_dig(scoop) == result }

  if @digs.get(id) is some(known) {
    fail if known.time == time and known.scoop == scoop { :duplicate_dig } else { :conflicting_dig }
  }

  @check_scoop(scoop)

  mix = lift(edit @piles, scoop)
  found = estimate(mix, @grades)
  prove if (old self).preview_dig(scoop) returns shown { shown == found }
  prove every load: LoadId {
    every other in listed(@digs_by_load, load) { @digs.has(other) }
  }

  list_dig(edit @digs_by_load, id, mix)
  @ledgers[scoop.pile].milled.add_all(mix)
  @digs[id] = Dig { time, scoop, mix, estimate: found }
  prove every load: LoadId {
    digs_with(@digs.entry_list(), load)
      == digs_with((old @digs).entry_list(), load) + if @digs[id].mix.has(load) { [id] } else { [] }
  }

  found
}

// Returns what's known of an earlier dig, by all the results so far.
export fn Yard.dig_estimate(self, id: DigId) -> Estimate fails Problem {
  claim succeeds == @digs.has(id)
  claim if succeeds { result.describes(@digs[id].mix, @grades) }

  dig = @digs.get(id) else fail :unknown_dig
  dig.estimate
}

// Returns what's known of the ore that went to the mill at or after `from` and before `until`, by
// all the results so far.
export fn Yard.mill_feed(self, from: Int, until: Int) -> Estimate {
  spec digs = @digs.values().filter(dig => from <= dig.time < until)

  claim result.tested_kg == digs.sum(dig => tested_kg(dig.mix, @grades))
  claim result.untested_kg == digs.sum(dig => untested_kg(dig.mix, @grades))
  claim result.gold_ug == digs.sum(dig => gold_ug(dig.mix, @grades))

  var total = Estimate {}
  for _, dig in @digs {
    if from <= dig.time < until { total = total.plus(dig.estimate) }
  }

  total
}

fn Yard.check_scoop(self, scoop: Scoop) fails Problem {
  @check_reach(scoop.pile, scoop.at, scoop.reach_mm)
  if scoop.kg < 1 { fail :bad_weight }

  available = @piles[scoop.pile].kg_in_reach(scoop.at, scoop.reach_mm)
  if scoop.kg > available { fail :not_enough_ore(available) }
}

fn Yard.check_reach(self, id: PileId, at: Point, reach_mm: Int) fails Problem {
  pile = @piles.get(id) else fail :unknown_pile
  if not pile.pad.has(at) { fail :off_the_pile }
  if reach_mm < 0 { fail :bad_reach }
}

// Takes a scoop's ore out of its pile, for a dig or a move.
fn lift(edit piles: Map<PileId, Pile>, scoop: Scoop) -> Mix {
  require piles.has(scoop.pile)
  claim piles.has(scoop.pile) and differs_only_at(piles, old piles, scoop.pile)
  claim identical(result, (old piles)[scoop.pile].preview_dig(scoop.at, scoop.reach_mm, scoop.kg))
  claim piles[scoop.pile].is_dug_from((old piles)[scoop.pile], scoop.at, scoop.reach_mm)
  claim piles[scoop.pile].is_dug_highest_first((old piles)[scoop.pile], scoop.at, scoop.reach_mm)
  claim every load: LoadId {
    piles[scoop.pile].mix.kg_of(load)
      == (old piles)[scoop.pile].mix.kg_of(load) - result.kg_of(load)
  }

  claim every load: LoadId {
    remaining_kg(piles, load) == remaining_kg(old piles, load) - result.kg_of(load)
  }

  piles[scoop.pile].dig(scoop.at, scoop.reach_mm, scoop.kg)
}

fn list_dig(edit index: Map<LoadId, Set<DigId>>, id: DigId, mix: Mix) {
  proved require every load: LoadId { not listed(index, load).has(id) }
  claim every load: LoadId {
    listed(index, load)
      == if mix.has(load) { listed(old index, load) + [id] } else { listed(old index, load) }
  }

  for load, _ in mix.parts {
    invariant every other: LoadId {
      listed(index, other)
        == if mix.has(other) and not _rest.has(other) {
          listed(old index, other) + [id]
        } else {
          listed(old index, other)
        }
    }

    index.get_or_insert(load, Set()).add(id)
  }
}
