// Why revising the digs' estimates changes no total of their ore, and leaves the index right.

part of stockpile

proof fn same_digs_hold_same_ore(digs: Map<DigId, Dig>, earlier: Map<DigId, Dig>) {
  require are_same_digs(digs.entry_list(), earlier.entry_list())
  claim every load: LoadId { milled_kg(digs, load) == milled_kg(earlier, load) }
  claim every id: PileId {
    every load: LoadId {
      milled_from_pile_kg(digs, id, load) == milled_from_pile_kg(earlier, id, load)
    }
  }

  claim every load: LoadId {
    digs_with(digs.entry_list(), load) == digs_with(earlier.entry_list(), load)
  } by {
    same_digs_are_listed(digs.entry_list(), earlier.entry_list(), load)
  }
}

proof fn same_digs_are_listed(
  digs: [MapEntry<DigId, Dig>],
  earlier: [MapEntry<DigId, Dig>],
  load: LoadId,
) {
  require are_same_digs(digs, earlier)
  claim digs_with(digs, load) == digs_with(earlier, load)

  if not digs.is_empty() {
    same_digs_are_listed(digs[..digs.size - 1], earlier[..digs.size - 1], load)
  }
}

proof fn same_digs_feed_the_same(
  digs: Map<DigId, Dig>,
  earlier: Map<DigId, Dig>,
  grades: Grades,
  from: Int,
  until: Int,
) {
  spec now = digs.values().filter(dig => from <= dig.time < until)
  spec was = earlier.values().filter(dig => from <= dig.time < until)

  require are_same_digs(digs.entry_list(), earlier.entry_list())

  claim now.sum(dig => tested_kg(dig.mix, grades)) == was.sum(dig => tested_kg(dig.mix, grades))
  claim now.sum(dig => untested_kg(dig.mix, grades)) == was.sum(dig => untested_kg(dig.mix, grades))
  claim now.sum(dig => gold_ug(dig.mix, grades)) == was.sum(dig => gold_ug(dig.mix, grades))
}
