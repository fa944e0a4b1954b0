// What a plant can rely on if it keeps its own books from the revisions. Each law starts from what
// the calls that change a yard claim.

part of stockpile

// No dig is listed twice, and none is listed unless its figures have changed.
pub proof fn no_revision_is_idle_or_repeated(earlier: Yard, later: Yard, revisions: [Revision]) {
  require later.is_reported(earlier, revisions)
  claim every revision in revisions { revision.before != revision.after }
  claim every i in 0..revisions.size {
    every j in 0..i { revisions[j].dig != revisions[i].dig }
  }
}

// For any period, the mill's feed is what it was, plus the changes in that period's revisions. So
// no gold is counted twice, and none is missed.
pub proof fn revisions_keep_the_books(
  earlier: Yard,
  later: Yard,
  load: LoadId,
  revisions: [Revision],
  from: Int,
  until: Int,
) {
  require later.only_regrades(earlier, load), later.is_reported(earlier, revisions)

  spec was = earlier.mill_feed(from, until)
  spec now = later.mill_feed(from, until)
  spec changes = revisions.filter(revision => from <= revision.time < until)

  claim now.tested_kg - was.tested_kg
    == changes.sum(change => change.after.tested_kg - change.before.tested_kg)
  claim now.untested_kg - was.untested_kg
    == changes.sum(change => change.after.untested_kg - change.before.untested_kg)
  claim now.gold_ug - was.gold_ug
    == changes.sum(change => change.after.gold_ug - change.before.gold_ug)

  same_digs_feed_the_same(later.digs, earlier.digs, earlier.grades, from, until)
  changes_add_up(later.digs.entry_list(), earlier.grades, later.grades, revisions, from, until)
}

// A load whose tip is cancelled is in no dig, so its laboratory report revises nothing.
pub proof fn cancelled_load_revises_nothing(
  earlier: Yard,
  later: Yard,
  load: LoadId,
  revisions: [Revision],
) {
  require later.only_regrades(earlier, load), later.is_reported(earlier, revisions)
  require not earlier.tips.has(load)
  claim revisions.is_empty()

  first = revisions.first() else return
  prove remaining_kg(later.piles, load) >= 0 and written_off_kg(later.write_offs, load) >= 0
  prove later.digs[first.dig].mix.kg_of(load) <= milled_kg(later.digs, load)
  no_revision_is_idle_or_repeated(earlier, later, revisions)
}

// A move, a write-off or a cancellation leaves the digs and the results as they were, and so every
// period's feed.
pub proof fn only_digs_and_results_change_the_feed(
  earlier: Yard,
  later: Yard,
  from: Int,
  until: Int,
) {
  require identical(later.digs, earlier.digs), later.has_same_results(earlier)
  claim later.mill_feed(from, until) == earlier.mill_feed(from, until)
}

proof fn changes_add_up(
  digs: [MapEntry<DigId, Dig>],
  before: Grades,
  after: Grades,
  revisions: [Revision],
  from: Int,
  until: Int,
) {
  spec changed = digs.filter(dig => not same_estimate(dig.value.mix, before, after))
  spec fed = digs.map(dig => dig.value).filter(dig => from <= dig.time < until)
  spec changes = revisions.filter(revision => from <= revision.time < until)

  require revisions.size == changed.size
  require every i, revision in revisions {
    revision.time == changed[i].value.time
      and revision.before.describes(changed[i].value.mix, before)
      and revision.after.describes(changed[i].value.mix, after)
  }

  claim fed.sum(dig => tested_kg(dig.mix, after)) - fed.sum(dig => tested_kg(dig.mix, before))
    == changes.sum(change => change.after.tested_kg - change.before.tested_kg)
  claim fed.sum(dig => untested_kg(dig.mix, after)) - fed.sum(dig => untested_kg(dig.mix, before))
    == changes.sum(change => change.after.untested_kg - change.before.untested_kg)
  claim fed.sum(dig => gold_ug(dig.mix, after)) - fed.sum(dig => gold_ug(dig.mix, before))
    == changes.sum(change => change.after.gold_ug - change.before.gold_ug)

  last = digs.last() else return
  earlier = if same_estimate(last.value.mix, before, after) {
    revisions
  } else {
    revisions[..revisions.size - 1]
  }

  changes_add_up(digs[..digs.size - 1], before, after, earlier, from, until)
}
