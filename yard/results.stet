// The laboratory's reports, and the earlier digs that they revise.

part of stockpile

// Records a load's grade, in place of any that was issued earlier. 2500 parts per billion is
// 2.5 g/t. It returns the digs whose estimates changed, in the order that they were recorded.
//
// `time` is when the laboratory issued the result, and is only compared with that of the load's
// latest result or withdrawal. An earlier one is refused, and so is the same one unless this is a
// repeat, which is accepted and changes nothing.
//
// If the load's tip is cancelled, this revises nothing, and is kept for the corrected tip.
export fn Yard.record_result(edit self, load: LoadId, time: Int, grade_ppb: Int) -> List<Revision>
    fails Problem {
  spec is_valid = (old self).was_ever_tipped(load) and 0 <= grade_ppb <= 1_000_000_000
  spec is_outdated = (old @issued).get(load) is some(latest) and time < latest
  spec is_conflicting = (old @issued).get(load) == time
    and not ((old @grades).get(load) is some(known) and known == grade_ppb)

  claim if fails { identical(self, old self) }
  claim succeeds == (is_valid and not is_outdated and not is_conflicting)
  claim (fails :outdated_result) == (is_valid and is_outdated)
  claim (fails :conflicting_result) == (is_valid and is_conflicting)
  claim if succeeds { @grades.get(load) is some(grade) and grade == grade_ppb }
  claim if succeeds { @issued.get(load) == time }
  claim if succeeds {
    @only_regrades(old self, load) and @is_reported(old self, result)
  }

  // A report that was accepted before is no later than the latest, so it changes nothing now.
  claim @remembers(old self)
  claim if (old @issued).get(load) is some(latest) and time <= latest {
    identical(self, old self) and (fails or result.is_empty())
  }

  if not @knows_load(load) { fail :unknown_load }
  grade = Grade.of(grade_ppb) else fail :bad_grade
  @regrade(load, time, grade)
}

// Makes a load untested again, as when its sample turns out to have been mislabeled. It returns
// the digs whose estimates changed. Its load and its time are checked as a result's are.
export fn Yard.withdraw_result(edit self, load: LoadId, time: Int) -> List<Revision> fails Problem {
  spec is_valid = (old self).was_ever_tipped(load)
  spec is_outdated = (old @issued).get(load) is some(latest) and time < latest
  spec is_conflicting = (old @issued).get(load) == time and (old @grades).has(load)

  claim if fails { identical(self, old self) }
  claim succeeds == (is_valid and not is_outdated and not is_conflicting)
  claim (fails :outdated_result) == (is_valid and is_outdated)
  claim (fails :conflicting_result) == (is_valid and is_conflicting)
  claim if succeeds { not @grades.has(load) and @issued.get(load) == time }
  claim if succeeds {
    @only_regrades(old self, load) and @is_reported(old self, result)
  }

  // A report that was accepted before is no later than the latest, so it changes nothing now.
  claim @remembers(old self)
  claim if (old @issued).get(load) is some(latest) and time <= latest {
    identical(self, old self) and (fails or result.is_empty())
  }

  if not @knows_load(load) { fail :unknown_load }
  @regrade(load, time, none)
}

fn Yard.knows_load(self, load: LoadId) -> Bool { @tips.has(load) or @cancelled_tips.has(load) }

fn Yard.regrade(edit self, load: LoadId, time: Int, grade: Grade?) -> List<Revision> fails Problem {
  spec is_outdated = (old @issued).get(load) is some(latest) and time < latest
  spec is_tied = (old @issued).get(load) == time

  proved require @was_ever_tipped(load)
  claim fails == (is_outdated or (is_tied and grade != (old @grades).get(load)))
  claim if is_outdated { fails :outdated_result } else { succeeds or fails :conflicting_result }
  claim if fails or is_tied { identical(self, old self) and (fails or result.is_empty()) }
  claim if succeeds { @grades.get(load) == grade and @issued.get(load) == time }
  claim if succeeds {
    @only_regrades(old self, load) and @is_reported(old self, result)
  }

  if @issued.get(load) is some(latest) {
    if time < latest { fail :outdated_result }
    if time == latest {
      if grade != @grades.get(load) { fail :conflicting_result }
      return []
    }
  }

  @issued[load] = time
  was = @grades.get(load)
  if was == grade { return [] }

  if grade is some(ppb) { @grades[load] = ppb } else { @grades.swap_remove(load) }
  ids = if @digs_by_load.get(load) is some(digs) { digs.keys() } else { List<DigId>() }
  revisions = revise_digs(edit @digs, ids, load, was, grade)

  proof same_digs_hold_same_ore(@digs, old @digs)
  prove every id, dig in @digs { dig.estimate.describes(dig.mix, @grades) } by {
    regrading_is_exact((old @digs)[id].estimate, dig.estimate, dig.mix, old @grades, @grades, load)
  }

  prove every mix: Mix {
    if not mix.has(load) { same_estimate(mix, old @grades, @grades) }
  } by {
    other_results_are_ignored(mix, old @grades, @grades, load)
  }

  prove every mix: Mix {
    if mix.has(load) { not same_estimate(mix, old @grades, @grades) }
  } by {
    new_result_is_seen(mix, old @grades, @grades, load)
  }

  prove revisions.map(revision => revision.dig) == ids

  revisions
}

// Brings the estimates up to date with a load's new grade. `ids` are the digs that contain it.
fn revise_digs(
  edit digs: Map<DigId, Dig>,
  ids: [DigId],
  load: LoadId,
  was: Grade?,
  now: Grade?,
) -> List<Revision> {
  proved require every id in ids { digs.has(id) }
  proved require every id, dig in digs {
    if dig.mix.has(load) { ids.has(id) }
  }

  proved require every i in 0..ids.size {
    every j in 0..i { ids[j] != ids[i] }
  }

  claim are_same_digs(digs.entry_list(), (old digs).entry_list())
  claim every id, dig in digs {
    (old digs).get(id) is some(earlier)
      and dig.is_same_dig(earlier)
      and dig.estimate.is_regraded(earlier.estimate, dig.mix.kg_of(load), was, now)
  }

  claim result.size == ids.size
    and every i, revision in result { revision.dig == ids[i] and revision.compares(old digs, digs) }

  var revisions = List<Revision>()
  for at, id in ids {
    invariant are_same_digs(digs.entry_list(), (old digs).entry_list())
    invariant every key, dig in digs {
      (old digs).get(key) is some(earlier)
        and dig.is_same_dig(earlier)
        and if ids[..at].has(key) {
          dig.estimate.is_regraded(earlier.estimate, dig.mix.kg_of(load), was, now)
        } else {
          dig.estimate == earlier.estimate
        }
    }

    invariant revisions.size == at and every i, revision in revisions {
      revision.dig == ids[i] and revision.compares(old digs, digs)
    }

    edit dig = digs[id]
    before = dig.estimate
    dig.estimate = before.regraded(dig.mix.kg_of(load), was, now)
    revisions.push(Revision { dig: id, time: dig.time, before, after: dig.estimate })
  }

  revisions
}
