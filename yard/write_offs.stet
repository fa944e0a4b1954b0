// Ore that's on record, but that a survey didn't find.

part of stockpile

// Returns what a write-off would contain if it were made now.
export fn Yard.preview_write_off(self, survey: Survey) -> Estimate fails Problem {
  claim succeeds == @can_write_off(survey)

  @check_survey(survey)
  estimate(
    @piles[survey.pile].preview_write_off(survey.at, survey.reach_mm, survey.height_mm),
    @grades,
  )
}

// Takes the ore that a survey didn't find out of its pile, and returns what's known of it so far.
// It isn't mill feed. A write-off that finds nothing is still recorded. The time is as a dig's.
export fn Yard.record_write_off(edit self, id: WriteOffId, time: Int, survey: Survey) -> Estimate
    fails Problem {
  claim if fails { identical(self, old self) }
  claim succeeds == (not (old @write_offs).has(id) and (old self).can_write_off(survey))
  claim (fails :duplicate_write_off) == (old self).has_write_off(id, time, survey)
  claim (fails :conflicting_write_off)
    == ((old @write_offs).has(id) and not (old self).has_write_off(id, time, survey))
  claim @only_changes_pile(old self, survey.pile) and @remembers(old self)
  claim identical(@tips, old @tips) and identical(@digs, old @digs) and @has_same_results(old self)
  claim if succeeds {
    @piles[survey.pile].is_dug_from((old @piles)[survey.pile], survey.at, survey.reach_mm)
  }

  claim if succeeds {
    @piles[survey.pile].is_cut_to_height(
      (old @piles)[survey.pile],
      survey.at,
      survey.reach_mm,
      survey.height_mm,
    )
  }

  claim if succeeds { @has_write_off(id, time, survey) }
  claim if succeeds { result.describes(@write_offs[id].mix, @grades) }
  claim if succeeds { (old self).preview_write_off(survey) == result }

  if @write_offs.get(id) is some(known) {
    is_repeat = known.time == time and known.survey == survey
    fail if is_repeat { :duplicate_write_off } else { :conflicting_write_off }
  }

  @check_survey(survey)

  mix = @piles[survey.pile].write_off(survey.at, survey.reach_mm, survey.height_mm)
  found = estimate(mix, @grades)
  @ledgers[survey.pile].written_off.add_all(mix)
  @write_offs[id] = WriteOff { time, survey, mix }
  found
}

// Returns what's known of the ore that was written off at or after `from` and before `until`, by
// all the results so far.
export fn Yard.losses(self, from: Int, until: Int) -> Estimate {
  spec write_offs = @write_offs.values().filter(loss => from <= loss.time < until)

  claim result.tested_kg == write_offs.sum(loss => tested_kg(loss.mix, @grades))
  claim result.untested_kg == write_offs.sum(loss => untested_kg(loss.mix, @grades))
  claim result.gold_ug == write_offs.sum(loss => gold_ug(loss.mix, @grades))

  var total = Estimate {}
  for _, loss in @write_offs {
    if from <= loss.time < until { total = total.plus(estimate(loss.mix, @grades)) }
  }

  total
}

fn Yard.check_survey(self, survey: Survey) fails Problem {
  @check_reach(survey.pile, survey.at, survey.reach_mm)
  if survey.height_mm < 0 { fail :bad_height }
}
