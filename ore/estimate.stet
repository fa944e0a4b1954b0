// Works out the gold in a quantity of ore, from the laboratory's results so far.

import ./mix { LoadId, Mix }

// The grade of pure gold. A part per billion is a microgram in each kilogram, or 0.001 g/t.
export const max_grade_ppb = 1_000_000_000

pub type Grade = Int where 0 <= it <= max_grade_ppb

// A load that has no entry is untested. One whose grade is 0 was tested, and is barren.
pub type Grades = Map<LoadId, Grade>

// What's known of some ore. It weighs `tested_kg + untested_kg`.
pub data Estimate {
  // The ore from loads that have a laboratory result.
  tested_kg: Int = 0,
  // The ore from loads that have none. Its gold is unknown, and isn't in `gold_ug`.
  untested_kg: Int = 0,
  // The gold in the tested ore, in micrograms, with no rounding.
  gold_ug: i128 = 0,
}

// The gold in the tested ore, in grams.
export fn Estimate.gold_grams(self) -> F64 { F64(@gold_ug) / 1e6 }

// The grade of the tested ore, or none if none of it is tested.
export fn Estimate.grams_per_tonne(self) -> F64? {
  claim (result is none) == (@tested_kg == 0)

  if @tested_kg == 0 { none } else { F64(@gold_ug) / F64(@tested_kg) / 1000.0 }
}

pub fn Estimate.plus(self, other: Estimate) -> Estimate {
  Estimate {
    tested_kg: @tested_kg + other.tested_kg,
    untested_kg: @untested_kg + other.untested_kg,
    gold_ug: @gold_ug + other.gold_ug,
  }
}

pub fn estimate(mix: Mix, grades: Grades) -> Estimate {
  claim result.describes(mix, grades)
  claim result.tested_kg + result.untested_kg == mix.total_kg()

  var total = Estimate {}
  for load, kg in mix.parts {
    if grades.get(load) is some(grade) {
      total.tested_kg += kg
      total.gold_ug += i128(kg) * grade
    } else {
      total.untested_kg += kg
    }
  }

  total
}

// Estimates ore that's all of one load.
pub fn estimate_load(kg: Int, grade: Grade?) -> Estimate {
  ppb = grade else return Estimate { untested_kg: kg }
  Estimate { tested_kg: kg, gold_ug: i128(kg) * ppb }
}

// What this becomes when `kg` of its ore goes from one grade to another.
pub fn Estimate.regraded(self, kg: Int, was: Grade?, now: Grade?) -> Estimate {
  claim result.is_regraded(self, kg, was, now)

  // Each figure is in proportion to the weight, so a negative weight takes out just what this ore
  // added at its old grade.
  @plus(estimate_load(-kg, was)).plus(estimate_load(kg, now))
}

pub spec fn Estimate.is_regraded(
  self,
  earlier: Estimate,
  kg: Int,
  was: Grade?,
  now: Grade?,
) -> Bool {
  newly_tested = (if now is none { 0 } else { kg }) - (if was is none { 0 } else { kg })
  @tested_kg == earlier.tested_kg + newly_tested
    and @untested_kg == earlier.untested_kg - newly_tested
    and @gold_ug
      == earlier.gold_ug
        + (if now is some(ppb) { kg * ppb } else { 0 })
        - (if was is some(ppb) { kg * ppb } else { 0 })
}

pub spec fn Estimate.describes(self, mix: Mix, grades: Grades) -> Bool {
  @tested_kg == tested_kg(mix, grades)
    and @untested_kg == untested_kg(mix, grades)
    and @gold_ug == gold_ug(mix, grades)
}

pub spec fn tested_kg(mix: Mix, grades: Grades) -> Int {
  mix.parts.entry_list().sum(part => if grades.has(part.key) { part.value } else { 0 })
}

pub spec fn untested_kg(mix: Mix, grades: Grades) -> Int {
  mix.parts.entry_list().sum(part => if grades.has(part.key) { 0 } else { part.value })
}

pub spec fn gold_ug(mix: Mix, grades: Grades) -> Int {
  mix.parts.entry_list()
    .sum(part => if grades.get(part.key) is some(grade) { part.value * grade } else { 0 })
}

// Untested ore never dilutes a grade. If every tested load in some ore is at least as rich as
// `poorest`, then so is its estimate, however much of it is untested.
pub proof fn untested_is_never_barren(mix: Mix, grades: Grades, poorest: Grade) {
  require every load, _ in mix.parts {
    if grades.get(load) is some(grade) { grade >= poorest }
  }

  claim estimate(mix, grades).gold_ug >= poorest * estimate(mix, grades).tested_kg

  parts_are_as_rich(mix.parts.entry_list(), grades, poorest)
}

// Nor does untested ore change the grade or the grams that a caller reads from an estimate.
pub proof fn untested_weight_is_left_out(found: Estimate, kg: Int) {
  spec other = Estimate { ..found, untested_kg: kg }

  claim identical(other.grams_per_tonne(), found.grams_per_tonne())
  claim identical(other.gold_grams(), found.gold_grams())
}

proof fn parts_are_as_rich(parts: [MapEntry<LoadId, Int>], grades: Grades, poorest: Grade) {
  require every part in parts {
    part.value > 0 and if grades.get(part.key) is some(grade) { grade >= poorest }
  }

  claim parts.sum(part => if grades.get(part.key) is some(grade) { part.value * grade } else { 0 })
    >= poorest * parts.sum(part => if grades.has(part.key) { part.value } else { 0 })

  if not parts.is_empty() { parts_are_as_rich(parts[..parts.size - 1], grades, poorest) }
}

pub spec fn same_estimate(mix: Mix, before: Grades, after: Grades) -> Bool {
  tested_kg(mix, before) == tested_kg(mix, after)
    and untested_kg(mix, before) == untested_kg(mix, after)
    and gold_ug(mix, before) == gold_ug(mix, after)
}

// A load's result has no bearing on ore that has none of that load.
pub proof fn other_results_are_ignored(mix: Mix, before: Grades, after: Grades, load: LoadId) {
  require not mix.has(load), every id: LoadId { id == load or before.get(id) == after.get(id) }
  claim same_estimate(mix, before, after)
}

// A load's new result always shows in ore that has some of that load.
pub proof fn new_result_is_seen(mix: Mix, before: Grades, after: Grades, load: LoadId) {
  require mix.has(load), every id: LoadId { (before.get(id) == after.get(id)) == (id != load) }
  claim not same_estimate(mix, before, after)

  parts = mix.parts.entry_list()
  at = mix.parts.position(load) else return
  sum_differs_at(
    parts,
    at,
    part => if before.has(part.key) { part.value } else { 0 },
    part => if after.has(part.key) { part.value } else { 0 },
  )
  sum_differs_at(
    parts,
    at,
    part => if before.get(part.key) is some(grade) { part.value * grade } else { 0 },
    part => if after.get(part.key) is some(grade) { part.value * grade } else { 0 },
  )
}

// Regrading just one load's part of an estimate gives what estimating all the ore again would.
pub proof fn regrading_is_exact(
  earlier: Estimate,
  later: Estimate,
  mix: Mix,
  before: Grades,
  after: Grades,
  load: LoadId,
) {
  require earlier.describes(mix, before)
  require every id: LoadId { id == load or before.get(id) == after.get(id) }
  require later.is_regraded(earlier, mix.kg_of(load), before.get(load), after.get(load))
  claim later.describes(mix, after)

  parts = mix.parts.entry_list()
  at = mix.parts.position(load) else return
  sum_differs_at(
    parts,
    at,
    part => if before.has(part.key) { part.value } else { 0 },
    part => if after.has(part.key) { part.value } else { 0 },
  )
  sum_differs_at(
    parts,
    at,
    part => if before.has(part.key) { 0 } else { part.value },
    part => if after.has(part.key) { 0 } else { part.value },
  )
  sum_differs_at(
    parts,
    at,
    part => if before.get(part.key) is some(grade) { part.value * grade } else { 0 },
    part => if after.get(part.key) is some(grade) { part.value * grade } else { 0 },
  )
}
