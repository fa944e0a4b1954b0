fn estimate_of(parts: [(LoadId, Int)]) -> Estimate {
  var mix = Mix()
  for (load, kg) in parts { mix.add(load, kg) }

  // Load 1 runs 2.5 g/t, load 2 is barren, load 3 is untested, and load 4 is pure gold.
  estimate(mix, Map.of_pairs([(1, 2500), (2, 0), (4, max_grade_ppb)]))
}

test "barren ore lowers the grade" {
  found = estimate_of([(1, 4000), (2, 4000)])
  expect found == Estimate { tested_kg: 8000, untested_kg: 0, gold_ug: 10_000_000 }
  expect found.gold_grams() == 10.0 and found.grams_per_tonne() == 1.25
}

test "untested ore doesn't lower the grade" {
  found = estimate_of([(1, 4000), (3, 4000)])
  expect found == Estimate { tested_kg: 4000, untested_kg: 4000, gold_ug: 10_000_000 }
  expect found.grams_per_tonne() == 2.5
}

test "ore that's all untested has no grade, and barren ore has a grade of 0" {
  expect estimate_of([(3, 4000)]).grams_per_tonne() is none
  expect estimate_of([(2, 4000)]).grams_per_tonne() == 0.0
}

test "grams and grades are right beyond 64 bits" {
  found = estimate_of([(4, 1_000_000_000_000), (2, 1_000_000_000_000)])
  expect found.gold_grams() == 1e15 and found.grams_per_tonne() == 500_000.0
}

test "a fraction of a part per billion isn't rounded away" {
  found = estimate_of([(1, 1), (2, 4999)])
  expect found.gold_grams() == 0.0025 and found.grams_per_tonne() == 0.0005
}

test "gold is exact beyond 64 bits" {
  expect estimate_of([(4, 1_000_000_000_000), (1, 1)]).gold_ug
    == i128(1_000_000_000_000) * 1_000_000_000 + 2500
}
