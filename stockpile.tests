// Five cells in a row, where a slope comes to rest at 10 kg from one cell to the next.
const row = PileSpec { cells_x: 5, cells_y: 1, cell_mm: 1000, kg_per_m3: 10, repose_degrees: 45 }
const middle = Point { x_mm: 2500, y_mm: 500 }
const outside = Point { x_mm: 5000, y_mm: 500 }

// On pile 1, load 1 stands 0, 10, 20, 10 and 0 high, and load 2 adds 10 to each. Pile 2 has load 3.
fn sample_yard() -> Yard {
  var yard = Yard()
  for pile in [1, 2] { yard.add_pile(pile, row) }
  yard.record_tip(Tip { load: 1, pile: 1, at: middle, kg: 40 })
  yard.record_tip(Tip { load: 2, pile: 1, at: middle, kg: 50 })
  yard.record_tip(Tip { load: 3, pile: 2, at: middle, kg: 70 })
  yard
}

fn from_the_middle(kg: Int) -> Scoop { Scoop { pile: 1, at: middle, reach_mm: 0, kg } }

test "a dig moves its weight out of its own pile" {
  var yard = sample_yard()
  expect yard.preview_dig(from_the_middle(15)) == Estimate { untested_kg: 15 }
  expect yard.pile_estimate(1) == Estimate { untested_kg: 90 }

  expect yard.record_dig(1, 0, from_the_middle(15)) == Estimate { untested_kg: 15 }
  expect yard.dig_estimate(1) == Estimate { untested_kg: 15 }
  expect yard.pile_estimate(1) == Estimate { untested_kg: 75 }
  expect yard.pile_estimate(2) == Estimate { untested_kg: 70 }
}

test "a report that's sent twice is counted once" {
  var yard = sample_yard()
  _ = yard.record_dig(1, 0, from_the_middle(5))
  expect yard.add_pile(1, row) fails :duplicate_pile
  expect yard.record_tip(Tip { load: 1, pile: 1, at: middle, kg: 40 }) fails :duplicate_load
  expect yard.record_dig(1, 0, from_the_middle(5)) fails :duplicate_dig
  expect yard.pile_estimate(1) == Estimate { untested_kg: 85 }
}

test "a bad tip is refused, and its number stays free" {
  var yard = sample_yard()
  tip = Tip { load: 4, pile: 1, at: middle, kg: max_load_kg }
  expect yard.record_tip(Tip { ..tip, pile: 9 }) fails :unknown_pile
  expect yard.record_tip(Tip { ..tip, at: outside }) fails :off_the_pile
  expect yard.record_tip(Tip { ..tip, kg: each(-1, 0, max_load_kg + 1) }) fails :bad_weight

  yard.record_tip(tip)
  expect yard.pile_estimate(1).untested_kg == max_load_kg + 90
}

test "a bad dig is refused, and its number stays free" {
  var yard = sample_yard()
  scoop = from_the_middle(30)
  expect yard.record_dig(1, 0, Scoop { ..scoop, pile: 9 }) fails :unknown_pile
  expect yard.record_dig(1, 0, Scoop { ..scoop, at: outside }) fails :off_the_pile
  expect yard.record_dig(1, 0, Scoop { ..scoop, reach_mm: -1 }) fails :bad_reach
  expect yard.record_dig(1, 0, Scoop { ..scoop, kg: 0 }) fails :bad_weight
  expect yard.record_dig(1, 0, Scoop { ..scoop, kg: 31 }) fails :not_enough_ore(30)
  expect yard.preview_dig(Scoop { ..scoop, kg: 31 }) fails :not_enough_ore(30)
  expect yard.dig_estimate(1) fails :unknown_dig

  expect yard.record_dig(1, 0, scoop).untested_kg == 30
}

test "a pile with a bad plan isn't added" {
  var yard = Yard()
  expect yard.add_pile(1, PileSpec { ..row, cell_mm: 0 }) fails :bad_pile_spec
  expect yard.pile_estimate(1) fails :unknown_pile
}

test "a new pile is empty, and leaves the others as they were" {
  var yard = sample_yard()
  layers = yard.core(1, middle)
  id = each(0, 3, Int.min_value())
  yard.add_pile(id, row)
  expect yard.pile_estimate(id) == Estimate {} and yard.core(id, middle).is_empty()
  expect yard.core(1, middle) == layers
  expect yard.pile_estimate(1) == Estimate { untested_kg: 90 }
  expect yard.pile_estimate(2) == Estimate { untested_kg: 70 }
}

// Dig 1 is 4 kg of load 2, dig 2 is 6 kg of load 2 and 5 of load 1, and dig 3 is 7 kg of load 1.
fn dug_yard() -> Yard {
  var yard = sample_yard()
  for (id, time, kg) in [(1, 100, 4), (2, 200, 11), (3, 300, 7)] {
    _ = yard.record_dig(id, time, from_the_middle(kg))
  }

  yard
}

test "a result revises the digs and the pile that contain its load, and no others" {
  var yard = dug_yard()
  expect yard.record_result(1, 400, 2000) == [
    Revision {
      dig: 2,
      time: 200,
      before: Estimate { untested_kg: 11 },
      after: Estimate { tested_kg: 5, untested_kg: 6, gold_ug: 10_000 },
    },
    Revision {
      dig: 3,
      time: 300,
      before: Estimate { untested_kg: 7 },
      after: Estimate { tested_kg: 7, gold_ug: 14_000 },
    },
  ]

  expect yard.dig_estimate(1) == Estimate { untested_kg: 4 }
  expect yard.dig_estimate(3) == Estimate { tested_kg: 7, gold_ug: 14_000 }
  expect yard.pile_estimate(1) == Estimate { tested_kg: 28, untested_kg: 40, gold_ug: 56_000 }
  expect yard.pile_estimate(2) == Estimate { untested_kg: 70 }
}

test "revisions come in the order of recording, and not of the digs' numbers or times" {
  var yard = sample_yard()
  for (id, time) in [(5, 200), (-3, 300), (9, 100), (2, 200)] {
    _ = yard.record_dig(id, time, from_the_middle(2))
  }

  expect yard.record_result(2, 400, 500).map(revision => revision.dig) == [5, -3, 9, 2]
  expect yard.withdraw_result(2, 500).map(revision => revision.time) == [200, 300, 100, 200]
}

test "a dig that cuts a load in several columns is revised once" {
  var yard = sample_yard()
  _ = yard.record_dig(1, 0, Scoop { ..from_the_middle(90), reach_mm: 2000 })
  expect yard.record_result(2, 400, 0) == [
    Revision {
      dig: 1,
      time: 0,
      before: Estimate { untested_kg: 90 },
      after: Estimate { tested_kg: 50, untested_kg: 40 },
    },
  ]
}

test "a preview gives the gold of the layers that it would cut" {
  var yard = sample_yard()
  expect yard.record_result(1, 400, 2000).is_empty() and yard.record_result(2, 400, 500).is_empty()
  expect yard.preview_dig(from_the_middle(10)) == Estimate { tested_kg: 10, gold_ug: 5000 }
  expect yard.preview_dig(from_the_middle(13)) == Estimate { tested_kg: 13, gold_ug: 11_000 }
}

test "a second result replaces the first, and a repeat of it revises nothing" {
  var yard = dug_yard()
  _ = yard.record_result(1, 400, 2000)
  expect yard.record_result(1, 500, 3000).map(revision => revision.after.gold_ug)
    == [15_000, 21_000]
  expect yard.record_result(1, 500, 3000).is_empty()
}

test "a load whose result is withdrawn is untested, and not barren" {
  var yard = dug_yard()
  _ = yard.record_result(1, 400, 2000)
  expect yard.withdraw_result(1, 500).map(revision => revision.dig) == [2, 3]
  expect yard.dig_estimate(3) == Estimate { untested_kg: 7 }
  expect yard.withdraw_result(1, 500).is_empty()
}

test "a result needs a load that was tipped, and a possible grade" {
  var yard = dug_yard()
  expect yard.record_result(9, 400, 2000) fails :unknown_load
  expect yard.withdraw_result(9, 500) fails :unknown_load
  expect yard.record_result(1, 400, each(-1, max_grade_ppb + 1)) fails :bad_grade
  expect yard.dig_estimate(3) == Estimate { untested_kg: 7 }
}

test "mill feed covers the digs from one time up to another, and follows the results" {
  var yard = dug_yard()
  expect yard.mill_feed(100, 300) == Estimate { untested_kg: 15 }

  _ = yard.record_result(1, 400, 2000)
  expect yard.mill_feed(100, 300) == Estimate { tested_kg: 5, untested_kg: 10, gold_ug: 10_000 }
  expect yard.mill_feed(101, 301) == Estimate { tested_kg: 12, untested_kg: 6, gold_ug: 24_000 }
  expect yard.mill_feed(200, 200) == Estimate {} and yard.mill_feed(300, 100) == Estimate {}
}

test "a dig that's reported late counts at its own time" {
  var yard = dug_yard()
  _ = yard.record_dig(4, 50, from_the_middle(2))
  expect yard.mill_feed(0, 150) == Estimate { untested_kg: 6 }
}

test "a load is divided between what remains and what was removed" {
  yard = dug_yard()
  expect yard.load_balance(1)
    == Balance { tipped_kg: 40, remaining_kg: 28, removed_kg: 12, milled_kg: 12, written_off_kg: 0 }
  expect yard.load_balance(3)
    == Balance { tipped_kg: 70, remaining_kg: 70, removed_kg: 0, milled_kg: 0, written_off_kg: 0 }
  expect yard.load_balance(9) fails :unknown_load
}

test "a dig remembers its origins" {
  var yard = dug_yard()
  _ = yard.record_result(1, 400, 2000)
  expect yard.dig_origins(2)
    == [Origin { load: 1, kg: 5, grade_ppb: 2000 }, Origin { load: 2, kg: 6, grade_ppb: none }]
  expect yard.dig_origins(9) fails :unknown_dig
}

test "a tip on a dug face leaves the layers below it as they were" {
  var yard = dug_yard()
  below = yard.core(1, middle)
  yard.record_tip(Tip { load: 4, pile: 1, at: middle, kg: 5 })
  expect yard.core(1, middle)
    == below + [Stratum { load: 4, kg: 5, grade_ppb: none, bottom_mm: 800.0, top_mm: 1300.0 }]
}

test "a core shows the layers from the ground up" {
  var yard = sample_yard()
  _ = yard.record_result(1, 400, 2000)
  expect yard.core(1, middle) == [
    Stratum { load: 1, kg: 20, grade_ppb: 2000, bottom_mm: 0.0, top_mm: 2000.0 },
    Stratum { load: 2, kg: 10, grade_ppb: none, bottom_mm: 2000.0, top_mm: 3000.0 },
  ]

  expect yard.core(9, middle) fails :unknown_pile
  expect yard.core(1, outside) fails :off_the_pile
}

test "a core's heights follow its own pile's cells and density" {
  var yard = sample_yard()

  // On one cell of 4 square meters, 7.2 tonnes of this ore stand a meter high.
  yard.add_pile(3, PileSpec { ..row, cells_x: 1, cell_mm: 2000, kg_per_m3: 1800 })
  corner = Point { x_mm: 0, y_mm: 0 }
  yard.record_tip(Tip { load: 5, pile: 3, at: corner, kg: 7200 })
  yard.record_tip(Tip { load: 4, pile: 3, at: corner, kg: 3600 })
  _ = yard.record_result(4, 400, 0)
  expect yard.core(3, Point { x_mm: 1999, y_mm: 1999 }) == [
    Stratum { load: 5, kg: 7200, grade_ppb: none, bottom_mm: 0.0, top_mm: 1000.0 },
    Stratum { load: 4, kg: 3600, grade_ppb: 0, bottom_mm: 1000.0, top_mm: 1500.0 },
  ]
}
