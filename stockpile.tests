// Five cells in a row, where a slope comes to rest at 10 kg from one cell to the next.
const row = PileSpec { cells_x: 5, cells_y: 1, cell_mm: 1000, kg_per_m3: 10, repose_degrees: 45 }
const middle = Point { x_mm: 2500, y_mm: 500 }
const outside = Point { x_mm: 5000, y_mm: 500 }

// On pile 1, load 1 stands 0, 10, 20, 10 and 0 high, and load 2 adds 10 to each. Pile 2 has load 3.
fn sample_yard() -> Yard {
  var yard = Yard()
  for pile in [1, 2] { yard.add_pile(pile, row) }
  yard.record_tip(Tip { load: 1, pile: 1, at: middle, kg: 40 })
  yard.record_tip(Tip { load: 2, pile: 1, at: middle, kg: 50 })
  yard.record_tip(Tip { load: 3, pile: 2, at: middle, kg: 70 })
  yard
}

fn from_the_middle(kg: Int) -> Scoop { Scoop { pile: 1, at: middle, reach_mm: 0, kg } }

test "a dig moves its weight out of its own pile" {
  var yard = sample_yard()
  expect yard.preview_dig(from_the_middle(15)) == Estimate { untested_kg: 15 }
  expect yard.pile_estimate(1) == Estimate { untested_kg: 90 }

  expect yard.record_dig(1, 0, from_the_middle(15)) == Estimate { untested_kg: 15 }
  expect yard.dig_estimate(1) == Estimate { untested_kg: 15 }
  expect yard.pile_estimate(1) == Estimate { untested_kg: 75 }
  expect yard.pile_estimate(2) == Estimate { untested_kg: 70 }
}

test "a report that's sent twice is counted once" {
  var yard = sample_yard()
  _ = yard.record_dig(1, 0, from_the_middle(5))
  expect yard.add_pile(1, row) fails :duplicate_pile
  expect yard.record_tip(Tip { load: 1, pile: 1, at: middle, kg: 40 }) fails :duplicate_load
  expect yard.record_dig(1, 0, from_the_middle(5)) fails :duplicate_dig
  expect yard.pile_estimate(1) == Estimate { untested_kg: 85 }
}

test "a bad tip is refused, and its number stays free" {
  var yard = sample_yard()
  tip = Tip { load: 4, pile: 1, at: middle, kg: max_load_kg }
  expect yard.record_tip(Tip { ..tip, pile: 9 }) fails :unknown_pile
  expect yard.record_tip(Tip { ..tip, at: outside }) fails :off_the_pile
  expect yard.record_tip(Tip { ..tip, kg: each(-1, 0, max_load_kg + 1) }) fails :bad_weight

  yard.record_tip(tip)
  expect yard.pile_estimate(1).untested_kg == max_load_kg + 90
}

test "a bad dig is refused, and its number stays free" {
  var yard = sample_yard()
  scoop = from_the_middle(30)
  expect yard.record_dig(1, 0, Scoop { ..scoop, pile: 9 }) fails :unknown_pile
  expect yard.record_dig(1, 0, Scoop { ..scoop, at: outside }) fails :off_the_pile
  expect yard.record_dig(1, 0, Scoop { ..scoop, reach_mm: -1 }) fails :bad_reach
  expect yard.record_dig(1, 0, Scoop { ..scoop, kg: 0 }) fails :bad_weight
  expect yard.record_dig(1, 0, Scoop { ..scoop, kg: 31 }) fails :not_enough_ore(30)
  expect yard.preview_dig(Scoop { ..scoop, kg: 31 }) fails :not_enough_ore(30)
  expect yard.dig_estimate(1) fails :unknown_dig

  expect yard.record_dig(1, 0, scoop).untested_kg == 30
}

test "a pile with a bad plan isn't added" {
  var yard = Yard()
  expect yard.add_pile(1, PileSpec { ..row, cell_mm: 0 }) fails :bad_pile_spec
  expect yard.pile_estimate(1) fails :unknown_pile
}
