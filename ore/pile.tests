import ./pad { PileSpec }

// Five cells in a row, where a slope comes to rest at 10 kg from one cell to the next.
fn empty_row() -> Pile {
  plan = PileSpec { cells_x: 5, cells_y: 1, cell_mm: 1000, kg_per_m3: 10, repose_degrees: 45 }
  Pile(Pad.of(plan) else panic("the plan is valid"))
}

const middle = Point { x_mm: 2500, y_mm: 500 }

// Load 1 stands 0, 10, 20, 10 and 0 high, and load 2 adds 10 to each.
fn two_loads() -> Pile {
  var pile = empty_row()
  pile.tip(1, middle, 40)
  pile.tip(2, middle, 50)
  pile
}

test "the last load in is the first one out" {
  var pile = two_loads()
  expect pile.dig(middle, 0, 10).parts == Map.of_pairs([(2, 10)])
  expect pile.dig(middle, 0, 5).parts == Map.of_pairs([(1, 5)])
  expect pile.mix.parts == Map.of_pairs([(1, 35), (2, 40)])
}

test "a dig levels the columns in its reach, and leaves the others" {
  var pile = two_loads()
  expect pile.kg_in_reach(middle, 1000) == 70
  expect pile.dig(middle, 1000, 55).parts == Map.of_pairs([(1, 25), (2, 30)])
  expect pile.columns.map(column => column.height()) == [10, 5, 5, 5, 10]
}

test "a preview shows what the dig then takes" {
  var pile = two_loads()
  kg = each(1, 11, 40, 70)
  shown = pile.preview_dig(middle, 1000, kg)
  expect pile.dig(middle, 1000, kg).parts == shown.parts
}

test "a pile that's dug out is empty" {
  var pile = two_loads()
  expect pile.dig(middle, 2000, 90).parts == Map.of_pairs([(1, 40), (2, 50)])
  expect pile.mix.parts.is_empty() and pile.columns.all(column => column.layers.is_empty())
}

test "moved ore lands as a cone, with both its loads in every cell" {
  var from = two_loads(), to = empty_row()
  to.land(from.dig(middle, 2000, 90), middle)
  expect to.columns.map(column => column.layers.map(layer => layer.top))
    == [[5, 10], [9, 20], [13, 30], [8, 20], [5, 10]]
  expect to.mix.parts == Map.of_pairs([(1, 40), (2, 50)])
}

test "a load is taken out of every cell, and nothing spreads again" {
  var pile = two_loads()
  pile.remove_load(1)
  expect pile.columns.map(column => column.height()) == [10, 10, 10, 10, 10]
  expect pile.mix.parts == Map.of_pairs([(2, 50)])
}
