fn three_layers() -> Column {
  var column = Column {}
  for (load, kg) in [(1, 100), (2, 50), (1, 10)] { column.add_layer(load, kg) }
  column
}

fn ore_above(column: Column, level: Int) -> Map<LoadId, Int> {
  var found = Mix()
  column.collect_above(level, edit found)
  found.parts
}

test "the ore above a level is counted by its load" {
  expect ore_above(three_layers(), 160).is_empty()
  expect ore_above(three_layers(), 150) == Map.of_pairs([(1, 10)])
  expect ore_above(three_layers(), 120) == Map.of_pairs([(1, 10), (2, 30)])
  expect ore_above(three_layers(), 0) == Map.of_pairs([(1, 110), (2, 50)])
}

test "touching layers of one load are one layer" {
  var column = three_layers()
  column.add_layer(1, 5)
  expect column.layers.map(layer => (layer.load, layer.top)) == [(1, 100), (2, 150), (1, 165)]

  column.remove_above(120)
  column.add_layer(2, 5)
  expect column.layers.map(layer => (layer.load, layer.top)) == [(1, 100), (2, 125)]
}

test "a cut splits the layer that it passes through" {
  var column = three_layers()
  column.remove_above(120)
  expect column.layers
    == [Layer { load: 1, bottom: 0, top: 100 }, Layer { load: 2, bottom: 100, top: 120 }]
}

test "a cut leaves the column's ore, less what was above it" {
  level = each(0, 1, 99, 100, 101, 150, 160, 161)
  var column = three_layers(), expected = Mix(), removed = Mix()
  column.collect_above(0, edit expected)
  column.collect_above(level, edit removed)
  expected.subtract(removed)

  column.remove_above(level)
  expect ore_above(column, 0) == expected.parts
  expect column.height() == min(level, 160)
}

fn layers_without(load: LoadId) -> List<(LoadId, Int, Int)> {
  var column = three_layers()
  column.remove_load(load)
  column.layers.map(layer => (layer.load, layer.bottom, layer.top))
}

test "ore sinks when a load is taken from under it, and joins its own load" {
  expect layers_without(1) == [(2, 0, 50)]
  expect layers_without(2) == [(1, 0, 110)]
  expect layers_without(3) == [(1, 0, 100), (2, 100, 150), (1, 150, 160)]
}
