fn blend_of(parts: [(LoadId, Int)]) -> Blend {
  var mix = Mix()
  for (load, kg) in parts { mix.add(load, kg) }
  Blend(mix)
}

fn Blend.served(edit self, due: Int) -> List<(LoadId, Int)> {
  var column = Column()
  @serve(due, edit column)
  column.layers.map(layer => (layer.load, layer.top - layer.bottom))
}

test "a cell gets some of each load, with the lowest number at the bottom" {
  var blend = blend_of([(7, 10), (-2, 30), (3, 20)])
  expect blend.served(6) == [(-2, 3), (3, 2), (7, 1)]
  expect blend.served(1) == [(3, 1)]
  expect blend.served(53) == [(-2, 27), (3, 17), (7, 9)]
}

test "the heaviest move is shared exactly" {
  var blend = blend_of([(1, 999_999_998), (2, 1), (3, 1)])
  expect blend.served(999_999_999) == [(1, 999_999_997), (2, 1), (3, 1)]
  expect blend.served(1) == [(1, 1)]
}

const billion = 1_000_000_000

type Few = Int where 1 <= it <= 40

test "cells are served as if from a line of single kilograms" (
  parts: [(i8, Few); 6],
  dues: [Few; 12],
) {
  var blend = blend_of(parts.map(((load, kg)) => (Int(load), Int(kg))))
  var line = parts.flat_map(((load, kg)) => List.filled(kg, Int(load))).sorted()
  var earlier = List<Int>()
  for wanted in dues {
    if line.is_empty() { break }

    due = min(wanted, line.size)
    fraction = (due + earlier.count(other => other == due)) * 618_033_989 % billion
    earlier.push(due)
    places = List.filled_by(due, i => (i * billion + fraction) * line.size / (due * billion))
    expect blend.served(due).flat_map(((load, kg)) => List.filled(kg, load))
      == places.map(place => line[place])
    for place in reverse places { _ = line.remove(place) }
  }
}
