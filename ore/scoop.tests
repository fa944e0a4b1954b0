test heights_after {
  [50, 80, 20], 10  => [50, 70, 20]
  [50, 80, 20], 40  => [45, 45, 20]
  [50, 80, 20], 41  => [44, 45, 20]
  [50, 80, 20], 149 => [0, 0, 1]
  [50, 80, 20], 150 => [0, 0, 0]
  [0, 1, 0], 1      => [0, 0, 0]
}

test "a dig ends up as if each kilogram came from the highest column" (
  ground: [u8; 6],
  wanted: u16,
) {
  var heights = ground.map(height => Int(height))
  heights[0] += 1
  kg = wanted % heights.sum() + 1
  after = heights_after(heights, kg)

  // The highest columns give a kilogram each, and the last few are evenly spaced among them.
  var left = kg
  while left > 0 {
    highest = List.filled_by(6, at => at).filter(at => heights[at] == heights.max())
    count = min(left, highest.size)
    for n in 0..count { heights[highest[n * highest.size / count]] -= 1 }
    left -= count
  }

  expect after == heights
}

type Few = Int where 1 <= it <= 40

test "every stretch of a level floor gives its share, to within a kilogram" (
  columns: Few,
  height: Few,
  wanted: u16,
) {
  kg = wanted % (columns * height) + 1
  after = heights_after(List<Int>.filled(columns, height), kg)
  for from in 0..columns {
    for until in from..=columns {
      given = after[from..until].sum(left => height - left)
      expect (given * columns - kg * (until - from)).abs() < columns
    }
  }
}
