// Decides how deep a dig goes into each column that the loader can reach.

import ./deal { deal }

// Returns the heights that are left once `kg` has been taken from the highest columns first.
pub fn heights_after(heights: [Int], kg: Int) -> List<Int> {
  require every height in heights { height >= 0 }
  require 0 < kg <= heights.sum()
  claim result.size == heights.size and result.sum() == heights.sum() - kg
  claim every i, height in result { 0 <= height <= heights[i] }

  // No column is cut while another stands more than a kilogram above it.
  claim every i, height in result {
    height == heights[i] or every other in result { other <= height + 1 }
  }

  // Cutting at `high` takes too little, and cutting at `low` takes enough.
  var low = 0, high = heights.max() else panic("there's ore to dig")
  while high - low > 1 {
    invariant 0 <= low < high and excess(heights, high) < kg <= excess(heights, low)

    middle = low + (high - low) / 2
    if kg_over(heights, middle) < kg { high = middle } else { low = middle }
  }

  // Some of the columns that reach `high` give a kilogram more, to make up the weight.
  odd_kg = deal(kg - kg_over(heights, high), heights.count(height => height >= high))
  var after = List<Int>(), dealt = 0
  for at, height in heights {
    invariant dealt == heights[..at].count(done => done >= high)
    invariant after.sum()
      == heights[..at].sum() - excess(heights[..at], high) - odd_kg[..dealt].sum()
    invariant after.size == at and every i, left in after {
      left == min(heights[i], high) or (left == low and heights[i] >= high)
    }

    if height >= high {
      after.push(high - odd_kg[dealt])
      dealt += 1
    } else {
      after.push(height)
    }
  }

  after
}

spec fn excess(heights: [Int], level: Int) -> Int { heights.sum(height => max(height - level, 0)) }

fn kg_over(heights: [Int], level: Int) -> Int {
  claim result == excess(heights, level)

  heights.sum(height => max(height - level, 0))
}
