// Ore is kept in whole kilograms, so a thin layer can't go to every cell, or come from every cell.
// These test that no side of a pile is favored when that happens.

import /ore/pad { PileSpec, Point }
import /stockpile { Move, Scoop, Survey, Tip, Yard }

// Here a kilogram stands 56 mm high.
const fine = PileSpec {
  cells_x: 81,
  cells_y: 81,
  cell_mm: 100,
  kg_per_m3: 1800,
  repose_degrees: 37,
}

const middle = Point { x_mm: 4050, y_mm: 4050 }

test "a small load on a heap's peak puts its gold on every side" {
  var yard = Yard()
  yard.add_pile(1, fine)
  yard.record_tip(Tip { load: 1, pile: 1, at: middle, kg: 80_000 })
  yard.record_tip(Tip { load: 2, pile: 1, at: middle, kg: 1500 })
  _ = yard.record_result(2, 0, 10_000)

  // Each reach covers about a sixth of the heap, which has 15 g in all.
  (x_mm, y_mm) = each((4050, 2050), (4050, 6050), (2050, 4050), (6050, 4050))
  shown = yard.preview_dig(Scoop { pile: 1, at: Point { x_mm, y_mm }, reach_mm: 1500, kg: 15_000 })
  expect 2.0 < shown.gold_grams() < 2.6
}

test "a shallow dig of a level floor takes from both its halves" {
  var yard = Yard()
  yard.add_pile(1, PileSpec { ..fine, cells_x: 20, cells_y: 20, repose_degrees: 80 })
  for cell in 0..400 {
    at = Point { x_mm: cell % 20 * 100 + 50, y_mm: cell / 20 * 100 + 50 }
    yard.record_tip(Tip { load: cell, pile: 1, at, kg: 2 })
    _ = yard.record_result(cell, 0, if cell < 200 { 10_000 } else { 0 })
  }

  scoop = Scoop { pile: 1, at: Point { x_mm: 1000, y_mm: 1000 }, reach_mm: 2000, kg: 150 }
  expect yard.preview_dig(scoop).grams_per_tonne() == 5.0
}

// Moves a bucket onto pile 2. Its loads are numbered from 1, and have these weights.
fn land_bucket(edit yard: Yard, weights: [Int], to: Point) {
  at = Point { x_mm: 0, y_mm: 0 }
  yard.add_pile(1, PileSpec { ..fine, cells_x: 1, cells_y: 1, cell_mm: 1000 })
  for i, kg in weights { yard.record_tip(Tip { load: i + 1, pile: 1, at, kg }) }
  scoop = Scoop { pile: 1, at, reach_mm: 0, kg: weights.sum() }
  _ = yard.record_move(1, Move { scoop, to_pile: 2, to })
}

test "a bucket that's moved onto a large heap has its grade on every side" {
  grades: List<Int> = if each(true, false) { [0, 10] } else { List.filled_by(20, i => i + 1) }
  peak = Point { x_mm: 40_000, y_mm: 40_000 }
  var yard = Yard()
  yard.add_pile(2, PileSpec { ..fine, cells_x: 320, cells_y: 320, cell_mm: 250 })
  yard.record_tip(Tip { load: 99, pile: 2, at: peak, kg: 20_000_000 })
  land_bucket(edit yard, List.filled(grades.size, 20_000 / grades.size), peak)
  for i, grade in grades { _ = yard.record_result(i + 1, 1, grade * 1000) }

  blended = F64(grades.sum()) / F64(grades.size)
  for (x, y, kg) in [(40, 25, 2206), (40, 55, 2205), (25, 40, 2200), (55, 40, 2195)] {
    at = Point { x_mm: x * 1000, y_mm: y * 1000 }
    side = yard.preview_write_off(Survey { pile: 2, at, reach_mm: 8000, height_mm: 0 })
    expect side.tested_kg == kg
    expect side.grams_per_tonne() is some(grade) and 0.95 * blended < grade < 1.05 * blended
  }
}

// Lands a bucket on a heap in the middle of a fine grid. In each half of the grid, every load has
// to be the same part of the landed ore as it was of the bucket, to within five points in a
// hundred.
fn expect_blended(cells_x: Int, cells_y: Int, heap_kg: Int, weights: [Int]) {
  peak = Point { x_mm: cells_x * 50, y_mm: cells_y * 50 }
  var yard = Yard()
  yard.add_pile(2, PileSpec { ..fine, cells_x, cells_y })
  if heap_kg > 0 {
    yard.record_tip(Tip { load: 0, pile: 2, at: peak, kg: heap_kg })
  }

  land_bucket(edit yard, weights, peak)

  // The kilograms of each load in the west, east, south and north halves.
  var halves = List.filled(4, List.filled(weights.size, 0))
  for cell in 0..cells_x * cells_y {
    at = Point { x_mm: cell % cells_x * 100, y_mm: cell / cells_x * 100 }
    for stratum in yard.core(2, at) {
      if stratum.load == 0 { continue }

      halves[if at.x_mm < peak.x_mm { 0 } else { 1 }][stratum.load - 1] += stratum.kg
      halves[if at.y_mm < peak.y_mm { 2 } else { 3 }][stratum.load - 1] += stratum.kg
    }
  }

  for half in halves {
    for i, kg in weights {
      expect (F64(half[i]) / F64(half.sum()) - F64(kg) / F64(weights.sum())).abs() < 0.05
    }
  }
}

// These range from a cone on bare ground to a landing that most cells get none of.
type Cells = Int where 30 <= it <= 90
type HeapTonnes = Int where 0 <= it <= 500
type LoadKg = Int where 500 <= it <= 3000

test "no side of a landing is favored with any load" (
  cells_x: Cells,
  cells_y: Cells,
  heap: HeapTonnes,
  first: LoadKg,
  others: [LoadKg?; 5],
) {
  weights = [Int(first)] + others.filter_map(kg => kg).map(kg => Int(kg))
  expect_blended(cells_x, cells_y, heap * 1000, weights)
}

// Cells that are due one kilogram and two alternate in a pattern, which a blend mustn't fall into
// step with. This heap fills its 400 cells, so these weights try every such pattern.
test "no weight of bucket lands unblended" {
  kg = each(400..=800)
  expect_blended(20, 20, 100_000, [kg / 2, kg - kg / 2])
}
