// A caller may send any numbers at all, and the ends of each range have to work.

import /ore/estimate { Estimate }
import /ore/pad { PileSpec, Point }
import /stockpile { Move, Scoop, Survey, Tip, Yard }
import ./helpers { wide }

test "no numbers from a caller can stop a call" (
  odd: PileSpec,
  at: Point,
  reach_mm: Int,
  kg: Int,
  grade: Int,
) {
  var yard = Yard()
  yard.add_pile(1, PileSpec {
    ..odd,
    cells_x: odd.cells_x % 20,
    cells_y: odd.cells_y % 20,
  }) catch :bad_pile_spec {
    yard.add_pile(1, PileSpec { ..wide, cells_x: 4, cells_y: 3, kg_per_m3: 6 })
  }

  yard.record_tip(Tip { load: 1, pile: 1, at: Point { x_mm: 0, y_mm: 0 }, kg: 1000 })
  yard.record_tip(Tip { load: 2, pile: 1, at, kg }) catch _ {}
  _ = yard.record_dig(1, kg, Scoop { pile: 1, at, reach_mm, kg }) catch _ {}
  _ = yard.record_move(1, Move {
    scoop: Scoop { pile: 1, at, reach_mm, kg },
    to_pile: 1,
    to: at,
  }) catch _ {}

  _ = yard.record_write_off(1, kg, Survey { pile: 1, at, reach_mm, height_mm: grade }) catch _ {}
  _ = yard.record_result(1, kg, grade) catch _ {}
  _ = yard.cancel_tip(kg, 2) catch _ {}
  _ = yard.core(1, at) catch _ {}

  balance = yard.load_balance(1)
  expect balance.remaining_kg + balance.removed_kg == 1000
}

// Generated plans are seldom valid, so this tries the ends of each range together.
test "the smallest and largest of everything is accepted, and adds up" {
  (cells_x, cells_y) = each((1, 1), (3, 2), (4000, 1), (1, 4000))
  (cell_mm, kg_per_m3, repose_degrees) = (each(1, 100_000), each(1, 25_000), each(1, 89))
  kg = each(1, 1_000_000_000)
  (first, last) = (Int.min_value(), Int.max_value())
  near = Point { x_mm: 0, y_mm: 0 }
  far = Point { x_mm: cells_x * cell_mm - 1, y_mm: cells_y * cell_mm - 1 }

  var yard = Yard()
  yard.add_pile(first, PileSpec { cells_x, cells_y, cell_mm, kg_per_m3, repose_degrees })
  yard.record_tip(Tip { load: last, pile: first, at: near, kg })
  yard.record_tip(Tip { load: first, pile: first, at: far, kg })
  expect yard.core(first, near).all(stratum => stratum.bottom_mm < stratum.top_mm < F64.infinity())

  everything = Scoop { pile: first, at: far, reach_mm: last, kg: 2 * kg }
  expect yard.preview_dig(Scoop { ..everything, kg: last }) fails :not_enough_ore(found)
    and found == 2 * kg
  expect yard.record_move(first, Move {
    scoop: Scoop { ..everything, kg },
    to_pile: first,
    to: near,
  }) == Estimate { untested_kg: kg }

  expect yard.record_dig(last, first, everything) == Estimate { untested_kg: 2 * kg }
  expect yard.dig_origins(last).map(origin => (origin.load, origin.kg)) == [(first, kg), (last, kg)]
  expect yard.pile_estimate(first) == Estimate {}

  // One load is pure gold.
  expect yard.record_result(last, first, 1_000_000_000).map(revision => revision.dig) == [last]
  feed = yard.mill_feed(first, last)
  expect feed.untested_kg == kg and feed.gold_grams() == F64(kg) * 1000.0
  expect feed.grams_per_tonne() == 1e6
}
