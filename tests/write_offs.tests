// Ore that a survey didn't find leaves its pile, and isn't mill feed.

import /ore/estimate { Estimate }
import /ore/pad { PileSpec, Point }
import /stockpile { Balance, Problem, Revision, Survey, Tip, Yard }
import ./helpers { weights, wide }
import ./two_piles { across, first_cell, low_spot, moved_and_dug, top_half, two_piles }

const bare = Survey { pile: 2, at: first_cell, reach_mm: 5000, height_mm: 0 }

test "a write-off follows the results, but is neither mill feed nor a revision" {
  var yard = moved_and_dug()
  expect yard.dig_origins(1).map(origin => (origin.load, origin.kg)) == [(3, 2000), (7, 1000)]
  expect yard.preview_write_off(low_spot) == Estimate { untested_kg: 600 }
  expect yard.record_write_off(1, 6, low_spot) == Estimate { untested_kg: 600 }

  before = Estimate { tested_kg: 1000, untested_kg: 2000, gold_ug: 2_000_000 }
  after = Estimate { tested_kg: 3000, gold_ug: 12_000_000 }
  expect yard.record_result(3, 2, 5000) == [Revision { dig: 1, time: 5, before, after }]
  expect yard.mill_feed(0, 10) == after
  expect yard.losses(6, 7) == Estimate { tested_kg: 600, gold_ug: 3_000_000 }
  expect yard.losses(0, 6) == Estimate {}
  expect yard.load_balance(3) == Balance {
    tipped_kg: 4000,
    remaining_kg: 1400,
    removed_kg: 2600,
    milled_kg: 2000,
    written_off_kg: 600,
  }
}

test "a write-off that finds nothing is recorded, so its repeat takes no later ore" {
  var yard = two_piles()
  expect yard.record_write_off(1, 6, Survey { ..bare, height_mm: -1 }) fails :bad_height
  expect yard.record_write_off(1, 6, bare) == Estimate {}

  _ = yard.record_move(1, across(5000))
  expect yard.record_write_off(1, 6, bare) fails :duplicate_write_off
  expect yard.record_write_off(1, 7, bare) fails :conflicting_write_off
  expect yard.record_write_off(1, 6, Survey { ..bare, pile: 9 }) fails :conflicting_write_off
  expect yard.pile_estimate(2) == top_half

  expect yard.record_write_off(2, 6, Survey { ..bare, height_mm: Int.max_value() }) == Estimate {}
  expect yard.record_write_off(3, 6, bare) == top_half
  expect yard.pile_estimate(2) == Estimate {} and yard.pile_loads(2).is_empty()
}

test "a survey's pile, point, reach and height are checked in that order" {
  var yard = moved_and_dug()
  bad = Survey { pile: 9, at: Point { x_mm: 2000, y_mm: 500 }, reach_mm: -1, height_mm: -1 }
  (survey, problem) = each(
    (bad, Problem.unknown_pile),
    (Survey { ..bad, pile: 2 }, Problem.off_the_pile),
    (Survey { ..bad, pile: 2, at: first_cell }, Problem.bad_reach),
    (Survey { ..bare, height_mm: Int.min_value() }, Problem.bad_height),
  )

  expect yard.preview_write_off(survey) fails shown and shown == problem
  expect yard.record_write_off(1, 6, survey) fails found and found == problem
}

test "a cell keeps whole kilograms, and those out of reach keep everything" {
  var yard = two_piles()
  yard.add_pile(4, wide)
  at = Point { x_mm: 10_500, y_mm: 10_500 }
  yard.record_tip(Tip { load: 8, pile: 4, at, kg: 10_000 })

  var expected = weights(yard, 4)
  expected[410] = 181
  _ = yard.record_write_off(1, 6, Survey { pile: 4, at, reach_mm: 0, height_mm: 101 })
  expect weights(yard, 4) == expected
}

test "the greatest height finds nothing, on the smallest cell or the largest" {
  var yard = Yard()
  at = Point { x_mm: 0, y_mm: 0 }
  yard.add_pile(1, PileSpec { ..wide, cell_mm: each(1, 100_000), kg_per_m3: each(1, 25_000) })
  yard.record_tip(Tip { load: 1, pile: 1, at, kg: 1_000_000_000 })

  survey = Survey { pile: 1, at, reach_mm: Int.max_value(), height_mm: Int.max_value() }
  expect yard.record_write_off(1, 0, survey) == Estimate {}
  expect yard.record_write_off(2, 0, Survey { ..survey, height_mm: 0 }).untested_kg == 1_000_000_000
}
