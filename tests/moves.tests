// Ore that's carried from place to place keeps its loads, and isn't mill feed.

import /ore/estimate { Estimate }
import /ore/pad { Point }
import /stockpile { Balance, Move, Origin, Scoop, Tip }
import ./helpers { layers, weights, wide }
import ./two_piles { across, between, first_cell, in_place, second_cell, top_half, two_piles }

test "a move lifts what a dig would, and lands it blended" {
  var yard = two_piles()
  expect yard.preview_dig(across(5000).scoop) == top_half
  expect yard.record_move(1, across(5000)) == top_half
  expect layers(yard, 2, each(first_cell, second_cell)) == [(3, 2000), (7, 500)]
  expect layers(yard, 1, first_cell) == [(7, 5000)]
  expect yard.load_balance(3) == Balance {
    tipped_kg: 4000,
    remaining_kg: 4000,
    removed_kg: 0,
    milled_kg: 0,
    written_off_kg: 0,
  }

  expect yard.mill_feed(Int.min_value(), Int.max_value()) == Estimate {}
}

test "a pile lists the loads that are in it now" {
  var yard = two_piles()
  _ = yard.record_move(1, across(5000))
  expect yard.pile_loads(1) == [Origin { load: 7, kg: 5000, grade_ppb: 2000 }]
  expect yard.pile_loads(2) == [
    Origin { load: 3, kg: 4000, grade_ppb: none },
    Origin { load: 7, kg: 1000, grade_ppb: 2000 },
  ]
  expect yard.pile_loads(9) fails :unknown_pile
}

test "moved ore gets its result, and only its digs are revised" {
  var yard = two_piles()
  _ = yard.record_move(1, across(5000))
  expect yard.record_result(3, 2, 5000).is_empty()
  expect yard.pile_estimate(2) == Estimate { tested_kg: 5000, gold_ug: 22_000_000 }

  _ = yard.record_dig(1, 5, Scoop { pile: 2, at: between, reach_mm: 1000, kg: 3000 })
  expect yard.withdraw_result(3, 3).map(revision => revision.dig) == [1]
}

test "odd kilograms go by their places in the line" {
  var yard = two_piles()
  _ = yard.record_move(1, across(4003))
  expect layers(yard, 2, first_cell) == [(3, 2001), (7, 1)]
  expect layers(yard, 2, second_cell) == [(3, 1999), (7, 2)]
}

test "ore that lands on its own load joins that layer" {
  var yard = two_piles()
  _ = yard.record_move(1, in_place(1000))
  expect layers(yard, 1, first_cell) == [(7, 6000), (3, 4000)]

  _ = yard.record_move(2, in_place(5000))
  expect layers(yard, 1, first_cell) == [(7, 5000), (3, 4000), (7, 1000)]
}

test "a move lands in the shape of a tip" {
  var yard = two_piles()
  for pile in [3, 4] { yard.add_pile(pile, wide) }
  at = Point { x_mm: 10_500, y_mm: 10_500 }
  _ = yard.record_move(1, Move { ..across(10_000), to_pile: 3, to: at })
  yard.record_tip(Tip { load: 8, pile: 4, at, kg: 10_000 })
  expect weights(yard, 3) == weights(yard, 4)
}

test "a move is checked as a dig and then as a tip, and a refused one's number stays free" {
  var yard = two_piles()
  move = across(5000)
  outside = Point { x_mm: 2000, y_mm: 500 }
  expect yard.record_move(1, Move { ..move, to_pile: 9 }) fails :unknown_pile
  expect yard.record_move(1, Move { ..move, to: outside }) fails :off_the_pile

  lost = Move { ..move, to_pile: 9 }
  scoop = move.scoop
  expect yard.record_move(1, Move {
    ..lost,
    scoop: Scoop { ..scoop, at: outside },
  }) fails :off_the_pile

  expect yard.record_move(1, Move {
    ..lost,
    scoop: Scoop { ..scoop, reach_mm: -1 },
  }) fails :bad_reach

  expect yard.record_move(1, Move { ..across(0), to_pile: 9 }) fails :bad_weight
  expect yard.record_move(1, Move { ..across(10_001), to_pile: 9 }) fails :not_enough_ore(10_000)
  expect layers(yard, 1, first_cell) == [(7, 6000), (3, 4000)]

  expect yard.record_move(1, move) == top_half
}

test "a move can't weigh more than a tip may" {
  var yard = two_piles()
  yard.record_tip(Tip { load: 8, pile: 1, at: first_cell, kg: 1_000_000_000 })
  expect yard.record_move(1, Move { ..across(1_000_000_001), to_pile: 9 }) fails :unknown_pile
  expect yard.record_move(1, across(1_000_000_001)) fails :bad_weight
  expect yard.record_move(1, across(1_000_000_000)) == Estimate { untested_kg: 1_000_000_000 }
}

test "a move that's sent twice is made once, and another with its number isn't called a repeat" {
  var yard = two_piles()
  move = across(5000)
  _ = yard.record_move(1, move)
  other = each(
    Move { ..move, to: Point { x_mm: 1001, y_mm: 500 } },
    Move { ..move, to_pile: 9 },
    Move { ..move, scoop: Scoop { ..move.scoop, reach_mm: 1 } },
    across(4999),
  )

  expect yard.record_move(1, move) fails :duplicate_move
  expect yard.record_move(1, other) fails :conflicting_move
  expect layers(yard, 1, first_cell) == [(7, 5000)] and yard.pile_estimate(2) == top_half
}
