// A tip that was entered by mistake is cancelled, and the right one is entered.

import /ore/estimate { Estimate }
import /ore/ledger { Account }
import /ore/pad { PileSpec, Point }
import /stockpile { Move, Scoop, Survey, Tip, Yard }
import ./helpers { empty, layers, ore }
import ./two_piles { across, back, between, first_cell, in_place, second_cell, two_piles }

// Pile 1 has 6,000 kg of load 7 at 2 g/t, 4,000 of load 3 at 5 g/t and 2,000 of load 5, untested.
fn three_loads() -> Yard {
  var yard = two_piles()
  yard.record_tip(Tip { load: 5, pile: 1, at: first_cell, kg: 2000 })
  _ = yard.record_result(3, 1, 5000)
  yard
}

const mistake = Tip { load: 3, pile: 1, at: first_cell, kg: 4000 }
const correction = Tip { load: 3, pile: 2, at: between, kg: 400 }

test "a cancelled tip leaves its pile and its account, and the ore above it sinks" {
  var yard = three_loads()
  expect yard.cancel_tip(1, 3) == ore(20, 4000)
  expect layers(yard, 1, first_cell) == [(7, 6000), (5, 2000)]
  expect yard.core(1, first_cell).map(stratum => (stratum.bottom_mm, stratum.top_mm))
    == [(0.0, 3000.0), (3000.0, 4000.0)]
  expect yard.pile_loads(1).map(origin => origin.load) == [5, 7]
  left = ore(12, 6000, 2000)
  expect yard.pile_account(1) == Account { ..empty, tipped: left, remaining: left }
  expect yard.load_balance(3) fails :unknown_load
}

test "cancelled ore is neither mill feed nor a loss" {
  var yard = three_loads()
  _ = yard.cancel_tip(1, 3)
  _ = yard.record_dig(1, 5, across(3000).scoop)
  expect yard.dig_origins(1).map(origin => (origin.load, origin.kg)) == [(5, 2000), (7, 1000)]
  expect yard.mill_feed(0, 10) == ore(2, 1000, 2000)
  expect yard.losses(0, 10) == Estimate {}
}

test "the corrected tip has the load's result, and can be cancelled in its turn" {
  var yard = three_loads()
  _ = yard.cancel_tip(1, 3)
  yard.record_tip(correction)
  expect yard.pile_estimate(2) == ore(2, 400)
  balance = yard.load_balance(3)
  expect (balance.tipped_kg, balance.remaining_kg) == (400, 400)
  expect yard.record_result(3, 0, 9000) fails :outdated_result

  expect yard.cancel_tip(2, 3) == ore(2, 400)
  expect yard.pile_account(2) == empty
}

test "the corrected tip has the load's withdrawal, if that came last" {
  var yard = three_loads()
  _ = yard.withdraw_result(3, 2)
  expect yard.cancel_tip(1, 3) == ore(0, 0, 4000)
  yard.record_tip(correction)
  expect yard.record_result(3, 1, 5000) fails :outdated_result
  expect yard.pile_estimate(2) == ore(0, 0, 400)
}

test "a cancellation's number is checked before its load" {
  var yard = three_loads()
  expect yard.cancel_tip(1, 9) fails :unknown_load
  expect yard.cancel_tip(1, 5) == ore(0, 0, 2000)
  expect yard.cancel_tip(1, 5) fails :duplicate_cancellation
  expect yard.cancel_tip(1, 7) fails :conflicting_cancellation
  expect yard.cancel_tip(1, 9) fails :conflicting_cancellation
  expect yard.cancel_tip(2, 5) fails :unknown_load
  expect yard.pile_estimate(1) == ore(32, 10_000)
}

test "nothing spreads again after a cancellation" {
  var yard = three_loads()
  yard.record_tip(Tip { load: 8, pile: 2, at: first_cell, kg: 1000 })
  yard.record_tip(Tip { load: 9, pile: 2, at: between, kg: 5000 })
  expect layers(yard, 2, first_cell) == [(8, 1000), (9, 2000)]
  expect layers(yard, 2, second_cell) == [(9, 3000)]

  _ = yard.cancel_tip(1, 8)
  expect layers(yard, 2, first_cell) == [(9, 2000)]
  expect layers(yard, 2, second_cell) == [(9, 3000)]
}

test "layers of one load that come to touch are one layer" {
  var yard = three_loads()
  yard.record_tip(Tip { load: 8, pile: 2, at: between, kg: 2000 })
  yard.record_tip(Tip { load: 9, pile: 2, at: first_cell, kg: 500 })
  scoop = Scoop { pile: 2, at: second_cell, reach_mm: 0, kg: 300 }
  _ = yard.record_move(1, Move { scoop, to_pile: 2, to: first_cell })
  expect layers(yard, 2, first_cell) == [(8, 1000), (9, 500), (8, 300)]

  _ = yard.cancel_tip(1, 9)
  expect layers(yard, 2, first_cell) == [(8, 1300)]
}

test "one kilogram that's moved to another pile stops a cancellation" {
  var yard = three_loads()
  _ = yard.record_move(1, across(2001))
  expect yard.cancel_tip(1, each(3, 5)) fails :ore_already_moved

  // The number is still free, and the load that wasn't moved can go.
  expect yard.cancel_tip(1, 7) == ore(12, 6000)
  expect yard.record_move(1, across(2001)) fails :duplicate_move
  moved = Estimate { tested_kg: 1, untested_kg: 2000, gold_ug: 5000 }
  left = Estimate { tested_kg: 3999, gold_ug: 19_995_000 }
  expect yard.pile_account(1)
    == Account { ..empty, tipped: ore(20, 4000, 2000), moved_out: moved, remaining: left }
  expect yard.pile_account(2) == Account { ..empty, moved_in: moved, remaining: moved }
}

test "a cancellation doesn't erase ore that was weighed onto another pile" {
  var yard = three_loads()
  _ = yard.record_move(1, across(3000))
  expect yard.cancel_tip(1, 3) fails :ore_already_moved
  expect yard.pile_estimate(2) == ore(5, 1000, 2000)
}

test "ore that has come back was still moved, but ore that's been removed is named first" {
  var yard = three_loads()
  _ = yard.record_move(1, across(3000))
  _ = yard.record_move(2, back(3000))
  expect yard.cancel_tip(1, 3) fails :ore_already_moved
  expect yard.cancel_tip(1, 7) == ore(12, 6000)

  _ = yard.record_dig(1, 5, across(2001).scoop)
  expect yard.cancel_tip(2, 3) fails :ore_already_removed
}

test "a move within one pile doesn't stop a cancellation" {
  var yard = three_loads()
  _ = yard.record_move(1, in_place(3000))
  expect yard.cancel_tip(1, 3) == ore(20, 4000)
  expect yard.pile_estimate(1) == ore(12, 6000, 2000)
  expect yard.record_move(1, in_place(3000)) fails :duplicate_move
}

test "one kilogram that's milled or written off, on any pile, stops a cancellation" {
  var yard = three_loads()
  _ = yard.record_dig(1, 5, across(2000).scoop)
  _ = yard.record_move(1, across(1))
  _ = if each(true, false) {
    yard.record_dig(2, 5, Scoop { pile: 2, at: between, reach_mm: 1000, kg: 1 })
  } else {
    yard.record_write_off(1, 5, Survey { pile: 2, at: between, reach_mm: 1000, height_mm: 0 })
  }

  expect yard.cancel_tip(1, 3) fails :ore_already_removed
  expect yard.load_balance(3).remaining_kg == 3999

  // The number is still free, and the load underneath is still whole.
  expect yard.cancel_tip(1, 7) == ore(12, 6000)
}

test "a late repeat neither brings a mistake back nor cancels its correction" {
  var yard = three_loads()
  _ = yard.cancel_tip(1, 3)
  expect yard.record_tip(mistake) fails :duplicate_load

  yard.record_tip(correction)
  expect yard.record_tip(mistake) fails :duplicate_load
  expect yard.record_tip(Tip { ..mistake, kg: 401 }) fails :conflicting_load
  expect yard.cancel_tip(1, 3) fails :duplicate_cancellation
  expect yard.load_balance(3).remaining_kg == 400

  _ = yard.cancel_tip(2, 3)
  expect yard.record_tip(each(mistake, correction)) fails :duplicate_load
  expect yard.load_balance(3) fails :unknown_load
}

test "a tip that was wrongly cancelled can be entered a millimeter away" {
  var yard = three_loads()
  _ = yard.cancel_tip(1, 3)
  yard.record_tip(Tip { ..mistake, at: Point { x_mm: 501, y_mm: 500 } })
  expect layers(yard, 1, first_cell) == [(7, 6000), (5, 2000), (3, 4000)]
}

test "a withdrawal that arrives while a tip is cancelled leaves its correction untested" {
  var yard = three_loads()
  _ = yard.cancel_tip(1, 3)
  expect yard.withdraw_result(3, 2).is_empty()
  expect yard.load_balance(each(3, 9)) fails :unknown_load
  expect yard.cancel_tip(2, each(3, 9)) fails :unknown_load
  expect yard.record_result(3, 1, 5000) fails :outdated_result
  expect yard.record_result(9, 2, 1000) fails :unknown_load
  expect yard.withdraw_result(9, 2) fails :unknown_load

  yard.record_tip(correction)
  expect yard.pile_estimate(2) == ore(0, 0, 400)
}

test "a result that arrives while a tip is cancelled grades its correction" {
  var yard = three_loads()
  _ = yard.cancel_tip(1, 3)
  expect yard.record_result(3, 1, 9000) fails :conflicting_result
  expect yard.record_result(3, 2, -1) fails :bad_grade
  expect yard.record_result(3, 2, 9000).is_empty()

  yard.record_tip(correction)
  expect yard.pile_estimate(2) == Estimate { tested_kg: 400, gold_ug: 3_600_000 }
}
