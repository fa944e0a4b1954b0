// A pile's account says where all its ore came from, and where it went.

import /ore/ledger { Account }
import /stockpile { Tip }
import ./helpers { empty, ore }
import ./two_piles { across, back, first_cell, in_place, low_spot, moved_and_dug, two_piles }

test "an account covers a pile's whole life, by the results so far" {
  var yard = moved_and_dug()
  _ = yard.record_write_off(1, 6, low_spot)
  _ = yard.record_result(3, 2, 5000)
  expect yard.pile_account(1) == Account {
    ..empty,
    tipped: ore(32, 10_000),
    moved_out: ore(22, 5000),
    remaining: ore(10, 5000),
  }

  expect yard.pile_account(2) == Account {
    ..empty,
    moved_in: ore(22, 5000),
    milled: ore(12, 3000),
    written_off: ore(3, 600),
    remaining: ore(7, 1400),
  }

  _ = yard.withdraw_result(3, 3)
  expect yard.pile_account(2) == Account {
    ..empty,
    moved_in: ore(2, 1000, 4000),
    milled: ore(2, 1000, 2000),
    written_off: ore(0, 0, 600),
    remaining: ore(0, 0, 1400),
  }
}

test "a move within a pile is neither in nor out" {
  var yard = two_piles()
  for id, kg in [1000, 5000] { _ = yard.record_move(id, in_place(kg)) }

  expect yard.pile_account(1)
    == Account { ..empty, tipped: ore(12, 6000, 4000), remaining: ore(12, 6000, 4000) }
}

test "ore that goes back and forth counts each time, even beyond 64 bits of gold" {
  var yard = two_piles()
  kg = 1_000_000_000
  yard.record_tip(Tip { load: 8, pile: 1, at: first_cell, kg })
  _ = yard.record_result(8, 1, 1_000_000_000)

  for trip in 0..20 {
    _ = yard.record_move(2 * trip, across(kg))
    _ = yard.record_move(2 * trip + 1, back(kg))
  }

  carried = ore(20 * kg * 1000, 20 * kg)
  expect yard.pile_account(2) == Account { ..empty, moved_in: carried, moved_out: carried }
}

test "a new pile's account is empty, and an unknown pile has none" {
  expect two_piles().pile_account(2) == empty
  expect two_piles().pile_account(9) fails :unknown_pile
}
