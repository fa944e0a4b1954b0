// The plant sends a report again whenever it isn't sure that it arrived. These test that a repeat
// is told from a report that's different or outdated.

import sim
import /ore/estimate { Estimate }
import /ore/pad { PileSpec, Point }
import /stockpile { Balance, Scoop, Tip, Yard }
import ./helpers { LabReport, wide }

const middle = Point { x_mm: 10_000, y_mm: 10_000 }
const first_tip = Tip { load: 1, pile: 1, at: middle, kg: 90_000 }
const first_scoop = Scoop { pile: 1, at: middle, reach_mm: 2000, kg: 18_000 }

// Load 1 is alone on pile 1, untested, and dig 1 took a fifth of it at time 5.
fn one_dug_load() -> Yard {
  var yard = Yard()
  yard.add_pile(1, wide)
  yard.record_tip(first_tip)
  _ = yard.record_dig(1, 5, first_scoop)
  yard
}

fn LabReport.is_accepted_by(self, edit yard: Yard) -> Bool {
  _ = @send(edit yard) catch _ { return false }
  true
}

test "an old result that's sent again doesn't undo its correction" {
  var yard = one_dug_load()
  expect yard.record_result(1, 10, 4200).map(revision => revision.after.gold_grams()) == [75.6]
  expect yard.record_result(1, 20, 2100).map(revision => revision.after.gold_grams()) == [37.8]
  expect yard.record_result(1, 10, 4200) fails :outdated_result
  expect yard.record_result(1, 20, 2100).is_empty()
  expect yard.mill_feed(0, 10).gold_grams() == 37.8
  expect yard.pile_estimate(1) == Estimate { tested_kg: 72_000, gold_ug: 151_200_000 }
}

test "a result, its withdrawal and a new result end the same in any order" {
  reports = [
    LabReport { load: 1, time: 10, grade: 4200 },
    LabReport { load: 1, time: 20, grade: none },
    LabReport { load: 1, time: 30, grade: 3000 },
  ]

  order = each([0, 1, 2], [0, 2, 1], [1, 0, 2], [1, 2, 0], [2, 0, 1], [2, 1, 0])
  var yard = one_dug_load()
  for _ in 0..2 {
    for at in order { _ = reports[at].is_accepted_by(edit yard) }
    expect yard.dig_estimate(1) == Estimate { tested_kg: 18_000, gold_ug: 54_000_000 }
  }
}

test "a withdrawal that arrives before its result still withdraws it" {
  var yard = one_dug_load()
  expect yard.withdraw_result(1, 20).is_empty()
  expect yard.record_result(1, 10, 4200) fails :outdated_result
  expect yard.record_result(1, 20, 0) fails :conflicting_result
  expect yard.dig_estimate(1) == Estimate { untested_kg: 18_000 }
}

test "a result that revises nothing still becomes the latest" {
  var yard = one_dug_load()
  _ = yard.record_result(1, 10, 4200)
  expect yard.record_result(1, 30, 4200).is_empty()
  expect yard.record_result(1, 20, 2100) fails :outdated_result
  expect yard.record_result(1, 30, 4300) fails :conflicting_result
  expect yard.withdraw_result(1, 30) fails :conflicting_result
  expect yard.record_result(1, 20, -1) fails :bad_grade
  expect yard.dig_estimate(1).gold_grams() == 75.6
}

test "a refused result leaves no time behind, and each load has its own" {
  var yard = one_dug_load()
  expect yard.record_result(1, 99, -1) fails :bad_grade
  expect yard.record_result(2, 99, 4200) fails :unknown_load
  expect yard.record_result(1, -5, 4200).map(revision => revision.dig) == [1]

  yard.record_tip(Tip { load: 2, pile: 1, at: Point { x_mm: 30_000, y_mm: 10_000 }, kg: 1000 })
  expect yard.record_result(2, -9, 1000).is_empty()
}

test "a time can be any whole number, and only a later one corrects it" {
  (first, last) = (Int.min_value(), Int.max_value())
  var yard = one_dug_load()
  expect yard.record_result(1, first, 4200).size == 1
  expect yard.record_result(1, last, 2100).size == 1
  expect yard.withdraw_result(1, each(first, last - 1)) fails :outdated_result
  expect yard.withdraw_result(1, last) fails :conflicting_result
}

// These are few, so that reports often share a load, a time or a grade.
type LoadNumber = Int where 1 <= it <= 2
type Time = Int where -2 <= it <= 2
type Richness = Int where 0 <= it <= 2

test "a load has the grade that was issued last, however its reports arrive" (
  reports: [(LoadNumber, Time, Richness?); 12],
) {
  var yard = one_dug_load(), accepted = List<LabReport>()
  yard.record_tip(Tip { ..first_tip, load: 2 })

  for (load, time, grade) in reports {
    report = LabReport { load, time, grade }
    is_newest = accepted.all(other => other.load != load or other.time < time)
    if report.is_accepted_by(edit yard) { accepted.push(report) } else { expect not is_newest }

    // Any of them may be sent again, at any point.
    if accepted.get(Sim.below(reports.size)) is some(again) { _ = again.is_accepted_by(edit yard) }

    strata = yard.core(1, middle)
    expect strata.map(stratum => stratum.load) == [1, 2]
    for stratum in strata {
      own = accepted.filter(other => other.load == stratum.load)
      expect stratum.grade_ppb == own.max_by(other => other.time)?.grade
    }
  }
}

// A step with no report cancels the load's tip, or corrects it if it's cancelled.
test "cancelling and correcting a tip makes no difference to its laboratory reports" (
  steps: [(Time, Richness?)?; 12],
) {
  var untouched = Yard(), corrected = Yard(), is_cancelled = false
  untouched.add_pile(1, wide)
  untouched.record_tip(first_tip)
  corrected.add_pile(1, wide)
  corrected.record_tip(first_tip)

  for id, step in steps {
    if step is some((time, grade)) {
      report = LabReport { load: 1, time, grade }
      expect report.is_accepted_by(edit corrected) == report.is_accepted_by(edit untouched)
    } else if is_cancelled {
      corrected.record_tip(Tip { ..first_tip, at: Point { ..middle, x_mm: id } })
      is_cancelled = false
    } else {
      _ = corrected.cancel_tip(id, 1)
      is_cancelled = true
    }

    expect corrected.pile_estimate(1)
      == if is_cancelled { Estimate {} } else { untouched.pile_estimate(1) }
  }
}

test "another truck with a used number isn't called a repeat" {
  var yard = one_dug_load()
  other = each(
    Tip { ..first_tip, at: Point { x_mm: 20_000, y_mm: 10_000 }, kg: 85_000 },
    Tip { ..first_tip, kg: 85_000 },
    Tip { ..first_tip, at: Point { ..middle, x_mm: 10_001 } },
    Tip { ..first_tip, at: Point { ..middle, y_mm: -1 } },
    Tip { ..first_tip, pile: 9 },
    Tip { ..first_tip, kg: 0 },
  )

  expect yard.record_tip(other) fails :conflicting_load
  expect yard.record_tip(first_tip) fails :duplicate_load
  expect yard.load_balance(1) == Balance {
    tipped_kg: 90_000,
    remaining_kg: 72_000,
    removed_kg: 18_000,
    milled_kg: 18_000,
    written_off_kg: 0,
  }
}

test "another dig with a used number isn't called a repeat, even once the pile is empty" {
  var yard = one_dug_load()
  _ = yard.record_dig(2, 6, Scoop { ..first_scoop, reach_mm: 50_000, kg: 72_000 })
  (time, scoop) = each(
    (6, Scoop { ..first_scoop, kg: 9000 }),
    (6, first_scoop),
    (5, Scoop { ..first_scoop, reach_mm: 2001 }),
    (5, Scoop { ..first_scoop, kg: 9000 }),
    (5, Scoop { ..first_scoop, pile: 9 }),
    (5, Scoop { ..first_scoop, at: Point { ..middle, x_mm: 10_001 } }),
    (5, Scoop { ..first_scoop, at: Point { ..middle, y_mm: -1 } }),
  )

  expect yard.record_dig(1, time, scoop) fails :conflicting_dig
  expect yard.record_dig(1, 5, first_scoop) fails :duplicate_dig
  expect yard.mill_feed(0, 10) == Estimate { untested_kg: 90_000 }
}

test "another plan with a used number isn't called a repeat" {
  var yard = one_dug_load()
  other = each(
    PileSpec { ..wide, repose_degrees: 38 },
    PileSpec { ..wide, repose_degrees: 90 },
    PileSpec { ..wide, cells_x: 20, cells_y: 40 },
    PileSpec { ..wide, cell_mm: 1001 },
    PileSpec { ..wide, kg_per_m3: 1801 },
  )

  expect yard.add_pile(1, other) fails :conflicting_pile
  expect yard.add_pile(1, wide) fails :duplicate_pile
  expect yard.pile_estimate(1) == Estimate { untested_kg: 72_000 }
}
