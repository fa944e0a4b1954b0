// The plant sends a report again whenever it isn't sure that it arrived. These test that a repeat
// is told from a report that's different or outdated.

import sim
import /ore/estimate { Estimate }
import /ore/pad { PileSpec, Point }
import /stockpile { Scoop, Tip, Yard }

const plan = PileSpec {
  cells_x: 40,
  cells_y: 20,
  cell_mm: 1000,
  kg_per_m3: 1800,
  repose_degrees: 37,
}

const middle = Point { x_mm: 10_000, y_mm: 10_000 }
const first_tip = Tip { load: 1, pile: 1, at: middle, kg: 90_000 }
const first_scoop = Scoop { pile: 1, at: middle, reach_mm: 2000, kg: 18_000 }

fn dug_yard() -> Yard {
  var yard = Yard()
  yard.add_pile(1, plan)
  yard.record_tip(first_tip)
  _ = yard.record_dig(1, 5, first_scoop)
  yard
}

test "an old result that's sent again doesn't undo its correction" {
  var yard = dug_yard()
  expect yard.record_result(1, 10, 4200).map(revision => revision.after.gold_grams()) == [75.6]
  expect yard.record_result(1, 20, 2100).map(revision => revision.after.gold_grams()) == [37.8]
  _ = yard.record_result(1, 10, 4200) catch _ {}
  expect yard.mill_feed(0, 10).gold_grams() == 37.8
  expect yard.pile_estimate(1) == Estimate { tested_kg: 72_000, gold_ug: 151_200_000 }
}

// These are few, so that reports often share a load, a time or a grade.
type LoadNumber = Int where 1 <= it <= 2
type Time = Int where -2 <= it <= 2
type Richness = Int where 0 <= it <= 2

// One with no grade is a withdrawal.
data LabReport { load: LoadNumber, time: Time, grade: Richness? }

fn LabReport.is_accepted_by(self, edit yard: Yard) -> Bool {
  _ = {
    if @grade is some(ppb) {
      yard.record_result(@load, @time, ppb)
    } else {
      yard.withdraw_result(@load, @time)
    }
  } catch _ {
    return false
  }

  true
}

test "a load has the grade that was issued last, however its reports arrive" (
  reports: [LabReport; 12],
) {
  var yard = dug_yard(), accepted = List<LabReport>()
  yard.record_tip(Tip { ..first_tip, load: 2 })

  for report in reports {
    is_newest = accepted.all(other => other.load != report.load or other.time < report.time)
    if report.is_accepted_by(edit yard) { accepted.push(report) } else { expect not is_newest }

    // Any of them may be sent again, at any point.
    if accepted.get(Sim.below(reports.size)) is some(again) { _ = again.is_accepted_by(edit yard) }

    strata = yard.core(1, middle)
    expect strata.map(stratum => stratum.load) == [1, 2]
    for stratum in strata {
      own = accepted.filter(other => other.load == stratum.load)
      expect stratum.grade_ppb == own.max_by(other => other.time)?.grade
    }
  }
}
