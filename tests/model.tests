// Runs the yard beside a model that keeps every kilogram separately, and compares all that a
// caller can see. The model takes nothing from the yard. It has `spread` shape each tip over the
// model's own heights, since ore/spread.tests has another model for that.

import sim
import /ore/column { Column }
import /ore/estimate { Estimate }
import /ore/ledger { Account }
import /ore/pad { Pad, PileSpec, Point }
import /ore/spread { spread }
import /stockpile { Balance, Move, Origin, Revision, Scoop, Survey, Tip, Yard }
import ./helpers { LabReport }

// Each of the two piles has four cells by three.
const plan = PileSpec { cells_x: 4, cells_y: 3, cell_mm: 1000, kg_per_m3: 6, repose_degrees: 37 }

type PileNumber = Int where 0 <= it < 2
type LoadNumber = Int where 0 <= it < 6
type Weight = Int where 1 <= it <= 60
type Height = Int where -1 <= it <= 6000

// These are few, so that reports often share a number or a time. Neither follows the order of
// recording.
type ReportNumber = Int where -8 <= it < 8
type Time = Int where -2 <= it < 2

data Place { pile: PileNumber, x: u8, y: u8 }

type Step =
  | tip(LoadNumber, Place, Weight)
  | dig(ReportNumber, Time, Place, u8, Weight)
  | move(ReportNumber, Place, u8, Weight, Place)
  | write_off(ReportNumber, Time, Place, u8, Height)
  | lab_report(LoadNumber, Time, u16?)
  | cancel(ReportNumber, LoadNumber)

data Dug { id: Int, time: Int, scoop: Scoop, ore: List<Int> }
data Moved { move: Move, ore: List<Int> }
data Lost { time: Int, survey: Survey, ore: List<Int> }

// A kilogram is written as the number of its load.
type Model {
  columns: List<List<List<Int>>> = List.filled(2, List.filled(12, List<Int>())),
  digs: List<Dug> = [],
  tips: Map<Int, Tip> = Map(),
  moves: Map<Int, Moved> = Map(),
  write_offs: Map<Int, Lost> = Map(),
  cancellations: Map<Int, Tip> = Map(),
  grades: Map<Int, Int> = Map(),
  lab_reports: List<LabReport> = [],
}

fn Place.point(self) -> Point {
  Point { x_mm: Int(@x) * 250 % 4000, y_mm: Int(@y) * 250 % 3000 }
}

fn Place.scoop(self, reach: u8, kg: Int) -> Scoop {
  Scoop { pile: @pile, at: @point(), reach_mm: Int(reach) * 250 % 4000, kg }
}

fn center(cell: Int) -> Point {
  Point { x_mm: cell % 4 * 1000 + 500, y_mm: cell / 4 * 1000 + 500 }
}

fn drilled(yard: Yard, pile: Int, cell: Int) -> List<Int> {
  strata = yard.core(pile, center(cell))
  for i in 1..strata.size { expect strata[i - 1].load != strata[i].load }
  strata.flat_map(stratum => List.filled(stratum.kg, stratum.load))
}

fn Model.estimate(self, ore: [Int]) -> Estimate {
  Estimate {
    tested_kg: ore.count(load => @grades.has(load)),
    untested_kg: ore.count(load => not @grades.has(load)),
    gold_ug: ore.filter_map(load => @grades.get(load)).sum(),
  }
}

fn Model.fed(self, from: Int, until: Int) -> List<Int> {
  @digs.filter(dug => from <= dug.time < until).flat_map(dug => copy dug.ore)
}

fn Model.lost(self, from: Int, until: Int) -> List<Int> {
  @write_offs.values().filter(lost => from <= lost.time < until).flat_map(lost => copy lost.ore)
}

// The moves from one pile to another.
fn Model.carried(self) -> List<Moved> {
  @moves.values().filter(moved => moved.move.scoop.pile != moved.move.to_pile)
}

fn Model.account(self, pile: Int) -> Account {
  tips = @tips.values().filter(tip => tip.pile == pile)
  carried = @carried()
  moves_in = carried.filter(moved => moved.move.to_pile == pile)
  moves_out = carried.filter(moved => moved.move.scoop.pile == pile)
  digs = @digs.filter(dug => dug.scoop.pile == pile)
  write_offs = @write_offs.values().filter(lost => lost.survey.pile == pile)
  Account {
    tipped: @estimate(tips.flat_map(tip => List.filled(tip.kg, tip.load))),
    moved_in: @estimate(moves_in.flat_map(moved => copy moved.ore)),
    moved_out: @estimate(moves_out.flat_map(moved => copy moved.ore)),
    milled: @estimate(digs.flat_map(dug => copy dug.ore)),
    written_off: @estimate(write_offs.flat_map(lost => copy lost.ore)),
    remaining: @estimate(joined(@columns[pile])),
  }
}

fn Model.tip(edit self, edit yard: Yard, tip: Tip) {
  if @cancellations.values().has(tip) {
    expect yard.record_tip(tip) fails :duplicate_load
    return
  }

  if @tips.get(tip.load) is some(first) {
    expect yard.record_tip(tip) fails problem
      and problem == if tip == first { :duplicate_load } else { :conflicting_load }
    return
  }

  yard.record_tip(tip)
  @tips[tip.load] = tip
  for cell, kg in @shape(tip.pile, tip.at, tip.kg) {
    @columns[tip.pile][cell].grow_by(kg, tip.load)
  }
}

fn Model.cancel(edit self, edit yard: Yard, id: Int, load: Int) {
  if @cancellations.get(id) is some(first) {
    is_repeat = load == first.load
    expect yard.cancel_tip(id, load) fails problem
      and problem == if is_repeat { :duplicate_cancellation } else { :conflicting_cancellation }
    return
  }

  tip = @tips.get(load) else {
    expect yard.cancel_tip(id, load) fails :unknown_load
    return
  }

  if @digs.any(dug => dug.ore.has(load)) or @write_offs.any((_, lost) => lost.ore.has(load)) {
    expect yard.cancel_tip(id, load) fails :ore_already_removed
    return
  }

  if @carried().any(moved => moved.ore.has(load)) {
    expect yard.cancel_tip(id, load) fails :ore_already_moved
    return
  }

  expect yard.cancel_tip(id, load) == @estimate(List.filled(tip.kg, load))
  for edit columns in @columns {
    for edit column in columns { column.retain(other => other != load) }
  }

  @tips.swap_remove(load)
  @cancellations[id] = tip
}

// Returns what each cell is due from a tip.
fn Model.shape(self, pile: Int, at: Point, kg: Int) -> List<Int> {
  ground = @columns[pile].map(ore => {
    var column = Column()
    if not ore.is_empty() { column.add_layer(0, ore.size) }
    column
  })

  pad = Pad.of(plan) else panic("the plan is valid")
  var due = List.filled(12, 0)
  for deposit in spread(pad, ground, at, kg) { due[deposit.cell] += deposit.kg }
  due
}

fn reached(at: Point, reach_mm: Int) -> List<Int> {
  List.filled_by(12, cell => cell).filter(cell => {
    (dx, dy) = (center(cell).x_mm - at.x_mm, center(cell).y_mm - at.y_mm)
    is_under = -500 < dx <= 500 and -500 < dy <= 500
    is_under or dx * dx + dy * dy <= reach_mm * reach_mm
  })
}

fn Model.available(self, scoop: Scoop) -> Int {
  reached(scoop.at, scoop.reach_mm).sum(cell => @columns[scoop.pile][cell].size)
}

fn Model.lift(edit self, scoop: Scoop) -> List<Int> {
  edit columns = @columns[scoop.pile]
  in_reach = reached(scoop.at, scoop.reach_mm)

  var ore = List<Int>()
  while ore.size < scoop.kg {
    top = in_reach.map(cell => columns[cell].size).max()
    highest = in_reach.filter(cell => columns[cell].size == top)
    count = min(scoop.kg - ore.size, highest.size)
    for n in 0..count {
      ore.push(columns[highest[n * highest.size / count]].pop() else panic("there's enough"))
    }
  }

  ore
}

fn Model.dig(edit self, edit yard: Yard, id: Int, time: Int, scoop: Scoop) {
  if @digs.first_where(dug => dug.id == id) is some(first) {
    is_repeat = (time, scoop) == (first.time, first.scoop)
    expect yard.record_dig(id, time, scoop) fails problem
      and problem == if is_repeat { :duplicate_dig } else { :conflicting_dig }
    return
  }

  available = @available(scoop)
  if scoop.kg > available {
    expect yard.record_dig(id, time, scoop) fails :not_enough_ore(kg) and kg == available
    return
  }

  ore = @lift(scoop)
  expect yard.preview_dig(scoop) == @estimate(ore)
  expect yard.record_dig(id, time, scoop) == @estimate(ore)
  @digs.push(Dug { id, time, scoop, ore })
}

fn Model.move(edit self, edit yard: Yard, id: Int, move: Move) {
  if @moves.get(id) is some(first) {
    expect yard.record_move(id, move) fails problem
      and problem == if move == first.move { :duplicate_move } else { :conflicting_move }
    return
  }

  available = @available(move.scoop)
  if move.scoop.kg > available {
    expect yard.record_move(id, move) fails :not_enough_ore(kg) and kg == available
    return
  }

  var line = @lift(move.scoop).sorted()
  expect yard.record_move(id, move) == @estimate(line)
  @moves[id] = Moved { move, ore: line }
  dues = @shape(move.to_pile, move.to, line.size)
  billion = 1_000_000_000
  for cell, due in dues {
    fraction = (due + dues[..cell].count(other => other == due)) * 618_033_989 % billion
    places = List.filled_by(due, i => (i * billion + fraction) * line.size / (due * billion))
    for place in places { @columns[move.to_pile][cell].push(line[place]) }
    for place in reverse places { _ = line.remove(place) }
  }
}

fn Model.write_off(edit self, edit yard: Yard, id: Int, time: Int, survey: Survey) {
  if @write_offs.get(id) is some(first) {
    is_repeat = (time, survey) == (first.time, first.survey)
    expect yard.record_write_off(id, time, survey) fails problem
      and problem == if is_repeat { :duplicate_write_off } else { :conflicting_write_off }
    return
  }

  if survey.height_mm < 0 {
    expect yard.record_write_off(id, time, survey) fails :bad_height
    return
  }

  // Six kilograms stand a meter high.
  var ore = List<Int>()
  for cell in reached(survey.at, survey.reach_mm) {
    edit column = @columns[survey.pile][cell]
    while column.size * 1000 > survey.height_mm * 6 {
      ore.push(column.pop() else panic("it's above the ground"))
    }
  }

  expect yard.preview_write_off(survey) == @estimate(ore)
  expect yard.record_write_off(id, time, survey) == @estimate(ore)
  @write_offs[id] = Lost { time, survey, ore }
}

fn Model.lab_report(edit self, edit yard: Yard, report: LabReport) {
  LabReport { load, time, grade } = report
  if not @tips.has(load) and not @cancellations.any((_, tip) => tip.load == load) {
    expect report.send(edit yard) fails :unknown_load
    return
  }

  if @lab_reports.any(other => other.load == load and other.time > time) {
    expect report.send(edit yard) fails :outdated_result
    return
  }

  if @lab_reports.any(other => other.load == load and other.time == time and other.grade != grade) {
    expect report.send(edit yard) fails :conflicting_result
    return
  }

  @lab_reports.push(report)
  before = @digs.map(dug => @estimate(dug.ore))
  if grade is some(ppb) { @grades[load] = ppb } else { @grades.swap_remove(load) }

  var changed = List<Revision>()
  for at, dug in @digs {
    after = @estimate(dug.ore)
    if after != before[at] {
      changed.push(Revision { dig: dug.id, time: dug.time, before: before[at], after })
    }
  }

  expect report.send(edit yard) == changed
}

fn Model.run(edit self, edit yard: Yard, step: Step) {
  match step {
    :tip(load, place, kg) =>
      @tip(edit yard, Tip { load, pile: place.pile, at: place.point(), kg: kg * 3 })
    :dig(id, time, place, reach, kg) => @dig(edit yard, id, time, place.scoop(reach, kg))
    :move(id, from, reach, kg, to) =>
      @move(edit yard, id, Move { scoop: from.scoop(reach, kg), to_pile: to.pile, to: to.point() })
    :write_off(id, time, place, reach, height_mm) => {
      Scoop { pile, at, reach_mm, .. } = place.scoop(reach, 0)
      @write_off(edit yard, id, time, Survey { pile, at, reach_mm, height_mm })
    }
    :lab_report(load, time, grade) => @lab_report(edit yard, LabReport { load, time, grade })
    :cancel(id, load) => @cancel(edit yard, id, load)
  }
}

fn Model.expect_same(self, yard: Yard) {
  for pile, columns in @columns {
    for cell, column in columns { expect drilled(yard, pile, cell) == column }
    expect yard.pile_estimate(pile) == @estimate(joined(columns))
    @expect_origins(yard.pile_loads(pile), joined(columns))
    expect yard.pile_account(pile) == @account(pile)
  }

  for dug in @digs {
    expect yard.dig_estimate(dug.id) == @estimate(dug.ore)
    @expect_origins(yard.dig_origins(dug.id), dug.ore)
  }

  for from in -2..=2 {
    for until in -2..=2 {
      expect yard.mill_feed(from, until) == @estimate(@fed(from, until))
      expect yard.losses(from, until) == @estimate(@lost(from, until))
    }
  }

  for load in 0..6 {
    if not @tips.has(load) { expect yard.load_balance(load) fails :unknown_load }
  }

  for load, tip in @tips {
    tipped_kg = tip.kg
    remaining_kg = joined(joined(@columns)).count(other => other == load)
    milled_kg = @digs.sum(dug => dug.ore.count(other => other == load))
    written_off_kg = @write_offs.values().sum(lost => lost.ore.count(other => other == load))
    removed_kg = milled_kg + written_off_kg
    expect remaining_kg + removed_kg == tipped_kg
    expect yard.load_balance(load)
      == Balance { tipped_kg, remaining_kg, removed_kg, milled_kg, written_off_kg }
  }
}

fn Model.expect_origins(self, origins: [Origin], ore: [Int]) {
  expect origins.flat_map(origin => List.filled(origin.kg, origin.load)) == ore.sorted()
  expect origins.all(origin => origin.kg > 0 and origin.grade_ppb == @grades.get(origin.load))
}

fn joined<T: Copy + Owned>(lists: [List<T>]) -> List<T> { lists.flat_map(list => copy list) }

test "the yard agrees with a model that follows every kilogram" (steps: [Step; 30]) {
  var yard = Yard(), model = Model {}
  for pile in 0..2 { yard.add_pile(pile, plan) }

  for at, step in steps {
    model.run(edit yard, step)
    model.expect_same(yard)

    // One of the reports so far is sent again.
    model.run(edit yard, steps[Sim.below(at + 1)])
    model.expect_same(yard)
  }
}
