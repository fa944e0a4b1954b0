const plan = PileSpec { cells_x: 5, cells_y: 3, cell_mm: 2000, kg_per_m3: 1800, repose_degrees: 45 }

fn small_pad() -> Pad { Pad.of(plan) else panic("the plan is valid") }

test "a plan is refused if any of its numbers is out of range" {
  bad = each(0, -1, Int.min_value(), Int.max_value())
  expect Pad.of(PileSpec { ..plan, cells_x: bad }) is none
  expect Pad.of(PileSpec { ..plan, cells_y: bad }) is none
  expect Pad.of(PileSpec { ..plan, cell_mm: bad }) is none
  expect Pad.of(PileSpec { ..plan, kg_per_m3: bad }) is none
  expect Pad.of(PileSpec { ..plan, repose_degrees: bad }) is none
  expect Pad.of(PileSpec { ..plan, repose_degrees: 90 }) is none
}

test "a pad includes its near edges and not its far ones" {
  pad = small_pad()
  expect pad.cell_at(Point { x_mm: 0, y_mm: 0 }) == 0
  expect pad.cell_at(Point { x_mm: 2000, y_mm: 1999 }) == 1
  expect pad.cell_at(Point { x_mm: 9999, y_mm: 5999 }) == 14
  for (x_mm, y_mm) in [(-1, 0), (0, -1), (10_000, 0), (0, 6000)] {
    expect not pad.has(Point { x_mm, y_mm })
  }
}

test "a meter of ore on a cell of 4 square meters weighs 7.2 tonnes" {
  expect small_pad().kg_per_mm() == 7.2
  expect (small_pad().slope_kg_per_mm() - 7.2).abs() < 1e-12
}

fn neighbors(cell: Cell) -> List<Cell> {
  var cells = List<Cell>()
  small_pad().each_neighbor(cell, next => cells.push(next))
  cells.sorted()
}

test neighbors {
  0  => [1, 5]
  4  => [3, 9]
  7  => [2, 6, 8, 12]
  10 => [5, 11]
}

fn reached_from_the_middle(reach_mm: Int) -> List<Cell> {
  small_pad().cells_in_reach(Point { x_mm: 5000, y_mm: 3000 }, reach_mm)
}

test "a reach takes in the cells whose centers it covers" {
  expect reached_from_the_middle(1999) == [7]
  expect reached_from_the_middle(2000) == [2, 6, 7, 8, 12]
  expect reached_from_the_middle(Int.max_value()).size == 15
  expect small_pad().cells_in_reach(Point { x_mm: 0, y_mm: 0 }, 0) == [0]
}

test "the center of a cell of odd width is rounded down" {
  pad = Pad.of(PileSpec { ..plan, cell_mm: 1001 }) else panic("the plan is valid")
  expect pad.cells_in_reach(Point { x_mm: 1000, y_mm: 500 }, 500) == [0]
  expect pad.cells_in_reach(Point { x_mm: 1000, y_mm: 500 }, 501) == [0, 1]
}

test "no cell in reach is missed" (x: u16, y: u16, reach: u16) {
  pad = small_pad()
  point = Point { x_mm: x % 10_000, y_mm: y % 6000 }
  reach_mm = reach % 12_000
  expect pad.cells_in_reach(point, reach_mm)
    == List<Cell>.filled_by(15, cell => cell).filter(cell => pad.is_in_reach(point, reach_mm, cell))
}
