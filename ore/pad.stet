// The ground that a pile stands on, which is a rectangle of square cells.

// A place on a pile, measured along its two sides from the corner of its first cell.
pub data Point { x_mm: Int, y_mm: Int }

// The grid of a pile, and the kind of ore that's tipped on it.
pub data PileSpec {
  // The number of cells along each side, from 1 to `max_cells_per_side`.
  cells_x: Int,
  cells_y: Int,
  // The width of a cell, from 1 to `max_cell_mm`.
  cell_mm: Int,
  // The density of the loose ore, from 1 to `max_kg_per_m3`.
  kg_per_m3: Int,
  // The slope at which the ore comes to rest, from 1 to 89.
  repose_degrees: Int,
}

// This holds an empty grid to about 400 MB.
export const max_cells_per_side = 4000

// These are beyond any real pile, and keep its distances and slopes within 64 bits.
export const max_cell_mm = 100_000
export const max_kg_per_m3 = 25_000

// Cells are numbered row by row, with x changing fastest.
pub type Cell = Size

pub type Pad { pub readonly plan: PileSpec } where is_valid(plan)

fn is_valid(plan: PileSpec) -> Bool {
  1 <= plan.cells_x <= max_cells_per_side
    and 1 <= plan.cells_y <= max_cells_per_side
    and 1 <= plan.cell_mm <= max_cell_mm
    and 1 <= plan.kg_per_m3 <= max_kg_per_m3
    and 1 <= plan.repose_degrees <= 89
}

// The limits that callers are promised. They're written out, so that a slip in `is_valid` or in a
// constant can't move them.
pub spec fn PileSpec.is_within_limits(self) -> Bool {
  1 <= @cells_x <= 4000
    and 1 <= @cells_y <= 4000
    and 1 <= @cell_mm <= 100_000
    and 1 <= @kg_per_m3 <= 25_000
    and 1 <= @repose_degrees <= 89
}

pub fn Pad.of(plan: PileSpec) -> Pad? {
  claim (result is not none) == plan.is_within_limits()
  claim if result is some(pad) { pad.plan == plan }

  if is_valid(plan) { Pad { plan } } else { none }
}

pub fn Pad.cell_count(self) -> Size { @plan.cells_x * @plan.cells_y }

// Whether a point is on a cell's square, which includes its near edges and not its far ones.
pub spec fn Pad.covers(self, cell: Int, point: Point) -> Bool {
  (across, row) = (cell % @plan.cells_x, cell / @plan.cells_x)
  cell >= 0
    and row < @plan.cells_y
    and across * @plan.cell_mm <= point.x_mm < (across + 1) * @plan.cell_mm
    and row * @plan.cell_mm <= point.y_mm < (row + 1) * @plan.cell_mm
}

pub fn Pad.has(self, point: Point) -> Bool {
  claim result == any cell in 0..@cell_count() { @covers(cell, point) }

  prove if 0 <= point.x_mm < @plan.cells_x * @plan.cell_mm
      and 0 <= point.y_mm < @plan.cells_y * @plan.cell_mm {
    @covers(point.y_mm / @plan.cell_mm * @plan.cells_x + point.x_mm / @plan.cell_mm, point)
  }

  0 <= point.x_mm < @plan.cells_x * @plan.cell_mm
    and 0 <= point.y_mm < @plan.cells_y * @plan.cell_mm
}

pub fn Pad.cell_at(self, point: Point) -> Cell {
  require @has(point)
  claim result < @cell_count()
  claim @covers(result, point)
  claim every cell in 0..@cell_count() { cell == result or not @covers(cell, point) }

  point.y_mm / @plan.cell_mm * @plan.cells_x + point.x_mm / @plan.cell_mm
}

// The square of the distance from a point to the center of a cell.
fn Pad.squared_mm(self, point: Point, cell: Cell) -> Int {
  dx = cell % @plan.cells_x * @plan.cell_mm + @plan.cell_mm / 2 - point.x_mm
  dy = cell / @plan.cells_x * @plan.cell_mm + @plan.cell_mm / 2 - point.y_mm
  dx * dx + dy * dy
}

pub fn Pad.distance_mm(self, point: Point, cell: Cell) -> F64 {
  F64(@squared_mm(point, cell)).sqrt()
}

// What a column weighs for each millimeter of its height.
pub fn Pad.kg_per_mm(self) -> F64 { F64(@plan.cell_mm * @plan.cell_mm * @plan.kg_per_m3) / 1e9 }

// The whole kilograms that stand no higher than this on a cell.
pub fn Pad.kg_below(self, height_mm: Int) -> i128 {
  i128(height_mm) * @plan.cell_mm * @plan.cell_mm * @plan.kg_per_m3 / 1_000_000_000
}

// How much lighter the columns of a cone of ore get with each millimeter from its peak.
pub fn Pad.slope_kg_per_mm(self) -> F64 {
  F64(@plan.repose_degrees).to_radians().tan() * @kg_per_mm()
}

// Visits the cells that share a side with this one.
pub fn Pad.each_neighbor(self, cell: Cell, visit: fn(Cell)) {
  width = @plan.cells_x
  if cell % width > 0 { visit(cell - 1) }
  if cell % width < width - 1 { visit(cell + 1) }
  if cell >= width { visit(cell - width) }
  if cell + width < @cell_count() { visit(cell + width) }
}

// A loader reaches the cell that it digs at, and each cell whose center is within its reach. A
// center is rounded down to a whole millimeter.
pub spec fn Pad.reaches(self, point: Point, reach_mm: Int, cell: Int) -> Bool {
  dx = cell % @plan.cells_x * @plan.cell_mm + @plan.cell_mm / 2 - point.x_mm
  dy = cell / @plan.cells_x * @plan.cell_mm + @plan.cell_mm / 2 - point.y_mm
  @covers(cell, point) or dx * dx + dy * dy <= reach_mm * reach_mm
}

fn Pad.is_in_reach(self, point: Point, reach_mm: Int, cell: Cell) -> Bool {
  claim result == @reaches(point, reach_mm, cell)

  cell == @cell_at(point) or @squared_mm(point, cell) <= i128(reach_mm) * reach_mm
}

pub fn Pad.cells_in_reach(self, point: Point, reach_mm: Int) -> List<Cell> {
  require @has(point), reach_mm >= 0
  claim every cell in result { cell < @cell_count() and @reaches(point, reach_mm, cell) }
  claim every cell in 0..@cell_count() {
    if @reaches(point, reach_mm, cell) { result.has(cell) }
  }

  claim every i in 1..result.size { result[i - 1] < result[i] }

  span = min(reach_mm / @plan.cell_mm, max_cells_per_side) + 1
  (x, y) = (point.x_mm / @plan.cell_mm, point.y_mm / @plan.cell_mm)
  prove every cell in 0..@cell_count() {
    if @reaches(point, reach_mm, cell) {
      x - span <= cell % @plan.cells_x <= x + span and y - span <= cell / @plan.cells_x <= y + span
    }
  } by {
    reach_is_within_span(self, point, reach_mm, cell)
  }

  var cells = List<Cell>()
  for row in max(y - span, 0)..min(y + span + 1, @plan.cells_y) {
    // Every cell in reach in the earlier rows has been found.
    invariant every cell in 0..@cell_count() {
      if @reaches(point, reach_mm, cell) and cell / @plan.cells_x < row { cells.has(cell) }
    }

    for across in max(x - span, 0)..min(x + span + 1, @plan.cells_x) {
      invariant every cell in 0..@cell_count() {
        if @reaches(point, reach_mm, cell)
            and (cell / @plan.cells_x < row
              or (cell / @plan.cells_x == row and cell % @plan.cells_x < across)) {
          cells.has(cell)
        }
      }

      cell = row * @plan.cells_x + across
      if @is_in_reach(point, reach_mm, cell) { cells.push(cell) }
    }
  }

  cells
}

// The square that `cells_in_reach` searches is large enough.
proof fn reach_is_within_span(pad: Pad, point: Point, reach_mm: Int, cell: Int) {
  spec width = pad.plan.cell_mm
  spec span = min(reach_mm / width, max_cells_per_side) + 1
  spec across = cell % pad.plan.cells_x
  spec row = cell / pad.plan.cells_x

  require pad.has(point),
    reach_mm >= 0,
    0 <= cell < pad.cell_count(),
    pad.reaches(point, reach_mm, cell)

  claim -span <= across - point.x_mm / width <= span and -span <= row - point.y_mm / width <= span

  if not pad.covers(cell, point) {
    dx = across * width + width / 2 - point.x_mm
    dy = row * width + width / 2 - point.y_mm
    side_is_within_radius(dx, dy, reach_mm)
    side_is_within_radius(dy, dx, reach_mm)

    // The same holds along each side of the grid.
    center_is_few_cells_away(width, point.x_mm, across, reach_mm)
    center_is_few_cells_away(width, point.y_mm, row, reach_mm)
  }
}

proof fn side_is_within_radius(side: Int, other: Int, radius: Int) {
  require radius >= 0, side * side + other * other <= radius * radius
  claim -radius <= side <= radius
}

proof fn center_is_few_cells_away(width: Int, mm: Int, index: Int, reach_mm: Int) {
  require width > 0, mm >= 0, -reach_mm <= index * width + width / 2 - mm <= reach_mm
  claim -(reach_mm / width + 1) <= index - mm / width <= reach_mm / width + 1
}
