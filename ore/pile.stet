// One stockpile, as a grid of layered columns.

import ./blend { Blend }
import ./column { Column, kg_above, nothing_to_remove }
import ./mix { LoadId, Mix }
import ./pad { Cell, Pad, Point }
import ./scoop
import ./spread

pub type Pile {
  pub readonly pad: Pad,
  pub readonly columns: List<Column>,
  // All the ore in the columns, so that an estimate needn't visit every layer.
  pub readonly mix: Mix,
}
  claim @columns.size == @pad.cell_count()
  claim every id: LoadId { @mix.kg_of(id) == kg_in(@columns, id) }

pub spec fn kg_in(columns: [Column], load: LoadId) -> Int {
  claim result >= 0

  columns.sum(column => column.kg_of(load))
}

// The level that a dig takes one column down to.
data Cut { cell: Cell, level: Int } where level >= 0

pub fn Pile.new(pad: Pad) -> Pile {
  claim result.pad == pad and result.is_bare()

  Pile { pad, columns: List.filled(pad.cell_count(), Column()), mix: Mix() }
}

pub spec fn Pile.is_bare(self) -> Bool {
  @mix.parts.is_empty() and every column in @columns { column.layers.is_empty() }
}

pub fn Pile.tip(edit self, load: LoadId, point: Point, kg: Int) {
  require @pad.has(point), kg > 0
  proved require not @mix.has(load)
  claim every id: LoadId {
    @mix.kg_of(id) == (old @mix).kg_of(id) + (if id == load { kg } else { 0 })
  }

  claim @is_topped_with(old self, load)

  deposits = spread.spread(@pad, @columns, point, kg)
  for at, deposit in deposits {
    invariant every cell, column in @columns { column.is_topped_with((old @columns)[cell], load) }
    invariant every id: LoadId {
      kg_in(@columns, id) - kg_in(old @columns, id)
        == if id == load { deposits[..at].sum(done => done.kg) } else { 0 }
    }

    @columns[deposit.cell].add_layer(load, deposit.kg)
  }

  @mix.add(load, kg)
}

// Whether every layer is where it was, and nothing has been added but the load, on top.
pub spec fn Pile.is_topped_with(self, earlier: Pile, load: LoadId) -> Bool {
  @pad == earlier.pad
    and every cell, column in @columns { column.is_topped_with(earlier.columns[cell], load) }
}

// Adds moved ore, blended, in the shape of a tip of its weight.
pub fn Pile.land(edit self, ore: Mix, point: Point) {
  require @pad.has(point)
  claim every id: LoadId { @mix.kg_of(id) == (old @mix).kg_of(id) + ore.kg_of(id) }
  claim @is_built_on(old self)

  var blend = Blend(ore)
  var deposits = spread.spread(@pad, @columns, point, blend.kg)
  deposits.sort_by_int(deposit => deposit.cell)
  for at, deposit in deposits {
    invariant blend.kg == ore.total_kg() - deposits[..at].sum(done => done.kg)
    invariant every id: LoadId {
      kg_in(@columns, id) + blend.kg_of(id) == kg_in(old @columns, id) + ore.kg_of(id)
    }

    blend.serve(deposit.kg, edit @columns[deposit.cell])
  }

  prove blend.kg == 0
  prove every id: LoadId { blend.kg_of(id) == 0 }

  @mix.add_all(ore)
}

// Whether all the ore that was there is where it was.
pub spec fn Pile.is_built_on(self, earlier: Pile) -> Bool {
  @pad == earlier.pad
    and every cell, column in @columns { earlier.columns[cell].is_base_of(column) }
}

// All the ore on the cells that a loader reaches. This looks at every cell of the grid.
pub spec fn Pile.kg_reached(self, point: Point, reach_mm: Int) -> Int {
  range_list(0, @pad.cell_count())
    .filter(cell => @pad.reaches(point, reach_mm, cell))
    .sum(cell => height_at(@columns, cell))
}

spec fn height_at(columns: [Column], cell: Int) -> Int {
  if 0 <= cell < columns.size { columns[cell].height() } else { 0 }
}

pub fn Pile.kg_in_reach(self, point: Point, reach_mm: Int) -> Int {
  claim result == @kg_reached(point, reach_mm)

  cells = @pad.cells_in_reach(point, reach_mm)
  proof is_every_reached_cell(cells, @pad, point, reach_mm)
  @heights(cells).sum()
}

// Returns what `dig` would take.
pub fn Pile.preview_dig(self, point: Point, reach_mm: Int, kg: Int) -> Mix {
  claim result.total_kg() == kg

  @ore_above(@dig_cuts(point, reach_mm, kg))
}

pub fn Pile.dig(edit self, point: Point, reach_mm: Int, kg: Int) -> Mix {
  claim identical(result, (old self).preview_dig(point, reach_mm, kg)) and result.total_kg() == kg
  claim every id: LoadId { @mix.kg_of(id) + result.kg_of(id) == (old @mix).kg_of(id) }
  claim @is_dug_from(old self, point, reach_mm)
  claim @is_dug_highest_first(old self, point, reach_mm)

  @take_ore_above(@dig_cuts(point, reach_mm, kg))
}

// Returns what `write_off` would take.
pub fn Pile.preview_write_off(self, point: Point, reach_mm: Int, height_mm: Int) -> Mix {
  @ore_above(@write_off_cuts(point, reach_mm, height_mm))
}

// Takes the ore that's above a height, from the cells that a dig would reach.
pub fn Pile.write_off(edit self, point: Point, reach_mm: Int, height_mm: Int) -> Mix {
  claim identical(result, (old self).preview_write_off(point, reach_mm, height_mm))
  claim every id: LoadId { @mix.kg_of(id) + result.kg_of(id) == (old @mix).kg_of(id) }
  claim @is_dug_from(old self, point, reach_mm)
  claim @is_cut_to_height(old self, point, reach_mm, height_mm)

  @take_ore_above(@write_off_cuts(point, reach_mm, height_mm))
}

// Whether each column in reach has kept just the ore that's no higher than `height_mm`.
pub spec fn Pile.is_cut_to_height(
  self,
  earlier: Pile,
  point: Point,
  reach_mm: Int,
  height_mm: Int,
) -> Bool {
  plan = @pad.plan
  most_kg = height_mm * plan.cell_mm * plan.cell_mm * plan.kg_per_m3 / 1_000_000_000
  every cell, column in @columns {
    if @pad.reaches(point, reach_mm, cell) {
      column.height() == min(height_at(earlier.columns, cell), most_kg)
    }
  }
}

// Whether no ore has been taken from under other ore, or from beyond the loader's reach.
pub spec fn Pile.is_dug_from(self, earlier: Pile, point: Point, reach_mm: Int) -> Bool {
  @pad == earlier.pad and every cell, column in @columns {
    column.is_base_of(earlier.columns[cell])
      and (identical(column, earlier.columns[cell]) or @pad.reaches(point, reach_mm, cell))
  }
}

// Whether no column has been cut while another in reach stands more than a kilogram above it.
pub spec fn Pile.is_dug_highest_first(self, earlier: Pile, point: Point, reach_mm: Int) -> Bool {
  every cell, column in @columns {
    column.height() == height_at(earlier.columns, cell) or every other, standing in @columns {
      if @pad.reaches(point, reach_mm, other) { standing.height() <= column.height() + 1 }
    }
  }
}

// Takes out all of a load. The ore above it sinks within its own cell.
pub fn Pile.remove_load(edit self, load: LoadId) {
  claim @is_rid_of(old self, load)

  if not @mix.has(load) {
    prove every column in @columns { column.is_rid_of(column, load) } by {
      prove column.kg_of(load) <= kg_in(@columns, load)
      nothing_to_remove(column, load)
    }

    return
  }

  for edit column in @columns { column.remove_load(load) }
  @mix.remove_load(load)
}

// Whether the load is gone, and all the other ore is in the same cells and in the same order.
pub spec fn Pile.is_rid_of(self, earlier: Pile, load: LoadId) -> Bool {
  @pad == earlier.pad
    and @mix.is_rid_of(earlier.mix, load)
    and every cell, column in @columns { column.is_rid_of(earlier.columns[cell], load) }
}

fn Pile.heights(self, cells: [Cell]) -> List<Int> { cells.map(cell => @columns[cell].height()) }

fn Pile.dig_cuts(self, point: Point, reach_mm: Int, kg: Int) -> List<Cut> {
  claim fits(result, @columns)
  claim every cut in result { @pad.reaches(point, reach_mm, cut.cell) }
  claim result.sum(cut => depth(cut, @columns)) == kg
  claim every cell in 0..@columns.size {
    if @pad.reaches(point, reach_mm, cell) {
      any cut in result { cut.cell == cell }
    }
  }

  claim every cut in result {
    depth(cut, @columns) == 0 or every other in result { other.level <= cut.level + 1 }
  }

  cells = @pad.cells_in_reach(point, reach_mm)
  heights = @heights(cells)
  levels = scoop.heights_after(heights, kg)

  var cuts = List<Cut>()
  for at, cell in cells {
    invariant cuts.size == at
      and every i, cut in cuts { cut.cell == cells[i] and cut.level == levels[i] }
    invariant cuts.sum(cut => depth(cut, @columns)) == heights[..at].sum() - levels[..at].sum()

    cuts.push(Cut { cell, level: levels[at] })
  }

  cuts
}

fn Pile.write_off_cuts(self, point: Point, reach_mm: Int, height_mm: Int) -> List<Cut> {
  require height_mm >= 0
  claim fits(result, @columns)

  most_kg = @pad.kg_below(height_mm)
  @pad.cells_in_reach(point, reach_mm)
    .map(cell => Cut { cell, level: Int(min(i128(@columns[cell].height()), most_kg)) })
}

fn Pile.ore_above(self, cuts: [Cut]) -> Mix {
  proved require fits(cuts, @columns)
  claim every id: LoadId { result.kg_of(id) == kg_cut(cuts, @columns, id) }
  claim result.total_kg() == cuts.sum(cut => depth(cut, @columns))

  var found = Mix()
  for at, cut in cuts {
    invariant found.total_kg() == cuts[..at].sum(done => depth(done, @columns))

    @columns[cut.cell].collect_above(cut.level, edit found)
  }

  found
}

fn Pile.take_ore_above(edit self, cuts: [Cut]) -> Mix {
  proved require fits(cuts, @columns)

  taken = @ore_above(cuts)
  make_cuts(edit @columns, cuts)
  @mix.subtract(taken)
  taken
}

fn make_cuts(edit columns: List<Column>, cuts: [Cut]) {
  proved require fits(cuts, columns)
  claim columns.size == (old columns).size
  claim every id: LoadId {
    kg_in(columns, id) == kg_in(old columns, id) - kg_cut(cuts, old columns, id)
  }

  claim every cell, column in columns { column.is_base_of((old columns)[cell]) }
  claim every cell, column in columns {
    identical(column, (old columns)[cell]) or any cut in cuts { cut.cell == cell }
  }

  claim every cut in cuts {
    columns[cut.cell].height() == min((old columns)[cut.cell].height(), cut.level)
  }

  for at, cut in cuts {
    invariant every cell, column in columns {
      identical(column, (old columns)[cell]) or any i in 0..at { cuts[i].cell == cell }
    }

    columns[cut.cell].remove_above(cut.level)
  }
}

// Whether each cut is of a different one of the columns.
spec fn fits(cuts: [Cut], columns: [Column]) -> Bool {
  every i, cut in cuts {
    cut.cell < columns.size and every j in 0..i { cuts[j].cell < cut.cell }
  }
}

spec fn depth(cut: Cut, columns: [Column]) -> Int {
  if cut.cell < columns.size { max(0, columns[cut.cell].height() - cut.level) } else { 0 }
}

spec fn kg_cut(cuts: [Cut], columns: [Column], load: LoadId) -> Int {
  cuts.sum(cut => {
    if cut.cell < columns.size { kg_above(columns[cut.cell].layers, cut.level, load) } else { 0 }
  })
}

proof fn is_every_reached_cell(cells: [Int], pad: Pad, point: Point, reach_mm: Int) {
  spec all = range_list(0, pad.cell_count())
  spec reached = all.filter(cell => pad.reaches(point, reach_mm, cell))

  require every cell in cells { 0 <= cell < all.size and pad.reaches(point, reach_mm, cell) }
  require every cell in 0..all.size {
    if pad.reaches(point, reach_mm, cell) { cells.has(cell) }
  }

  require every i in 1..cells.size { cells[i - 1] < cells[i] }

  claim cells == reached

  prove every cell in cells { all[cell] == cell and reached.has(cell) }
  prove every cell in reached { cells.has(cell) }
  same_members_sorted(cells, reached, (a, b) => a < b)
}
