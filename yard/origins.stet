// Which loads are in a dig, a pile or a core.

part of stockpile

// Returns the loads that a dig took ore from, in order of their numbers.
export fn Yard.dig_origins(self, id: DigId) -> List<Origin> fails Problem {
  claim succeeds == @digs.has(id)
  claim if succeeds { @are_origins(result, @digs[id].mix) }
  claim if succeeds { result.sum(origin => origin.kg) == @digs[id].mix.total_kg() }

  dig = @digs.get(id) else fail :unknown_dig
  @origins(dig.mix)
}

// Returns the loads that have ore in a pile now, in order of their numbers.
export fn Yard.pile_loads(self, id: PileId) -> List<Origin> fails Problem {
  claim succeeds == @piles.has(id)
  claim if succeeds { @are_origins(result, @piles[id].mix) }

  pile = @piles.get(id) else fail :unknown_pile
  @origins(pile.mix)
}

// Returns the layers under a point, from the ground up, as a drill would find them.
export fn Yard.core(self, id: PileId, at: Point) -> List<Stratum> fails Problem {
  claim succeeds == (@piles.get(id) is some(pile) and pile.pad.has(at))
  claim if succeeds {
    every cell, column in @piles[id].columns {
      if @piles[id].pad.covers(cell, at) { @are_strata(result, column.layers, @piles[id].pad) }
    }
  }

  pile = @piles.get(id) else fail :unknown_pile
  if not pile.pad.has(at) { fail :off_the_pile }

  pile.columns[pile.pad.cell_at(at)].layers.map(layer => Stratum {
    load: layer.load,
    kg: layer.top - layer.bottom,
    grade_ppb: @grades.get(layer.load),
    bottom_mm: F64(layer.bottom) / pile.pad.kg_per_mm(),
    top_mm: F64(layer.top) / pile.pad.kg_per_mm(),
  })
}

fn Yard.origins(self, mix: Mix) -> List<Origin> {
  claim @are_origins(result, mix) and result.sum(origin => origin.kg) == mix.total_kg()

  var origins = mix.parts.map((load, kg) => Origin { load, kg, grade_ppb: @grades.get(load) })
  origins.sort_by(origin => origin.load)
  origins
}
