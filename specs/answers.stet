// What it means for a list of origins, strata or revisions to be right.

part of stockpile

// Whether the origins are just the loads in the mix, once each and in order, with their weights and
// their grades as of now.
spec fn Yard.are_origins(self, origins: [Origin], mix: Mix) -> Bool {
  (every origin in origins {
    mix.parts.get(origin.load) == origin.kg and origin.grade_ppb == @grades.get(origin.load)
  })
    and (every load, _ in mix.parts {
      any origin in origins { origin.load == load }
    })
    and every i in 1..origins.size { origins[i - 1].load < origins[i].load }
}

// Whether the strata are just the layers, in order, with their grades as of now.
spec fn Yard.are_strata(self, strata: [Stratum], layers: [Layer], pad: Pad) -> Bool {
  strata.size == layers.size and every i, layer in layers {
    strata[i].load == layer.load
      and strata[i].kg == layer.top - layer.bottom
      and strata[i].grade_ppb == @grades.get(layer.load)
      and identical(strata[i].bottom_mm, F64(layer.bottom) / pad.kg_per_mm())
      and identical(strata[i].top_mm, F64(layer.top) / pad.kg_per_mm())
  }
}

// Whether the revisions are right, and are of just the digs whose estimates have changed since
// `earlier`, once each and in the order that they were recorded.
spec fn Yard.is_reported(self, earlier: Yard, revisions: [Revision]) -> Bool {
  (every revision in revisions {
    @digs.get(revision.dig) is some(dig)
      and revision.time == dig.time
      and revision.before.describes(dig.mix, earlier.grades)
      and revision.after.describes(dig.mix, @grades)
  })
    and revisions.map(revision => revision.dig)
      == @digs.entry_list()
        .filter(dig => not same_estimate(dig.value.mix, earlier.grades, @grades))
        .map(dig => dig.key)
}

spec fn Revision.compares(self, earlier: Map<DigId, Dig>, later: Map<DigId, Dig>) -> Bool {
  earlier.get(@dig) is some(was)
    and later.get(@dig) is some(now)
    and @time == now.time
    and @before == was.estimate
    and @after == now.estimate
}
