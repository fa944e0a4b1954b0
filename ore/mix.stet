// A quantity of ore, as the kilograms that each truckload contributes to it.

// The plant's own number for a truckload, such as its weighbridge ticket.
pub type LoadId = Int

pub type Mix { pub readonly parts: Map<LoadId, Int> = Map() }
  claim every _, kg in @parts { kg > 0 }

pub fn Mix.new() -> Mix { Mix {} }

pub fn Mix.has(self, load: LoadId) -> Bool {
  claim result == (@kg_of(load) > 0)

  @parts.has(load)
}

pub fn Mix.kg_of(self, load: LoadId) -> Int {
  claim result == @parts.entry_list().sum(part => if part.key == load { part.value } else { 0 })

  @parts.get(load) else 0
}

pub spec fn Mix.total_kg(self) -> Int { @parts.values().sum() }

pub fn Mix.add(edit self, load: LoadId, kg: Int) {
  require kg > 0
  claim every id: LoadId {
    @kg_of(id) == (old self).kg_of(id) + (if id == load { kg } else { 0 })
  }

  claim @total_kg() == (old self).total_kg() + kg

  @parts.get_or_insert(load, 0) += kg
}

pub fn Mix.add_all(edit self, more: Mix) {
  claim every id: LoadId { @kg_of(id) == (old self).kg_of(id) + more.kg_of(id) }

  for load, kg in more.parts { @add(load, kg) }
}

pub fn Mix.remove_load(edit self, load: LoadId) {
  claim @is_rid_of(old self, load)

  @parts.swap_remove(load)
}

// Whether this has none of the load, and all of `earlier`'s other ore.
pub spec fn Mix.is_rid_of(self, earlier: Mix, load: LoadId) -> Bool {
  every id: LoadId {
    @kg_of(id) == if id == load { 0 } else { earlier.kg_of(id) }
  }
}

pub fn Mix.subtract(edit self, part: Mix) {
  proved require every id: LoadId { part.kg_of(id) <= @kg_of(id) }
  claim every id: LoadId { @kg_of(id) == (old self).kg_of(id) - part.kg_of(id) }

  for load, kg in part.parts {
    left = @kg_of(load) - kg
    if left == 0 { @parts.swap_remove(load) } else { @parts[load] = left }
  }
}
